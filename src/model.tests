// Generates route books, and compares the program with a plain model of the spec, from the book's
// text to the pocket list. The model uses only days of the month and none of the program's code.
import ./app { App }
import ./book
import ./book_file
import ./helpers { january, shifts_of }

// There are few of each, so that orders and plans often meet.
type Day = Int where 4 <= it <= 12
type Door = Int where 0 <= it <= 3
type Paper = Int where 0 <= it <= 1
type FewCopies = Int where 1 <= it <= 3
type Days = daily | weekends | monday_to_friday
type Kind = hold | move(Door) | forward

data Takes { door: Door, paper: Paper, copies: FewCopies, days: Days, from: Day?, through: Day? }
data Plan { door: Door, only: Paper?, kind: Kind, a: Day, b: Day }

const addresses = ["Oak / 1 / Door 0", "Oak / 1 / Door 1", "Oak / 2 / Door 2", "Elm / 1 / Door 3"]
const headings = ["street Oak\nentrance 1\n", "", "entrance 2\n", "street Elm\nentrance 1\n"]

fn Takes.line(self) -> Text {
  days = match @days {
    :daily => "daily"
    :weekends => "sat,sun"
    :monday_to_friday => "mon-fri"
  }

  from = if @from is some(day) { " from {january(day)}" } else { "" }
  through = if @through is some(day) { " through {january(day)}" } else { "" }
  "takes T{@paper} {days} copies {@copies}{from}{through}\n"
}

fn Plan.line(self) -> Text {
  only = if @only is some(paper) { " only T{paper}" } else { "" }
  terms = "from {january(min(@a, @b))} through {january(max(@a, @b))}{only}"
  match @kind {
    :hold => "hold {terms}\n"
    :move(door) => "move {terms} to {addresses[door]}\n"
    :forward => "forward {terms} to Rome\n"
  }
}

fn Takes.is_due(self, day: Int) -> Bool {
  is_weekend = day == 9 or day == 10
  (@from else 1) <= day <= (@through else 31)
    and (@days is :daily or (@days is :weekends) == is_weekend)
}

fn Plan.is_for(self, takes: Takes) -> Bool {
  @door == takes.door and (@only else takes.paper) == takes.paper
}

fn Plan.has(self, day: Int) -> Bool { min(@a, @b) <= day <= max(@a, @b) }

type Model { orders: List<Takes>, plans: List<Plan> = [] }

fn Model.text(self) -> Text {
  var text = "route R\ntitle T0 Zero\ntitle T1 One\n"
  for door in 0..4 {
    text.add("{headings[door]}mailbox Door {door}\n")
    for plan in @plans.filter(plan => plan.door == door) { text.add(plan.line()) }
    for takes in @orders.filter(takes => takes.door == door) { text.add(takes.line()) }
  }

  text
}

fn Model.allows(self, plan: Plan) -> Bool {
  affected = @orders.filter(takes => plan.is_for(takes))
  for other in @plans {
    for day in 4..=12 {
      shares_a_paper = affected.any(takes => other.is_for(takes))
      if shares_a_paper and plan.has(day) and other.has(day) and plan.kind != other.kind {
        return false
      }
    }
  }

  not affected.is_empty() and plan.kind != :move(plan.door)
}

// Returns the copies of each title that go through these doors.
fn Model.counts(self, doors: [Int], day: Int) -> List<Int> {
  var counts: List<Int> = [0, 0]
  for takes in @orders.filter(takes => takes.is_due(day)) {
    plan = @plans.first_where(plan => plan.is_for(takes) and plan.has(day))
    if (plan?.kind else :move(takes.door)) is :move(door) and doors.has(door) {
      counts[takes.paper] += takes.copies
    }
  }

  counts
}

// Leaves out the orders and plans that a book may not have, and checks that those are refused.
fn model_of(orders: [Takes], plans: [Plan]) -> Model {
  var model = Model { orders: [] }
  for takes in orders.first_items(12) {
    longer = Model { orders: model.orders + [takes] }
    if (takes.from else 1) <= (takes.through else 31) {
      model = longer
    } else {
      expect book_file.parse(longer.text()) fails book_file.Mistake { .. }
    }
  }

  for plan in plans.first_items(12) {
    longer = Model { orders: model.orders, plans: model.plans + [plan] }
    if model.allows(plan) {
      model = longer
    } else {
      expect book_file.parse(longer.text()) fails book_file.Mistake { .. }
    }
  }

  model
}

const doors_by_place: List<(book.Place, List<Int>)> = [
  (:route, [0, 1, 2, 3]),
  (:street(0), [0, 1, 2]),
  (:street(1), [3]),
  (:entrance(0), [0, 1]),
  (:entrance(1), [2]),
  (:entrance(2), [3]),
  (:mailbox(0), [0]),
  (:mailbox(1), [1]),
  (:mailbox(2), [2]),
  (:mailbox(3), [3]),
]

test "counts, marks and the pocket list agree with the model" (
  orders: List<Takes>,
  plans: List<Plan>,
  a: Day,
  b: Day,
) {
  (last, tonight) = (min(a, b), max(a, b))
  model = model_of(orders, plans)
  app = App.new(book_file.parse(model.text()), shifts_of(last, tonight))
  changed = [0, 1, 2, 3].filter(door => model.counts([door], last) != model.counts([door], tonight))

  for (place, doors) in doors_by_place {
    expect app.comparison.before.at(place) == model.counts(doors, last)
    expect app.comparison.tonight.at(place) == model.counts(doors, tonight)
    expect app.comparison.changes_at(place) == doors.count(door => changed.has(door))
  }

  list = app.pocket_list()
  expect list.lines().filter(line => line.starts_with("[ ]")).join(",")
    == changed.map(door => "[ ] Door {door}").join(",")

  // No count changes without a reason being given.
  for door in changed {
    for paper in 0..2 {
      if model.counts([door], last)[paper] != model.counts([door], tonight)[paper] {
        expect app.remarks[door].any(remark => remark.title == paper)
      }
    }
  }
}
