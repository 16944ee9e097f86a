// Compares the program with the plain model in model.tests, from a generated book's text to what
// the carrier reads.
import ./app { App }
import ./book_file
import ./model { Day, Missing, Model, Plan, Takes }
import ./model_helpers {
  Sketch, app_of, expect_true_marks_and_list, expect_true_reasons, is_reason, model_of, pairs_with,
  reasons_at,
}

test "counts, marks and the pocket list agree with the model" (sketch: Sketch, day: Day) {
  expect_true_marks_and_list(model_of(sketch), day)
}

test "the usual counts and the news agree with the model" (sketch: Sketch, day: Day) {
  expect_true_marks_and_list(Model { ..model_of(sketch), is_news: true }, day)
}

// Returns what a carrier delivers to each door, if she goes by habit except where a list has a
// count. She finds each stop by its address, and doesn't look at the marks.
fn delivered_by(list: Str, model: Model, last: Int, tonight: Int) -> List<List<Int>> {
  var delivered = model.doors().map(door => model.usual_counts([door], last, tonight))
  var street = "", entrance = "", door: Size? = none
  for line in list.cut_text("news.\n").1?.lines() else [] {
    if line.starts_with("[ ] ") {
      address = "{street} / {entrance} / {line.trim_prefix("[ ] ")}"
      door = model.spots.first_where(spot => spot.address.equals_no_case_ascii(address))?.number
    } else if line.starts_with(" ") {
      words = line.words().list()
      if not is_reason(line) and door is some(at) and words[1][1..].to_int() is some(paper) {
        delivered[at][paper] = words[0].to_int() else panic("a count begins with a number")
      }
    } else if line.starts_with("E") and line.size == 2 {
      entrance = line
    } else {
      street = line
    }
  }

  delivered
}

fn expect_right_from_habit(model: Model, day: Day) {
  for (last, tonight) in pairs_with(day) {
    list = app_of(Model { ..model, is_news: true }, last, tonight).pocket_list()
    expect delivered_by(list, model, last, tonight)
      == model.doors().map(door => model.counts([door], tonight))
  }
}

test "the usual papers and the news list get every mailbox right" (sketch: Sketch, day: Day) {
  expect_right_from_habit(model_of(sketch), day)
}

test "every reason is true, and none is missing" (sketch: Sketch, day: Day) {
  expect_true_reasons(model_of(sketch), day)
}

fn expect_true_counts(model: Model) {
  for night in 0..14 {
    expect app_of(model, night, night).comparison.tonight.mailboxes
      == model.doors().map(door => model.counts([door], night))
  }
}

// How the line that follows another differs from a plain renewal.
type Sequel = renewal | two_renewals | two_ends | gap | overlap | days | copies | title | door

// Cuts an order into lines that meet after a day, since generated ones seldom do.
fn cut_after(takes: Takes, day: Day, sequel: Sequel) -> List<Takes> {
  if not ((takes.from else 0) <= day < (takes.through else 13)) { return [takes] }
  (first, second) = (Takes { ..takes, through: day }, Takes { ..takes, from: day + 1 })
  match sequel {
    :renewal => [first, second]
    :two_renewals => [first, Takes { ..second, through: day + 1 }, second]
    :two_ends => [Takes { ..first, from: day }, first, second]
    :gap => [first, Takes { ..second, from: min(day + 2, 13) }]
    :overlap => [first, Takes { ..second, from: day }]
    :days => [first, Takes { ..second, days: :range(0, 6) }]
    :copies => [first, Takes { ..second, copies: takes.copies % 3 + 1 }]
    :title => [first, Takes { ..second, paper: (takes.paper + 1) % 3 }]
    :door => [first, Takes { ..second, door: (takes.door + 1) % 8 }]
  }
}

test "counts and reasons are right when one line follows another" (
  sketch: Sketch,
  cut: Day,
  sequel: Sequel,
  is_reversed: Bool,
  day: Day,
) {
  lines = sketch.orders
    .flat_map(takes => cut_after(takes, cut, sequel))
    .flat_map(takes => cut_after(takes, 6, :renewal))
  model = model_of(Sketch { ..sketch, orders: if is_reversed { lines.reversed() } else { lines } })
  expect_true_reasons(model, day)
  expect_true_counts(model)
  expect_true_marks_and_list(Model { ..model, is_news: true }, day)
}

test "counts and reasons are right when a hold meets each plan" (
  sketch: Sketch,
  from: Day,
  length: Day?,
  is_reversed: Bool,
  day: Day,
) {
  plans = sketch.plans.flat_map(plan => [plan, Plan { ..plan, kind: :hold, from, length }])
  model = model_of(Sketch { ..sketch, plans: if is_reversed { plans.reversed() } else { plans } })
  expect_true_reasons(model, day)
  expect_true_counts(model)
}

// Makes every order one for the same title, which then misses some nights in a row.
fn with_break(sketch: Sketch, from: Day, length: Day) -> Sketch {
  days = List.filled_by(length % 6 + 1, step => Missing { paper: 0, day: min(from + step, 13) })
  orders = sketch.orders.map(takes => Takes { ..takes, paper: 0 })
  Sketch { ..sketch, orders, missing: days }
}

test "counts and reasons are right when a title misses nights in a row" (
  sketch: Sketch,
  from: Day,
  length: Day,
  sequel: Sequel,
) {
  orders = sketch.orders.flat_map(takes => cut_after(takes, max(from - 1, 0), sequel))
  model = model_of(with_break(Sketch { ..sketch, orders }, from, length))
  expect_true_reasons(model, from)
  expect_true_marks_and_list(Model { ..model, is_news: true }, from)
}

test "a missing edition empties its own title's counts that night, and changes no others" (
  sketch: Sketch,
) {
  model = model_of(sketch)
  for night in 0..14 {
    usual = app_of(Model { ..model, missing: [] }, night, night).comparison.tonight.mailboxes
    for door, counts in app_of(model, night, night).comparison.tonight.mailboxes {
      for paper, count in counts {
        expect count == if model.has_edition(paper, night) { usual[door][paper] } else { 0 }
      }
    }
  }
}

test "missing editions make no news on a route where nothing else happens" (
  sketch: Sketch,
  day: Day,
) {
  orders = sketch.orders.map(takes => Takes { ..takes, from: none, through: none })
  model = Model { ..model_of(Sketch { ..sketch, orders, plans: [] }), is_news: true }
  for (last, tonight) in pairs_with(day) {
    expect app_of(model, last, tonight).comparison.marked.is_empty()
  }
}

// This doesn't use the model's usual papers: her habit is what she really last delivered.
test "a carrier who works every night is told of each hold and move, whatever editions are missing" (
  sketch: Sketch,
  from: Day,
  length: Day,
) {
  orders = sketch.orders.map(takes => Takes { ..takes, days: :daily, from: none, through: none })
  model = Model { ..model_of(with_break(Sketch { ..sketch, orders }, from, length)), is_news: true }
  var habit = model.doors().map(door => model.counts([door], -1))
  for tonight in 0..14 {
    app = app_of(model, tonight - 1, tonight)
    if app.pocket_list().contains("No T0 tonight.") { continue }
    for stop in app.comparison.marked { habit[stop] = app.comparison.tonight.mailboxes[stop] }
    expect habit == model.doors().map(door => model.counts([door], tonight))
  }
}

const keywords = ["takes", "hold", "move", "forward", "copies", "from", "through", "only", "to"]

// Puts the codes, days and addresses on every other line in capitals.
fn with_capitals(text: Str, is_odd: Bool) -> Text {
  var lines = List<Text>()
  for at, line in text.lines() {
    words = line.words().list()
    is_chosen = keywords.has(words[0]) and at % 2 == Int(is_odd)
    lines.push(
      words
        .map(word => if is_chosen and not keywords.has(word) {
          word.upper_ascii()
        } else {
          copy word
        })
        .join(" ")
    )
  }

  lines.join("\n")
}

test "capitals make no difference to what the carrier is told" (
  sketch: Sketch,
  is_odd: Bool,
  later: Day,
) {
  // Each plan is repeated for other nights on the next line, so that its address has two spellings.
  plans = sketch.plans.flat_map(plan => [plan, Plan { ..plan, from: later }])
  model = model_of(Sketch { ..sketch, plans })
  book = book_file.parse(with_capitals(model.text(), is_odd))
  for (last, tonight) in pairs_with(0) {
    expected = app_of(model, last, tonight)
    app = App.new(book, expected.comparison.shifts)
    expect app.pocket_list().lower_ascii() == expected.pocket_list().lower_ascii()
    for door in model.doors() {
      for paper in 0..3 {
        expect reasons_at(app, door, paper).join("; ").lower_ascii()
          == reasons_at(expected, door, paper).join("; ").lower_ascii()
      }
    }
  }
}
