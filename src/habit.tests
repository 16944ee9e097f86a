// What the carrier is told on a short route whose households keep changing their orders.
import ./app { App }
import ./book_file
import ./comparison { Comparison }
import ./model { Day, Days, Fortnight, Missing, Model, Plan, Takes }
import ./model_helpers {
  Sketch, app_of, expect_true_marks_and_list, expect_true_reasons, model_of, reasons_at,
}

// A line that's replaced after a night by one with other copies, and perhaps with other days.
// If the new one would end before it begins, it's left out, and the first just ends.
data Change { takes: Takes, after: Day, days: Days? }

fn Change.lines(self) -> List<Takes> {
  first = Takes { ..@takes, door: @takes.door % 2, paper: 0, through: @after }
  [
    Takes { ..first, from: if first.from is some(from) and from <= @after { from } else { none } },
    Takes {
      ..first,
      copies: first.copies % 2 + 1,
      days: @days else first.days,
      from: min(@after + 1, 13),
      through: @takes.through,
    },
  ]
}

// Two households take one title, and a third mailbox has none of its own.
data Story { fortnight: Fortnight, changes: List<Change>, plans: List<Plan>, missing: List<Day> }

fn Story.model(self) -> Model {
  model_of(Sketch {
    fortnight: @fortnight,
    strides: [:mailbox, :mailbox],
    orders: @changes.first_items(3).flat_map(change => change.lines()),
    plans: @plans.first_items(3).map(plan => Plan { ..plan, door: plan.door % 2, only: none }),
    missing: @missing.first_items(3).map(day => Missing { paper: 0, day }),
  })
}

// Returns, for each weekday, the stop where she's sure that a household's paper goes. It went there
// the last time on that weekday, every paper since has too, and the weekday is still in the order.
fn habits_before(model: Model, home: Int, tonight: Int) -> List<Int?> {
  var stops = List<Int?>.filled(7, home)
  for night in -1..tonight {
    order = model.weekly_order(home, 0, night)
    today = model.fortnight.weekday_of(night)
    if order[today] > 0 and model.has_edition(0, night) {
      stop = model.stop_for(home, 0, night)
      stops = stops.map(usual => if usual == stop { stop } else { none })
      stops[today] = stop
    }

    for weekday, copies in order {
      if copies == 0 { stops[weekday] = none }
    }
  }

  stops
}

// Her habits are what she really delivered, so this doesn't use the rule for the usual papers.
test "the news has each stop that has stopped getting a paper, however the order has changed" (
  story: Story,
) {
  model = Model { ..story.model(), is_news: true }
  for tonight in 0..14 {
    listed = app_of(model, tonight - 1, tonight).comparison.marked
    for home in model.doors() {
      for weekday, habit in habits_before(model, home, tonight) {
        stop = habit else continue
        is_missed = weekday == model.fortnight.weekday_of(tonight)
          and model.has_edition(0, tonight)
          and model.counts([stop], tonight)[0] == 0
        if is_missed or model.weekly_order(home, 0, tonight)[weekday] == 0 {
          expect listed.has(stop)
        }
      }
    }
  }
}

test "the news and its reasons agree with the model when orders change" (story: Story, day: Day) {
  expect_true_marks_and_list(Model { ..story.model(), is_news: true }, day)
  expect_true_reasons(story.model(), day)
}

fn is_about_order(reason: Str) -> Bool {
  reason.contains("subscription") or reason.contains("now takes")
}

test "a cabin explains a count by the household's order, just as its home would without the move" (
  story: Story,
  day: Day,
  is_news: Bool,
) {
  drawn = story.model()
  orders = drawn.orders.map(takes => Takes { ..takes, door: 0 })
  if orders.is_empty() { return }
  model = Model { ..drawn, orders, plans: [], is_news }
  move = "move from 1900-01-01 to Oak / E0 / Door 2"
  book = book_file.parse(model.text().replace("mailbox Door 0", "mailbox Door 0\n{move}"))
  for other in 0..14 {
    at_home = app_of(model, min(day, other), max(day, other))
    Comparison { before, tonight, shifts, mode, .. } = at_home.comparison.value
    if before.mailboxes[0] == tonight.mailboxes[0] { continue }
    expect reasons_at(App.new(book, shifts, mode), 2, 0).filter(why => is_about_order(why))
      == reasons_at(at_home, 0, 0)
        .filter(why => is_about_order(why))
        .map(why => "Oak / E0 / Door 0: {why}")
  }
}
