// What the tests on generated books share. These helpers run the program beside the plain model,
// so they're kept out of model.tests, which uses none of the program's code.
import time { Date }
import ./app { App }
import ./book { Place }
import ./book_file
import ./comparison { Shifts }
import ./helpers { app_for }
import ./model { Day, Fortnight, Missing, Model, Plan, Spot, Stride, Takes }

pub data Sketch {
  fortnight: Fortnight,
  strides: List<Stride>,
  orders: List<Takes>,
  plans: List<Plan>,
  missing: List<Missing>,
}

// Leaves out the orders and plans that a book may not have, and checks that those are refused.
pub fn model_of(sketch: Sketch) -> Model {
  var model = Model.new(sketch.fortnight, sketch.strides)
  model.missing = sketch.missing.first_items(6)
  for takes in sketch.orders.first_items(12) { keep_if_valid(edit model, model.with_order(takes)) }
  for plan in sketch.plans.first_items(12) { keep_if_valid(edit model, model.with_plan(plan)) }
  model
}

fn keep_if_valid(edit model: Model, take longer: Model) {
  if longer.is_valid() {
    model = longer
  } else {
    expect book_file.parse(longer.text()) fails book_file.Mistake { .. }
  }
}

pub fn app_of(model: Model, last: Int, tonight: Int) -> App {
  shifts = Shifts { last_worked: date_of(model, last), tonight: date_of(model, tonight) }
  app_for(model.text(), shifts, if model.is_news { :news } else { :changes })
}

fn date_of(model: Model, day: Int) -> Date {
  Date.parse(model.fortnight.written(day)) else panic("the model writes dates")
}

fn place_of(spot: Spot) -> Place {
  [Place.route, :street(spot.number), :entrance(spot.number), :mailbox(spot.number)][spot.depth]
}

// Pairs one day with each day of the fortnight, as the night last worked and tonight.
pub fn pairs_with(day: Day) -> List<(Int, Int)> {
  List.filled_by(14, other => (min(day, other), max(day, other)))
}

pub fn reasons_at(app: App, door: Int, paper: Int) -> List<Text> {
  app.remarks[door]
    .filter(remark => remark.title == paper)
    .map(remark => remark.reason.text(app.book, app.comparison.shifts.tonight))
}

// On the pocket list, only the lines of a reason are indented by six spaces.
pub fn is_reason(line: Str) -> Bool { line.size - line.trim_start().size == 6 }

pub fn expect_true_marks_and_list(model: Model, day: Day) {
  for (last, tonight) in pairs_with(day) {
    app = app_of(model, last, tonight)
    for spot in model.spots {
      place = place_of(spot)
      expect app.book.address_of(place) == spot.address
      expect app.comparison.before.at(place) == model.counts_before(spot.doors, last, tonight)
      expect app.comparison.tonight.at(place) == model.counts(spot.doors, tonight)
      expect app.comparison.marks_at(place) == model.marks(spot.doors, last, tonight)
      expect app.comparison.counts_at(place).map(count => count.text(app.book))
        == model.count_texts(spot, last, tonight)
    }

    expect app.pocket_list().lines().filter(line => not is_reason(line)).join("\n")
      == model.pocket_list(last, tonight, (_, _) => []).join("\n")

    // Each reason stands under the count that it explains, however it's wrapped.
    whole = model.pocket_list(last, tonight, (door, paper) => reasons_at(app, door, paper))
    expect app.pocket_list().words().list().join("") == whole.join("").replace(" ", "")

    // No count changes without a reason being given.
    for door in model.doors() {
      for paper in 0..3 {
        if model.counts_before([door], last, tonight)[paper]
            != model.counts([door], tonight)[paper] {
          expect app.remarks[door].any(remark => remark.title == paper)
        }
      }
    }
  }
}

pub fn expect_true_reasons(model: Model, day: Day) {
  for is_news in [false, true] { expect_true_reasons_in_view(Model { ..model, is_news }, day) }
}

fn expect_true_reasons_in_view(model: Model, day: Day) {
  orders = model.unbroken_orders()
  for (last, tonight) in pairs_with(day) {
    app = app_of(model, last, tonight)
    for door in model.doors() {
      for paper in 0..3 {
        said = reasons_at(app, door, paper)
        var allowed = List<Text>()
        for takes in orders.filter(takes => takes.paper == paper) {
          if not model.needs_remark(takes, door, last, tonight) { continue }
          truths = model.truths(takes, door, last, tonight)
          expect truths.any(truth => said.has(truth))
          allowed.extend(truths)
          if model.needs_explaining(door, paper, last, tonight)
              and model.first_paper_reason(takes, door, last, tonight) is some(why) {
            expect said.has(why)
          }
        }

        if model.no_edition_reason(door, paper, last, tonight) is some(why) {
          expect said.has(why)
          allowed.push(why)
        }

        if model.is_news {
          for order in model.new_orders(door, paper, last, tonight) {
            expect said.has(order)
            allowed.push(order)
          }

          expect not said.is_empty() or not model.has_news(door, paper, last, tonight)
          expect not said.any(text => text.starts_with("comes on") or text.starts_with("not on"))
        }

        expect said.all(text => allowed.has(text) and said.count(other => other == text) == 1)
      }
    }
  }
}
