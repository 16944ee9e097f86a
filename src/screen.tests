// Compares the screen's rows with the plain model, on generated books.
import extra/term_ui as ui
import ./helpers { Browser, down, left, right, squeezed }
import ./model { Day, Model, Spot, Takes }
import ./model_helpers { Sketch, app_of, model_of }

// A carrier who goes through a generated book by the keys alone.
type Tour { model: Model, last: Int, tonight: Int, browser: Browser }

// Expects the words of a place's row, as a wide screen has them on one line.
fn Tour.expect_row(self, shown: Str, name: Str, spot: Spot) {
  counts = @model.count_texts(spot, @last, @tonight)
  papers = if counts.is_empty() { "no papers" } else { counts.join(" ") }
  changes = @model.marks(spot.doors, @last, @tonight)
  (sign, word) = if @model.is_news { ("!", "news") } else { ("*", "changed") }
  row = if changes == 0 {
    "{name} {papers}"
  } else if spot.depth == 3 {
    "{sign} {name} {papers} {word}"
  } else {
    "{sign} {name} {papers} {changes} {word}"
  }

  expect squeezed(shown.lines()[0]) == row
}

// agreement.tests checks that the remarks are true. This checks that a mailbox's row has its own.
fn Tour.expect_remarks(self, row: Str, door: Size) {
  app = @browser.app
  tonight = app.comparison.shifts.tonight
  var shown = List<Text>()
  for line in row.lines()[1..] {
    // A remark begins with its title, and a long one is wrapped.
    text = squeezed(line)
    if text.starts_with("T") and text.get(2) == ':' {
      shown.push(text)
    } else {
      shown[shown.size - 1].add(" {text}")
    }
  }

  expect shown
    == app.remarks[door].map(remark => "T{remark.title}: {remark.reason.text(app.book, tonight)}")
}

// Checks the open place, whose position in the model is `at`, and then opens each place inside it.
fn Tour.visit(edit self, at: Size) {
  spot = copy @model.spots[at]
  screen = @browser.render().text()
  expect screen.contains(" {spot.address} ─")
  carry_in = screen.lines().first_where(line => line.contains("Carry in")) else panic("{screen}")
  @expect_row(carry_in, "Carry in", spot)
  under_counts = screen.cut_text("│ ─").0.lines()[3..]
  expect under_counts.map(line => squeezed(line)) == @model.notices(@tonight)

  for inner in at + 1..@model.spots.size {
    place = copy @model.spots[inner]
    if place.depth <= spot.depth { break }
    if place.depth > spot.depth + 1 { continue }
    row = ui.highlighted_text(@browser.render())
    @expect_row(row, place.name, place)
    if place.depth == 3 { @expect_remarks(row, place.number) }
    _ = @browser.press("\r")
    @visit(inner)
    _ = @browser.press("{left}{down}")
  }
}

fn take_tour(model: Model, last: Int, tonight: Int) {
  var tour = Tour { model, last, tonight, browser: Browser(app_of(model, last: 0, tonight: 13)) }

  // The pocket list has been shown for other nights, before these are picked on the calendar.
  _ = tour.browser.press(
    "ppd{left.repeat(13 - tonight)}\r{right.repeat(if tonight == 0 { 1 } else { last })}\r"
  )
  (last_name, tonight_name) = (model.fortnight.spoken(last), model.fortnight.spoken(tonight))
  heading = " Tonight {tonight_name}   Last worked {last_name}"
  expect tour.browser.render()
    .text()
    .starts_with(if model.is_news { " News {heading}" } else { heading })
  tour.visit(0)

  _ = tour.browser.press("p")
  preview = tour.browser.app.preview else panic("p shows the pocket list")
  expect preview.lines.join("\n") + "\n" == app_of(model, last, tonight).pocket_list()
}

test "every row on the screen agrees with the model" (sketch: Sketch, a: Day, b: Day) {
  take_tour(model_of(sketch), min(a, b), max(a, b))
}

test "every row of the news agrees with the model" (sketch: Sketch, a: Day, b: Day) {
  take_tour(Model { ..model_of(sketch), is_news: true }, min(a, b), max(a, b))
}

test "a remark that's wider than the screen is shown whole" {
  takes = Takes { door: 0, paper: 1, copies: 1, days: :daily, from: 1, through: none }
  sketch = Sketch {
    fortnight: :new_year,
    strides: [],
    orders: List.filled(9, takes),
    plans: [],
    missing: [],
  }

  take_tour(Model { ..model_of(sketch), is_news: true }, last: 0, tonight: 1)
}
