// Compares the screen's rows with the plain model, on generated books.
import unicode
import extra/term_ui as ui
import extra/tui { Frame }
import ./agreement { Sketch, app_of, model_of }
import ./app { App }
import ./model { Day, Model, Spot, Takes }
import ./view

const down = "\x1b[B"
const right = "\x1b[C"
const left = "\x1b[D"

// A carrier who goes through a generated book by the keys alone.
type Tour { model: Model, last: Int, tonight: Int, app: App, session: ui.Session }

fn Tour.press(edit self, keys: Str) -> Frame {
  @session.send_keys(keys)
  edit app = @app
  @session.render((edit provider) => with ui.View = edit provider {
    view.show(edit app, _ => :saved("list.txt"))
  })
}

// Returns the words of a text, without the borders and the scrollbar.
fn words_of(text: Str) -> List<Text> {
  unicode.words(text.replace("│", " ").replace("┃", " ")).map(word => copy word)
}

// Expects the words of a place's row, as a wide screen has them on one line.
fn Tour.expect_row(self, shown: Str, name: Str, spot: Spot) {
  counts = @model.count_texts(spot, @last, @tonight)
  papers = if counts.is_empty() { "no papers" } else { counts.join(" ") }
  changes = @model.marks(spot.doors, @last, @tonight)
  (sign, word) = if @model.is_news { ("!", "news") } else { ("*", "changed") }
  row = if changes == 0 {
    "{name} {papers}"
  } else if spot.depth == 3 {
    "{sign} {name} {papers} {word}"
  } else {
    "{sign} {name} {papers} {changes} {word}"
  }

  expect words_of(shown.lines()[0]).join(" ") == row
}

// agreement.tests checks that the remarks are true. This checks that a mailbox's row has its own.
fn Tour.expect_remarks(self, row: Str, door: Size) {
  tonight = @app.comparison.shifts.tonight
  var shown = List<Text>()
  for line in row.lines()[1..] {
    // A remark begins with its title, and a long one is wrapped.
    text = words_of(line).join(" ")
    if text.starts_with("T") and text.get(2) == ':' {
      shown.push(text)
    } else {
      shown[shown.size - 1].add(" {text}")
    }
  }

  expect shown
    == @app.remarks[door].map(remark => "T{remark.title}: {remark.reason.text(@app.book, tonight)}")
}

// Checks the open place, whose position in the model is `at`, and then opens each place inside it.
fn Tour.visit(edit self, at: Size) {
  spot = copy @model.spots[at]
  screen = @press("").text()
  expect screen.contains(" {spot.address} ─")
  carry_in = screen.lines().first_where(line => line.contains("Carry in")) else panic("{screen}")
  @expect_row(carry_in, "Carry in", spot)
  under_counts = screen.cut_text("│ ─").0.lines()[3..]
  expect under_counts.map(line => words_of(line).join(" ")) == @model.notices(@tonight)

  for inner in at + 1..@model.spots.size {
    place = copy @model.spots[inner]
    if place.depth <= spot.depth { break }
    if place.depth > spot.depth + 1 { continue }
    row = ui.highlighted_text(@press(""))
    @expect_row(row, place.name, place)
    if place.depth == 3 { @expect_remarks(row, place.number) }
    _ = @press("\r")
    @visit(inner)
    _ = @press("{left}{down}")
  }
}

fn take_tour(model: Model, last: Int, tonight: Int) {
  var tour = Tour {
    model,
    last,
    tonight,
    app: app_of(model, 0, 13),
    session: ui.Session.new((120, 24)),
  }

  // The pocket list has been shown for other nights, before these are picked on the calendar.
  _ = tour.press(
    "ppd{left.repeat(13 - tonight)}\r{right.repeat(if tonight == 0 { 1 } else { last })}\r"
  )
  (last_name, tonight_name) = (model.fortnight.spoken(last), model.fortnight.spoken(tonight))
  heading = " Tonight {tonight_name}   Last worked {last_name}"
  expect tour.press("").text().starts_with(if model.is_news { " News {heading}" } else { heading })
  tour.visit(0)

  _ = tour.press("p")
  preview = tour.app.preview else panic("p shows the pocket list")
  expect preview.lines.join("\n") + "\n" == app_of(model, last, tonight).pocket_list()
}

test "every row on the screen agrees with the model" (sketch: Sketch, a: Day, b: Day) {
  take_tour(model_of(sketch), min(a, b), max(a, b))
}

test "every row of the news agrees with the model" (sketch: Sketch, a: Day, b: Day) {
  take_tour(Model { ..model_of(sketch), is_news: true }, min(a, b), max(a, b))
}

test "a remark that's wider than the screen is shown whole" {
  takes = Takes { door: 0, paper: 1, copies: 1, days: :daily, from: 1, through: none }
  sketch = Sketch {
    fortnight: :new_year,
    strides: [],
    orders: List.filled(9, takes),
    plans: [],
    missing: [],
  }

  take_tour(Model { ..model_of(sketch), is_news: true }, 0, 1)
}
