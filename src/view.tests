// A Session runs the view with no terminal.
import extra/tui { Frame }
import ./book_file

const down = "\x1b[B"
const right = "\x1b[C"
const left = "\x1b[D"

const route = """
  route Birch Hill
  street Oak
    entrance 9
      note Door code 4471
      mailbox Ann
      mailbox Bo
    entrance 2
      mailbox Cy
  street Elm
    entrance Cabin
      mailbox Ann
  street Ash
  """

fn new_app() -> App { App.new(book_file.parse(route)) }

fn render(edit session: ui.Session, edit app: App) -> Frame {
  session.render((edit provider) => with ui.View = edit provider { show(edit app) })
}

fn frame_after(keys: Str) -> Frame {
  var app = new_app(), session = ui.Session.new((80, 24))
  session.send_keys(keys)
  render(edit session, edit app)
}

fn screen_after(keys: Str) -> Text { frame_after(keys).text() }

// Returns the selected row, with single spaces between its words.
fn row_after(keys: Str) -> Text {
  ui.highlighted_text(frame_after(keys)).words().list().join(" ")
}

test "the streets are listed in walking order" {
  expect row_after("") == "Oak"
  expect row_after(down) == "Elm"
}

test "a street opens to its entrances, and an entrance to its notes and mailboxes" {
  expect row_after("\r") == "9"
  expect row_after("\r{right}") == "Ann"
  expect screen_after("\r\r").contains("Oak / 9") and screen_after("\r\r").contains("code 4471")
  expect screen_after("\r\r\r") == screen_after("\r\r")
}

test "going back selects the place that was open" {
  expect row_after("\r{down}\r{left}") == "2"
  expect row_after("{down}\r\r{left}{left}{left}") == "Elm"
}

test "a street with no entrances says so" {
  expect screen_after("{down}{down}\r\r").contains("The book lists nothing here.")
}

test "no keys or clicks lose the selection, on a screen of any size" (
  choices: List<u8>,
  columns: u8,
  rows: u8,
) {
  var app = new_app(), session = ui.Session.new((Int(columns), Int(rows)))
  _ = render(edit session, edit app)
  for choice in choices {
    events = session.active_events()
    session.send_event(events[choice % events.size])
    _ = render(edit session, edit app)
    expect app.rows.is_empty() or app.selected_place() is not none
  }
}
