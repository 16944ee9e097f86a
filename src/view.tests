// A Session runs the view with no terminal.
import extra/tui { Frame }
import ./book_file

const down = "\x1b[B"

fn frame_after(keys: Str) -> Frame {
  var app = App.new(book_file.parse("route Birch Hill\nstreet Oak\nstreet Elm"))
  var session = ui.Session.new((80, 24))
  session.send_keys(keys)
  session.render((edit provider) => with ui.View = edit provider { show(edit app) })
}

test "the streets are listed in walking order" {
  expect ui.highlighted_text(frame_after("")).trim() == "Oak"
  expect ui.highlighted_text(frame_after(down)).trim() == "Elm"
}
