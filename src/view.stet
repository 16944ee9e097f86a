// What the screen shows, and what each key does.
import extra/term_ui as ui
import extra/tui { Style }
import ./app { App }
import ./book { Place }

const muted = Style { dim: true }
const note_style = Style { color: :cyan }

// This runs again after every key, so it changes the state only inside a handler.
pub fn show(edit app: App) {
  opened_place(edit app)
  if ui.is_pressed(:enter, help: "open") or ui.is_pressed(:right) { app.open_selected() }
  if ui.is_pressed(:left, help: "back") or ui.is_pressed(:escape) or ui.is_pressed(:backspace) {
    app.go_back()
  }

  if ui.is_pressed(:char('q'), help: "quit") { ui.quit() }
  ui.key_help()
}

fn opened_place(edit app: App) {
  ui.panel(app.book.address_of(app.opened), height: :fill, padding: (1, 0), () => {
    notes(app, app.opened)
    if app.rows.is_empty() { ui.label("The book lists nothing here.", style: muted) }
    app.selected =
      ui.list("places", app.rows.size, app.selected, row => { place_row(app, app.rows[row]) })
  })
}

fn place_row(app: App, place: Place) { ui.label(app.book.name_of(place)) }

fn notes(app: App, place: Place) {
  for note in app.book.notes_of(place) { ui.text(note, style: note_style) }
}
