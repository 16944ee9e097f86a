// What the screen shows, and what each key does.
import extra/term_ui as ui
import extra/tui { Style }
import ./app { App }
import ./book { Place }
import ./nights

const bold = Style { bold: true }
const muted = Style { dim: true }
const note_style = Style { color: :cyan }

// The percentage of a row that its name gets.
const name_share = 35

// This keeps a count on the same line as its title.
const no_break_space = "\u{a0}"

// This runs again after every key, so it changes the state only inside a handler.
pub fn show(edit app: App) {
  ui.label(" Tonight: {nights.long_name(app.tonight)}", style: bold)
  opened_place(edit app)
  if ui.is_pressed(:enter, help: "open") or ui.is_pressed(:right) { app.open_selected() }
  if ui.is_pressed(:left, help: "back") or ui.is_pressed(:escape) or ui.is_pressed(:backspace) {
    app.go_back()
  }

  if ui.is_pressed(:char('q'), help: "quit") { ui.quit() }
  ui.key_help()
}

fn opened_place(edit app: App) {
  ui.panel(app.book.address_of(app.opened), height: :fill, padding: (1, 0), () => {
    notes(app, app.opened)
    ui.row(gap: 1, () => {
      ui.label("Carry in", style: bold, width: :percent(name_share))
      papers(app, app.opened)
    })

    ui.separator()
    if app.rows.is_empty() { ui.label("The book lists nothing here.", style: muted) }
    app.selected =
      ui.list("places", app.rows.size, app.selected, row => { place_row(app, app.rows[row]) })
  })
}

fn place_row(app: App, place: Place) {
  ui.row(gap: 1, () => {
    ui.text(app.book.name_of(place), width: :percent(name_share))
    papers(app, place)
  })
}

// The counts wrap onto more lines rather than being cut off, however many titles there are.
fn papers(app: App, place: Place) {
  var counts = List<Text>()
  for title, count in app.load.at(place) {
    if count > 0 {
      counts.push("{count}{no_break_space}{app.book.titles[title].code}")
    }
  }

  if counts.is_empty() { return ui.text("no papers", style: muted, width: :fill) }
  ui.text(counts.join("   "), width: :fill)
}

fn notes(app: App, place: Place) {
  for note in app.book.notes_of(place) { ui.text(note, style: note_style) }
}
