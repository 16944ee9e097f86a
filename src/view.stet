// What the screen shows, and what each key does.
import extra/term_ui as ui
import ./app { App }

// This runs again after every key, so it changes the state only inside a handler.
pub fn show(edit app: App) {
  ui.panel(app.book.name, height: :fill, () => {
    app.selected = ui.list("places", app.rows.size, app.selected, row => {
      ui.label(app.book.name_of(app.rows[row]))
    })
  })

  if ui.is_pressed(:char('q'), help: "quit") { ui.quit() }
  ui.key_help()
}
