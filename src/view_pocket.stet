// The page that shows the pocket list, and saves it for the printer.
part of view

fn pocket_page(edit app: App, save: fn(Str) -> Saving) {
  edit preview = app.preview else return
  ui.panel(wording(app.comparison.mode).list_title, height: :fill, padding: (1, 0), () => {
    ui.with_size((columns, _) => {
      width = columns - 1  // The last column is for the scrollbar.
      ui.scroll_list("pocket list", preview.lines.size, line => {
        ui.text(pocket.shift_left(preview.lines[line], width))
      })
    })
  })

  match preview.saving {
    none => {}
    some(:saved(file)) =>
      ui.text("Saved in {file}, ready to print.", style: Style { color: :green })
    some(:failed(reason)) =>
      ui.text("Not saved: {reason}", style: Style { color: :red, bold: true })
  }

  if ui.is_pressed(:char('s'), help: "save") {
    preview.saving = save(preview.lines.join("\n") + "\n")
  }

  if is_back_pressed() or ui.is_pressed(:char('p')) { app.preview = none }
}
