// What the screen shows, and what each key does.
part view_calendar, view_mailbox, view_pocket

import time { Date }
import extra/term_ui as ui
import extra/tui { Run, Style }
import ./app { App, Saving }
import ./book { Book, Place }
import ./comparison { Comparison, Count }
import ./nights
import ./picker { Picker, Step }
import ./reason
import ./subscription { Order, Subscription }

const bold = Style { bold: true }
const muted = Style { dim: true }
const note_style = Style { color: :cyan }
const changed_style = Style { color: :yellow, bold: true }

const name_width: ui.Length = :percent(30)
const mark_width: ui.Length = :fixed(13)

// This keeps a count on the same line as its title.
const no_break_space = "\u{a0}"

// This runs again after every key, so it changes the state only inside a handler. `save` is called
// with the pocket list when the carrier asks to save it.
pub fn show(edit app: App, save: fn(Str) -> Saving) {
  if app.preview is none { browser_page(edit app) } else { pocket_page(edit app, save) }
  if ui.is_pressed(:char('q'), help: "quit") { ui.quit() }
  ui.key_help()
  calendar_dialog(edit app)
}

fn browser_page(edit app: App) {
  heading(app.comparison)
  opened_place(edit app)
  if ui.is_pressed(:enter, help: "open") or ui.is_pressed(:right) { app.open_selected() }
  if is_back_pressed() { app.go_back() }
  if ui.is_pressed(:char('n'), help: "next change") { app.go_to_next_change() }
  if ui.is_pressed(:char('N')) { app.go_to_previous_change() }
  if ui.is_pressed(:char('d'), help: "dates") { app.start_picking(:tonight) }
  if ui.is_pressed(:char('p'), help: "pocket list") { app.show_pocket_list() }
}

fn is_back_pressed() -> Bool {
  ui.is_pressed(:left, help: "back") or ui.is_pressed(:escape) or ui.is_pressed(:backspace)
}

fn heading(comparison: Comparison) {
  ui.styled_text([
    Run { text: " Tonight " },
    Run { text: nights.long_name(comparison.shifts.tonight), style: bold },
    Run { text: "   Last worked " },
    Run { text: nights.long_name(comparison.shifts.last_worked), style: bold },
  ])
}

fn opened_place(edit app: App) {
  ui.panel(app.book.address_of(app.opened), height: :fill, padding: (1, 0), () => {
    notes(app, app.opened)
    ui.row(() => {
      place_row(app, app.opened, "Carry in")
      ui.label(" ")  // The list below keeps this column for its scrollbar.
    })

    ui.separator()
    if app.opened is :mailbox(at) { mailbox_page(app, at) } else { place_list(edit app) }
  })
}

fn place_list(edit app: App) {
  if app.rows.is_empty() { ui.label("The book lists nothing here.", style: muted) }
  app.selected = ui.list("places", app.rows.size, app.selected, row => {
    place = app.rows[row]
    place_row(app, place, app.book.name_of(place))
    if place is :mailbox(at) {
      ui.column(padding: (4, 0), () => {
        mailbox_remarks(app, at)
        notes(app, place)
      })
    }
  })
}

// A change is marked in words as well as in color, for terminals that have none.
fn place_row(app: App, place: Place, name: Str) {
  changes = app.comparison.changes_at(place)
  style = if changes > 0 { changed_style } else { Style {} }
  mark = if changes == 0 {
    ""
  } else if place is :mailbox(_) {
    "changed"
  } else {
    "{changes} changed"
  }

  ui.row(gap: 1, () => {
    ui.label(if changes > 0 { "*" } else { " " }, style: style, width: :fixed(1))
    ui.text(name, style: style, width: name_width)
    papers(app, place)
    ui.text(mark, style: style, align: :right, width: mark_width)
  })
}

// The counts wrap onto more lines rather than being cut off, however many titles there are.
fn papers(app: App, place: Place) {
  var runs = List<Run>()
  for count in app.comparison.counts_at(place) {
    if not runs.is_empty() { runs.push(Run { text: "   " }) }
    text = count.text(app.book).replace(" ", no_break_space)
    runs.push(Run { text, style: count_style(count) })
  }

  if runs.is_empty() { runs.push(Run { text: "no papers", style: muted }) }
  ui.styled_text(runs, width: :fill)
}

fn count_style(count: Count) -> Style {
  if count.tonight == count.before { return Style {} }
  Style { color: if count.tonight > count.before { :green } else { :red }, bold: true }
}

fn mailbox_remarks(app: App, mailbox: Size) {
  for remark in app.remarks[mailbox] {
    why = remark.reason.text(app.book, app.comparison.shifts.tonight)
    ui.text("{app.book.titles[remark.title].code}: {why}", style: muted)
  }
}

fn notes(app: App, place: Place) {
  for note in app.book.notes_of(place) { ui.text(note, style: note_style) }
}
