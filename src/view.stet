// What the screen shows, and what each key does.
part view_calendar, view_mailbox, view_pocket, view_row

import time { Date }
import unicode
import extra/term_ui as ui
import extra/tui { Run, Style }
import ./app { App, Saving }
import ./book { Book, Place }
import ./comparison { Comparison, Count, Mode }
import ./nights
import ./picker { Picker, Step }
import ./pocket
import ./reason
import ./subscription { Detour, Order }

const bold = Style { bold: true }
const muted = Style { dim: true }
const note_style = Style { color: :cyan }
const marked_style = Style { color: :yellow, bold: true }

// What the screen calls things in each mode.
data Wording { sign: Str, next: Str, list: Str, list_title: Str, other_mode: Str }

table wording(mode: Mode) -> Wording {
  :changes => Wording { sign: "*", next: "next change", list: "pocket list", list_title: "Pocket list", other_mode: "news" }
  :news    => Wording { sign: "!", next: "next news", list: "news list", list_title: "News list", other_mode: "changes" }
}

// The separator takes one of the panel's rows, and the list needs two for a name and its counts.
const rows_below_summary = 3

// This runs again after every key, so it changes the state only inside a handler. `save` is called
// with the pocket list when the carrier asks to save it.
pub fn show(edit app: App, save: fn(Str) -> Saving) {
  if app.preview is none { browser_page(edit app) } else { pocket_page(edit app, save) }
  if ui.is_pressed(:char('q'), help: "quit") { ui.quit() }
  ui.key_help()
  calendar_dialog(edit app)
}

fn browser_page(edit app: App) {
  words = wording(app.comparison.mode)
  heading(app.comparison)
  opened_place(edit app)
  if ui.is_pressed(:enter, help: "open") or ui.is_pressed(:right) { app.open_selected() }
  if is_back_pressed() { app.go_back() }
  if ui.is_pressed(:char('n'), help: words.next) { app.go_to_next_mark() }
  if ui.is_pressed(:char('N')) { app.go_to_previous_mark() }
  if ui.is_pressed(:char('d'), help: "dates") { app.start_picking(:tonight) }
  if ui.is_pressed(:char('p'), help: words.list) { app.show_pocket_list() }
  if ui.is_pressed(:char('w'), help: words.other_mode) { app.switch_mode() }
}

fn is_back_pressed() -> Bool {
  ui.is_pressed(:left, help: "back") or ui.is_pressed(:escape) or ui.is_pressed(:backspace)
}

// On a narrow screen it's shortened, to leave a row for the counts.
fn heading(comparison: Comparison) {
  tonight = Run { text: nights.long_name(comparison.shifts.tonight), style: bold }
  last_worked = Run { text: nights.long_name(comparison.shifts.last_worked), style: bold }
  name = Run { text: if comparison.mode is :news { " News " } else { "" }, style: marked_style }
  full = [name, Run { text: " Tonight " }, tonight, Run { text: "   Last worked " }, last_worked]
  ui.with_size(height: :fit, (columns, _) => {
    if full.sum(run => run.text.size) <= columns {
      ui.styled_text(copy full[..])
    } else {
      ui.styled_text([name, Run { text: " " }, tonight, Run { text: " vs " }, last_worked])
    }
  })
}

fn opened_place(edit app: App) {
  ui.panel(app.book.address_of(app.opened), height: :fill, padding: (1, 0), () => {
    ui.with_size((columns, rows) => {
      width = max(columns - 1, 0)  // The last column is for the scrollbars.
      summary(app, width, max(rows - rows_below_summary, 1))
      ui.separator()
      if app.opened is :mailbox(at) { mailbox_page(app, at) } else { place_list(edit app, width) }
    })
  })
}

// What to carry into the open place, the titles with no edition, and the place's notes. They scroll
// if they'd crowd out the list.
fn summary(app: App, width: Size, max_rows: Size) {
  row = Row.new(app, app.opened, "Carry in", width)
  lines = app.book.notices(app.comparison.shifts.tonight) + app.book.notes_of(app.opened)
  note_rows = lines.sum(note => tui.wrap([Run { text: note }], width).size)
  if row.height + note_rows <= max_rows {
    ui.column(width: :fixed(width), () => {
      row.show()
      notes(lines)
    })

    return
  }

  name = "summary of {app.opened}"
  ui.scroll(name, takes_focus: false, height: :fixed(max_rows), () => {
    row.show()
    notes(lines)
  })

  if ui.is_pressed(:char('>'), help: "more") { ui.scroll_by(name, 1) }
  if ui.is_pressed(:char('<')) { ui.scroll_by(name, -1) }
}

fn place_list(edit app: App, width: Size) {
  if app.rows.is_empty() { ui.label("The book lists nothing here.", style: muted) }
  app.selected = ui.list("places", app.rows.size, app.selected, row => {
    place = app.rows[row]
    Row.new(app, place, app.book.name_of(place), width).show()
    if place is :mailbox(at) {
      ui.column(padding: (4, 0), () => {
        mailbox_remarks(app, at)
        notes(app.book.notes_of(place))
      })
    }
  })
}

fn mailbox_remarks(app: App, mailbox: Size) {
  for remark in app.remarks[mailbox] {
    why = remark.reason.text(app.book, app.comparison.shifts.tonight)
    ui.text("{app.book.titles[remark.title].code}: {why}", style: muted)
  }
}

fn notes(lines: [Text]) {
  for note in lines { ui.text(note, style: note_style) }
}
