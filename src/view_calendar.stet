// The dialog in which the two nights are picked.
part of view

table question(step: Step) -> Str {
  :tonight     => "What date is on tonight's papers?"
  :last_worked => "Which night did you last work?"
}

fn calendar_dialog(edit app: App) {
  edit picker = app.picker else return
  var is_confirmed = false, is_canceled = false
  ui.dialog("calendar", question(picker.step), width: :fixed(42), () => {
    ui.label(nights.long_name(picker.cursor), style: bold, align: :center)
    ui.with_size(height: :fixed(1 + weeks), (columns, _) => month_grid(picker, columns))
    ui.label("")
    ui.label("Arrows: day and week  PgUp/PgDn: month", style: muted, align: :center)
    ui.label("Enter: pick  Esc: cancel", style: muted, align: :center)

    if ui.is_pressed(:left) { picker.move_days(-1) }
    if ui.is_pressed(:right) { picker.move_days(1) }
    if ui.is_pressed(:up) { picker.move_days(-7) }
    if ui.is_pressed(:down) { picker.move_days(7) }
    if ui.is_pressed(:page_up) { picker.move_months(-1) }
    if ui.is_pressed(:page_down) { picker.move_months(1) }
    if ui.is_pressed(:char('q')) { ui.quit() }
    is_confirmed = ui.is_pressed(:enter)
    is_canceled = ui.is_pressed(:escape)
  })

  if is_confirmed { app.confirm_date() }
  if is_canceled { app.picker = none }
}

// There's always room for this many, so that the dialog keeps its size from month to month.
const weeks = 6

fn month_grid(picker: Picker, columns: Size) {
  is_narrow = columns < 7 * 4  // A day then takes three columns, instead of four.
  month = picker.cursor.year_month()
  blank = Run { text: cell("", is_narrow) }
  var cells = List.filled(month.first_day().weekday() - 1, blank)
  for date in month.first_day().through(month.last_day()) {
    cells.push(day_cell(picker, date, is_narrow))
  }

  cells.grow_to(weeks * 7, blank)
  names = ["Mo", "Tu", "We", "Th", "Fr", "Sa", "Su"].map(name => cell(name, is_narrow))
  ui.label(names.join(""), style: muted, align: :center)
  for week in cells.chunks(7) { ui.styled_text(copy week, wraps: false, align: :center) }
}

fn cell(text: Str, is_narrow: Bool) -> Text {
  text.pad_start(3) + if is_narrow { "" } else { " " }
}

fn day_cell(picker: Picker, date: Date, is_narrow: Bool) -> Run {
  day = "{date.day}".pad_start(2)
  if date == picker.cursor {
    return Run {
      text: if is_narrow { ">{day}" } else { "[{day}]" },
      style: Style { reverse: true },
    }
  }

  is_too_late = picker.step is :last_worked and date > picker.shifts.tonight
  style = if date == picker.shifts.tonight { marked_style } else { Style { dim: is_too_late } }
  Run { text: cell(day, is_narrow), style }
}
