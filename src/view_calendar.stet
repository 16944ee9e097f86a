// The dialog in which the two nights are picked.
part of view

table question(step: Step) -> Str {
  :tonight     => "What date is on tonight's papers?"
  :last_worked => "Which night did you last work?"
}

fn calendar_dialog(edit app: App) {
  edit picker = app.picker else return
  var is_confirmed = false, is_canceled = false
  ui.dialog("calendar", question(picker.step), width: :fixed(42), () => {
    ui.label(nights.long_name(picker.cursor), style: bold, align: :center)
    ui.label("")
    month_grid(picker)
    ui.label("Arrows: day and week  PgUp/PgDn: month", style: muted, align: :center)
    ui.label("Enter: pick  Esc: cancel", style: muted, align: :center)

    if ui.is_pressed(:left) { picker.move_days(-1) }
    if ui.is_pressed(:right) { picker.move_days(1) }
    if ui.is_pressed(:up) { picker.move_days(-7) }
    if ui.is_pressed(:down) { picker.move_days(7) }
    if ui.is_pressed(:page_up) { picker.move_months(-1) }
    if ui.is_pressed(:page_down) { picker.move_months(1) }
    if ui.is_pressed(:char('q')) { ui.quit() }
    is_confirmed = ui.is_pressed(:enter)
    is_canceled = ui.is_pressed(:escape)
  })

  if is_confirmed { app.confirm_date() }
  if is_canceled { app.picker = none }
}

// It always has room for six weeks, so that the dialog keeps its size from month to month.
fn month_grid(picker: Picker) {
  month = picker.cursor.year_month()
  blanks = month.first_day().weekday() - 1
  var cells = List.filled(blanks, Run { text: "    " })
  for date in month.first_day().through(month.last_day()) { cells.push(day_cell(picker, date)) }
  cells.grow_to(6 * 7, Run { text: "    " })

  ui.label(" Mo  Tu  We  Th  Fr  Sa  Su ", style: muted, align: :center)
  for week in cells.chunks(7) { ui.styled_text(copy week, wraps: false, align: :center) }
}

fn day_cell(picker: Picker, date: Date) -> Run {
  day = "{date.day}".pad_start(2)
  if date == picker.cursor {
    return Run { text: "[{day}]", style: Style { reverse: true } }
  }

  is_too_late = picker.step is :last_worked and date > picker.shifts.tonight
  style = if date == picker.shifts.tonight { changed_style } else { Style { dim: is_too_late } }
  Run { text: " {day} ", style }
}
