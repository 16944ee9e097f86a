// A place's row: its name, the copies that go there and its mark.
part of view

const mark_width = 13
const count_gap = "   "

// With less room than this beside the name, the counts go under it.
const min_counts_width = 24
const counts_indent = 2

// `counts` has a newline between its lines.
data Row {
  name: Text,
  marks: Int,
  sign: Text,
  mark: Text,
  is_stacked: Bool,
  name_width: Size,
  counts: List<Run>,
  height: Int,
}

fn Row.new(app: App, place: Place, name: Str, width: Size) -> Row {
  marks = app.comparison.marks_at(place)
  mode = app.comparison.mode
  sign = if marks == 0 { " " } else { wording(mode).sign }
  mark = if marks == 0 {
    ""
  } else if place is :mailbox(_) {
    "{mode.mark}"
  } else {
    "{marks} {mode.mark}"
  }

  var counts = app.comparison.counts_at(place)
    .map(count => Run { text: count.text(app.book), style: count_style(count) })
  if counts.is_empty() { counts.push(Run { text: "no papers", style: muted }) }

  // The sign takes one column, and there are three gaps.
  name_width = width * 3 / 10
  beside = width - name_width - mark_width - 4
  is_stacked =
    beside < min_counts_width or counts.any(count => unicode.display_width(count.text) > beside)
  room = if is_stacked { max(width - counts_indent, 1) } else { beside }
  lines = break_between(counts, room)
  height = tui.wrap(lines, room).size + Int(is_stacked)
  Row { name, marks, sign, mark, is_stacked, name_width, counts: lines, height }
}

// Puts as many counts on each line as fit whole, since half of "0 FIN (-1)" would mislead.
fn break_between(counts: [Run], room: Int) -> List<Run> {
  var runs = List<Run>(), used = 0
  for count in counts {
    width = unicode.display_width(count.text)
    if not runs.is_empty() {
      fits = used + count_gap.size + width <= room
      runs.push(Run { text: if fits { count_gap } else { "\n" } })
      used = if fits { used + count_gap.size } else { 0 }
    }

    runs.push(count)
    used += width
  }

  runs
}

fn count_style(count: Count) -> Style {
  if count.tonight == count.before { return Style {} }
  Style { color: if count.tonight > count.before { :green } else { :red }, bold: true }
}

// A change is marked in words as well as in color, for terminals that have none.
fn Row.show(self) {
  style = if @marks > 0 { marked_style } else { Style {} }
  ui.row(gap: 1, () => {
    ui.label(@sign, style: style, width: :fixed(1))
    if @is_stacked {
      ui.text(@name, style: style, width: :fill)
      ui.label(@mark, style: style, width: :fit)
    } else {
      ui.text(@name, style: style, width: :fixed(@name_width))
      ui.styled_text(@counts, width: :fill)
      ui.text(@mark, style: style, align: :right, width: :fixed(mark_width))
    }
  })

  if @is_stacked {
    ui.row(() => {
      ui.label("", width: :fixed(counts_indent))
      ui.styled_text(@counts, width: :fill)
    })
  }
}
