import unicode
import ./helpers {
  Browser, app_for, book_with, down, escape, left, night, page_down, page_up, right, sample,
  shown_after, small_book, squeezed, up,
}

fn new_app() -> App { app_for(small_book, night(6).against(4)) }

fn screen_after(keys: Str) -> Text { shown_after(new_app(), keys, columns: 80).screen }
fn row_after(keys: Str) -> Text { shown_after(new_app(), keys, columns: 80).row }

test "the streets are listed in walking order" {
  expect row_after("") == "* Oak 2 POST (-2) 1 FIN 2 changed"
  expect row_after(down) == "* Elm 1 POST (+1) 1 changed"
}

test "a street opens to its entrances, and an entrance to its notes and mailboxes" {
  expect row_after("\r") == "* 9 2 POST (-1) 1 FIN 1 changed"
  expect row_after("\r{right}")
    == "* Ann 0 POST (-1) changed POST: moved to Elm / Cabin / Ann through Fri 8 Jan"
  expect screen_after("\r\r").contains("Oak / 9") and screen_after("\r\r").contains("code 4471")
}

test "a mailbox opens to its papers on both nights, and its subscriptions" {
  ann = screen_after("\r\r\r")
  expect ann.contains("Oak / 9 / Ann") and ann == screen_after("\r\r\r\r")
  expect ann.contains("Morning Post: 0 tonight, 1 when you last worked")
  expect ann.contains("daily moved to Elm / Cabin / Ann from Tue 5 Jan through Fri 8 Jan")
  expect screen_after("\r\r{down}\r").contains("1 Finance Daily, Mon Tue Wed Thu Fri")
  expect screen_after("{down}\r\r\r").contains("None of its own.")
  expect row_after("\r\r{down}\r{left}").starts_with("Bo")
}

test "each level says what to carry in" {
  expect screen_after("").contains("Carry in 3 POST (-1) 1 FIN 3 changed")
  expect screen_after("\r").contains("Carry in 2 POST (-2) 1 FIN 2 changed")
  expect screen_after("\r{down}\r").contains("Carry in 0 POST (-1) 1 changed")
}

test "a place with the same papers as before has no mark" {
  expect row_after("\r\r{down}") == "Bo 2 POST 1 FIN Beware of the dog"
  expect row_after("{down}{down}") == "Ash no papers"
}

test "going back selects the place that was open" {
  expect row_after("\r{down}\r{left}") == "* 2 0 POST (-1) 1 changed"
  expect row_after("{down}\r\r{left}{left}{left}") == "* Elm 1 POST (+1) 1 changed"
}

test "n and N walk through the changed mailboxes, and start over at either end" {
  expect row_after("n").starts_with("* Ann 0 POST")
  expect row_after("nn").starts_with("* Cy 0 POST")
  expect row_after("nnn").starts_with("* Ann 1 POST")
  expect row_after("nnnn") == row_after("n") and row_after("nnN") == row_after("n")
  expect row_after("N") == row_after("nnn")
}

test "n goes on from the selected street or the open mailbox" {
  expect row_after("{down}n") == row_after("nnn")
  expect row_after("n\rn") == row_after("nn")
}

test "n and N stay put if nothing has changed" {
  var browser = Browser(app_for(small_book, night(4).against(4)), 80, 24)
  expect not browser.press("nN").text().contains("*") and browser.app.opened == :route
}

test "w switches to the news and back, and keeps the nights, the open place and the selected row" {
  keys = each("", down, "\r\r{down}", "\r\r\r", "d{down}\r\r\r{down}")
  expect screen_after("{keys}w").starts_with("News Tonight")
  expect screen_after("{keys}w") == screen_after("w{keys}")
  expect screen_after("{keys}ww") == screen_after(keys)
}

test "the key help shows w" {
  expect screen_after("").contains("w news") and screen_after("w").contains("w changes")
}

test "in the news, an open mailbox gives the usual count, and nothing is called changed" {
  expect screen_after("w\r\r\r").contains("Morning Post: 0 tonight, usually 1")
  screen = screen_after("w" + each("", "\r", "\r\r", "\r\r\r", "p"))
  expect not screen.contains("*") and not screen.contains("changed")
}

test "the heading says News at every size" {
  var browser = Browser(new_app(), each(30..=70), each(10, 24))
  expect browser.press("w").text().starts_with(" News ")
}

test "a street with no entrances says so" {
  expect screen_after("{down}{down}\r\r").contains("The book lists nothing here.")
}

test "the calendar puts each date under its weekday" {
  var browser = Browser(new_app(), 80, 24)
  lines = browser.press("d").text().lines().map(line => copy line)
  expect lines.any(line => line.contains(" Mo  Tu  We  Th  Fr  Sa  Su"))
  expect lines.any(line => line.contains("  4   5 [ 6]  7   8   9  10"))
}

test "the calendar keeps its Sundays on a narrow screen" {
  var browser = Browser(new_app(), each(34, 40), 12)
  screen = browser.press("d{right.repeat(4)}").text()
  expect screen.contains(" Mo  Tu  We  Th  Fr  Sa  Su") and screen.contains("  8   9 [10]")
}

test "the calendar has its Sundays and its sixth week on the smallest screen" {
  var browser = Browser(new_app(), 30, 10)
  screen = squeezed(browser.press("d{page_down.repeat(4)}").text())
  expect screen.contains("Thu 6 May 2027") and screen.contains("24 25 26 27 28 29 30 31")
}

type Month = Int where 1 <= it <= 12
type DayOfMonth = Int where 1 <= it <= 31

test "the calendar shows each day under its weekday, and marks the one picked, at any size" (
  columns: Columns,
  rows: Rows,
  month: Month,
  day: DayOfMonth,
) {
  picked = Date.of(2027, month, day) else return
  var browser = Browser(
    app_for(small_book, comparison.Shifts { last_worked: picked, tonight: picked }),
    columns,
    rows,
  )
  frame = browser.press("d")
  lines = frame.text().lines().map(line => copy line)
  top = lines.find_where(line => line.contains(" Mo ")) else panic("no weekdays: {frame.text()}")

  var row = top + 1
  for date in picked.year_month().first_day().through(picked.year_month().last_day()) {
    name = ["Mo", "Tu", "We", "Th", "Fr", "Sa", "Su"][date.weekday() - 1]
    expect lines[top].contains(" {name} ")
    column = lines[top].cut_text(" {name} ").0.char_count()
    cell = lines[row].char_list()[column..column + 3].map(char => "{char}").join("")
    expect cell[1..] == "{date.day}".pad_start(2) and (cell[..1] != " ") == (date == picked)
    if name == "Su" { row += 1 }
  }
}

test "picking other nights changes the marks and the remarks, and keeps the place" {
  keys = "\r\rd{down}{left}\r{right}{right}\r"
  expect screen_after(keys).contains("Tonight Tue 12 Jan 2027 Last worked Wed 6 Jan 2027")
  expect row_after(keys) == "* Ann 1 POST (+1) changed POST: back from Elm / Cabin / Ann"
}

test "the night last worked never gets ahead of tonight" {
  expect screen_after("d\r{page_down}\r").contains("Wed 6 Jan 2027 Last worked Wed 6 Jan 2027")
  expect screen_after("d{page_up}{up}\r\r").contains("Sun 29 Nov 2026 Last worked Sat 28 Nov 2026")
}

test "looking at an earlier month and coming back keeps the night last worked" {
  expect screen_after("d{page_up}{page_down}\r\r") == screen_after("")
}

test "Esc leaves both nights as they were" {
  expect screen_after("d{down}\r{right}{escape}") == screen_after("")
}

test "the calendar stops at its first and last dates" {
  (text, keys) = each(("0000-01-01", "{left}{up}{page_up}"), ("9999-12-31", "{right}{page_down}"))
  picked = Date.parse(text) else panic("that's a date")
  var browser =
    Browser(app_for(small_book, comparison.Shifts { last_worked: picked, tonight: picked }), 80, 24)
  _ = browser.press("d{keys}\r{keys}\r")
  expect browser.app.picker is none and browser.app.comparison.shifts.tonight == picked
}

test "p shows the pocket list, and going back returns to the same place" {
  expect screen_after("p").contains("3 stops have changed.")
  expect screen_after("p\x1b[F").contains("moved here from")
  expect screen_after("ps").contains("Saved in list.txt")
    and not screen_after("pspp").contains("Saved")
  expect screen_after("nnp{left}") == screen_after("nn")
}

test "the counts are whole on a screen of 40 by 12" {
  var browser = Browser(app_for(sample.utf8_lossy(), night(6).against(4)), 40, 12)
  lines = browser.press("\r\r").text().lines().map(line => squeezed(line))
  expect lines[0] == "Wed 6 Jan 2027 vs Mon 4 Jan 2027"
  expect lines[2..6].join("\n") == """
    * Carry in 2 changed
    2 POST 0 FIN (-1)
    Door code 4471. The mailboxes are
    behind the stairs.
    """
  expect lines[7..9].join("\n") == "* Andersen changed\n0 POST (-1) 0 FIN (-1)"
}

test "the missing titles can all be read on a small screen, above the notes" {
  codes = List.filled_by(each(1, 2, 12), title => "T{title}")
  titles = codes.map(code => "title {code} Name\n").join("")
  missing = codes.map(code => "no edition {code} on 2027-01-06\n").join("")
  text = "route R\n{titles}{missing}street Elm\nnote Icy\nentrance 1"
  var browser = Browser(app_for(text, night(6).against(4), each(Mode.all)), 30, each(10, 12, 24))
  expect squeezed(ui.highlighted_text(browser.press("\r"))).starts_with("1")

  var seen = List<Text>()
  for _ in 0..codes.size + 4 {
    summary = browser.render().text().cut_text("│ ─").0
    for line in summary.lines() { seen.push_unique(squeezed(line)) }
    browser.session.send_keys(">")
  }

  expect seen.filter(line => line.starts_with("No ") or line == "Icy")
    == codes.map(code => "No {code} tonight.") + ["Icy"]
}

type Columns = Int where 30 <= it <= 100
type Rows = Int where 10 <= it <= 30
type Few = Int where 0 <= it <= 20

// Returns a book whose one mailbox gets more of each title on Wednesday, and the counts for that.
fn crowded_book(titles: Few, note_words: Few) -> (Text, List<Text>) {
  var text =
    "route R\nstreet Elm\nnote {"icy ".repeat(5 * note_words)}last\nentrance 1\nmailbox Ann\n"
  var counts = List<Text>()
  for title in 0..=titles {
    code = "{["T", "SUN-", "山山", "LONGNAME"][title % 4]}{title}"
    more = 10.pow(title % 3)
    text.add(
      "title {code} Name\ntakes {code} daily\ntakes {code} wed copies {more} from 2027-01-05\n"
    )
    counts.push("{more + 1} {code} (+{more})")
  }

  (text, counts)
}

test "on a small screen, each count of the open place can be read whole" (
  columns: Columns,
  rows: Rows,
  titles: Few,
  note_words: Few,
  mode: Mode,
) {
  expect_whole_counts(columns, rows, titles, note_words, mode)
}

test "the heading and the key help leave room for the counts on the shortest screen" {
  expect_whole_counts(each(30..=45), 10, 2, 0, each(Mode.all))
}

fn expect_whole_counts(columns: Columns, rows: Rows, titles: Few, note_words: Few, mode: Mode) {
  (text, counts) = crowded_book(titles, note_words)
  var browser = Browser(app_for(text, night(6).against(4), mode), columns, rows)
  first = browser.press("\r")
  expect squeezed(ui.highlighted_text(first))
    .starts_with(if mode is :news { "! 1 " } else { "* 1 " })

  // This collects what's above the separator, as it's scrolled to its end.
  presses = 2 * titles + note_words + 4
  var seen = ""
  for _ in 0..presses {
    seen.add(browser.render().text().cut_text("│ ─").0)
    browser.session.send_keys(">")
  }

  for count in counts { expect seen.contains(" {count}") }
  expect seen.contains(" last")
  expect browser.press("<".repeat(presses)).text() == first.text()
}

test "a narrow screen wraps the pocket list, and doesn't cut it off" {
  var browser = Browser(new_app(), 30, 40)
  shown = squeezed(browser.press("p").text())
  expect shown.contains("[ ] Cy 0 POST (-1) on hold through Sun 10 Jan")
}

test "a narrow screen doesn't split a count on the pocket list" {
  text = book_with("title LOCAL Voice\ntakes LOCAL daily copies 10\ntakes LOCAL wed")
  var browser = Browser(app_for(text, night(6).against(4)), 30, 10)
  expect browser.press("p{down}{down}").text().contains("11 LOCAL (+1)")
}

test "each count on the pocket list is whole, on paper and on a screen of any width" (
  columns: Columns,
  titles: Few,
) {
  (text, counts) = crowded_book(titles, 0)
  var browser = Browser(app_for(text, night(6).against(4)), columns, 150)
  (screen, slip) = (browser.press("p").text(), browser.app.pocket_list())
  expect slip.lines().all(line => unicode.display_width(line) <= 32)

  // Each is there once for the route, and once for its mailbox.
  for count in counts {
    expect screen.count(" {count}") == 2 and slip.count(" {count}") == 2
  }
}

test "no keys or clicks lose the selection, on a screen of any size" (
  choices: List<u8>,
  columns: u8,
  rows: u8,
) {
  var browser = Browser(new_app(), Int(columns), Int(rows))
  _ = browser.render()
  for choice in choices {
    events = browser.session.active_events()
    browser.session.send_event(events[choice % events.size])
    _ = browser.render()
    expect browser.app.rows.is_empty() or browser.app.selected_place() is not none
  }
}
