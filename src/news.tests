// What the carrier reads in the news view and on the news list.
import ./app { App }
import ./book_file
import ./helpers {
  book_with, down, january, no_fin, sample, shifts_of, shown_after, stops_on_list, to_cabin,
}
import ./stops { changed_stops }

fn news_of(book: Str, tonight: Int, last_worked: Int) -> App {
  App.new(book_file.parse(book), shifts_of(last_worked, tonight), :news)
}

// Returns each stop on the news list for Berg's lines, and expects its row to say all of that too.
fn news(lines: Str, tonight: Int, last_worked: Int, missing: Str = "") -> List<Text> {
  app = news_of(book_with(lines, missing), tonight, last_worked)
  listed = stops_on_list(app)
  for at, stop in listed {
    row = shown_after(app, "n".repeat(at + 1)).row
    expect row.starts_with("! {stop.cut(' ').0}") and row.contains(" news ")
    for word in stop.words() { expect row.words().has(word) }
  }

  screen = shown_after(app, "").screen
  expect if listed.is_empty() {
    not screen.contains("!")
  } else {
    screen.contains(" {listed.size} news")
  }

  listed
}

fn pocket_list(lines: Str, tonight: Int, last_worked: Int) -> Text {
  App.new(book_file.parse(book_with(lines)), shifts_of(last_worked, tonight)).pocket_list()
}

test "the sample has seven stops with news, and n and N go between them" {
  app = news_of(sample.utf8_lossy(), 6, 4)
  expect shown_after(app, "").screen.contains("! Carry in 11 POST 4 FIN (-1) 1 LOCAL 7 news")
  expect app.pocket_list().contains("7 stops have news.")

  names = ["Andersen", "Chaudhry", "Iversen", "Johansen", "Kowalski", "Lund", "Red cabin"]
  listed = stops_on_list(app)
  expect listed.size == 7 and listed[2] == "Iversen 1 POST (+1) now takes 1 daily"
  for at, name in names {
    expect listed[at].starts_with(name)
    expect shown_after(app, "n".repeat(at + 1)).row.starts_with("! {name}")
    expect shown_after(app, "N".repeat(7 - at)).row.starts_with("! {name}")
  }

  expect shown_after(app, "nnn").row == "! Iversen 1 POST (+1) news POST: now takes 1 daily"
}

test "a paper that comes on Wednesdays is a change, but isn't news" {
  app = news_of(sample.utf8_lossy(), 6, 4)
  to_dahl = "\r{down}\r"
  expect shown_after(app, to_dahl).row == "Dahl 1 POST 1 LOCAL"
  expect shown_after(app, "{to_dahl}w").row
    == "* Dahl 1 POST 1 LOCAL (+1) changed LOCAL: comes on Wednesdays"
}

test "there's no news if both nights are the same" {
  expect news_of(sample.utf8_lossy(), 6, 6).pocket_list().ends_with("No stop has news.\n")
}

test "a Sunday paper's hold is news on the first Sunday that it's held, and when it's back" {
  lines = "takes POST sun\nhold from 2027-01-05 through 2027-01-20"
  expect news(lines, 5, 4).is_empty()
  expect news(lines, 10, 9) == ["Berg 0 POST (-1) on hold through Wed 20 Jan"]
  expect pocket_list(lines, 10, 9).contains("No stop has changed.")
  expect news(lines, 17, 16).is_empty()
  expect news(lines, 24, 23) == ["Berg 1 POST (+1) back from hold"]
}

test "a hold that ended before a day off is still news" {
  lines = "takes POST mon-sat\nhold from 2027-01-05 through 2027-01-09"
  expect news(lines, 11, 10) == ["Berg 1 POST (+1) back from hold"]
  expect news(lines, 12, 11).is_empty()
}

test "a different weekly order is news, even if tonight's count is usual" {
  lines = "takes POST daily through 2027-01-04\ntakes POST mon-fri from 2027-01-05"
  expect news(lines, 5, 4) == ["Berg 1 POST now takes 1 Mon Tue Wed Thu Fri"]
  expect news(lines, 9, 8).is_empty() and pocket_list(lines, 9, 8).contains("[ ] Berg")
  expect news(lines, 9, 4) == ["Berg 0 POST (-1) now takes 1 Mon Tue Wed Thu Fri"]
}

const weekends = "takes POST sat,sun from 2027-01-05"

test "a new subscription is news when it begins, and when its first paper comes" {
  expect news(weekends, 5, 4) == ["Berg 0 POST now takes 1 Sat Sun"]
  expect news(weekends, 6, 5).is_empty()
  expect news(weekends, 9, 8) == ["Berg 1 POST (+1) now takes 1 Sat Sun"]
  expect news(weekends, 10, 9).is_empty()
}

test "a renewal is never news" {
  tonight = each(5, 6, 9, 10)
  expect news("{weekends}\ntakes POST sat,sun through 2027-01-04", tonight, tonight - 1).is_empty()
}

test "an ended subscription is news until she has worked a night without it" {
  lines = "takes POST mon-fri through 2027-01-08"
  expect news(lines, 9, 8) == ["Berg 0 POST subscription ended"]
  expect news(lines, 11, 8) == ["Berg 0 POST (-1) subscription ended"]
  expect news(lines, 11, 10).is_empty()
}

const at_cabin = """
  takes POST daily
  takes FIN mon-fri
  move from 2027-01-09 through 2027-01-17 to Lake Lane / Cabins / Red cabin
  hold from 2027-01-13 through 2027-01-14 only FIN
  """

test "a move is news for each paper on the first night that it's due" {
  moved = "moved to Lake Lane / Cabins / Red cabin through Sun 17 Jan"
  expect news(at_cabin, 11, 10) == [
    "Berg 0 FIN (-1) {moved}",
    "Red cabin 1 POST 1 FIN (+1) moved here from Elm / 1 / Berg through Sun 17 Jan",
  ]

  // The screen still mentions the move that she knows about.
  app = news_of(book_with(at_cabin), 11, 10)
  expect shown_after(app, "").screen.contains("Carry in 1 POST 1 FIN 2 news")
  expect shown_after(app, "n").row == "! Berg 0 FIN (-1) news POST: {moved} FIN: {moved}"
}

test "a hold during a move is news at the cabin alone" {
  expect news(at_cabin, 13, 12) == ["Red cabin 1 POST 0 FIN (-1) on hold through Thu 14 Jan"]
}

test "the end of a move is news at both of its ends" {
  (back, gone) = ("back from Lake Lane / Cabins / Red cabin", "gone home to Elm / 1 / Berg")
  expect news(at_cabin, 18, 17) == [
    "Berg 1 POST (+1) {back} 1 FIN (+1) {back}",
    "Red cabin 0 POST (-1) {gone} 0 FIN (-1) {gone}",
  ]
}

test "a cabin names the household whose subscription has changed or ended" {
  ending = """
    takes POST daily through 2027-01-10
    move from 2027-01-09 through 2027-01-17 to Lake Lane / Cabins / Red cabin
    """
  changing = "{ending}\ntakes POST sat,sun from 2027-01-11"
  cabin = "Red cabin 0 POST (-1) Elm / 1 / Berg:"
  expect news(changing, 11, 10)
    == ["Berg 0 POST now takes 1 Sat Sun", "{cabin} now takes 1 Sat Sun"]
  expect news(ending, 11, 10) == ["Berg 0 POST subscription ended", "{cabin} subscription ended"]
  expect changed_stops(changing, january(10), january(11)) == ["{cabin} subscription changed"]
  expect changed_stops(ending, january(10), january(11)) == ["{cabin} subscription ended"]
}

const to_weekends = "takes POST daily through 2027-01-10\ntakes POST sat,sun from 2027-01-11"

test "a hold is news though it begins before a changed order's first paper" {
  lines = "{to_weekends}\nhold from 2027-01-15 through 2027-01-24"
  expect news(lines, 16, 15) == ["Berg 0 POST (-1) on hold through Sun 24 Jan"]
  expect news(lines, 17, 16).is_empty()
}

test "a changed order's first paper is news only if all of its weekdays are new" {
  expect news(to_weekends, 16, 15).is_empty()
  expect shown_after(news_of(book_with(to_weekends), 16, 15), "").screen
    .contains("Carry in 1 POST ─")
  expect news(to_weekends.replace("daily", "mon-fri"), 16, 15)
    == ["Berg 1 POST (+1) now takes 1 Sat Sun"]
}

test "an order that changes on a night with no edition hides no hold, and no end of a move" {
  lines = "takes FIN mon-fri through 2027-01-05\ntakes FIN mon-sat from 2027-01-06"
  expect news("{lines}\nhold from 2027-01-07 through 2027-01-20", 7, 6, no_fin)
    == ["Berg 0 FIN (-1) on hold through Wed 20 Jan"]

  moved = "{lines}\nmove from 2027-01-01 through 2027-01-06 {to_cabin}"
  expect news(moved, 7, 6, no_fin) == [
    "Berg 1 FIN (+1) back from Lake Lane / Cabins / Red cabin",
    "Red cabin 0 FIN (-1) gone home to Elm / 1 / Berg",
  ]
  expect shown_after(news_of(book_with(moved, no_fin), 7, 6), "").screen
    .contains("Carry in 1 FIN 2 news")
}

test "two lines that become one on a night with no edition aren't news, but a hold is" {
  ending = "takes FIN mon-fri through 2027-01-05"
  lines = "{ending}\n{ending}\ntakes FIN mon-fri copies 2 from 2027-01-06"
  expect news_of(book_with(lines, no_fin), 7, 6)
    .pocket_list()
    .ends_with("Carry:       2 FIN\nNo stop has news.\n")
  expect news("{lines}\nhold from 2027-01-06 through 2027-01-20", 7, 6, no_fin)
    == ["Berg 0 FIN (-2) on hold through Wed 20 Jan"]
}

const january_at_cabin = "move from 2027-01-01 through 2027-01-31 {to_cabin}"
const last_sunday = "takes POST sun through 2027-01-12\n{january_at_cabin}"

test "a cabin is told that its Sunday paper has ended or changed in midweek" {
  (more, told) =
    each(("", "subscription ended"), ("takes POST sat from 2027-01-13", "now takes 1 Sat"))
  expect news("{last_sunday}\n{more}", 13, 12)
    == ["Berg 0 POST {told}", "Red cabin 0 POST Elm / 1 / Berg: {told}"]
  expect news(last_sunday, 17, 16).is_empty()
}

test "a cabin isn't told of a paper that she doesn't expect there" {
  expect news("{last_sunday}\nhold from 2027-01-10 through 2027-01-10", 13, 12)
    == ["Berg 0 POST subscription ended"]
}

test "a cabin is told that its paper has ended on a night with no edition" {
  expect news("takes FIN mon-fri through 2027-01-05\n{january_at_cabin}", 6, 5, no_fin)
    == ["Berg 0 FIN subscription ended", "Red cabin 0 FIN Elm / 1 / Berg: subscription ended"]
}

test "a cabin says whose line has begun during a move" {
  (earlier, count, change, order) = each(
    ("takes POST daily", "2 POST (+1)", "subscription changed", "now takes 1 daily and 1 daily"),
    ("", "1 POST (+1)", "new subscription", "now takes 1 daily"),
  )
  lines = """
    {earlier}
    takes POST daily from 2027-01-06
    move from 2027-01-01 through 2027-01-17 {to_cabin}
    """
  cabin = "Red cabin {count} moved here from Elm / 1 / Berg through Sun 17 Jan Elm / 1 / Berg:"
  expect changed_stops(lines, january(5), january(6)) == ["{cabin} {change}"]
  expect news(lines, 6, 5)[1] == "{cabin} {order}"
}
