// What the carrier reads in the news view and on the news list.
import ./helpers {
  app_for, book_with, changes, down, news, night, no_fin, sample, shown_after, stops_on_list,
  to_cabin,
}

test "the sample has seven stops with news, and n and N go between them" {
  app = app_for(sample.utf8_lossy(), night(6).against(4), :news)
  expect shown_after(app, "").screen.contains("! Carry in 11 POST 4 FIN (-1) 1 LOCAL 7 news")
  expect app.pocket_list().contains("7 stops have news.")

  names = ["Andersen", "Chaudhry", "Iversen", "Johansen", "Kowalski", "Lund", "Red cabin"]
  listed = stops_on_list(app)
  expect listed.size == 7 and listed[2] == "Iversen 1 POST (+1) now takes 1 daily"
  for at, name in names {
    expect listed[at].starts_with(name)
    expect shown_after(app, "n".repeat(at + 1)).row.starts_with("! {name}")
    expect shown_after(app, "N".repeat(7 - at)).row.starts_with("! {name}")
  }

  expect shown_after(app, "nnn").row == "! Iversen 1 POST (+1) news POST: now takes 1 daily"
}

test "a paper that comes on Wednesdays is a change, but isn't news" {
  app = app_for(sample.utf8_lossy(), night(6).against(4), :news)
  to_dahl = "\r{down}\r"
  expect shown_after(app, to_dahl).row == "Dahl 1 POST 1 LOCAL"
  expect shown_after(app, "{to_dahl}w").row
    == "* Dahl 1 POST 1 LOCAL (+1) changed LOCAL: comes on Wednesdays"
}

test "there's no news if both nights are the same" {
  expect app_for(sample.utf8_lossy(), night(6).against(6), :news)
    .pocket_list()
    .ends_with("No stop has news.\n")
}

test "a Sunday paper's hold is news on the first Sunday that it's held, and when it's back" {
  book = book_with("takes POST sun\nhold from 2027-01-05 through 2027-01-20")
  expect news(book, night(5).against(4)).is_empty()
  expect news(book, night(10).against(9)) == ["Berg 0 POST (-1) on hold through Wed 20 Jan"]
  expect app_for(book, night(10).against(9)).pocket_list().contains("No stop has changed.")
  expect news(book, night(17).against(16)).is_empty()
  expect news(book, night(24).against(23)) == ["Berg 1 POST (+1) back from hold"]
}

test "a hold that ended before a day off is still news" {
  book = book_with("takes POST mon-sat\nhold from 2027-01-05 through 2027-01-09")
  expect news(book, night(11).against(10)) == ["Berg 1 POST (+1) back from hold"]
  expect news(book, night(12).against(11)).is_empty()
}

test "a different weekly order is news, even if tonight's count is usual" {
  book = book_with("takes POST daily through 2027-01-04\ntakes POST mon-fri from 2027-01-05")
  expect news(book, night(5).against(4)) == ["Berg 1 POST now takes 1 Mon Tue Wed Thu Fri"]
  expect news(book, night(9).against(8)).is_empty()
    and app_for(book, night(9).against(8)).pocket_list().contains("[ ] Berg")
  expect news(book, night(9).against(4)) == ["Berg 0 POST (-1) now takes 1 Mon Tue Wed Thu Fri"]
}

const weekends = "takes POST sat,sun from 2027-01-05"

test "a new subscription is news when it begins, and when its first paper comes" {
  expect news(book_with(weekends), night(5).against(4)) == ["Berg 0 POST now takes 1 Sat Sun"]
  expect news(book_with(weekends), night(6).against(5)).is_empty()
  expect news(book_with(weekends), night(9).against(8)) == ["Berg 1 POST (+1) now takes 1 Sat Sun"]
  expect news(book_with(weekends), night(10).against(9)).is_empty()
}

test "a renewal is never news" {
  tonight = each(5, 6, 9, 10)
  expect news(
    book_with("{weekends}\ntakes POST sat,sun through 2027-01-04"),
    night(tonight).against(tonight - 1),
  ).is_empty()
}

test "an ended subscription is news until she has worked a night without it" {
  book = book_with("takes POST mon-fri through 2027-01-08")
  expect news(book, night(9).against(8)) == ["Berg 0 POST subscription ended"]
  expect news(book, night(11).against(8)) == ["Berg 0 POST (-1) subscription ended"]
  expect news(book, night(11).against(10)).is_empty()
}

const at_cabin = """
  takes POST daily
  takes FIN mon-fri
  move from 2027-01-09 through 2027-01-17 to Lake Lane / Cabins / Red cabin
  hold from 2027-01-13 through 2027-01-14 only FIN
  """

test "a move is news for each paper on the first night that it's due" {
  moved = "moved to Lake Lane / Cabins / Red cabin through Sun 17 Jan"
  expect news(book_with(at_cabin), night(11).against(10)) == [
    "Berg 0 FIN (-1) {moved}",
    "Red cabin 1 POST 1 FIN (+1) moved here from Elm / 1 / Berg through Sun 17 Jan",
  ]

  // The screen still mentions the move that she knows about.
  app = app_for(book_with(at_cabin), night(11).against(10), :news)
  expect shown_after(app, "").screen.contains("Carry in 1 POST 1 FIN 2 news")
  expect shown_after(app, "n").row == "! Berg 0 FIN (-1) news POST: {moved} FIN: {moved}"
}

test "a hold during a move is news at the cabin alone" {
  expect news(book_with(at_cabin), night(13).against(12))
    == ["Red cabin 1 POST 0 FIN (-1) on hold through Thu 14 Jan"]
}

test "the end of a move is news at both of its ends" {
  (back, gone) = ("back from Lake Lane / Cabins / Red cabin", "gone home to Elm / 1 / Berg")
  expect news(book_with(at_cabin), night(18).against(17)) == [
    "Berg 1 POST (+1) {back} 1 FIN (+1) {back}",
    "Red cabin 0 POST (-1) {gone} 0 FIN (-1) {gone}",
  ]
}

test "a cabin names the household whose subscription has changed or ended" {
  ending = """
    takes POST daily through 2027-01-10
    move from 2027-01-09 through 2027-01-17 to Lake Lane / Cabins / Red cabin
    """
  changing = "{ending}\ntakes POST sat,sun from 2027-01-11"
  cabin = "Red cabin 0 POST (-1) Elm / 1 / Berg:"
  expect news(book_with(changing), night(11).against(10))
    == ["Berg 0 POST now takes 1 Sat Sun", "{cabin} now takes 1 Sat Sun"]
  expect news(book_with(ending), night(11).against(10))
    == ["Berg 0 POST subscription ended", "{cabin} subscription ended"]
  expect changes(book_with(changing), night(11).against(10)) == ["{cabin} subscription changed"]
  expect changes(book_with(ending), night(11).against(10)) == ["{cabin} subscription ended"]
}

const to_weekends = "takes POST daily through 2027-01-10\ntakes POST sat,sun from 2027-01-11"

test "a hold is news though it begins before a changed order's first paper" {
  book = book_with("{to_weekends}\nhold from 2027-01-15 through 2027-01-24")
  expect news(book, night(16).against(15)) == ["Berg 0 POST (-1) on hold through Sun 24 Jan"]
  expect news(book, night(17).against(16)).is_empty()
}

test "a changed order's first paper is news only if all of its weekdays are new" {
  expect news(book_with(to_weekends), night(16).against(15)).is_empty()
  expect shown_after(app_for(book_with(to_weekends), night(16).against(15), :news), "").screen
    .contains("Carry in 1 POST ─")
  expect news(book_with(to_weekends.replace("daily", "mon-fri")), night(16).against(15))
    == ["Berg 1 POST (+1) now takes 1 Sat Sun"]
}

test "an order that changes on a night with no edition hides no hold, and no end of a move" {
  lines = "takes FIN mon-fri through 2027-01-05\ntakes FIN mon-sat from 2027-01-06"
  expect news(
    book_with("{lines}\nhold from 2027-01-07 through 2027-01-20", no_fin),
    night(7).against(6),
  ) == ["Berg 0 FIN (-1) on hold through Wed 20 Jan"]

  moved = "{lines}\nmove from 2027-01-01 through 2027-01-06 {to_cabin}"
  expect news(book_with(moved, no_fin), night(7).against(6)) == [
    "Berg 1 FIN (+1) back from Lake Lane / Cabins / Red cabin",
    "Red cabin 0 FIN (-1) gone home to Elm / 1 / Berg",
  ]
  expect shown_after(app_for(book_with(moved, no_fin), night(7).against(6), :news), "").screen
    .contains("Carry in 1 FIN 2 news")
}

test "two lines that become one on a night with no edition aren't news, but a hold is" {
  ending = "takes FIN mon-fri through 2027-01-05"
  lines = "{ending}\n{ending}\ntakes FIN mon-fri copies 2 from 2027-01-06"
  expect app_for(book_with(lines, no_fin), night(7).against(6), :news)
    .pocket_list()
    .ends_with("Carry:       2 FIN\nNo stop has news.\n")
  expect news(
    book_with("{lines}\nhold from 2027-01-06 through 2027-01-20", no_fin),
    night(7).against(6),
  ) == ["Berg 0 FIN (-2) on hold through Wed 20 Jan"]
}

const january_at_cabin = "move from 2027-01-01 through 2027-01-31 {to_cabin}"
const last_sunday = "takes POST sun through 2027-01-12\n{january_at_cabin}"

test "a cabin is told that its Sunday paper has ended or changed in midweek" {
  (more, told) =
    each(("", "subscription ended"), ("takes POST sat from 2027-01-13", "now takes 1 Sat"))
  expect news(book_with("{last_sunday}\n{more}"), night(13).against(12))
    == ["Berg 0 POST {told}", "Red cabin 0 POST Elm / 1 / Berg: {told}"]
  expect news(book_with(last_sunday), night(17).against(16)).is_empty()
}

test "a cabin isn't told of a paper that she doesn't expect there" {
  expect news(
    book_with("{last_sunday}\nhold from 2027-01-10 through 2027-01-10"),
    night(13).against(12),
  ) == ["Berg 0 POST subscription ended"]
}

test "a cabin is told that its paper has ended on a night with no edition" {
  expect news(
    book_with("takes FIN mon-fri through 2027-01-05\n{january_at_cabin}", no_fin),
    night(6).against(5),
  ) == ["Berg 0 FIN subscription ended", "Red cabin 0 FIN Elm / 1 / Berg: subscription ended"]
}

test "a cabin says whose line has begun during a move" {
  (earlier, count, change, order) = each(
    ("takes POST daily", "2 POST (+1)", "subscription changed", "now takes 1 daily and 1 daily"),
    ("", "1 POST (+1)", "new subscription", "now takes 1 daily"),
  )
  lines = """
    {earlier}
    takes POST daily from 2027-01-06
    move from 2027-01-01 through 2027-01-17 {to_cabin}
    """
  cabin = "Red cabin {count} moved here from Elm / 1 / Berg through Sun 17 Jan Elm / 1 / Berg:"
  expect changes(book_with(lines), night(6).against(5)) == ["{cabin} {change}"]
  expect news(book_with(lines), night(6).against(5))[1] == "{cabin} {order}"
}
