// What the carrier reads on the nights around one with no edition.
import ./comparison { Mode }
import ./helpers {
  Seen, app_for, book_with, changes, down, january, news, night, no_fin, shown_after, stops_on_list,
  to_cabin,
}

// FIN has no edition on Wednesday the 6th. Berg and Dahl take POST, and Berg has these lines too.
fn book_without_fin(berg: Str, missing: Str = "") -> Text {
  book_with("takes POST daily\n{berg}\nmailbox Dahl\ntakes POST daily", no_fin + missing)
}

const weekdays = "takes FIN mon-fri"
const plain_book: Text = book_without_fin(weekdays)

test "a missing edition is a change for those who take the title" {
  app = app_for(plain_book, night(6).against(5))
  expect shown_after(app, "").screen.contains("* Carry in 2 POST 0 FIN (-1) 1 changed")
  expect shown_after(app, "n").row == "* Berg 1 POST 0 FIN (-1) changed FIN: no edition tonight"
  expect stops_on_list(app) == ["Berg 1 POST 0 FIN (-1) no edition tonight"]
}

test "a missing edition isn't news, and isn't among the usual papers" {
  app = app_for(plain_book, night(6).against(5), :news)
  Seen { row, screen } = shown_after(app, "")
  expect row == "Elm 2 POST" and screen.contains("Carry in 2 POST") and not screen.contains("!")
  expect app.comparison.counts_at(:route).map(count => count.text(app.book)) == ["2 POST"]
  expect stops_on_list(app).is_empty()
}

test "a paper that comes out again is a change, but isn't news" {
  expect changes(plain_book, night(7).against(6))
    == ["Berg 1 POST 1 FIN (+1) no edition on Wed 6 Jan"]
  expect news(plain_book, night(7).against(6)).is_empty()
  expect shown_after(app_for(plain_book, night(7).against(6), :news), "").screen
    .contains("Carry in 2 POST 1 FIN ─")
  expect changes(plain_book, night(7).against(5)).is_empty()
    and news(plain_book, night(7).against(5)).is_empty()
  expect news(book_without_fin("takes FIN wed"), night(13).against(each(6, 12))).is_empty()
}

test "a moved paper's missing edition is a change at the cabin alone" {
  book = book_without_fin("{weekdays}\nmove from 2027-01-01 through 2027-01-17 {to_cabin}")
  (shifts, count, why) = each(
    (night(6).against(5), "0 FIN (-1)", "no edition tonight"),
    (night(7).against(6), "1 FIN (+1)", "no edition on Wed 6 Jan"),
  )
  app = app_for(book, shifts)
  expect stops_on_list(app) == ["Red cabin 1 POST {count} {why}"]
  expect news(book, shifts).is_empty()

  // Unlike the list, the screen also mentions the move of the title that hasn't changed.
  expect shown_after(app, "n").row
    .starts_with("* Red cabin 1 POST {count} changed FIN: {why} POST: moved here")
}

test "a count that would have changed anyway keeps its reason" {
  (berg, tonight, told) = each(
    ("{weekdays} through 2027-01-05", 6, "0 FIN (-1) subscription ended"),
    ("takes FIN tue", 6, "0 FIN (-1) not on Wednesdays"),
    ("{weekdays}\nhold from 2027-01-06 only FIN", 6, "0 FIN (-1) on hold"),
    ("{weekdays} from 2027-01-07", 7, "1 FIN (+1) new subscription"),
    ("takes FIN thu", 7, "1 FIN (+1) comes on Thursdays"),
    (
      "{weekdays}\nhold from 2027-01-04 through 2027-01-06 only FIN",
      7,
      "1 FIN (+1) back from hold",
    ),
  )
  expect changes(book_without_fin(berg), night(tonight).against(tonight - 1))
    == ["Berg 1 POST {told}"]
}

test "a missing edition is the only reason if another line would have brought the same copies" {
  (berg, next) = ("takes FIN mon,tue,thu\ntakes FIN wed", "takes FIN daily from 2027-01-06")
  expect changes(
    book_without_fin(each(berg, "{weekdays} through 2027-01-05\n{next}")),
    night(6).against(5),
  ) == ["Berg 1 POST 0 FIN (-1) no edition tonight"]
  expect changes(book_without_fin(berg), night(7).against(6))
    == ["Berg 1 POST 1 FIN (+1) no edition on Wed 6 Jan"]
}

test "both reasons are given if a missing edition is only part of a change" {
  expect changes(book_without_fin("{weekdays}\ntakes FIN tue"), night(6).against(5))
    == ["Berg 1 POST 0 FIN (-2) no edition tonight not on Wednesdays"]
  expect changes(book_without_fin("{weekdays}\ntakes FIN thu"), night(7).against(6))
    == ["Berg 1 POST 2 FIN (+2) no edition on Wed 6 Jan comes on Thursdays"]
}

test "a hold or a move that begins or ends with no edition is news when the paper next comes" {
  (plan, told) = each(
    ("hold from 2027-01-06 only FIN", "0 FIN (-1) on hold"),
    ("hold from 2027-01-04 through 2027-01-05 only FIN", "1 FIN (+1) back from hold"),
    ("move from 2027-01-06 only FIN {to_cabin}", "0 FIN (-1) moved {to_cabin}"),
  )
  book = book_without_fin("{weekdays}\n{plan}")
  expect news(book, night(6).against(5)).is_empty() and news(book, night(8).against(7)).is_empty()
  expect news(book, night(7).against(6))[0] == "Berg 1 POST {told}"
}

test "a hold for just the night with no edition is never news" {
  tonight = each(6, 7)
  book = book_without_fin("{weekdays}\nhold from 2027-01-06 through 2027-01-06 only FIN")
  expect news(book, night(tonight).against(tonight - 1)).is_empty()
}

test "a different weekly order is still news on a night with no edition" {
  expect news(book_without_fin("{weekdays} through 2027-01-05"), night(6).against(5))
    == ["Berg 1 POST 0 FIN subscription ended"]
}

test "both lists say which title is missing, just above the number of stops" {
  expect app_for(plain_book, night(6).against(5))
    .pocket_list()
    .contains("0 FIN (-1)\nNo FIN tonight.\n1 stop has changed.\n")
  expect app_for(plain_book, night(6).against(5), :news)
    .pocket_list()
    .ends_with("Carry:       2 POST\nNo FIN tonight.\nNo stop has news.\n")
}

test "the browser says so under the counts of whichever place is open" {
  (keys, place) =
    each(("", "R"), ("\r", "Elm"), ("\r\r", "Elm / 1"), ("\r\r{down}\r", "Elm / 1 / Dahl"))
  screen = shown_after(app_for(plain_book, night(6).against(5), each(Mode.all)), keys).screen
  summary = screen.cut_text("Carry in").1?.cut_text(" ─").0 else panic("{screen}")
  expect screen.contains("╭ {place} ─") and screen.count("No FIN tonight.") == 1
  expect summary.ends_with(" No FIN tonight.")
}

test "nothing says so on another night" {
  app = app_for(plain_book, night(7).against(each(5, 6)), each(Mode.all))
  expect not app.pocket_list().contains("No FIN")
    and not shown_after(app, "").screen.contains("No FIN")
}

test "each missing title has one line, in the order of the titles" {
  book = book_without_fin(weekdays, "{no_fin}no edition post on 2027-01-06\n")
  (mode, stops) = each((Mode.changes, "2 stops have changed."), (Mode.news, "No stop has news."))
  app = app_for(book, night(6).against(5), mode)
  expect app.pocket_list().contains("\nNo POST tonight.\nNo FIN tonight.\n{stops}\n")
  expect app.pocket_list().count(" tonight.") == 2
  expect shown_after(app, "").screen.contains("No POST tonight. No FIN tonight. ─")
}

type Day = Int where 1 <= it <= 31

test "the latest edition is found before a break of any length, in whatever order it's listed" (
  listed: List<Day>,
  from: Day,
  days: Weekdays,
  limit: Day,
) {
  missing = listed.map(day => january(day)) + january(from).through(january(31)).reversed()
  nights = Date { year: 2026, month: 12, day: 25 }.through(january(limit))
  expect Editions.new(missing).latest(days, january(limit))
    == nights.last_where(night => days.has(night) and not missing.has(night))
}
