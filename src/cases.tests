// Whole answers in corners where several rules meet, with the reasons in their order.
import ./helpers { app_for, book_with, changes, mistake_in, news, night, no_fin, to_cabin }

const moved_here = "moved here from Elm / 1 / Berg through Sun 17 Jan"
const moved_away = "moved to Lake Lane / Cabins / Red cabin through Sun 17 Jan"
const weekend_away = "takes POST mon-fri\nmove from 2027-01-09 through 2027-01-10 {to_cabin}"

test "a cabin that had one weekend's papers gets no 'gone home' if the weekend line has changed" {
  weekends = "takes POST sat,sun through 2027-01-10\ntakes POST sat,sun copies 2 from 2027-01-11"
  book = book_with("{weekend_away}\n{weekends}")
  order = "now takes 1 Mon Tue Wed Thu Fri and 2 Sat Sun"
  expect news(book, night(11).against(10))
    == ["Berg 1 POST {order}", "Red cabin 0 POST Elm / 1 / Berg: {order}"]
  expect app_for(book, night(16).against(15), :news)
    .pocket_list()
    .ends_with("Carry:       2 POST\nNo stop has news.\n")
}

test "it does get 'gone home' if the weekend line is the same" {
  expect news(book_with("{weekend_away}\ntakes POST sat,sun"), night(16).against(15)) == [
    "Berg 1 POST (+1) back from Lake Lane / Cabins / Red cabin",
    "Red cabin 0 POST (-1) gone home to Elm / 1 / Berg",
  ]
}

test "a move to a Turkish address needs its own dotted and dotless letters" {
  (address, mistake) =
    each(("Işık Sokak / 2 / KAYA", "nothing"), ("IŞIK SOKAK / 2 / Kaya", "8: no mailbox is at"))
  book = book_with("takes POST daily\nmove from 2027-01-06 to {address}")
  expect mistake_in("{book}\nstreet Işık Sokak\nentrance 2\nmailbox Kaya").starts_with(mistake)
}

test "a missing edition comes first, then the move, and then the line that has begun" {
  lines = """
    takes FIN daily
    takes FIN daily from 2027-01-07
    move from 2027-01-01 through 2027-01-17 {to_cabin}
    """
  book = book_with(lines, no_fin)
  begun = "Elm / 1 / Berg: subscription changed"
  expect changes(book, night(7).against(6))
    == ["Red cabin 2 FIN (+2) no edition on Wed 6 Jan {moved_here} {begun}"]
  expect news(book, night(7).against(6))[1]
    == "Red cabin 2 FIN (+1) {moved_here} Elm / 1 / Berg: now takes 1 daily and 1 daily"
}

const new_line = "takes POST daily from 2027-01-06"
const home_news = "Berg 0 POST {moved_away} now takes 1 daily"

test "a line and a move that begin on the same night are both given at the cabin" {
  book = book_with("{new_line}\nmove from 2027-01-06 through 2027-01-17 {to_cabin}")
  cabin = "Red cabin 1 POST (+1) {moved_here} Elm / 1 / Berg:"
  expect changes(book, night(6).against(5)) == ["{cabin} new subscription"]
  expect news(book, night(6).against(5)) == [home_news, "{cabin} now takes 1 daily"]
}

test "a line that has begun isn't given at a cabin whose count is the same" {
  moved = book_with("{new_line}\nmove from 2027-01-01 through 2027-01-17 {to_cabin}")
  book = "{moved}\ntakes POST daily through 2027-01-05"
  expect app_for(book, night(6).against(5))
    .pocket_list()
    .ends_with("Carry:       1 POST\nNo stop has changed.\n")
  expect news(book, night(6).against(5))
    == [home_news, "Red cabin 1 POST {moved_here} subscription ended"]
}

test "one copy in three billion tells whether a missing edition is the whole change" {
  (more, told) = each(
    ("", "(-3000000000) no edition tonight"),
    ("takes POST tue", "(-3000000001) no edition tonight not on Wednesdays"),
  )
  lines = "takes POST daily copies 1000000000\n".repeat(3) + more
  expect changes(book_with(lines, "no edition POST on 2027-01-06\n"), night(6).against(5))
    == ["Berg 0 POST {told}"]
}
