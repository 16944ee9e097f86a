// What the carrier reads about Berg's home and cabin, on the screen and on the pocket list.
import ./helpers { app_for, book_with, changes, mistake_in, night, shown_after, to_cabin }

const renewed = "takes POST mon-sat through 2026-12-31\ntakes POST mon-sat from 2027-01-01"

test "a renewal gives the reasons that one unbroken line would" {
  expect changes(book_with(renewed), night(3).against_december(31))
    == ["Berg 0 POST (-1) not on Sundays"]
  expect changes(book_with(renewed), night(4).against_december(27))
    == ["Berg 1 POST (+1) comes on Mondays"]
  held = "{renewed}\nhold from 2027-01-01 through 2027-01-05"
  expect changes(book_with(held), night(2).against_december(31))
    == ["Berg 0 POST (-1) on hold through Tue 5 Jan"]
}

test "a subscription has only ended if no line has tonight in its dates" {
  (second, told) = each(
    ("", "0 POST (-1) subscription ended"),
    ("takes POST sat,sun from 2027-01-05", "0 POST (-1) subscription changed"),
    ("takes POST daily copies 2 from 2027-01-05", "2 POST (+1) subscription changed"),
    ("takes POST mon-fri from 2027-02-01", "0 POST (-1) subscription ended"),
  )
  expect changes(book_with("takes POST mon-fri through 2027-01-04\n{second}"), night(6).against(4))
    == ["Berg {told}"]
}

test "a line renews only one of two that end together" {
  book = book_with("takes POST mon-sat through 2026-12-31\n{renewed}")
  expect changes(book, night(2).against_december(31)) == ["Berg 1 POST (-1) subscription changed"]
}

test "a moved paper's reason goes by its own household's lines" {
  lines = "takes POST daily through 2027-01-04\nmove from 2027-01-01 {to_cabin}"
  expect changes(book_with("{lines}\ntakes POST sun"), night(6).against(4))
    == ["Red cabin 0 POST (-1) Elm / 1 / Berg: subscription changed"]
}

test "an open mailbox lists a renewal as the book has it" {
  screen = shown_after(app_for(book_with(renewed), night(6).against(4)), "\r\r\r").screen
  expect screen.contains("Sat through Thu 31 Dec 2026") and screen.contains("Sat from Fri 1 Jan")
}

const month_at_cabin = "move from 2027-01-05 through 2027-01-31 {to_cabin}"
const short_hold = "hold from 2027-01-10 through 2027-01-12"

test "a hold interrupts a stay at the cabin, and doesn't shorten it" {
  plans = each("{month_at_cabin}\n{short_hold}", "{short_hold}\n{month_at_cabin}")
  book = book_with("takes POST daily\n{plans}")
  at_cabin = "Red cabin 1 POST (+1) moved here from Elm / 1 / Berg through Sun 31 Jan"
  expect changes(book, night(6).against(4))
    == ["Berg 0 POST (-1) moved to Lake Lane / Cabins / Red cabin through Sun 31 Jan", at_cabin]
  expect changes(book, night(10).against(9)) == ["Red cabin 0 POST (-1) on hold through Tue 12 Jan"]
  expect app_for(book, night(10).against(9)).pocket_list().contains("Carry:       0 POST (-1)")
  expect changes(book, night(13).against(12)) == [at_cabin]
}

test "one title can be held during a forward, and past its end" {
  lines = """
    takes POST daily
    takes FIN daily
    forward from 2027-01-05 through 2027-01-10 to Rome
    hold from 2027-01-08 through 2027-01-14 only FIN
    """
  forwarded = "0 POST (-1) forwarded off the route to Rome through Sun 10 Jan"
  expect changes(book_with(lines), night(9).against(4))
    == ["Berg {forwarded} 0 FIN (-1) on hold through Thu 14 Jan"]
  expect changes(book_with(lines), night(15).against(9))
    == ["Berg 1 POST (+1) back from Rome 1 FIN (+1) back from hold"]
}

test "a move and a forward clash even under a hold" {
  (plans, move_line) =
    each(("{month_at_cabin}\n{short_hold}", 8), ("{short_hold}\n{month_at_cabin}", 9))
  forward = "forward from 2027-01-10 through 2027-01-12 to Rome"
  expect mistake_in(book_with("takes POST daily\n{plans}\n{forward}"))
    == "10: line {move_line} has other plans for this paper on these nights"
}
