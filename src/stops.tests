// What the carrier reads about Berg's home and cabin, on the screen and on the pocket list.
import ./helpers { app_for, book_with, changes, mistake_in, night, shown_after, to_cabin }

const renewed = "takes POST mon-sat through 2026-12-31\ntakes POST mon-sat from 2027-01-01"

test "a renewal gives the reasons that one unbroken line would" {
  expect changes(book_with(renewed), night(3).against_december(31))
    == ["Berg 0 POST (-1) not on Sundays"]
  expect changes(book_with(renewed), night(4).against_december(27))
    == ["Berg 1 POST (+1) comes on Mondays"]
  held = "{renewed}\nhold from 2027-01-01 through 2027-01-05"
  expect changes(book_with(held), night(2).against_december(31))
    == ["Berg 0 POST (-1) on hold through Tue 5 Jan"]
}

test "a subscription has only ended if no line has tonight in its dates" {
  (second, told) = each(
    ("", "0 POST (-1) subscription ended"),
    ("takes POST sat,sun from 2027-01-05", "0 POST (-1) subscription changed"),
    ("takes POST daily copies 2 from 2027-01-05", "2 POST (+1) subscription changed"),
    ("takes POST mon-fri from 2027-02-01", "0 POST (-1) subscription ended"),
  )
  expect changes(book_with("takes POST mon-fri through 2027-01-04\n{second}"), night(6).against(4))
    == ["Berg {told}"]
}

test "a line renews only one of two that end together" {
  book = book_with("takes POST mon-sat through 2026-12-31\n{renewed}")
  expect changes(book, night(2).against_december(31)) == ["Berg 1 POST (-1) subscription changed"]
}

test "a moved paper's reason goes by its own household's lines" {
  lines = "takes POST daily through 2027-01-04\nmove from 2027-01-01 {to_cabin}"
  expect changes(book_with("{lines}\ntakes POST sun"), night(6).against(4))
    == ["Red cabin 0 POST (-1) Elm / 1 / Berg: subscription changed"]
}

test "an open mailbox lists a renewal as the book has it" {
  screen = shown_after(app_for(book_with(renewed), night(6).against(4)), "\r\r\r").screen
  expect screen.contains("Sat through Thu 31 Dec 2026") and screen.contains("Sat from Fri 1 Jan")
}

const month_at_cabin = "move from 2027-01-05 through 2027-01-31 {to_cabin}"
const short_hold = "hold from 2027-01-10 through 2027-01-12"

test "a hold interrupts a stay at the cabin, and doesn't shorten it" {
  plans = each("{month_at_cabin}\n{short_hold}", "{short_hold}\n{month_at_cabin}")
  book = book_with("takes POST daily\n{plans}")
  at_cabin = "Red cabin 1 POST (+1) moved here from Elm / 1 / Berg through Sun 31 Jan"
  expect changes(book, night(6).against(4))
    == ["Berg 0 POST (-1) moved to Lake Lane / Cabins / Red cabin through Sun 31 Jan", at_cabin]
  expect changes(book, night(10).against(9)) == ["Red cabin 0 POST (-1) on hold through Tue 12 Jan"]
  expect app_for(book, night(10).against(9)).pocket_list().contains("Carry:       0 POST (-1)")
  expect changes(book, night(13).against(12)) == [at_cabin]
}

test "one title can be held during a forward, and past its end" {
  lines = """
    takes POST daily
    takes FIN daily
    forward from 2027-01-05 through 2027-01-10 to Rome
    hold from 2027-01-08 through 2027-01-14 only FIN
    """
  forwarded = "0 POST (-1) forwarded off the route to Rome through Sun 10 Jan"
  expect changes(book_with(lines), night(9).against(4))
    == ["Berg {forwarded} 0 FIN (-1) on hold through Thu 14 Jan"]
  expect changes(book_with(lines), night(15).against(9))
    == ["Berg 1 POST (+1) back from Rome 1 FIN (+1) back from hold"]
}

test "a move and a forward clash even under a hold" {
  (plans, move_line) =
    each(("{month_at_cabin}\n{short_hold}", 8), ("{short_hold}\n{month_at_cabin}", 9))
  forward = "forward from 2027-01-10 through 2027-01-12 to Rome"
  expect mistake_in(book_with("takes POST daily\n{plans}\n{forward}"))
    == "10: line {move_line} has other plans for this paper on these nights"
}

fn mistake_in_forward_to(address: Str) -> Text {
  mistake_in(book_with("takes POST daily\nforward from 2027-01-05 to {address}"))
}

test "a mistake in a forward's address is refused, with what to write instead" {
  (address, advice) = each(
    ("Rome through Easter", "through DATE to ADDRESS"),
    ("Rome (UNTIL spring)", "through DATE to ADDRESS"),
    ("Rome only FINN", "only CODE to ADDRESS"),
    ("Lake Lane / Cabins / Red cabbin", "use 'move'"),
    ("Lake Lane/ Cabins/ Red cabbin", "use 'move'"),
  )
  mistake = mistake_in_forward_to(address)
  expect mistake.starts_with("8: ") and mistake.contains(advice)
}

test "a forward's address may have a slash or 'through' inside a word" {
  address = each("c/o Rossi, Via Roma 4/2, Rome", "Throughgate Farm, Highfell")
  expect mistake_in_forward_to(address) == "nothing"
}

const on_this_route = "8: that's on this route, so use 'move'"

test "a forward to the cabin is refused, though it has dashes or curly quotes" {
  address = each(
    "Lake Lane – Cabins – Red cabin",
    "Lake Lane-Cabins-Red cabin",
    "Lake Lane, Cabins, Red-cabin",
    "Lake Lane · Cabins · Red cabin",
    "“Lake Lane, Cabins, Red cabin”",
  )
  expect mistake_in_forward_to(address) == on_this_route
}

test "a forward to a cabin is refused, whichever apostrophe it or the book has" {
  (named, written) = (each("'", "’"), each("'", "’"))
  book = book_with(
    "takes POST daily\nforward from 2027-01-06 to Lake Lane, Cabins, Berg{written}s cabin"
  )
  expect mistake_in("{book}\nmailbox Berg{named}s cabin") == on_this_route
}

test "a partial, longer or reordered address counts as off the route" {
  address = each("Red cabin", "Lake Lane, Cabins, Red cabin, Oslo", "Red cabin, Cabins, Lake Lane")
  expect mistake_in_forward_to(address) == "nothing"
}

test "a forward's address can't have a date, whatever joins its numbers, or with its month in words" {
  address = each(
    "Rome—2027-01-10",
    "Rome-2027-01-10",
    "Rome 2027–01–10",
    "Rome till 2027/01/10",
    "Rome till 10.01.2027",
    "Rome till 10 Jan 2027",
    "Rome to January 10, 2027",
  )
  expect mistake_in_forward_to(address).starts_with("8: an address can't have a date")
}

test "house numbers, postal codes and a month's name aren't a date" {
  address = each(
    "Storgata 12-14, 2000 Lillestrøm",
    "4-12-15 Ginza, Tokyo",
    "10 May Street",
    "Springfield 62704-1234",
  )
  expect mistake_in_forward_to(address) == "nothing"
}

test "a date with a digit too many is refused if it's written as the book's dates are" {
  expect mistake_in_forward_to(each("Rome 2027-001-10", "Rome,2027-01-100."))
    .starts_with("8: an address can't have a date")
}
