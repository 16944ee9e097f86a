import ./book_file
import ./comparison { Shifts }
import ./helpers { book_with, night, to_cabin }

// Returns the mailbox where Berg's one paper is expected: 0 for home, and 1 for the cabin.
fn expected_at(lines: Str, shifts: Shifts, missing: Str = "") -> Size? {
  book = book_file.parse(book_with(lines, missing))
  Round.usual(shifts.last_worked, shifts.tonight).delivered_to(book.subscriptions[0])
}

test "a paper is expected where it went on the latest of its weekdays" {
  (plan, mailbox) = each(
    ("hold from 2027-01-09", some(0)),
    ("hold from 2027-01-08 through 2027-01-08", none),
    ("forward from 2027-01-08 through 2027-01-08 to Rome", none),
    ("move from 2027-01-08 through 2027-01-08 {to_cabin}", some(1)),
    ("move from 2027-01-04 through 2027-01-07 {to_cabin}", some(0)),
  )
  expect expected_at("takes POST mon-fri\n{plan}", night(11).against(10)) == mailbox
}

test "a paper isn't expected on another weekday, after its end, or before it has first come" {
  terms = each("tue-fri", "mon-fri through 2027-01-09", "mon-fri from 2027-01-09")
  expect expected_at("takes POST {terms}", night(11).against(10)) is none
}

const first_weekend = Shifts {
  last_worked: Date { year: 0, month: 1, day: 1 },
  tonight: Date { year: 0, month: 1, day: 2 },
}

test "a line with no beginning is known on the calendar's first date" {
  expect expected_at("takes POST sun\nhold from 0000-01-01", first_weekend) == 0
  expect expected_at("takes POST sun from 0000-01-01", first_weekend) is none
}

test "a paper is expected where it went on the latest of its weekdays that had an edition" {
  (plan, mailbox) = each(
    ("hold from 2027-01-07", some(0)),
    ("hold from 2027-01-06 through 2027-01-06", none),
    ("move from 2027-01-06 through 2027-01-06 {to_cabin}", some(1)),
  )
  missing = "no edition POST on 2027-01-08\nno edition POST on 2027-01-07\n"
  lines = "takes POST mon-fri\n{plan}"
  expect expected_at(lines, night(11).against(10), missing) == mailbox
  expect expected_at(lines, night(7).against(6), missing) is none
}

test "a paper is expected at home if it has had no edition since the calendar's first date" {
  expect expected_at("takes POST daily", first_weekend, "no edition POST on 0000-01-01\n") == 0
}

test "a line that carries on a habit is expected where any of the household's lines last went" {
  (more, mailbox) = each(
    ("", some(0)),
    ("hold from 2027-01-11", some(0)),
    ("hold from 2027-01-10 through 2027-01-10", none),
    ("forward from 2027-01-10 through 2027-01-10 to Rome", none),
    ("move from 2027-01-10 through 2027-01-10 {to_cabin}", some(1)),
    ("takes POST wed\nmove from 2027-01-13 through 2027-01-13 {to_cabin}", some(1)),
    ("takes POST wed\nhold from 2027-01-10 through 2027-01-10", some(0)),
    ("takes POST daily from 9999-12-31\nhold from 2027-01-11", some(0)),
  )
  lines = "takes POST sat from 2027-01-11\ntakes POST sat,sun through 2027-01-10\n{more}"
  expect expected_at(lines, night(16).against(15)) == mailbox
}

test "a line isn't expected after a gap, or if the household has never had the paper" {
  earlier = each("sat,sun through 2027-01-11", "sat,sun from 2027-01-11 through 2027-01-12")
  lines = "takes POST sat from 2027-01-13\ntakes POST {earlier}"
  expect expected_at(lines, night(16).against(15)) is none
}

test "a renewal doesn't make a habit of a line that has had no paper" {
  lines = "takes POST sat from 2027-01-11 through 2027-01-12\ntakes POST sat from 2027-01-13"
  expect expected_at("{lines}\ntakes POST wed", night(16).against(15)) is none
}
