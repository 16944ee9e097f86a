import ./book_file
import ./helpers { book_with, january }

// Returns the titles whose weekly order differs between the 4th and the 5th.
fn reordered_by(lines: Str) -> List<Size> {
  reordered_by_home(book_file.parse(book_with(lines)), january(4), january(5))[0]
    .map(account => account.title)
}

test "a weekly order is the copies on each weekday, however the lines are written" {
  (sequel, titles) = each(
    ("takes POST mon-fri from 2027-01-05\ntakes POST sat,sun from 2027-01-05", List<Size>()),
    ("takes POST mon-sat from 2027-01-05", [0]),
    ("takes POST mon-sat from 2027-01-05\ntakes POST sat from 2027-01-05", [0]),
    ("takes POST daily copies 2 from 2027-01-05", [0]),
    ("takes POST daily from 2027-01-06", [0]),
    ("takes FIN daily from 2027-01-05", [0, 1]),
  )
  expect reordered_by("takes POST daily through 2027-01-04\n{sequel}") == titles
}

test "a hold or a forward is no part of the weekly order" {
  plan = each("hold from 2027-01-05", "forward from 2027-01-05 to Rome")
  expect reordered_by("takes POST daily\n{plan}").is_empty()
}
