import ./book_file
import ./helpers { book_with, night, small_book }

// Compares two nights on a street where Berg and Bo have these lines.
fn compare(berg: Str, bo: Str, shifts: Shifts) -> Comparison {
  book = book_file.parse(book_with("{berg}\nmailbox Bo\n{bo}"))
  Comparison.new(book, shifts)
}

test "a move changes both mailboxes, and a hold changes one" {
  comparison = Comparison.new(book_file.parse(small_book), night(6).against(4))
  expect comparison.marked == [0, 2, 3]
  expect comparison.marks_at(:street(0)) == 2 and comparison.marks_at(:entrance(0)) == 1
  expect comparison.counts_at(:mailbox(0)) == [Count { title: 0, before: 1, tonight: 0 }]
}

test "a hold and a move that came and went between the two nights are no change" {
  expect Comparison.new(book_file.parse(small_book), night(11).against(4)).marked.is_empty()
}

test "a renewed subscription is no change" {
  renewed = "takes POST daily through 2027-01-04\ntakes POST daily from 2027-01-05"
  expect compare(renewed, "", night(5).against(4)).marked.is_empty()
}

test "neighbors who swap the same title are no change" {
  swap = "takes POST daily\nmove from 2027-01-05 to Elm / 1 /"
  expect compare("{swap} Bo", "{swap} Berg", night(5).against(4)).marked.is_empty()
}

test "another title is a change, though it's still one paper" {
  expect compare("takes POST mon\ntakes FIN tue", "takes POST daily", night(5).against(4)).marked
    == [0]
}

test "a street is marked when a paper moves along it, though its totals are the same" {
  comparison =
    compare("takes POST daily\nmove from 2027-01-05 to Elm / 1 / Bo", "", night(5).against(4))
  expect comparison.marks_at(:street(0)) == 2
  expect comparison.counts_at(:street(0)) == [Count { title: 0, before: 1, tonight: 1 }]
}

test "a title with news and no copies is listed at its stop, and not around it" {
  book = book_file.parse(book_with("takes POST sun from 2027-01-05"))
  news = Comparison.new(book, night(5).against(4), :news)
  expect news.counts_at(:mailbox(0)) == [Count { title: 0, before: 0, tonight: 0 }]
  expect news.counts_at(:entrance(0)).is_empty() and news.marks_at(:entrance(0)) == 1
  expect Comparison.new(book, night(5).against(4)).marked.is_empty()
}
