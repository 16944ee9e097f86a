import ./book_file
import ./helpers { january, small_book }

test "each level adds up its mailboxes" {
  load = Load.new(book_file.parse(small_book), :on(january(4)))
  expect load.mailboxes == [[1, 0], [2, 1], [1, 0], [0, 0]]
  expect load.entrances == [[3, 1], [1, 0], [0, 0]]
  expect load.streets == [[4, 1], [0, 0], [0, 0]]
  expect load.route == [4, 1]
}

test "a moved paper is counted at its cabin alone, and a held one nowhere" {
  load = Load.new(book_file.parse(small_book), :on(january(6)))
  expect load.mailboxes == [[0, 0], [2, 1], [0, 0], [1, 0]]
  expect load.streets == [[2, 1], [1, 0], [0, 0]]
  expect load.route == [3, 1]
}
