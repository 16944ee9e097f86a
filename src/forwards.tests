// Draws forwarding addresses, with punctuation from all over Unicode.
import unicode
import ./helpers { mistake_in }

// Picks a character from one of Unicode's kinds of punctuation and symbols.
data Mark { kind: u8, range: u8, offset: u8 }

const kinds = ["Pd", "Po", "Pi", "Pf", "Ps", "Pe", "Pc", "Sm", "Sk", "So", "Sc"]

fn Mark.text(self) -> Text {
  ranges = unicode.category_ranges(kinds[@kind % kinds.size]) else panic("Unicode has each kind")
  at = @range % (ranges.size / 2) * 2
  code = ranges[at] + @offset % (ranges[at + 1] - ranges[at] + 1)
  "{Char.of(u32(code)) else panic("a range has only characters")}"
}

// What stands between two words.
type Gap = space | tight(Mark) | doubled(Mark, Mark) | spaced(Mark)

fn Gap.text(self) -> Text {
  match self {
    :space => " "
    :tight(mark) => mark.text()
    :doubled(one, other) => one.text() + other.text()
    :spaced(mark) => " {mark.text()} "
  }
}

// Puts a gap before, between and after the words.
fn written(words: [Str], gaps: [Gap; 6]) -> Text {
  var text = gaps[5].text()
  for at, word in words { text.add(word + gaps[at % 5].text()) }
  text
}

// The forward is line 7.
fn mistake_in_forward(address: Str, more: Str = "") -> Text {
  start = "route R\ntitle POST Post\nstreet Elm\nentrance 1\nmailbox Berg\ntakes POST daily"
  mistake_in("{start}\nforward from 2027-01-06 to {address}\n{more}")
}

const cabin: List<Str> = ["Øvre", "vei", "2", "Berg", "s"]

test "a forward is on the route just if it has a mailbox's words, whatever the punctuation" (
  in_book: [Gap; 6],
  in_address: [Gap; 6],
) {
  places = """
    street {written(cabin[..2], in_book)}
    entrance {written(cabin[2..3], in_book)}
    mailbox {written(cabin[3..], in_book)}
    """
  on_route = "7: that's on this route, so use 'move'"
  expect mistake_in_forward(written(cabin, in_address), places) == on_route
  for other in [copy cabin[1..], copy cabin[..4], cabin + ["Oslo"], cabin.reversed()] {
    expect mistake_in_forward(written(other, in_address), places) != on_route
  }
}
