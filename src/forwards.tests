// Draws forwarding addresses, with punctuation from all over Unicode.
import time { Date }
import unicode
import zone
import ./helpers { book_with, mistake_in }

// Picks a character from one of Unicode's kinds of punctuation and symbols.
data Mark { kind: u8, range: u8, offset: u8 }

const kinds = ["Pd", "Po", "Pi", "Pf", "Ps", "Pe", "Pc", "Sm", "Sk", "So", "Sc"]

fn Mark.text(self) -> Text {
  ranges = unicode.category_ranges(kinds[@kind % kinds.size]) else panic("Unicode has each kind")
  at = @range % (ranges.size / 2) * 2
  code = ranges[at] + @offset % (ranges[at + 1] - ranges[at] + 1)
  "{Char.of(u32(code)) else panic("a range has only characters")}"
}

// What stands between two words.
type Gap = space | tight(Mark) | doubled(Mark, Mark) | spaced(Mark)

fn Gap.text(self) -> Text {
  match self {
    :space => " "
    :tight(mark) => mark.text()
    :doubled(one, other) => one.text() + other.text()
    :spaced(mark) => " {mark.text()} "
  }
}

// Puts a gap before, between and after the words.
fn written(words: [Str], gaps: [Gap]) -> Text {
  var text = gaps[5].text()
  for at, word in words { text.add(word + gaps[at % 5].text()) }
  text
}

// The forward is line 8.
fn mistake_in_forward(address: Str, more: Str = "") -> Text {
  mistake_in(book_with("takes POST daily\nforward from 2027-01-06 to {address}\n{more}"))
}

const cabin: List<Str> = ["Øvre", "vei", "2", "Berg", "s"]

test "a forward is on the route just if it has a mailbox's words, whatever the punctuation" (
  in_book: [Gap; 6],
  in_address: [Gap; 6],
) {
  places = """
    street {written(cabin[..2], in_book)}
    entrance {written(cabin[2..3], in_book)}
    mailbox {written(cabin[3..], in_book)}
    """
  on_route = "8: that's on this route, so use 'move'"
  expect mistake_in_forward(written(cabin, in_address), places) == on_route
  for other in [copy cabin[1..], copy cabin[..4], cabin + ["Oslo"], cabin.reversed()] {
    expect mistake_in_forward(written(other, in_address), places) != on_route
  }
}

// The orders in which a date's parts are written, as zone.format has them.
const in_numbers = ["%Y %m %d", "%Y %-m %-d", "%Y %-d %m", "%d %m %Y", "%-m %-d %Y"]
const in_words = ["%d %B %Y", "%-d %b %Y", "%B %-d %Y", "%b %d %Y"]

fn parts_of(date: Date, form: Str) -> List<Text> {
  zone.format(form, date.start_of_day()).words().map(word => copy word)
}

fn mistake_with(parts: [Text], gaps: [Gap]) -> Text {
  mistake_in_forward("Rome{written(parts.map(part => part[..]), gaps)}Italy")
}

const has_date = "8: an address can't have a date"

// A slash beside a space is refused anyway, with a message of its own.
fn without_slashes(gaps: [Gap]) -> List<Gap> {
  gaps.map(gap => if gap.text() == " / " { Gap.space } else { gap })
}

test "three numbers are a date just if nothing but punctuation joins them" (
  date: Date,
  drawn: [Gap; 6],
) {
  gaps = without_slashes(drawn)
  is_joined = not gaps[0].text().contains(" ") and not gaps[1].text().contains(" ")
  for form in in_numbers {
    expect mistake_with(parts_of(date, form), gaps).starts_with(has_date) == is_joined
  }
}

test "a day, a month's name and a year are a date, whatever is between them" (
  date: Date,
  drawn: [Gap; 6],
  is_shouted: Bool,
) {
  for form in in_words {
    parts = parts_of(date, form).map(part => if is_shouted { part.upper_ascii() } else { part })
    expect mistake_with(parts, without_slashes(drawn)).starts_with(has_date)
  }
}

test "nothing else is taken for a date" {
  address = each(
    "10.01.27",
    "10.01.20270",
    "100.01.2027",
    "10.001.2027",
    "10.2027.01",
    "2027.01",
    "2027/01/100",
    "Flat B2027/1/10",
    "10 Jan",
    "Jan 2027",
    "10 Jan 27",
    "100 Jan 2027",
    "10th Jan 2027",
    "10 Sept 2027",
    "10 januar 2027",
    "2027 Jan 10",
    "10 May Street 2027",
  )
  expect mistake_in_forward(address) == "nothing"
}
