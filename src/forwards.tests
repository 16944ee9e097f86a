// Which addresses a forward may have. The later tests draw punctuation from all over Unicode.
import time { Date }
import unicode
import zone
import ./book_file
import ./helpers { book_with, mistake_in }

// The forward is line 9, and `more` follows the last mailbox on Lake Lane.
fn forwarded_to(address: Str, more: Str = "") -> Text {
  lines = "takes POST daily\ntakes FIN mon-fri\nforward from 2027-01-08 to {address}"
  "{book_with(lines)}\n{more}"
}

fn mistake_in_forward(address: Str, more: Str = "") -> Text {
  mistake_in(forwarded_to(address, more))
}

const on_this_route = "9: that's on this route, so use 'move'"
const has_date = "9: an address can't have a date. Write: from DATE through DATE to ADDRESS"

const has_through =
  "9: put 'through' before 'to', as in: from DATE through DATE to ADDRESS. Or reword the address"

const has_until =
  "9: an address can't have 'until'. Reword it, or write: from DATE through DATE to ADDRESS"

const has_only =
  "9: put 'only' before 'to', as in: from DATE only CODE to ADDRESS. Or reword the address"

const has_spaced_slash = "9: a forward's address can't have a space beside a slash. For a mailbox on this route, use 'move'. Otherwise write a comma"

test "a forward's terms aren't taken for part of its address" {
  expect mistake_in_forward("Rome through 2027-01-10") == has_through
  expect mistake_in_forward("Rome only fin") == has_only
  expect mistake_in_forward("Rome, through the gate, only door") == has_through
}

test "a forward doesn't go on for ever because its end came after 'to'" {
  (ending, message) = each(
    ("2027-01-10 to Rome", has_date),
    ("Rome through 2027-1-10", has_through),
    ("Rome through 2027-01-10.", has_through),
  )
  expect mistake_in_forward(ending) == message
}

test "a forward doesn't take every title because its 'only' came after 'to'" {
  ending = each("Rome (only FIN)", "Rome only SUN\ntitle SUN The Sun\ntakes SUN daily")
  expect mistake_in_forward(ending) == has_only
}

// FIN is listed above the forward, and SUN-2 below it.
const ways_to_limit_a_forward = [
  "through 2027-01-10", "through 2027-02-30", "through 10.1.2027", "through Sun 10 Jan",
  "until 2027-01-10", "until January 10th", "to 2027-1-10", "2027-01-10", "from 2027-01-09",
  "only fin", "only sun-2", "only Finance Daily", "fin only", "only post,fin",
]

test "what limits a forward is never taken for its address, however it's written" {
  limit = each(ways_to_limit_a_forward)
  (opening, closing) =
    each((" ", ""), (" (", ")"), (",", "."), ("; ", ", Italy"), (" / ", "!"), (" --", "-"))
  written = opening + each(limit.lower_ascii(), limit.upper_ascii()) + closing
  address = each("Rome{written}", "{written} to Rome")
  expect mistake_in_forward(address, "title SUN-2 The Sun").starts_with("9: ")
}

test "an address off the route may have numbers, dashes and a title's words" {
  address = each(
    "3-2-1 Ginza, Tokyo 104-0061",
    "Post Office Box 2027, Fin del Mundo",
    "12 Throughway, Flat 1/2, 90210-1234",
    "Lonely Post 4",
  )
  route = book_file.parse(forwarded_to(address))
  expect route.subscriptions[0].detours[0].to == :elsewhere(address)
}

test "a cabin on the route isn't taken to be off it, for want of spaces" {
  expect mistake_in_forward("Lake Lane/Cabins/1/2", "mailbox 1/2") == on_this_route
}

test "a mailbox's address is on the route, whatever stands between its names" {
  [street, entrance, mailbox] = each(
    ["Elm", "1", "Berg"],
    ["lake lane", "CABINS", "1/2"],
    ["Øvre vei", "2 A", "St. Clair-Berg"],
  )
  gaps = ["/", " /", "/ ", ", ", " ", " > ", " - "]
  (first_gap, second_gap) = (each(gaps), each(gaps))
  address = "{street}{first_gap}{entrance}{second_gap}{mailbox}"
  more = "mailbox 1/2\nstreet Øvre vei\nentrance 2 A\nmailbox St. Clair-Berg"
  expect mistake_in_forward(address, more) == on_this_route
  is_slash_spaced = [first_gap, second_gap].any(gap => gap == " /" or gap == "/ ")
  expect mistake_in_forward("{address}, Rome", more)
    == if is_slash_spaced { has_spaced_slash } else { "nothing" }
}

test "'through', 'until' and 'only' are refused in an address just where they're whole words" {
  word = each("through", "THROUGH", "until", "Until", "only", "oNLy")
  gap = each(" ", "\t", "\u{a0}", ",", "(", "/", "-", "--", "—", "«", "”", "…")
  refused = each("Rome{gap}{word}{gap}x", "{word}{gap}x", "Rome{gap}{word}", "{word}")
  expect mistake_in_forward(refused).starts_with("9: ")
  for accepted in ["{word}gate", "Mon{word}", "{word}øya", "Å{word}"] {
    expect mistake_in_forward("Rome{gap}{accepted}") == "nothing"
  }
}

test "a slash is refused in an address just where a space is next to it" {
  spaces = ["", " ", "  ", "\t", "\u{a0}"]
  slash = "{each(spaces)}/{each(spaces)}"
  address = each("Lake{slash}Cabbins/3", "Lake/Cabbins{slash}3")
  mistake = mistake_in_forward(address)
  expect if slash == "/" { mistake == "nothing" } else { mistake.starts_with("9: ") }
}

test "a mistake in a forward's address is refused, with what to write instead" {
  (address, advice) = each(
    ("Rome through Easter", "through DATE to ADDRESS"),
    ("Rome (UNTIL spring)", "through DATE to ADDRESS"),
    ("Rome only FINN", "only CODE to ADDRESS"),
    ("Lake Lane / Cabins / Red cabbin", "use 'move'"),
    ("Lake Lane/ Cabins/ Red cabbin", "use 'move'"),
  )
  mistake = mistake_in_forward(address)
  expect mistake.starts_with("9: ") and mistake.contains(advice)
}

test "a forward's address may have a slash or 'through' inside a word" {
  address = each("c/o Rossi, Via Roma 4/2, Rome", "Throughgate Farm, Highfell")
  expect mistake_in_forward(address) == "nothing"
}

test "a forward to the cabin is refused, though it has dashes or curly quotes" {
  address = each(
    "Lake Lane – Cabins – Red cabin",
    "Lake Lane-Cabins-Red cabin",
    "Lake Lane, Cabins, Red-cabin",
    "Lake Lane · Cabins · Red cabin",
    "“Lake Lane, Cabins, Red cabin”",
  )
  expect mistake_in_forward(address) == on_this_route
}

test "a forward to a cabin is refused, whichever apostrophe it or the book has" {
  (named, written) = (each("'", "’"), each("'", "’"))
  address = "Lake Lane, Cabins, Berg{written}s cabin"
  expect mistake_in_forward(address, "mailbox Berg{named}s cabin") == on_this_route
}

test "a partial, longer or reordered address counts as off the route" {
  address = each("Red cabin", "Lake Lane, Cabins, Red cabin, Oslo", "Red cabin, Cabins, Lake Lane")
  expect mistake_in_forward(address) == "nothing"
}

test "a forward's address can't have a date, whatever joins its numbers, or with its month in words" {
  address = each(
    "Rome—2027-01-10",
    "Rome-2027-01-10",
    "Rome 2027–01–10",
    "Rome till 2027/01/10",
    "Rome till 10.01.2027",
    "Rome till 10 Jan 2027",
    "Rome to January 10, 2027",
  )
  expect mistake_in_forward(address) == has_date
}

test "house numbers, postal codes and a month's name aren't a date" {
  address = each(
    "Storgata 12-14, 2000 Lillestrøm",
    "4-12-15 Ginza, Tokyo",
    "10 May Street",
    "Springfield 62704-1234",
  )
  expect mistake_in_forward(address) == "nothing"
}

test "a date with a digit too many is refused if it's written as the book's dates are" {
  expect mistake_in_forward(each("Rome 2027-001-10", "Rome,2027-01-100.")) == has_date
}

test "an address with two mistakes is refused for the one that ranks first" {
  (address, mistake) = each(
    ("Rome until 2027-01-10", has_date),
    ("Rome only 2027-01-10", has_date),
    ("Rome / 2027-01-10", has_date),
    ("Rome until 10.01.2027", has_until),
    ("Rome until—2027-01-10", has_until),
    ("Rome only until", has_until),
    ("Rome only 10 Jan 2027", has_only),
    ("Rome / 10.01.2027", has_spaced_slash),
  )
  expect mistake_in_forward(address) == mistake
}

test "a date needn't be a real day, but has to stand apart, and a symbol ends a word" {
  (address, mistake) = each(
    ("Rome 31.02.2027", has_date),
    ("Drive→through Lane", has_through),
    ("Rome2027-01-10", "nothing"),
    ("Rome—2027-001-10", "nothing"),
  )
  expect mistake_in_forward(address) == mistake
}

test "a Turkish address is on the route only with its own dotted and dotless letters" {
  kaya = "street Işık Sokak\nentrance 2\nmailbox Kaya"
  expect mistake_in_forward("Işık Sokak, 2, Kaya", kaya) == on_this_route
  expect mistake_in_forward("IŞIK SOKAK, 2, Kaya", kaya) == "nothing"
}

// Picks a character from one of Unicode's kinds of punctuation and symbols.
data Mark { kind: u8, range: u8, offset: u8 }

const kinds = ["Pd", "Po", "Pi", "Pf", "Ps", "Pe", "Pc", "Sm", "Sk", "So", "Sc"]

fn Mark.text(self) -> Text {
  ranges = unicode.category_ranges(kinds[@kind % kinds.size]) else panic("Unicode has each kind")
  at = @range % (ranges.size / 2) * 2
  code = ranges[at] + @offset % (ranges[at + 1] - ranges[at] + 1)
  "{Char.of(u32(code)) else panic("a range has only characters")}"
}

// What stands between two words.
type Gap = space | tight(Mark) | doubled(Mark, Mark) | spaced(Mark)

fn Gap.text(self) -> Text {
  match self {
    :space => " "
    :tight(mark) => mark.text()
    :doubled(one, other) => one.text() + other.text()
    :spaced(mark) => " {mark.text()} "
  }
}

// Puts a gap before, between and after the words.
fn written(words: [Str], gaps: [Gap]) -> Text {
  var text = gaps[5].text()
  for at, word in words { text.add(word + gaps[at % 5].text()) }
  text
}

const cabin: List<Str> = ["Øvre", "vei", "2", "Berg", "s"]

test "a forward is on the route just if it has a mailbox's words, whatever the punctuation" (
  in_book: [Gap; 6],
  in_address: [Gap; 6],
) {
  places = """
    street {written(cabin[..2], in_book)}
    entrance {written(cabin[2..3], in_book)}
    mailbox {written(cabin[3..], in_book)}
    """
  expect mistake_in_forward(written(cabin, in_address), places) == on_this_route
  for other in [copy cabin[1..], copy cabin[..4], cabin + ["Oslo"], cabin.reversed()] {
    expect mistake_in_forward(written(other, in_address), places) != on_this_route
  }
}

// The orders in which a date's parts are written, as zone.format has them.
const in_numbers = ["%Y %m %d", "%Y %-m %-d", "%Y %-d %m", "%d %m %Y", "%-m %-d %Y"]
const in_words = ["%d %B %Y", "%-d %b %Y", "%B %-d %Y", "%b %d %Y"]

fn parts_of(date: Date, form: Str) -> List<Text> {
  zone.format(form, date.start_of_day()).words().map(word => copy word)
}

fn mistake_with(parts: [Text], gaps: [Gap]) -> Text {
  mistake_in_forward("Rome{written(parts.map(part => part[..]), gaps)}Italy")
}

// A slash beside a space is refused anyway, with a message of its own.
fn without_slashes(gaps: [Gap]) -> List<Gap> {
  gaps.map(gap => if gap.text() == " / " { Gap.space } else { gap })
}

test "three numbers are a date just if nothing but punctuation joins them" (
  date: Date,
  drawn: [Gap; 6],
) {
  gaps = without_slashes(drawn)
  is_joined = not gaps[0].text().contains(" ") and not gaps[1].text().contains(" ")
  for form in in_numbers {
    expect mistake_with(parts_of(date, form), gaps).starts_with(has_date) == is_joined
  }
}

test "a day, a month's name and a year are a date, whatever is between them" (
  date: Date,
  drawn: [Gap; 6],
  is_shouted: Bool,
) {
  for form in in_words {
    parts = parts_of(date, form).map(part => if is_shouted { part.upper_ascii() } else { part })
    expect mistake_with(parts, without_slashes(drawn)).starts_with(has_date)
  }
}

test "nothing else is taken for a date" {
  address = each(
    "10.01.27",
    "10.01.20270",
    "100.01.2027",
    "10.001.2027",
    "10.2027.01",
    "2027.01",
    "2027/01/100",
    "Flat B2027/1/10",
    "10 Jan",
    "Jan 2027",
    "10 Jan 27",
    "100 Jan 2027",
    "10th Jan 2027",
    "10 Sept 2027",
    "10 januar 2027",
    "2027 Jan 10",
    "10 May Street 2027",
  )
  expect mistake_in_forward(address) == "nothing"
}
