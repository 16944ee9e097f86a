// Reads the text of a route book. README.md describes the format.
part book_detours, book_forwards, book_terms

import time { Date }
import unicode
import ./book { Book, Entrance, Mailbox, Place, Street, Title, follow_editions, follow_histories }
import ./editions { Editions }
import ./nights { Span, Weekdays }
import ./plans { Plan }
import ./renewals
import ./subscription { Copies, Destination, Detour, Order, Subscription }

pub data Mistake { line: Int, message: Text }

// A mistake whose line the caller knows.
type Problem { message: Text }

fn problem(message: Str) -> Problem { Problem { message } }

// What has been read so far.
type Draft {
  name: Text? = none,
  titles: List<Title> = [],
  streets: List<Street> = [],
  entrances: List<Entrance> = [],
  mailboxes: List<Mailbox> = [],
  orders: List<Order> = [],
  requests: List<Request> = [],
  missing_by_title: Map<Size, List<Date>> = Map(),
  first_no_edition_line: Int? = none,
  // The place that was named last, which the next lines are about.
  current: Place = :route,
  mailbox_by_address: Map<Text, Size> = Map(),
  // The same addresses, by their `plain_words`.
  plain_addresses: Set<List<Text>> = Set(),
  first_spelling_by_address: Map<Text, Text> = Map(),
  title_by_code: Map<Text, Size> = Map(),
}

pub fn decode(bytes: [u8]) -> Str {
  if bytes.utf8() is some(text) { return text }
  at = bytes.find_invalid_utf8() else panic("the bytes aren't UTF-8")
  fail Mistake {
    line: bytes[..at].count(byte => byte == '\n') + 1,
    message: "this line isn't UTF-8. Retype it, or save the book as UTF-8",
  }
}

pub fn parse(text: Str) -> Book {
  claim if succeeds { follow_editions(result.subscriptions, result.titles) }
  claim if succeeds { follow_histories(result.subscriptions) }

  var draft = Draft {}
  for index, line in text.trim_prefix("\u{feff}").lines() {
    draft.read_line(line, index + 1) catch Problem(e) {
      fail Mistake { line: index + 1, message: e.message }
    }
  }

  for title, missing in draft.missing_by_title {
    draft.titles[title].editions = Frozen.of(Editions.new(missing))
  }

  subscriptions = draft.subscriptions()
  name = draft.name else fail Mistake { line: 1, message: route_comes_first }
  Book {
    name,
    titles: draft.titles,
    streets: draft.streets,
    entrances: draft.entrances,
    mailboxes: draft.mailboxes,
    orders: draft.orders,
    subscriptions,
  }
}

const route_comes_first = "a book begins with a line such as: route Birch Hill"

// An editor may show these as the end of a line, but `lines` doesn't split at them.
fn is_line_break(char: Char) -> Bool {
  char is '\r' | '\u{b}' | '\u{c}' | '\u{85}' | '\u{2028}' | '\u{2029}'
}

fn Draft.read_line(edit self, line: Str, line_number: Int) {
  // What follows one would be read as more of a comment or a name, and so be skipped.
  for char in unicode.trim(line).chars {
    if is_line_break(char) {
      fail problem(
        "this line has an unusual line break in it. Save the book as plain text, with LF or CR LF"
      )
    }
  }

  words = unicode.words(line)
  keyword = words.first() else return
  if keyword.starts_with("#") { return }

  // Names end up on a terminal and a printer, which would obey these characters.
  if words.any(word => word.char_list().any(char => char.is_unsafe_to_print())) {
    fail problem("this line has a control character")
  }

  if @name is none and keyword != "route" { fail problem(route_comes_first) }
  rest = words[1..]
  match keyword {
    "route" => @name_route(text_of(rest))
    "title" => @add_title(line_number, rest)
    "no" => @add_missing_edition(line_number, rest)
    "street" => @add_street(text_of(rest))
    "entrance" => @add_entrance(text_of(rest))
    "mailbox" => @add_mailbox(text_of(rest))
    "note" => @add_note(text_of(rest))
    "takes" => @add_subscription(rest)
    "hold" => @add_request(line_number, rest, :hold)
    "move" | "forward" => @add_redirection(line_number, keyword, rest)
    else => fail problem("a line can't begin with '{keyword}'")
  }
}

fn text_of(words: [Str]) -> Text {
  if words.is_empty() { fail problem("this line needs a name or some text") }
  words.join(" ")
}

fn Draft.name_route(edit self, name: Str) {
  if @name is not none { fail problem("a book has only one route") }
  @name = name
}

fn Draft.add_title(edit self, line: Int, words: [Str]) {
  if @first_no_edition_line is some(early) {
    fail Mistake { line: early, message: "{no_edition_goes}, but line {line} is a title" }
  }

  [code, _, ..] = words else fail problem("write a code and a name, as in: title POST Morning Post")
  key = unicode.name_key(code)
  if @title_by_code.has(key) { fail problem("there's already a title {code}") }

  @title_by_code[key] = @titles.size
  @titles.push(Title { code, name: text_of(words[1..]) })
}

fn Draft.title_of(self, code: Str) -> Size {
  @title_by_code.get(unicode.name_key(code)) else fail problem("no title {code} is listed above")
}

const no_edition_goes = "'no edition' goes after the titles and before the first street"
const no_edition_form = "write a title and a date, as in: no edition FIN on 2027-01-06"

fn Draft.add_missing_edition(edit self, line: Int, words: [Str]) {
  ["edition", code, ..] = words else fail problem(no_edition_form)
  if @current is not :route { fail problem(no_edition_goes) }
  title = @title_of(code)
  night = read_date(read_terms(words[2..], ["on"]), "on") else fail problem(no_edition_form)

  @missing_by_title.get_or_insert(title, []).push(night)
  @first_no_edition_line = @first_no_edition_line else line
}

fn Draft.add_street(edit self, name: Str) {
  @current = :street(@streets.size)
  @streets.push(Street { name })
}

fn Draft.add_entrance(edit self, name: Str) {
  if @current is :route { fail problem("an entrance belongs under a street") }
  @current = :entrance(@entrances.size)
  @entrances.push(Entrance { name, street: @streets.size - 1 })
}

fn Draft.add_mailbox(edit self, name: Str) {
  if @current is :route | :street(_) { fail problem("a mailbox belongs under an entrance") }
  entrance = @entrances.size - 1
  address = "{@streets[@streets.size - 1].name} / {@entrances[entrance].name} / {name}"
  key = unicode.name_key(address)
  if @mailbox_by_address.has(key) { fail problem("there's already a mailbox at {address}") }

  @mailbox_by_address[key] = @mailboxes.size
  @plain_addresses.add(plain_words(address))
  @current = :mailbox(@mailboxes.size)
  @mailboxes.push(Mailbox { name, entrance })
}

fn Draft.add_note(edit self, note: Str) {
  match @current {
    :route => fail problem("a note belongs under a street, an entrance or a mailbox")
    :street(at) => @streets[at].notes.push(note)
    :entrance(at) => @entrances[at].notes.push(note)
    :mailbox(at) => @mailboxes[at].notes.push(note)
  }
}

fn Draft.current_mailbox(self) -> Size {
  :mailbox(at) = @current else fail problem("this line belongs under a mailbox")
  at
}

fn Draft.add_subscription(edit self, words: [Str]) {
  home = @current_mailbox()
  [code, days, ..] = words else fail problem("write a title and days, as in: takes POST mon-sat")
  title = @title_of(code)
  weekdays =
    Weekdays.parse(days) else fail problem("'{days}' isn't days such as daily, mon-sat or wed,fri")

  terms = read_terms(words[2..], ["copies", "from", "through"])
  order = Order { title, home, copies: read_copies(terms), weekdays, span: read_span(terms) }
  @orders.push(order)
}
