// The pocket list or the news list: the marked stops in walking order, as plain text on a narrow
// slip.
import unicode
import extra/tui
import ./book { Book, Place }
import ./comparison { Comparison, papers_differ }
import ./nights
import ./remarks { Remark }

// This fits a receipt printer, or a sheet that's folded in half.
pub const width = 32

pub fn text(book: Book, comparison: Comparison, remarks: [List<Remark>]) -> Text {
  proved require comparison.is_for(book)

  var slip = Slip {}
  slip.add_heading(book, comparison)

  for place in outline(book, comparison) {
    match place {
      :street(at) => slip.add_street(book, at)
      :route | :entrance(_) => slip.add_place("", book, place)
      :mailbox(at) => {
        slip.add_place("[ ] ", book, place)
        slip.add_papers(book, comparison, at, remarks[at])
      }
    }
  }

  slip.text
}

spec fn stops_in(places: [Place]) -> [Int] {
  places.filter(place => place is :mailbox(_)).map(place => place.position())
}

// The street and the entrance that the next stop would stand under. A new street has no entrance.
spec fn headings(places: [Place]) -> (Size?, Size?) {
  last = places.last() else return (none, none)
  (street, entrance) = headings(places[..places.size - 1])
  match last {
    :street(at) => (at, none)
    :entrance(at) => (street, at)
    :route | :mailbox(_) => (street, entrance)
  }
}

spec fn is_under_own_headings(book: Book, above: [Place], place: Place) -> Bool {
  (street, entrance) = headings(above)
  if place is :mailbox(at) {
    street is some(s)
      and entrance is some(e)
      and book.is_within(at, :street(s))
      and book.is_within(at, :entrance(e))
  } else {
    true
  }
}

// Returns the places that the list names, in its order.
fn outline(book: Book, comparison: Comparison) -> List<Place> {
  proved require comparison.is_for(book)

  // It has every stop that has changed, or has news, once and in walking order, and no other.
  claim stops_in(result) == range_list(0, book.mailboxes.size)
    .filter(at => papers_differ(book, comparison.shifts, comparison.mode, at))

  // At a stop that it leaves out, the papers that the carrier has in mind are the right ones.
  claim every at in 0..book.mailboxes.size {
    stops_in(result).has(at) or comparison.before.mailboxes[at] == comparison.tonight.mailboxes[at]
  }

  // Each stop stands under its own street and entrance.
  claim every i, place in result { is_under_own_headings(book, result[..i], place) }

  // No heading sends the carrier to a place where nothing is marked.
  claim every place in result {
    any at in comparison.marked { book.is_within(at, place) }
  }

  var places = List<Place>(), street: Size? = none, entrance: Size? = none
  for done, at in comparison.marked {
    invariant stops_in(places) == comparison.marked[..done]
    invariant headings(places) == (street, entrance)
    invariant if entrance is some(e) {
      e < book.entrances.size and street == book.entrances[e].street
    }

    invariant every i, place in places { is_under_own_headings(book, places[..i], place) }
    invariant every place in places {
      any stop in comparison.marked { book.is_within(stop, place) }
    }

    mailbox = book.mailboxes[at]
    if street != book.street_of(mailbox) { places.push(:street(book.street_of(mailbox))) }
    if entrance != mailbox.entrance { places.push(:entrance(mailbox.entrance)) }
    places.push(:mailbox(at))
    street = book.street_of(mailbox)
    entrance = mailbox.entrance
  }

  places
}

type Slip { text: Text = "" }

fn Slip.add_heading(edit self, book: Book, comparison: Comparison) {
  if comparison.mode is :news { @add("", "NEWS") }
  @add("", book.name)
  @add("Tonight:     ", nights.long_name(comparison.shifts.tonight))
  @add("Last worked: ", nights.long_name(comparison.shifts.last_worked))
  for index, count in comparison.counts_at(:route) {
    @add_count(if index == 0 { "Carry:       " } else { "             " }, count.text(book))
  }

  for notice in book.notices(comparison.shifts.tonight) { @add("", notice) }

  mark = comparison.mode.mark
  match comparison.marked.size {
    0 => @add("", "No stop has {mark}.")
    stops => @add("", "{stops.with_noun("stop has", "stops have")} {mark}.")
  }
}

fn Slip.add_street(edit self, book: Book, street: Size) {
  @text.add("-".repeat(width) + "\n")
  @add_place("", book, :street(street))
}

fn Slip.add_place(edit self, prefix: Str, book: Book, place: Place) {
  name = book.name_of(place)
  @add(prefix, if place is :street(_) { unicode.upper(name) } else { copy name })
  for note in book.notes_of(place) { @add(" ".repeat(prefix.size), "({note})") }
}

// A title that doesn't differ is listed too, so that the slip says all that goes in the mailbox.
fn Slip.add_papers(edit self, book: Book, comparison: Comparison, stop: Size, remarks: [Remark]) {
  tonight = comparison.shifts.tonight
  reordered = comparison.titles_reordered_at(:mailbox(stop))
  for count in comparison.counts_at(:mailbox(stop)) {
    @add_count("    ", count.text(book))
    if count.tonight == count.before and not reordered.has(count.title) { continue }

    for remark in remarks {
      if remark.title == count.title { @add("      ", remark.reason.text(book, tonight)) }
    }
  }
}

// A count is only wrapped if it's wider than the whole slip.
fn Slip.add_count(edit self, prefix: Str, count: Str) {
  if unicode.display_width(count) > width {
    @add(prefix, count)
  } else {
    @text.add(shift_left(prefix + count, width) + "\n")
  }
}

// Moves the indented part of a line to the left, if that keeps it from being wrapped. A label such
// as "Carry:" then goes on a line above it.
pub fn shift_left(line: Str, columns: Int) -> Text {
  (label, some(padded)) = line.cut_text("  ") else return line
  content = padded.trim_start()
  spare = columns - unicode.display_width(content)
  if spare < 0 or unicode.display_width(line) <= columns { return line }
  (if label.is_empty() { "" } else { "{label}\n" }) + " ".repeat(spare) + content
}

// Adds the content after an ASCII prefix, wrapped so that its lines start in the same column.
fn Slip.add(edit self, prefix: Str, content: Str) {
  indent = " ".repeat(prefix.size)
  for index, row in tui.wrap([tui.Run { text: content }], width - prefix.size) {
    line = row.map(run => copy run.text).join("")
    @text.add("{if index == 0 { prefix } else { indent[..] }}{line.trim_end()}\n")
  }
}
