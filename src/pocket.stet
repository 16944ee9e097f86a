// The pocket list: the changed stops in walking order, as plain text on a narrow slip.
import time { Date }
import unicode
import extra/tui
import ./book { Book, Place }
import ./comparison { Comparison, Count }
import ./nights
import ./remarks { Remark }

// This fits a receipt printer, or a sheet that's folded in half.
pub const width = 32

pub fn text(book: Book, comparison: Comparison, remarks: [List<Remark>]) -> Text {
  var slip = Slip {}
  slip.add_heading(book, comparison)

  var street: Size? = none, entrance: Size? = none
  for at in comparison.changed {
    mailbox = book.mailboxes[at]
    if street != book.street_of(mailbox) { slip.add_street(book, book.street_of(mailbox)) }
    if entrance != mailbox.entrance { slip.add_place("", book, :entrance(mailbox.entrance)) }
    street = book.street_of(mailbox)
    entrance = mailbox.entrance

    slip.add_place("[ ] ", book, :mailbox(at))
    for count in comparison.counts_at(:mailbox(at)) {
      slip.add_papers(book, count, remarks[at], comparison.shifts.tonight)
    }
  }

  slip.text
}

type Slip { text: Text = "" }

fn Slip.add_heading(edit self, book: Book, comparison: Comparison) {
  @add("", book.name)
  @add("Tonight:     ", nights.long_name(comparison.shifts.tonight))
  @add("Last worked: ", nights.long_name(comparison.shifts.last_worked))
  for index, count in comparison.counts_at(:route) {
    @add(if index == 0 { "Carry:       " } else { "             " }, count.text(book))
  }

  match comparison.changed.size {
    0 => @add("", "No stop has changed.")
    changes => @add("", "{changes.with_noun("stop has", "stops have")} changed.")
  }
}

fn Slip.add_street(edit self, book: Book, street: Size) {
  @text.add("-".repeat(width) + "\n")
  @add_place("", book, :street(street))
}

fn Slip.add_place(edit self, prefix: Str, book: Book, place: Place) {
  name = book.name_of(place)
  @add(prefix, if place is :street(_) { unicode.upper(name) } else { copy name })
  for note in book.notes_of(place) { @add(" ".repeat(prefix.size), "({note})") }
}

// A title that hasn't changed is listed too, so that the slip says all that goes in the mailbox.
fn Slip.add_papers(edit self, book: Book, count: Count, remarks: [Remark], tonight: Date) {
  @add("    ", count.text(book))
  if count.tonight == count.before { return }
  for remark in remarks {
    if remark.title == count.title { @add("      ", remark.reason.text(book, tonight)) }
  }
}

// Adds the content after an ASCII prefix, wrapped so that its lines start in the same column.
fn Slip.add(edit self, prefix: Str, content: Str) {
  indent = " ".repeat(prefix.size)
  for index, row in tui.wrap([tui.Run { text: content }], width - prefix.size) {
    line = row.map(run => copy run.text).join("")
    @text.add("{if index == 0 { prefix } else { indent[..] }}{line.trim_end()}\n")
  }
}
