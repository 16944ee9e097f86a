// What differs between the night that a carrier last worked and tonight.
import time { Date }
import ./book { Book, Place }
import ./load { Counts, Load, copies_sent }

pub data Shifts { last_worked: Date, tonight: Date } where last_worked <= tonight

pub type Comparison {
  pub readonly shifts: Shifts,
  pub readonly before: Load,
  pub readonly tonight: Load,
  // The mailboxes whose papers differ, in walking order.
  pub readonly changed: List<Size>,
  changed_by_entrance: List<Int>,
  changed_by_street: List<Int>,
}

// This is worked out from the subscriptions, and not from the counts that the code compares.
spec fn papers_differ(book: Book, shifts: Shifts, mailbox: Int) -> Bool {
  any title in 0..book.titles.size {
    copies_sent(book.subscriptions, shifts.last_worked, mailbox, title)
      != copies_sent(book.subscriptions, shifts.tonight, mailbox, title)
  }
}

pub fn Comparison.new(book: Book, shifts: Shifts) -> Comparison {
  claim result.shifts == shifts
  claim result.before == Load.new(book, shifts.last_worked)
  claim result.tonight == Load.new(book, shifts.tonight)

  claim every at in 0..book.mailboxes.size {
    result.changed.has(at) == papers_differ(book, shifts, at)
  }

  claim every at in result.changed { at < book.mailboxes.size }
  claim every i in 1..result.changed.size { result.changed[i - 1] < result.changed[i] }

  // A street or an entrance is marked for the mailboxes in it, even if its own totals are the same.
  claim every at in 0..book.entrances.size {
    result.changes_at(:entrance(at))
      == result.changed.count(box => book.mailboxes[box].entrance == at)
  }

  claim every at in 0..book.streets.size {
    result.changes_at(:street(at))
      == result.changed.count(box => book.entrances[book.mailboxes[box].entrance].street == at)
  }

  before = Load.new(book, shifts.last_worked)
  tonight = Load.new(book, shifts.tonight)
  changed = differing(before.mailboxes, tonight.mailboxes)
  entrances = changed.map(at => book.mailboxes[at].entrance)
  streets = changed.map(at => book.street_of(book.mailboxes[at]))
  Comparison {
    shifts,
    before,
    tonight,
    changed,
    changed_by_entrance: histogram(entrances, book.entrances.size),
    changed_by_street: histogram(streets, book.streets.size),
  }
}

// Returns how many changed mailboxes a place has. It's marked if there are any.
pub fn Comparison.changes_at(self, place: Place) -> Int {
  claim if place is :mailbox(at) { (result > 0) == @changed.has(at) }
  claim if place is :route { result == @changed.size }

  match place {
    :route => @changed.size
    :street(at) => @changed_by_street[at]
    :entrance(at) => @changed_by_entrance[at]
    :mailbox(at) => Int(@changed.has(at))
  }
}

fn differing(before: [Counts], after: [Counts]) -> List<Size> {
  require before.size == after.size

  claim every at in 0..before.size { result.has(at) == (before[at] != after[at]) }
  claim every at in result { at < before.size }
  claim every i in 1..result.size { result[i - 1] < result[i] }

  var positions = List<Size>()
  for at, counts in before {
    if counts != after[at] { positions.push(at) }
  }

  positions
}

fn histogram(values: [Size], size: Size) -> List<Int> {
  claim result.size == size
  claim every at, count in result { count == values.count(value => value == at) }

  var counts = List.filled(size, 0)
  for value in values { counts[value] += 1 }
  counts
}

// One title at one place.
pub data Count { title: Size, before: Int, tonight: Int }

// Leaves out the titles that the place gets on neither night.
pub fn Comparison.counts_at(self, place: Place) -> List<Count> {
  pair_up(@before.at(place), @tonight.at(place))
}

fn pair_up(before: [Int], tonight: [Int]) -> List<Count> {
  require before.size == tonight.size

  claim every count in result {
    count.title < tonight.size
      and count.before == before[count.title]
      and count.tonight == tonight[count.title]
  }

  claim every title in 0..tonight.size {
    result.any(count => count.title == title) == (before[title] != 0 or tonight[title] != 0)
  }

  var counts = List<Count>()
  for title in 0..tonight.size {
    if before[title] != 0 or tonight[title] != 0 {
      counts.push(Count { title, before: before[title], tonight: tonight[title] })
    }
  }

  counts
}

// Returns a text such as "3 POST", or "3 POST (+1)" if there was one less before.
pub fn Count.text(self, book: Book) -> Text {
  copies = "{@tonight} {book.titles[@title].code}"
  if @tonight == @before { return copies }
  "{copies} ({if @tonight > @before { "+" } else { "" }}{@tonight - @before})"
}
