// What differs between the round that a carrier has in mind and tonight's.
import time { Date }
import ./book { Book, Place }
import ./load { Counts, Load, copies_at, copies_sent }
import ./round { Round }
import ./subscription { Account }
import ./weekly_order { is_news_at }

pub data Shifts { last_worked: Date, tonight: Date } where last_worked <= tonight

// The changes compare tonight with the night last worked, and the news with the usual papers.
// `mark` is the word for a stop that differs.
pub table Mode | mark: Str {
  changes      | "changed"
  news         | "news"
}

pub fn Shifts.round_before(self, mode: Mode) -> Round {
  match mode {
    :changes => :on(@last_worked)
    :news => :usual(@last_worked, @tonight)
  }
}

pub type Comparison {
  pub readonly shifts: Shifts,
  pub readonly mode: Mode,
  pub readonly before: Load,
  pub readonly tonight: Load,
  // For each mailbox, the accounts whose different weekly order is news there.
  pub readonly reordered: List<List<Account>>,
  // The mailboxes that have changed, or have news, in walking order.
  pub readonly marked: List<Size>,
  marked_by_entrance: List<Int>,
  marked_by_street: List<Int>,
}

pub spec fn is_news(
  account: Account,
  book: Book,
  shifts: Shifts,
  mode: Mode,
  mailbox: Int,
) -> Bool {
  mode is :news and is_news_at(account, mailbox, book, shifts.last_worked, shifts.tonight)
}

spec fn is_reordered(book: Book, shifts: Shifts, mode: Mode, mailbox: Int, title: Int) -> Bool {
  any account: Account {
    account.title == title and is_news(account, book, shifts, mode, mailbox)
  }
}

// Returns whether a title has changed at a mailbox, or has news there. This is worked out from the
// subscriptions, and not from the counts that the code compares.
pub spec fn title_differs(
  book: Book,
  shifts: Shifts,
  mode: Mode,
  mailbox: Int,
  title: Int,
) -> Bool {
  is_reordered(book, shifts, mode, mailbox, title)
    or copies_sent(book.subscriptions, shifts.round_before(mode), mailbox, title)
      != copies_sent(book.subscriptions, :on(shifts.tonight), mailbox, title)
}

pub spec fn papers_differ(book: Book, shifts: Shifts, mode: Mode, mailbox: Int) -> Bool {
  opaque

  any title in 0..book.titles.size { title_differs(book, shifts, mode, mailbox, title) }
}

// The number of mailboxes in a place whose papers differ.
pub spec fn marks_in(book: Book, shifts: Shifts, mode: Mode, place: Place) -> Int {
  if place is :mailbox(at) { return Int(papers_differ(book, shifts, mode, at)) }
  range_list(0, book.mailboxes.size)
    .count(at => book.is_within(at, place) and papers_differ(book, shifts, mode, at))
}

// Returns whether this is the comparison of its two nights for this book. So `marked` has
// just the mailboxes whose papers differ, each once and in walking order. A street or an entrance
// counts those that are in it, even if its own totals are the same.
pub spec fn Comparison.is_for(self, book: Book) -> Bool {
  @before.is_for(book, @shifts.round_before(@mode))
    and @tonight.is_for(book, :on(@shifts.tonight))
    and @reordered.size == book.mailboxes.size
    and every at, accounts in @reordered {
      every account: Account {
        accounts.has(account) == is_news(account, book, @shifts, @mode, at)
      }
    }
    and @marked
      == range_list(0, book.mailboxes.size).filter(at => papers_differ(book, @shifts, @mode, at))
    and @marked_by_entrance.size == book.entrances.size
    and @marked_by_street.size == book.streets.size
    and every at, marks in @marked_by_entrance {
      marks == marks_in(book, @shifts, @mode, :entrance(at))
    }
    and every at, marks in @marked_by_street {
      marks == marks_in(book, @shifts, @mode, :street(at))
    }
}

pub fn Comparison.new(book: Book, shifts: Shifts, mode: Mode = :changes) -> Comparison {
  claim result.is_for(book)
  claim result.shifts == shifts and result.mode == mode

  // `is_for` and the code both get this round from `round_before`, so it's spelled out here.
  claim result.before.is_for(
    book,
    if mode is :news {
      :usual(shifts.last_worked, shifts.tonight)
    } else {
      :on(shifts.last_worked)
    },
  )

  before = Load.new(book, shifts.round_before(mode))
  tonight = Load.new(book, :on(shifts.tonight))
  reordered = match mode {
    :changes => List.filled(book.mailboxes.size, List<Account>())
    :news => weekly_order.reordered_by_stop(book, shifts.last_worked, shifts.tonight)
  }

  marked = differing(before.mailboxes, tonight.mailboxes, reordered)
  prove every at in 0..book.mailboxes.size {
    (before.mailboxes[at] != tonight.mailboxes[at] or not reordered[at].is_empty())
      == papers_differ(book, shifts, mode, at)
  } by {
    mailbox_differs(
      book,
      shifts,
      mode,
      at,
      before.mailboxes[at],
      tonight.mailboxes[at],
      reordered[at],
    )
  }

  proof filter_same(
    range_list(0, book.mailboxes.size),
    at => before.mailboxes[at] != tonight.mailboxes[at] or not reordered[at].is_empty(),
    at => papers_differ(book, shifts, mode, at),
  )
  prove marked
    == range_list(0, book.mailboxes.size).filter(at => papers_differ(book, shifts, mode, at))
  entrances = marked.map(at => book.mailboxes[at].entrance)
  streets = marked.map(at => book.street_of(book.mailboxes[at]))
  comparison = Comparison {
    shifts,
    mode,
    before,
    tonight,
    reordered,
    marked,
    marked_by_entrance: histogram(entrances, book.entrances.size),
    marked_by_street: histogram(streets, book.streets.size),
  }

  prove every at, accounts in comparison.reordered {
    every account: Account {
      accounts.has(account) == is_news(account, book, shifts, mode, at)
    }
  }

  prove every at, marks in comparison.marked_by_entrance {
    marks == marks_in(book, shifts, mode, :entrance(at))
  }

  prove every at, marks in comparison.marked_by_street {
    marks == marks_in(book, shifts, mode, :street(at))
  }

  comparison
}

// SPEC.md: a stop is marked as changed only when its papers differ between the two chosen nights.
// It always is then, too.
pub proof fn marks_are_changes(book: Book, comparison: Comparison, stop: Size) {
  require comparison.is_for(book) and comparison.mode is :changes and stop < book.mailboxes.size

  claim (comparison.marks_at(:mailbox(stop)) > 0) == any title in 0..book.titles.size {
    copies_sent(book.subscriptions, :on(comparison.shifts.last_worked), stop, title)
      != copies_sent(book.subscriptions, :on(comparison.shifts.tonight), stop, title)
  }
}

// This only serves the proof of `Comparison.new`. A mailbox's two counts and its reordered accounts
// are enough to tell whether its papers differ.
proof fn mailbox_differs(
  book: Book,
  shifts: Shifts,
  mode: Mode,
  at: Int,
  before: [Int],
  tonight: [Int],
  reordered: [Account],
) {
  require before.size == book.titles.size and tonight.size == book.titles.size
  require every title, count in before {
    count == copies_sent(book.subscriptions, shifts.round_before(mode), at, title)
  }

  require every title, count in tonight {
    count == copies_sent(book.subscriptions, :on(shifts.tonight), at, title)
  }

  require every account: Account {
    reordered.has(account) == is_news(account, book, shifts, mode, at)
  }

  claim (before != tonight or not reordered.is_empty()) == papers_differ(book, shifts, mode, at)

  prove every account in reordered {
    account.title < book.titles.size and title_differs(book, shifts, mode, at, account.title)
  }
}

// Returns how many marked mailboxes a place has. It's marked if there are any.
pub fn Comparison.marks_at(self, place: Place) -> Int {
  claim if place is :mailbox(at) { (result > 0) == @marked.has(at) }
  claim if place is :route { result == @marked.size }
  claim every book: Book {
    if @is_for(book) and book.has(place) { result == marks_in(book, @shifts, @mode, place) }
  }

  prove every book: Book {
    if @is_for(book) { @marked.size == marks_in(book, @shifts, @mode, :route) }
  } by {
    count_same(
      range_list(0, book.mailboxes.size),
      at => papers_differ(book, @shifts, @mode, at),
      at => book.is_within(at, :route) and papers_differ(book, @shifts, @mode, at),
    )
  }

  prove every book: Book, at: Size {
    if @is_for(book) and at < book.mailboxes.size {
      @marked.has(at) == papers_differ(book, @shifts, @mode, at)
    }
  } by {
    prove range_list(0, book.mailboxes.size)[at] == at
  }

  match place {
    :route => @marked.size
    :street(at) => @marked_by_street[at]
    :entrance(at) => @marked_by_entrance[at]
    :mailbox(at) => Int(@marked.has(at))
  }
}

fn differing(before: [Counts], after: [Counts], reordered: [List<Account>]) -> List<Size> {
  require before.size == after.size and before.size == reordered.size

  // This only serves the proof of `Comparison.new`.
  claim result == range_list(0, before.size)
    .filter(at => before[at] != after[at] or not reordered[at].is_empty())

  var positions = List<Size>()
  for at, counts in before {
    if counts != after[at] or not reordered[at].is_empty() { positions.push(at) }
  }

  positions
}

fn histogram(values: [Size], size: Size) -> List<Int> {
  // These only serve the proof of `Comparison.new`.
  claim result.size == size
  claim every at, count in result { count == values.count(value => value == at) }

  var counts = List.filled(size, 0)
  for value in values { counts[value] += 1 }
  counts
}

// One title at one place.
pub data Count { title: Size, before: Int, tonight: Int }

// Returns whether these are a place's counts on the two rounds. They're in the book's order, and
// leave out just the titles that it gets on neither, unless it's a stop where they have news.
pub spec fn are_counts_at(
  counts: [Count],
  book: Book,
  shifts: Shifts,
  mode: Mode,
  place: Place,
) -> Bool {
  every count in counts {
    count.title < book.titles.size
      and count.before == copies_at(book, shifts.round_before(mode), place, count.title)
      and count.tonight == copies_at(book, :on(shifts.tonight), place, count.title)
  }
    and every i in 1..counts.size { counts[i - 1].title < counts[i].title }
    and every title in 0..book.titles.size {
      counts.any(count => count.title == title)
        == (copies_at(book, shifts.round_before(mode), place, title) != 0
          or copies_at(book, :on(shifts.tonight), place, title) != 0
          or (place is :mailbox(at) and is_reordered(book, shifts, mode, at, title)))
    }
}

pub fn Comparison.counts_at(self, place: Place) -> List<Count> {
  claim every book: Book {
    if @is_for(book) and book.has(place) { are_counts_at(result, book, @shifts, @mode, place) }
  }

  pair_up(@before.at(place), @tonight.at(place), @titles_reordered_at(place))
}

// Returns the titles that have news at a stop because of a weekly order.
pub fn Comparison.titles_reordered_at(self, place: Place) -> List<Size> {
  if place is :mailbox(at) { @reordered[at].map(account => account.title) } else { [] }
}

// The titles in `kept` are listed even if both of their counts are zero.
fn pair_up(before: [Int], tonight: [Int], kept: [Size]) -> List<Count> {
  require before.size == tonight.size

  // These only serve the proof of `counts_at`.
  claim every count in result {
    count.title < tonight.size
      and count.before == before[count.title]
      and count.tonight == tonight[count.title]
  }

  claim every i in 1..result.size { result[i - 1].title < result[i].title }
  claim every title in 0..tonight.size {
    result.any(count => count.title == title)
      == (before[title] != 0 or tonight[title] != 0 or kept.has(title))
  }

  var counts = List<Count>()
  for title in 0..tonight.size {
    if before[title] != 0 or tonight[title] != 0 or kept.has(title) {
      counts.push(Count { title, before: before[title], tonight: tonight[title] })
    }
  }

  counts
}

// Returns a text such as "3 POST", or "3 POST (+1)" if there was one less before.
pub fn Count.text(self, book: Book) -> Text {
  copies = "{@tonight} {book.titles[@title].code}"
  if @tonight == @before { return copies }
  "{copies} ({if @tonight > @before { "+" } else { "" }}{@tonight - @before})"
}
