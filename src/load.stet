// How many copies of each title go to each place on one round.
import time { Date }
import ./book { Book, Place, follow_editions }
import ./round { Round }
import ./subscription { Subscription }

// A number of copies for each of the book's titles.
pub type Counts = List<Int>

pub data Load {
  mailboxes: List<Counts>,
  entrances: List<Counts>,
  streets: List<Counts>,
  route: Counts,
}

pub fn Load.at(self, place: Place) -> [Int] {
  claim every book: Book, round: Round {
    if @is_for(book, round) and book.has(place) { are_counts_of(result, book, round, place) }
  }

  match place {
    :route => @route
    :street(at) => @streets[at]
    :entrance(at) => @entrances[at]
    :mailbox(at) => @mailboxes[at]
  }
}

// Returns whether there's a count for each place and each title.
spec fn has_shape(rows: [Counts], places: Int, titles: Int) -> Bool {
  rows.size == places and every row in rows { row.size == titles }
}

// The copies of a title that the subscriptions send to one mailbox.
pub spec fn copies_sent(papers: [Subscription], round: Round, mailbox: Int, title: Int) -> Int {
  papers.sum(paper => {
    is_sent = paper.order.title == title and round.delivered_to(paper) is some(to) and to == mailbox
    if is_sent { paper.order.copies } else { 0 }
  })
}

// The sum of those over the mailboxes in a place.
pub spec fn copies_at(book: Book, round: Round, place: Place, title: Int) -> Int {
  if place is :mailbox(at) { return copies_sent(book.subscriptions, round, at, title) }
  range_list(0, book.mailboxes.size).sum(at => {
    if book.is_within(at, place) { copies_sent(book.subscriptions, round, at, title) } else { 0 }
  })
}

spec fn are_counts_of(counts: [Int], book: Book, round: Round, place: Place) -> Bool {
  counts.size == book.titles.size
    and every title, count in counts { count == copies_at(book, round, place, title) }
}

// Returns whether the load has the right counts for every place in this book, on this round.
pub spec fn Load.is_for(self, book: Book, round: Round) -> Bool {
  has_shape(@mailboxes, book.mailboxes.size, book.titles.size)
    and @entrances.size == book.entrances.size
    and @streets.size == book.streets.size
    and every at, counts in @mailboxes {
      every title, count in counts { count == copies_sent(book.subscriptions, round, at, title) }
    }
    and every at, counts in @entrances { are_counts_of(counts, book, round, :entrance(at)) }
    and every at, counts in @streets { are_counts_of(counts, book, round, :street(at)) }
    and are_counts_of(@route, book, round, :route)
}

// The copies of a title that the subscriptions send anywhere on the route.
spec fn copies_on_route(papers: [Subscription], round: Round, title: Int) -> Int {
  papers.sum(paper => {
    is_sent = paper.order.title == title and round.delivered_to(paper) is not none
    if is_sent { paper.order.copies } else { 0 }
  })
}

// The sum of a title over the mailboxes in one group. `groups` has each mailbox's group.
spec fn group_sum(mailboxes: [Counts], groups: [Size], group: Int, title: Int) -> Int {
  range_list(0, groups.size).sum(at => {
    if groups[at] == group { mailboxes.get(at)?.get(title) else 0 } else { 0 }
  })
}

pub fn Load.new(book: Book, round: Round) -> Load {
  claim result.is_for(book, round)

  // SPEC.md: the counts for a street equal the sum of its mailboxes. So do those for an entrance,
  // and for the route.
  claim every at, counts in result.entrances {
    every title, count in counts {
      count == group_sum(result.mailboxes, book.mailboxes.map(box => box.entrance), at, title)
    }
  }

  claim every at, counts in result.streets {
    every title, count in counts {
      count == group_sum(
        result.mailboxes,
        book.mailboxes.map(box => book.entrances[box.entrance].street),
        at,
        title,
      )
    }
  }

  claim every title, count in result.route {
    count == result.mailboxes.sum(counts => counts[title])
  }

  // The bag is empty at the end of the round: no paper is counted twice or left out.
  claim every title, count in result.route {
    count == copies_on_route(book.subscriptions, round, title)
  }

  titles = book.titles.size
  mailboxes = fill_mailboxes(book, round)
  entrances =
    add_up(mailboxes, book.mailboxes.map(box => box.entrance), book.entrances.size, titles)
  streets =
    add_up(mailboxes, book.mailboxes.map(box => book.street_of(box)), book.streets.size, titles)
  route = List.filled_by(titles, title => mailboxes.sum(counts => counts[title]))
  Load { mailboxes, entrances, streets, route }
}

// No mailbox gets a title on a night when it has no edition, or is expected to.
pub proof fn missing_title_goes_nowhere(
  book: Book,
  last_worked: Date,
  night: Date,
  mailbox: Int,
  title: Size,
) {
  require follow_editions(book.subscriptions, book.titles)
  require title < book.titles.size and not book.titles[title].editions.has(night)

  claim copies_sent(book.subscriptions, :on(night), mailbox, title) == 0
  claim copies_sent(book.subscriptions, :usual(last_worked, night), mailbox, title) == 0
}

// If two books differ only in other titles' editions, a title's counts are the same in both.
pub proof fn other_editions_change_nothing(
  one: Book,
  other: Book,
  round: Round,
  mailbox: Int,
  title: Size,
) {
  require follow_editions(one.subscriptions, one.titles)
    and follow_editions(other.subscriptions, other.titles)
  require title < one.titles.size
    and title < other.titles.size
    and identical(one.titles[title], other.titles[title])
  require one.subscriptions.size == other.subscriptions.size
    and every at, paper in one.subscriptions {
      paper.order == other.subscriptions[at].order
        and paper.detours == other.subscriptions[at].detours
        and identical(paper.history, other.subscriptions[at].history)
    }

  claim copies_sent(one.subscriptions, round, mailbox, title)
    == copies_sent(other.subscriptions, round, mailbox, title)
}

fn fill_mailboxes(book: Book, round: Round) -> List<Counts> {
  // These only serve the proof of `Load.new`.
  claim has_shape(result, book.mailboxes.size, book.titles.size)
  claim every at, counts in result {
    every title, count in counts { count == copies_sent(book.subscriptions, round, at, title) }
  }

  claim every title in 0..book.titles.size {
    result.sum(counts => counts[title]) == copies_on_route(book.subscriptions, round, title)
  }

  var mailboxes = List.filled(book.mailboxes.size, List.filled(book.titles.size, 0))
  for done, paper in book.subscriptions {
    invariant every at, counts in mailboxes {
      every title, count in counts {
        count == copies_sent(book.subscriptions[..done], round, at, title)
      }
    }

    if round.delivered_to(paper) is some(to) {
      mailboxes[to][paper.order.title] += paper.order.copies
    }
  }

  mailboxes
}

// Adds each mailbox to the total of its group.
fn add_up(mailboxes: [Counts], groups: [Size], group_count: Size, titles: Size) -> List<Counts> {
  proved require has_shape(mailboxes, groups.size, titles)

  // These only serve the proof of `Load.new`.
  claim has_shape(result, group_count, titles)
  claim every at, counts in result {
    every title, count in counts { count == group_sum(mailboxes, groups, at, title) }
  }

  var totals = List.filled(group_count, List.filled(titles, 0))
  for done, group in groups {
    invariant every at, counts in totals {
      every title, count in counts { count == group_sum(mailboxes, groups[..done], at, title) }
    }

    totals[group] = List.filled_by(titles, title => totals[group][title] + mailboxes[done][title])
  }

  totals
}
