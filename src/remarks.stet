// Says why a mailbox's papers aren't what the carrier remembers. `Stop.remarks` has which reasons a
// stop gets, and in what order.
import time { Date }
import ./book { Book }
import ./comparison { Comparison, Mode, Shifts, is_news }
import ./load { copies_sent }
import ./reason { Reason, Subscribers, has_come_or_gone, is_first_paper, is_in_force, missed_night }
import ./subscription { Account, Copies, Order, Subscription }

pub data Remark { title: Size, reason: Reason }

// Returns the remarks for each mailbox. They explain each title that has changed or has news, and
// each hold or move that's in force tonight, even if it already was on the night last worked.
pub fn by_mailbox(book: Book, comparison: Comparison) -> List<List<Remark>> {
  proved require comparison.is_for(book)

  claim explain(result, book, comparison.shifts, comparison.mode)
  claim never panics

  subscribers = Subscribers.new(book, comparison.shifts, comparison.mode)
  papers = papers_by_stop(book, comparison.shifts, comparison.mode)
  List.filled_by(book.mailboxes.size, mailbox => {
    Stop { mailbox, papers: papers[mailbox], book, comparison, subscribers }.remarks()
  })
}

// A mailbox, with all that it takes to explain it.
type Stop {
  mailbox: Size,
  // Positions in the book's subscriptions, from `papers_by_stop`.
  papers: [Size],
  book: read Book,
  comparison: read Comparison,
  subscribers: read Subscribers,
}
  // These only serve the proof of `by_mailbox`.
  claim @mailbox < @book.mailboxes.size and @comparison.is_for(@book)
  claim @subscribers.is_for(@book, @comparison.shifts, @comparison.mode)
  claim include_changes(@papers, @book, @comparison.shifts, @comparison.mode, @mailbox)

fn Stop.remarks(self) -> List<Remark> {
  claim explain_stop(result, @book, @comparison.shifts, @comparison.mode, @mailbox)

  // First comes "no edition". If that's the whole of a title's change, it needs no other cause.
  var remarks = List<Remark>()
  missed = @missed_papers()
  for paper in missed {
    remarks.push_unique(Remark { title: paper.title, reason: :no_edition(paper.night) })
  }

  settled = remarks.map(remark => remark.title).filter(title => @is_edition_alone(title, missed))

  // Then each paper has its turn, in the book's order.
  for at in @papers {
    paper = @book.subscriptions[at]
    title = paper.order.title
    is_cause = @is_part_of_change(paper) and not settled.has(title)
    if @paper_reason(paper, is_cause) is some(why) {
      remarks.push_unique(Remark { title, reason: why })
    }

    if is_cause and @first_paper_reason(paper) is some(why) {
      remarks.push_unique(Remark { title, reason: why })
    }
  }

  prove every title in 0..@book.titles.size {
    remarks.any(remark => remark.title == title)
      or is_unchanged(@book.subscriptions, @comparison.shifts, @comparison.mode, @mailbox, title)
  } by {
    change_has_cause(@book.subscriptions, @comparison.shifts, @comparison.mode, @mailbox, title)
  }

  // Last, the news gives each different weekly order.
  for account in @comparison.reordered[@mailbox] {
    why = @subscribers.what_remains(account, @mailbox)
    remarks.push_unique(Remark { title: account.title, reason: why })
  }

  remarks
}

// Copies that would have come to a stop on a night, if only they had had an edition.
data MissedPaper { title: Size, night: Date, copies: Copies }

// Leaves out the titles whose count is the same on both nights.
fn Stop.missed_papers(self) -> List<MissedPaper> {
  var missed = List<MissedPaper>()
  for at in @papers {
    paper = @book.subscriptions[at]
    Order { title, copies, .. } = paper.order
    if @difference(title) != 0
        and missed_night(paper, @comparison.shifts, @comparison.mode) is some(night)
        and paper.addressed_to(night) == @mailbox {
      missed.push(MissedPaper { title, night, copies })
    }
  }

  missed
}

// Returns whether the missed copies of a title are the whole difference in its count.
fn Stop.is_edition_alone(self, title: Size, missed: [MissedPaper]) -> Bool {
  var copies: i128 = 0
  for paper in missed {
    if paper.title == title { copies += paper.copies }
  }

  copies == @difference(title)
}

// Returns how far apart a title's two counts are. This and the sum of the missed copies are wider
// than a count, so that they provably can't overflow.
fn Stop.difference(self, title: Size) -> i128 {
  had = @comparison.before.mailboxes[@mailbox][title]
  gets = @comparison.tonight.mailboxes[@mailbox][title]
  (i128(gets) - had).abs()
}

fn Stop.is_part_of_change(self, paper: Subscription) -> Bool {
  @difference(paper.order.title) != 0
    and has_come_or_gone(paper, @comparison.shifts, @comparison.mode, @mailbox)
}

// Says why a paper has come or gone. A hold, a move or a forward that's in force is mentioned even
// if it's no cause of a change.
fn Stop.paper_reason(self, paper: Subscription, is_cause: Bool) -> Reason? {
  (shifts, mode) = (@comparison.shifts, @comparison.mode)
  if not is_cause and not is_in_force(paper, shifts.tonight, @mailbox) { return none }
  Reason.new(paper, @subscribers, shifts, mode, @mailbox)
}

// Says at a cabin that a moved paper's line has begun. "moved here" alone doesn't explain a copy
// that wouldn't have come to its home before either.
fn Stop.first_paper_reason(self, paper: Subscription) -> Reason? {
  is_moved = paper.order.home != @mailbox
  if is_moved and is_first_paper(paper, @comparison.shifts, @comparison.mode, @mailbox) {
    @subscribers.why_begun(paper.order.account(), @mailbox)
  } else {
    none
  }
}

// Returns, for each mailbox, the papers that it may have something to say about: its own, and those
// that are addressed to it on either round. Each is there once, in the book's order.
fn papers_by_stop(book: Book, shifts: Shifts, mode: Mode) -> List<List<Size>> {
  claim result.size == book.mailboxes.size
  claim every mailbox, papers in result { include_changes(papers, book, shifts, mode, mailbox) }

  var papers = List.filled(book.mailboxes.size, List<Size>())
  for at, paper in book.subscriptions {
    home = paper.order.home
    before = shifts.round_before(mode).addressed_to(paper) else home
    tonight = paper.addressed_to(shifts.tonight) else home
    papers[home].push(at)
    if before != home { papers[before].push(at) }
    if tonight != home and tonight != before { papers[tonight].push(at) }
  }

  papers
}

// Returns whether these are the right remarks for each mailbox.
pub spec fn explain(remarks: [List<Remark>], book: Book, shifts: Shifts, mode: Mode) -> Bool {
  remarks.size == book.mailboxes.size
    and every at, said in remarks { explain_stop(said, book, shifts, mode, at) }
}

// Returns whether these are sound, each count that differs has one, and the news gives each
// different weekly order that's news at the stop.
spec fn explain_stop(
  said: [Remark],
  book: Book,
  shifts: Shifts,
  mode: Mode,
  mailbox: Size,
) -> Bool {
  are_sound(said, book, shifts, mode, mailbox)
    and every title in 0..book.titles.size {
      said.any(remark => remark.title == title)
        or is_unchanged(book.subscriptions, shifts, mode, mailbox, title)
    }
    and every account: Account {
      if is_news(account, book, shifts, mode, mailbox) {
        any remark in said { remark.gives_order(book, account, shifts, mailbox) }
      }
    }
}

// Returns whether every remark is true of the mailbox, and is made once.
spec fn are_sound(said: [Remark], book: Book, shifts: Shifts, mode: Mode, mailbox: Size) -> Bool {
  every remark in said {
    remark.is_true(book, shifts, mode, mailbox) and said.count(other => other == remark) == 1
  }
}

spec fn Remark.is_true(self, book: Book, shifts: Shifts, mode: Mode, mailbox: Size) -> Bool {
  any account: Account {
    is_news(account, book, shifts, mode, mailbox) and @gives_order(book, account, shifts, mailbox)
  }
    or any paper in book.subscriptions {
      paper.order.title == @title and @reason.is_true(book, paper, shifts, mode, mailbox)
    }
}

spec fn Remark.gives_order(
  self,
  book: Book,
  account: Account,
  shifts: Shifts,
  mailbox: Size,
) -> Bool {
  @title == account.title and @reason.gives_order(book, account, mailbox, shifts.tonight)
}

spec fn is_unchanged(
  papers: [Subscription],
  shifts: Shifts,
  mode: Mode,
  mailbox: Int,
  title: Int,
) -> Bool {
  copies_sent(papers, shifts.round_before(mode), mailbox, title)
    == copies_sent(papers, :on(shifts.tonight), mailbox, title)
}

// The rest only serves the proof.

// Returns whether these are positions of subscriptions, among them each that has come to a mailbox
// or gone from it.
spec fn include_changes(
  papers: [Size],
  book: Book,
  shifts: Shifts,
  mode: Mode,
  mailbox: Size,
) -> Bool {
  every at in papers { at < book.subscriptions.size } and every at, paper in book.subscriptions {
    if has_come_or_gone(paper, shifts, mode, mailbox) { papers.has(at) }
  }
}

proof fn change_has_cause(
  papers: [Subscription],
  shifts: Shifts,
  mode: Mode,
  mailbox: Size,
  title: Size,
) {
  claim is_unchanged(papers, shifts, mode, mailbox, title) or any paper in papers {
    paper.order.title == title and has_come_or_gone(paper, shifts, mode, mailbox)
  }
}
