// Says why a mailbox's papers aren't what the carrier remembers. `Stop.remarks` has which reasons a
// stop gets, and in what order.
import time { Date }
import ./book { Book }
import ./comparison { Comparison, Mode, Shifts, is_news }
import ./load { copies_sent }
import ./reason { Reason, Subscribers, has_come_or_gone, is_first_paper, is_in_force, missed_night }
import ./subscription { Account, Copies, Order, Subscription }

pub data Remark { title: Size, reason: Reason }

// Returns the remarks for each mailbox. They explain each title that has changed or has news, and
// each hold or move that's in force tonight, even if it already was on the night last worked.
pub fn by_mailbox(book: Book, comparison: Comparison) -> List<List<Remark>> {
  proved require comparison.is_for(book)

  claim explain(result, book, comparison.shifts, comparison.mode)
  claim never panics

  subscribers = Subscribers.new(book, comparison.shifts, comparison.mode)
  papers = papers_by_stop(book, comparison.shifts, comparison.mode)
  List.filled_by(book.mailboxes.size, mailbox => {
    Stop { mailbox, papers: papers[mailbox], book, comparison, subscribers }.remarks()
  })
}

// A mailbox, with all that it takes to explain it.
type Stop {
  mailbox: Size,
  // Positions in the book's subscriptions, from `papers_by_stop`.
  papers: [Size],
  book: read Book,
  comparison: read Comparison,
  subscribers: read Subscribers,
}
  // These only serve the proof of `by_mailbox`.
  claim @mailbox < @book.mailboxes.size and @comparison.is_for(@book)
  claim @subscribers.is_for(@book, @comparison.shifts, @comparison.mode)
  claim include_changes(@papers, @book, @comparison.shifts, @comparison.mode, @mailbox)

// Returns the stop's remarks in their order. The claims on its steps only serve its own proof.
fn Stop.remarks(self) -> List<Remark> {
  claim explain_stop(result, @book, @comparison.shifts, @comparison.mode, @mailbox)
  claim never panics

  // First comes "no edition". A title is settled if that's the whole of its change.
  missed = @missed_papers()
  var remarks = @no_edition_remarks(missed)
  settled = remarks.map(remark => remark.title).filter(title => @is_edition_alone(title, missed))

  // Then come the reasons for each paper, and last, in the news, each different weekly order.
  @add_paper_remarks(edit remarks, settled)
  @add_order_remarks(edit remarks)
  remarks
}

fn Stop.no_edition_remarks(self, missed: [MissedPaper]) -> List<Remark> {
  proved require every paper in missed { @can_say(paper.remark()) }

  claim @are_sound(result)
  claim every remark in result { missed.any(paper => paper.title == remark.title) }

  var remarks = List<Remark>()
  for paper in missed { remarks.push_unique(paper.remark()) }
  remarks
}

// Adds, in the book's order, why each paper that's a cause of a change has come or gone. A hold, a
// move or a forward that's in force is mentioned even if it has changed nothing.
fn Stop.add_paper_remarks(self, edit remarks: List<Remark>, settled: [Size]) {
  proved require @are_sound(remarks) and every title in settled { mention(remarks, title) }

  claim @are_sound(remarks) and @explain_counts(remarks)
  claim never panics

  (shifts, mode) = (@comparison.shifts, @comparison.mode)
  for done, at in @papers {
    invariant @are_sound(remarks) and every title in settled { mention(remarks, title) }
    invariant every earlier in @papers[..done] {
      if @is_part_of_change(@book.subscriptions[earlier]) {
        mention(remarks, @book.subscriptions[earlier].order.title)
      }
    }

    paper = @book.subscriptions[at]
    Order { title, home, .. } = paper.order
    is_cause = @is_part_of_change(paper) and not settled.has(title)
    if is_cause or is_in_force(paper, shifts.tonight, @mailbox) {
      why = Reason.new(paper, @subscribers, shifts, mode, @mailbox)
      prove why.is_true(@book, paper, shifts, mode, @mailbox)
      prove @can_say(Remark { title, reason: why })
      remarks.push_unique(Remark { title, reason: why })
    }

    // "moved here" doesn't explain a copy that wouldn't have come to its home before either.
    if is_cause and @mailbox != home and is_first_paper(paper, shifts, mode, @mailbox) {
      why = @subscribers.why_begun(paper.order.account(), @mailbox)
      prove why.is_true(@book, paper, shifts, mode, @mailbox)
      prove @can_say(Remark { title, reason: why })
      remarks.push_unique(Remark { title, reason: why })
    }
  }

  prove every title in 0..@book.titles.size {
    mention(remarks, title) or is_unchanged(@book.subscriptions, shifts, mode, @mailbox, title)
  } by {
    change_has_cause(@book.subscriptions, shifts, mode, @mailbox, title)
    prove (@difference(title) == 0)
      == is_unchanged(@book.subscriptions, shifts, mode, @mailbox, title)
  }
}

// Adds what each household now takes, or that it takes nothing, where its weekly order is news.
fn Stop.add_order_remarks(self, edit remarks: List<Remark>) {
  proved require @are_sound(remarks) and @explain_counts(remarks)

  claim explain_stop(remarks, @book, @comparison.shifts, @comparison.mode, @mailbox)
  claim never panics

  accounts = @comparison.reordered[@mailbox]
  for done, account in accounts {
    invariant @are_sound(remarks) and @explain_counts(remarks)
    invariant every earlier in accounts[..done] {
      any remark in remarks {
        remark.gives_order(@book, earlier, @comparison.shifts, @mailbox)
      }
    }

    why = @subscribers.what_remains(account, @mailbox)
    remarks.push_unique(Remark { title: account.title, reason: why })
  }
}

// Copies that would have come to a stop on a night, if only they had had an edition.
data MissedPaper { title: Size, night: Date, copies: Copies }

fn MissedPaper.remark(self) -> Remark { Remark { title: @title, reason: :no_edition(@night) } }

// Leaves out the titles whose count is the same on both nights.
fn Stop.missed_papers(self) -> List<MissedPaper> {
  claim every paper in result { paper.title < @book.titles.size and @can_say(paper.remark()) }
  claim never panics

  var missed = List<MissedPaper>()
  for at in @papers {
    paper = @book.subscriptions[at]
    Order { title, copies, .. } = paper.order
    if @difference(title) != 0
        and missed_night(paper, @comparison.shifts, @comparison.mode) is some(night)
        and paper.addressed_to(night) == @mailbox {
      missed.push(MissedPaper { title, night, copies })
    }
  }

  missed
}

// Returns whether the missed copies of a title are the whole difference in its count.
fn Stop.is_edition_alone(self, title: Size, missed: [MissedPaper]) -> Bool {
  var copies: i128 = 0
  for done, paper in missed {
    invariant 0 <= copies <= done * 1_000_000_000

    if paper.title == title { copies += paper.copies }
  }

  copies == @difference(title)
}

// Returns how far apart a title's two counts are. This and the sum of the missed copies are wider
// than a count, so that they provably can't overflow.
fn Stop.difference(self, title: Size) -> i128 {
  had = @comparison.before.mailboxes[@mailbox][title]
  gets = @comparison.tonight.mailboxes[@mailbox][title]
  (i128(gets) - had).abs()
}

fn Stop.is_part_of_change(self, paper: Subscription) -> Bool {
  @difference(paper.order.title) != 0
    and has_come_or_gone(paper, @comparison.shifts, @comparison.mode, @mailbox)
}

// Returns, for each mailbox, the papers that it may have something to say about: its own, and those
// that are addressed to it on either round. Each is there once, in the book's order.
fn papers_by_stop(book: Book, shifts: Shifts, mode: Mode) -> List<List<Size>> {
  claim result.size == book.mailboxes.size
  claim every mailbox, papers in result { include_changes(papers, book, shifts, mode, mailbox) }

  var papers = List.filled(book.mailboxes.size, List<Size>())
  for at, paper in book.subscriptions {
    invariant every listed in papers {
      every earlier in listed { earlier < at }
    }

    invariant every mailbox, listed in papers {
      every earlier in 0..at {
        if has_come_or_gone(book.subscriptions[earlier], shifts, mode, mailbox) {
          listed.has(earlier)
        }
      }
    }

    home = paper.order.home
    before = shifts.round_before(mode).addressed_to(paper) else home
    tonight = paper.addressed_to(shifts.tonight) else home
    papers[home].push(at)
    if before != home { papers[before].push(at) }
    if tonight != home and tonight != before { papers[tonight].push(at) }
  }

  papers
}

// Returns whether these are the right remarks for each mailbox.
pub spec fn explain(remarks: [List<Remark>], book: Book, shifts: Shifts, mode: Mode) -> Bool {
  remarks.size == book.mailboxes.size
    and every at, said in remarks { explain_stop(said, book, shifts, mode, at) }
}

// Returns whether these are sound, each count that differs has one, and the news gives each
// different weekly order that's news at the stop.
spec fn explain_stop(
  said: [Remark],
  book: Book,
  shifts: Shifts,
  mode: Mode,
  mailbox: Size,
) -> Bool {
  are_sound(said, book, shifts, mode, mailbox)
    and explain_counts(said, book, shifts, mode, mailbox)
    and every account: Account {
      if is_news(account, book, shifts, mode, mailbox) {
        any remark in said { remark.gives_order(book, account, shifts, mailbox) }
      }
    }
}

// Returns whether every remark is true of the mailbox, and is made once.
spec fn are_sound(said: [Remark], book: Book, shifts: Shifts, mode: Mode, mailbox: Size) -> Bool {
  every remark in said {
    remark.is_true(book, shifts, mode, mailbox) and said.count(other => other == remark) == 1
  }
}

// Returns whether each title whose count differs has a remark.
spec fn explain_counts(
  said: [Remark],
  book: Book,
  shifts: Shifts,
  mode: Mode,
  mailbox: Size,
) -> Bool {
  every title in 0..book.titles.size {
    mention(said, title) or is_unchanged(book.subscriptions, shifts, mode, mailbox, title)
  }
}

spec fn mention(said: [Remark], title: Int) -> Bool { said.any(remark => remark.title == title) }

spec fn Remark.is_true(self, book: Book, shifts: Shifts, mode: Mode, mailbox: Size) -> Bool {
  any account: Account {
    is_news(account, book, shifts, mode, mailbox) and @gives_order(book, account, shifts, mailbox)
  }
    or any paper in book.subscriptions {
      paper.order.title == @title and @reason.is_true(book, paper, shifts, mode, mailbox)
    }
}

spec fn Remark.gives_order(
  self,
  book: Book,
  account: Account,
  shifts: Shifts,
  mailbox: Size,
) -> Bool {
  @title == account.title and @reason.gives_order(book, account, mailbox, shifts.tonight)
}

spec fn is_unchanged(
  papers: [Subscription],
  shifts: Shifts,
  mode: Mode,
  mailbox: Int,
  title: Int,
) -> Bool {
  copies_sent(papers, shifts.round_before(mode), mailbox, title)
    == copies_sent(papers, :on(shifts.tonight), mailbox, title)
}

// The rest only serves the proof.

spec fn Stop.can_say(self, remark: Remark) -> Bool {
  remark.is_true(@book, @comparison.shifts, @comparison.mode, @mailbox)
}

spec fn Stop.are_sound(self, said: [Remark]) -> Bool {
  are_sound(said, @book, @comparison.shifts, @comparison.mode, @mailbox)
}

spec fn Stop.explain_counts(self, said: [Remark]) -> Bool {
  explain_counts(said, @book, @comparison.shifts, @comparison.mode, @mailbox)
}

// Returns whether these are positions of subscriptions, among them each that has come to a mailbox
// or gone from it.
spec fn include_changes(
  papers: [Size],
  book: Book,
  shifts: Shifts,
  mode: Mode,
  mailbox: Size,
) -> Bool {
  every at in papers { at < book.subscriptions.size } and every at, paper in book.subscriptions {
    if has_come_or_gone(paper, shifts, mode, mailbox) { papers.has(at) }
  }
}

proof fn change_has_cause(
  papers: [Subscription],
  shifts: Shifts,
  mode: Mode,
  mailbox: Size,
  title: Size,
) {
  claim is_unchanged(papers, shifts, mode, mailbox, title) or any paper in papers {
    paper.order.title == title and has_come_or_gone(paper, shifts, mode, mailbox)
  }
}
