// Says why a mailbox's papers aren't what the carrier remembers.
import ./book { Book }
import ./comparison { Comparison, Mode, Shifts, is_news }
import ./load { copies_sent }
import ./reason { Reason, Subscribers, has_come_or_gone, is_first_paper, is_in_force, missed_night }
import ./subscription { Account, Order, Subscription }

pub data Remark { title: Size, reason: Reason }

spec fn Remark.is_true(self, book: Book, shifts: Shifts, mode: Mode, mailbox: Size) -> Bool {
  any account: Account {
    is_news(account, book, shifts, mode, mailbox) and @gives_order(book, account, shifts, mailbox)
  }
    or any paper in book.subscriptions {
      paper.order.title == @title and @reason.is_true(book, paper, shifts, mode, mailbox)
    }
}

// Returns whether each remark is true of its mailbox and is made once, and each count that differs
// has one.
spec fn explain_counts(remarks: [List<Remark>], book: Book, shifts: Shifts, mode: Mode) -> Bool {
  remarks.size == book.mailboxes.size
    and every at, said in remarks {
      every remark in said { remark.is_true(book, shifts, mode, at) }
    }
    and every said in remarks {
      every remark in said { said.count(other => other == remark) == 1 }
    }
    and every at, said in remarks {
      every title in 0..book.titles.size {
        said.any(remark => remark.title == title)
          or is_unchanged(book.subscriptions, shifts, mode, at, title)
      }
    }
}

// The same, and that the news gives each different weekly order at each stop where it's news.
pub spec fn explain(remarks: [List<Remark>], book: Book, shifts: Shifts, mode: Mode) -> Bool {
  explain_counts(remarks, book, shifts, mode) and every at, said in remarks {
    every account: Account {
      if is_news(account, book, shifts, mode, at) {
        any remark in said { remark.gives_order(book, account, shifts, at) }
      }
    }
  }
}

spec fn Remark.gives_order(
  self,
  book: Book,
  account: Account,
  shifts: Shifts,
  mailbox: Size,
) -> Bool {
  @title == account.title and @reason.gives_order(book, account, mailbox, shifts.tonight)
}

spec fn is_unchanged(
  papers: [Subscription],
  shifts: Shifts,
  mode: Mode,
  mailbox: Int,
  title: Int,
) -> Bool {
  copies_sent(papers, shifts.round_before(mode), mailbox, title)
    == copies_sent(papers, :on(shifts.tonight), mailbox, title)
}

// Returns the remarks for each mailbox. They explain each title that has changed or has news, and
// each hold or move that's in force tonight, even if it already was on the night last worked.
pub fn by_mailbox(book: Book, comparison: Comparison) -> List<List<Remark>> {
  proved require comparison.is_for(book)

  claim explain(result, book, comparison.shifts, comparison.mode)
  claim never panics

  var remarks = List.filled(book.mailboxes.size, List<Remark>())
  (shifts, mode) = (comparison.shifts, comparison.mode)
  subscribers = Subscribers.new(book, shifts, mode)
  missed = add_missing_editions(edit remarks, book, comparison)
  for done, paper in book.subscriptions {
    invariant every at, said in remarks {
      every remark in said { remark.is_true(book, shifts, mode, at) }
    }

    invariant every said in remarks {
      every remark in said { said.count(other => other == remark) == 1 }
    }

    invariant every earlier in book.subscriptions[..done] {
      every at, said in remarks {
        if has_come_or_gone(earlier, shifts, mode, at)
            and not is_unchanged(book.subscriptions, shifts, mode, at, earlier.order.title) {
          said.any(remark => remark.title == earlier.order.title)
        }
      }
    }

    Order { title, home, .. } = paper.order
    before = shifts.round_before(mode).delivered_to(paper)
    tonight = paper.delivered_to(shifts.tonight)
    mailboxes = [home, before else home, tonight else home]
    spec said_before = remarks
    for tried, mailbox in mailboxes {
      invariant every at, said in remarks {
        every remark in said { remark.is_true(book, shifts, mode, at) }
      }

      invariant every said in remarks {
        every remark in said { said.count(other => other == remark) == 1 }
      }

      invariant every at, said in said_before {
        every remark in said { remarks[at].has(remark) }
      }

      invariant every at in mailboxes[..tried] {
        if has_come_or_gone(paper, shifts, mode, at)
            and not is_unchanged(book.subscriptions, shifts, mode, at, title) {
          remarks[at].any(remark => remark.title == title)
        }
      }

      had = comparison.before.mailboxes[mailbox][title]
      gets = comparison.tonight.mailboxes[mailbox][title]
      prove (had == gets) == is_unchanged(book.subscriptions, shifts, mode, mailbox, title)

      // If the missed copies are the whole difference, the count wouldn't have changed otherwise.
      is_edition_alone = missed.get((mailbox, title)) == (i128(gets) - had).abs()

      // The count already has its reason then. The proof needs a long search without this step.
      prove if is_edition_alone { remarks[mailbox].any(remark => remark.title == title) }
      explains_change =
        had != gets and not is_edition_alone and has_come_or_gone(paper, shifts, mode, mailbox)
      if explains_change or is_in_force(paper, shifts.tonight, mailbox) {
        why = Reason.new(paper, subscribers, shifts, mode, mailbox)
        remarks[mailbox].push_unique(Remark { title, reason: why })
      }

      // "moved here" doesn't explain a copy that wouldn't have come to its home before either.
      if explains_change and mailbox != home and is_first_paper(paper, shifts, mode, mailbox) {
        why = subscribers.why_begun(paper.order.account(), mailbox)
        prove why.is_true(book, paper, shifts, mode, mailbox)
        remarks[mailbox].push_unique(Remark { title, reason: why })
      }
    }

    prove every at: Size {
      if has_come_or_gone(paper, shifts, mode, at) { mailboxes.has(at) }
    }
  }

  prove every at, said in remarks {
    every title in 0..book.titles.size {
      said.any(remark => remark.title == title)
        or is_unchanged(book.subscriptions, shifts, mode, at, title)
    }
  } by {
    change_has_cause(book.subscriptions, shifts, mode, at, title)
  }

  add_new_orders(edit remarks, book, comparison, subscribers)
  remarks
}

// Adds "no edition" wherever a count has changed and the stop would have had a copy on the missing
// night. Returns how many it would have had, for each such pair of a mailbox and a title.
fn add_missing_editions(
  edit remarks: List<List<Remark>>,
  book: Book,
  comparison: Comparison,
) -> Map<(Size, Size), i128> {
  spec shifts = comparison.shifts
  spec mode = comparison.mode
  proved require comparison.is_for(book)
  proved require remarks.size == book.mailboxes.size and every said in remarks { said.is_empty() }

  claim remarks.size == book.mailboxes.size
  claim every at, said in remarks {
    every remark in said { remark.is_true(book, shifts, mode, at) }
  }

  claim every said in remarks {
    every remark in said { said.count(other => other == remark) == 1 }
  }

  claim every key, _ in result {
    key.0 < remarks.size and remarks[key.0].any(remark => remark.title == key.1)
  }

  claim never panics

  var missed = Map<(Size, Size), i128>()
  for done, paper in book.subscriptions {
    invariant every _, copies in missed { 0 <= copies <= done * 1_000_000_000 }

    Order { title, copies, .. } = paper.order
    night = missed_night(paper, comparison.shifts, comparison.mode) else continue
    mailbox = paper.addressed_to(night) else continue
    if comparison.before.mailboxes[mailbox][title] != comparison.tonight.mailboxes[mailbox][title] {
      remarks[mailbox].push_unique(Remark { title, reason: :no_edition(night) })
      missed.get_or_insert((mailbox, title), 0) += copies
    }
  }

  missed
}

// Adds what each household now takes, or that it takes nothing, where its weekly order is news.
fn add_new_orders(
  edit remarks: List<List<Remark>>,
  book: Book,
  comparison: Comparison,
  subscribers: Subscribers,
) {
  spec shifts = comparison.shifts
  spec mode = comparison.mode
  proved require comparison.is_for(book) and subscribers.is_for(book, shifts, mode)
  proved require explain_counts(remarks, book, shifts, mode)

  claim explain(remarks, book, shifts, mode)
  claim never panics

  for at, accounts in comparison.reordered {
    for done, account in accounts {
      invariant explain_counts(remarks, book, shifts, mode)

      invariant every earlier in accounts[..done] {
        any remark in remarks[at] { remark.gives_order(book, earlier, shifts, at) }
      }

      remarks[at].push_unique(Remark {
        title: account.title,
        reason: subscribers.what_remains(account, at),
      })
    }
  }
}

proof fn change_has_cause(
  papers: [Subscription],
  shifts: Shifts,
  mode: Mode,
  mailbox: Size,
  title: Size,
) {
  claim is_unchanged(papers, shifts, mode, mailbox, title) or any paper in papers {
    paper.order.title == title and has_come_or_gone(paper, shifts, mode, mailbox)
  }
}
