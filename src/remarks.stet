// Says why a mailbox's papers aren't what the carrier remembers.
import ./book { Book }
import ./comparison { Comparison, Mode, Shifts, is_reordered }
import ./load { copies_sent }
import ./reason { Reason, Subscribers, has_come_or_gone, is_in_force }
import ./subscription { Order, Subscription }

pub data Remark { title: Size, reason: Reason }

spec fn Remark.is_true(self, book: Book, shifts: Shifts, mode: Mode, mailbox: Size) -> Bool {
  @gives_new_order(book, shifts, mode, mailbox) or any paper in book.subscriptions {
    paper.order.title == @title and @reason.is_true(book, paper, shifts, mode, mailbox)
  }
}

spec fn Remark.gives_new_order(self, book: Book, shifts: Shifts, mode: Mode, home: Size) -> Bool {
  is_reordered(book, shifts, mode, home, @title)
    and @reason.gives_order(book, home, @title, shifts.tonight)
}

// Returns whether each remark is true of its mailbox and is made once, and each count that differs
// has one. In the news, so does each weekly order that differs.
pub spec fn explain(remarks: [List<Remark>], book: Book, shifts: Shifts, mode: Mode) -> Bool {
  remarks.size == book.mailboxes.size
    and every at, said in remarks {
      every remark in said { remark.is_true(book, shifts, mode, at) }
    }
    and every said in remarks {
      every remark in said { said.count(other => other == remark) == 1 }
    }
    and every at, said in remarks {
      every title in 0..book.titles.size {
        said.any(remark => remark.title == title)
          or is_unchanged(book.subscriptions, shifts, mode, at, title)
      }
    }
    and every at, said in remarks {
      every title in 0..book.titles.size {
        said.any(remark => remark.title == title and remark.gives_new_order(book, shifts, mode, at))
          or not is_reordered(book, shifts, mode, at, title)
      }
    }
}

spec fn is_unchanged(
  papers: [Subscription],
  shifts: Shifts,
  mode: Mode,
  mailbox: Int,
  title: Int,
) -> Bool {
  copies_sent(papers, shifts.round_before(mode), mailbox, title)
    == copies_sent(papers, :on(shifts.tonight), mailbox, title)
}

// Returns the remarks for each mailbox. They explain each title that has changed or has news, and
// each hold or move that's in force tonight, even if it already was on the night last worked.
pub fn by_mailbox(book: Book, comparison: Comparison) -> List<List<Remark>> {
  proved require comparison.is_for(book)

  claim explain(result, book, comparison.shifts, comparison.mode)
  claim never panics

  var remarks = List.filled(book.mailboxes.size, List<Remark>())
  (shifts, mode) = (comparison.shifts, comparison.mode)
  subscribers = Subscribers.new(book, shifts, mode)
  for done, paper in book.subscriptions {
    invariant every at, said in remarks {
      every remark in said { remark.is_true(book, shifts, mode, at) }
    }

    invariant every earlier in book.subscriptions[..done] {
      every at, said in remarks {
        if has_come_or_gone(earlier, shifts, mode, at)
            and not is_unchanged(book.subscriptions, shifts, mode, at, earlier.order.title) {
          said.any(remark => remark.title == earlier.order.title)
        }
      }
    }

    Order { title, home, .. } = paper.order
    before = shifts.round_before(mode).mailbox_for(paper)
    tonight = paper.mailbox_on(shifts.tonight)
    for mailbox in [home, before else home, tonight else home] {
      explains_change = has_come_or_gone(paper, shifts, mode, mailbox)
        and comparison.before.mailboxes[mailbox][title]
          != comparison.tonight.mailboxes[mailbox][title]
      if explains_change or is_in_force(paper, shifts.tonight, mailbox) {
        why = Reason.new(paper, subscribers, shifts, mode, mailbox)
        remarks[mailbox].push_unique(Remark { title, reason: why })
      }
    }
  }

  for home, titles in comparison.reordered {
    for title in titles {
      remarks[home].push_unique(Remark { title, reason: subscribers.new_order(home, title) })
    }
  }

  prove every at, said in remarks {
    every title in 0..book.titles.size {
      said.any(remark => remark.title == title)
        or is_unchanged(book.subscriptions, shifts, mode, at, title)
    }
  } by {
    change_has_cause(book.subscriptions, shifts, mode, at, title)
  }

  remarks
}

proof fn change_has_cause(
  papers: [Subscription],
  shifts: Shifts,
  mode: Mode,
  mailbox: Size,
  title: Size,
) {
  claim is_unchanged(papers, shifts, mode, mailbox, title) or any paper in papers {
    paper.order.title == title and has_come_or_gone(paper, shifts, mode, mailbox)
  }
}
