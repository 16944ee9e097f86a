// Says why a mailbox's papers aren't what the carrier remembers.
import ./book { Book }
import ./comparison { Comparison, Shifts }
import ./load { copies_sent }
import ./reason { Reason, Subscribers, has_come_or_gone, is_in_force }
import ./subscription { Order, Subscription }

pub data Remark { title: Size, reason: Reason }

spec fn Remark.is_true(self, book: Book, shifts: Shifts, mailbox: Size) -> Bool {
  any paper in book.subscriptions {
    paper.order.title == @title and @reason.is_true(book, paper, shifts, mailbox)
  }
}

// Returns whether each remark is true of its mailbox, and each count that has changed has one.
pub spec fn explain(remarks: [List<Remark>], book: Book, shifts: Shifts) -> Bool {
  remarks.size == book.mailboxes.size
    and every at, said in remarks {
      every remark in said { remark.is_true(book, shifts, at) }
    }
    and every at, said in remarks {
      every title in 0..book.titles.size {
        said.any(remark => remark.title == title)
          or is_unchanged(book.subscriptions, shifts, at, title)
      }
    }
}

spec fn is_unchanged(papers: [Subscription], shifts: Shifts, mailbox: Int, title: Int) -> Bool {
  copies_sent(papers, :on(shifts.last_worked), mailbox, title)
    == copies_sent(papers, :on(shifts.tonight), mailbox, title)
}

// Returns the remarks for each mailbox. They explain each count that has changed, and each hold or
// move that's in force tonight, even if it already was on the night last worked.
pub fn by_mailbox(book: Book, comparison: Comparison) -> List<List<Remark>> {
  proved require comparison.is_for(book)

  claim explain(result, book, comparison.shifts)
  claim never panics

  var remarks = List.filled(book.mailboxes.size, List<Remark>())
  shifts = comparison.shifts
  subscribers = Subscribers.new(book, shifts)
  for done, paper in book.subscriptions {
    invariant every at, said in remarks {
      every remark in said { remark.is_true(book, shifts, at) }
    }

    invariant every earlier in book.subscriptions[..done] {
      every at, said in remarks {
        if has_come_or_gone(earlier, shifts, at)
            and not is_unchanged(book.subscriptions, shifts, at, earlier.order.title) {
          said.any(remark => remark.title == earlier.order.title)
        }
      }
    }

    Order { title, home, .. } = paper.order
    before = paper.mailbox_on(shifts.last_worked)
    tonight = paper.mailbox_on(shifts.tonight)
    for mailbox in [home, before else home, tonight else home] {
      explains_change = has_come_or_gone(paper, shifts, mailbox)
        and comparison.before.mailboxes[mailbox][title]
          != comparison.tonight.mailboxes[mailbox][title]
      if explains_change or is_in_force(paper, shifts.tonight, mailbox) {
        why = Reason.new(paper, subscribers, shifts, mailbox)
        remarks[mailbox].push_unique(Remark { title, reason: why })
      }
    }
  }

  prove every at, said in remarks {
    every title in 0..book.titles.size {
      said.any(remark => remark.title == title)
        or is_unchanged(book.subscriptions, shifts, at, title)
    }
  } by {
    change_has_cause(book.subscriptions, shifts, at, title)
  }

  remarks
}

proof fn change_has_cause(papers: [Subscription], shifts: Shifts, mailbox: Size, title: Size) {
  claim is_unchanged(papers, shifts, mailbox, title) or any paper in papers {
    paper.order.title == title and has_come_or_gone(paper, shifts, mailbox)
  }
}
