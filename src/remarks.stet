// Says in words why a mailbox's papers aren't what the carrier remembers.
import time { Date }
import ./book { Book }
import ./comparison { Comparison, Shifts }
import ./nights { Span }
import ./subscription { Detour, Order, Subscription }

pub data Remark { title: Size, text: Text }

// Returns the remarks for each mailbox. They explain each count that has changed, and each hold or
// move that's in force tonight, even if it already was on the night last worked.
pub fn by_mailbox(book: Book, comparison: Comparison) -> List<List<Remark>> {
  var remarks = List.filled(book.mailboxes.size, List<Remark>())
  shifts = comparison.shifts
  for paper in book.subscriptions {
    Order { title, home, .. } = paper.order
    before = paper.mailbox_on(shifts.last_worked)
    tonight = paper.mailbox_on(shifts.tonight)
    is_detoured = paper.whereabouts(shifts.tonight) is :detoured(_)
    for mailbox in Set.of([home, before else home, tonight else home]) {
      explains_change = (before == mailbox) != (tonight == mailbox)
        and comparison.before.mailboxes[mailbox][title]
          != comparison.tonight.mailboxes[mailbox][title]
      is_in_force = is_detoured and (mailbox == home or tonight == mailbox)
      if not explains_change and not is_in_force { continue }

      text = if tonight == mailbox {
        why_here(book, paper, shifts)
      } else {
        why_not_here(book, paper, shifts.tonight)
      }

      remarks[mailbox].push_unique(Remark { title, text })
    }
  }

  remarks
}

fn why_here(book: Book, paper: Subscription, shifts: Shifts) -> Text {
  if paper.whereabouts(shifts.tonight) is :detoured(move) {
    home = book.address_of(:mailbox(paper.order.home))
    return "moved here from {home}{ending(paper, move, shifts.tonight)}"
  }

  match paper.whereabouts(shifts.last_worked) {
    :not_started => "new subscription"
    :day_off => "comes on {nights.weekday_name(shifts.tonight)}s"
    :detoured(detour) => match detour.to {
      :held => "back from hold"
      :mailbox(cabin) => "back from {book.address_of(:mailbox(cabin))}"
      :elsewhere(address) => "back from {address}"
    }
    :ended | :home => panic("the paper has come home since an earlier night")
  }
}

fn why_not_here(book: Book, paper: Subscription, tonight: Date) -> Text {
  match paper.whereabouts(tonight) {
    :ended => "subscription ended"
    :day_off => "not on {nights.weekday_name(tonight)}s"
    :home => "gone home to {book.address_of(:mailbox(paper.order.home))}"
    :detoured(detour) => "{destination(book, detour)}{ending(paper, detour, tonight)}"
    :not_started => panic("the paper has already been delivered, or is detoured")
  }
}

pub fn destination(book: Book, detour: Detour) -> Text {
  match detour.to {
    :held => "on hold"
    :mailbox(cabin) => "moved to {book.address_of(:mailbox(cabin))}"
    :elsewhere(address) => "forwarded off the route to {address}"
  }
}

fn ending(paper: Subscription, detour: Detour, tonight: Date) -> Text {
  proved require paper.detours.has(detour)

  Span { last: paper.end_of(detour) }.suffix(tonight)
}
