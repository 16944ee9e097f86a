// Why one paper does or doesn't come to one mailbox tonight.
import time { Date }
import ./book { Book }
import ./comparison { Shifts }
import ./nights { Span }
import ./subscription { Destination, Order, Subscription }

// `through` is none if there's no end.
pub type Reason =
  | new_subscription
  | comes_on_weekday
  | back(from: Destination)
  | moved_here(home: Size, through: Date?)
  | ended
  | changed
  | not_on_weekday
  | gone_home(home: Size)
  | detoured(to: Destination, through: Date?)

// Returns whether any of a household's lines for a title has dates that include a night.
spec fn is_subscribed(lines: [Order], home: Size, title: Size, night: Date) -> Bool {
  any order in lines {
    order.home == home and order.title == title and order.span.has(night)
  }
}

// Who subscribes to what on each of the two nights, as pairs of a mailbox and a title.
pub type Subscribers { last_worked: Set<(Size, Size)>, tonight: Set<(Size, Size)> }

pub spec fn Subscribers.is_for(self, book: Book, shifts: Shifts) -> Bool {
  every home: Size, title: Size {
    @last_worked.has((home, title)) == is_subscribed(book.orders, home, title, shifts.last_worked)
      and @tonight.has((home, title)) == is_subscribed(book.orders, home, title, shifts.tonight)
  }
}

pub fn Subscribers.new(book: Book, shifts: Shifts) -> Subscribers {
  claim result.is_for(book, shifts)

  Subscribers {
    last_worked: subscribers_on(book, shifts.last_worked),
    tonight: subscribers_on(book, shifts.tonight),
  }
}

fn subscribers_on(book: Book, night: Date) -> Set<(Size, Size)> {
  claim every home: Size, title: Size {
    result.has((home, title)) == is_subscribed(book.orders, home, title, night)
  }

  var subscribers = Set<(Size, Size)>()
  for done, order in book.orders {
    invariant every home: Size, title: Size {
      subscribers.has((home, title)) == is_subscribed(book.orders[..done], home, title, night)
    }

    if order.span.has(night) { subscribers.add((order.home, order.title)) }
  }

  subscribers
}

// What has to be so for a reason to be given at a mailbox.
pub spec fn Reason.is_true(
  self,
  book: Book,
  paper: Subscription,
  shifts: Shifts,
  mailbox: Size,
) -> Bool {
  Shifts { last_worked, tonight } = shifts
  order = paper.order
  was_here = paper.mailbox_on(last_worked) == mailbox
  is_here = paper.mailbox_on(tonight) == mailbox
  has_come = is_here and not was_here
  has_gone = was_here and not is_here
  has_begun = has_come and order.span.first is some(first) and last_worked < first
  has_ended = has_gone and order.span.last is some(last) and last < tonight
  took_title = is_subscribed(book.orders, order.home, order.title, last_worked)
  takes_title = is_subscribed(book.orders, order.home, order.title, tonight)
  match self {
    :new_subscription => has_begun and not took_title
    :comes_on_weekday => has_come and not order.weekdays.has(last_worked)
    :back(from) => has_come and mailbox == order.home and paper.is_bound_for(from, last_worked)
    :moved_here(home, through) =>
      is_here and home == order.home and paper.stays(:mailbox(mailbox), tonight, through)
    :ended => has_ended and not takes_title
    :changed => (has_begun and took_title) or (has_ended and takes_title)
    :not_on_weekday => has_gone and not order.weekdays.has(tonight)
    :gone_home(home) => has_gone and home == order.home and paper.mailbox_on(tonight) == home
    :detoured(to, through) => not is_here
      and (was_here or mailbox == order.home)
      and paper.is_due(tonight)
      and paper.is_bound_for(to, tonight)
      and paper.stays(to, tonight, through)
  }
}

// Returns whether the paper is away from this home tonight, or has been moved to this mailbox.
pub fn is_in_force(paper: Subscription, tonight: Date, mailbox: Size) -> Bool {
  paper.whereabouts(tonight) is :detoured(_)
    and (mailbox == paper.order.home or paper.mailbox_on(tonight) == mailbox)
}

pub fn has_come_or_gone(paper: Subscription, shifts: Shifts, mailbox: Size) -> Bool {
  (paper.mailbox_on(shifts.last_worked) == mailbox) != (paper.mailbox_on(shifts.tonight) == mailbox)
}

pub fn Reason.new(
  paper: Subscription,
  subscribers: Subscribers,
  shifts: Shifts,
  mailbox: Size,
) -> Reason {
  proved require has_come_or_gone(paper, shifts, mailbox)
    or is_in_force(paper, shifts.tonight, mailbox)

  claim every book: Book {
    if subscribers.is_for(book, shifts) { result.is_true(book, paper, shifts, mailbox) }
  }

  claim never panics

  if paper.mailbox_on(shifts.tonight) == mailbox {
    why_here(paper, subscribers, shifts)
  } else {
    why_not_here(paper, subscribers, shifts.tonight)
  }
}

fn why_here(paper: Subscription, subscribers: Subscribers, shifts: Shifts) -> Reason {
  if paper.whereabouts(shifts.tonight) is :detoured(move) {
    return :moved_here(paper.order.home, paper.end_of(move))
  }

  match paper.whereabouts(shifts.last_worked) {
    :not_started if subscribers.last_worked.has((paper.order.home, paper.order.title)) => :changed
    :not_started => :new_subscription
    :day_off => :comes_on_weekday
    :detoured(detour) => :back(detour.to)
    :ended | :home => panic("the paper has come home since an earlier night")
  }
}

fn why_not_here(paper: Subscription, subscribers: Subscribers, tonight: Date) -> Reason {
  match paper.whereabouts(tonight) {
    :ended if subscribers.tonight.has((paper.order.home, paper.order.title)) => :changed
    :ended => :ended
    :day_off => :not_on_weekday
    :home => :gone_home(paper.order.home)
    :detoured(detour) => :detoured(detour.to, paper.end_of(detour))
    :not_started => panic("the paper has already been delivered, or is detoured")
  }
}

pub fn Reason.text(self, book: Book, tonight: Date) -> Text {
  match self {
    :new_subscription => "new subscription"
    :comes_on_weekday => "comes on {nights.weekday_name(tonight)}s"
    :back(:held) => "back from hold"
    :back(:mailbox(cabin)) => "back from {book.address_of(:mailbox(cabin))}"
    :back(:elsewhere(address)) => "back from {address}"
    :moved_here(home, through) =>
      "moved here from {book.address_of(:mailbox(home))}{ending(through, tonight)}"
    :ended => "subscription ended"
    :changed => "subscription changed"
    :not_on_weekday => "not on {nights.weekday_name(tonight)}s"
    :gone_home(home) => "gone home to {book.address_of(:mailbox(home))}"
    :detoured(to, through) => destination(book, to) + ending(through, tonight)
  }
}

pub fn destination(book: Book, to: Destination) -> Text {
  match to {
    :held => "on hold"
    :mailbox(cabin) => "moved to {book.address_of(:mailbox(cabin))}"
    :elsewhere(address) => "forwarded off the route to {address}"
  }
}

fn ending(last: Date?, tonight: Date) -> Text { Span { last }.suffix(tonight) }
