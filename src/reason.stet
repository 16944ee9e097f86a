// Why one paper does or doesn't come to one mailbox tonight.
import time { Date }
import ./book { Book }
import ./comparison { Mode, Shifts }
import ./nights { Span }
import ./subscription { Account, Destination, Order, Subscription }
import ./weekly_order { Portion, Portions, is_subscribed, portions_of }

// `through` is none if there's no end. `household` is the home of a paper that was moved here, and
// is none at a household's own mailbox.
pub type Reason =
  | new_subscription(household: Size?)
  | comes_on_weekday
  | back(from: Destination)
  | moved_here(home: Size, through: Date?)
  | ended(household: Size?)
  | changed(household: Size?)
  | now_takes(household: Size?, portions: Portions)
  | not_on_weekday
  | gone_home(home: Size)
  | detoured(to: Destination, through: Date?)
  | no_edition(Date)

// What each view needs to know of the accounts, to say why a line has begun or ended. The changes
// ask which have a line on each night, and the news asks what each takes tonight.
pub type Subscribers =
  | changes(last_worked: Set<Account>, tonight: Set<Account>)
  | news(tonight: Map<Account, Portions>)

pub spec fn Subscribers.is_for(self, book: Book, shifts: Shifts, mode: Mode) -> Bool {
  match self {
    :changes(last_worked, tonight) => mode is :changes and every account: Account {
      last_worked.has(account) == is_subscribed(book.orders, account, shifts.last_worked)
        and tonight.has(account) == is_subscribed(book.orders, account, shifts.tonight)
    }
    :news(tonight) => mode is :news and every account: Account {
      tonight.has(account) == is_subscribed(book.orders, account, shifts.tonight)
        and (tonight.get(account)?.value else [])
          == portions_of(book.orders, account, shifts.tonight)
    }
  }
}

pub fn Subscribers.new(book: Book, shifts: Shifts, mode: Mode) -> Subscribers {
  claim result.is_for(book, shifts, mode)

  match mode {
    :changes =>
      :changes(subscribers_on(book, shifts.last_worked), subscribers_on(book, shifts.tonight))
    :news => :news(weekly_order.portions_on(book.orders, shifts.tonight))
  }
}

// Returns what's said at a mailbox when one of an account's lines brings its first paper.
pub fn Subscribers.why_begun(self, account: Account, mailbox: Size) -> Reason {
  claim every book: Book, paper: Subscription, shifts: Shifts, mode: Mode {
    if @is_for(book, shifts, mode)
        and account.owns(paper.order)
        and is_first_paper(paper, shifts, mode, mailbox) {
      result.is_true(book, paper, shifts, mode, mailbox)
    }
  }

  household = household_at(mailbox, account)
  match self {
    :changes(last_worked, _) if last_worked.has(account) => :changed(household)
    :changes(_, _) => :new_subscription(household)
    :news(tonight) => :now_takes(household, tonight.get(account) else Frozen.of(List<Portion>()))
  }
}

// Returns what's said at a mailbox when one of an account's lines has ended. The news says the same
// of any different weekly order.
pub fn Subscribers.what_remains(self, account: Account, mailbox: Size) -> Reason {
  claim every book: Book, shifts: Shifts {
    if @is_for(book, shifts, :news) { result.gives_order(book, account, mailbox, shifts.tonight) }
  }

  household = household_at(mailbox, account)
  match self {
    :changes(_, tonight) if tonight.has(account) => :changed(household)
    :news(tonight) if tonight.get(account) is some(portions) => :now_takes(household, portions)
    :changes(_, _) | :news(_) => :ended(household)
  }
}

fn household_at(mailbox: Size, account: Account) -> Size? {
  if mailbox == account.home { none } else { account.home }
}

fn subscribers_on(book: Book, night: Date) -> Set<Account> {
  claim every account: Account {
    result.has(account) == is_subscribed(book.orders, account, night)
  }

  var subscribers = Set<Account>()
  for done, order in book.orders {
    invariant every account: Account {
      subscribers.has(account) == is_subscribed(book.orders[..done], account, night)
    }

    if order.span.has(night) { subscribers.add(order.account()) }
  }

  subscribers
}

// Returns whether this says just what a household takes of a title tonight, and at a cabin, whose
// it is.
pub spec fn Reason.gives_order(
  self,
  book: Book,
  account: Account,
  mailbox: Size,
  tonight: Date,
) -> Bool {
  named = if mailbox == account.home { none } else { some(account.home) }
  if is_subscribed(book.orders, account, tonight) {
    self is :now_takes(household, portions)
      and household == named
      and portions.value == portions_of(book.orders, account, tonight)
  } else {
    self == :ended(named)
  }
}

// What has to be so for a reason to be given at a mailbox.
pub spec fn Reason.is_true(
  self,
  book: Book,
  paper: Subscription,
  shifts: Shifts,
  mode: Mode,
  mailbox: Size,
) -> Bool {
  Shifts { last_worked, tonight } = shifts
  order = paper.order
  before = shifts.round_before(mode)
  was_here = before.delivered_to(paper) == mailbox
  is_here = paper.delivered_to(tonight) == mailbox
  has_come = is_here and not was_here
  has_gone = was_here and not is_here
  has_begun = has_come
    and order.span.first is some(first)
    and (last_worked < first or before.night_for(paper) is none)
  has_ended = has_gone and order.span.last is some(last) and last < tonight
  took_title = is_subscribed(book.orders, order.account(), last_worked)
  takes_title = is_subscribed(book.orders, order.account(), tonight)
  named = if mailbox == order.home { none } else { some(order.home) }
  match self {
    :new_subscription(household) =>
      mode is :changes and household == named and has_begun and not took_title
    :comes_on_weekday => mode is :changes and has_come and not order.weekdays.has(last_worked)
    :back(from) => has_come
      and mailbox == order.home
      and before.night_for(paper) is some(night)
      and paper.is_bound_for(from, night)
    :moved_here(home, through) =>
      is_here and home == order.home and paper.stays(:mailbox(mailbox), tonight, through)
    :ended(household) => household == named and has_ended and not takes_title
    :changed(household) => mode is :changes
      and household == named
      and ((has_begun and took_title) or (has_ended and takes_title))
    :now_takes(household, portions) => mode is :news
      and household == named
      and (has_begun or (has_ended and takes_title))
      and portions.value == portions_of(book.orders, order.account(), tonight)
    :not_on_weekday => mode is :changes and has_gone and not order.weekdays.has(tonight)
    :gone_home(home) =>
      has_gone and home != mailbox and home == order.home and paper.addressed_to(tonight) == home
    :detoured(to, through) => not is_here
      and (was_here or mailbox == order.home)
      and paper.is_due(tonight)
      and paper.is_bound_for(to, tonight)
      and paper.stays(to, tonight, through)
    :no_edition(night) => mode is :changes
      and (night == tonight or night == last_worked)
      and not paper.editions.has(night)
      and paper.addressed_to(night) == mailbox
  }
}

// Returns whether the paper is away from this home tonight, or has been moved to this mailbox.
pub fn is_in_force(paper: Subscription, tonight: Date, mailbox: Size) -> Bool {
  paper.whereabouts(tonight) is :detoured(_)
    and (mailbox == paper.order.home or paper.delivered_to(tonight) == mailbox)
}

pub fn has_come_or_gone(paper: Subscription, shifts: Shifts, mode: Mode, mailbox: Size) -> Bool {
  was_here = shifts.round_before(mode).delivered_to(paper) == mailbox
  was_here != (paper.delivered_to(shifts.tonight) == mailbox)
}

// Returns the night that has no edition of a paper, if just one of the two hasn't. The news never
// gives that as a reason.
pub fn missed_night(paper: Subscription, shifts: Shifts, mode: Mode) -> Date? {
  Shifts { last_worked, tonight } = shifts
  if mode is :news or paper.editions.has(last_worked) == paper.editions.has(tonight) { return none }
  if paper.editions.has(tonight) { last_worked } else { tonight }
}

pub fn Reason.new(
  paper: Subscription,
  subscribers: Subscribers,
  shifts: Shifts,
  mode: Mode,
  mailbox: Size,
) -> Reason {
  proved require has_come_or_gone(paper, shifts, mode, mailbox)
    or is_in_force(paper, shifts.tonight, mailbox)

  claim every book: Book {
    if subscribers.is_for(book, shifts, mode) { result.is_true(book, paper, shifts, mode, mailbox) }
  }

  claim never panics

  if missed_night(paper, shifts, mode) is some(night)
      and paper.addressed_to(night) == mailbox
      and has_come_or_gone(paper, shifts, mode, mailbox) {
    :no_edition(night)
  } else if paper.delivered_to(shifts.tonight) == mailbox {
    why_here(paper, subscribers, shifts, mode)
  } else {
    why_not_here(paper, subscribers, shifts.tonight, mailbox)
  }
}

fn why_here(paper: Subscription, subscribers: Subscribers, shifts: Shifts, mode: Mode) -> Reason {
  home = paper.order.home
  if paper.whereabouts(shifts.tonight) is :detoured(move) {
    return :moved_here(home, paper.end_of(move))
  }

  match shifts.round_before(mode).whereabouts(paper) {
    :before_first_paper => subscribers.why_begun(paper.order.account(), home)
    :day_off => :comes_on_weekday
    :detoured(detour) => :back(detour.to)
    :ended | :home => panic("the paper has come home since an earlier night")
  }
}

// Returns whether a paper comes to this mailbox tonight, from a line that she has had none from.
pub fn is_first_paper(paper: Subscription, shifts: Shifts, mode: Mode, mailbox: Size) -> Bool {
  paper.delivered_to(shifts.tonight) == mailbox
    and shifts.round_before(mode).whereabouts(paper) is :before_first_paper
}

fn why_not_here(
  paper: Subscription,
  subscribers: Subscribers,
  tonight: Date,
  mailbox: Size,
) -> Reason {
  match paper.whereabouts(tonight) {
    :ended => subscribers.what_remains(paper.order.account(), mailbox)
    :day_off => :not_on_weekday
    :home => :gone_home(paper.order.home)
    :detoured(detour) => :detoured(detour.to, paper.end_of(detour))
    :before_first_paper => panic("the paper has already been delivered, or is detoured")
  }
}

pub fn Reason.text(self, book: Book, tonight: Date) -> Text {
  match self {
    :new_subscription(household) => "{label(book, household)}new subscription"
    :comes_on_weekday => "comes on {nights.weekday_name(tonight)}s"
    :back(:held) => "back from hold"
    :back(:mailbox(cabin)) => "back from {book.address_of(:mailbox(cabin))}"
    :back(:elsewhere(address)) => "back from {address}"
    :moved_here(home, through) =>
      "moved here from {book.address_of(:mailbox(home))}{ending(through, tonight)}"
    :ended(household) => "{label(book, household)}subscription ended"
    :changed(household) => "{label(book, household)}subscription changed"
    :now_takes(household, portions) =>
      "{label(book, household)}now takes {portions.map(portion => portion.text()).join(" and ")}"
    :not_on_weekday => "not on {nights.weekday_name(tonight)}s"
    :gone_home(home) => "gone home to {book.address_of(:mailbox(home))}"
    :detoured(to, through) => destination(book, to) + ending(through, tonight)
    :no_edition(night) if night == tonight => "no edition tonight"
    :no_edition(night) => "no edition on {nights.short_name(night, tonight)}"
  }
}

pub fn destination(book: Book, to: Destination) -> Text {
  match to {
    :held => "on hold"
    :mailbox(cabin) => "moved to {book.address_of(:mailbox(cabin))}"
    :elsewhere(address) => "forwarded off the route to {address}"
  }
}

fn label(book: Book, household: Size?) -> Text {
  if household is some(home) { "{book.address_of(:mailbox(home))}: " } else { "" }
}

fn ending(last: Date?, tonight: Date) -> Text { Span { last }.suffix(tonight) }
