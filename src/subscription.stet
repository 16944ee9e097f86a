// One household's order for one title, and where its paper goes on each night. A paper is
// *addressed* to a mailbox whether or not it comes out, and is *delivered* only if it does.
import time { Date }
import ./editions { Editions }
import ./history { History }
import ./nights { Span, Weekdays, last_date, weekday_of }

// The limit only keeps the totals from overflowing.
pub type Copies = Int where 1 <= it <= 1_000_000_000

// `title` and `home` are positions in the book's titles and mailboxes.
pub data Order { title: Size, home: Size, copies: Copies, weekdays: Weekdays, span: Span }

// One household and one title. All of that household's lines for the title belong to it.
pub data Account { home: Size, title: Size }

pub fn Order.account(self) -> Account { Account { home: @home, title: @title } }

pub spec fn Account.owns(self, line: Order) -> Bool { line.home == @home and line.title == @title }

// `elsewhere` is an address that isn't on this route.
pub type Destination = held | mailbox(Size) | elsewhere(Text)

// A vacation hold or a temporary move.
pub data Detour { span: Span, to: Destination }

// Returns whether these are moves or forwards to different places, on one of the same nights.
pub spec fn Detour.clashes_with(self, other: Detour) -> Bool {
  @to is not :held and other.to is not :held and @to != other.to and @span.overlaps(other.span)
}

pub type Subscription {
  pub readonly order: Order,
  // These are its title's.
  pub readonly editions: Frozen<Editions>,
  // This is its household's, for its title, if the line carries on an earlier habit.
  pub readonly history: Frozen<History>?,
  pub readonly detours: List<Detour> = [],
}
  // SPEC.md: a redirected paper is at exactly one address on any night. It's never sent to two,
  // even under a hold, and `addressed_to` claims that it goes to the one that it was sent to.
  claim every a in @detours {
    every b in @detours { not a.clashes_with(b) }
  }

pub fn Subscription.new(
  order: Order,
  editions: Frozen<Editions>,
  history: Frozen<History>?,
) -> Subscription {
  Subscription { order, editions, history }
}

// `earlier` is a position in the subscription's detours.
pub data Clash { earlier: Size }

// Fails if this detour and an earlier one send the paper to different addresses on one night.
pub fn Subscription.add_detour(edit self, detour: Detour) {
  claim fails == (old @detours).any(other => other.clashes_with(detour))
  claim @detours == if succeeds { old @detours + [detour] } else { old @detours }
  claim @order == old @order and @editions == old @editions and @history == old @history

  if detour.to is not :held {
    clash = @detours.find_where(other => {
      other.to is not :held and other.to != detour.to and other.span.overlaps(detour.span)
    })

    if clash is some(earlier) { fail Clash { earlier } }
  }

  @detours.push(detour)
}

// A line is `before_first_paper` until it begins. On the usual round, it may stay so until the
// carrier has seen where its paper goes.
pub type Whereabouts = before_first_paper | ended | day_off | home | detoured(Detour)

// Returns the mailbox on this route that this stands for, if any, for a paper with this home.
pub fn Whereabouts.mailbox(self, home: Size) -> Size? {
  match self {
    :home => home
    :detoured(detour) => if detour.to is :mailbox(cabin) { cabin } else { none }
    :before_first_paper | :ended | :day_off => none
  }
}

// This goes by the household's lines, whether or not the night has an edition.
pub fn Subscription.whereabouts(self, night: Date) -> Whereabouts {
  if @order.span.begins_after(night) { return :before_first_paper }
  if @order.span.ends_before(night) { return :ended }
  if not @order.weekdays.has(night) { return :day_off }
  @whereabouts_if_due(night)
}

// Returns where the household wants the title on a night, whether or not this line is due.
pub fn Subscription.whereabouts_if_due(self, night: Date) -> Whereabouts {
  claim if result is :detoured(detour) {
    @is_bound_for(detour.to, night)
  } else {
    result is :home and not @detours.any(detour => detour.span.has(night))
  }

  detour = @detours.first_where(detour => detour.span.has(night)) else return :home
  hold = @detours.first_where(other => other.to is :held and other.span.has(night))
  :detoured(hold else detour)
}

pub spec fn Subscription.is_due(self, night: Date) -> Bool {
  @order.span.has(night) and @order.weekdays.is_included[weekday_of(night)]
}

// Returns the mailbox on this route that gets the paper, if any does.
pub fn Subscription.delivered_to(self, night: Date) -> Size? {
  claim result == if @editions.has(night) { @addressed_to(night) } else { none }

  if @editions.has(night) { @addressed_to(night) } else { none }
}

// Returns the mailbox on this route that gets the paper if it comes out.
pub fn Subscription.addressed_to(self, night: Date) -> Size? {
  claim if not @is_due(night) { result is none }
  claim if @is_due(night) and not @detours.any(detour => detour.span.has(night)) {
    result == some(@order.home)
  }

  // Every hold is obeyed, and so is every move or forward on a night with no hold.
  claim if @is_detoured(:held, night) { result is none }
  claim every detour in @detours {
    if @is_due(night) and detour.span.has(night) and not @is_detoured(:held, night) {
      if detour.to is :mailbox(cabin) { result == some(cabin) } else { result is none }
    }
  }

  @whereabouts(night).mailbox(@order.home)
}

// Returns whether the book has a hold or a move to this destination for a night.
pub spec fn Subscription.is_detoured(self, to: Destination, night: Date) -> Bool {
  any detour in @detours { detour.to == to and detour.span.has(night) }
}

// Like `is_detoured`, but a hold overrules a move or a forward.
pub spec fn Subscription.is_bound_for(self, to: Destination, night: Date) -> Bool {
  if @is_detoured(:held, night) { to is :held } else { @is_detoured(to, night) }
}

// The book gives this destination for every night from `first` through `last`, and not for the
// night after. If `last` is none, it always will. A hold doesn't shorten a move.
pub spec fn Subscription.stays(self, to: Destination, first: Date, last: Date?) -> Bool {
  first <= (last else first)
    and every night: Date {
      if first <= night <= (last else night) { @is_detoured(to, night) }
    }
    and every night: Date {
      if last is some(end) and night.day_number() == end.day_number() + 1 {
        not @is_detoured(to, night)
      }
    }
}

// Returns a detour's last night, or none if it has no end. One that's extended by another to the
// same destination lasts as long as that does.
pub fn Subscription.end_of(self, detour: Detour) -> Date? {
  proved require @detours.has(detour)

  claim every night: Date {
    if detour.span.has(night) { @stays(detour.to, night, result) }
  }

  claim terminates

  var end = try detour.span.last
  while @detours.first_where(other => other.to == detour.to and other.span.goes_on_after(end))
      is some(extension) {
    invariant detour.span.last is some(own_end) and own_end <= end
    invariant every night: Date {
      if (detour.span.first else night) <= night <= end { @is_detoured(detour.to, night) }
    }

    decreases last_date.day_number() - end.day_number()

    end = try extension.span.last
  }

  end
}
