// One household's order for one title, and where its paper goes on each night.
import time { Date }
import ./nights { Span, Weekdays, weekday_of }

// The limit only keeps the totals from overflowing.
pub type Copies = Int where 1 <= it <= 1_000_000_000

// `title` and `home` are positions in the book's titles and mailboxes.
pub data Order { title: Size, home: Size, copies: Copies, weekdays: Weekdays, span: Span }

// `elsewhere` is an address that isn't on this route.
pub type Destination = held | mailbox(Size) | elsewhere(Text)

// A vacation hold or a temporary move.
pub data Detour { span: Span, to: Destination }

pub type Subscription { pub readonly order: Order, pub readonly detours: List<Detour> = [] }
  // A paper never has two destinations on one night.
  claim every a in @detours {
    every b in @detours { a.to == b.to or not a.span.overlaps(b.span) }
  }

pub fn Subscription.new(order: Order) -> Subscription { Subscription { order } }

// `earlier` is a position in the subscription's detours.
pub data Clash { earlier: Size }

// Fails if an earlier detour sends the paper somewhere else on one of the same nights.
pub fn Subscription.add_detour(edit self, detour: Detour) {
  claim fails
    == (old @detours).any(other => other.to != detour.to and other.span.overlaps(detour.span))
  claim @detours == if succeeds { old @detours + [detour] } else { old @detours }
  claim @order == old @order

  clash = @detours.find_where(other => other.to != detour.to and other.span.overlaps(detour.span))
  if clash is some(earlier) { fail Clash { earlier } }
  @detours.push(detour)
}

pub type Whereabouts = not_started | ended | day_off | home | detoured(Detour)

pub fn Subscription.whereabouts(self, night: Date) -> Whereabouts {
  if @order.span.begins_after(night) { return :not_started }
  if @order.span.ends_before(night) { return :ended }
  if not @order.weekdays.has(night) { return :day_off }
  detour = @detours.first_where(detour => detour.span.has(night)) else return :home
  :detoured(detour)
}

pub spec fn Subscription.is_due(self, night: Date) -> Bool {
  @order.span.has(night) and @order.weekdays.is_included[weekday_of(night)]
}

// Returns the mailbox on this route that gets the paper, if any does.
pub fn Subscription.mailbox_on(self, night: Date) -> Size? {
  claim if not @is_due(night) { result is none }
  claim if @is_due(night) and not @detours.any(detour => detour.span.has(night)) {
    result == some(@order.home)
  }

  // Every hold and every move is obeyed, whatever others there are.
  claim every detour in @detours {
    if @is_due(night) and detour.span.has(night) {
      if detour.to is :mailbox(cabin) { result == some(cabin) } else { result is none }
    }
  }

  match @whereabouts(night) {
    :home => @order.home
    :detoured(detour) => if detour.to is :mailbox(cabin) { cabin } else { none }
    :not_started | :ended | :day_off => none
  }
}

// Returns whether the book has a hold or a move to this destination for a night.
pub spec fn Subscription.is_detoured(self, to: Destination, night: Date) -> Bool {
  any detour in @detours { detour.to == to and detour.span.has(night) }
}

// The paper has this destination on every night from `first` through `last`, and not on the night
// after. If `last` is none, it always will.
pub spec fn Subscription.stays(self, to: Destination, first: Date, last: Date?) -> Bool {
  first <= (last else first)
    and every night: Date {
      if first <= night <= (last else night) { @is_detoured(to, night) }
    }
    and every night: Date {
      if last is some(end) and night.day_number() == end.day_number() + 1 {
        not @is_detoured(to, night)
      }
    }
}

// Returns a detour's last night, or none if it has no end. One that's extended by another to the
// same destination lasts as long as that does.
pub fn Subscription.end_of(self, detour: Detour) -> Date? {
  proved require @detours.has(detour)

  claim every night: Date {
    if detour.span.has(night) { @stays(detour.to, night, result) }
  }

  claim terminates

  var end = try detour.span.last
  while @detours.first_where(other => other.to == detour.to and other.span.goes_on_after(end))
      is some(extension) {
    invariant detour.span.last is some(own_end) and own_end <= end
    invariant every night: Date {
      if (detour.span.first else night) <= night <= end { @is_detoured(detour.to, night) }
    }

    decreases 2_932_896 - end.day_number()

    end = try extension.span.last
  }

  end
}
