// One household's order for one title, and where its paper goes on each night.
import time { Date }
import ./nights { Span, Weekdays }

// The limit only keeps the totals from overflowing.
pub type Copies = Int where 1 <= it <= 1_000_000_000

// `title` and `home` are positions in the book's titles and mailboxes.
pub data Order { title: Size, home: Size, copies: Copies, weekdays: Weekdays, span: Span }

pub type Subscription { pub readonly order: Order }

pub fn Subscription.new(order: Order) -> Subscription { Subscription { order } }

pub type Whereabouts = not_started | ended | day_off | home

pub fn Subscription.whereabouts(self, night: Date) -> Whereabouts {
  if @order.span.begins_after(night) { return :not_started }
  if @order.span.ends_before(night) { return :ended }
  if not @order.weekdays.has(night) { return :day_off }
  :home
}

pub spec fn Subscription.is_due(self, night: Date) -> Bool {
  @order.span.has(night) and @order.weekdays.has(night)
}

// Returns the mailbox on this route that gets the paper, if any does.
pub fn Subscription.mailbox_on(self, night: Date) -> Size? {
  claim result == if @is_due(night) { some(@order.home) } else { none }

  match @whereabouts(night) {
    :home => @order.home
    :not_started | :ended | :day_off => none
  }
}
