// Joins each `takes` line with the lines that renew it.
import time { Date }
import ./nights { Span, Weekdays, weekday_of }
import ./subscription { Account, Copies, Order }

// What decides whether a line is another's renewal. `first_day` is a day number.
type Start { account: Account, weekdays: Weekdays, copies: Copies, first_day: Int }

fn start_on(order: Order, first_day: Int) -> Start {
  Start { account: order.account(), weekdays: order.weekdays, copies: order.copies, first_day }
}

spec fn copies_due(order: Order, account: Account, night: Date) -> Int {
  is_due = order.span.has(night) and order.weekdays.is_included[weekday_of(night)]
  if is_due and account.owns(order) { order.copies } else { 0 }
}

// Returns whether each household is due the same papers from both, on every night.
pub spec fn have_same_papers(orders: [Order], lines: [Order]) -> Bool {
  every account: Account, night: Date {
    orders.sum(order => copies_due(order, account, night))
      == lines.sum(order => copies_due(order, account, night))
  }
}

// The same, for orders that have a gap where each renewal was.
spec fn keep_papers(orders: [Order?], lines: [Order]) -> Bool {
  every account: Account, night: Date {
    orders.sum(slot => if slot is some(order) { copies_due(order, account, night) } else { 0 })
      == lines.sum(order => copies_due(order, account, night))
  }
}

// Returns the lines in their order, but with each renewal made part of the line that it renews. If
// there's a choice, the line that began first gets the renewal that ends last.
pub fn join(lines: [Order]) -> List<Order> {
  claim have_same_papers(result, lines)

  var orders: List<Order?> = lines.map(line => some(line)), unjoined = by_start(lines)
  for at in ending_lines(lines) {
    invariant keep_papers(orders, lines)

    while orders[at] is some(order) and order.span.last is some(last) {
      edit candidates = unjoined.get(start_on(order, last.day_number() + 1)) else break
      next = candidates.pop() else break
      renewal = orders[next] else panic("a line renews only one other")
      orders[at] = extended(order, renewal)
      orders[next] = none
    }
  }

  without_gaps(orders)
}

fn without_gaps(slots: [Order?]) -> List<Order> {
  claim keep_papers(slots, result)

  var orders = List<Order>()
  for slot in slots {
    if slot is some(order) { orders.push(order) }
  }

  orders
}

// Returns the positions of the lines that have each start, in the order in which they end.
fn by_start(lines: [Order]) -> Map<Start, List<Size>> {
  var groups = Map<Start, List<Size>>()
  for at, line in lines {
    first = line.span.first else continue
    groups.get_or_insert(start_on(line, first.day_number()), []).push(at)
  }

  for _, edit group in groups {
    group.sort_by(at => lines[at].span.last?.day_number() else Int.max_value())
  }

  groups
}

// Returns the positions of the lines that have an end, in the order in which they begin.
fn ending_lines(lines: [Order]) -> List<Size> {
  var positions = List<Size>()
  for at, line in lines {
    if line.span.last is not none { positions.push(at) }
  }

  positions.sorted_by(at => lines[at].span.first?.day_number() else Int.min_value())
}

fn extended(order: Order, renewal: Order) -> Order {
  require renewal == Order { ..order, span: renewal.span }
  require order.span.last is some(last)
    and order.span.has(last)
    and renewal.span.first is some(first)
    and renewal.span.has(first)
    and first.day_number() == last.day_number() + 1

  claim every account: Account, night: Date {
    copies_due(result, account, night)
      == copies_due(order, account, night) + copies_due(renewal, account, night)
  }

  Order { ..order, span: Span { first: order.span.first, last: renewal.span.last } }
}
