// What a household takes of a title in a week, whatever its holds, moves and forwards.
import time { Date }
import ./book { Book }
import ./nights { Weekdays }
import ./round { usual_mailbox }
import ./subscription { Copies, Order, Subscription }

// What one `takes` line adds to a weekly order.
pub data Portion { copies: Copies, weekdays: Weekdays }

// Each of a household's lines may give the whole list as its reason, so it's shared.
pub type Portions = Frozen<List<Portion>>

pub fn Portion.text(self) -> Text { "{@copies} {@weekdays.text()}" }

// A household's lines for a title whose dates include a night, in written order.
pub spec fn portions_of(lines: [Order], home: Size, title: Size, night: Date) -> [Portion] {
  lines
    .filter(line => line.home == home and line.title == title and line.span.has(night))
    .map(line => Portion { copies: line.copies, weekdays: line.weekdays })
}

// Returns those for each pair of a mailbox and a title.
pub fn portions_on(lines: [Order], night: Date) -> Map<(Size, Size), Portions> {
  claim every home: Size, title: Size {
    (result.get((home, title))?.value else []) == portions_of(lines, home, title, night)
  }

  var portions = Map<(Size, Size), Portions>()
  for line in lines {
    Order { home, title, copies, weekdays, span } = line
    if span.has(night) {
      edit own = portions.get_or_insert_by((home, title), () => Frozen.of(List<Portion>()))
      own.edit_value(list => list.push(Portion { copies, weekdays }))
    }
  }

  portions
}

// The copies on one weekday, from the lines whose dates include a night. Monday is 0.
spec fn copies_ordered(lines: [Order], home: Int, title: Int, night: Date, day: Int) -> Int {
  claim 0 <= day < 7 or result == 0

  lines.sum(line => {
    is_own = line.home == home and line.title == title and line.span.has(night)
    if is_own and line.weekdays.is_included.get(day) == true { line.copies } else { 0 }
  })
}

pub spec fn order_differs(book: Book, home: Int, title: Int, before: Date, after: Date) -> Bool {
  opaque

  claim if result { home < book.mailboxes.size and title < book.titles.size }

  any day in 0..7 {
    copies_ordered(book.orders, home, title, before, day)
      != copies_ordered(book.orders, home, title, after, day)
  }
}

// A household and a title whose weekly order differs.
pub data NewOrder { home: Size, title: Size }

// A different weekly order is news at its home, and at each cabin where one of its lines is
// expected.
pub spec fn NewOrder.is_news_at(
  self,
  mailbox: Int,
  book: Book,
  last_worked: Date,
  tonight: Date,
) -> Bool {
  order_differs(book, @home, @title, last_worked, tonight)
    and (mailbox == @home
      or any paper in book.subscriptions { @is_expected(paper, mailbox, last_worked) })
}

spec fn NewOrder.is_expected(self, paper: Subscription, mailbox: Int, last_worked: Date) -> Bool {
  paper.order.home == @home
    and paper.order.title == @title
    and usual_mailbox(paper, last_worked) is some(at)
    and at == mailbox
}

// Returns the weekly orders that are news at each mailbox.
pub fn new_orders(book: Book, last_worked: Date, tonight: Date) -> List<List<NewOrder>> {
  claim result.size == book.mailboxes.size
  claim every at, orders in result {
    every order: NewOrder {
      orders.has(order) == order.is_news_at(at, book, last_worked, tonight)
    }
  }

  reordered = reordered_titles(book, last_worked, tonight)
  var orders =
    List.filled_by(reordered.size, home => reordered[home].map(title => NewOrder { home, title }))
  for done, paper in book.subscriptions {
    invariant every at, listed in orders {
      every order: NewOrder {
        listed.has(order)
          == (order_differs(book, order.home, order.title, last_worked, tonight)
            and (at == order.home or any earlier in book.subscriptions[..done] {
              order.is_expected(earlier, at, last_worked)
            }))
      }
    }

    Order { home, title, .. } = paper.order
    if reordered[home].has(title) and usual_mailbox(paper, last_worked) is some(mailbox) {
      orders[mailbox].push_unique(NewOrder { home, title })
    }
  }

  orders
}

// Returns the titles, for each mailbox, whose weekly order differs between two nights.
fn reordered_titles(book: Book, before: Date, after: Date) -> List<List<Size>> {
  claim result.size == book.mailboxes.size
  claim every home, titles in result {
    every title: Size {
      titles.has(title) == order_differs(book, home, title, before, after)
    }
  }

  var reordered = List.filled(book.mailboxes.size, List<Size>())
  gained = gains(book.orders, before, after)
  for (home, title, day), gain in gained {
    invariant every at, titles in reordered {
      every listed in titles { order_differs(book, at, listed, before, after) }
    }

    invariant every key, more in gained {
      if more != 0 and not _rest.has(key) { reordered.get(key.0)?.has(key.1) == true }
    }

    prove if gain != 0 { order_differs(book, home, title, before, after) } by {
      prove copies_ordered(book.orders, home, title, before, day)
        != copies_ordered(book.orders, home, title, after, day)
    }

    if gain != 0 { reordered[home].push_unique(title) }
  }

  reordered
}

// Returns how many more copies are ordered on the second night, by mailbox, title and weekday.
fn gains(lines: [Order], before: Date, after: Date) -> Map<(Size, Size, Size), Int> {
  claim every home: Size, title: Size, day: Size {
    (result.get((home, title, day)) else 0)
      == copies_ordered(lines, home, title, after, day)
        - copies_ordered(lines, home, title, before, day)
  }

  var gained = Map<(Size, Size, Size), Int>()
  for line in lines {
    if line.span.has(before) == line.span.has(after) { continue }
    add_line(
      edit gained,
      line,
      if line.span.has(after) { Int(line.copies) } else { -Int(line.copies) },
    )
  }

  gained
}

fn add_line(edit gained: Map<(Size, Size, Size), Int>, line: Order, gain: Int) {
  claim every home: Size, title: Size, day: Size {
    is_own =
      home == line.home and title == line.title and line.weekdays.is_included.get(day) == true
    (gained.get((home, title, day)) else 0)
      == ((old gained).get((home, title, day)) else 0) + if is_own { gain } else { 0 }
  }

  for done, is_included in line.weekdays.is_included {
    invariant every home: Size, title: Size, day: Size {
      is_own =
        home == line.home and title == line.title and line.weekdays.is_included.get(day) == true
      (gained.get((home, title, day)) else 0)
        == ((old gained).get((home, title, day)) else 0)
          + if is_own and day < done { gain } else { 0 }
    }

    if is_included {
      gained.get_or_insert((line.home, line.title, done), 0) += gain
    }
  }
}
