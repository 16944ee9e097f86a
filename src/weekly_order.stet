// What a household takes of a title in a week, whatever its holds, moves and forwards.
import time { Date }
import ./book { Book }
import ./nights { Weekdays }
import ./round { usual_mailbox }
import ./subscription { Account, Copies, Order, Subscription }

// What one `takes` line adds to a weekly order.
pub data Portion { copies: Copies, weekdays: Weekdays }

// Each of a household's lines may give the whole list as its reason, so it's shared.
pub type Portions = Frozen<List<Portion>>

pub fn Portion.text(self) -> Text { "{@copies} {@weekdays.text()}" }

// Returns whether any of an account's lines has dates that include a night.
pub spec fn is_subscribed(lines: [Order], account: Account, night: Date) -> Bool {
  any order in lines { account.owns(order) and order.span.has(night) }
}

// An account's lines whose dates include a night, in written order.
pub spec fn portions_of(lines: [Order], account: Account, night: Date) -> [Portion] {
  lines
    .filter(line => account.owns(line) and line.span.has(night))
    .map(line => Portion { copies: line.copies, weekdays: line.weekdays })
}

// Returns those for each account that has any.
pub fn portions_on(lines: [Order], night: Date) -> Map<Account, Portions> {
  claim every account: Account { result.has(account) == is_subscribed(lines, account, night) }
  claim every account: Account {
    (result.get(account)?.value else []) == portions_of(lines, account, night)
  }

  var portions = Map<Account, Portions>()
  for line in lines {
    Order { copies, weekdays, span, .. } = line
    if span.has(night) {
      edit own = portions.get_or_insert_by(line.account(), () => Frozen.of(List<Portion>()))
      own.edit_value(list => list.push(Portion { copies, weekdays }))
    }
  }

  portions
}

// The copies on one weekday, from the lines whose dates include a night. Monday is 0.
spec fn copies_ordered(lines: [Order], account: Account, night: Date, day: Int) -> Int {
  claim 0 <= day < 7 or result == 0

  lines.sum(line => {
    is_own = account.owns(line) and line.span.has(night)
    if is_own and line.weekdays.is_included.get(day) == true { line.copies } else { 0 }
  })
}

pub spec fn order_differs(book: Book, account: Account, before: Date, after: Date) -> Bool {
  opaque

  claim if result {
    account.home < book.mailboxes.size and account.title < book.titles.size
  }

  any day in 0..7 {
    copies_ordered(book.orders, account, before, day)
      != copies_ordered(book.orders, account, after, day)
  }
}

// A different weekly order is news at its home, and at each cabin where one of its lines is
// expected.
pub spec fn is_news_at(
  account: Account,
  mailbox: Int,
  book: Book,
  last_worked: Date,
  tonight: Date,
) -> Bool {
  order_differs(book, account, last_worked, tonight)
    and (mailbox == account.home
      or any paper in book.subscriptions { is_expected(account, paper, mailbox, last_worked) })
}

spec fn is_expected(
  account: Account,
  paper: Subscription,
  mailbox: Int,
  last_worked: Date,
) -> Bool {
  account.owns(paper.order) and usual_mailbox(paper, last_worked) is some(at) and at == mailbox
}

// Returns, for each mailbox, the accounts whose different weekly order is news there.
pub fn reordered_by_stop(book: Book, last_worked: Date, tonight: Date) -> List<List<Account>> {
  claim result.size == book.mailboxes.size
  claim every at, accounts in result {
    every account: Account {
      accounts.has(account) == is_news_at(account, at, book, last_worked, tonight)
    }
  }

  by_home = reordered_by_home(book, last_worked, tonight)
  var by_stop = by_home
  for done, paper in book.subscriptions {
    invariant every at, listed in by_stop {
      every account: Account {
        listed.has(account)
          == (order_differs(book, account, last_worked, tonight)
            and (at == account.home or any earlier in book.subscriptions[..done] {
              is_expected(account, earlier, at, last_worked)
            }))
      }
    }

    account = paper.order.account()
    if by_home[account.home].has(account) and usual_mailbox(paper, last_worked) is some(mailbox) {
      by_stop[mailbox].push_unique(account)
    }
  }

  by_stop
}

// Returns, for each mailbox, its own accounts whose weekly order differs between two nights.
fn reordered_by_home(book: Book, before: Date, after: Date) -> List<List<Account>> {
  claim result.size == book.mailboxes.size
  claim every home, accounts in result {
    every account: Account {
      accounts.has(account)
        == (account.home == home and order_differs(book, account, before, after))
    }
  }

  var reordered = List.filled(book.mailboxes.size, List<Account>())
  gained = gains(book.orders, before, after)
  for (account, day), gain in gained {
    invariant every at, accounts in reordered {
      every listed in accounts {
        listed.home == at and order_differs(book, listed, before, after)
      }
    }

    invariant every (seen, weekday), more in gained {
      if more != 0 and not _rest.has((seen, weekday)) {
        reordered.get(seen.home)?.has(seen) == true
      }
    }

    prove if gain != 0 { order_differs(book, account, before, after) } by {
      prove copies_ordered(book.orders, account, before, day)
        != copies_ordered(book.orders, account, after, day)
    }

    if gain != 0 { reordered[account.home].push_unique(account) }
  }

  reordered
}

// Returns how many more copies are ordered on the second night, by account and weekday.
fn gains(lines: [Order], before: Date, after: Date) -> Map<(Account, Size), Int> {
  claim every account: Account, day: Size {
    (result.get((account, day)) else 0)
      == copies_ordered(lines, account, after, day) - copies_ordered(lines, account, before, day)
  }

  var gained = Map<(Account, Size), Int>()
  for line in lines {
    if line.span.has(before) == line.span.has(after) { continue }
    add_line(
      edit gained,
      line,
      if line.span.has(after) { Int(line.copies) } else { -Int(line.copies) },
    )
  }

  gained
}

fn add_line(edit gained: Map<(Account, Size), Int>, line: Order, gain: Int) {
  claim every account: Account, day: Size {
    is_own = account.owns(line) and line.weekdays.is_included.get(day) == true
    (gained.get((account, day)) else 0)
      == ((old gained).get((account, day)) else 0) + if is_own { gain } else { 0 }
  }

  for done, is_included in line.weekdays.is_included {
    invariant every account: Account, day: Size {
      is_own = account.owns(line) and line.weekdays.is_included.get(day) == true
      (gained.get((account, day)) else 0)
        == ((old gained).get((account, day)) else 0) + if is_own and day < done { gain } else { 0 }
    }

    if is_included { gained.get_or_insert((line.account(), done), 0) += gain }
  }
}
