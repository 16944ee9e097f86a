// The nights on which one household takes one title, by all of its lines together.
import time { Date }
import ./editions { Editions }
import ./nights { Weekdays, first_date, last_date, weekday_of }
import ./subscription { Account, Order }

// `ends` has, for each weekday, the latest end of the lines for it that have begun by `first`.
data Entry { first: Date, ends: [Date?; 7] }

spec fn Entry.reaches(self, day: Int, night: Date) -> Bool {
  0 <= day < 7 and @ends[day] is some(end) and night <= end
}

// There's an entry for each line, in the order in which they begin, so that a household's lines
// needn't all be searched for each one of them.
pub type History { entries: List<Entry> }
  claim are_in_order(@entries)

spec fn are_in_order(entries: [Entry]) -> Bool {
  every i in 0..entries.size, j in i..entries.size {
    entries[i].first <= entries[j].first and every day in 0..7, night: Date {
      if entries[i].reaches(day, night) { entries[j].reaches(day, night) }
    }
  }
}

spec fn any_entry_takes(entries: [Entry], day: Int, night: Date) -> Bool {
  any entry in entries { entry.first <= night and entry.reaches(day, night) }
}

// Returns whether the household's weekly order on a night has a weekday. Monday is 0.
pub spec fn History.takes(self, day: Int, night: Date) -> Bool {
  any_entry_takes(@entries, day, night)
}

spec fn line_takes(line: Order, day: Int, night: Date) -> Bool {
  0 <= day < 7 and line.weekdays.is_included[day] and line.span.has(night)
}

// The same, by the book's lines.
pub spec fn is_taken(lines: [Order], account: Account, day: Int, night: Date) -> Bool {
  any line in lines { account.owns(line) and line_takes(line, day, night) }
}

pub spec fn History.is_of(self, lines: [Order], account: Account) -> Bool {
  every day in 0..7, night: Date { @takes(day, night) == is_taken(lines, account, day, night) }
}

// Returns whether, on the night before a line began, the household took any of its weekdays.
pub spec fn carries_on(line: Order, lines: [Order]) -> Bool {
  line.span.first?.plus_days(-1) is some(eve) and any day in 0..7 {
    line.weekdays.is_included[day] and is_taken(lines, line.account(), day, eve)
  }
}

// Returns whether this is the history of a line that carries on a habit, or is none for another.
pub spec fn is_history_if_carried_on(
  history: Frozen<History>?,
  line: Order,
  lines: [Order],
) -> Bool {
  if history is some(known) {
    carries_on(line, lines) and known.is_of(lines, line.account())
  } else {
    not carries_on(line, lines)
  }
}

fn History.new(lines: [Order]) -> History {
  claim every day in 0..7, night: Date {
    result.takes(day, night) == lines.any(line => line_takes(line, day, night))
  }

  var entries = List<Entry>(), ends: [Date?; 7] = [none; 7]
  sorted = lines.sorted_by(line => line.span.first else first_date)
  for done, line in sorted {
    invariant entries.size == done and are_in_order(entries)
    invariant every i, entry in entries { entry.first == (sorted[i].span.first else first_date) }
    invariant ends == if done == 0 { [none; 7] } else { entries[done - 1].ends }
    invariant every day in 0..7, night: Date {
      any_entry_takes(entries, day, night)
        == sorted[..done].any(earlier => line_takes(earlier, day, night))
    }

    ends = extended(ends, line)
    entries.push(Entry { first: line.span.first else first_date, ends })
  }

  History { entries }
}

fn extended(ends: [Date?; 7], line: Order) -> [Date?; 7] {
  claim every day in 0..7 {
    result[day]
      == if line.weekdays.is_included[day] {
        some(max(ends[day] else first_date, line.span.last else last_date))
      } else {
        ends[day]
      }
  }

  var later = ends
  for day, is_included in line.weekdays.is_included {
    if is_included {
      later[day] = max(ends[day] else first_date, line.span.last else last_date)
    }
  }

  later
}

// Returns the history of each account that has several lines. A line that stands alone has no
// other's habit to carry on.
fn by_account(lines: [Order]) -> Map<Account, Frozen<History>> {
  claim every account, history in result { history.is_of(lines, account) }
  claim every line in lines { result.has(line.account()) or not carries_on(line, lines) }

  var histories = Map<Account, Frozen<History>>()
  groups = lines.group_by(line => line.account())
  prove every line in lines {
    groups.get(line.account()) is some(own) and (own.size > 1 or not carries_on(line, lines))
  } by {
    needs_another(line, lines, groups[line.account()])
  }

  for account, own in groups {
    invariant every seen, group in groups {
      _rest.has(seen) or group.size <= 1 or histories.has(seen)
    }

    if own.size > 1 { histories[account] = Frozen.of(History.new(own)) }
  }

  histories
}

proof fn needs_another(line: Order, lines: [Order], own: [Order]) {
  require lines.has(line)
  require every other in lines {
    if line.account().owns(other) { own.has(other) }
  }

  claim own.size > 1 or not carries_on(line, lines)
}

// Returns, for each line that carries on an earlier habit, its household's history.
pub fn carried_on(lines: [Order]) -> List<Frozen<History>?> {
  claim result.size == lines.size
  claim every at, history in result { is_history_if_carried_on(history, lines[at], lines) }

  histories = by_account(lines)
  lines.map(line => {
    history = try histories.get(line.account())
    if history.is_carried_on_by(line) { history } else { none }
  })
}

// Returns the latest end of the lines for a weekday that have begun by a night.
fn History.end_for(self, day: Size, night: Date) -> Date? {
  proved require day < 7

  claim @takes(day, night) == (result is some(end) and night <= end)
  claim every earlier: Date {
    if earlier <= night and @takes(day, earlier) { result is some(end) and earlier <= end }
  }

  begun = @entries.partition_point(entry => entry.first <= night)
  if begun == 0 { none } else { @entries[begun - 1].ends[day] }
}

fn History.is_carried_on_by(self, line: Order) -> Bool {
  claim every lines: List<Order> {
    if @is_of(lines, line.account()) { result == carries_on(line, lines) }
  }

  eve = line.span.first?.plus_days(-1) else return false
  any day in 0..7 {
    line.weekdays.is_included[day] and @end_for(day, eve) is some(end) and eve <= end
  }
}

// Returns whether a paper was due on a night, and had an edition.
pub spec fn History.has_paper(self, editions: Editions, night: Date) -> Bool {
  @takes(weekday_of(night), night) and editions.has(night)
}

pub spec fn History.is_latest(self, editions: Editions, night: Date, limit: Date) -> Bool {
  night <= limit and @has_paper(editions, night) and every later: Date {
    if night < later <= limit { not @has_paper(editions, later) }
  }
}

// Returns the latest such night, up to and including `limit`.
pub fn History.latest_paper(self, editions: Editions, limit: Date) -> Date? {
  claim if result is some(night) { night <= limit and @has_paper(editions, night) }
  claim every night: Date {
    if night <= limit and @has_paper(editions, night) { result is some(found) and night <= found }
  }

  var latest: Date? = none
  for day in 0..7 {
    invariant every night: Date {
      if night <= limit and weekday_of(night) < day and @has_paper(editions, night) {
        latest is some(found) and night <= found
      }
    }

    if @latest_paper_on(day, editions, limit) is some(night) {
      latest = max(latest else night, night)
    }
  }

  latest
}

fn History.latest_paper_on(self, day: Size, editions: Editions, limit: Date) -> Date? {
  proved require day < 7

  claim if result is some(night) { night <= limit and @has_paper(editions, night) }
  claim every night: Date {
    if night <= limit and weekday_of(night) == day and @has_paper(editions, night) {
      result is some(found) and night <= found
    }
  }

  claim terminates

  var weekdays = Weekdays { is_included: [false; 7] }, bound = limit
  weekdays.is_included[day] = true
  loop {
    invariant every night: Date {
      if night <= limit and weekday_of(night) == day and @has_paper(editions, night) {
        night <= bound
      }
    }

    decreases bound.day_number() - first_date.day_number()

    night = try editions.latest(weekdays, bound)
    bound = try @end_for(day, night)
    if night <= bound { return night }
  }
}
