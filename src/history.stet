// The nights on which one household takes one title, by all of its lines together.
import time { Date }
import ./editions { Editions }
import ./nights { Weekdays, weekday_of }
import ./subscription { Order }

const first_date = Date { year: 0, month: 1, day: 1 }
const last_date = Date { year: 9999, month: 12, day: 31 }

// `ends` has, for each weekday, the latest end of the lines for it that have begun by `first`.
data Entry { first: Date, ends: [Date?; 7] }

// There's an entry for each line, in the order in which they begin, so that a household's lines
// needn't all be searched for each one of them.
pub type History { entries: List<Entry> }

fn History.new(lines: [Order]) -> History {
  var entries = List<Entry>(), ends: [Date?; 7] = [none; 7]
  for line in lines.sorted_by(line => line.span.first else first_date) {
    end = line.span.last else last_date
    for day, is_included in line.weekdays.is_included {
      if is_included { ends[day] = max(ends[day] else end, end) }
    }

    entries.push(Entry { first: line.span.first else first_date, ends })
  }

  History { entries }
}

// Returns the history for each pair of a mailbox and a title that has several lines. A line
// that stands alone has no other's habit to carry on.
fn by_household(lines: [Order]) -> Map<(Size, Size), Frozen<History>> {
  var histories = Map<(Size, Size), Frozen<History>>()
  for key, own in lines.group_by(line => (line.home, line.title)) {
    if own.size > 1 { histories[key] = Frozen.of(History.new(own)) }
  }

  histories
}

// Returns, for each line that carries on an earlier habit, its household's history.
pub fn carried_on(lines: [Order]) -> List<Frozen<History>?> {
  histories = by_household(lines)
  lines.map(line => {
    history = try histories.get((line.home, line.title))
    if history.is_carried_on_by(line) { history } else { none }
  })
}

// Returns the latest end of the lines for a weekday that have begun by a night. Monday is 0.
fn History.end_for(self, day: Size, night: Date) -> Date? {
  begun = @entries.partition_point(entry => entry.first <= night)
  if begun == 0 { none } else { @entries[begun - 1].ends[day] }
}

// Returns whether, on the night before a line began, the household took any of its weekdays.
fn History.is_carried_on_by(self, line: Order) -> Bool {
  eve = line.span.first?.plus_days(-1) else return false
  any day in 0..7 {
    line.weekdays.is_included[day] and @end_for(day, eve) is some(end) and eve <= end
  }
}

// Returns the latest night, up to and including `limit`, when a paper was due and had an edition.
pub fn History.latest_paper(self, editions: Editions, limit: Date) -> Date? {
  var latest: Date? = none
  for day in 0..7 {
    if @latest_paper_on(day, editions, limit) is some(night) {
      latest = max(latest else night, night)
    }
  }

  latest
}

fn History.latest_paper_on(self, day: Size, editions: Editions, limit: Date) -> Date? {
  var weekdays = Weekdays { is_included: [false; 7] }, bound = limit
  weekdays.is_included[day] = true
  loop {
    night = try editions.latest(weekdays, bound)
    bound = try @end_for(day, night)
    if night <= bound { return night }
  }
}
