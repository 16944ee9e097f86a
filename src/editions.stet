// The nights on which one title comes out.
import time { Date }
import ./nights { Weekdays, weekday_of }

pub type Editions {
  // The nights with no edition. Each has the latest night on its weekday that had one, if the
  // calendar has any, so that a long break needn't be walked back through for each subscriber.
  missing: Map<Date, Date?>,
}

// A title comes out on every night but these.
pub fn Editions.new(without: [Date] = []) -> Editions {
  var missing = Map<Date, Date?>()
  for night in without.sorted() {
    missing[night] = if night.plus_days(-7) is some(before) {
      latest_on_weekday(missing, before)
    } else {
      none
    }
  }

  Editions { missing }
}

fn latest_on_weekday(missing: Map<Date, Date?>, limit: Date) -> Date? {
  if missing.get(limit) is some(earlier) { earlier } else { limit }
}

pub fn Editions.has(self, night: Date) -> Bool { not @missing.has(night) }

// Returns the latest of these weekdays that had an edition, up to and including `limit`. It's none
// if the calendar has no such night.
pub fn Editions.latest(self, weekdays: Weekdays, limit: Date) -> Date? {
  due = try weekdays.latest(limit)
  if @has(due) { return due }

  var latest: Date? = none
  for days_back in 0..7 {
    night = limit.plus_days(-days_back) else break
    if weekdays.has(night) and latest_on_weekday(@missing, night) is some(printed) {
      latest = max(latest else printed, printed)
    }
  }

  latest
}
