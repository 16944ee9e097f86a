// The nights on which one title comes out.
import time { Date }
import ./nights { Weekdays, weekday_of }

pub type Editions {
  // The nights with no edition. Each has the latest night on its weekday that had one, if the
  // calendar has any, so that a long break needn't be walked back through for each subscriber.
  missing: Map<Date, Date?>,
}
  claim every night, earlier in @missing { is_latest_on_weekday(@missing, earlier, night) }

// Returns whether `printed` is the latest night on the weekday of `limit` that had an edition, up
// to and including that one, or is none and there's no such night.
spec fn is_latest_on_weekday(missing: Map<Date, Date?>, printed: Date?, limit: Date) -> Bool {
  (if printed is some(found) {
    found <= limit and weekday_of(found) == weekday_of(limit) and not missing.has(found)
  } else {
    true
  })
    and every night: Date {
      if night <= limit and weekday_of(night) == weekday_of(limit) and not missing.has(night) {
        printed is some(found) and night <= found
      }
    }
}

// A title comes out on every night but these.
pub fn Editions.new(without: [Date] = []) -> Editions {
  claim every night: Date { result.has(night) == not without.has(night) }

  var missing = Map<Date, Date?>()
  sorted = without.sorted()
  for done, night in sorted {
    invariant every date: Date { missing.has(date) == sorted[..done].has(date) }
    invariant every date, earlier in missing { is_latest_on_weekday(missing, earlier, date) }

    missing[night] = if night.plus_days(-7) is some(before) {
      latest_on_weekday(missing, before)
    } else {
      none
    }
  }

  Editions { missing }
}

fn latest_on_weekday(missing: Map<Date, Date?>, limit: Date) -> Date? {
  if missing.get(limit) is some(earlier) { earlier } else { limit }
}

pub fn Editions.has(self, night: Date) -> Bool { not @missing.has(night) }

// Returns whether a night is the latest of these weekdays that had an edition, up to and including
// `limit`.
pub spec fn Editions.is_latest(self, weekdays: Weekdays, night: Date, limit: Date) -> Bool {
  night <= limit and weekdays.is_included[weekday_of(night)] and @has(night) and every later: Date {
    if night < later <= limit {
      not (weekdays.is_included[weekday_of(later)] and @has(later))
    }
  }
}

// Returns the latest of these weekdays that had an edition, up to and including `limit`. It's none
// if the calendar has no such night.
pub fn Editions.latest(self, weekdays: Weekdays, limit: Date) -> Date? {
  claim every night: Date { (result == night) == @is_latest(weekdays, night, limit) }
  claim every night: Date {
    if night <= limit and weekdays.is_included[weekday_of(night)] and @has(night) {
      result is some(found) and night <= found
    }
  }

  due = try weekdays.latest(limit)
  if @has(due) { return due }

  var latest: Date? = none
  for days_back in 0..7 {
    invariant if latest is some(found) {
      found <= limit and weekdays.is_included[weekday_of(found)] and @has(found)
    }

    invariant every date: Date {
      if date <= limit
          and (weekday_of(limit) - weekday_of(date)).floor_mod(7) < days_back
          and weekdays.is_included[weekday_of(date)]
          and @has(date) {
        latest is some(found) and date <= found
      }
    }

    night = limit.plus_days(-days_back) else break
    if weekdays.has(night) and latest_on_weekday(@missing, night) is some(printed) {
      latest = max(latest else printed, printed)
    }
  }

  latest
}
