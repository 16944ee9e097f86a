// The nights on which one title comes out.
import time { Date }
import ./nights { Weekdays }

// A title comes out on every night but those that are `missing`.
pub data Editions { missing: Set<Date> = Set() }

pub fn Editions.has(self, night: Date) -> Bool { not @missing.has(night) }

// Returns the latest of these weekdays that had an edition, up to and including `limit`. It's none
// if the calendar has no such night.
pub fn Editions.latest(self, weekdays: Weekdays, limit: Date) -> Date? {
  var night = try weekdays.latest(limit)
  while not @has(night) { night = try weekdays.latest(try night.plus_days(-1)) }
  night
}
