// Nights, and sets of them. A night is known by the date that's printed on its papers.
import time { Date }
import zone { LocalTime }

// The ends of the calendar.
pub const first_date = Date { year: 0, month: 1, day: 1 }
pub const last_date = Date { year: 9999, month: 12, day: 31 }

// From noon onward, the next papers are tomorrow's.
pub fn tonight_at(now: LocalTime) -> Date {
  if now.time.hour < 12 { return now.date }
  now.date.plus_days(1) else panic("the clock is before the last day of 9999")
}

// The first date of all has no night before it, and is returned as it is.
pub fn night_before(night: Date) -> Date { night.plus_days(-1) else night }

// Returns a text such as "Wed 6 Jan 2027".
pub fn long_name(night: Date) -> Text { zone.format("%a %-d %b %Y", night.start_of_day()) }

// Like `long_name`, but leaves out the year if it's tonight's.
pub fn short_name(night: Date, tonight: Date) -> Text {
  if night.year != tonight.year { return long_name(night) }
  zone.format("%a %-d %b", night.start_of_day())
}

pub fn weekday_name(night: Date) -> Text { zone.format("%A", night.start_of_day()) }

// Both ends are included, and an end that's missing is open.
pub data Span { first: Date? = none, last: Date? = none }

pub fn Span.begins_after(self, night: Date) -> Bool { @first is some(first) and night < first }
pub fn Span.ends_before(self, night: Date) -> Bool { @last is some(last) and last < night }

pub fn Span.has(self, night: Date) -> Bool {
  claim result == ((@first else night) <= night and night <= (@last else night))

  not @begins_after(night) and not @ends_before(night)
}

pub fn Span.overlaps(self, other: Span) -> Bool {
  claim every night: Date {
    if @has(night) and other.has(night) { result }
  }

  // A book isn't refused for two spans that share no night.
  claim if result
      and @first is some(one)
      and other.first is some(another)
      and @has(one)
      and other.has(another) {
    @has(max(one, another)) and other.has(max(one, another))
  }

  not @is_all_before(other) and not other.is_all_before(self)
}

fn Span.is_all_before(self, other: Span) -> Bool {
  other.first is some(first) and @ends_before(first)
}

// Returns whether the span has the night after this one. Every night is in a span with no end.
pub fn Span.goes_on_after(self, night: Date) -> Bool {
  if @last is some(last) and last <= night { return false }
  (@first else night).day_number() <= night.day_number() + 1
}

// Returns a text such as " from Mon 4 Jan", or nothing if both ends are open.
pub fn Span.suffix(self, tonight: Date) -> Text {
  from = if @first is some(first) { " from {short_name(first, tonight)}" } else { "" }
  through = if @last is some(last) { " through {short_name(last, tonight)}" } else { "" }
  from + through
}

// Monday comes first.
pub data Weekdays { is_included: [Bool; 7] }

// Returns 0 for a Monday, and so on. It counts the days from Monday 4 January 2027.
pub spec fn weekday_of(night: Date) -> Int {
  claim 0 <= result < 7

  (night.day_number() - Date { year: 2027, month: 1, day: 4 }.day_number()).floor_mod(7)
}

pub fn Weekdays.has(self, night: Date) -> Bool {
  claim result == @is_included[weekday_of(night)]

  @is_included[night.weekday() - 1]
}

// Returns whether a night is the latest of these weekdays, up to and including `limit`.
pub spec fn Weekdays.is_latest(self, night: Date, limit: Date) -> Bool {
  night <= limit and @is_included[weekday_of(night)] and every later: Date {
    if night < later <= limit { not @is_included[weekday_of(later)] }
  }
}

// Returns none if the calendar has no such night.
pub fn Weekdays.latest(self, limit: Date) -> Date? {
  claim every night: Date { (result == night) == @is_latest(night, limit) }
  claim every night: Date {
    if night <= limit and @is_included[weekday_of(night)] { result is not none }
  }

  for days_back in 0..7 {
    invariant every date: Date {
      if date <= limit and (weekday_of(limit) - weekday_of(date)).floor_mod(7) < days_back {
        not @is_included[weekday_of(date)]
      }
    }

    night = try limit.plus_days(-days_back)
    if @has(night) { return night }
  }

  none
}

const weekday_names = ["Mon", "Tue", "Wed", "Thu", "Fri", "Sat", "Sun"]

pub fn Weekdays.text(self) -> Text {
  var names = List<Str>()
  for day, name in weekday_names {
    if @is_included[day] { names.push(name) }
  }

  if names.size == 7 { "daily" } else { names.join(" ") }
}

fn find_weekday(name: Str) -> Size? {
  weekday_names.find_where(known => known.equals_no_case_ascii(name))
}

// Returns whether a text such as "wed", "mon-fri" or "fri-mon" includes a day.
spec fn range_has(range: Str, day: Int) -> Bool {
  (first_name, last_name) = range.cut('-')
  first = find_weekday(first_name) else return false
  last = find_weekday(last_name else first_name) else return false
  is_between(first, day, last)
}

spec fn is_between(first: Int, day: Int, last: Int) -> Bool {
  if first <= last { first <= day <= last } else { day >= first or day <= last }
}

// Reads "daily", or days and ranges such as "mon,wed-fri". A range may pass Sunday, as in
// "fri-mon".
pub fn Weekdays.parse(text: Str) -> Weekdays? {
  claim if result is some(weekdays) {
    every day in 0..7 {
      weekdays.is_included[day]
        == (text.equals_no_case_ascii("daily")
          or any range in text.split(',') { range_has(range, day) })
    }
  }

  if text.equals_no_case_ascii("daily") { return Weekdays { is_included: [true; 7] } }

  var is_included = [false; 7]
  for range in text.split(',') {
    invariant every day in 0..7 {
      (is_included[day] or any later in _rest.remaining() { range_has(later, day) })
        == any listed in text.split(',') { range_has(listed, day) }
    }

    (first_name, last_name) = range.cut('-')
    first = try find_weekday(first_name)
    last = try find_weekday(last_name else first_name)
    include_range(edit is_included, first, last)
  }

  Weekdays { is_included }
}

fn include_range(edit is_included: [Bool; 7], first: Size, last: Size) {
  require first < 7 and last < 7

  claim every day in 0..7 {
    is_included[day] == ((old is_included)[day] or is_between(first, day, last))
  }

  for step in 0..=(last - first).floor_mod(7) {
    invariant every day in 0..7 {
      is_included[day] == ((old is_included)[day] or (day - first).floor_mod(7) < step)
    }

    is_included[(first + step) % 7] = true
  }
}
