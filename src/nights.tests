import ./helpers { january }

// Returns the dates that the weekdays have in the week from Monday the 4th.
fn dates_of(text: Str) -> List<Int>? {
  weekdays = try Weekdays.parse(text)
  [4, 5, 6, 7, 8, 9, 10].filter(day => weekdays.has(january(day)))
}

test "weekdays are listed singly or in ranges" {
  expect dates_of("daily") == [4, 5, 6, 7, 8, 9, 10]
  expect dates_of("Sun") == [10]
  expect dates_of("mon,wed-fri") == [4, 6, 7, 8]
  expect dates_of("sat-mon") == [4, 9, 10]
  expect dates_of("tue-tue") == [5]
}

test "a range has the days that are met on the way from its first to its last" {
  names = ["mon", "tue", "wed", "thu", "fri", "sat", "sun"]
  (first, last) = (each(0..7), each(0..7))
  var met: List<Int> = [4 + first], day = first
  while day != last {
    day = (day + 1) % 7
    met.push(4 + day)
  }

  expect dates_of("{names[first]}-{names[last]}") == met.sorted()
}

test "weekdays that are misspelled are refused" {
  expect dates_of(each("", "mon,", "mon-", "monday", "mon-tue-wed")) is none
}

test "a span includes both of its ends" {
  span = Span { first: january(5), last: january(6) }
  expect [4, 5, 6, 7].filter(day => span.has(january(day))) == [5, 6]
  expect Span {}.has(january(1))
}

test "tonight keeps its date across midnight" {
  (day, hour): (Int, time.Hour) = each((5, 12), (5, 23), (6, 0), (6, 11))
  clock = time.TimeOfDay { hour, minute: 0, second: 0, ms: 0 }
  expect tonight_at(LocalTime { date: january(day), time: clock }) == january(6)
}
