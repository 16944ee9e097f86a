import time { Date }

// In January 2027, the 4th and the 11th are Mondays.
pub fn january(day: Int) -> Date { Date.of(2027, 1, day) else panic("January has 31 days") }
