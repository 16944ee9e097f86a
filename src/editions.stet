// The nights on which one title comes out.
import time { Date }

// A title comes out on every night but those that are `missing`.
pub data Editions { missing: Set<Date> = Set() }

pub fn Editions.has(self, night: Date) -> Bool { not @missing.has(night) }
