// A run of whole days, in UTC.
import time { Date }

pub data Period { first: Date, last: Date } where first <= last

pub fn Period.start(self) -> Moment { @first.start_of_day() }

// The first moment after the period.
pub fn Period.end(self) -> Moment { @last.start_of_day() + 24h }

pub fn Period.day_count(self) -> Int { @last.day_number() - @first.day_number() + 1 }

pub fn Period.has(self, moment: Moment) -> Bool { @start() <= moment < @end() }

// Which day of the period `moment` falls on, counting from 0.
pub fn Period.day_of(self, moment: Moment) -> Int? {
  if @has(moment) { time.date(moment).day_number() - @first.day_number() } else { none }
}

test "a period runs from midnight to midnight" {
  first = Date { year: 2028, month: 2, day: 28 }
  period = Period { first, last: Date { year: 2028, month: 3, day: 1 } }
  days = [-1ms, 0s, 24h - 1ms, 24h, 72h - 1ms, 72h].map(
    passed => period.day_of(first.start_of_day() + passed)
  )
  expect days == [none, 0, 0, 1, 2, none] and period.day_count() == 3
}
