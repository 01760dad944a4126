// Times, readings and ranges for the tests of single modules. All energy is in watt-hours.
import ../usage { Count, Energy, Fall, Gap, Period, Reading, Usage }

// Day 0 is the first of 1971, since an earlier time would be a placeholder.
pub fn day(number: Int) -> Moment { Moment.epoch() + 24h * (365 + number) }

pub fn days(first: Int, last: Int) -> Period { Period { start: day(first), end: day(last) } }

pub fn reading(number: Int, count: Count) -> Reading { Reading { at: day(number), count } }

// Takes a day and a count for each reading.
pub fn readings_on(counts: [(Int, Count)]) -> List<Reading> {
  counts.map(((number, count)) => reading(number, count))
}

pub fn between(least: Energy, most: Energy) -> Usage { Usage { least, most: :at_most(most) } }

pub fn at_least(least: Energy, gap: Gap = :not_read_after) -> Usage {
  Usage { least, most: :unknown(gap) }
}

// Takes a day and a count for each of the two readings.
pub fn fell(from: (Int, Count), to: (Int, Count)) -> Usage {
  at_least(0, :contradictory(Fall { from: reading(from.0, from.1), to: reading(to.0, to.1) }))
}
