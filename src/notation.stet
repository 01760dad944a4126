// How the servers write dials and times, in a reading or in a fitting.
import decimal { Unbounded }
import json { RawJson }
import time
import ./usage { Count, Kwh }

// ## Dials

type Dial = Kwh where 0 <= it < 1_000_000_000

// What a dial has to be, for the message that refuses one.
pub const dial_rule: LogLine = "from 0 to 999999999.999, with at most three decimal places"

type Millionths = Decimal(6)

// A dial that has been through floating point may be sent as 1050.0000000000002. This returns the
// whole watt-hour that's within 0.000001 kWh of the number, which may be in quotes.
fn without_noise(sent: Str) -> Dial? {
  number = try json.Number.of(json.unquote(sent) else sent)
  nearest = try Dial.of(try Kwh.from_float(try number.float(), :half_even))

  // A float is good enough to find the watt-hour, but the distance takes every digit.
  exact = try Unbounded.read(number.source)
  middle = Millionths.units(nearest.units * 1000)
  (lowest, highest) = (Unbounded.of(middle - 0.000001), Unbounded.of(middle + 0.000001))
  if exact.compare(lowest) >= 0 and exact.compare(highest) <= 0 { nearest } else { none }
}

// Most dials are exact, and those are much quicker to read.
pub fn count(kwh: RawJson) -> Count? {
  sent = kwh.text()
  (try (json.try_decode<Dial>(sent) else without_noise(sent))).units
}

pub fn is_blank(kwh: RawJson?) -> Bool {
  sent = kwh else return true
  sent.text() == "null"
}

// ## Times

// What a time that was sent turns out to be.
pub type SentTime = real(Moment) | future | placeholder | unreadable

// For the message that refuses an unreadable time.
pub const example_time: LogLine = "2026-10-01T07:00:00+05:45"

pub fn read_time(text: Str, now: Moment) -> SentTime {
  at = time.parse(text) else return if has_future_year(text, now) { :future } else { :unreadable }

  // A Bikram Sambat year that's sent as a Gregorian one would pass for a time after the period.
  if at > now { return :future }
  if is_placeholder(at) { :placeholder } else { :real(at) }
}

// A Bikram Sambat month can have 32 days, so such a date may only be known by its year.
pub fn has_future_year(text: Str, now: Moment) -> Bool {
  text.cut('-') is (digits, some(_))
    and digits.to_int() is some(year)
    and year > time.date(now).year
}

const start_of_1971 = time.Date { year: 1971, month: 1, day: 1 }.start_of_day()

// A clock that was reset shows 1970, and an empty date may be sent as the year 1.
pub fn is_placeholder(at: Moment) -> Bool { at < start_of_1971 }
