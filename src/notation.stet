// How the servers write dials and times.
import decimal { Unbounded }
import json { RawJson }
import time
import ./usage { Count, Kwh }

type Dial = Kwh where 0 <= it < 1_000_000_000
type Millionths = Decimal(6)

// A dial that has been through floating point may be sent as 1050.0000000000002. This returns the
// whole watt-hour that's within 0.000001 kWh of the number, which may be in quotes.
fn without_noise(sent: Str) -> Dial? {
  number = try json.Number.of(json.unquote(sent) else sent)
  nearest = try Dial.of(try Kwh.from_float(try number.float(), :half_even))

  // A float is good enough to find the watt-hour, but the distance takes every digit.
  exact = try Unbounded.read(number.source)
  middle = Millionths.units(nearest.units * 1000)
  (lowest, highest) = (Unbounded.of(middle - 0.000001), Unbounded.of(middle + 0.000001))
  if exact.compare(lowest) >= 0 and exact.compare(highest) <= 0 { nearest } else { none }
}

// Most dials are exact, and those are much quicker to read.
pub fn count(kwh: RawJson) -> Count? {
  sent = kwh.text()
  (try (json.try_decode<Dial>(sent) else without_noise(sent))).units
}

pub fn is_blank(kwh: RawJson?) -> Bool {
  sent = kwh else return true
  sent.text() == "null"
}

// A clock that was reset shows 1970, and an empty date may be sent as the year 1.
pub fn is_placeholder(at: Moment) -> Bool { at < Moment.epoch() + 24h * 365 }

// A Bikram Sambat month can have 32 days, so such a date may only be known by its year.
pub fn is_future(text: Str, now: Moment) -> Bool {
  if time.parse(text) is some(at) { return at > now }
  text.cut('-') is (digits, some(_))
    and digits.to_int() is some(year)
    and year > time.date(now).year
}
