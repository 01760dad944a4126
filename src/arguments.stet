// Reads the period and the allowance as the user writes them.
import time
import ./losses { Allowance, Hundredths, Percent }
import ./nepal
import ./usage { Count, Kwh, Period }

pub table Problem | message: LogLine {
  bad_start       | "--from must be a date such as 2026-10-01, or a time such as 2026-10-01T07:00:00+05:45"
  bad_end         | "--to must be a date such as 2027-01-01, or a time such as 2027-01-01T07:00:00+05:45"
  empty_period    | "--from must be earlier than --to"
  future_end      | "--to is in the future (dates are Gregorian, not Bikram Sambat)"
  bad_allowance   | "--allowance must be a share from 0% to 100%, or an amount such as 50kWh"
}

pub fn period(from: Str, to: Str, now: Moment) -> Period {
  claim if succeeds { result.end <= now }

  start = moment(from) else fail Problem.bad_start
  end = moment(to) else fail Problem.bad_end
  if start >= end { fail Problem.empty_period }
  if end > now { fail Problem.future_end }
  Period { start, end }
}

// A date stands for the midnight that begins it in Nepal.
fn moment(text: Str) -> Moment? {
  date = time.Date.read(text) else return time.parse(text)
  nepal.start_of_day(date)
}

// The unit is required, since a bare 10 could mean either.
pub fn allowance(text: Str) -> Allowance {
  if text.strip_suffix("%") is some(number) {
    share = Hundredths.read(number) else fail Problem.bad_allowance
    return :share(Percent.of(share) else fail Problem.bad_allowance)
  }

  lower = text.lower_ascii()
  number = lower.strip_suffix("kwh") else fail Problem.bad_allowance
  amount = Kwh.read(number) else fail Problem.bad_allowance
  :fixed(Count.of(amount.units) else fail Problem.bad_allowance)
}
