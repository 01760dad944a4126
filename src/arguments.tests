fn utc(text: Str) -> Moment { time.parse(text + ":00Z") else panic("that's a time") }

fn period_of(from: Str, to: Str) -> Period { period(from, to, utc("2027-01-07T12:00")) }

test "a date is midnight in Nepal, and a time has its own offset" {
  expect period_of("2026-10-01", "2027-01-01T07:00:00+05:45")
    == Period { start: utc("2026-09-30T18:15"), end: utc("2027-01-01T01:15") }
}

test "a period has to have some length, and be over" {
  expect period_of("2026-02-30", "2027-01-01") fails Problem.bad_start
  expect period_of("2026-10-01", "2027-01-01T07:00:00") fails Problem.bad_end
  expect period_of("2026-10-01", each("2026-10-01", "2026-09-01")) fails Problem.empty_period
  expect period_of("2083-06-01", "2083-09-01") fails Problem.future_end
  expect period_of("2026-10-01", "2027-01-07T12:00:01Z") fails Problem.future_end
  expect period_of("2026-10-01", "2027-01-07T12:00:00Z").end == utc("2027-01-07T12:00")
}

test "an allowance is a share or an amount" {
  expect allowance("7.5%") == :share(7.5) and allowance("100%") == :share(100)
  expect allowance("50kWh") == :fixed(50_000) and allowance("0.001kwh") == :fixed(1)
  expect allowance(
    each("10", "", "%", "-1%", "100.01%", "-1kWh", "1000000000kWh", "tenkWh")
  ) fails Problem.bad_allowance
}
