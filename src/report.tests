import ./usage { Count }

fn meter(id: Str, least: Count, most: Count) -> Meter {
  Meter { id, usage: Usage { least, most: :at_most(most) } }
}

fn finding(supply: Meter, household: Meter) -> Finding {
  account = losses.settle(supply.usage, [household.usage], :fixed(5000))
  Finding { supply, branches: [], households: [household], account }
}

fn report_of(findings: List<Finding>) -> Text {
  village = Village {
    generated: Usage { least: 0, most: :unknown(:never_read) },
    least_used: 1,
    most_used: none,
    loss: Loss { least: none, most: none },
  }

  period = Period { start: Moment.epoch(), end: Moment.epoch() + 24h }
  write(Audit { village, findings }, period, :fixed(5000), false)
}

test "amounts are exact" {
  expect [0, 1, 10_000, 1_234_500, -100_250].map(kwh) == ["0", "0.001", "10", "1,234.5", "-100.25"]
}

test "a range with an open end is never shown as a number" {
  expect range(0, none) == "unknown" and range(0, 0) == "0"
  expect loss_range(Loss { least: 2000, most: 3000 }) == "2 to 3"
  expect loss_range(Loss { least: 2000, most: none }) == "at least 2"
  expect loss_range(Loss { least: none, most: 3000 }) == "at most 3"
  expect loss_range(Loss { least: -1, most: 3000 }) == "at most 3"
  expect loss_range(Loss { least: -1, most: none }) == "unknown"
}

test "sections are grouped by verdict, with the largest certain loss first" {
  unread = Meter { id: "e", usage: Usage { least: 0, most: :unknown(:contradictory) } }
  text = report_of([
    finding(meter("fine", 9000, 9000), meter("a", 8000, 8000)),
    finding(meter("small", 9000, 90_000), meter("b", 1000, 2000)),
    finding(meter("odd", 9000, 9000), meter("c", 10_000, 11_000)),
    finding(meter("large", 20_000, 20_000), meter("d", 1000, 2000)),
    finding(meter("open", 9000, 9000), unread),
  ])
  expect text == """
    From 1970-01-01T05:45:00+05:45 to 1970-01-02T05:45:00+05:45
    The allowance is 5 kWh for each section. Amounts are in kWh.

    Generated           unknown
    Used by households  at least 0.001
    Lost                unknown

    Worth inspecting: the smallest possible loss is over the allowance
      Section  Lost      Allowance  Households  Runs to
      large    18 to 19  5          1           the end of the line
      small    7 to 89   5          1           the end of the line

    More drawn than supplied: check the meters and the wiring tree
      Section  Lost        Allowance  Households  Runs to
      odd      at most -1  5          1           the end of the line

    Can't tell: the readings leave it open
      Section  Lost       Allowance  Households  Runs to
      open     at most 9  5          1           the end of the line

    Within the allowance
      Section  Lost  Allowance  Households  Runs to
      fine     1     5          1           the end of the line

    Meters to read or check
      Section  Meter        Used     Problem
      open     household e  unknown  readings go backward or disagree

    """
}

test "it says so when nothing is flagged" {
  text = report_of([finding(meter("fine", 9000, 9000), meter("a", 8000, 8000))])
  expect text.contains("No section is certain") and not text.contains("Worth inspecting")
}

test "a name can't forge a line or drive the terminal" {
  text = report_of([finding(meter("पूर्व\n\u{1b}[2J", 9000, 9000), meter("a", 0, 0))])
  expect text.contains("पूर्व\u{fffd}\u{fffd}[2J")
}
