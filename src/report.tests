import ./fittings { Fitting }
import ./meters { Stint }
import ./testing/printed { BeforeWalking, MeterRow, Range, SectionRow }
import ./usage { Count }

// A meter with one fitting, for all time.
fn meter_with(id: Str, used: Usage) -> Meter {
  fitting = Fitting { node: "node", from: none, until: none }
  Meter { id, stints: [Stint { id, fitting, usage: used }], usage: used }
}

fn meter(id: Str, least: Count, most: Count) -> Meter {
  meter_with(id, Usage { least, most: :at_most(most) })
}

fn fallen(id: Str) -> Meter {
  from = Reading { at: Moment.epoch(), count: 1_200_500 }
  to = Reading { at: Moment.epoch() + 1500ms, count: 0 }
  meter_with(id, Usage { least: 0, most: :unknown(:contradictory(usage.Fall { from, to })) })
}

fn finding(supply: Meter, household: Meter) -> Finding {
  account = losses.settle(supply.usage, [household.usage], :fixed(5000))
  Finding { supply, branches: [], households: [household], account }
}

fn report_of(findings: List<Finding>, skipped: Skipped = Skipped {}) -> Text {
  village = Village {
    generated: Usage { least: 0, most: :unknown(:never_read) },
    least_used: 1,
    most_used: none,
    loss: Loss { least: none, most: none },
  }

  period = Period { start: Moment.epoch(), end: Moment.epoch() + 24h }
  write(Audit { village, findings, skipped }, period, :fixed(5000), false)
}

test "amounts are exact" {
  expect [0, 1, 10_000, 1_234_500, -100_250].map(kwh) == ["0", "0.001", "10", "1,234.5", "-100.25"]
}

test "a range with an open end is never shown as a number" {
  expect range(0, none) == "unknown" and range(0, 0) == "0"
  expect loss_range(Loss { least: 2000, most: 3000 }) == "2 to 3"
  expect loss_range(Loss { least: 2000, most: none }) == "at least 2"
  expect loss_range(Loss { least: none, most: 3000 }) == "at most 3"
  expect loss_range(Loss { least: -1, most: 3000 }) == "at most 3"
  expect loss_range(Loss { least: -1, most: none }) == "unknown"
}

test "sections are grouped by verdict, with the largest certain loss first" {
  unread = fallen("e")
  text = report_of([
    finding(meter("fine", 9000, 9000), meter("a", 8000, 8000)),
    finding(meter("small", 9000, 90_000), meter("b", 1000, 2000)),
    finding(meter("odd", 9000, 9000), meter("c", 10_000, 11_000)),
    finding(meter("large", 20_000, 20_000), meter("d", 1000, 2000)),
    finding(meter("open", 9000, 9000), unread),
  ])
  expect text == """
    From 1970-01-01T05:45:00+05:45 to 1970-01-02T05:45:00+05:45
    The allowance is 5 kWh for each section. Amounts are in kWh.

    Generated           unknown
    Used by households  at least 0.001
    Lost                unknown

    Worth inspecting: the smallest possible loss is over the allowance
      Section  Lost      Allowance  Households  Runs to
      large    18 to 19  5          1           the end of the line
      small    7 to 89   5          1           the end of the line

    More drawn than supplied: check the meters and the wiring tree
      Section  Lost        Allowance  Households  Runs to
      odd      at most -1  5          1           the end of the line

    Can't tell: the readings leave it open
      Section  Lost       Allowance  Households  Runs to
      open     at most 9  5          1           the end of the line

    Within the allowance
      Section  Lost  Allowance  Households  Runs to
      fine     1     5          1           the end of the line

    Meters to read or check
      Section  Meter        Used     Problem
      open     household e  unknown  readings go backward or disagree
      household e read 1,200.5 at 1970-01-01T05:45:00+05:45, and 0 at 1970-01-01T05:45:01.5+05:45

    """
}

test "a report with nothing flagged says so" {
  text = report_of([finding(meter("fine", 9000, 9000), meter("a", 8000, 8000))])
  expect text.contains("No section is certain") and not text.contains("Worth inspecting")
}

test "a name can't forge a line or drive the terminal" {
  text = report_of([finding(meter("पूर्व\n\u{1b}[2J", 9000, 9000), meter("a", 0, 0))])
  expect text.contains("पूर्व\u{fffd}\u{fffd}[2J")
}

test "a name among the dials to check can't forge a line or drive the terminal" {
  text = report_of([finding(meter("a\n\u{1b}", 9000, 9000), meter("b\r\u{202e}\u{200e}", 0, 0))])
  expect text.lines().has(
    "  Before walking a\u{fffd}\u{fffd}, check these dials, which didn't move: household b\u{fffd}\u{fffd}"
  )
}

test "the name of a meter that went backward can't forge a line or drive the terminal" {
  text = report_of([finding(fallen("a\n\u{1b}"), meter("b", 1, 1))])
  expect text.lines().last()?.starts_with("  a\u{fffd}\u{fffd} read 1,200.5 at ") == true
}

test "a skipped meter's name can't forge a line or drive the terminal" {
  text = report_of([], Skipped { branches: Set.of(["a\n\u{1b}"]) })
  expect text.lines()[2..4] == ["Skipped: a\u{fffd}\u{fffd}", ""]
}

test "the dials to check follow the table's order, with branch meters first" {
  (still, moved) = (meter("z", 0, 0), meter("m", 1000, 1000))
  large = Finding {
    ..finding(meter("large", 20_000, 20_000), moved),
    branches: [meter("y", 0, 0), meter("x", 0, 1), meter("w", 0, 0)],
    households: [meter("b", 0, 0), moved, meter("a", 0, 0)],
  }

  text = report_of([
    finding(meter("small", 9000, 9000), still),
    finding(meter("plain", 15_000, 15_000), moved),
    finding(meter("open", 0, 9000), still),
    large,
  ])
  expect text.contains("""
    Worth inspecting: the smallest possible loss is over the allowance
      Section  Lost  Allowance  Households  Runs to
      large    19    5          3           y, x, w
      plain    14    5          1           the end of the line
      small    9     5          1           the end of the line
      Before walking large, check these dials, which didn't move: y, w, household b, household a
      Before walking small, check these dials, which didn't move: household z

    Can't tell
    """)
  expect text.count("Before walking") == 2
}

test "each section's slow meters follow its dials, in the order that it runs to them" {
  (y, x, w) = (meter("y", 1, 1), meter("x", 0, 0), meter("w\n", 1, 1))
  (v, u) = (meter("v", 1, 1), meter("u", 1, 1))
  drawn = meter("h", 1000, 1000)
  text = report_of(
    [
      Finding { ..finding(meter("small", 9000, 9000), drawn), branches: [v] },
      Finding { ..finding(meter("large", 20_000, 20_000), drawn), branches: [y, x, w] },
      Finding { ..finding(meter("fine", 1000, 1000), drawn), branches: [u] },
    ] + [u, v, w, x, y].map(slow => finding(slow, drawn))
  )
  slow = "check these meters, which counted less than was drawn below them:"
  expect text.lines().filter(line => line.contains("Before walking")) == [
    "  Before walking large, check these dials, which didn't move: x",
    "  Before walking large, {slow} y, w\u{fffd}",
    "  Before walking small, {slow} v",
  ]
}

// ## Any findings, read back from the text

// Amounts go up to 65 kWh or to nearly a billion, so that they sometimes tie and sometimes are
// long. Many ranges start at 0, and some of those end there too.
data Sample { least: u16, spread: u8, is_large: Bool, gap: Gap?, is_read: Bool, use: Use }
type Use = certain | possible | nothing
data SampleSection { supply: Sample, branches: Samples, households: Samples }
type Samples = List<Sample> where it.size <= 3
type SampleSections = List<SampleSection> where 1 <= it.size <= 8

fn sample_meter(id: Str, sample: Sample) -> Meter {
  scale = if sample.is_large { 15_000_001 } else { 1 }
  least = if sample.use == :certain { Int(sample.least) * scale } else { 0 }
  if not sample.is_read and sample.gap is some(gap) {
    return meter_with(id, Usage { least, most: :unknown(gap) })
  }

  meter(id, least, if sample.use == :nothing { 0 } else { least + Int(sample.spread) * scale })
}

fn sample_finding(id: Str, section: SampleSection, allowance: Allowance) -> Finding {
  supply = sample_meter(id, section.supply)
  branches =
    List.filled_by(section.branches.size, at => sample_meter("{id}-b{at}", section.branches[at]))
  households = List.filled_by(
    section.households.size,
    at => sample_meter("{id}-h{at}", section.households[at]),
  )
  drawn = (branches + households).map(each => each.usage)
  Finding { supply, branches, households, account: losses.settle(supply.usage, drawn, allowance) }
}

fn expected_section(found: Finding) -> SectionRow {
  SectionRow {
    id: found.supply.id,
    verdict: found.account.verdict,
    lost: printed.loss(found.account.loss.least, found.account.loss.most),
    allowed: found.account.allowed,
    households: found.households.size,
    runs_to: found.branches.map(branch => branch.id),
  }
}

fn expected_use(used: Usage) -> Range {
  printed.used(used.least, if used.most is :at_most(most) { most } else { none })
}

fn expected_meter(section: Str, name: Str, used: Usage) -> MeterRow? {
  words: Text? = match used.most {
    :at_most(0) => "dial didn't move"
    :at_most(_) => none
    :unknown(:never_read) => "no readings"
    :unknown(:not_read_before) => "no reading at or before the start"
    :unknown(:not_read_after) => "no reading at or after the end"
    :unknown(:only_read_during) => "read only during the period"
    :unknown(:contradictory(_)) => "readings go backward or disagree"
    :unknown(:not_read_at_change) => "not read when fitted or removed"
    :unknown(:meter_out) => "no meter for part of the period"
    :unknown(:skipped) => return none
  }

  MeterRow { section, name, used: expected_use(used), problem: words }
}

fn expected_meters(found: Finding) -> List<MeterRow> {
  id = found.supply.id
  rows = [expected_meter(id, "its own meter", found.supply.usage)]
    + found.households.map(home => expected_meter(id, "household {home.id}", home.usage))
  rows.filter_map(row => row)
}

fn expected_before_walking(found: Finding) -> BeforeWalking? {
  var names = List<Text>()
  for at, drawn in found.branches + found.households {
    if expected_use(drawn.usage) != (Range { least: 0, most: 0 }) { continue }
    names.push(if at < found.branches.size { drawn.id } else { "household {drawn.id}" })
  }

  if found.account.verdict != :inspect or names.is_empty() { return none }
  BeforeWalking { section: found.supply.id, names }
}

test "every section is printed once, under its own verdict, with its own range" (
  samples: SampleSections,
  allowance: Allowance,
  lists_all_meters: Bool,
) {
  findings = List.filled_by(samples.size, at => sample_finding("s{at}", samples[at], allowance))
  generated = findings[0].supply.usage
  used = findings.flat_map(found => found.households.map(home => home.usage))
  village = Village {
    generated,
    least_used: losses.least_used(used),
    most_used: losses.most_used(used),
    loss: losses.subtract(generated, used),
  }

  period = Period { start: Moment.epoch(), end: Moment.epoch() + 24h }
  audited = Audit { village, findings, skipped: Skipped {} }
  report = printed.parse(write(audited, period, allowance, lists_all_meters))

  expect report.sections
    == findings.map(expected_section).sorted_by(row => (Int(row.verdict), -(row.lost.least else 0)))
  lines = findings.filter_map(expected_before_walking)
  expect report.before_walking
    == report.sections.flat_map(row => lines.filter(line => line.section == row.id))
  expect report.says_none_is_flagged == report.sections.all(row => row.verdict != :inspect)
  expect report.meters == findings.flat_map(expected_meters)
    .filter(row => lists_all_meters or (row.used.most else 0) == 0)
  expect report.falls.size
    == report.meters.count(row => row.problem == "readings go backward or disagree")
  expect report.totals == [
    ("Generated", expected_use(generated)),
    ("Used by households", printed.used(village.least_used, village.most_used)),
    ("Lost", printed.loss(village.loss.least, village.loss.most)),
  ]
}
