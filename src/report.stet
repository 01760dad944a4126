// Words an audit for the people who will walk the lines. Amounts are printed to the watt-hour, so
// no rounding can narrow a range or hide why a section was flagged.
import unicode
import ./audit { Audit, Finding, Village }
import ./losses { Allowance, Loss, Verdict }
import ./meters { Meter, household_name }
import ./nepal
import ./skips { Skipped }
import ./usage { Gap, Kwh, Period, Reading, Usage }

// Unless `lists_all_meters` is set, it lists only the meters that need attention.
pub fn write(found: Audit, period: Period, allowance: Allowance, lists_all_meters: Bool) -> Text {
  var blocks: List<Text> = [
    heading(period, allowance) + skipped_line(found.skipped),
    totals(found.village),
  ]
  if not found.findings.any(finding => finding.account.verdict == :inspect) {
    blocks.push("No section is certain to have lost more than the allowance.\n")
  }

  for verdict in Verdict.all {
    findings = found.findings.filter(finding => finding.account.verdict == verdict)
    if findings.is_empty() { continue }

    // The largest certain loss comes first. Sections with none stay in the order of the tree.
    in_order = findings.sorted_by(finding => -(certain_loss(finding.account.loss) else 0))
    advice = if verdict == :inspect { before_walking_lines(in_order, found.findings) } else { "" }
    blocks.push("{title(verdict)}\n{section_table(in_order)}{advice}")
  }

  rows = found.findings.flat_map(finding => meter_rows(finding, lists_all_meters))
  if not rows.is_empty() {
    caption = if lists_all_meters { "All meters" } else { "Meters to read or check" }
    blocks.push("{caption}\n{meter_table(rows)}")
  }

  blocks.join("\n")
}

// ## The heading and the totals

fn heading(period: Period, allowance: Allowance) -> Text {
  allowed = match allowance {
    :share(percent) => "{percent.text().without_trailing_zeros()}% of what a section was supplied"
    :fixed(amount) => "{kwh(amount)} kWh for each section"
  }

  "From {nepal.format(period.start)} to {nepal.format(period.end)}\n"
    + "The allowance is {allowed}. Amounts are in kWh.\n"
}

fn skipped_line(skipped: Skipped) -> Text {
  names = skipped.names()
  if names.is_empty() { return "" }

  // A table makes the ids safe to print, just as in the rows.
  unicode.format_table([["Skipped: {names.join(", ")}"]], [])
}

fn totals(village: Village) -> Text {
  rows: List<List<Text>> = [
    ["Generated", usage_range(village.generated)],
    ["Used by households", range(village.least_used, village.most_used)],
    ["Lost", loss_range(village.loss)],
  ]
  unicode.format_table(rows, [])
}

// ## The sections

table title(verdict: Verdict) -> Str {
  :inspect          => "Worth inspecting: the smallest possible loss is over the allowance"
  :impossible       => "More drawn than supplied: check the meters and the wiring tree"
  :unclear          => "Can't tell: the readings leave it open"
  :within_allowance => "Within the allowance"
}

fn section_table(findings: [Finding]) -> Text {
  rows = findings.map(section_row)
  tabulate(["Section", "Lost", "Allowance", "Households", "Runs to"], rows)
}

fn section_row(finding: Finding) -> List<Text> {
  ends = finding.branches.map(meter => meter.id)
  [
    finding.supply.id,
    loss_range(finding.account.loss),
    kwh(finding.account.allowed),
    finding.households.size.with_commas(),
    if ends.is_empty() { "the end of the line" } else { ends.join(", ") },
  ]
}

// ## What to check before walking

// What a stuck or slow meter didn't count looks like a loss in the section that it's subtracted
// from.
fn before_walking_lines(flagged: [Finding], findings: [Finding]) -> Text {
  overdrawn = overdrawn_sections(findings)
  flagged
    .map(finding => {
      (id, still, slow) = (finding.supply.id, still_dials(finding), slow_meters(finding, overdrawn))
      before_walking_line(id, "dials, which didn't move", still)
        + before_walking_line(id, "meters, which counted less than was drawn below them", slow)
    })
    .join("")
}

fn before_walking_line(section: Str, suspects: Str, names: [Text]) -> Text {
  if names.is_empty() { return "" }
  line_under_table("Before walking {section}, check these {suspects}: {names.join(", ")}")
}

fn still_dials(finding: Finding) -> List<Text> {
  // **Each one that's subtracted is named.**
  claim every meter in finding.branches {
    if stood_still(meter) { result.has(meter.id) }
  }

  claim every meter in finding.households {
    if stood_still(meter) { result.has("household {meter.id}") }
  }

  // **No other is.**
  claim result.size
    == finding.branches.count(meter => stood_still(meter))
      + finding.households.count(meter => stood_still(meter))
  claim every name in result {
    (any meter in finding.branches { stood_still(meter) and name == meter.id })
      or (any meter in finding.households { stood_still(meter) and name == "household {meter.id}" })
  }

  branches = finding.branches.filter(meter => meter.is_still())
  households = finding.households.filter(meter => meter.is_still())
  branches.map(meter => meter.id) + households.map(meter => household_name(meter.id))
}

spec fn stood_still(meter: Meter) -> Bool {
  meter.usage.most is :at_most(_)
    and any stint in meter.stints { stint.usage.least == 0 and stint.usage.most is :at_most(0) }
}

fn overdrawn_sections(findings: [Finding]) -> Set<Text> {
  claim every id: Text {
    result.has(id) == any finding in findings {
      finding.supply.id == id and finding.account.verdict == :impossible
    }
  }

  overdrawn = findings.filter(finding => finding.account.verdict == :impossible)
  Set.of(overdrawn.map(finding => finding.supply.id))
}

fn slow_meters(finding: Finding, overdrawn: Set<Text>) -> List<Text> {
  // **Each one that's subtracted is named,** here or among the dials that didn't move.
  claim every meter in finding.branches {
    if overdrawn.has(meter.id) { result.has(meter.id) or stood_still(meter) }
  }

  // **No other is.**
  claim every id in result {
    overdrawn.has(id)
      and any meter in finding.branches { meter.id == id and not stood_still(meter) }
  }

  finding.branches
    .filter(meter => overdrawn.has(meter.id) and not meter.is_still())
    .map(meter => meter.id)
}

// ## The meters

// What a meter is to the section that it's listed in.
type Role = supply | household

// A row of the table of meters. The lines under the table are written from these too.
data MeterRow { section: Text, role: Role, id: Text, usage: Usage, problem: Text? }

// A branch meter is listed once, in the section that it supplies.
fn meter_rows(finding: Finding, lists_all_meters: Bool) -> List<MeterRow> {
  section = finding.supply.id
  rows = [meter_row(section, :supply, finding.supply, lists_all_meters)]
    + finding.households.map(meter => meter_row(section, :household, meter, lists_all_meters))
  rows.filter_map(row => row)
}

fn meter_row(section: Str, role: Role, meter: Meter, lists_all_meters: Bool) -> MeterRow? {
  problem: Text? = match meter.usage.most {
    :unknown(gap) => gap_problem(gap) else return none
    :at_most(_) if meter.is_still() => "dial didn't move"
    :at_most(_) if lists_all_meters => none
    :at_most(_) => return none
  }

  MeterRow { section, role, id: meter.id, usage: meter.usage, problem }
}

// A skipped meter has no row, since the user already knows that it's faulty.
table gap_problem(gap: Gap) -> Str? {
  :never_read         => "no readings"
  :not_read_before    => "no reading at or before the start"
  :not_read_after     => "no reading at or after the end"
  :only_read_during   => "read only during the period"
  :contradictory(_)   => "readings go backward or disagree"
  :not_read_at_change => "not read when fitted or removed"
  :meter_out          => "no meter for part of the period"
  :skipped            => none
}

fn meter_table(rows: [MeterRow]) -> Text {
  tabulate(["Section", "Meter", "Used", "Problem"], rows.map(row => row.cells()))
    + rows.filter_map(row => row.fall_line()).join("")
}

fn MeterRow.name(self) -> Text {
  match @role {
    :supply => @id
    :household => household_name(@id)
  }
}

// A supply has its section's name, which is already in the first cell.
fn MeterRow.cells(self) -> List<Text> {
  name = if @role == :supply { "its own meter" } else { @name() }
  var cells: List<Text> = [@section, name, usage_range(@usage)]
  if @problem is some(words) { cells.push(words) }
  cells
}

fn MeterRow.fall_line(self) -> Text? {
  :unknown(:contradictory(fall)) = @usage.most else return none
  line_under_table("{@name()} read {dial_and_time(fall.from)}, and {dial_and_time(fall.to)}")
}

fn dial_and_time(reading: Reading) -> Text { "{kwh(reading.count)} at {nepal.format(reading.at)}" }

// ## Tables and amounts

fn tabulate(header: List<Text>, rows: List<List<Text>>) -> Text {
  unicode.format_table([header] + rows, []).lines().map(line => "  {line}\n").join("")
}

// As a table of one cell, it's indented and its ids are made safe to print, just as in the rows.
fn line_under_table(text: Str) -> Text { tabulate([text], []) }

fn certain_loss(loss: Loss) -> Int? {
  if loss.least is some(least) and least >= 0 { least } else { none }
}

// A smallest loss that's below zero would only puzzle a reader, so that end is left open.
fn loss_range(loss: Loss) -> Text {
  if certain_loss(loss) is some(least) { return range(least, loss.most) }
  if loss.most is some(most) { "at most {kwh(most)}" } else { "unknown" }
}

fn usage_range(used: Usage) -> Text {
  range(used.least, if used.most is :at_most(most) { most } else { none })
}

fn range(least: Int, most: Int?) -> Text {
  limit = most else return if least == 0 { "unknown" } else { "at least {kwh(least)}" }
  if least == limit { kwh(least) } else { "{kwh(least)} to {kwh(limit)}" }
}

fn kwh(watt_hours: Int) -> Text {
  Kwh.units(watt_hours).text().without_trailing_zeros().with_commas()
}
