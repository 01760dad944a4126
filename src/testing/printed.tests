// Reads a report back from its text, as a person would, and with none of the code that wrote it.
import ../losses { Verdict }

// In watt-hours. An end that the text leaves open is none.
pub data Range { least: Int?, most: Int? }

pub data SectionRow {
  id: Text,
  verdict: Verdict,
  lost: Range,
  allowed: Int,
  households: Int,
  runs_to: List<Text>,
}

pub data MeterRow { section: Text, name: Text, used: Range, problem: Text? }

// A line that says which meters to check before walking a section.
pub data BeforeWalking { section: Text, doubt: Doubt = :still, names: List<Text> }

pub table Doubt | words: Str {
  still         | "dials, which didn't move"
  slow          | "meters, which counted less than was drawn below them"
}

pub data Report {
  skipped: List<Text> = [],
  totals: List<(Text, Range)> = [],
  says_none_is_flagged: Bool = false,
  sections: List<SectionRow> = [],
  before_walking: List<BeforeWalking> = [],
  meters: List<MeterRow> = [],
  falls: List<Text> = [],  // the lines under the table of meters
}

// A loss reads as a use does, except that a smallest loss that's below zero isn't shown.
pub fn loss(least: Int?, most: Int?) -> Range {
  if least is some(lost) and lost >= 0 { used(lost, most) } else { Range { least: none, most } }
}

// How a use should read. "At least 0" is just unknown.
pub fn used(least: Int, most: Int?) -> Range {
  Range { least: if least == 0 and most is none { none } else { least }, most }
}

pub fn parse(text: Str) -> Report {
  var report = Report {}
  if text.lines()[2].strip_prefix("Skipped: ") is some(names) {
    report.skipped = names.split_text(", ").map(name => "{name}")
  }

  for block in text.split_text("\n\n").list()[1..] {
    rows = block.lines().map(cells)
    match rows[0][0].cut(':').0 {
      "Generated" => report.totals.append(rows.map(row => (row[0], parse_range(row[1]))))
      "No section is certain to have lost more than the allowance." =>
        report.says_none_is_flagged = true
      "All meters" | "Meters to read or check" => {
        end = rows[2..].find_where(row => row.size == 1).map(at => at + 2) else rows.size
        report.meters.append(rows[2..end].map(parse_meter))
        report.falls.append(block.lines()[end..].map(line => "{line}"))
      }
      "Worth inspecting" => {
        end = rows.find_where(row => row[0].starts_with("Before walking ")) else rows.size
        report.sections.append(rows[2..end].map(row => parse_section(row, "Worth inspecting")))
        report.before_walking.append(block.lines()[end..].map(parse_before_walking))
      }
      title => report.sections.append(rows[2..].map(row => parse_section(row, title)))
    }
  }

  report
}

// The titles and rows of a report's findings, with one line for each and no padding. It leaves out
// the tables' headers, and says nothing of a section that runs to the end of the line.
pub fn outline(findings: Str) -> List<Text> {
  findings.lines().filter_map(line => {
    if line.is_empty() or line.starts_with("  Section  ") or line.starts_with("No section") {
      return none
    }

    if not line.starts_with("  ") { return "{line.cut(':').0}" }
    "{cells(line).join(" | ").trim_suffix(" | the end of the line")}"
  })
}

fn cells(line: Str) -> List<Text> {
  line.split_text("  ").filter(cell => not cell.is_blank()).map(cell => "{cell.trim()}")
}

fn parse_section(row: [Text], title: Str) -> SectionRow {
  [id, lost, allowed, households, ends] = row else panic("a section has five cells")
  verdict: Verdict = match title {
    "Worth inspecting" => :inspect
    "More drawn than supplied" => :impossible
    "Can't tell" => :unclear
    "Within the allowance" => :within_allowance
    else => panic("that's no verdict")
  }

  SectionRow {
    id,
    verdict,
    lost: parse_range(lost),
    allowed: watt_hours(allowed),
    households: whole_number(households),
    runs_to: if ends == "the end of the line" {
      []
    } else {
      ends.split_text(", ").map(end => "{end}")
    },
  }
}

fn parse_before_walking(line: Str) -> BeforeWalking {
  rest = line.strip_prefix("  Before walking ") else panic("only such lines follow the first")
  for doubt in Doubt.all {
    (section, some(names)) = rest.cut_text(", check these {doubt.words}: ") else continue
    return BeforeWalking { section, doubt, names: names.split_text(", ").map(name => "{name}") }
  }

  panic("that's no reason to check a meter")
}

fn parse_meter(row: List<Text>) -> MeterRow {
  MeterRow { section: row[0], name: row[1], used: parse_range(row[2]), problem: row.get(3) }
}

fn parse_range(text: Str) -> Range {
  match text.words().list() {
    ["unknown"] => Range { least: none, most: none }
    ["at", "least", least] => Range { least: watt_hours(least), most: none }
    ["at", "most", most] => Range { least: none, most: watt_hours(most) }
    [least, "to", most] => Range { least: watt_hours(least), most: watt_hours(most) }
    [exact] => Range { least: watt_hours(exact), most: watt_hours(exact) }
    else => panic("that's no range")
  }
}

fn watt_hours(kwh: Str) -> Int {
  (whole, fraction) = kwh.cut('.')
  whole_number("{whole}{(fraction else "").pad_end(3, '0')}")
}

fn whole_number(text: Str) -> Int {
  text.replace(",", "").to_int() else panic("that's no number")
}
