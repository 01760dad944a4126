// A slow model of the report on a generated village. It uses none of the program's code.
import ../losses { Verdict }
import ./printed { BeforeWalking, MeterRow, Range, SectionRow }
import ./village_generator { Kind, Part, all_of, flow, id_of, midnights_read, under }

// The least and the most that these meters counted, from every pair of readings.
fn model_use(parts: [Part], meters: [Int]) -> (Int, Int?) {
  var least = 0, most: Int? = 0
  for at in meters {
    var inside: List<Int> = [0], around = List<Int>()
    for first in midnights_read(parts[at]) {
      for last in midnights_read(parts[at]) {
        counted = flow(parts, at, last) - flow(parts, at, first)
        if 1 <= first <= last <= 3 { inside.push(counted) }
        if first <= 1 and 3 <= last { around.push(counted) }
      }
    }

    least += inside.max() else panic("it starts with an item")
    most = if most is some(total) and around.min() is some(limit) { total + limit } else { none }
  }

  (least, most)
}

fn model_loss(parts: [Part], meter: Int, drawn: [Int]) -> (Int?, Int?) {
  (least_in, most_in) = model_use(parts, [meter])
  (least_out, most_out) = model_use(parts, drawn)
  (most_out.map(out => least_in - out), most_in.map(supply => supply - least_out))
}

pub fn model_section(parts: [Part], meter: Int) -> SectionRow {
  branches = under(parts, meter, :branch)
  households = under(parts, meter, :household)
  (least, most) = model_loss(parts, meter, branches + households)
  (least_in, most_in) = model_use(parts, [meter])
  (verdict, allowed) = match (least, most, most_in) {
    (some(lost), _, _) if lost * 10 > least_in => (Verdict.inspect, least_in / 10)
    (_, some(lost), some(supply)) if lost * 10 <= supply => (Verdict.within_allowance, supply / 10)
    else => (Verdict.unclear, least_in / 10)
  }

  SectionRow {
    id: id_of(parts, meter),
    verdict,
    lost: printed.loss(least, most),
    allowed,
    households: households.size,
    runs_to: branches.map(at => id_of(parts, at)).sorted(),
  }
}

// The names are sorted, since the model doesn't know the order of the meters.
pub fn model_before_walking(parts: [Part], meter: Int) -> BeforeWalking? {
  var names = List<Text>()
  for (kind, prefix) in [(Kind.branch, ""), (Kind.household, "household ")] {
    for at in under(parts, meter, kind) {
      if model_use(parts, [at]) is (0, some(0)) { names.push("{prefix}{id_of(parts, at)}") }
    }
  }

  if model_section(parts, meter).verdict != :inspect or names.is_empty() { return none }
  BeforeWalking { section: id_of(parts, meter), names: names.sorted() }
}

pub fn model_totals(parts: [Part]) -> List<(Text, Range)> {
  households = all_of(parts, :household)
  generated = model_use(parts, [0])
  used = model_use(parts, households)
  lost = model_loss(parts, 0, households)
  [
    ("Generated", printed.used(generated.0, generated.1)),
    ("Used by households", printed.used(used.0, used.1)),
    ("Lost", printed.loss(lost.0, lost.1)),
  ]
}

// The lines that a flagged section should have, going by the report's own list of every meter.
pub fn before_walking_due(shown: printed.Report, flagged: SectionRow) -> List<BeforeWalking> {
  drawn = drawn_from(shown, flagged)
  still = drawn.filter(meter => meter.problem == "dial didn't move").map(meter => meter.name)
  slow = flagged.runs_to.filter(id => {
    below = shown.sections.first_where(row => row.id == id) else panic("it has a section")
    not still.has(id)
      and own_meter(shown, id).used.most is some(counted)
      and counted < drawn_from(shown, below).sum(meter => meter.used.least else 0)
  })

  [
    BeforeWalking { section: flagged.id, doubt: :still, names: still },
    BeforeWalking { section: flagged.id, doubt: :slow, names: slow },
  ].filter(line => not line.names.is_empty())
}

fn own_meter(shown: printed.Report, id: Str) -> MeterRow {
  row = shown.meters.first_where(meter => meter.section == id) else panic("it has a meter")
  MeterRow { ..row, name: id }
}

fn drawn_from(shown: printed.Report, section: SectionRow) -> List<MeterRow> {
  section.runs_to.map(id => own_meter(shown, id))
    + shown.meters.filter(meter => meter.section == section.id)[1..]
}
