import ./usage { Count }
import ./wiring { ListedHousehold, ListedNode, Listing }

fn day(number: Int) -> Moment { Moment.epoch() + 24h * number }

fn days_1_to_3() -> Period { Period { start: day(1), end: day(3) } }

fn exactly(used: Count) -> List<Reading> {
  [Reading { at: day(1), count: 0 }, Reading { at: day(3), count: used }]
}

// The plant feeds a pole, which feeds the branch meter "1". There's a household at each of those.
fn small_village() -> Records {
  nodes: List<ListedNode> = [
    ListedNode { id: "plant", metered: true },
    ListedNode { id: "pole", parent: "plant" },
    ListedNode { id: "1", parent: "pole", metered: true },
  ]
  households: List<ListedHousehold> = [
    ListedHousehold { id: "1", node: "pole" },
    ListedHousehold { id: "2", node: "1" },
  ]
  Records {
    tree: wiring.build(Listing { nodes, households }),
    branches: Map.of_pairs([("plant", exactly(1000)), ("1", exactly(600))]),
    households: Map.of_pairs([("1", exactly(390)), ("2", exactly(200))]),
  }
}

fn verdicts(records: Records) -> List<losses.Verdict> {
  audit(records, days_1_to_3(), :share(10)).findings.map(finding => finding.account.verdict)
}

test "a loss is found in its own section, and not in the one above" {
  found = audit(small_village(), days_1_to_3(), :share(10))
  expect found.findings.map(finding => finding.account.loss.least else -1) == [10, 400]
  expect found.village.loss == Loss { least: 410, most: 410 }
  expect verdicts(small_village()) == [:within_allowance, :inspect]
}

test "an unread household leaves only its own section unclear" {
  var records = small_village()
  _ = records.households.swap_remove("2")
  expect verdicts(records) == [:within_allowance, :unclear]
}

test "an unread branch meter leaves both its sides unclear, but not the village's total" {
  var records = small_village()
  _ = records.branches.swap_remove("1")
  expect verdicts(records) == [:unclear, :unclear]
  expect audit(records, days_1_to_3(), :share(10)).village.loss == Loss { least: 410, most: 410 }
}

test "a meter with no place in the tree stops the audit" {
  var records = small_village()
  records.households["3"] = exactly(400)
  expect verdicts(records) fails Strays { branches: [], households: ["3"] }

  records = small_village()
  records.branches["pole"] = exactly(400)
  expect verdicts(records) fails Strays { branches: ["pole"], households: [] }
}

// ## A village where the truth is known

// A node or a household. It uses or leaks `daily` on each of four days, and the bits of `read_on`
// say on which of the five midnights its meter is read.
data Part { feeder: u8, kind: Kind, daily: [u8; 4], read_on: u8 }
type Kind = pole | branch | household

// Part 0 is the plant, and each other part hangs from an earlier one that isn't a household.
fn feeder_of(parts: [Part], at: Int) -> Int {
  var feeder = Int(parts[at].feeder) % at
  while parts[feeder].kind == :household { feeder -= 1 }
  feeder
}

fn meter_above(parts: [Part], at: Int) -> Int {
  feeder = feeder_of(parts, at)
  if parts[feeder].kind == :branch { feeder } else { meter_above(parts, feeder) }
}

fn used_by(part: Part, midnight: Int) -> Int { part.daily[..midnight].sum(amount => Int(amount)) }

// All that has flowed through the part by that midnight.
fn flow(parts: [Part], at: Int, midnight: Int) -> Int {
  var total = used_by(parts[at], midnight)
  for below in at + 1..parts.size {
    if feeder_of(parts, below) == at { total += flow(parts, below, midnight) }
  }

  total
}

fn records_of(parts: [Part], is_always_read: Bool) -> Records {
  var listing = Listing { nodes: [], households: [] }
  var branches = Map<Text, List<Reading>>(), households = Map<Text, List<Reading>>()
  for at, part in reverse parts {
    readings = [4, 0, 2, 1, 3]
      .filter(midnight => is_always_read or (Int(part.read_on) >> midnight) % 2 == 1)
      .map(midnight => Reading { at: day(midnight), count: flow(parts, at, midnight) })
    if part.kind == :household {
      listing.households.push(ListedHousehold { id: "{at}", node: "{feeder_of(parts, at)}" })
      households["{at}"] = readings
    } else {
      parent: Text? = if at == 0 { none } else { "{feeder_of(parts, at)}" }
      listing.nodes.push(ListedNode { id: "{at}", parent, metered: part.kind == :branch })
      if part.kind == :branch { branches["{at}"] = readings }
    }
  }

  Records { tree: wiring.build(listing), branches, households }
}

// What leaked in the period, from the meter's own node and the poles that it's nearest to.
fn leaked(parts: [Part], meter: Int) -> Int {
  var total = 0
  for at, part in parts {
    if at == meter or (part.kind == :pole and meter_above(parts, at) == meter) {
      total += used_by(part, 3) - used_by(part, 1)
    }
  }

  total
}

fn holds(loss: Loss, lost: Int) -> Bool { (loss.least else lost) <= lost <= (loss.most else lost) }

test "each section's range holds what really leaked there" (
  plant: Part,
  others: List<Part>,
  is_always_read: Bool,
) {
  var parts: List<Part> = [Part { ..plant, kind: :branch }]
  parts.extend(others)
  found = audit(records_of(parts, is_always_read), days_1_to_3(), :share(10))
  expect found.findings.size == parts.count(part => part.kind == :branch)

  var total = 0
  for finding in found.findings {
    meter = finding.supply.id.to_int() else panic("each id is a position")
    lost = leaked(parts, meter)
    is_too_much = lost * 10 > flow(parts, meter, 3) - flow(parts, meter, 1)
    total += lost

    expect holds(finding.account.loss, lost)
    expect finding.account.verdict != :impossible
    if finding.account.verdict != :unclear {
      expect (finding.account.verdict == :inspect) == is_too_much
    }

    if is_always_read {
      expect finding.account.loss == Loss { least: lost, most: lost }
      expect finding.account.verdict != :unclear
    }
  }

  expect holds(found.village.loss, total)
  if is_always_read {
    expect found.village.loss == Loss { least: total, most: total }
  }
}
