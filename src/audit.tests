import ./strays { MeterIds, Strays }
import ./testing/samples { day, days, reading }
import ./testing/village_generator { Kind, Part, flow }
import ./usage { Count }
import ./wiring { ListedHousehold, ListedNode, Listing }

fn exactly(used: Count) -> List<Reading> { [reading(1, 0), reading(3, used)] }

// The plant feeds a pole, which feeds the branch meter "1". There's a household at each of those.
fn small_village() -> Records {
  nodes: List<ListedNode> = [
    ListedNode { id: "plant", metered: true },
    ListedNode { id: "pole", parent: "plant" },
    ListedNode { id: "1", parent: "pole", metered: true },
  ]
  households: List<ListedHousehold> = [
    ListedHousehold { id: "1", node: "pole" },
    ListedHousehold { id: "2", node: "1" },
  ]
  Records {
    tree: wiring.build(Listing { nodes, households }, day(9)),
    branches: Map.of_pairs([("plant", exactly(1000)), ("1", exactly(600))]),
    households: Map.of_pairs([("1", exactly(390)), ("2", exactly(200))]),
  }
}

fn verdicts(records: Records) -> List<losses.Verdict> {
  audit(records, days(1, 3), :share(10), Skipped {}).findings
    .map(finding => finding.account.verdict)
}

test "a loss is found in its own section, and not in the one above" {
  found = audit(small_village(), days(1, 3), :share(10), Skipped {})
  expect found.findings.map(finding => finding.account.loss.least else -1) == [10, 400]
  expect found.village.loss == Loss { least: 410, most: 410 }
  expect verdicts(small_village()) == [:within_allowance, :inspect]
}

test "an unread household leaves only its own section unclear" {
  var records = small_village()
  _ = records.households.swap_remove("2")
  expect verdicts(records) == [:within_allowance, :unclear]
}

test "an unread branch meter leaves both its sides unclear, but not the village's total" {
  var records = small_village()
  _ = records.branches.swap_remove("1")
  expect verdicts(records) == [:unclear, :unclear]
  expect audit(records, days(1, 3), :share(10), Skipped {}).village.loss
    == Loss { least: 410, most: 410 }
}

test "a meter with no place in the tree stops the audit" {
  var records = small_village()
  records.households["3"] = exactly(400)
  expect verdicts(records) fails Strays {
    unlisted: MeterIds { branches: [], households: ["3"] },
    unfitted: MeterIds { branches: [], households: [] },
  }

  records = small_village()
  records.branches["pole"] = exactly(400)
  expect verdicts(records) fails Strays {
    unlisted: MeterIds { branches: ["pole"], households: [] },
    unfitted: MeterIds { branches: [], households: [] },
  }
}

// ## A village where the truth is known

fn readings_by_id(parts: [Part], kind: Kind) -> Readings {
  Map.of(village_generator.all_of(parts, kind), at => {
    readings = village_generator.midnights_read(parts[at])
      .map(midnight => reading(midnight, flow(parts, at, midnight)))
    (village_generator.id_of(parts, at), readings)
  })
}

fn records_of(parts: [Part]) -> Records {
  Records {
    tree: wiring.build(village_generator.listing_of(parts), day(9)),
    branches: readings_by_id(parts, :branch),
    households: readings_by_id(parts, :household),
  }
}

fn holds(loss: Loss, lost: Int) -> Bool { (loss.least else lost) <= lost <= (loss.most else lost) }

test "each section's range holds what really leaked there" (
  plant: Part,
  others: List<Part>,
  is_always_read: Bool,
) {
  parts = village_generator.assemble(plant, others, is_always_read)
  found = audit(records_of(parts), days(1, 3), :share(10), Skipped {})
  expect found.findings.size == parts.count(part => part.kind == :branch)

  var total = 0
  for finding in found.findings {
    meter = village_generator.branch_named(parts, finding.supply.id)
    lost = village_generator.leaked(parts, meter)
    is_too_much = lost * 10 > flow(parts, meter, 3) - flow(parts, meter, 1)
    total += lost

    expect holds(finding.account.loss, lost)
    expect finding.account.verdict != :impossible
    if finding.account.verdict != :unclear {
      expect (finding.account.verdict == :inspect) == is_too_much
    }

    if is_always_read {
      expect finding.account.loss == Loss { least: lost, most: lost }
      expect finding.account.verdict != :unclear
    }
  }

  expect holds(found.village.loss, total)
  if is_always_read {
    expect found.village.loss == Loss { least: total, most: total }
  }
}
