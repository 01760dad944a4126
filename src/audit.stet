// Puts the wiring and the readings together, and settles the account of each section.
import ./losses { Account, Allowance, Loss }
import ./sections { Section }
import ./usage { Period, Reading, Usage, is_range_of, near }
import ./wiring { Tree }

// Each meter's readings, by its id.
pub type Readings = Map<Text, List<Reading>>

// Branch meters and households are numbered by different people, so an id may be in both.
pub data Records { tree: Tree, branches: Readings, households: Readings }

pub data Meter { id: Text, usage: Usage }

pub data Finding { supply: Meter, branches: List<Meter>, households: List<Meter>, account: Account }

// The plant against all of the households, which doesn't depend on any branch meter.
pub data Village { generated: Usage, least_used: Int, most_used: Int?, loss: Loss }

pub data Audit { village: Village, findings: List<Finding> }

// Meters that have readings but no place in the tree. What they used would look like a loss.
pub data Strays { branches: List<Text>, households: List<Text> }

// A meter that its server has never heard of has no readings.
pub spec fn readings_of(id: Str, readings: Readings) -> [Reading] {
  if readings.get(id) is some(all) { all } else { [] }
}

// Whether the meter's range comes from its own readings, among those of one server.
pub spec fn is_read_from(meter: Meter, readings: Readings, period: Period) -> Bool {
  is_range_of(meter.usage, near(readings_of(meter.id, readings), period), period)
}

pub spec fn uses_own_readings(finding: Finding, records: Records, period: Period) -> Bool {
  is_read_from(finding.supply, records.branches, period)
    and (every meter in finding.branches { is_read_from(meter, records.branches, period) })
    and (every meter in finding.households { is_read_from(meter, records.households, period) })
}

pub fn audit(records: Records, period: Period, allowance: Allowance) -> Audit {
  tree = records.tree
  strays = Strays {
    branches: missing_from(
      tree.nodes.filter(node => node.is_metered).map(node => node.id),
      records.branches,
    ),
    households: missing_from(tree.households.map(household => household.id), records.households),
  }

  if not strays.branches.is_empty() or not strays.households.is_empty() { fail strays }

  findings = sections.divide(tree).map(section => examine(section, records, period, allowance))
  generated = findings[0].supply.usage
  used = findings.flat_map(finding => finding.households.map(meter => meter.usage))
  village = Village {
    generated,
    least_used: losses.least_used(used),
    most_used: losses.most_used(used),
    loss: losses.subtract(generated, used),
  }

  Audit { village, findings }
}

fn missing_from(ids: [Text], readings: Readings) -> List<Text> {
  known = Set.of(ids)
  readings.keys().filter(id => not known.has(id))
}

fn examine(section: Section, records: Records, period: Period, allowance: Allowance) -> Finding {
  claim result.supply.id == records.tree.nodes[section.meter].id
  claim uses_own_readings(result, records, period)

  // All of the section's households and branch meters are subtracted, and nothing else is.
  claim result.households.map(meter => meter.id)
    == section.households.map(at => records.tree.households[at].id)
  claim result.branches.map(meter => meter.id)
    == section.branches.map(at => records.tree.nodes[at].id)
  claim result.account == losses.settle(
    result.supply.usage,
    (result.branches + result.households).map(meter => meter.usage),
    allowance,
  )

  tree = records.tree
  supply = read_meter(tree.nodes[section.meter].id, records.branches, period)
  branches = section.branches.map(at => read_meter(tree.nodes[at].id, records.branches, period))
  households =
    section.households.map(at => read_meter(tree.households[at].id, records.households, period))
  drawn = (branches + households).map(meter => meter.usage)
  Finding { supply, branches, households, account: losses.settle(supply.usage, drawn, allowance) }
}

fn read_meter(id: Str, readings: Readings, period: Period) -> Meter {
  claim result.id == id and is_read_from(result, readings, period)

  // **Unread isn't zero,** even for a meter that its server has never heard of.
  claim if not readings.has(id) { result.usage.most is :unknown(_) }

  nearby = if readings.get(id) is some(all) { usage.nearest(all, period) } else { [] }
  Meter { id, usage: usage.measure(nearby, period) }
}
