// Finds the meters that have readings but no place in the tree, or none at the time of a reading.
// What they used would look like a loss.
import ./meters { household_name, is_explained }
import ./records { Readings, Records, readings_of }
import ./wiring { Histories }

pub data MeterIds { branches: List<Text>, households: List<Text> }

fn MeterIds.is_empty(self) -> Bool { @branches.is_empty() and @households.is_empty() }

pub data Strays { unlisted: MeterIds, unfitted: MeterIds }

pub fn Strays.message(self) -> Text {
  [
    describe("these have readings, but no meter in the wiring tree", @unlisted),
    describe("these have readings from outside their fittings", @unfitted),
  ]
    .filter_map(sentence => sentence)
    .join("; ")
}

fn describe(problem: Str, ids: MeterIds) -> Text? {
  if ids.is_empty() { return none }
  names = ids.branches.map(id => "branch meter {id}") + ids.households.map(id => household_name(id))
  "{problem}: {names.join(", ")}"
}

spec fn is_read_outside(id: Str, histories: Histories, readings: Readings) -> Bool {
  histories.get(id) is some(history)
    and any reading in readings_of(id, readings) { not is_explained(reading, history.fittings) }
}

spec fn are_placed(readings: Readings, histories: Histories) -> Bool {
  every id, _ in readings {
    histories.has(id) and not is_read_outside(id, histories, readings)
  }
}

// Whether every meter that a server has readings for is a meter of that kind in the tree, and shows
// no use outside its fittings.
pub spec fn has_no_strays(records: Records) -> Bool {
  are_placed(records.branches, records.tree.node_fittings)
    and are_placed(records.households, records.tree.household_fittings)
}

pub fn check(records: Records) {
  claim succeeds == has_no_strays(records)

  tree = records.tree
  unlisted = MeterIds {
    branches: missing_from(tree.node_fittings, records.branches),
    households: missing_from(tree.household_fittings, records.households),
  }

  unfitted = MeterIds {
    branches: read_outside(tree.node_fittings, records.branches),
    households: read_outside(tree.household_fittings, records.households),
  }

  if not unlisted.is_empty() or not unfitted.is_empty() { fail Strays { unlisted, unfitted } }
}

fn missing_from(histories: Histories, readings: Readings) -> List<Text> {
  claim result.is_empty() == every id, _ in readings { histories.has(id) }

  readings.keys().filter(id => not histories.has(id))
}

fn read_outside(histories: Histories, readings: Readings) -> List<Text> {
  // **Each such meter is named,** and no other.
  claim every id: Text { result.has(id) == is_read_outside(id, histories, readings) }

  readings.keys().filter(id => {
    histories.get(id) is some(history) and not meters.explains(history, readings[id])
  })
}
