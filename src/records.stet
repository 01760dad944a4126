// All that an audit is made from: the wiring tree, and both servers' readings.
import ./usage { Reading }
import ./wiring { Tree }

// Each meter's readings, by its id.
pub type Readings = Map<Text, List<Reading>>

// Branch meters and households are numbered by different people, so an id may be in both.
pub data Records { tree: Tree, branches: Readings, households: Readings }

// A meter that its server has never heard of has no readings.
pub spec fn readings_of(id: Str, readings: Readings) -> [Reading] {
  if readings.get(id) is some(all) { all } else { [] }
}

pub fn sent_for(id: Str, readings: Readings) -> [Reading] {
  claim result == readings_of(id, readings)

  if readings.get(id) is some(all) { all } else { [] }
}
