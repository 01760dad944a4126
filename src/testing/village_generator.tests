// Generated villages, where the truth is known. The period is from midnight 1 to midnight 3.
import json
import ../usage { Kwh }
import ../wiring { ListedHousehold, ListedNode, Listing }
import ./fake_servers { Served, entry, midnight_of, paged }
import ./quarter_village { quarter }

// A node or a household. It uses or leaks `daily` on each of four days, and the bits of `read_on`
// say on which of the five midnights its meter is read.
pub data Part { feeder: u8, kind: Kind, daily: [u8; 4], read_on: u8 }
pub type Kind = pole | branch | household

pub fn assemble(plant: Part, others: [Part], is_always_read: Bool) -> List<Part> {
  var parts: List<Part> = [Part { ..plant, kind: :branch }]
  parts.extend(others)
  if is_always_read { parts.map(part => Part { ..part, read_on: 0b11111 }) } else { parts }
}

// The bits of `idle` say which parts after the plant use and leak nothing, as in an empty house.
pub fn with_idle(parts: [Part], idle: u16) -> List<Part> {
  List.filled_by(parts.size, at => {
    is_idle = at > 0 and (Int(idle) >> (at - 1)) % 2 == 1
    if is_idle { Part { ..parts[at], daily: [0; 4] } } else { parts[at] }
  })
}

// Nodes and households are both numbered from 0, so the two servers use the same ids.
pub fn id_of(parts: [Part], at: Int) -> Text {
  is_household = parts[at].kind == :household
  "{parts[..at].count(part => (part.kind == :household) == is_household)}"
}

pub fn all_of(parts: [Part], kind: Kind) -> List<Int> {
  List.filled_by(parts.size, at => Int(at)).filter(at => parts[at].kind == kind)
}

pub fn branch_named(parts: [Part], id: Str) -> Int {
  all_of(parts, :branch).first_where(at => id_of(parts, at) == id) else panic("that's no meter")
}

// Part 0 is the plant, and each other part hangs from an earlier one that isn't a household.
fn feeder_of(parts: [Part], at: Int) -> Int {
  var feeder = Int(parts[at].feeder) % at
  while parts[feeder].kind == :household { feeder -= 1 }
  feeder
}

fn meter_above(parts: [Part], at: Int) -> Int {
  feeder = feeder_of(parts, at)
  if parts[feeder].kind == :branch { feeder } else { meter_above(parts, feeder) }
}

// The parts of that kind whose nearest upstream meter is this one.
pub fn under(parts: [Part], meter: Int, kind: Kind) -> List<Int> {
  all_of(parts, kind).filter(at => at > 0 and meter_above(parts, at) == meter)
}

fn used_by(part: Part, midnight: Int) -> Int { part.daily[..midnight].sum(amount => Int(amount)) }

// All that has flowed through the part by that midnight.
pub fn flow(parts: [Part], at: Int, midnight: Int) -> Int {
  var total = used_by(parts[at], midnight)
  for below in at + 1..parts.size {
    if feeder_of(parts, below) == at { total += flow(parts, below, midnight) }
  }

  total
}

// What leaked in the period, from the meter's own node and the poles that it's nearest to.
pub fn leaked(parts: [Part], meter: Int) -> Int {
  ([meter] + under(parts, meter, :pole)).sum(at => used_by(parts[at], 3) - used_by(parts[at], 1))
}

// They're out of order, as a server's may be.
pub fn midnights_read(part: Part) -> List<Int> {
  [4, 0, 2, 1, 3].filter(midnight => (Int(part.read_on) >> midnight) % 2 == 1)
}

// Each node is listed before its parent.
pub fn listing_of(parts: [Part]) -> Listing {
  var listing = Listing { nodes: [], households: [] }
  for at, part in reverse parts {
    id = id_of(parts, at)
    if part.kind == :household {
      listing.households.push(ListedHousehold { id, node: id_of(parts, feeder_of(parts, at)) })
    } else {
      parent: Text? = if at == 0 { none } else { id_of(parts, feeder_of(parts, at)) }
      listing.nodes.push(ListedNode { id, parent, metered: part.kind == :branch })
    }
  }

  listing
}

// The quarter is from the second of these to the fourth.
const midnights: List<Text> = ["2026-09-01", "2026-10-01", "2026-11-15", "2027-01-01", "2027-02-01"]

// `counted` gives what the meter at a position shows for an amount that has flowed through it.
pub fn pages_of(parts: [Part], kind: Kind, counted: fn(Int, Int) -> Int) -> List<Text> {
  entries = all_of(parts, kind).flat_map(at => {
    midnights_read(parts[at]).map(midnight => {
      dial = Kwh.units(counted(at, flow(parts, at, midnight)))
      entry(id_of(parts, at), midnight_of(midnights[midnight]), "{dial}")
    })
  })

  paged(entries)
}

pub fn served_of(parts: [Part]) -> Served {
  Served {
    dates: quarter,
    wiring: json.encode(listing_of(parts)),
    powerhouse: pages_of(parts, :branch, (_, amount) => amount),
    billing: pages_of(parts, :household, (_, amount) => amount),
  }
}
