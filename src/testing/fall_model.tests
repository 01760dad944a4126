// A meter's generated readings over one day, and a slow model of where its dial first falls.
import json
import ./day_village { day_after, day_before, day_end, day_start, from, hour, noon, until }
import ./fake_servers { entry, midnight_of }

// The period is from the third of these to the seventh, and noon is the fifth.
const times: List<Text> = [
  midnight_of("2024-12-30"),
  day_before,
  day_start,
  hour(6),
  noon,
  hour(18),
  day_end,
  day_after,
  midnight_of("2025-01-04"),
]

type Slot = Int where 0 <= it <= 8
type Dial = Int where 0 <= it <= 9

// A meter's readings, and its last and first dials if it was replaced at noon.
pub data Logbook { readings: List<(Slot, Dial)>, replaced: (Dial?, Dial?)? }

pub fn Logbook.entries(self, id: Str) -> List<Text> {
  @readings.map(((slot, dial)) => entry(id, times[slot], "{dial}"))
}

pub fn Logbook.fittings(self, id: Str) -> List<(Text, Text)> {
  (last, first) = @replaced else return []
  [(id, from(noon, json.encode(first))), (id, until(noon, json.encode(last)))]
}

// Each fitting's readings and dials, in order of the fittings.
fn Logbook.by_fitting(self) -> List<List<(Slot, Dial)>> {
  (last, first) = @replaced else return [@readings]
  var earlier = @readings.filter(((slot, _)) => slot < 4)
  var later = @readings.filter(((slot, _)) => slot > 4)
  if last is some(dial) { earlier.push((4, dial)) }
  if first is some(dial) { later.push((4, dial)) }
  [earlier, later]
}

// This goes through every time, and every dial from the highest down.
pub fn Logbook.first_fall(self) -> Text? {
  for own in @by_fitting() {
    var previous: (Int, Int)? = none
    for slot in 0..=8 {
      is_hidden = own.any(((other, _)) => (slot, other) is (0, 1) | (8, 7))
      for dial in reverse 0..10 {
        if is_hidden or not own.any(read => read.0 == slot and read.1 == dial) { continue }
        if previous is some((then, higher)) and dial < higher {
          return "read {higher} at {times[then]}, and {dial} at {times[slot]}"
        }

        previous = (slot, dial)
      }
    }
  }

  none
}
