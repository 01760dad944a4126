// Works out the least and the most that one meter could have counted in a period. A meter only
// counts up, and nothing else is supposed about what it did between two readings. All energy is in
// watt-hours.

// What a meter shows. This is nine digits of kWh, which is more than any dial has.
pub type Count = Int where 0 <= it < 1_000_000_000_000

// What was counted, which may be more than any one dial holds if the meter was replaced.
pub type Energy = Int where it >= 0

// Energy as people write it. Its `units` are watt-hours.
pub type Kwh = Decimal(3)

pub data Reading { at: Moment, count: Count }
pub data Period { start: Moment, end: Moment } where start < end

// Two readings that a meter that only counts up can't both have given.
pub data Fall { from: Reading, to: Reading } where from.at <= to.at and from.count > to.count

// Why the readings set no upper limit.
pub type Gap =
  | never_read
  | not_read_before
  | not_read_after
  | only_read_during
  | contradictory(Fall)
  | not_read_at_change
  | meter_out
  | skipped

// There's no number to take for a missing upper limit, so it can't be mistaken for zero.
pub type Limit = at_most(Energy) | unknown(Gap)

pub data Usage { least: Energy, most: Limit }
  where if most is :at_most(limit) { least <= limit } else { true }

pub spec fn allows(usage: Usage, used: Int) -> Bool {
  usage.least <= used and if usage.most is :at_most(most) { used <= most }
}

// Whether the dial didn't move in the period.
pub fn Usage.is_still(self) -> Bool {
  claim result == (@least == 0 and @most == :at_most(0))

  // **Nothing but zero.** A meter that may have counted something isn't said to have stood still.
  claim every used: Int {
    if result and allows(self, used) { used == 0 }
  }

  @most is :at_most(0)
}

// Whether the total adds up the parts' ranges, or has the gap of the first with no upper limit.
pub spec fn is_sum(total: Usage, parts: [Usage]) -> Bool {
  total.least == parts.sum(part => part.least)
    and match parts.first_where(part => part.most is :unknown(_)) {
      some(open) => total.most == open.most
      none => total.most is :at_most(most)
        and most == parts.sum(part => if part.most is :at_most(limit) { limit } else { 0 })
    }
}

pub fn sum(parts: [Usage]) -> Usage {
  claim is_sum(result, parts)

  var total = Usage { least: 0, most: :at_most(0) }
  for part in parts {
    most: Limit = match (total.most, part.most) {
      (:at_most(so_far), :at_most(more)) => :at_most(so_far + more)
      (:unknown(gap), _) | (_, :unknown(gap)) => :unknown(gap)
    }

    total = Usage { least: total.least + part.least, most }
  }

  total
}

// Whether the meter could have shown `count` at that moment.
pub spec fn could_show(readings: [Reading], at: Moment, count: Int) -> Bool {
  every reading in readings {
    (reading.at > at or reading.count <= count) and (reading.at < at or count <= reading.count)
  }
}

// Whether one meter that only counts up could have given all of these readings.
pub spec fn agree(readings: [Reading]) -> Bool {
  every a in readings {
    every b in readings {
      if a.at <= b.at { a.count <= b.count }
    }
  }
}

// What a meter really showed at the start and at the end of a period. Only claims use it.
pub data Dials { first: Int, last: Int }

pub spec fn counted(dials: Dials) -> Int { dials.last - dials.first }

// Whether a meter that showed this could have given these readings.
pub spec fn fits(dials: Dials, readings: [Reading], period: Period) -> Bool {
  dials.first <= dials.last
    and could_show(readings, period.start, dials.first)
    and could_show(readings, period.end, dials.last)
}

// Whether the meter was read at or beyond both ends of the period.
pub spec fn enclose(readings: [Reading], period: Period) -> Bool {
  (any reading in readings { reading.at <= period.start })
    and (any reading in readings { reading.at >= period.end })
}

pub spec fn could_count(readings: [Reading], period: Period, used: Int) -> Bool {
  any dials: Dials { fits(dials, readings, period) and counted(dials) == used }
}

// Whether the range runs from the least to the most that these readings leave possible.
pub spec fn is_range_of(usage: Usage, readings: [Reading], period: Period) -> Bool {
  opaque

  // **A true range.** Whatever the meter really showed at the two ends, the difference is in range.
  is_true = every dials: Dials {
    if fits(dials, readings, period) { allows(usage, counted(dials)) }
  }

  // **Unread isn't zero.** There's an upper limit only if readings that agree enclose the period.
  is_limit_read = (usage.most is :at_most(_)) == (agree(readings) and enclose(readings, period))

  // **No wider than it has to be.** The meter could really have counted either end of the range.
  is_least_possible = if agree(readings) {
    could_count(readings, period, usage.least)
  } else {
    usage.least == 0
  }

  is_most_possible = if usage.most is :at_most(most) {
    could_count(readings, period, most)
  } else {
    true
  }

  is_true and is_limit_read and is_least_possible and is_most_possible
}

// Whether any fall that's given as the problem is between two of these readings.
pub spec fn blames_only(usage: Usage, readings: [Reading]) -> Bool {
  if usage.most is :unknown(:contradictory(fall)) {
    readings.has(fall.from) and readings.has(fall.to)
  }
}

// The readings may come in any order.
pub fn measure(readings: [Reading], period: Period) -> Usage {
  claim is_range_of(result, readings, period)
  claim (result.most is :unknown(:contradictory(_))) != agree(readings)
  claim blames_only(result, readings)
  claim result.most is not :unknown(:not_read_at_change | :meter_out)

  // **Use that was seen isn't forgotten,** which would hide a loss below this meter.
  claim if agree(readings) {
    every a in readings {
      every b in readings {
        if period.start <= a.at and b.at <= period.end { b.count - a.count <= result.least }
      }
    }
  }

  if first_fall(readings) is some(fall) {
    return Usage { least: 0, most: :unknown(:contradictory(fall)) }
  }

  // The use is smallest if the meter was as high as it could be at the start, and as low as it
  // could be at the end. Those two can cross, if it wasn't read during the period.
  least = match (ceiling_at(readings, period.start), floor_at(readings, period.end)) {
    (some(first), some(last)) if first < last => last - first
    else => 0
  }

  most: Limit = match (floor_at(readings, period.start), ceiling_at(readings, period.end)) {
    (some(first), some(last)) => :at_most(last - first)
    (some(_), none) => :unknown(:not_read_after)
    (none, some(_)) => :unknown(:not_read_before)
    (none, none) => :unknown(if readings.is_empty() { :never_read } else { :only_read_during })
  }

  // The dials that give each end of the range. With no use to be seen, the meter stood still.
  spec low = floor_at(readings, period.end) else 0
  proof could_count_by(Dials { first: low - least, last: low }, readings, period)
  spec first = floor_at(readings, period.start) else 0
  spec last = ceiling_at(readings, period.end) else 0
  proof could_count_by(Dials { first, last }, readings, period)

  Usage { least, most }
}

proof fn could_count_by(dials: Dials, readings: [Reading], period: Period) {
  claim if fits(dials, readings, period) { could_count(readings, period, counted(dials)) }
}

// The least that the meter can have shown at that moment.
fn floor_at(readings: [Reading], at: Moment) -> Count? {
  readings.filter(reading => reading.at <= at).max_by(reading => reading.count)?.count
}

// The most that the meter can have shown at that moment.
fn ceiling_at(readings: [Reading], at: Moment) -> Count? {
  readings.filter(reading => reading.at >= at).min_by(reading => reading.count)?.count
}

spec fn is_in_step(earlier: Reading, later: Reading) -> Bool {
  earlier.count <= later.count and if earlier.at == later.at { earlier.count == later.count }
}

// A meter that goes backward was replaced, rolled over or was misread. At any one moment the
// highest reading comes first, so two that differ are a fall too.
fn first_fall(readings: [Reading]) -> Fall? {
  claim (result is none) == agree(readings)
  claim if result is some(fall) { readings.has(fall.from) and readings.has(fall.to) }

  in_order = readings.sorted_by(reading => (reading.at, -reading.count))
  for i in 1..in_order.size {
    invariant every j in 0..min(i, in_order.size) {
      every k in 0..=j { is_in_step(in_order[k], in_order[j]) }
    }

    (from, to) = (in_order[i - 1], in_order[i])
    if to.count < from.count { return Fall { from, to } }
  }

  none
}

// Whether the dial fell from one reading to the next, at a time that may have been in the period.
pub spec fn falls_in(readings: [Reading], period: Period) -> Bool {
  opaque

  any earlier in readings {
    any later in readings {
      earlier.at <= later.at
        and earlier.count > later.count
        and earlier.at <= period.end
        and period.start <= later.at
        and not any other in readings { earlier.at < other.at < later.at }
    }
  }
}

// Whether no other reading lies between this one and the period.
pub spec fn is_near(reading: Reading, readings: [Reading], period: Period) -> Bool {
  not any other in readings {
    reading.at < other.at < period.start or period.end < other.at < reading.at
  }
}

pub spec fn near(readings: [Reading], period: Period) -> [Reading] {
  readings.filter(reading => is_near(reading, readings, period))
}

// Returns the readings in the period, and the nearest on each side of it. Those further out can't
// narrow the range, and would let a meter that was replaced years ago spoil every later period.
// A reading at an end is in the period, so the one beyond it is kept, to check it against.
pub fn nearest(readings: [Reading], period: Period) -> List<Reading> {
  // A reading is left out exactly when another lies between it and the period.
  claim result == near(readings, period)

  start = readings.filter(reading => reading.at < period.start).max_by(reading => reading.at)?.at
    else period.start
  end = readings.filter(reading => reading.at > period.end).min_by(reading => reading.at)?.at
    else period.end
  readings.filter(reading => start <= reading.at <= end)
}

// Leaving out the far readings never narrows a range, and only widens it if they disagree.
pub proof fn far_readings_add_nothing(readings: [Reading], period: Period, dials: Dials) {
  claim enclose(near(readings, period), period) == enclose(readings, period)
  claim if fits(dials, readings, period) { fits(dials, near(readings, period), period) }
  claim if agree(readings) and fits(dials, near(readings, period), period) {
    fits(dials, readings, period)
  }

  earlier = readings.filter(reading => reading.at <= period.start)
  later = readings.filter(reading => reading.at >= period.end)
  prove if earlier.max_by(reading => reading.at) is some(last) { near(readings, period).has(last) }
  prove if later.min_by(reading => reading.at) is some(next) { near(readings, period).has(next) }
}
