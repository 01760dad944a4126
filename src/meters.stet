// Gives each of a meter's readings to the fitting that it was taken from, works out each fitting's
// range from those alone, and adds the ranges up.
import ./fittings { End, Fitting, History }
import ./usage {
  Limit, Period, Reading, Usage, agree, blames_only, enclose, falls_in, is_range_of, is_sum, near,
}

// ## Whose reading it is

pub fn includes(fitting: Fitting, at: Moment) -> Bool {
  claim result
    != ((fitting.from is some(start) and at < start.at)
      or (fitting.until is some(end) and end.at < at))

  (fitting.from?.at else at) <= at and at <= (fitting.until?.at else at)
}

// Whether the reading is after this fitting and before any later one, and equals its last dial.
spec fn repeats_last(reading: Reading, fitting: Fitting, fittings: [Fitting]) -> Bool {
  fitting.until is some(end)
    and end.at < reading.at
    and end.count == reading.count
    and not any other in fittings {
      other.from is some(start) and end.at <= start.at <= reading.at
    }
}

// Whether the reading is before this fitting and after any earlier one, and equals its first dial.
spec fn repeats_first(reading: Reading, fitting: Fitting, fittings: [Fitting]) -> Bool {
  fitting.from is some(start)
    and reading.at < start.at
    and start.count == reading.count
    and not any other in fittings {
      other.until is some(end) and reading.at <= end.at <= start.at
    }
}

// Whether the reading shows no use outside the fittings.
pub spec fn is_explained(reading: Reading, fittings: [Fitting]) -> Bool {
  any fitting in fittings {
    includes(fitting, reading.at)
      or repeats_last(reading, fitting, fittings)
      or repeats_first(reading, fitting, fittings)
  }
}

// Where two fittings meet, a reading could be of either meter, so it belongs to neither.
pub spec fn belongs_to(reading: Reading, fitting: Fitting, fittings: [Fitting]) -> Bool {
  includes(fitting, reading.at)
    and not any other in fittings { other != fitting and includes(other, reading.at) }
}

type Owner = fitting(Size) | ignored | unexplained

fn owner_of(reading: Reading, history: History) -> Owner {
  claim (result != :unexplained) == is_explained(reading, history.fittings)
  claim every at, fitting in history.fittings {
    (result == :fitting(at)) == belongs_to(reading, fitting, history.fittings)
  }

  fittings = history.fittings
  at = fittings.partition_point(fitting => fitting.until is some(end) and end.at < reading.at)
  if fittings.get(at) is some(fitting) {
    if includes(fitting, reading.at) {
      is_shared = fittings.get(at + 1) is some(next) and includes(next, reading.at)
      return if is_shared { :ignored } else { :fitting(at) }
    }

    if fitting.from?.count == reading.count { return :ignored }
  }

  if fittings.get(at - 1)?.until?.count == reading.count { :ignored } else { :unexplained }
}

pub fn explains(history: History, readings: [Reading]) -> Bool {
  claim result == every reading in readings { is_explained(reading, history.fittings) }

  readings.all(reading => owner_of(reading, history) != :unexplained)
}

spec fn noted_at(end: End?) -> [Reading] {
  if end is some(known) and known.count is some(count) {
    [Reading { at: known.at, count }]
  } else {
    []
  }
}

// The fitting's first and last dials, and those of the server's readings that belong to it.
pub spec fn own_readings(fitting: Fitting, fittings: [Fitting], readings: [Reading]) -> [Reading] {
  noted_at(fitting.from)
    + noted_at(fitting.until)
    + readings.filter(reading => belongs_to(reading, fitting, fittings))
}

fn share_out(readings: [Reading], history: History) -> List<List<Reading>> {
  claim result.size == history.fittings.size
  claim every at, own in result {
    own == own_readings(history.fittings[at], history.fittings, readings)
  }

  var shares = history.fittings.map(fitting => dial_at(fitting.from) + dial_at(fitting.until))
  for reading in readings {
    if owner_of(reading, history) is :fitting(at) { shares[at].push(reading) }
  }

  shares
}

fn dial_at(end: End?) -> List<Reading> {
  known = end else return []
  [Reading { at: known.at, count: known.count else return [] }]
}

// ## Each fitting's range

// Whether the meter was there at that moment, and stayed for more than an instant.
spec fn is_in_place(fitting: Fitting, at: Moment) -> Bool {
  includes(fitting, at) and fitting.until?.at != at
}

// The part of the period that the fitting covers, unless that's only an instant.
pub fn part_covered(fitting: Fitting, period: Period) -> Period? {
  claim every at: Moment {
    (result is some(part) and part.start <= at < part.end)
      == (period.start <= at < period.end and is_in_place(fitting, at))
  }

  start = max(period.start, fitting.from?.at else period.start)
  end = min(period.end, fitting.until?.at else period.end)
  if start < end { Period { start, end } } else { none }
}

// The fittings that count in the period.
pub spec fn counting(fittings: [Fitting], period: Period) -> [Fitting] {
  fittings.filter(fitting => part_covered(fitting, period) is not none)
}

pub fn is_absent(history: History, period: Period) -> Bool {
  claim result == counting(history.fittings, period).is_empty()

  history.fittings.all(fitting => part_covered(fitting, period) is none)
}

// A fitting of the meter `id`, with its range over the part of the period that it covers.
pub data Stint { id: Text, fitting: Fitting, usage: Usage }

// Whether the range comes from the fitting's own readings, and nothing is taken from a meter that
// was seen to go backward.
pub spec fn is_measured(
  stint: Stint,
  fittings: [Fitting],
  readings: [Reading],
  period: Period,
) -> Bool {
  own = own_readings(stint.fitting, fittings, readings)
  fittings.has(stint.fitting)
    and part_covered(stint.fitting, period) is some(part)
    and is_range_of(stint.usage, near(own, part), part)
    and blames_only(stint.usage, near(own, part))
    and if falls_in(own, part) {
      stint.usage.least == 0 and stint.usage.most is :unknown(:contradictory(_))
    }
}

// Whether the fitting wasn't read at or beyond both ends of its part of the period.
pub spec fn is_unread(
  fitting: Fitting,
  fittings: [Fitting],
  readings: [Reading],
  period: Period,
) -> Bool {
  part_covered(fitting, period) is some(part)
    and not enclose(own_readings(fitting, fittings, readings), part)
}

pub proof fn unread_is_unlimited(
  stint: Stint,
  fittings: [Fitting],
  readings: [Reading],
  period: Period,
) {
  require is_measured(stint, fittings, readings, period)

  // **Unread isn't zero.**
  claim if is_unread(stint.fitting, fittings, readings, period) { stint.usage.most is :unknown(_) }

  if part_covered(stint.fitting, period) is some(part) {
    own = own_readings(stint.fitting, fittings, readings)
    prove if enclose(near(own, part), part) { enclose(own, part) }
  }
}

pub fn stints(id: Str, history: History, readings: [Reading], period: Period) -> List<Stint> {
  // **Only the dates say which fittings count,** whatever was or wasn't read.
  claim result.map(stint => stint.fitting) == counting(history.fittings, period)

  // **From its own readings alone.**
  claim every stint in result {
    stint.id == id and is_measured(stint, history.fittings, readings, period)
  }

  shares = share_out(readings, history)
  var found = List<Stint>()
  for at, fitting in history.fittings {
    part = part_covered(fitting, period) else continue
    found.push(Stint { id, fitting, usage: measure_part(shares[at], part, period) })
  }

  found
}

pub spec fn is_skipped(stint: Stint, fittings: [Fitting], period: Period) -> Bool {
  counting(fittings, period).has(stint.fitting)
    and stint.usage.least == 0
    and stint.usage.most is :unknown(:skipped)
}

// A meter that's skipped could have counted any amount in each of its fittings.
pub fn skipped_stints(id: Str, history: History, period: Period) -> List<Stint> {
  claim result.map(stint => stint.fitting) == counting(history.fittings, period)
  claim every stint in result {
    stint.id == id and is_skipped(stint, history.fittings, period)
  }

  history.fittings
    .filter(fitting => part_covered(fitting, period) is not none)
    .map(fitting => Stint { id, fitting, usage: Usage { least: 0, most: :unknown(:skipped) } })
}

fn measure_part(own: [Reading], part: Period, period: Period) -> Usage {
  // A fitting has no readings from before it began, or after it ended.
  proved require every reading in own {
    (part.start <= period.start or part.start <= reading.at)
      and (period.end <= part.end or reading.at <= part.end)
  }

  claim is_range_of(result, near(own, part), part) and blames_only(result, near(own, part))
  claim if falls_in(own, part) {
    result.least == 0 and result.most is :unknown(:contradictory(_))
  }

  // It's said not to have been read at a change exactly when that's so, and its readings agree.
  claim (result.most == :unknown(:not_read_at_change))
    == (agree(near(own, part)) and any at in [part.start, part.end] {
      period.start < at < period.end and not any reading in own { reading.at == at }
    })

  used = usage.measure(usage.nearest(own, part), part)
  is_change_unread = [part.start, part.end].any(at => {
    period.start < at < period.end and not own.any(reading => reading.at == at)
  })

  if is_change_unread and used.most is not :unknown(:contradictory(_)) {
    return Usage { ..used, most: :unknown(:not_read_at_change) }
  }

  used
}

// ## A meter's range

// A node's meter, or a household's in one section. Its stints are in order of time.
pub data Meter { id: Text, stints: List<Stint>, usage: Usage }

// How a report or a message names a household, whose id may be a branch meter's too.
pub fn household_name(id: Str) -> Text { "household {id}" }

// Whether a dial didn't move. Stuck meters are the ones that get replaced, so one is enough.
pub fn Meter.is_still(self) -> Bool {
  @usage.most is :at_most(_) and @stints.any(stint => stint.usage.is_still())
}

pub spec fn adds_stints(meter: Meter) -> Bool {
  is_sum(meter.usage, meter.stints.map(stint => stint.usage))
}

// Outside its fittings a household is disconnected, and uses nothing.
pub fn of_household(id: Str, stints: [Stint]) -> Meter {
  claim result.id == id and result.stints == stints and adds_stints(result)

  Meter { id, stints, usage: usage.sum(stints.map(stint => stint.usage)) }
}

// Whether there was a meter all through the period.
pub spec fn cover(fittings: [Fitting], period: Period) -> Bool {
  every at: Moment {
    if period.start <= at < period.end {
      any fitting in fittings { is_in_place(fitting, at) }
    }
  }
}

// Whether the meter is made of all the node's fittings that count, and has no upper limit unless
// they cover the period.
pub spec fn is_node_meter(meter: Meter, fittings: [Fitting], period: Period) -> Bool {
  meter.stints.map(stint => stint.fitting) == counting(fittings, period)
    and if cover(fittings, period) {
      adds_stints(meter)
    } else {
      meter.usage.least == meter.stints.sum(stint => stint.usage.least)
        and meter.usage.most is :unknown(:meter_out)
    }
}

// Power still passes a node while its meter is out.
pub fn of_node(id: Str, history: History, readings: [Reading], period: Period) -> Meter {
  claim result.id == id and is_node_meter(result, history.fittings, period)
  claim every stint in result.stints {
    stint.id == id and is_measured(stint, history.fittings, readings, period)
  }

  found = stints(id, history, readings, period)
  counted = usage.sum(found.map(stint => stint.usage))
  has_no_gap = is_in_place_throughout(history, period)
  most: Limit = if has_no_gap { counted.most } else { :unknown(:meter_out) }
  Meter { id, stints: found, usage: Usage { least: counted.least, most } }
}

fn is_in_place_throughout(history: History, period: Period) -> Bool {
  claim result == cover(history.fittings, period)

  var reached = period.start
  for next, fitting in history.fittings {
    invariant period.start <= reached <= period.end
    invariant every at: Moment {
      if period.start <= at < period.end {
        (at < reached) == any earlier in history.fittings[..next] { is_in_place(earlier, at) }
      }
    }

    part = part_covered(fitting, period) else continue
    if part.start > reached { return false }

    reached = part.end
  }

  reached == period.end
}
