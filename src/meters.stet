// Gives each of a meter's readings to the fitting that it was taken from.
import ./fittings { Fitting, History }
import ./usage { Reading }

// ## Whose reading it is

pub fn includes(fitting: Fitting, at: Moment) -> Bool {
  (fitting.from?.at else at) <= at and at <= (fitting.until?.at else at)
}

// Whether the reading is after this fitting and before any later one, and equals its last dial.
spec fn repeats_last(reading: Reading, fitting: Fitting, fittings: [Fitting]) -> Bool {
  fitting.until is some(end)
    and end.at < reading.at
    and end.count == reading.count
    and not any other in fittings {
      other.from is some(start) and end.at <= start.at <= reading.at
    }
}

// Whether the reading is before this fitting and after any earlier one, and equals its first dial.
spec fn repeats_first(reading: Reading, fitting: Fitting, fittings: [Fitting]) -> Bool {
  fitting.from is some(start)
    and reading.at < start.at
    and start.count == reading.count
    and not any other in fittings {
      other.until is some(end) and reading.at <= end.at <= start.at
    }
}

// Whether the reading shows no use outside the fittings.
pub spec fn is_explained(reading: Reading, fittings: [Fitting]) -> Bool {
  any fitting in fittings {
    includes(fitting, reading.at)
      or repeats_last(reading, fitting, fittings)
      or repeats_first(reading, fitting, fittings)
  }
}

// Where two fittings meet, a reading could be of either meter, so it belongs to neither.
pub spec fn belongs_to(reading: Reading, fitting: Fitting, fittings: [Fitting]) -> Bool {
  includes(fitting, reading.at)
    and not any other in fittings { other != fitting and includes(other, reading.at) }
}

type Owner = fitting(Size) | ignored | unexplained

fn owner_of(reading: Reading, history: History) -> Owner {
  claim (result != :unexplained) == is_explained(reading, history.fittings)
  claim every at, fitting in history.fittings {
    (result == :fitting(at)) == belongs_to(reading, fitting, history.fittings)
  }

  fittings = history.fittings
  at = fittings.partition_point(fitting => fitting.until is some(end) and end.at < reading.at)
  if fittings.get(at) is some(fitting) {
    if includes(fitting, reading.at) {
      is_shared = fittings.get(at + 1) is some(next) and includes(next, reading.at)
      return if is_shared { :ignored } else { :fitting(at) }
    }

    if fitting.from?.count == reading.count { return :ignored }
  }

  if fittings.get(at - 1)?.until?.count == reading.count { :ignored } else { :unexplained }
}

pub fn explains(history: History, readings: [Reading]) -> Bool {
  claim result == every reading in readings { is_explained(reading, history.fittings) }

  readings.all(reading => owner_of(reading, history) != :unexplained)
}
