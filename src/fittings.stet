// When each meter was fitted and removed, and where. A fitting is one meter in one place.
import json { Json, RawJson }
import time
import ./notation
import ./usage { Count }

part proofs/fittings

// A fitting as the powerhouse lists it.
pub data ListedFitting is Json {
  from: Text? = none,
  until: Text? = none,
  first_kwh: RawJson? = none,
  last_kwh: RawJson? = none,
  node: Text? = none,
}

// The moment that a meter was fitted or removed, and what its dial showed if that was noted.
pub data End { at: Moment, count: Count? }

// With no `from` the meter was always there, and with no `until` it still is.
pub data Fitting { node: Text, from: End?, until: End? }
  where if from is some(start) and until is some(end) { start.at < end.at } else { true }

// All the fittings of a household or a node, in order of time.
pub type History { pub readonly fittings: List<Fitting> }
  claim @fittings.size > 0 and are_in_turn(@fittings)

pub table Fault     | message: LogLine {
  bad_time          | "from and until must be times such as {notation.example_time}"
  bad_dial          | "a dial must be {notation.dial_rule}"
  future_time       | "a time is in the future (dates are Gregorian, not Bikram Sambat)"
  placeholder_time  | "a time is before 1971 (an empty from or until has to be null)"
  dial_with_no_time | "there's a first_kwh with no from, or a last_kwh with no until"
  backward          | "there's an until that isn't after its from"
  overlap           | "two of them overlap"
  moved_node        | "one has a node, which only a household's can"
  unmetered_node    | "there can't be any, since the node isn't metered"
}

// Whether one was removed by the time that the other was fitted.
pub fn Fitting.precedes(self, later: Fitting) -> Bool {
  @until is some(end) and later.from is some(start) and end.at <= start.at
}

pub spec fn are_in_turn(fittings: [Fitting]) -> Bool {
  every j in 0..fittings.size {
    every i in 0..j { fittings[i].precedes(fittings[j]) }
  }
}

// Whether the end has the time and the dial that were listed for it. Only claims use this and
// `is_real_time`, which aren't spec functions because `time.parse` can't take a proof's text.
fn is_end_as_listed(end: End?, at: Text?, kwh: RawJson?) -> Bool {
  text = at else return end is none and notation.is_blank(kwh)
  end is some(known) and time.parse(text) == known.at and match known.count {
    none => notation.is_blank(kwh)
    some(count) =>
      not notation.is_blank(kwh) and kwh is some(sent) and notation.count(sent) == count
  }
}

spec fn is_as_listed(fitting: Fitting, listed: ListedFitting, own_node: Str) -> Bool {
  fitting.node == (listed.node else own_node)
    and is_end_as_listed(fitting.from, listed.from, listed.first_kwh)
    and is_end_as_listed(fitting.until, listed.until, listed.last_kwh)
}

spec fn are_as_listed(fittings: [Fitting], listed: [ListedFitting], own_node: Str) -> Bool {
  fittings.size == listed.size
    and every at, fitting in fittings { is_as_listed(fitting, listed[at], own_node) }
}

// Whether the history has each listed fitting once, or else one for all time.
pub spec fn is_history_of(history: History, listed: [ListedFitting], own_node: Str) -> Bool {
  opaque

  if listed.is_empty() {
    return history.fittings is [only]
      and only.node == own_node
      and only.from is none
      and only.until is none
  }

  any unsorted: [Fitting] {
    are_as_listed(unsorted, listed, own_node) and is_permutation(history.fittings, unsorted)
  }
}

fn is_real_time(at: Text?, now: Moment) -> Bool {
  text = at else return true
  time.parse(text) is some(moment) and moment <= now and not notation.is_placeholder(moment)
}

pub spec fn have_real_times(listed: [ListedFitting], now: Moment) -> Bool {
  every entry in listed {
    is_real_time(entry.from, now) and is_real_time(entry.until, now)
  }
}

// `own_node` is where the meter is, for a fitting that doesn't say.
pub fn read(listed: [ListedFitting], own_node: Str, now: Moment) -> History {
  // **The fittings that were sent,** and only those are refused that can't be a history from 1971
  // to now.
  claim if succeeds {
    is_history_of(result, listed, own_node) and have_real_times(listed, now)
  }

  claim every history: History {
    if is_history_of(history, listed, own_node) and have_real_times(listed, now) { succeeds }
  }

  if listed.is_empty() {
    return History { fittings: [Fitting { node: own_node, from: none, until: none }] }
  }

  var fittings = listed.map(entry => read_fitting(entry, own_node, now))
  spec unsorted = fittings
  fittings.sort_by(start_of)
  prove are_as_listed(unsorted, listed, own_node)
  prove every history: History {
    if is_history_of(history, listed, own_node) { are_apart(fittings) }
  } by {
    a_history_is_apart(history, unsorted, listed, own_node)
  }

  for at in 1..fittings.size {
    if not fittings[at - 1].precedes(fittings[at]) { fail Fault.overlap }
  }

  in_order = History { fittings }
  proof sorted_is_history(in_order, unsorted, listed, own_node)
  in_order
}

// One that was always there comes first.
fn start_of(fitting: Fitting) -> Int { fitting.from?.at.micros() else Int.min_value() }

fn read_fitting(listed: ListedFitting, own_node: Str, now: Moment) -> Fitting {
  claim if succeeds {
    is_as_listed(result, listed, own_node)
      and is_real_time(listed.from, now)
      and is_real_time(listed.until, now)
  }

  claim every fitting: Fitting {
    if is_as_listed(fitting, listed, own_node)
        and is_real_time(listed.from, now)
        and is_real_time(listed.until, now) {
      succeeds
    }
  }

  from = read_end(listed.from, listed.first_kwh, now)
  until = read_end(listed.until, listed.last_kwh, now)
  if from is some(start) and until is some(end) and end.at <= start.at { fail Fault.backward }
  Fitting { node: listed.node else own_node, from, until }
}

fn read_end(at: Text?, kwh: RawJson?, now: Moment) -> End? {
  count: Count? = if kwh is some(sent) and not notation.is_blank(kwh) {
    notation.count(sent) else fail Fault.bad_dial
  } else {
    none
  }

  text = at else {
    if count is not none { fail Fault.dial_with_no_time }
    return none
  }

  match notation.read_time(text, now) {
    :real(moment) => End { at: moment, count }
    :future => fail Fault.future_time
    :placeholder => fail Fault.placeholder_time
    :unreadable => fail Fault.bad_time
  }
}
