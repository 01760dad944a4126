import json
import ./fittings { ListedFitting }
import ./testing/samples { at_least, between, day, days, fell, reading, readings_on }
import ./usage { Count, Kwh }

fn sent_dial(count: Int?) -> json.RawJson { json.encode_raw(count.map(units => Kwh.units(units))) }

// Each end is a day and the count then.
fn fitted(from: (Int, Int?)?, until: (Int, Int?)?) -> ListedFitting {
  ListedFitting {
    from: from.map(end => "{day(end.0)}"),
    until: until.map(end => "{day(end.0)}"),
    first_kwh: from.map(end => sent_dial(end.1)),
    last_kwh: until.map(end => sent_dial(end.1)),
  }
}

fn history_of(listed: [ListedFitting]) -> History { fittings.read(listed, "own", day(99)) }

test "a reading belongs to the one fitting whose time includes it" {
  history = history_of([fitted((2, 0), (4, 9)), fitted((4, 0), (6, 9)), fitted((8, 0), none)])
  expect [1, 2, 3, 4, 5, 6, 7, 8, 50].map(number => owner_of(reading(number, 5), history)) == [
    :unexplained,
    :fitting(0),
    :fitting(0),
    :ignored,
    :fitting(1),
    :fitting(1),
    :unexplained,
    :fitting(2),
    :fitting(2),
  ]
}

test "a reading outside the fittings has to equal the dial just before it or just after it" {
  history =
    history_of([fitted((2, 1), (4, 2)), fitted((6, 3), (8, 4)), fitted((10, none), (12, 5))])
  (number, dials) = each((1, "1"), (5, "2 3"), (9, "4"), (13, "5"))
  expect [0, 1, 2, 3, 4, 5, 6]
      .filter(count => explains(history, [reading(3, 7), reading(number, count)]))
      .map(count => "{count}")
      .join(" ")
    == dials
}

// Takes a day and a count for each reading.
fn household_use(listed: [ListedFitting], counts: [(Int, Count)]) -> Usage {
  of_household("h", stints("h", history_of(listed), readings_on(counts), days(10, 20))).usage
}

fn node_use(listed: [ListedFitting], counts: [(Int, Count)]) -> Usage {
  of_node("b", history_of(listed), readings_on(counts), days(10, 20)).usage
}

test "a meter's range is the sum of its fittings' ranges" {
  replaced = [fitted(none, (15, 540)), fitted((15, 0), none)]
  readings: [(Int, Count)] = [(8, 490), (12, 500), (15, 540), (15, 0), (18, 30), (22, 35)]
  expect household_use(replaced, readings) == between(70, 85)
  expect node_use(replaced, readings) == between(70, 85)
}

test "a dial from outside the period limits a range, as a reading would" {
  expect household_use([fitted((5, 10), (25, 70))], []) == between(0, 60)
  expect household_use([fitted((5, 10), (25, 70))], [(8, 20), (22, 50)]) == between(0, 30)
}

test "one fitting's readings never narrow another's range, even if the dial carries on" {
  expect household_use([fitted(none, (15, none)), fitted((15, 45), none)], [(10, 0), (20, 65)])
    == at_least(20, :not_read_at_change)
  expect household_use([fitted(none, (10, 45)), fitted((10, none), none)], [(10, 45), (20, 65)])
    == at_least(0, :not_read_before)
}

test "a reading at a fitting's end stands in for its dial, and has to agree with it" {
  expect household_use([fitted((12, none), (15, none))], [(12, 5), (15, 9)]) == between(4, 4)
  expect household_use([fitted((12, 4), (15, none))], [(12, 5)]) == fell((12, 5), (12, 4))
}

test "a meter with no upper limit takes the problem of its earliest such fitting" {
  backward = fitted((12, 9), (14, 2))
  expect household_use([backward, fitted((16, none), none)], []) == fell((12, 9), (14, 2))
  expect household_use([backward, fitted(none, (11, 3))], []) == at_least(0, :not_read_before)
  expect household_use([fitted((10, none), (20, none))], []) == at_least(0, :never_read)
  expect household_use([fitted((10, none), (19, none))], []) == at_least(0, :not_read_at_change)
}

test "a household uses nothing outside its fittings, but power still passes a node" {
  listed = each(
    [fitted((11, 0), (15, 3)), fitted((15, 0), (20, 4))],
    [fitted((10, 0), (15, 3)), fitted((16, 0), (20, 4))],
    [fitted((10, 0), (15, 3)), fitted((15, 0), (19, 4))],
    [fitted((1, 0), (10, 3)), fitted((15, 0), (20, 7))],
  )
  expect household_use(listed, []) == between(7, 7)
  expect node_use(listed, []) == at_least(7, :meter_out)
}

test "a node's missing meter comes before any other problem" {
  expect node_use([fitted((12, 9), (14, 2))], []) == at_least(0, :meter_out)
  expect node_use([fitted((20, 0), none)], []) == at_least(0, :meter_out)
}

test "a sum can be more than any one dial holds" {
  listed = [fitted((10, 0), (15, 999_999_999_999)), fitted((15, 0), (20, 999_999_999_999))]
  expect node_use(listed, []) == between(1_999_999_999_998, 1_999_999_999_998)
}
