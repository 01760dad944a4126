import json
import ./fittings { ListedFitting }

fn day(number: Int) -> Moment { Moment.epoch() + 24h * number }

// Each end is a day and the dial then, in whole kWh.
fn fitted(from: (Int, Int?)?, until: (Int, Int?)?) -> ListedFitting {
  ListedFitting {
    from: from.map(end => "{day(end.0)}"),
    until: until.map(end => "{day(end.0)}"),
    first_kwh: from.map(end => json.encode_raw(end.1)),
    last_kwh: until.map(end => json.encode_raw(end.1)),
  }
}

fn history_of(listed: [ListedFitting]) -> History { fittings.read(listed, "own", day(99)) }

fn reading(number: Int, kwh: Int) -> Reading { Reading { at: day(number), count: kwh * 1000 } }

test "a reading belongs to the one fitting whose time includes it" {
  history = history_of([fitted((2, 0), (4, 9)), fitted((4, 0), (6, 9)), fitted((8, 0), none)])
  expect [1, 2, 3, 4, 5, 6, 7, 8, 50].map(number => owner_of(reading(number, 5), history)) == [
    :unexplained,
    :fitting(0),
    :fitting(0),
    :ignored,
    :fitting(1),
    :fitting(1),
    :unexplained,
    :fitting(2),
    :fitting(2),
  ]
}

test "a reading outside the fittings has to equal the dial just before it or just after it" {
  history =
    history_of([fitted((2, 1), (4, 2)), fitted((6, 3), (8, 4)), fitted((10, none), (12, 5))])
  (number, dials) = each((1, "1"), (5, "2 3"), (9, "4"), (13, "5"))
  expect [0, 1, 2, 3, 4, 5, 6]
      .filter(kwh => explains(history, [reading(3, 7), reading(number, kwh)]))
      .map(kwh => "{kwh}")
      .join(" ")
    == dials
}
