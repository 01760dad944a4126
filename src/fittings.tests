import ./testing/samples { day }

// Reads the fittings of a meter at node "own", on the tenth day of 1971.
fn fittings_of(sent: Str) -> List<Fitting> {
  read(json.decode<List<ListedFitting>>(sent), "own", day(9)).fittings
}

test "an empty list, or a fitting with nothing in it, is one fitting for all time" {
  nulls = `[{"from": null, "until": null, "first_kwh": null, "last_kwh": null, "node": null}]`
  expect fittings_of(each("[]", `[{}]`, nulls))
    == [Fitting { node: "own", from: none, until: none }]
}

test "fittings are put in order of time, with their dials and their nodes" {
  sent = `
    [{"from": "1971-01-10T00:00:00Z", "first_kwh": "1.5"},
     {"until": "1971-01-02T05:45:00+05:45", "last_kwh": 540.0000000000001, "node": "old"},
     {"from": "1971-01-02T00:00:00Z", "until": "1971-01-04T00:00:00Z"}]
    `
  expect fittings_of(sent) == [
    Fitting { node: "old", from: none, until: End { at: day(1), count: 540_000 } },
    Fitting {
      node: "own",
      from: End { at: day(1), count: none },
      until: End { at: day(3), count: none },
    },
    Fitting { node: "own", from: End { at: day(9), count: 1500 }, until: none },
  ]
}

test "a fitting that makes no sense is refused" {
  (members, fault) = each(
    (`"from": "1971-01-02"`, Fault.bad_time),
    (`"until": ""`, Fault.bad_time),
    (`"until": "1971-01-32T00:00:00Z"`, Fault.bad_time),
    (`"until": "1971-01-02T00:00:00Z", "last_kwh": 0.0005`, Fault.bad_dial),
    (`"from": "1971-01-02T00:00:00Z", "first_kwh": 1000000000`, Fault.bad_dial),
    (`"until": "1971-01-10T00:00:01Z"`, Fault.future_time),
    (`"from": "1971-01-01T05:44:59+05:45"`, Fault.placeholder_time),
    (`"from": "2026-03-32T00:00:00+05:45"`, Fault.future_time),
    (`"until": "1971-01-02T00:00:00Z", "first_kwh": 0`, Fault.dial_with_no_time),
    (`"from": "1971-01-02T00:00:00Z", "last_kwh": 0`, Fault.dial_with_no_time),
    (`"from": "1971-01-03T00:00:00Z", "until": "1971-01-02T00:00:00Z"`, Fault.backward),
  )
  _ = fittings_of("[\{{members}}]") catch found {
    expect found is Fault(refused) and refused == fault
    return
  }

  panic("it wasn't refused")
}

test "any three fittings are refused exactly when two of them share a day" {
  // Each covers the days from the first number up to the second, where 0 and 5 are open ends.
  var spans = List<(Int, Int)>()
  for from in 0..5 {
    for until in from + 1..=5 { spans.push((from, until)) }
  }

  for first in spans {
    for second in spans {
      for third in spans {
        listed = [first, second, third].map(((from, until)) => ListedFitting {
          from: if from == 0 { none } else { "{day(from)}" },
          until: if until == 5 { none } else { "{day(until)}" },
        })

        is_shared = [0, 1, 2, 3, 4].any(number => {
          [first, second, third].count(((from, until)) => from <= number < until) > 1
        })

        if is_shared {
          expect read(listed, "own", day(9)) fails Fault.overlap
        } else {
          expect read(listed, "own", day(9)).fittings.size == 3
        }
      }
    }
  }
}
