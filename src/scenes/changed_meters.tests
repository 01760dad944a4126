// Meters that are fitted, replaced, moved or removed.
import server/scenarios { CommandResult, Peers }
import ../testing/day_village {
  Day, at_both_ends, day_end, day_start, from, hour, joined_and_left, noon, until,
}
import ../testing/fake_servers { Served, Servers, entry, expect_refusal, midnight_of, with_servers }
import ../testing/quarter_village { hill_village, quarter_report }

with scenarios
with Peers = Servers()

test "wrong fittings exit with 3, and name their household or node" {
  wrong: List<List<Text>> = [
    [until(noon), from(hour(11))],
    [from(hour(11)), from(noon)],
    ["{from(noon)}, {until(noon)}"],
    [from(midnight_of("2083-01-01"))],
    [until(midnight_of("2083-03-32"))],
    [`"last_kwh": 5`],
    [`"first_kwh": 5`],
    [`"node": "x"`],
    [until(midnight_of("2019-06-01")), until(midnight_of("2018-06-01"))],
  ]
  (id, named) = each(("h", "household h"), ("b", "node b"), ("p", "node p"))
  fittings = wrong[each(0..wrong.size)].map(members => ("{id}", members))
  day = Day { branches: ["b"], fittings, billing: [] }
  with_servers(() => expect_refusal(day.run(), 3, named))
}

test "a fitting on a pole exits with 3" {
  day = Day { poles: ["b"], fittings: [("b", from(noon))], billing: [] }
  with_servers(() => expect_refusal(day.run(), 3, "node b"))
}

test "a fitting's bad time or dial exits with 1" {
  (id, named) = each(("h", "household h"), ("p", "node p"))
  members = each(from(noon, "-1"), from("yesterday"), `"first_kwh": -1`, until(noon, "true"))
  day = Day { fittings: [(id, members)], billing: [] }
  with_servers(() => expect_refusal(day.run(), 1, named))
}

test "null or empty fittings change nothing, even on a pole" {
  wiring = hill_village.wiring.replace(`{"id"`, `{"fittings": ` + each("null", "[]") + `, "id"`)
  with_servers(() => {
    expect Served { ..hill_village, wiring }.run() == CommandResult { stdout: quarter_report }
  })
}

test "a former member whose dial has moved since exits with 3" {
  with_servers(() => {
    expect joined_and_left("900").run().exit_code == 0
    expect joined_and_left("905").run() == CommandResult {
      exit_code: 3,
      stderr: "village-power: these have readings from outside their fittings: household g\n",
    }
  })
}

test "each meter that's read outside its fittings is named, along with any that isn't listed" {
  var day = joined_and_left("905")
  day.fittings.push(("p", from(noon)))
  day.billing.append([entry("k", noon, "0"), entry("x", noon, "0")])
  message = "these have readings, but no meter in the wiring tree: household x; "
    + "these have readings from outside their fittings: branch meter p, household g, household k\n"
  with_servers(() => expect_refusal(day.run(), 3, message))
}

test "a blank, an estimate or a future date outside the fittings doesn't stop the report" {
  var day = joined_and_left(each("null", `905, "estimated": true`))
  day.billing.push(entry("g", midnight_of("2083-01-01"), "905"))
  with_servers(() => { expect day.run().exit_code == 0 })
}

test "a replaced meter is followed, if it was read as it came out" {
  billing = at_both_ends("h", "500", "30") + [entry("h", noon, "540"), entry("h", noon, "0")]
  read = Day { fittings: [("h", until(noon, "540")), ("h", from(noon, "0"))], billing }
  unread = Day { fittings: [("h", until(noon)), ("h", from(noon, "0"))], billing }
  with_servers(() => {
    expect read.rows() == ["Worth inspecting", "p | 30 | 10 | 1"]
    expect unread.rows() == [
      "Can't tell",
      "p | at most 70 | 10 | 1",
      "Meters to read or check",
      "p | household h | at least 30 | not read when fitted or removed",
    ]
  })
}

test "a household only counts while it's a member" {
  with_servers(() => {
    expect joined_and_left("900").rows("--meters") == [
      "Worth inspecting",
      "p | 50 to 70 | 10 | 1",
      "All meters",
      "p | its own meter | 100",
      "p | household h | 30 to 50",
    ]
  })
}

test "a household that moved is subtracted from the section that it was in at the time" {
  moved = Day {
    branches: ["b"],
    households: [("h", "b")],
    fittings: [("h", until(noon, "45") + `, "node": "p"`), ("h", from(noon, "45"))],
    powerhouse: at_both_ends("p", "0", "100") + at_both_ends("b", "0", "50"),
    billing: at_both_ends("h", "0", "65"),
  }

  within_section = Day {
    ..moved,
    branches: [],
    poles: ["b"],
    powerhouse: at_both_ends("p", "0", "100"),
  }

  with_servers(() => {
    expect moved.run().stdout.contains("Used by households  65\n")
    expect moved.rows("--meters") == [
      "Worth inspecting",
      "b | 30 | 5 | 1",
      "Within the allowance",
      "p | 5 | 10 | 1 | b",
      "All meters",
      "p | its own meter | 100",
      "p | household h | 45",
      "b | its own meter | 50",
      "b | household h | 20",
    ]
    expect within_section.rows("--meters") == [
      "Worth inspecting",
      "p | 35 | 10 | 1",
      "All meters",
      "p | its own meter | 100",
      "p | household h | 65",
    ]
  })
}

fn branch_out_from(removed: Str) -> Day {
  Day {
    branches: ["b"],
    households: [("h", "b")],
    fittings: [("b", until(removed, "740")), ("b", from(noon, "0"))],
    powerhouse: at_both_ends("p", "0", "100") + at_both_ends("b", "700", "45"),
    billing: at_both_ends("h", "0", "60"),
  }
}

test "a branch has no upper limit if its meter was out" {
  with_servers(() => {
    expect branch_out_from(hour(10)).rows() == [
      "Worth inspecting",
      "b | at least 25 | 8.5 | 1",
      "Can't tell",
      "p | at most 15 | 10 | 0 | b",
      "Meters to read or check",
      "b | its own meter | at least 85 | no meter for part of the period",
    ]
    expect branch_out_from(noon).rows()
      == ["Worth inspecting", "b | 25 | 8.5 | 1", "p | 15 | 10 | 0 | b"]
  })
}

test "a household that was cut off used nothing, but one with no meter could have used anything" {
  cut_off = Day {
    fittings: [("h", until(hour(10), "740")), ("h", from(noon, "0"))],
    billing: at_both_ends("h", "700", "45"),
  }

  connected = Day {
    ..cut_off,
    fittings: cut_off.fittings + [("h", "{from(hour(10))}, {until(noon)}")],
  }

  with_servers(() => {
    expect cut_off.rows() == ["Worth inspecting", "p | 15 | 10 | 1"]
    expect connected.rows() == [
      "Can't tell",
      "p | at most 15 | 10 | 1",
      "Meters to read or check",
      "p | household h | at least 85 | not read when fitted or removed",
    ]
  })
}

test "a stuck meter is pointed out, even though it was replaced" {
  day = Day {
    fittings: [("h", until(noon, "500")), ("h", from(noon, "0"))],
    billing: at_both_ends("h", "500", "30"),
  }

  with_servers(() => {
    expect day.rows() == [
      "Worth inspecting",
      "p | 70 | 10 | 1",
      "Before walking p, check these dials, which didn't move: household h",
      "Meters to read or check",
      "p | household h | 30 | dial didn't move",
    ]
  })
}

test "only the wiring's dates disconnect a household that billing has no readings for" {
  absent = Day { fittings: [("h", each(until(day_start), from(day_end)))], billing: [] }
  joined = Day { fittings: [("h", from(noon, "0"))], billing: [] }
  unclear: List<Text> = ["Can't tell", "p | at most 100 | 10 | 1", "Meters to read or check"]
  with_servers(() => {
    expect absent.rows() == ["Worth inspecting", "p | 100 | 10 | 0"]
    expect joined.rows() == unclear + ["p | household h | unknown | no reading at or after the end"]
    expect Day { fittings: [], billing: [] }.rows()
      == unclear + ["p | household h | unknown | no readings"]
  })
}
