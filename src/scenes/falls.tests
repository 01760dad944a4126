// Readings that go backward, and the lines that name them.
import server/scenarios { Peers }
import ../testing/day_village {
  Day, at_both_ends, day_end, day_start, findings_of, from, hour, noon, until,
}
import ../testing/fake_servers { Servers, entry, with_servers }
import ../testing/fall_model { Logbook }
import ../testing/printed

with scenarios
with Peers = Servers()

test "each meter that went backward has a line under the table, with its first fall" {
  hourly = List.filled_by(25, at => {
    kwh = if at is 12 | 18 { 0 } else { 5000 + 100 * at }
    entry("p", if at == 24 { day_end } else { hour(at) }, "{kwh}")
  })

  day = Day { powerhouse: hourly, billing: at_both_ends("h", "10", "4") }
  of_plant = "  p read 6,100 at {hour(11)}, and 0 at {noon}\n"
  of_household = "  household h read 10 at {day_start}, and 4 at {day_end}\n"
  backward = "unknown  readings go backward or disagree\n"
  with_servers(() => {
    expect day.rows()[..2] == ["Can't tell", "p | unknown | 0 | 1"]
    expect findings_of(day.run(each("", "--meters"))).ends_with(
      "its own meter  {backward}  p        household h    {backward}{of_plant}{of_household}"
    )
    expect findings_of(day.run("--skip-household h")).ends_with("{backward}{of_plant}")
  })
}

test "two readings at the same moment are named with the higher one first" {
  (first, second) = each(("40", "40.5"), ("40.5", "40"))
  at = "2025-01-01T06:15:00Z"
  day = Day {
    billing: at_both_ends("h", "0", "95") + [entry("h", at, first), entry("h", at, second)],
  }

  with_servers(() => {
    expect day.rows().last() == "household h read 40.5 at {noon}, and 40 at {noon}"
  })
}

test "a fitting's first dial is named as a reading is" {
  day = Day {
    fittings: [("h", until(noon, "60")), ("h", from(noon, "50"))],
    billing: at_both_ends("h", "10", "45"),
  }

  with_servers(() => {
    expect day.rows().last() == "household h read 50 at {noon}, and 45 at {day_end}"
  })
}

test "every row that says that readings go backward has a line with the first fall" (
  logs: [Logbook; 4],
  lists_all_meters: Bool,
) {
  [p, g, b, h] = logs
  day = Day {
    branches: ["b"],
    households: [("g", "p"), ("h", "b")],
    fittings: p.fittings("p") + g.fittings("g") + b.fittings("b") + h.fittings("h"),
    powerhouse: p.entries("p") + b.entries("b"),
    billing: g.entries("g") + h.entries("h"),
  }

  names: List<Text> = ["p", "household g", "b", "household h"]
  with_servers(() => {
    shown = printed.parse(day.run(if lists_all_meters { "--meters" } else { "" }).stdout)
    backward = shown.meters.filter(row => row.problem == "readings go backward or disagree")
    expect shown.falls == backward.map(row => {
      name = if row.name == "its own meter" { row.section } else { row.name }
      log = logs[names.find(name) else panic("that's no meter")]
      "  {name} {log.first_fall() else panic("its readings agree")}"
    })
  })
}

test "a household that moved, and fell in both places, has a row and a line for each" {
  day = Day {
    branches: ["b"],
    households: [("h", "b")],
    fittings: [("h", until(noon, "5") + `, "node": "p"`), ("h", from(noon, "50"))],
    powerhouse: at_both_ends("p", "0", "100") + at_both_ends("b", "0", "50"),
    billing: at_both_ends("h", "10", "45"),
  }

  with_servers(() => {
    expect day.rows() == [
      "Can't tell",
      "p | at most 50 | 10 | 1 | b",
      "b | at most 50 | 5 | 1",
      "Meters to read or check",
      "p | household h | unknown | readings go backward or disagree",
      "b | household h | unknown | readings go backward or disagree",
      "household h read 10 at {day_start}, and 5 at {noon}",
      "household h read 50 at {noon}, and 45 at {day_end}",
    ]
  })
}

test "a fall has no line if its meter's row gives another problem" {
  day = Day { fittings: [("p", from(noon, "60"))], powerhouse: [entry("p", day_end, "40")] }
  with_servers(() => {
    expect day.rows() == [
      "Can't tell",
      "p | unknown | 0 | 1",
      "Meters to read or check",
      "p | its own meter | unknown | no meter for part of the period",
    ]
  })
}
