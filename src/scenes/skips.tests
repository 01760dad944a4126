// Meters that are left out, because they're skipped or weren't there.
import server/scenarios { Peers }
import ../testing/day_village {
  Day, at_both_ends, day_after, day_end, day_start, from, hour, joined_and_left, noon, stuck_branch,
  until,
}
import ../testing/fake_servers { Servers, entry, expect_refusal, midnight_of, with_servers }

with scenarios
with Peers = Servers()

fn dead_branch() -> Day {
  stuck_branch().without_readings("b").with_billed("h", "0", "25")
}

test "a branch meter that wasn't there in the period is left out, unasked" {
  fitting = each(from(midnight_of("2025-02-01")), from(day_end), until(day_start))
  day = Day { ..dead_branch(), fittings: [("b", fitting)] }
  with_servers(() => {
    expect day.rows()
      == ["Worth inspecting", "p | 25 | 10 | 2 | c", "Within the allowance", "c | 1 | 2 | 1"]
    expect not day.run().stdout.contains("Skipped")
  })
}

test "a branch meter that was there for part of the period still divides its section" {
  day = Day { ..dead_branch(), fittings: [("b", from(noon))] }
  with_servers(() => {
    expect day.rows() == [
      "Can't tell",
      "p | at most 70 | 10 | 1 | b",
      "b | unknown | 0 | 1 | c",
      "Within the allowance",
      "c | 1 | 2 | 1",
      "Meters to read or check",
      "b | its own meter | unknown | no meter for part of the period",
    ]
  })
}

test "the plant's meter isn't left out, even if it wasn't there" {
  day = Day {
    fittings: [("p", from(day_end))],
    powerhouse: [],
    billing: at_both_ends("h", "0", "9"),
  }

  with_servers(() => {
    expect day.rows() == [
      "Can't tell",
      "p | unknown | 0 | 1",
      "Meters to read or check",
      "p | its own meter | unknown | no meter for part of the period",
    ]
  })
}

test "skipping a stuck branch meter joins its section to the one above" {
  totals = """
    Generated           100
    Used by households  94
    Lost                6

    """
  with_servers(() => {
    expect stuck_branch().rows()[..2] == ["Worth inspecting", "p | 70 | 10 | 1 | b"]
    expect stuck_branch().run().stdout.contains("Amounts are in kWh.\n\n{totals}")
    expect stuck_branch().run("--skip-branch b").stdout == """
      From 2025-01-01T00:00:00+05:45 to 2025-01-02T00:00:00+05:45
      The allowance is 10% of what a section was supplied. Amounts are in kWh.
      Skipped: b

      {totals}
      No section is certain to have lost more than the allowance.

      Within the allowance
        Section  Lost  Allowance  Households  Runs to
        p        5     10         2           c
        c        1     2          1           the end of the line

      """
  })
}

test "skipping a dead branch meter shows the loss that it hid" {
  with_servers(() => {
    expect dead_branch().rows()[..3]
      == ["Can't tell", "p | at most 70 | 10 | 1 | b", "b | unknown | 0 | 1 | c"]
    expect dead_branch().rows("--skip-branch b")
      == ["Worth inspecting", "p | 25 | 10 | 2 | c", "Within the allowance", "c | 1 | 2 | 1"]
    expect dead_branch().with_billed("h", "5", "5").rows("--skip-branch b")[..3] == [
      "Worth inspecting",
      "p | 50 | 10 | 2 | c",
      "Before walking p, check these dials, which didn't move: household h",
    ]
  })
}

test "two branch meters in a row can be skipped, and each is named once" {
  options = "--skip-branch c --skip-branch b --skip-branch c --meters"
  with_servers(() => {
    expect stuck_branch().run(options).stdout.lines()[2] == "Skipped: c, b"
    expect stuck_branch().rows(options) == [
      "Within the allowance",
      "p | 6 | 10 | 3",
      "All meters",
      "p | its own meter | 100",
      "p | household g | 30",
      "p | household h | 45",
      "p | household k | 19",
    ]
  })
}

test "a branch meter that wasn't there is named if an option skips it" {
  day = Day { ..dead_branch(), fittings: [("b", from(day_after))] }
  with_servers(() => {
    expect day.run("--skip-branch b").stdout.lines()[2] == "Skipped: b"
    expect day.rows("--skip-branch b") == day.rows()
  })
}

test "an id that isn't a meter of that kind, or is the plant's, exits with 2" {
  (options, message) = each(
    ("--skip-branch p", "can't skip p, which is the plant's meter"),
    ("--skip-branch h", "can't skip h, which isn't a branch meter"),
    ("--skip-branch b --skip-branch pole", "can't skip pole, which isn't a branch meter"),
    ("--skip-household b", "can't skip b, which isn't a household"),
    ("--skip-household x", "can't skip x, which isn't a household"),
    (
      "--skip-household x --skip-branch y",
      "y, which isn't a branch meter in the wiring tree; can't skip x",
    ),
  )
  day = Day { ..stuck_branch(), poles: ["pole"] }
  with_servers(() => expect_refusal(day.run(options), 2, message))
}

test "a skipped branch meter's fittings and readings are still checked" {
  day = stuck_branch()
  overlapping = Day { ..day, fittings: [("b", until(noon)), ("b", from(hour(11)))] }
  read_outside = Day { ..day, fittings: [("b", from(day_after))] }
  unreadable = Day { ..day, powerhouse: day.powerhouse + [entry("b", noon, "-1")] }
  with_servers(() => {
    expect_refusal(overlapping.run("--skip-branch b"), 3, "node b, two of them overlap")
    expect_refusal(read_outside.run("--skip-branch b"), 3, "outside their fittings: branch meter b")
    expect_refusal(read_outside.run(), 3, "outside their fittings: branch meter b")
    expect_refusal(unreadable.run("--skip-branch b"), 1, "the reading of b dated")
  })
}

test "a skipped household is still counted, but has no row" {
  day = stuck_branch().without_readings("g").with_billed("h", "5", "5")
  options = "--skip-household h --skip-branch b"
  with_servers(() => {
    expect day.run(options).stdout.lines()[2] == "Skipped: b, household h"
    expect day.rows(options) == [
      "Can't tell",
      "p | at most 80 | 10 | 2 | c",
      "Within the allowance",
      "c | 1 | 2 | 1",
      "Meters to read or check",
      "p | household g | unknown | no readings",
    ]
    expect not day.rows("{options} --meters").any(row => row.contains("household h"))
  })
}

test "a skipped household could have used anything, whatever its fittings' dials say" {
  day = Day {
    fittings: [("h", until(noon, "500")), ("h", from(noon, "0") + ", " + until(hour(18), "30"))],
    billing: [entry("h", day_start, "500")],
  }

  with_servers(() => {
    expect day.rows()[..2] == ["Worth inspecting", "p | 70 | 10 | 1"]
    expect day.rows("--skip-household h") == ["Can't tell", "p | at most 100 | 10 | 1"]
    expect day.run("--skip-household h").stdout.contains("Used by households  unknown\n")
  })
}

test "skipping a former member only names it, and its readings are still checked" {
  day = joined_and_left("900")
  with_servers(() => {
    expect day.run("--skip-household g").stdout
      == day.run().stdout.replace("in kWh.\n", "in kWh.\nSkipped: household g\n")
    expect_refusal(joined_and_left("905").run("--skip-household g"), 3, "fittings: household g")
  })
}

test "a household that's billed but isn't in the wiring can't be skipped" {
  day = stuck_branch().with_billed("x", "0", "1")
  with_servers(() => expect_refusal(day.run("--skip-household x"), 2, "can't skip x"))
}

test "a branch meter and a household with the same id are skipped apart" {
  day = Day {
    branches: ["b"],
    households: [("b", "b")],
    powerhouse: at_both_ends("p", "0", "100") + at_both_ends("b", "0", "95"),
    billing: at_both_ends("b", "0", "60"),
  }

  with_servers(() => {
    expect day.rows("--skip-branch b") == ["Worth inspecting", "p | 40 | 10 | 1"]
    expect day.rows("--skip-household b")
      == ["Can't tell", "b | at most 95 | 9.5 | 1", "Within the allowance", "p | 5 | 10 | 0 | b"]
  })
}
