// Dials that didn't move.
import server/scenarios { Peers }
import ../testing/day_village {
  Day, at_both_ends, day_after, day_before, day_start, findings_of, noon,
}
import ../testing/fake_servers { Servers, entry, with_servers }

with scenarios
with Peers = Servers()

test "a flagged section names the household whose dial didn't move" {
  day = Day { billing: at_both_ends("h", "5", each("5", "5.000000000000001")) }
  with_servers(() => {
    expect findings_of(day.run()) == """
      Worth inspecting: the smallest possible loss is over the allowance
        Section  Lost  Allowance  Households  Runs to
        p        100   10         1           the end of the line
        Before walking p, check these dials, which didn't move: household h

      Meters to read or check
        Section  Meter        Used  Problem
        p        household h  0     dial didn't move

      """
  })
}

test "a stuck branch meter is named under the section above it" {
  day = Day {
    branches: ["b"],
    households: [("h", "b"), ("g", "p")],
    powerhouse: at_both_ends("p", "0", "1000") + at_both_ends("b", "70", "70"),
    billing: at_both_ends("h", "0", "950") + at_both_ends("g", "8", "8"),
  }

  with_servers(() => {
    expect findings_of(day.run()) == """
      Worth inspecting: the smallest possible loss is over the allowance
        Section  Lost   Allowance  Households  Runs to
        p        1,000  100        1           b
        Before walking p, check these dials, which didn't move: b, household g

      More drawn than supplied: check the meters and the wiring tree
        Section  Lost          Allowance  Households  Runs to
        b        at most -950  0          1           the end of the line

      Meters to read or check
        Section  Meter          Used  Problem
        p        household g    0     dial didn't move
        b        its own meter  0     dial didn't move

      """
  })
}

test "a dial that didn't move is listed, even in a section that's within the allowance" {
  day = Day {
    households: [("h", "p"), ("g", "p")],
    billing: at_both_ends("h", "0", "95")
      + [entry("g", day_before, "8"), entry("g", day_after, "8")],
  }

  sections = """
    No section is certain to have lost more than the allowance.

    Within the allowance
      Section  Lost  Allowance  Households  Runs to
      p        5     10         2           the end of the line


    """
  to_check = """
    Meters to read or check
      Section  Meter        Used  Problem
      p        household g  0     dial didn't move

    """
  all_meters = """
    All meters
      Section  Meter          Used  Problem
      p        its own meter  100
      p        household h    95
      p        household g    0     dial didn't move

    """
  with_servers(() => {
    expect findings_of(day.run()) == sections + to_check
    expect findings_of(day.run("--meters")) == sections + all_meters
  })
}

test "the plant's dial is listed if it didn't move" {
  day = Day { powerhouse: at_both_ends("p", "70", "70"), billing: at_both_ends("h", "0", "95") }
  with_servers(() => {
    expect findings_of(day.run()).ends_with("""
      Meters to read or check
        Section  Meter          Used  Problem
        p        its own meter  0     dial didn't move

      """)
  })
}

test "a dial that wasn't read at the end isn't said to have stood still" {
  day = Day { billing: [entry("h", day_start, "5"), entry("h", noon, "5")] }
  with_servers(() => {
    expect findings_of(day.run()) == """
      No section is certain to have lost more than the allowance.

      Can't tell: the readings leave it open
        Section  Lost         Allowance  Households  Runs to
        p        at most 100  10         1           the end of the line

      Meters to read or check
        Section  Meter        Used     Problem
        p        household h  unknown  no reading at or after the end

      """
  })
}

test "a dial that may have moved isn't pointed out" {
  day = Day {
    billing: [entry("h", day_before, "5"), entry("h", noon, "5"), entry("h", day_after, "6")],
  }

  with_servers(() => {
    expect findings_of(day.run()) == """
      Worth inspecting: the smallest possible loss is over the allowance
        Section  Lost       Allowance  Households  Runs to
        p        99 to 100  10         1           the end of the line

      """
  })
}
