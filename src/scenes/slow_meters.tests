// Branch meters that count too little.
import server/scenarios { Peers }
import ../testing/day_village { Day, at_both_ends, findings_of }
import ../testing/fake_servers { Servers, with_servers }

with scenarios
with Peers = Servers()

fn slow_branch() -> Day {
  Day {
    branches: ["b"],
    households: [("g", "p"), ("h", "b")],
    powerhouse: at_both_ends("p", "0", "100") + at_both_ends("b", "0", "20"),
    billing: at_both_ends("g", "0", "30") + at_both_ends("h", "0", "68"),
  }
}

const check_dials = "Before walking p, check these dials, which didn't move:"

const check_slow =
  "Before walking p, check these meters, which counted less than was drawn below them:"

test "a flagged section names the branch meter that counted less than was drawn below it" {
  with_servers(() => {
    expect findings_of(slow_branch().run()) == """
      Worth inspecting: the smallest possible loss is over the allowance
        Section  Lost  Allowance  Households  Runs to
        p        50    10         1           b
        {check_slow} b

      More drawn than supplied: check the meters and the wiring tree
        Section  Lost         Allowance  Households  Runs to
        b        at most -48  2          1           the end of the line

      """
  })
}

test "the line on slow meters follows the one on dials, and doesn't repeat a name from it" {
  stuck = Day {
    ..slow_branch(),
    powerhouse: at_both_ends("p", "0", "100") + at_both_ends("b", "7", "7"),
  }

  with_servers(() => {
    expect slow_branch().with_billed("g", "5", "5").rows()[1..5] == [
      "p | 80 | 10 | 1 | b",
      "{check_dials} household g",
      "{check_slow} b",
      "More drawn than supplied",
    ]
    expect stuck.rows()[1..4]
      == ["p | 70 | 10 | 1 | b", "{check_dials} b", "More drawn than supplied"]
  })
}

test "a branch meter that counted all that was drawn below it isn't named" {
  with_servers(() => {
    expect slow_branch().with_billed("h", "0", "20").rows()
      == ["Worth inspecting", "p | 50 | 10 | 1 | b", "Within the allowance", "b | 0 | 2 | 1"]
  })
}

test "a slow meter above an unread one is named only once that one is skipped" {
  day = Day {
    branches: ["b", "c"],
    parents: Map.of_pairs([("c", "b")]),
    households: [("h", "c")],
    powerhouse: at_both_ends("p", "0", "100") + at_both_ends("b", "0", "20"),
    billing: at_both_ends("h", "0", "68"),
  }

  with_servers(() => {
    expect day.rows() == [
      "Worth inspecting",
      "p | 80 | 10 | 0 | b",
      "Can't tell",
      "b | at most 20 | 2 | 0 | c",
      "c | unknown | 0 | 1",
      "Meters to read or check",
      "c | its own meter | unknown | no readings",
    ]
    expect day.rows("--skip-branch c") == [
      "Worth inspecting",
      "p | 80 | 10 | 0 | b",
      "{check_slow} b",
      "More drawn than supplied",
      "b | at most -48 | 2 | 1",
    ]
  })
}
