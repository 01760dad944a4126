// Tests of the command and its options. Its other tests are in src/scenes, by subject.
import server/scenarios {
  Behavior, CommandResult, Peers, checkpoint, run_command, set_peer, set_peer_behavior,
}
import ./testing/day_village {
  Day, at_both_ends, day_after, day_end, day_start, findings_of, from, hour, joined_and_left,
  lost_ten, noon, stuck_branch, until,
}
import ./testing/fake_servers {
  Served, Servers, credentials_sent, entry, expect_refusal, midnight_of, paged, server_addresses,
  with_servers, with_settings,
}
import ./testing/printed
import ./testing/quarter_village { also_billing, branch_readings, hill_village, quarter_report }

with scenarios
with Peers = Servers()

test "it flags the section whose loss the gaps can't explain" {
  with_servers(() => {
    expect hill_village.run() == CommandResult { stdout: quarter_report }
  })
}

test "the allowance decides what's flagged" {
  with_servers(() => {
    expect hill_village.run("--allowance 449.999kWh").stdout.contains("Worth inspecting")
    expect hill_village.run("--allowance 450kWh").stdout.contains("No section is certain")
    expect hill_village.run("--allowance 37.49%").stdout.contains("Worth inspecting")
    expect hill_village.run("--allowance 37.5%").stdout.contains("No section is certain")
  })
}

test "--meters lists each meter's range" {
  all_meters = """
    All meters
      Section  Meter           Used        Problem
      plant    its own meter   2,000
      plant    household mill  450
      bazaar   its own meter   1,200
      bazaar   household shop  220 to 350
      bazaar   household inn   0 to 400
      ridge    its own meter   300
      ridge    household farm  unknown     no reading at or after the end

    """
  with_servers(() => {
    expect hill_village.run("--meters").stdout.ends_with(all_meters)
  })
}

test "a wrong option or a missing address exits with 2" {
  with_settings([], () => {
    expect run_command("--from 2026-10-01").exit_code == 2
    wrong = hill_village.run("--allowance 10")
    expect wrong.exit_code == 2 and wrong.stderr.contains("--allowance must be")
    expect hill_village.run()
      == CommandResult { exit_code: 2, stderr: "village-power: POWERHOUSE_URL isn't set\n" }
  })
}

// ## When something is wrong

test "whatever the network does, there's the whole report or none" {
  with_servers(() => {
    run = simulate(() => hill_village.run())
    expect run.stdout == if run.exit_code == 0 { quarter_report } else { "" }
  })
}

test "a billing server that fails now and then can't change the report" {
  with_servers(() => {
    set_peer("billing", :flaky(30))
    run = simulate(only: [], () => hill_village.run())
    expect run == CommandResult { stdout: quarter_report }
      or (run.exit_code == 1 and run.stdout == "")
  })
}

test "a busy server is tried three times" {
  with_servers(() => {
    set_peer("billing", :status(503))
    since = checkpoint()
    expect_refusal(hill_village.run(), 1, "can't get the billing server's readings")
    expect since.outgoing_calls("GET /readings").count(call => call.peer == "billing") == 3
  })
}

test "a server that hangs, or doesn't send what it should, exits with 1" {
  behavior = each(
    Behavior { delay: 1h },
    Behavior { response: :status(404) },
    Behavior { body: "<html>" },
    Behavior { body: "\{}" },
  )
  (path, message) = each(("/wiring", "the wiring tree"), ("/readings", "the powerhouse's readings"))
  with_servers(() => {
    set_peer_behavior("powerhouse", Behavior { ..behavior, path })
    expect_refusal(hill_village.run(), 1, "can't get {message}")
  })
}

test "a server is given a minute to answer" {
  with_servers(() => {
    set_peer_behavior("billing", Behavior { delay: 59s })
    expect hill_village.run() == CommandResult { stdout: quarter_report }
    set_peer_behavior("billing", Behavior { delay: 61s })
    expect_refusal(hill_village.run(), 1, "can't get the billing server's readings")
  })
}

test "a redirect isn't followed" {
  path = each("/wiring", "/readings")
  with_servers(() => {
    moved = Behavior { response: :status(302), path, headers: [("location", "/moved")] }
    set_peer_behavior("powerhouse", moved)
    since = checkpoint()
    expect_refusal(hill_village.run(), 1, "can't get the")
    expect since.outgoing_calls("GET /moved").is_empty()
  })
}

test "wiring that isn't a tree exits with 3" {
  with_servers(() => {
    body = `{"nodes": [{"id": "a", "metered": true}, {"id": "b", "parent": "b"}], "households": []}`
    set_peer_behavior("powerhouse", Behavior { path: "/wiring", body })
    expect_refusal(hill_village.run(), 3, "the wiring tree is wrong: node b is fed from a loop")
  })
}

test "a household that's billed but isn't in the tree exits with 3" {
  served = also_billing(entry(`new\nhouse`, midnight_of("2026-12-01"), "5"))
  with_servers(() => expect_refusal(served.run(), 3, "no meter in the wiring tree: household new"))
}

test "an entry that's to be ignored doesn't stop the report" {
  served = also_billing(
    each(
      `{"meter": "farm", "at": null, "kwh": null}`,
      `{"meter": "farm", "at": "2027-01-02T00:00:00+05:45", "kwh": 43.33333, "estimated": true}`,
      `{"meter": "farm", "at": "2083-03-32T00:00:00+05:45", "kwh": 20}`,
    )
  )
  with_servers(() => {
    run = served.run()
    expect run.exit_code == 0 and run.stdout == quarter_report
  })
}

test "a reading that can't be understood exits with 1, and names its meter" {
  served = also_billing(entry("farm", midnight_of("2026-11-01"), "-1"))
  with_servers(() => expect_refusal(served.run(), 1, "in the reading of farm dated"))
}

test "a glitch at the very start or end of the period doesn't get a section flagged" {
  // The plant's meter really showed 50,000 and 52,000, and its section lost only 50.
  (first, last) = each(("0", "52000"), ("50000", "57000"))
  readings = branch_readings[2..] + [
    entry("plant", midnight_of("2026-09-30"), "49980"),
    entry("plant", midnight_of("2026-10-01"), first),
    entry("plant", midnight_of("2027-01-01"), last),
    entry("plant", midnight_of("2027-01-02"), "52020"),
  ]
  with_servers(() => {
    shown = printed.parse(Served { ..hill_village, powerhouse: paged(readings) }.run().stdout)
    expect shown.sections.filter(row => row.verdict == :inspect).map(row => row.id) == ["bazaar"]
    expect shown.meters[0].section == "plant"
    expect shown.meters[0].problem == "readings go backward or disagree"
  })
}

test "each token goes to its own server alone" {
  tokens: List<Text> = ["POWERHOUSE_TOKEN=first-placeholder", "BILLING_TOKEN=second-placeholder"]
  with_settings(server_addresses() + tokens, () => {
    expect hill_village.run() == CommandResult { stdout: quarter_report }
    expect credentials_sent() == Set.of([
      ("powerhouse", "Bearer first-placeholder"),
      ("billing", "Bearer second-placeholder"),
    ])
  })
}

test "a token isn't sent in the clear" {
  (server, other) = each(("POWERHOUSE", "BILLING"), ("BILLING", "POWERHOUSE"))
  all: List<Text> = [
    "{server}_URL=http://plain.example",
    "{server}_TOKEN=placeholder",
    "{other}_URL=https://other.example",
  ]
  with_settings(all, () => {
    expect_refusal(
      hill_village.run(),
      2,
      "village-power: {server}_TOKEN must be just the token, and needs {server}_URL to be https",
    )
  })
}

// ## One day, in a village of a few meters

test "either server may send a null for estimated, and end its pages with an empty next" {
  day = Day {
    powerhouse: at_both_ends("p", `0, "estimated": null`, `100, "estimated": null`),
    billing: at_both_ends("h", `0, "estimated": null`, `90, "estimated": null`),
    last_next: `""`,
  }

  with_servers(() => {
    since = checkpoint()
    expect findings_of(day.run()) == lost_ten
    expect since.outgoing_calls("GET /readings").map(call => call.peer).sorted()
      == ["billing", "powerhouse"]
  })
}

test "floating-point noise in a dial is passed over, from either server" {
  day = Day {
    powerhouse: at_both_ends("p", "0", each("100", "100.00000000000001")),
    billing: at_both_ends(
      "h",
      "960",
      each("1050.0000000000002", "1049.9999999999998", "1049.999999"),
    ),
  }

  with_servers(() => { expect findings_of(day.run()) == lost_ten })
}

test "a dial that's further from a watt-hour exits with 1, and names its meter" {
  day = Day { billing: at_both_ends("h", "960", each("1049.999998", "1050.0005")) }
  with_servers(() => {
    run = day.run()
    expect run.exit_code == 1 and run.stdout == "" and run.stderr.contains("the reading of h dated")
  })
}

// ## Meters that are fitted, replaced, moved or removed

test "wrong fittings exit with 3, and name their household or node" {
  wrong: List<List<Text>> = [
    [until(noon), from(hour(11))],
    [from(hour(11)), from(noon)],
    ["{from(noon)}, {until(noon)}"],
    [from(midnight_of("2083-01-01"))],
    [until(midnight_of("2083-03-32"))],
    [`"last_kwh": 5`],
    [`"first_kwh": 5`],
    [`"node": "x"`],
    [until(midnight_of("2019-06-01")), until(midnight_of("2018-06-01"))],
  ]
  (id, named) = each(("h", "household h"), ("b", "node b"), ("p", "node p"))
  fittings = wrong[each(0..wrong.size)].map(members => ("{id}", members))
  day = Day { branches: ["b"], fittings, billing: [] }
  with_servers(() => expect_refusal(day.run(), 3, named))
}

test "a fitting on a pole exits with 3" {
  day = Day { poles: ["b"], fittings: [("b", from(noon))], billing: [] }
  with_servers(() => expect_refusal(day.run(), 3, "node b"))
}

test "a fitting's bad time or dial exits with 1" {
  (id, named) = each(("h", "household h"), ("p", "node p"))
  members = each(from(noon, "-1"), from("yesterday"), `"first_kwh": -1`, until(noon, "true"))
  day = Day { fittings: [(id, members)], billing: [] }
  with_servers(() => expect_refusal(day.run(), 1, named))
}

test "null or empty fittings change nothing, even on a pole" {
  wiring = hill_village.wiring.replace(`{"id"`, `{"fittings": ` + each("null", "[]") + `, "id"`)
  with_servers(() => {
    expect Served { ..hill_village, wiring }.run() == CommandResult { stdout: quarter_report }
  })
}

test "a former member whose dial has moved since exits with 3" {
  with_servers(() => {
    expect joined_and_left("900").run().exit_code == 0
    expect joined_and_left("905").run() == CommandResult {
      exit_code: 3,
      stderr: "village-power: these have readings from outside their fittings: household g\n",
    }
  })
}

test "each meter that's read outside its fittings is named, along with any that isn't listed" {
  var day = joined_and_left("905")
  day.fittings.push(("p", from(noon)))
  day.billing.append([entry("k", noon, "0"), entry("x", noon, "0")])
  message = "these have readings, but no meter in the wiring tree: household x; "
    + "these have readings from outside their fittings: branch meter p, household g, household k\n"
  with_servers(() => expect_refusal(day.run(), 3, message))
}

test "a blank, an estimate or a future date outside the fittings doesn't stop the report" {
  var day = joined_and_left(each("null", `905, "estimated": true`))
  day.billing.push(entry("g", midnight_of("2083-01-01"), "905"))
  with_servers(() => { expect day.run().exit_code == 0 })
}

test "a replaced meter is followed, if it was read as it came out" {
  billing = at_both_ends("h", "500", "30") + [entry("h", noon, "540"), entry("h", noon, "0")]
  read = Day { fittings: [("h", until(noon, "540")), ("h", from(noon, "0"))], billing }
  unread = Day { fittings: [("h", until(noon)), ("h", from(noon, "0"))], billing }
  with_servers(() => {
    expect read.rows() == ["Worth inspecting", "p | 30 | 10 | 1"]
    expect unread.rows() == [
      "Can't tell",
      "p | at most 70 | 10 | 1",
      "Meters to read or check",
      "p | household h | at least 30 | not read when fitted or removed",
    ]
  })
}

test "a household only counts while it's a member" {
  with_servers(() => {
    expect joined_and_left("900").rows("--meters") == [
      "Worth inspecting",
      "p | 50 to 70 | 10 | 1",
      "All meters",
      "p | its own meter | 100",
      "p | household h | 30 to 50",
    ]
  })
}

test "a household that moved is subtracted from the section that it was in at the time" {
  moved = Day {
    branches: ["b"],
    households: [("h", "b")],
    fittings: [("h", until(noon, "45") + `, "node": "p"`), ("h", from(noon, "45"))],
    powerhouse: at_both_ends("p", "0", "100") + at_both_ends("b", "0", "50"),
    billing: at_both_ends("h", "0", "65"),
  }

  within_section = Day {
    ..moved,
    branches: [],
    poles: ["b"],
    powerhouse: at_both_ends("p", "0", "100"),
  }

  with_servers(() => {
    expect moved.run().stdout.contains("Used by households  65\n")
    expect moved.rows("--meters") == [
      "Worth inspecting",
      "b | 30 | 5 | 1",
      "Within the allowance",
      "p | 5 | 10 | 1 | b",
      "All meters",
      "p | its own meter | 100",
      "p | household h | 45",
      "b | its own meter | 50",
      "b | household h | 20",
    ]
    expect within_section.rows("--meters") == [
      "Worth inspecting",
      "p | 35 | 10 | 1",
      "All meters",
      "p | its own meter | 100",
      "p | household h | 65",
    ]
  })
}

fn branch_out_from(removed: Str) -> Day {
  Day {
    branches: ["b"],
    households: [("h", "b")],
    fittings: [("b", until(removed, "740")), ("b", from(noon, "0"))],
    powerhouse: at_both_ends("p", "0", "100") + at_both_ends("b", "700", "45"),
    billing: at_both_ends("h", "0", "60"),
  }
}

test "a branch has no upper limit if its meter was out" {
  with_servers(() => {
    expect branch_out_from(hour(10)).rows() == [
      "Worth inspecting",
      "b | at least 25 | 8.5 | 1",
      "Can't tell",
      "p | at most 15 | 10 | 0 | b",
      "Meters to read or check",
      "b | its own meter | at least 85 | no meter for part of the period",
    ]
    expect branch_out_from(noon).rows()
      == ["Worth inspecting", "b | 25 | 8.5 | 1", "p | 15 | 10 | 0 | b"]
  })
}

test "a household that was cut off used nothing, but one with no meter could have used anything" {
  cut_off = Day {
    fittings: [("h", until(hour(10), "740")), ("h", from(noon, "0"))],
    billing: at_both_ends("h", "700", "45"),
  }

  connected = Day {
    ..cut_off,
    fittings: cut_off.fittings + [("h", "{from(hour(10))}, {until(noon)}")],
  }

  with_servers(() => {
    expect cut_off.rows() == ["Worth inspecting", "p | 15 | 10 | 1"]
    expect connected.rows() == [
      "Can't tell",
      "p | at most 15 | 10 | 1",
      "Meters to read or check",
      "p | household h | at least 85 | not read when fitted or removed",
    ]
  })
}

test "a stuck meter is pointed out, even though it was replaced" {
  day = Day {
    fittings: [("h", until(noon, "500")), ("h", from(noon, "0"))],
    billing: at_both_ends("h", "500", "30"),
  }

  with_servers(() => {
    expect day.rows() == [
      "Worth inspecting",
      "p | 70 | 10 | 1",
      "Before walking p, check these dials, which didn't move: household h",
      "Meters to read or check",
      "p | household h | 30 | dial didn't move",
    ]
  })
}

test "only the wiring's dates disconnect a household that billing has no readings for" {
  absent = Day { fittings: [("h", each(until(day_start), from(day_end)))], billing: [] }
  joined = Day { fittings: [("h", from(noon, "0"))], billing: [] }
  unclear: List<Text> = ["Can't tell", "p | at most 100 | 10 | 1", "Meters to read or check"]
  with_servers(() => {
    expect absent.rows() == ["Worth inspecting", "p | 100 | 10 | 0"]
    expect joined.rows() == unclear + ["p | household h | unknown | no reading at or after the end"]
    expect Day { fittings: [], billing: [] }.rows()
      == unclear + ["p | household h | unknown | no readings"]
  })
}

// ## Meters that are left out

fn dead_branch() -> Day {
  stuck_branch().without_readings("b").with_billed("h", "0", "25")
}

test "a branch meter that wasn't there in the period is left out, unasked" {
  fitting = each(from(midnight_of("2025-02-01")), from(day_end), until(day_start))
  day = Day { ..dead_branch(), fittings: [("b", fitting)] }
  with_servers(() => {
    expect day.rows()
      == ["Worth inspecting", "p | 25 | 10 | 2 | c", "Within the allowance", "c | 1 | 2 | 1"]
    expect not day.run().stdout.contains("Skipped")
  })
}

test "a branch meter that was there for part of the period still divides its section" {
  day = Day { ..dead_branch(), fittings: [("b", from(noon))] }
  with_servers(() => {
    expect day.rows() == [
      "Can't tell",
      "p | at most 70 | 10 | 1 | b",
      "b | unknown | 0 | 1 | c",
      "Within the allowance",
      "c | 1 | 2 | 1",
      "Meters to read or check",
      "b | its own meter | unknown | no meter for part of the period",
    ]
  })
}

test "the plant's meter isn't left out, even if it wasn't there" {
  day = Day {
    fittings: [("p", from(day_end))],
    powerhouse: [],
    billing: at_both_ends("h", "0", "9"),
  }

  with_servers(() => {
    expect day.rows() == [
      "Can't tell",
      "p | unknown | 0 | 1",
      "Meters to read or check",
      "p | its own meter | unknown | no meter for part of the period",
    ]
  })
}

test "skipping a stuck branch meter joins its section to the one above" {
  totals = """
    Generated           100
    Used by households  94
    Lost                6

    """
  with_servers(() => {
    expect stuck_branch().rows()[..2] == ["Worth inspecting", "p | 70 | 10 | 1 | b"]
    expect stuck_branch().run().stdout.contains("Amounts are in kWh.\n\n{totals}")
    expect stuck_branch().run("--skip-branch b").stdout == """
      From 2025-01-01T00:00:00+05:45 to 2025-01-02T00:00:00+05:45
      The allowance is 10% of what a section was supplied. Amounts are in kWh.
      Skipped: b

      {totals}
      No section is certain to have lost more than the allowance.

      Within the allowance
        Section  Lost  Allowance  Households  Runs to
        p        5     10         2           c
        c        1     2          1           the end of the line

      """
  })
}

test "skipping a dead branch meter shows the loss that it hid" {
  with_servers(() => {
    expect dead_branch().rows()[..3]
      == ["Can't tell", "p | at most 70 | 10 | 1 | b", "b | unknown | 0 | 1 | c"]
    expect dead_branch().rows("--skip-branch b")
      == ["Worth inspecting", "p | 25 | 10 | 2 | c", "Within the allowance", "c | 1 | 2 | 1"]
    expect dead_branch().with_billed("h", "5", "5").rows("--skip-branch b")[..3] == [
      "Worth inspecting",
      "p | 50 | 10 | 2 | c",
      "Before walking p, check these dials, which didn't move: household h",
    ]
  })
}

test "two branch meters in a row can be skipped, and each is named once" {
  options = "--skip-branch c --skip-branch b --skip-branch c --meters"
  with_servers(() => {
    expect stuck_branch().run(options).stdout.lines()[2] == "Skipped: c, b"
    expect stuck_branch().rows(options) == [
      "Within the allowance",
      "p | 6 | 10 | 3",
      "All meters",
      "p | its own meter | 100",
      "p | household g | 30",
      "p | household h | 45",
      "p | household k | 19",
    ]
  })
}

test "a branch meter that wasn't there is named if an option skips it" {
  day = Day { ..dead_branch(), fittings: [("b", from(day_after))] }
  with_servers(() => {
    expect day.run("--skip-branch b").stdout.lines()[2] == "Skipped: b"
    expect day.rows("--skip-branch b") == day.rows()
  })
}

test "an id that isn't a meter of that kind, or is the plant's, exits with 2" {
  (options, message) = each(
    ("--skip-branch p", "can't skip p, which is the plant's meter"),
    ("--skip-branch h", "can't skip h, which isn't a branch meter"),
    ("--skip-branch b --skip-branch pole", "can't skip pole, which isn't a branch meter"),
    ("--skip-household b", "can't skip b, which isn't a household"),
    ("--skip-household x", "can't skip x, which isn't a household"),
    (
      "--skip-household x --skip-branch y",
      "y, which isn't a branch meter in the wiring tree; can't skip x",
    ),
  )
  day = Day { ..stuck_branch(), poles: ["pole"] }
  with_servers(() => expect_refusal(day.run(options), 2, message))
}

test "a skipped branch meter's fittings and readings are still checked" {
  day = stuck_branch()
  overlapping = Day { ..day, fittings: [("b", until(noon)), ("b", from(hour(11)))] }
  read_outside = Day { ..day, fittings: [("b", from(day_after))] }
  unreadable = Day { ..day, powerhouse: day.powerhouse + [entry("b", noon, "-1")] }
  with_servers(() => {
    expect_refusal(overlapping.run("--skip-branch b"), 3, "node b, two of them overlap")
    expect_refusal(read_outside.run("--skip-branch b"), 3, "outside their fittings: branch meter b")
    expect_refusal(read_outside.run(), 3, "outside their fittings: branch meter b")
    expect_refusal(unreadable.run("--skip-branch b"), 1, "the reading of b dated")
  })
}

test "a skipped household is still counted, but has no row" {
  day = stuck_branch().without_readings("g").with_billed("h", "5", "5")
  options = "--skip-household h --skip-branch b"
  with_servers(() => {
    expect day.run(options).stdout.lines()[2] == "Skipped: b, household h"
    expect day.rows(options) == [
      "Can't tell",
      "p | at most 80 | 10 | 2 | c",
      "Within the allowance",
      "c | 1 | 2 | 1",
      "Meters to read or check",
      "p | household g | unknown | no readings",
    ]
    expect not day.rows("{options} --meters").any(row => row.contains("household h"))
  })
}

test "a skipped household could have used anything, whatever its fittings' dials say" {
  day = Day {
    fittings: [("h", until(noon, "500")), ("h", from(noon, "0") + ", " + until(hour(18), "30"))],
    billing: [entry("h", day_start, "500")],
  }

  with_servers(() => {
    expect day.rows()[..2] == ["Worth inspecting", "p | 70 | 10 | 1"]
    expect day.rows("--skip-household h") == ["Can't tell", "p | at most 100 | 10 | 1"]
    expect day.run("--skip-household h").stdout.contains("Used by households  unknown\n")
  })
}

test "skipping a former member only names it, and its readings are still checked" {
  day = joined_and_left("900")
  with_servers(() => {
    expect day.run("--skip-household g").stdout
      == day.run().stdout.replace("in kWh.\n", "in kWh.\nSkipped: household g\n")
    expect_refusal(joined_and_left("905").run("--skip-household g"), 3, "fittings: household g")
  })
}

test "a household that's billed but isn't in the wiring can't be skipped" {
  day = stuck_branch().with_billed("x", "0", "1")
  with_servers(() => expect_refusal(day.run("--skip-household x"), 2, "can't skip x"))
}

test "a branch meter and a household with the same id are skipped apart" {
  day = Day {
    branches: ["b"],
    households: [("b", "b")],
    powerhouse: at_both_ends("p", "0", "100") + at_both_ends("b", "0", "95"),
    billing: at_both_ends("b", "0", "60"),
  }

  with_servers(() => {
    expect day.rows("--skip-branch b") == ["Worth inspecting", "p | 40 | 10 | 1"]
    expect day.rows("--skip-household b")
      == ["Can't tell", "b | at most 95 | 9.5 | 1", "Within the allowance", "p | 5 | 10 | 0 | b"]
  })
}

test "--help gives both ways to skip a meter" {
  with_servers(() => {
    help = run_command("--help").stdout
    expect help.contains("--skip-branch ID") and help.contains("--skip-household ID")
  })
}
