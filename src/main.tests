// Tests of the command and its options. Its other tests are in src/scenes, by subject.
import server/scenarios {
  Behavior, CommandResult, Peers, checkpoint, run_command, set_peer, set_peer_behavior,
}
import ./testing/day_village { Day, at_both_ends, findings_of, lost_ten }
import ./testing/fake_servers {
  Served, Servers, credentials_sent, entry, expect_refusal, midnight_of, paged, server_addresses,
  with_servers, with_settings,
}
import ./testing/printed
import ./testing/quarter_village { also_billing, branch_readings, hill_village, quarter_report }

with scenarios
with Peers = Servers()

test "it flags the section whose loss the gaps can't explain" {
  with_servers(() => {
    expect hill_village.run() == CommandResult { stdout: quarter_report }
  })
}

test "the allowance decides what's flagged" {
  with_servers(() => {
    expect hill_village.run("--allowance 449.999kWh").stdout.contains("Worth inspecting")
    expect hill_village.run("--allowance 450kWh").stdout.contains("No section is certain")
    expect hill_village.run("--allowance 37.49%").stdout.contains("Worth inspecting")
    expect hill_village.run("--allowance 37.5%").stdout.contains("No section is certain")
  })
}

test "--meters lists each meter's range" {
  all_meters = """
    All meters
      Section  Meter           Used        Problem
      plant    its own meter   2,000
      plant    household mill  450
      bazaar   its own meter   1,200
      bazaar   household shop  220 to 350
      bazaar   household inn   0 to 400
      ridge    its own meter   300
      ridge    household farm  unknown     no reading at or after the end

    """
  with_servers(() => {
    expect hill_village.run("--meters").stdout.ends_with(all_meters)
  })
}

test "a wrong option or a missing address exits with 2" {
  with_settings([], () => {
    expect run_command("--from 2026-10-01").exit_code == 2
    wrong = hill_village.run("--allowance 10")
    expect wrong.exit_code == 2 and wrong.stderr.contains("--allowance must be")
    expect hill_village.run()
      == CommandResult { exit_code: 2, stderr: "village-power: POWERHOUSE_URL isn't set\n" }
  })
}

test "--help gives both ways to skip a meter" {
  with_servers(() => {
    help = run_command("--help").stdout
    expect help.contains("--skip-branch ID") and help.contains("--skip-household ID")
  })
}

// ## When something is wrong

test "whatever the network does, there's the whole report or none" {
  with_servers(() => {
    run = simulate(() => hill_village.run())
    expect run.stdout == if run.exit_code == 0 { quarter_report } else { "" }
  })
}

test "a billing server that fails now and then can't change the report" {
  with_servers(() => {
    set_peer("billing", :flaky(30))
    run = simulate(only: [], () => hill_village.run())
    expect run == CommandResult { stdout: quarter_report }
      or (run.exit_code == 1 and run.stdout == "")
  })
}

test "a busy server is tried three times" {
  with_servers(() => {
    set_peer("billing", :status(503))
    since = checkpoint()
    expect_refusal(hill_village.run(), 1, "can't get the billing server's readings")
    expect since.outgoing_calls("GET /readings").count(call => call.peer == "billing") == 3
  })
}

test "a server that hangs, or doesn't send what it should, exits with 1" {
  behavior = each(
    Behavior { delay: 1h },
    Behavior { response: :status(404) },
    Behavior { body: "<html>" },
    Behavior { body: "\{}" },
  )
  (path, message) = each(("/wiring", "the wiring tree"), ("/readings", "the powerhouse's readings"))
  with_servers(() => {
    set_peer_behavior("powerhouse", Behavior { ..behavior, path })
    expect_refusal(hill_village.run(), 1, "can't get {message}")
  })
}

test "a server is given a minute to answer" {
  with_servers(() => {
    set_peer_behavior("billing", Behavior { delay: 59s })
    expect hill_village.run() == CommandResult { stdout: quarter_report }
    set_peer_behavior("billing", Behavior { delay: 61s })
    expect_refusal(hill_village.run(), 1, "can't get the billing server's readings")
  })
}

test "a redirect isn't followed" {
  path = each("/wiring", "/readings")
  with_servers(() => {
    moved = Behavior { response: :status(302), path, headers: [("location", "/moved")] }
    set_peer_behavior("powerhouse", moved)
    since = checkpoint()
    expect_refusal(hill_village.run(), 1, "can't get the")
    expect since.outgoing_calls("GET /moved").is_empty()
  })
}

test "wiring that isn't a tree exits with 3" {
  with_servers(() => {
    body = `{"nodes": [{"id": "a", "metered": true}, {"id": "b", "parent": "b"}], "households": []}`
    set_peer_behavior("powerhouse", Behavior { path: "/wiring", body })
    expect_refusal(hill_village.run(), 3, "the wiring tree is wrong: node b is fed from a loop")
  })
}

test "a household that's billed but isn't in the tree exits with 3" {
  served = also_billing(entry(`new\nhouse`, midnight_of("2026-12-01"), "5"))
  with_servers(() => expect_refusal(served.run(), 3, "no meter in the wiring tree: household new"))
}

test "an entry that's to be ignored doesn't stop the report" {
  served = also_billing(
    each(
      `{"meter": "farm", "at": null, "kwh": null}`,
      `{"meter": "farm", "at": "2027-01-02T00:00:00+05:45", "kwh": 43.33333, "estimated": true}`,
      `{"meter": "farm", "at": "2083-03-32T00:00:00+05:45", "kwh": 20}`,
    )
  )
  with_servers(() => {
    run = served.run()
    expect run.exit_code == 0 and run.stdout == quarter_report
  })
}

test "a reading that can't be understood exits with 1, and names its meter" {
  served = also_billing(entry("farm", midnight_of("2026-11-01"), "-1"))
  with_servers(() => expect_refusal(served.run(), 1, "in the reading of farm dated"))
}

test "a glitch at the very start or end of the period doesn't get a section flagged" {
  // The plant's meter really showed 50,000 and 52,000, and its section lost only 50.
  (first, last) = each(("0", "52000"), ("50000", "57000"))
  readings = branch_readings[2..] + [
    entry("plant", midnight_of("2026-09-30"), "49980"),
    entry("plant", midnight_of("2026-10-01"), first),
    entry("plant", midnight_of("2027-01-01"), last),
    entry("plant", midnight_of("2027-01-02"), "52020"),
  ]
  with_servers(() => {
    shown = printed.parse(Served { ..hill_village, powerhouse: paged(readings) }.run().stdout)
    expect shown.sections.filter(row => row.verdict == :inspect).map(row => row.id) == ["bazaar"]
    expect shown.meters[0].section == "plant"
    expect shown.meters[0].problem == "readings go backward or disagree"
  })
}

test "each token goes to its own server alone" {
  tokens: List<Text> = ["POWERHOUSE_TOKEN=first-placeholder", "BILLING_TOKEN=second-placeholder"]
  with_settings(server_addresses() + tokens, () => {
    expect hill_village.run() == CommandResult { stdout: quarter_report }
    expect credentials_sent() == Set.of([
      ("powerhouse", "Bearer first-placeholder"),
      ("billing", "Bearer second-placeholder"),
    ])
  })
}

test "a token isn't sent in the clear" {
  (server, other) = each(("POWERHOUSE", "BILLING"), ("BILLING", "POWERHOUSE"))
  all: List<Text> = [
    "{server}_URL=http://plain.example",
    "{server}_TOKEN=placeholder",
    "{other}_URL=https://other.example",
  ]
  with_settings(all, () => {
    expect_refusal(
      hill_village.run(),
      2,
      "village-power: {server}_TOKEN must be just the token, and needs {server}_URL to be https",
    )
  })
}

// ## One day, in a village of a few meters

test "either server may send a null for estimated, and end its pages with an empty next" {
  day = Day {
    powerhouse: at_both_ends("p", `0, "estimated": null`, `100, "estimated": null`),
    billing: at_both_ends("h", `0, "estimated": null`, `90, "estimated": null`),
    last_next: `""`,
  }

  with_servers(() => {
    since = checkpoint()
    expect findings_of(day.run()) == lost_ten
    expect since.outgoing_calls("GET /readings").map(call => call.peer).sorted()
      == ["billing", "powerhouse"]
  })
}

test "floating-point noise in a dial is passed over, from either server" {
  day = Day {
    powerhouse: at_both_ends("p", "0", each("100", "100.00000000000001")),
    billing: at_both_ends(
      "h",
      "960",
      each("1050.0000000000002", "1049.9999999999998", "1049.999999"),
    ),
  }

  with_servers(() => { expect findings_of(day.run()) == lost_ten })
}

test "a dial that's further from a watt-hour exits with 1, and names its meter" {
  day = Day { billing: at_both_ends("h", "960", each("1049.999998", "1050.0005")) }
  with_servers(() => {
    run = day.run()
    expect run.exit_code == 1 and run.stdout == "" and run.stderr.contains("the reading of h dated")
  })
}
