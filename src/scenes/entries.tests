// What the servers may send, and what's refused.
import server/scenarios { Behavior, Peers, checkpoint, set_peer_behavior }
import ../testing/day_village { Day, at_both_ends, findings_of, from, lost_ten, noon, only_loss }
import ../testing/fake_servers {
  Served, Servers, entry, expect_refusal, midnight_of, paged, with_servers,
}
import ../testing/printed
import ../testing/quarter_village { also_billing, branch_readings, hill_village, quarter_report }

with scenarios
with Peers = Servers()

test "wiring that isn't a tree exits with 3" {
  with_servers(() => {
    body = `{"nodes": [{"id": "a", "metered": true}, {"id": "b", "parent": "b"}], "households": []}`
    set_peer_behavior("powerhouse", Behavior { path: "/wiring", body })
    expect_refusal(hill_village.run(), 3, "the wiring tree is wrong: node b is fed from a loop")
  })
}

test "a household that's billed but isn't in the tree exits with 3" {
  served = also_billing(entry(`new\nhouse`, midnight_of("2026-12-01"), "5"))
  with_servers(() => expect_refusal(served.run(), 3, "no meter in the wiring tree: household new"))
}

test "an entry that's to be ignored doesn't stop the report" {
  served = also_billing(
    each(
      `{"meter": "farm", "at": null, "kwh": null}`,
      `{"meter": "farm", "at": "2027-01-02T00:00:00+05:45", "kwh": 43.33333, "estimated": true}`,
      `{"meter": "farm", "at": "2083-03-32T00:00:00+05:45", "kwh": 20}`,
    )
  )
  with_servers(() => {
    run = served.run()
    expect run.exit_code == 0 and run.stdout == quarter_report
  })
}

test "a reading that can't be understood exits with 1, and names its meter" {
  served = also_billing(entry("farm", midnight_of("2026-11-01"), "-1"))
  with_servers(() => expect_refusal(served.run(), 1, "in the reading of farm dated"))
}

test "a glitch at the very start or end of the period doesn't get a section flagged" {
  // The plant's meter really showed 50,000 and 52,000, and its section lost only 50.
  (first, last) = each(("0", "52000"), ("50000", "57000"))
  readings = branch_readings[2..] + [
    entry("plant", midnight_of("2026-09-30"), "49980"),
    entry("plant", midnight_of("2026-10-01"), first),
    entry("plant", midnight_of("2027-01-01"), last),
    entry("plant", midnight_of("2027-01-02"), "52020"),
  ]
  with_servers(() => {
    shown = printed.parse(Served { ..hill_village, powerhouse: paged(readings) }.run().stdout)
    expect shown.sections.filter(row => row.verdict == :inspect).map(row => row.id) == ["bazaar"]
    expect shown.meters[0].section == "plant"
    expect shown.meters[0].problem == "readings go backward or disagree"
  })
}

test "either server may send a null for estimated, and end its pages with an empty next" {
  day = Day {
    powerhouse: at_both_ends("p", `0, "estimated": null`, `100, "estimated": null`),
    billing: at_both_ends("h", `0, "estimated": null`, `90, "estimated": null`),
    last_next: `""`,
  }

  with_servers(() => {
    since = checkpoint()
    expect findings_of(day.run()) == lost_ten
    expect since.outgoing_calls("GET /readings").map(call => call.peer).sorted()
      == ["billing", "powerhouse"]
  })
}

test "floating-point noise in a dial is passed over, from either server" {
  day = Day {
    powerhouse: at_both_ends("p", "0", each("100", "100.00000000000001")),
    billing: at_both_ends(
      "h",
      "960",
      each("1050.0000000000002", "1049.9999999999998", "1049.999999"),
    ),
  }

  with_servers(() => { expect findings_of(day.run()) == lost_ten })
}

test "a dial that's over a millionth of a kWh from a watt-hour exits with 1, and names its meter" {
  day = Day { billing: at_both_ends("h", "960", each("1049.999998", "1050.0005")) }
  with_servers(() => {
    run = day.run()
    expect run.exit_code == 1 and run.stdout == "" and run.stderr.contains("the reading of h dated")
  })
}

fn with_blank_at(at: Str) -> Day {
  blank = "\{\"meter\": \"h\", \"at\": {at}, \"kwh\": null}"
  Day { billing: at_both_ends("h", "0", "95") + [blank] }
}

test "a blank's time can be any text, but not a number" {
  with_servers(() => {
    run = with_blank_at(`"n/a"`).run()
    expect only_loss(run) == (:within_allowance, 5) and run.stderr == ""
    expect_refusal(with_blank_at("0").run(), 1, "can't get the billing server's readings")
  })
}

test "a bad dial or time is refused in the same terms, in a reading or a fitting" {
  dial = "must be from 0 to 999999999.999, with at most three decimal places\n"
  example = "such as 2026-10-01T07:00:00+05:45\n"
  (day, message) = each(
    (Day { billing: [entry("h", noon, "-1")] }, ", kwh {dial}"),
    (Day { fittings: [("h", from(noon, "-1"))] }, ", a dial {dial}"),
    (Day { billing: [entry("h", "noon", "1")] }, ", at must be a time {example}"),
    (Day { fittings: [("h", from("noon"))] }, ", from and until must be times {example}"),
  )
  with_servers(() => expect_refusal(day.run(), 1, message))
}
