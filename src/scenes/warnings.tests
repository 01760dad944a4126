// The order of the warnings on standard error, and which of them come when the run stops.
import server/scenarios { CommandResult, Peers }
import ../testing/day_village { Day, at_both_ends, day_end, only_loss }
import ../testing/fake_servers { Served, Servers, entry, with_servers }

with scenarios
with Peers = Servers()

const reset = "1970-01-01T00:00:00Z"
const future = "2083-01-01T00:00:00Z"

// It has a reason for each kind of warning of dates. The wiring lists g first, and billing h.
fn misdated() -> Day {
  Day {
    households: [("g", "p"), ("h", "p")],
    powerhouse: at_both_ends("p", "0", "100") + [entry("p", reset, "1"), entry("p", future, "1")],
    billing: at_both_ends("h", "0", "90")
      + at_both_ends("g", "0", "5")
      + [entry("h", reset, "1"), entry("g", reset, "1"), entry("g", future, "1")],
  }
}

fn with_unknown_field(day: Day) -> Served {
  served = day.served()
  Served { ..served, wiring: `{"name": "x", ` + served.wiring.trim_prefix("\{") }
}

const of_unknown_field = "village-power: ignored unknown fields, in the wiring: name\n"

const of_dates = """
  village-power: ignored readings dated in the future, of branch meters: p
  village-power: ignored readings dated in the future, of households: g
  village-power: ignored readings dated before 1971, of branch meters: p
  village-power: ignored readings dated before 1971, of households: h, g

  """

test "unknown fields are warned of first, then future dates, and then those before 1971" {
  with_servers(() => {
    run = with_unknown_field(misdated()).run()
    expect only_loss(run) == (:within_allowance, 5)
    expect run.stderr == of_unknown_field + of_dates
  })
}

test "wiring that's refused comes after the warnings of unknown fields, and has none of dates" {
  var day = misdated()
  day.households.push(("h", "p"))
  refusal = "village-power: the wiring tree is wrong: household h is listed twice\n"
  with_servers(() => {
    expect with_unknown_field(day).run()
      == CommandResult { exit_code: 3, stderr: of_unknown_field + refusal }
  })
}

test "a meter that isn't in the wiring is refused after all of the warnings" {
  var day = misdated()
  day.billing.push(entry("x", day_end, "null"))
  refusal = "village-power: these have readings, but no meter in the wiring tree: household x\n"
  with_servers(() => {
    expect with_unknown_field(day).run()
      == CommandResult { exit_code: 3, stderr: of_unknown_field + of_dates + refusal }
  })
}

test "there's no warning if a server refuses its call" {
  served = Served { ..with_unknown_field(misdated()), billing_errors: [404] }
  stderr = "village-power: can't get the billing server's readings: the peer refused it: 404\n"
  with_servers(() => {
    expect served.run() == CommandResult { exit_code: 1, stderr }
  })
}
