// village-power --from WHEN --to WHEN [--allowance AMOUNT] [--meters]
//               [--skip-branch ID]... [--skip-household ID]...
//
// Lists the line sections that lost more power than the gaps between meter readings can explain.
import cli
import client
import io
import system
import tasks
import web { Http }
import ./arguments
import ./audit
import ./losses { Allowance }
import ./records { Readings, Records }
import ./report
import ./servers { Server }
import ./skips { Skipped, WrongSkips }
import ./strays { Strays }
import ./usage { Period }
import ./wiring

const name = "village-power"

// Lists the line sections worth inspecting. Set POWERHOUSE_URL and BILLING_URL to the two servers.
data Options {
  from: Text,  // the period's start: a date (its first midnight, in Nepal) or an RFC 3339 time
  to: Text,  // the period's end, written in the same way
  allowance: Text = "10%",  // what a section may lose: a share of its supply, or such as 50kWh
  meters: Bool,  // list every meter's range
  skip_branch: List<Text>,  // leave out a branch meter, and join its section to the one above
  skip_household: List<Text>,  // ignore a household's meter, so that its use is unknown
}

Options is cli.Cli {
  from as "--from WHEN",
  to as "--to WHEN",
  allowance as "--allowance AMOUNT",
  skip_branch as "--skip-branch ID",
  skip_household as "--skip-household ID"
}

// The ways that a run can fail. Each one holds the message for the user.
type Failure = cannot_fetch(Text) | bad_setting(Text) | bad_wiring(Text)

// Whether these are the readings that this server gave for the period, up to now.
spec fn came_from(server: Server, readings: Readings, period: Period, now: Moment) -> Bool {
  any Server.readings(asked, dates, cutoff) returned fetched {
    identical(asked, server)
      and dates == period
      and cutoff == now
      and identical(fetched.readings, readings)
  }
}

spec fn were_warned_of(unknown: Set<Text>) -> Bool {
  any warn_of_unknown(_, names) returned _ { identical(names, unknown) }
}

spec fn dates_were_warned_of(meters: Set<Text>) -> Bool {
  any warn_of_dates(_, _, ids) returned _ { identical(ids, meters) }
}

fn fetch_records(period: Period, now: Moment) -> Records {
  // **Each from its own server.**
  claim if succeeds {
    any servers.powerhouse() returned server {
      came_from(server, result.branches, period, now)
        and any Server.wiring(asked) returned sent {
          identical(asked, server) and wiring.is_tree_of(result.tree, sent.value)
        }
    }
  }

  claim if succeeds {
    any servers.billing() returned server { came_from(server, result.households, period, now) }
  }

  // **No records without the warnings** for all that was ignored in them.
  claim if succeeds {
    not any Server.wiring(_) returned sent { not were_warned_of(sent.unknown) }
  }

  claim if succeeds {
    not any Server.readings(_, _, _) returned fetched {
      not were_warned_of(fetched.unknown)
        or not dates_were_warned_of(fetched.with_future_time)
        or not dates_were_warned_of(fetched.with_placeholder_time)
    }
  }

  powerhouse = servers.powerhouse() catch e { fail Failure.bad_setting("{e}") }
  billing = servers.billing() catch e { fail Failure.bad_setting("{e}") }

  (listing, branches, households) = tasks.all(
    () => powerhouse.wiring() catch e {
      fail Failure.cannot_fetch("can't get the wiring tree: {e.operator_message()}")
    },
    () => powerhouse.readings(period, now) catch e {
      fail Failure.cannot_fetch("can't get the powerhouse's readings: {e.operator_message()}")
    },
    () => billing.readings(period, now) catch e {
      fail Failure.cannot_fetch("can't get the billing server's readings: {e.operator_message()}")
    },
  )

  // These come first, since a misspelled field may be why the wiring is refused.
  warn_of_unknown("the wiring", listing.unknown)
  warn_of_unknown("the powerhouse's readings", branches.unknown)
  warn_of_unknown("the billing server's readings", households.unknown)

  tree = wiring.build(listing.value, now) catch mistake {
    if mistake.is_unreadable() {
      fail Failure.cannot_fetch("can't get the wiring tree: {mistake.message()}")
    }

    fail Failure.bad_wiring("the wiring tree is wrong: {mistake.message()}")
  }

  warn_of_dates("in the future", "branch meters", branches.with_future_time)
  warn_of_dates("in the future", "households", households.with_future_time)
  warn_of_dates("before 1971", "branch meters", branches.with_placeholder_time)
  warn_of_dates("before 1971", "households", households.with_placeholder_time)
  Records { tree, branches: branches.readings, households: households.readings }
}

fn warn_of_unknown(source: Str, names: Set<Text>) {
  if names.is_empty() { return }
  Log.line(message_line("ignored unknown fields, in {source}: {names.keys().sorted().join(", ")}"))
}

fn warn_of_dates(when: Str, kind: Str, ids: Set<Text>) {
  if ids.is_empty() { return }
  Log.line(message_line("ignored readings dated {when}, of {kind}: {ids.keys().join(", ")}"))
}

fn run(
  period: Period,
  allowance: Allowance,
  skipped: Skipped,
  lists_all_meters: Bool,
  now: Moment,
) {
  // **No report from part of the data.**
  claim before report.write(_, _, _, _) { fetch_records returned _ and audit.audit returned _ }

  // What's printed is the report of those same records, with the options that were asked for.
  claim before audit.audit(audited, dates, allowed, omitted) {
    dates == period
      and allowed == allowance
      and identical(omitted, skipped)
      and last fetch_records(period, now) returned fetched
      and identical(fetched, audited)
  }

  claim before report.write(written, dates, allowed, _) {
    dates == period
      and allowed == allowance
      and last audit.audit returned audited
      and audited == written
  }

  claim if succeeds {
    last report.write returned text and io.printed() == text.trim_suffix("\n") + "\n"
  }

  records = fetch_records(period, now)
  found = audit.audit(records, period, allowance, skipped) catch e {
    match e {
      WrongSkips(wrong) => fail Failure.bad_setting(wrong.message())
      Strays(strays) => fail Failure.bad_wiring(strays.message())
    }
  }

  Console.print(report.write(found, period, allowance, lists_all_meters).trim_suffix("\n"))
}

// Messages hold names from the servers, so control characters are escaped.
fn message_line(message: Str) -> LogLine { "village-power: {system.unquoted_line(message)}" }

fn main() -> u8 {
  options = cli.read<Options>(name) catch e { return cli.report(e) }
  now = Clock.now()
  (period, allowance) = (
    arguments.period(options.from, options.to, now),
    arguments.allowance(options.allowance),
  ) catch problem {
    return cli.report(cli.invalid(name, problem.message))
  }

  skipped = Skipped {
    branches: Set.of(options.skip_branch),
    households: Set.of(options.skip_household),
  }

  // The client would otherwise log each failed attempt, on top of the message here.
  with Http = client.new_pool(quiet: true) {
    run(period, allowance, skipped, options.meters, now) catch failure {
      return match failure {
        :cannot_fetch(message) => io.report(1, message_line(message))
        :bad_setting(message) => io.report(2, message_line(message))
        :bad_wiring(message) => io.report(3, message_line(message))
      }
    }
  }

  0
}
