// village-power --from WHEN --to WHEN [--allowance AMOUNT] [--meters]
//               [--skip-branch ID]... [--skip-household ID]...
//
// Lists the line sections that lost more power than the gaps between meter readings can explain.
import cli
import client
import io
import tasks
import web { Http }
import ./arguments
import ./audit
import ./losses { Allowance }
import ./messages
import ./records { Readings, Records }
import ./report
import ./servers { Answers, Server }
import ./skips { Skipped, WrongSkips }
import ./strays { Strays }
import ./usage { Period }
import ./wiring { Listing, Tree }

const name = "village-power"

// Lists the line sections worth inspecting. Set POWERHOUSE_URL and BILLING_URL to the two servers.
data Options {
  from: Text,  // the period's start: a date (its first midnight, in Nepal) or an RFC 3339 time
  to: Text,  // the period's end, written in the same way
  allowance: Text = "10%",  // what a section may lose: a share of its supply, or such as 50kWh
  meters: Bool,  // list every meter's range
  skip_branch: List<Text>,  // leave out a branch meter, and join its section to the one above
  skip_household: List<Text>,  // ignore a household's meter, so that its use is unknown
}

Options is cli.Cli {
  from as "--from WHEN",
  to as "--to WHEN",
  allowance as "--allowance AMOUNT",
  skip_branch as "--skip-branch ID",
  skip_household as "--skip-household ID"
}

// The ways that a run can fail. Each one holds the message for the user.
type Failure = cannot_fetch(Text) | bad_setting(Text) | bad_wiring(Text)

// Whether these are the readings that this server gave for the period, up to now.
spec fn came_from(server: Server, readings: Readings, period: Period, now: Moment) -> Bool {
  any Server.readings(asked, dates, cutoff) returned fetched {
    identical(asked, server)
      and dates == period
      and cutoff == now
      and identical(fetched.readings, readings)
  }
}

spec fn unknown_fields_were_warned_of(names: Set<Text>) -> Bool {
  any messages.warn_of_fields(_, warned) returned _ { identical(warned, names) }
}

spec fn ignored_dates_were_warned_of(meters: Set<Text>) -> Bool {
  any messages.warn_of_dates(_, _, warned) returned _ { identical(warned, meters) }
}

fn fetch_records(period: Period, now: Moment) -> Records {
  // **Each from its own server.**
  claim if succeeds {
    any servers.powerhouse() returned server {
      came_from(server, result.branches, period, now)
        and any Server.wiring(asked) returned sent {
          identical(asked, server) and wiring.is_tree_of(result.tree, sent.value)
        }
    }
  }

  claim if succeeds {
    any servers.billing() returned server { came_from(server, result.households, period, now) }
  }

  // **No records without the warnings** for all that was ignored in them.
  claim if succeeds {
    after Server.wiring(_) returned sent { unknown_fields_were_warned_of(sent.unknown) }
  }

  claim if succeeds {
    after Server.readings(_, _, _) returned fetched {
      unknown_fields_were_warned_of(fetched.unknown)
        and ignored_dates_were_warned_of(fetched.with_future_time)
        and ignored_dates_were_warned_of(fetched.with_placeholder_time)
    }
  }

  (powerhouse, billing) = find_servers()
  answers = ask_servers(powerhouse, billing, period, now)

  // These come first, since a misspelled field may be why the wiring is refused.
  messages.warn_of_unknown_fields(answers)
  tree = build_tree(answers.listing.value, now)
  messages.warn_of_ignored_dates(answers)
  Records { tree, branches: answers.branches.readings, households: answers.households.readings }
}

fn find_servers() -> (Server, Server) {
  (servers.powerhouse(), servers.billing()) catch e { fail Failure.bad_setting("{e}") }
}

fn ask_servers(powerhouse: Server, billing: Server, period: Period, now: Moment) -> Answers {
  (listing, branches, households) = tasks.all(
    () => powerhouse.wiring() catch e {
      fail Failure.cannot_fetch("can't get the wiring tree: {e.operator_message()}")
    },
    () => powerhouse.readings(period, now) catch e {
      fail Failure.cannot_fetch("can't get the powerhouse's readings: {e.operator_message()}")
    },
    () => billing.readings(period, now) catch e {
      fail Failure.cannot_fetch("can't get the billing server's readings: {e.operator_message()}")
    },
  )
  Answers { listing, branches, households }
}

fn build_tree(listing: Listing, now: Moment) -> Tree {
  wiring.build(listing, now) catch mistake {
    if mistake.is_unreadable() {
      fail Failure.cannot_fetch("can't get the wiring tree: {mistake.message()}")
    }

    fail Failure.bad_wiring("the wiring tree is wrong: {mistake.message()}")
  }
}

fn run(
  period: Period,
  allowance: Allowance,
  skipped: Skipped,
  lists_all_meters: Bool,
  now: Moment,
) {
  // **No report from part of the data.**
  claim before report.write(_, _, _, _) { fetch_records returned _ and audit.audit returned _ }

  // What's printed is the report of those same records, with the options that were asked for.
  claim before audit.audit(audited, dates, allowed, omitted) {
    dates == period
      and allowed == allowance
      and identical(omitted, skipped)
      and last fetch_records(period, now) returned fetched
      and identical(fetched, audited)
  }

  claim before report.write(written, dates, allowed, _) {
    dates == period
      and allowed == allowance
      and last audit.audit returned audited
      and audited == written
  }

  claim if succeeds {
    last report.write returned text and io.printed() == text.trim_suffix("\n") + "\n"
  }

  records = fetch_records(period, now)
  found = audit.audit(records, period, allowance, skipped) catch e {
    match e {
      WrongSkips(wrong) => fail Failure.bad_setting(wrong.message())
      Strays(strays) => fail Failure.bad_wiring(strays.message())
    }
  }

  Console.print(report.write(found, period, allowance, lists_all_meters).trim_suffix("\n"))
}

fn main() -> u8 {
  options = cli.read<Options>(name) catch e { return cli.report(e) }
  now = Clock.now()
  (period, allowance) = (
    arguments.period(options.from, options.to, now),
    arguments.allowance(options.allowance),
  ) catch problem {
    return cli.report(cli.invalid(name, problem.message))
  }

  skipped = Skipped {
    branches: Set.of(options.skip_branch),
    households: Set.of(options.skip_household),
  }

  // The client would otherwise log each failed attempt, on top of the message here.
  with Http = client.new_pool(quiet: true) {
    run(period, allowance, skipped, options.meters, now) catch failure {
      return match failure {
        :cannot_fetch(message) => io.report(1, messages.line(message))
        :bad_setting(message) => io.report(2, messages.line(message))
        :bad_wiring(message) => io.report(3, messages.line(message))
      }
    }
  }

  0
}
