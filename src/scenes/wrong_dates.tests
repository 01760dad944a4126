// Readings and fittings that are dated in the future, or before 1971.
import time
import server/scenarios { CommandResult, Peers }
import ../testing/day_village {
  Day, at_both_ends, day_before, day_end, from, one_day, only_loss, stuck_branch, until,
}
import ../testing/fake_servers {
  Dates, Served, Servers, entry, expect_refusal, midnight_of, with_servers,
}
import ../testing/quarter_village { also_billing, quarter_report }

with scenarios
with Peers = Servers()

test "a Bikram Sambat date doesn't pass for a reading after the period" {
  served = also_billing(entry("farm", midnight_of("2083-07-15"), "20"))
  stderr = "village-power: ignored readings dated in the future, of households: farm\n"
  with_servers(() => {
    expect served.run() == CommandResult { stdout: quarter_report, stderr }
  })
}

const ignored_early = "village-power: ignored readings dated before 1971, of"

fn reset_at(at: Str) -> Day {
  Day { billing: [entry("h", at, "90"), entry("h", day_end, "95")] }
}

test "a reading from a clock that was reset is ignored, with a warning" {
  day = reset_at(each("1970-01-01T00:00:00Z", "1970-12-31T23:59:59Z", "1971-01-01T05:44:59+05:45"))
  with_servers(() => {
    run = day.run()
    expect run.exit_code == 0 and run.stderr == "{ignored_early} households: h\n"
    expect run.stdout.ends_with("""
      Can't tell: the readings leave it open
        Section  Lost         Allowance  Households  Runs to
        p        at most 100  10         1           the end of the line

      Meters to read or check
        Section  Meter        Used     Problem
        p        household h  unknown  no reading at or before the start

      """)
  })
}

test "a reading from the first moment of 1971 is believed" {
  day = reset_at(each("1971-01-01T00:00:00Z", "1970-12-31T23:00:00-01:00"))
  with_servers(() => {
    expect day.rows() == ["Worth inspecting", "p | 95 to 100 | 10 | 1"]
  })
}

test "the plant's reading from a clock that was reset doesn't spoil its others" {
  day = Day {
    powerhouse: at_both_ends("p", "0", "100") + [entry("p", "1970-01-01T00:00:00Z", "60")],
    billing: at_both_ends("h", "0", "95"),
  }

  with_servers(() => {
    run = day.run()
    expect only_loss(run) == (:within_allowance, 5)
    expect run.stderr == "{ignored_early} branch meters: p\n"
  })
}

test "an empty date in a fitting that's sent as the year 1 exits with 3" {
  (id, named) = each(("h", "household h"), ("p", "node p"))
  members = each(until("0001-01-01T00:00:00Z"), from("0001-01-01T00:00:00Z"))
  day = Day { fittings: [(id, members)], billing: [] }
  with_servers(
    () => expect_refusal(day.run(), 3, "in the fittings of {named}, a time is before 1971")
  )
}

test "an early time that can't be read still exits with 1" {
  at = each("0000-00-00T00:00:00Z", "1970-01-32T00:00:00Z", "1970-01-01")
  with_servers(() => {
    expect_refusal(reset_at(at).run(), 1, "the reading of h dated")
    expect_refusal(Day { fittings: [("h", until(at))], billing: [] }.run(), 1, "household h")
  })
}

// A time from the year 1 to the last second of 1970, in any zone. Half of them are in 1970.
data EarlyTime { seconds_back: u32, is_ancient: Bool, quarter_hours: i8 }

fn EarlyTime.text(self) -> Text {
  back = if @is_ancient { Int(@seconds_back) * 14 } else { Int(@seconds_back) % 31_536_000 }
  last = time.parse("1970-12-31T23:59:59Z") else panic("that's a time")
  time.Timestamp.of(last - 1s * back).format_with_offset(Int(@quarter_hours) % 57 * 15)
}

// `meter` picks one of the six in `stuck_branch`. The dial needn't be one that a meter could show.
data EarlyReading { meter: u8, at: EarlyTime, kwh: i16 }

test "readings from any time before 1971 change nothing, and each one's meter is named" (
  early: List<EarlyReading>,
  has_fittings: Bool,
) {
  ids: List<Text> = ["p", "b", "c", "g", "h", "k"]
  fittings = if has_fittings { ids.map(id => (id, from(day_before))) } else { [] }
  sound = Day { ..stuck_branch(), fittings }
  var day = copy sound
  var branches = List<Text>(), households = List<Text>()
  for sent in early {
    id = ids[Int(sent.meter) % 6]
    is_branch = Int(sent.meter) % 6 < 3
    edit entries = if is_branch { day.powerhouse } else { day.billing }
    entries.push(entry(id, sent.at.text(), "{sent.kwh}"))
    edit named = if is_branch { branches } else { households }
    named.push_unique(id)
  }

  var stderr = ""
  for (kind, named) in [("branch meters", branches), ("households", households)] {
    if not named.is_empty() { stderr.add("{ignored_early} {kind}: {named.join(", ")}\n") }
  }

  options = each("", "--skip-branch b --skip-household h")
  with_servers(() => {
    expect day.run(options) == CommandResult { stdout: sound.run(options).stdout, stderr }
  })
}

test "a fitting with any time before 1971 exits with 3" (early: EarlyTime) {
  (id, named) = each(("h", "household h"), ("b", "node b"), ("p", "node p"))
  members = each(from(early.text(), "0"), until(early.text()))
  day = Day { branches: ["b"], fittings: [(id, members)], billing: [] }
  with_servers(
    () => expect_refusal(day.run(), 3, "in the fittings of {named}, a time is before 1971")
  )
}

test "a period can begin before 1971" {
  dates = Dates {
    ..one_day,
    options: "--from 1960-01-01 --to 2025-01-02",
    from: "1959-12-31T18:15:00.000Z",
  }

  stdout = """
    From 1960-01-01T00:00:00+05:45 to 2025-01-02T00:00:00+05:45
    The allowance is 2.5 kWh for each section. Amounts are in kWh.

    Generated           at least 100
    Used by households  at least 95
    Lost                unknown

    No section is certain to have lost more than the allowance.

    Can't tell: the readings leave it open
      Section  Lost     Allowance  Households  Runs to
      p        unknown  2.5        1           the end of the line

    Meters to read or check
      Section  Meter          Used          Problem
      p        its own meter  at least 100  no reading at or before the start
      p        household h    at least 95   no reading at or before the start

    """
  with_servers(() => {
    expect Served { ..Day {}.served(), dates }.run("--allowance 2.5kWh") == CommandResult { stdout }
  })
}
