// Small villages that are read over one day, written as the tickets' cases are.
import json
import server/scenarios { CommandResult }
import ../fittings { ListedFitting }
import ../losses { Verdict }
import ../wiring { ListedHousehold, ListedNode, Listing }
import ./fake_servers { Dates, Served, entry, midnight_of, paged }
import ./printed

pub const one_day = Dates {
  options: "--from 2025-01-01 --to 2025-01-02",
  from: "2024-12-31T18:15:00.000Z",
  to: "2025-01-01T18:15:00.000Z",
}

pub const day_before = "2024-12-31T00:00:00+05:45"
pub const day_start = "2025-01-01T00:00:00+05:45"
pub const noon = "2025-01-01T12:00:00+05:45"
pub const day_end = "2025-01-02T00:00:00+05:45"
pub const day_after = "2025-01-03T00:00:00+05:45"

pub fn hour(number: Int) -> Text { "2025-01-01T{number.zero_pad(2)}:00:00+05:45" }

// ## Describing a village

pub fn at_both_ends(meter: Str, first: Str, last: Str) -> List<Text> {
  [entry(meter, day_start, first), entry(meter, day_end, last)]
}

// These give the members for one end of a fitting.
pub fn from(at: Str, first: Str = "null") -> Text { "\"from\": \"{at}\", \"first_kwh\": {first}" }

pub fn until(at: Str, last: Str = "null") -> Text { "\"until\": \"{at}\", \"last_kwh\": {last}" }

// The plant is p. Each branch meter and pole is directly under it, unless it's in `parents`, and
// each household is given with its node. `fittings` has the members of each fitting, with the id of
// its node or household.
pub data Day {
  branches: List<Text> = [],
  poles: List<Text> = [],
  parents: Map<Text, Text> = Map(),
  fittings: List<(Text, Text)> = [],
  households: List<(Text, Text)> = [("h", "p")],
  powerhouse: List<Text> = at_both_ends("p", "0", "100"),
  billing: List<Text> = at_both_ends("h", "0", "95"),
  last_next: Text = "null",
}

pub fn Day.without_readings(self, meter: Str) -> Day {
  Day {
    ..self,
    powerhouse: @powerhouse.filter(sent => not sent.contains("\"{meter}\"")),
    billing: @billing.filter(sent => not sent.contains("\"{meter}\"")),
  }
}

pub fn Day.with_billed(self, household: Str, first: Str, last: Str) -> Day {
  Day {
    ..self,
    billing: @without_readings(household).billing + at_both_ends(household, first, last),
  }
}

// ## Running the command

fn Day.fittings_of(self, id: Str) -> List<ListedFitting> {
  @fittings
    .filter(((owner, _)) => owner == id)
    .map(((_, members)) => json.decode<ListedFitting>("\{{members}}"))
}

pub fn Day.served(self) -> Served {
  wiring = json.encode(Listing {
    nodes: [ListedNode { id: "p", metered: true, fittings: @fittings_of("p") }]
      + (@branches + @poles).map(id => {
        parent = @parents.get(id) else "p"
        ListedNode { id, parent, metered: @branches.has(id), fittings: @fittings_of(id) }
      }),
    households: @households.map(((id, node)) => ListedHousehold {
      id,
      node,
      fittings: @fittings_of(id),
    }),
  })

  Served {
    dates: one_day,
    wiring,
    powerhouse: paged(@powerhouse, @last_next),
    billing: paged(@billing, @last_next),
  }
}

pub fn Day.run(self, options: Str = "") -> CommandResult { @served().run(options) }

// What a report says below its heading and its totals.
pub fn findings_of(run: CommandResult) -> Text {
  expect run.exit_code == 0 and run.stderr == ""
  run.stdout.split_text("\n\n").list()[2..].join("\n\n")
}

pub fn Day.rows(self, options: Str = "") -> List<Text> {
  printed.outline(findings_of(@run(options)))
}

// The verdict and the loss of a report's only section, in whole kWh.
pub fn only_loss(run: CommandResult) -> (Verdict, Int?) {
  expect run.exit_code == 0
  [row] = printed.parse(run.stdout).sections else panic("there should be one section")
  expect row.lost.least == row.lost.most
  (row.verdict, row.lost.least.map(lost => lost / 1000))
}

// The findings when p reads 0 and 100, and its one household used 90.
pub const lost_ten = """
  No section is certain to have lost more than the allowance.

  Within the allowance
    Section  Lost  Allowance  Households  Runs to
    p        10    10         1           the end of the line

  """

// ## Villages that several files use

// h joins in the period, g left years before it, and k joins after it.
pub fn joined_and_left(last_of_g: Str) -> Day {
  Day {
    households: [("h", "p"), ("g", "p"), ("k", "p")],
    fittings: [
      ("h", from(hour(6), "10")),
      ("g", until(midnight_of("2019-06-01"), "900")),
      ("k", from(midnight_of("2025-02-01"))),
    ],
    billing: [
      entry("h", hour(18), "40"),
      entry("h", day_after, "60"),
      entry("g", midnight_of("2019-06-02"), last_of_g),
    ],
  }
}

// p feeds b, which is stuck, and b feeds c.
pub fn stuck_branch() -> Day {
  Day {
    branches: ["b", "c"],
    parents: Map.of_pairs([("c", "b")]),
    households: [("g", "p"), ("h", "b"), ("k", "c")],
    powerhouse: at_both_ends("p", "0", "100")
      + at_both_ends("b", "7", "7")
      + at_both_ends("c", "0", "20"),
    billing: at_both_ends("g", "0", "30")
      + at_both_ends("h", "0", "45")
      + at_both_ends("k", "0", "19"),
  }
}
