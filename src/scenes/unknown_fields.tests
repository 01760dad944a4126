// Fields that the program doesn't know.
import json
import server/scenarios { CommandResult, Peers, checkpoint }
import ../testing/day_village {
  Day, at_both_ends, day_after, day_before, day_end, day_start, from, lost_ten, noon, one_day,
  only_loss, until,
}
import ../testing/fake_servers { Served, Servers, cursor_to, entry, page_of, with_servers }

with scenarios
with Peers = Servers()

const unknown_in = "village-power: ignored unknown fields, in"

// h's meter was replaced at noon. `phones` has more members for p and for h.
fn run_replaced(fittings: Str, first_kwh: Str, phones: (Str, Str) = ("", "")) -> CommandResult {
  wiring = """
    \{"nodes": [\{"id": "p", "metered": true{phones.0}}],
     "households": [\{"id": "h", "node": "p"{phones.1}, "{fittings}": [
       \{{until(noon, "60")}}, \{"from": "{noon}", "{first_kwh}": 0}]}]}
    """
  Served { ..Day { billing: at_both_ends("h", "10", "45") }.served(), wiring }.run()
}

test "a misspelled field in the wiring gets a warning, and the report stays" {
  phones = (`, "phone": null`, `, "phone": {"home": "1"}`)
  with_servers(() => {
    misspelled = run_replaced("fitting", "first_kwh", phones)
    expect only_loss(misspelled) == (:inspect, 65)
    expect misspelled.stderr == "{unknown_in} the wiring: fitting, phone\n"

    right = run_replaced("fittings", "first_kwh")
    expect only_loss(right) == (:within_allowance, 5) and right.stderr == ""
    expect run_replaced("fittings", "first_kWh").stderr == "{unknown_in} the wiring: first_kWh\n"
  })
}

test "an unknown field in either server's readings gets a warning, on any page" {
  day = Day { powerhouse: at_both_ends("p", `0, "volts": 230`, `100, "volts": 230`), billing: [] }
  billing: List<Text> = [
    page_of(
      [entry("h", day_start, "0"), entry("h", noon, `null, "by": "x"`)],
      "\"next\": {cursor_to(1)}",
    ),
    page_of([entry("h", day_end, `20, "by": "x", "Estimated": true`)], `"next_cursor": "3"`),
  ]
  with_servers(() => {
    since = checkpoint()
    run = Served { ..day.served(), billing }.run()
    expect only_loss(run) == (:inspect, 80)
    expect since.outgoing_calls("GET /readings").count(call => call.peer == "billing") == 2
    expect run.stderr
      == "{unknown_in} the powerhouse's readings: volts\n"
        + "{unknown_in} the billing server's readings: Estimated, by, next_cursor\n"
  })
}

// Some of these are known in one kind of object, and not in the others.
const extra_names: List<Text> = [
  "phone",
  "Zone",
  "zone",
  "",
  "a b",
  "é",
  "वडा",
  "\u{ff5a}",
  "\u{1f4a1}",
  "id",
  "node",
  "nodes",
  "metered",
  "fittings",
  "from",
  "kwh",
  "last_kwh",
  "next",
  "readings",
]

const extra_values: List<Text> = ["null", "1e999", `"x"`, `{"in": 1, "in": 2}`, `[{"meter": 0}]`]

// A member to add to one of a server's objects. It may be sent twice, as any unknown one can.
data Extra { object: u8, name: u8, value: u8, is_twice: Bool }

// Writes a server's objects, and notes the names that it adds to them.
data Exporter { extras: List<Extra>, count: Int, written: Int = 0, added: List<Text> = [] }

// `members` has every field that README.md gives for this kind of object.
fn Exporter.object(edit self, members: Str) -> Text {
  known = json.parse_with("\{{members}}", json.Options { allow_duplicates: true })
  var text = "{members}"
  for extra in @extras.filter(extra => Int(extra.object) % @count == @written) {
    name = extra_names[Int(extra.name) % extra_names.size]
    if known.root().get(name) is not none { continue }
    member = "{json.quote(name)}: {extra_values[Int(extra.value) % extra_values.size]}"
    text = if extra.is_twice { "{member}, {text}, {member}" } else { "{text}, {member}" }
    @added.push_unique(name)
  }

  @written += 1
  "\{{text}}"
}

fn Exporter.wiring(edit self) -> Text {
  fitted = `"fittings": [` + @object("{from(day_before)}, {until(day_after)}, \"node\": null") + "]"
  plant = @object(`"id": "p", "parent": null, "metered": true, ` + fitted)
  pole = @object(`"id": "x", "parent": "p", "metered": false, "fittings": null`)
  moved = `"fittings": [` + @object("{from(day_before)}, {until(day_after)}, \"node\": \"x\"") + "]"
  household = @object(`"id": "h", "node": "p", ` + moved)
  @object("\"nodes\": [{plant}, {pole}], \"households\": [{household}]")
}

// Each page has a reading, and entries that are ignored.
fn Exporter.pages(edit self, meter: Str, last: Str) -> List<Text> {
  var pages = List<Text>()
  for (at, kwh, next) in [(day_start, "0", cursor_to(1)), (day_end, last, "null")] {
    var entries = List<Text>()
    for (dial, estimated) in [(kwh, false), ("null", false), ("7", true)] {
      entries.push(
        @object(
          "\"meter\": \"{meter}\", \"at\": \"{at}\", \"kwh\": {dial}, \"estimated\": {estimated}"
        )
      )
    }

    pages.push(@object("\"readings\": [{entries.join(", ")}], \"next\": {next}"))
  }

  pages
}

fn Exporter.warning(self, source: Str) -> Text {
  expect @written == @count
  in_order = @added.sorted_by(name => name.char_list().map(char => Int(char)))
  if in_order.is_empty() { "" } else { "{unknown_in} {source}: {in_order.join(", ")}\n" }
}

test "any unknown fields, anywhere, are each named once and change nothing else" (
  in_wiring: List<Extra>,
  in_powerhouse: List<Extra>,
  in_billing: List<Extra>,
) {
  var wiring = Exporter { extras: in_wiring, count: 6 }
  var powerhouse = Exporter { extras: in_powerhouse, count: 8 }
  var billing = Exporter { extras: in_billing, count: 8 }
  served = Served {
    dates: one_day,
    wiring: wiring.wiring(),
    powerhouse: powerhouse.pages("p", "100"),
    billing: billing.pages("h", "90"),
  }

  with_servers(() => {
    run = served.run()
    expect run.exit_code == 0 and run.stdout.ends_with(lost_ten)
    expect run.stderr
      == wiring.warning("the wiring")
        + powerhouse.warning("the powerhouse's readings")
        + billing.warning("the billing server's readings")
  })
}
