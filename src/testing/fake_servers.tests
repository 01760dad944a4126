// Runs the real main against two fake servers, on a simulated network and clock. Each test begins
// on 2027-03-01. A file of such tests needs the same two `with` lines as this one.
import server/scenarios {
  CommandResult, FakeResponse, PeerRequest, Peers, peer_address, run_command,
}
import ../main

// ## What the servers send

// A period as the user gives it, and as the servers expect to be asked for it.
pub data Dates { options: Text, from: Text, to: Text }

// A village as its servers send it: the wiring, and each server's pages of readings.
pub data Served {
  dates: Dates,
  wiring: Text,
  powerhouse: List<Text>,
  billing: List<Text>,
  billing_errors: List<Int> = [],  // the statuses that billing answers its first calls with
}

pub fn midnight_of(date: Str) -> Text { "{date}T00:00:00+05:45" }

// `kwh` is sent just as it's written, and may be followed by more members.
pub fn entry(meter: Str, at: Str, kwh: Str) -> Text {
  "\{\"meter\": \"{meter}\", \"at\": \"{at}\", \"kwh\": {kwh}}"
}

// `more` has the members that follow the readings.
pub fn page_of(entries: [Text], more: Str) -> Text {
  "\{\"readings\": [{entries.join(", ")}], {more}}"
}

// A URL has to escape these characters.
const cursor_prefix = "&+/="

// The `next` that leads to the page at this position.
pub fn cursor_to(position: Int) -> Text { "\"{cursor_prefix}{position}\"" }

// Puts four entries on each page. `last_next` is the last page's `next`.
pub fn paged(entries: [Text], last_next: Str = "null") -> List<Text> {
  count = max(entries.size.ceil_div(4), 1)
  List.filled_by(count, at => {
    next = if at + 1 < count { cursor_to(at + 1) } else { "{last_next}" }
    page_of(entries[at * 4..].first_items(4), "\"next\": {next}")
  })
}

// ## The servers

// `credentials` has each server that was called, with the authorization that it was sent.
pub shared type Servers { served: Served? = none, credentials: Set<(Text, Text)> = Set() }

pub fn Servers.new() -> Servers { Servers {} }

pub Servers is Peers {
  fn respond(edit self, request: PeerRequest) -> FakeResponse {
    edit served = @served else panic("only `Served.run` should call the servers")
    @credentials.add((request.peer, request.header("authorization") else ""))
    match (request.peer[..], request.route) {
      ("powerhouse", ["GET", "wiring"]) => FakeResponse { body: served.wiring }
      ("powerhouse", ["GET", "readings"]) => send_page(served.powerhouse, served.dates, request)
      ("billing", _) if not served.billing_errors.is_empty() => FakeResponse {
        status: served.billing_errors.remove(0),
      }
      ("billing", ["GET", "readings"]) => send_page(served.billing, served.dates, request)
      else => FakeResponse { status: 404 }
    }
  }
}

with scenarios
with Peers = Servers()

fn send_page(pages: [Text], dates: Dates, request: PeerRequest) -> FakeResponse {
  expect request.query.get("from") == dates.from
  expect request.query.get("to") == dates.to

  cursor = request.query.get("cursor") else return FakeResponse { body: pages[0] }
  position = cursor.strip_prefix(cursor_prefix)?.to_int() else panic("the cursor was changed")
  FakeResponse { body: pages[position] }
}

pub fn credentials_sent() -> Set<(Text, Text)> { Peers.credentials }

// ## Running the command

// Runs a scene in which the command has just these settings.
pub fn with_settings(settings: [Text], scene: fn()) {
  scenarios.run(main.main, autostart: false, settings: settings.map(setting => setting[..]), scene)
}

pub fn server_addresses() -> List<Text> {
  ["POWERHOUSE_URL={peer_address("powerhouse")}", "BILLING_URL={peer_address("billing")}"]
}

pub fn with_servers(scene: fn()) { with_settings(server_addresses(), scene) }

pub fn Served.run(self, options: Str = "") -> CommandResult {
  Peers.served = self
  run_command("{@dates.options} {options}")
}

// Expects no report, and one line on standard error that has this message in it.
pub fn expect_refusal(run: CommandResult, exit_code: Int, message: Str) {
  expect run.exit_code == exit_code and run.stdout == ""
  expect run.stderr.contains(message) and run.stderr.lines().size == 1
}
