// Generated villages whose meters come and go, where the truth is known. The plant p feeds the
// branch meter b and the pole x, and x feeds the branch meter c.
import json
import ../fittings { ListedFitting }
import ../usage { Kwh }
import ../wiring { ListedHousehold, ListedNode, Listing }
import ./fake_servers { Served, entry, midnight_of, paged }
import ./quarter_village { quarter }

// A month runs from one of these to the next. The quarter is from `start` to `end`.
const dates: List<Text> = [
  "2026-08-01", "2026-09-01", "2026-10-01", "2026-11-01",
  "2026-12-01", "2027-01-01", "2027-02-01", "2027-02-28",
]

pub const start = 2
pub const end = 5
const last_date = 7

// Nodes come first, and then households.
pub const ids: List<Text> = ["p", "b", "c", "h", "g", "k"]
pub const node_count = 3

// `roll` says what happens as the month begins. A household uses `amount`, and a section leaks it.
data Month { roll: u8, node: Node, amount: u8, is_idle: Bool }
pub type Node = p | b | c | x

// The bits of the last two say at which dates a reading is skipped, and a dial isn't noted.
data Life { months: [Month; 7], skipped: u8, unnoted: u8 }

// The bits of `faulty` say which meters the user skips, apart from the plant's.
pub data Village { lives: [Life; 6], is_always_read: Bool, faulty: u8 }

// A fitting, from one date until another. The first and last dates stand for open ends.
pub data Span { meter: Int, from: Int, until: Int, node: Node }

fn has_bit(bits: u8, at: Int) -> Bool { (Int(bits) >> at) % 2 == 1 }

pub fn counts(span: Span) -> Bool { max(span.from, start) < min(span.until, end) }

pub fn Village.spans(self, meter: Int) -> List<Span> {
  var spans = List<Span>()
  for from, month in @lives[meter].months {
    is_out = from > 0 and month.roll % (if meter < node_count { 16 } else { 4 }) == 3
    if is_out or (from == 0 and month.roll % 4 == 1) { continue }
    if month.roll % 4 < 2 and edit spans.last() is some(open) and open.until == from {
      open.until += 1
    } else {
      node = if meter < node_count { Node.all[meter] } else { month.node }
      spans.push(Span { meter, from, until: from + 1, node })
    }
  }

  if spans.is_empty() {
    [Span { meter, from: 0, until: 1, node: Node.all[meter % node_count] }]
  } else {
    spans
  }
}

pub fn section_of(node: Node) -> Int {
  if node == :x { 0 } else { Int(node) }
}

pub fn Village.is_faulty(self, meter: Int) -> Bool { meter > 0 and has_bit(@faulty, meter) }

pub fn Village.skip_options(self) -> Text {
  [5, 2, 4, 1, 3, 2]
    .filter(meter => @is_faulty(meter))
    .map(meter => "--skip-{if meter < node_count { "branch" } else { "household" }} {ids[meter]}")
    .join(" ")
}

pub fn Village.is_left_out(self, meter: Int) -> Bool {
  @is_faulty(meter) or (meter > 0 and not @spans(meter).any(counts))
}

// The section that a node's meter supplies, or else the one that it has joined.
pub fn Village.joined(self, meter: Int) -> Int {
  if @is_left_out(meter) { 0 } else { meter }
}

pub fn Village.household_spans(self) -> List<Span> { [3, 4, 5].flat_map(meter => @spans(meter)) }

// ## What really happened

fn Village.amount(self, meter: Int, month: Int) -> Int {
  this = @lives[meter].months[month]
  if this.is_idle and this.amount % 2 == 0 { 0 } else { Int(this.amount) }
}

fn Village.flow(self, meter: Int, month: Int) -> Int {
  if meter >= node_count { return @amount(meter, month) }
  homes = @household_spans()
    .filter(span => section_of(span.node) == meter and span.from <= month < span.until)
  branches = if meter == 0 { @flow(1, month) + @flow(2, month) } else { 0 }
  @amount(meter, month) + homes.sum(span => @amount(span.meter, month)) + branches
}

// Each new dial starts lower than the last one did.
pub fn Village.dial(self, span: Span, date: Int) -> Int {
  var count = 1000 * (last_date - span.from)
  for month in span.from..date { count += @flow(span.meter, month) }
  count
}

pub fn Village.leaked(self, section: Str) -> Int {
  meter = ids.find_where(id => id == section) else panic("that's no section")
  parts = [0, 1, 2].filter(part => @joined(part) == meter)
  parts.sum(part => [2, 3, 4].sum(month => @amount(part, month)))
}

// ## What the servers send

pub fn Village.is_read(self, meter: Int, date: Int) -> Bool {
  @is_always_read or not has_bit(@lives[meter].skipped, date)
}

pub fn Village.is_noted(self, meter: Int, date: Int) -> Bool {
  0 < date < last_date and (@is_always_read or not has_bit(@lives[meter].unnoted, date))
}

fn Village.listed_fittings(self, meter: Int) -> List<ListedFitting> {
  @spans(meter).reversed().map(span => ListedFitting {
    from: if span.from == 0 { none } else { midnight_of(dates[span.from]) },
    until: if span.until == last_date { none } else { midnight_of(dates[span.until]) },
    first_kwh: @noted(span, span.from),
    last_kwh: @noted(span, span.until),
    node: if meter < node_count or span.node == :b { none } else { span.node.name },
  })
}

fn Village.noted(self, span: Span, date: Int) -> json.RawJson? {
  if @is_noted(span.meter, date) { json.encode_raw(Kwh.units(@dial(span, date))) } else { none }
}

fn Village.listing(self) -> Listing {
  Listing {
    nodes: [
      ListedNode { id: "p", metered: true, fittings: @listed_fittings(0) },
      ListedNode { id: "b", parent: "p", metered: true, fittings: @listed_fittings(1) },
      ListedNode { id: "x", parent: "p" },
      ListedNode { id: "c", parent: "x", metered: true, fittings: @listed_fittings(2) },
    ],
    households: [3, 4, 5].map(meter => {
      ListedHousehold { id: ids[meter], node: "b", fittings: @listed_fittings(meter) }
    }),
  }
}

// Where fittings meet, both dials are sent, and a meter that was removed may still be read a month
// later.
fn Village.entries(self, meters: [Int]) -> List<Text> {
  var sent = List<Text>()
  for meter in meters {
    spans = @spans(meter)
    for span in spans.reversed() {
      for date in span.from..=min(span.until + 1, last_date) {
        is_next_there = spans.any(next => span.until <= next.from <= date)
        if date > span.until and (is_next_there or not @is_noted(meter, span.until)) { continue }
        dial = Kwh.units(@dial(span, min(date, span.until)))
        if @is_read(meter, date) {
          sent.push(entry(ids[meter], midnight_of(dates[date]), "{dial}"))
        }
      }
    }
  }

  sent
}

pub fn Village.served(self) -> Served {
  Served {
    dates: quarter,
    wiring: json.encode(@listing()),
    powerhouse: paged(@entries([0, 1, 2])),
    billing: paged(@entries([3, 4, 5])),
  }
}
