// Generated villages whose meters come and go, where the truth is known, and a slow model of their
// reports. The plant p feeds the branch meter b and the pole x, and x feeds the branch meter c.
import json
import ./fittings { ListedFitting }
import ./losses { Verdict }
import ./testing/printed { MeterRow, Range, SectionRow, Warning }
import ./usage { Kwh }
import ./wiring { ListedHousehold, ListedNode, Listing }

// A month runs from one of these to the next. The quarter is from `start` to `end`.
pub const dates: List<Text> = [
  "2026-08-01", "2026-09-01", "2026-10-01", "2026-11-01",
  "2026-12-01", "2027-01-01", "2027-02-01", "2027-02-28",
]

const start = 2
const end = 5
const last_date = 7

// Nodes come first, and then households.
const ids: List<Text> = ["p", "b", "c", "h", "g", "k"]
const node_count = 3

// `roll` says what happens as the month begins. A household uses `amount`, and a section leaks it.
data Month { roll: u8, node: Node, amount: u8, is_idle: Bool }
type Node = p | b | c | x

// The bits of the last two say at which dates a reading is skipped, and a dial isn't noted.
data Life { months: [Month; 7], skipped: u8, unnoted: u8 }

// The bits of `faulty` say which meters the user skips, apart from the plant's.
pub data Village { lives: [Life; 6], is_always_read: Bool, faulty: u8 }

// A fitting, from one date until another. The first and last dates stand for open ends.
data Span { meter: Int, from: Int, until: Int, node: Node }

fn has_bit(bits: u8, at: Int) -> Bool { (Int(bits) >> at) % 2 == 1 }

fn Village.spans(self, meter: Int) -> List<Span> {
  var spans = List<Span>()
  for from, month in @lives[meter].months {
    is_out = from > 0 and month.roll % (if meter < node_count { 16 } else { 4 }) == 3
    if is_out or (from == 0 and month.roll % 4 == 1) { continue }
    if month.roll % 4 < 2 and edit spans.last() is some(open) and open.until == from {
      open.until += 1
    } else {
      node = if meter < node_count { Node.all[meter] } else { month.node }
      spans.push(Span { meter, from, until: from + 1, node })
    }
  }

  if spans.is_empty() {
    [Span { meter, from: 0, until: 1, node: Node.all[meter % node_count] }]
  } else {
    spans
  }
}

fn section_of(node: Node) -> Int {
  if node == :x { 0 } else { Int(node) }
}

fn Village.is_faulty(self, meter: Int) -> Bool { meter > 0 and has_bit(@faulty, meter) }

pub fn Village.skip_options(self) -> Text {
  [5, 2, 4, 1, 3, 2]
    .filter(meter => @is_faulty(meter))
    .map(meter => "--skip-{if meter < node_count { "branch" } else { "household" }} {ids[meter]}")
    .join(" ")
}

fn Village.is_left_out(self, meter: Int) -> Bool {
  @is_faulty(meter) or (meter > 0 and not @spans(meter).any(counts))
}

// The section that a node's meter supplies, or else the one that it has joined.
fn Village.joined(self, meter: Int) -> Int {
  if @is_left_out(meter) { 0 } else { meter }
}

fn Village.household_spans(self) -> List<Span> { [3, 4, 5].flat_map(meter => @spans(meter)) }

// ## What really happened

fn Village.amount(self, meter: Int, month: Int) -> Int {
  this = @lives[meter].months[month]
  if this.is_idle and this.amount % 2 == 0 { 0 } else { Int(this.amount) }
}

fn Village.flow(self, meter: Int, month: Int) -> Int {
  if meter >= node_count { return @amount(meter, month) }
  homes = @household_spans()
    .filter(span => section_of(span.node) == meter and span.from <= month < span.until)
  branches = if meter == 0 { @flow(1, month) + @flow(2, month) } else { 0 }
  @amount(meter, month) + homes.sum(span => @amount(span.meter, month)) + branches
}

// Each new dial starts lower than the last one did.
fn Village.dial(self, span: Span, date: Int) -> Int {
  var count = 1000 * (last_date - span.from)
  for month in span.from..date { count += @flow(span.meter, month) }
  count
}

pub fn Village.leaked(self, section: Str) -> Int {
  meter = ids.find_where(id => id == section) else panic("that's no section")
  parts = [0, 1, 2].filter(part => @joined(part) == meter)
  parts.sum(part => [2, 3, 4].sum(month => @amount(part, month)))
}

// ## What the servers send

fn Village.is_read(self, meter: Int, date: Int) -> Bool {
  @is_always_read or not has_bit(@lives[meter].skipped, date)
}

fn Village.is_noted(self, meter: Int, date: Int) -> Bool {
  0 < date < last_date and (@is_always_read or not has_bit(@lives[meter].unnoted, date))
}

fn Village.listed_fittings(self, meter: Int) -> List<ListedFitting> {
  @spans(meter).reversed().map(span => ListedFitting {
    from: if span.from == 0 { none } else { "{dates[span.from]}T00:00:00+05:45" },
    until: if span.until == last_date { none } else { "{dates[span.until]}T00:00:00+05:45" },
    first_kwh: @noted(span, span.from),
    last_kwh: @noted(span, span.until),
    node: if meter < node_count or span.node == :b { none } else { span.node.name },
  })
}

fn Village.noted(self, span: Span, date: Int) -> json.RawJson? {
  if @is_noted(span.meter, date) { json.encode_raw(Kwh.units(@dial(span, date))) } else { none }
}

pub fn Village.listing(self) -> Listing {
  Listing {
    nodes: [
      ListedNode { id: "p", metered: true, fittings: @listed_fittings(0) },
      ListedNode { id: "b", parent: "p", metered: true, fittings: @listed_fittings(1) },
      ListedNode { id: "x", parent: "p" },
      ListedNode { id: "c", parent: "x", metered: true, fittings: @listed_fittings(2) },
    ],
    households: [3, 4, 5].map(meter => {
      ListedHousehold { id: ids[meter], node: "b", fittings: @listed_fittings(meter) }
    }),
  }
}

// Gives the id, the date and the dial of each reading. Where fittings meet, both dials are sent,
// and a meter that was removed may still be read a month later.
pub fn Village.readings(self, meters: [Int]) -> List<(Text, Text, Kwh)> {
  var sent = List<(Text, Text, Kwh)>()
  for meter in meters {
    spans = @spans(meter)
    for span in spans.reversed() {
      for date in span.from..=min(span.until + 1, last_date) {
        is_next_there = spans.any(next => span.until <= next.from <= date)
        if date > span.until and (is_next_there or not @is_noted(meter, span.until)) { continue }
        dial = Kwh.units(@dial(span, min(date, span.until)))
        if @is_read(meter, date) { sent.push((ids[meter], dates[date], dial)) }
      }
    }
  }

  sent
}

// ## The model

data Use { least: Int, most: Int?, problem: Text? }

fn counts(span: Span) -> Bool { max(span.from, start) < min(span.until, end) }

fn Village.is_known(self, span: Span, date: Int) -> Bool {
  if date < span.from or date > span.until { return false }
  is_shared = @spans(span.meter).count(each => each.from <= date <= each.until) > 1
  (@is_read(span.meter, date) and not is_shared)
    or ((date == span.from or date == span.until) and @is_noted(span.meter, date))
}

// Tries every pair of the fitting's readings.
fn Village.span_use(self, span: Span) -> Use {
  if @is_faulty(span.meter) { return Use { least: 0, most: none, problem: "skipped" } }
  (from, until) = (max(span.from, start), min(span.until, end))
  known = [0, 1, 2, 3, 4, 5, 6, 7].filter(date => @is_known(span, date))
  var least = 0, most: Int? = none
  for first in known {
    for last in known {
      counted = @dial(span, last) - @dial(span, first)
      if from <= first and last <= until { least = max(least, counted) }
      if first <= from and until <= last { most = min(most else counted, counted) }
    }
  }

  if most is not none {
    return Use { least, most, problem: if most == 0 { "dial didn't move" } else { none } }
  }

  problem = if [span.from, span.until].any(date => start < date < end and not known.has(date)) {
    "not read when fitted or removed"
  } else if known.is_empty() {
    "no readings"
  } else if known.any(date => date <= from) {
    "no reading at or after the end"
  } else if known.any(date => date >= until) {
    "no reading at or before the start"
  } else {
    "read only during the period"
  }

  Use { least, most, problem }
}

fn added(uses: [Use]) -> Use {
  least = uses.sum(use => use.least)
  if uses.first_where(use => use.most is none) is some(open) { return Use { ..open, least } }
  Use {
    least,
    most: uses.sum(use => use.most else 0),
    problem: uses.filter_map(use => use.problem).first(),
  }
}

fn Village.use_of(self, spans: [Span]) -> Use {
  added(spans.filter(counts).map(span => @span_use(span)))
}

fn Village.node_use(self, meter: Int) -> Use {
  spans = @spans(meter)
  use = @use_of(spans)
  if [2, 3, 4].all(month => spans.any(span => span.from <= month < span.until)) { return use }
  Use { ..use, most: none, problem: "no meter for part of the period" }
}

fn Village.households_in(self, section: Int) -> List<(Text, Use)> {
  [3, 4, 5].filter_map(meter => {
    spans = @spans(meter).filter(span => counts(span) and @joined(section_of(span.node)) == section)
    if spans.is_empty() { none } else { ("household {ids[meter]}", @use_of(spans)) }
  })
}

fn lost(supply: Use, drawn: Use) -> Range {
  printed.loss(
    drawn.most.map(most => supply.least - most),
    supply.most.map(most => most - drawn.least),
  )
}

// The report with every meter listed, and with its sections and warnings in the order of the tree.
pub fn Village.report(self) -> printed.Report {
  skipped = [2, 1, 5, 4, 3]
    .filter(meter => @is_faulty(meter))
    .map(meter => if meter < node_count { ids[meter] } else { "household {ids[meter]}" })
  var report = printed.Report { skipped }
  for meter in 0..node_count {
    if @is_left_out(meter) { continue }
    (id, supply, homes) = (ids[meter], @node_use(meter), @households_in(meter))
    below = [1, 2].filter(branch => meter == 0 and not @is_left_out(branch))
    drawn = below.map(branch => (ids[branch], @node_use(branch))) + homes
    loss = lost(supply, added(drawn.map(((_, use)) => use)))
    (verdict, allowed) = match (loss.least, loss.most, supply.most) {
      (some(least), _, _) if least * 10 > supply.least => (Verdict.inspect, supply.least / 10)
      (_, some(most), some(supplied)) if most * 10 <= supplied =>
        (Verdict.within_allowance, supplied / 10)
      else => (Verdict.unclear, supply.least / 10)
    }

    runs_to = below.map(branch => ids[branch])
    report.sections.push(SectionRow {
      id,
      verdict,
      lost: loss,
      allowed,
      households: homes.size,
      runs_to,
    })

    dials = drawn.filter(((_, use)) => use.problem == "dial didn't move").map(((name, _)) => name)
    if verdict == :inspect and not dials.is_empty() {
      report.warnings.push(Warning { section: id, dials })
    }

    own: List<(Text, Use)> = [("its own meter", supply)]
    for (name, use) in own + homes {
      if use.problem == "skipped" { continue }
      report.meters.push(MeterRow {
        section: id,
        name,
        used: printed.used(use.least, use.most),
        problem: use.problem,
      })
    }
  }

  (generated, used) = (@node_use(0), @use_of(@household_spans()))
  report.says_none_is_flagged = report.sections.all(row => row.verdict != :inspect)
  report.totals = [
    ("Generated", printed.used(generated.least, generated.most)),
    ("Used by households", printed.used(used.least, used.most)),
    ("Lost", lost(generated, used)),
  ]
  report
}
