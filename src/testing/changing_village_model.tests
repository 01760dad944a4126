// A slow model of the report on a village whose meters come and go. It uses none of the program's
// code.
import ../losses { Verdict }
import ./changing_village_generator {
  Span, Village, counts, end, ids, node_count, section_of, start,
}
import ./printed { BeforeWalking, MeterRow, Range, SectionRow }

data Use { least: Int, most: Int?, problem: Text? }

fn Village.is_known(self, span: Span, date: Int) -> Bool {
  if date < span.from or date > span.until { return false }
  is_shared = @spans(span.meter).count(each => each.from <= date <= each.until) > 1
  (@is_read(span.meter, date) and not is_shared)
    or ((date == span.from or date == span.until) and @is_noted(span.meter, date))
}

// Tries every pair of the fitting's readings.
fn Village.span_use(self, span: Span) -> Use {
  if @is_faulty(span.meter) { return Use { least: 0, most: none, problem: "skipped" } }
  (from, until) = (max(span.from, start), min(span.until, end))
  known = [0, 1, 2, 3, 4, 5, 6, 7].filter(date => @is_known(span, date))
  var least = 0, most: Int? = none
  for first in known {
    for last in known {
      counted = @dial(span, last) - @dial(span, first)
      if from <= first and last <= until { least = max(least, counted) }
      if first <= from and until <= last { most = min(most else counted, counted) }
    }
  }

  if most is not none {
    return Use { least, most, problem: if most == 0 { "dial didn't move" } else { none } }
  }

  problem = if [span.from, span.until].any(date => start < date < end and not known.has(date)) {
    "not read when fitted or removed"
  } else if known.is_empty() {
    "no readings"
  } else if known.any(date => date <= from) {
    "no reading at or after the end"
  } else if known.any(date => date >= until) {
    "no reading at or before the start"
  } else {
    "read only during the period"
  }

  Use { least, most, problem }
}

fn added(uses: [Use]) -> Use {
  least = uses.sum(use => use.least)
  if uses.first_where(use => use.most is none) is some(open) { return Use { ..open, least } }
  Use {
    least,
    most: uses.sum(use => use.most else 0),
    problem: uses.filter_map(use => use.problem).first(),
  }
}

fn Village.use_of(self, spans: [Span]) -> Use {
  added(spans.filter(counts).map(span => @span_use(span)))
}

fn Village.node_use(self, meter: Int) -> Use {
  spans = @spans(meter)
  use = @use_of(spans)
  if [2, 3, 4].all(month => spans.any(span => span.from <= month < span.until)) { return use }
  Use { ..use, most: none, problem: "no meter for part of the period" }
}

fn Village.households_in(self, section: Int) -> List<(Text, Use)> {
  [3, 4, 5].filter_map(meter => {
    spans = @spans(meter).filter(span => counts(span) and @joined(section_of(span.node)) == section)
    if spans.is_empty() { none } else { ("household {ids[meter]}", @use_of(spans)) }
  })
}

fn lost(supply: Use, drawn: Use) -> Range {
  printed.loss(
    drawn.most.map(most => supply.least - most),
    supply.most.map(most => most - drawn.least),
  )
}

// The report with every meter listed, and with its sections and lines in the order of the tree.
pub fn report_of(village: Village) -> printed.Report {
  skipped = [2, 1, 5, 4, 3]
    .filter(meter => village.is_faulty(meter))
    .map(meter => if meter < node_count { ids[meter] } else { "household {ids[meter]}" })
  var report = printed.Report { skipped }
  for meter in 0..node_count {
    if village.is_left_out(meter) { continue }
    (id, supply, homes) = (ids[meter], village.node_use(meter), village.households_in(meter))
    below = [1, 2].filter(branch => meter == 0 and not village.is_left_out(branch))
    drawn = below.map(branch => (ids[branch], village.node_use(branch))) + homes
    loss = lost(supply, added(drawn.map(((_, use)) => use)))
    (verdict, allowed) = match (loss.least, loss.most, supply.most) {
      (some(least), _, _) if least * 10 > supply.least => (Verdict.inspect, supply.least / 10)
      (_, some(most), some(supplied)) if most * 10 <= supplied =>
        (Verdict.within_allowance, supplied / 10)
      else => (Verdict.unclear, supply.least / 10)
    }

    runs_to = below.map(branch => ids[branch])
    report.sections.push(SectionRow {
      id,
      verdict,
      lost: loss,
      allowed,
      households: homes.size,
      runs_to,
    })

    names = drawn.filter(((_, use)) => use.problem == "dial didn't move").map(((name, _)) => name)
    if verdict == :inspect and not names.is_empty() {
      report.before_walking.push(BeforeWalking { section: id, names })
    }

    own: List<(Text, Use)> = [("its own meter", supply)]
    for (name, use) in own + homes {
      if use.problem == "skipped" { continue }
      report.meters.push(MeterRow {
        section: id,
        name,
        used: printed.used(use.least, use.most),
        problem: use.problem,
      })
    }
  }

  (generated, used) = (village.node_use(0), village.use_of(village.household_spans()))
  report.says_none_is_flagged = report.sections.all(row => row.verdict != :inspect)
  report.totals = [
    ("Generated", printed.used(generated.least, generated.most)),
    ("Used by households", printed.used(used.least, used.most)),
    ("Lost", lost(generated, used)),
  ]
  report
}
