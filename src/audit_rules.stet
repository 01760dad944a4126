// The terms in which `audit` claims the rules of SPEC.md. None of this runs.
part of audit

// ## Which meters a finding has

spec fn ids(meters: [Meter]) -> [Text] { meters.map(meter => meter.id) }

spec fn usages(meters: [Meter]) -> [Usage] { meters.map(meter => meter.usage) }

spec fn drawn_from(finding: Finding) -> [Usage] { usages(finding.branches + finding.households) }

spec fn all_households(findings: [Finding]) -> [Meter] {
  findings.flat_map(finding => finding.households)
}

// Whether each listed meter supplies one finding, which has just the households and branch meters
// that it's nearest to, and each listed household is in one finding, once.
spec fn follow_wiring(findings: [Finding], listing: Listing) -> Bool {
  is_permutation(findings.map(finding => finding.supply.id), metered_ids(listing))
    and is_permutation(ids(all_households(findings)), household_ids(listing))
    and every finding in findings { has_nearest_meters(finding, listing) }
}

spec fn has_nearest_meters(finding: Finding, listing: Listing) -> Bool {
  is_permutation(ids(finding.households), households_under(listing, finding.supply.id))
    and is_permutation(ids(finding.branches), branches_under(listing, finding.supply.id))
}

spec fn is_read_outside(id: Str, histories: Histories, readings: Readings) -> Bool {
  histories.get(id) is some(history)
    and any reading in readings_of(id, readings) { not is_explained(reading, history.fittings) }
}

spec fn are_placed(readings: Readings, histories: Histories) -> Bool {
  every id, _ in readings {
    histories.has(id) and not is_read_outside(id, histories, readings)
  }
}

// Whether every meter that a server has readings for is a meter of that kind in the tree, and shows
// no use outside its fittings.
spec fn has_no_strays(records: Records) -> Bool {
  are_placed(records.branches, records.tree.node_fittings)
    and are_placed(records.households, records.tree.household_fittings)
}

// ## What the readings say

// A meter that its server has never heard of has no readings.
pub spec fn readings_of(id: Str, readings: Readings) -> [Reading] {
  if readings.get(id) is some(all) { all } else { [] }
}

// Whether the meter's range comes from its own readings, among those of one server, and nothing is
// taken from a meter that was seen to go backward.
spec fn is_read_from(meter: Meter, readings: Readings, period: Period) -> Bool {
  own = readings_of(meter.id, readings)
  is_range_of(meter.usage, near(own, period), period)
    and if usage.falls_in(own, period) {
      meter.usage.least == 0 and meter.usage.most is :unknown(:contradictory)
    }
}

spec fn uses_own_readings(finding: Finding, records: Records, period: Period) -> Bool {
  is_read_from(finding.supply, records.branches, period)
    and (every meter in finding.branches { is_read_from(meter, records.branches, period) })
    and (every meter in finding.households { is_read_from(meter, records.households, period) })
}

// Whether one of these meters wasn't read at or beyond both ends of the period.
spec fn has_unread(meters: [Meter], readings: Readings, period: Period) -> Bool {
  any meter in meters { not enclose(readings_of(meter.id, readings), period) }
}

// Whether the loss runs from the least supplied less the most drawn, to the most less the least.
spec fn is_difference(loss: Loss, supplied: Usage, drawn: [Usage]) -> Bool {
  is_least_right = match loss.least {
    none => drawn.any(each => each.most is :unknown(_))
    some(least) => drawn.all(each => each.most is :at_most(_))
      and least
        == supplied.least - drawn.sum(each => if each.most is :at_most(most) { most } else { 0 })
  }

  is_least_right and match supplied.most {
    :unknown(_) => loss.most is none
    :at_most(supply) => loss.most is some(most) and most == supply - drawn.sum(each => each.least)
  }
}

spec fn is_flagged_by_rule(finding: Finding, allowance: Allowance) -> Bool {
  loss = finding.account.loss
  is_difference(loss, finding.supply.usage, drawn_from(finding))
    and (finding.account.verdict == :inspect)
      == (loss.least is some(least) and is_excessive(least, finding.supply.usage.least, allowance))
}

spec fn allows_for_unread(finding: Finding, records: Records, period: Period) -> Bool {
  account = finding.account
  is_draw_unread = has_unread(finding.households, records.households, period)
    or has_unread(finding.branches, records.branches, period)
  is_supply_unread = not enclose(readings_of(finding.supply.id, records.branches), period)

  (if is_draw_unread { account.loss.least is none and account.verdict != :inspect })
    and (if is_supply_unread {
      account.loss.most is none and account.verdict is :inspect | :unclear
    })
}

// ## What really happened

// What each meter really counted in the period, by its id.
type Amounts = Map<Text, Int>
data Truth { branches: Amounts, households: Amounts }

spec fn amount(id: Str, amounts: Amounts) -> Int { amounts.get(id) else 0 }

spec fn total(meters: [Text], amounts: Amounts) -> Int { meters.sum(id => amount(id, amounts)) }

// A meter whose readings disagree could have counted any amount.
spec fn could_use(id: Str, amounts: Amounts, readings: Readings, period: Period) -> Bool {
  opaque

  nearby = near(readings_of(id, readings), period)
  used = amount(id, amounts)
  if agree(nearby) { could_count(nearby, period, used) } else { used >= 0 }
}

spec fn could_be(truth: Truth, records: Records, period: Period) -> Bool {
  every id: Text {
    could_use(id, truth.branches, records.branches, period)
      and could_use(id, truth.households, records.households, period)
  }
}

// What was lost between this meter and the next ones down, by the listed wiring.
spec fn real_loss(meter: Str, truth: Truth, listing: Listing) -> Int {
  amount(meter, truth.branches)
    - total(branches_under(listing, meter), truth.branches)
    - total(households_under(listing, meter), truth.households)
}

spec fn is_true_of(finding: Finding, truth: Truth, listing: Listing, allowance: Allowance) -> Bool {
  meter = finding.supply.id
  is_true(
    finding.account,
    amount(meter, truth.branches),
    real_loss(meter, truth, listing),
    allowance,
  )
}

// Whether the finding's range and verdict are right, whatever the readings leave possible.
spec fn is_sound(finding: Finding, records: Records, period: Period, allowance: Allowance) -> Bool {
  every listing: Listing {
    every truth: Truth {
      if is_tree_of(records.tree, listing) and could_be(truth, records, period) {
        is_true_of(finding, truth, listing, allowance)
      }
    }
  }
}

// ## The village's total

spec fn is_total(village: Village, generated: Usage, used: [Usage]) -> Bool {
  village.generated == generated
    and is_difference(village.loss, generated, used)
    and village.least_used == used.sum(each => each.least)
    and match village.most_used {
      none => village.loss.least is none
      some(most) => village.loss.least is some(least) and least == generated.least - most
    }
}

spec fn adds_up(found: Audit, records: Records, period: Period) -> Bool {
  plant = found.findings.first()?.supply else return false
  households = all_households(found.findings)
  plant.id == records.tree.nodes[0].id
    and is_total(found.village, plant.usage, usages(households))
    and if has_unread(households, records.households, period) { found.village.loss.least is none }
}

// Whether the total's three ranges are right, whatever the readings leave possible.
spec fn is_total_sound(village: Village, records: Records, period: Period) -> Bool {
  every listing: Listing {
    every truth: Truth {
      if is_tree_of(records.tree, listing) and could_be(truth, records, period) {
        generated = amount(records.tree.nodes[0].id, truth.branches)
        is_total_true(village, generated, total(household_ids(listing), truth.households))
      }
    }
  }
}

spec fn is_total_true(village: Village, generated: Int, used: Int) -> Bool {
  allows(village.generated, generated)
    and village.least_used <= used
    and (if village.most_used is some(most) { used <= most })
    and covers(village.loss, generated - used)
}
