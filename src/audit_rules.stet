// The terms in which `audit` claims the rules of SPEC.md. None of this runs.
part of audit

// ## Which meters a finding has

spec fn ids(meters: [Meter]) -> [Text] { meters.map(meter => meter.id) }

spec fn usages(meters: [Meter]) -> [Usage] { meters.map(meter => meter.usage) }

spec fn drawn_from(finding: Finding) -> [Usage] { usages(finding.branches + finding.households) }

spec fn all_households(findings: [Finding]) -> [Meter] {
  findings.flat_map(finding => finding.households)
}

spec fn stints_of(meters: [Meter]) -> [Stint] { meters.flat_map(meter => meter.stints) }

spec fn fittings_of(id: Str, histories: Histories) -> [Fitting] {
  if histories.get(id) is some(history) { history.fittings } else { [] }
}

// One fitting of one household or node.
data Place { id: Text, fitting: Fitting }

spec fn places(stints: [Stint]) -> [Place] {
  stints.map(stint => Place { id: stint.id, fitting: stint.fitting })
}

spec fn places_of(id: Str, histories: Histories, period: Period) -> [Place] {
  counting(fittings_of(id, histories), period).map(fitting => Place { id, fitting })
}

// Every household's fittings that count in the period. No reading has a say in this.
spec fn connections(tree: Tree, period: Period) -> [Place] {
  tree.household_fittings.keys().flat_map(id => places_of(id, tree.household_fittings, period))
}

// Those of them whose nearest upstream meter is this one.
spec fn connections_under(meter: Str, tree: Tree, listing: Listing, period: Period) -> [Place] {
  connections(tree, period).filter(place => listed_meter(listing, place.fitting.node) == meter)
}

// The branch meters that are skipped, or have no fitting that counts. No reading has a say in this.
spec fn left_out_of(tree: Tree, period: Period, skipped: Skipped) -> [Text] {
  tree.node_fittings.keys().filter(id => {
    id != tree.nodes[0].id
      and (skipped.branches.has(id)
        or counting(fittings_of(id, tree.node_fittings), period).is_empty())
  })
}

// The listed wiring, with a pole in place of each of those.
spec fn as_audited(listing: Listing, tree: Tree, period: Period, skipped: Skipped) -> Listing {
  with_poles(listing, left_out_of(tree, period, skipped))
}

// Whether each listed meter supplies one finding, which has just the households' fittings and the
// branch meters that it's nearest to, and each fitting that counts is in one finding, once.
spec fn follow_wiring(findings: [Finding], tree: Tree, listing: Listing, period: Period) -> Bool {
  is_permutation(findings.map(finding => finding.supply.id), metered_ids(listing))
    and is_permutation(places(stints_of(all_households(findings))), connections(tree, period))
    and every finding in findings { has_nearest_meters(finding, tree, listing, period) }
}

spec fn has_nearest_meters(finding: Finding, tree: Tree, listing: Listing, period: Period) -> Bool {
  meter = finding.supply.id
  is_permutation(
    places(stints_of(finding.households)),
    connections_under(meter, tree, listing, period),
  )
    and are_grouped(finding.households)
    and is_permutation(ids(finding.branches), branches_under(listing, meter))
}

spec fn has_no_skipped_branch(finding: Finding, skipped: Skipped) -> Bool {
  not skipped.branches.has(finding.supply.id)
    and every meter in finding.branches { not skipped.branches.has(meter.id) }
}

// Whether each household is one meter, made of its own fittings, and has at least one.
spec fn are_grouped(households: [Meter]) -> Bool {
  households.all_distinct(meter => meter.id) and every meter in households {
    meter.stints.size > 0 and every stint in meter.stints { stint.id == meter.id }
  }
}

// ## What the readings say

// Whether each stint's range comes from its own readings, among those of one server.
spec fn are_read_from(
  stints: [Stint],
  histories: Histories,
  readings: Readings,
  period: Period,
) -> Bool {
  every stint in stints {
    is_measured(stint, fittings_of(stint.id, histories), readings_of(stint.id, readings), period)
  }
}

spec fn is_read_at_node(meter: Meter, records: Records, period: Period) -> Bool {
  histories = records.tree.node_fittings
  is_node_meter(meter, fittings_of(meter.id, histories), period)
    and (every stint in meter.stints { stint.id == meter.id })
    and are_read_from(meter.stints, histories, records.branches, period)
}

// A skipped household's stints could have counted any amount, whatever was read.
spec fn are_read_at_home(
  stints: [Stint],
  records: Records,
  period: Period,
  skipped_ids: Set<Text>,
) -> Bool {
  every stint in stints {
    fittings = fittings_of(stint.id, records.tree.household_fittings)
    if skipped_ids.has(stint.id) {
      is_skipped(stint, fittings, period)
    } else {
      is_measured(stint, fittings, readings_of(stint.id, records.households), period)
    }
  }
}

spec fn is_read_at_home(meter: Meter, records: Records, period: Period, skipped: Skipped) -> Bool {
  adds_stints(meter)
    and meter.stints.size > 0
    and (every stint in meter.stints { stint.id == meter.id })
    and are_read_at_home(meter.stints, records, period, skipped.households)
}

spec fn uses_own_readings(
  finding: Finding,
  records: Records,
  period: Period,
  skipped: Skipped,
) -> Bool {
  is_read_at_node(finding.supply, records, period)
    and (every meter in finding.branches { is_read_at_node(meter, records, period) })
    and (every meter in finding.households { is_read_at_home(meter, records, period, skipped) })
}

// Whether one of the meter's fittings wasn't read at or beyond both ends of its part of the period.
spec fn has_unread(meter: Meter, histories: Histories, readings: Readings, period: Period) -> Bool {
  any stint in meter.stints {
    is_unread(
      stint.fitting,
      fittings_of(stint.id, histories),
      readings_of(stint.id, readings),
      period,
    )
  }
}

// A household is unread, too, if it's skipped.
spec fn is_home_unread(meter: Meter, records: Records, period: Period, skipped: Skipped) -> Bool {
  skipped.households.has(meter.id)
    or has_unread(meter, records.tree.household_fittings, records.households, period)
}

// A node is unread, too, for any time that it had no meter.
spec fn is_node_unread(meter: Meter, records: Records, period: Period) -> Bool {
  histories = records.tree.node_fittings
  has_unread(meter, histories, records.branches, period)
    or not cover(fittings_of(meter.id, histories), period)
}

// Whether the loss runs from the least supplied less the most drawn, to the most less the least.
spec fn is_difference(loss: Loss, supplied: Usage, drawn: [Usage]) -> Bool {
  is_least_right = match loss.least {
    none => drawn.any(each => each.most is :unknown(_))
    some(least) => drawn.all(each => each.most is :at_most(_))
      and least
        == supplied.least - drawn.sum(each => if each.most is :at_most(most) { most } else { 0 })
  }

  is_least_right and match supplied.most {
    :unknown(_) => loss.most is none
    :at_most(supply) => loss.most is some(most) and most == supply - drawn.sum(each => each.least)
  }
}

spec fn is_flagged_by_rule(finding: Finding, allowance: Allowance) -> Bool {
  loss = finding.account.loss
  is_difference(loss, finding.supply.usage, drawn_from(finding))
    and (finding.account.verdict == :inspect)
      == (loss.least is some(least) and is_excessive(least, finding.supply.usage.least, allowance))
}

spec fn allows_for_unread(
  finding: Finding,
  records: Records,
  period: Period,
  skipped: Skipped,
) -> Bool {
  account = finding.account
  is_draw_unread = (any meter in finding.households {
    is_home_unread(meter, records, period, skipped)
  }) or (any meter in finding.branches { is_node_unread(meter, records, period) })

  is_supply_unread = is_node_unread(finding.supply, records, period)

  (if is_draw_unread { account.loss.least is none and account.verdict != :inspect })
    and (if is_supply_unread {
      account.loss.most is none and account.verdict is :inspect | :unclear
    })
}

// ## What really happened

// What each fitting really counted in the period, and what really passed each metered node.
type Amounts = Map<Place, Int>
data Truth { branches: Amounts, households: Amounts, passed: Map<Text, Int> }

spec fn amount(place: Place, amounts: Amounts) -> Int { amounts.get(place) else 0 }

spec fn total(some_places: [Place], amounts: Amounts) -> Int {
  some_places.sum(place => amount(place, amounts))
}

spec fn passed(id: Str, truth: Truth) -> Int { truth.passed.get(id) else 0 }

// A fitting whose readings disagree could have counted any amount.
spec fn could_use(used: Int, own: [Reading], part: Period) -> Bool {
  opaque

  nearby = near(own, part)
  if agree(nearby) { could_count(nearby, part, used) } else { used >= 0 }
}

// A skipped meter's readings and dials say nothing of what it should have counted.
spec fn could_all_use(
  amounts: Amounts,
  histories: Histories,
  readings: Readings,
  period: Period,
  skipped_ids: Set<Text>,
) -> Bool {
  every id, history in histories {
    every fitting in history.fittings {
      if part_covered(fitting, period) is some(part) {
        own = own_readings(fitting, history.fittings, readings_of(id, readings))
        used = amount(Place { id, fitting }, amounts)
        if skipped_ids.has(id) { used >= 0 } else { could_use(used, own, part) }
      }
    }
  }
}

// Any amount could have passed a node while its meter was out.
spec fn could_pass(id: Str, truth: Truth, histories: Histories, period: Period) -> Bool {
  counted = total(places_of(id, histories, period), truth.branches)
  if cover(fittings_of(id, histories), period) {
    passed(id, truth) == counted
  } else {
    passed(id, truth) >= counted
  }
}

spec fn could_be(truth: Truth, records: Records, period: Period, skipped: Skipped) -> Bool {
  tree = records.tree
  could_all_use(truth.branches, tree.node_fittings, records.branches, period, skipped.branches)
    and could_all_use(
      truth.households, tree.household_fittings, records.households, period, skipped.households,
    )
    and every id: Text { could_pass(id, truth, tree.node_fittings, period) }
}

// What was lost between this meter and the next ones down, by the listed wiring.
spec fn real_loss(meter: Str, truth: Truth, tree: Tree, listing: Listing, period: Period) -> Int {
  passed(meter, truth)
    - branches_under(listing, meter).sum(id => passed(id, truth))
    - total(connections_under(meter, tree, listing, period), truth.households)
}

// Whether the finding's range and verdict are right, whatever the readings leave possible.
spec fn is_sound(
  finding: Finding,
  records: Records,
  period: Period,
  allowance: Allowance,
  skipped: Skipped,
) -> Bool {
  meter = finding.supply.id
  every listing: Listing {
    every truth: Truth {
      if is_tree_of(records.tree, listing) and could_be(truth, records, period, skipped) {
        audited = as_audited(listing, records.tree, period, skipped)
        lost = real_loss(meter, truth, records.tree, audited, period)
        is_true(finding.account, passed(meter, truth), lost, allowance)
      }
    }
  }
}

// ## The village's total

spec fn is_total(village: Village, generated: Usage, used: [Usage]) -> Bool {
  village.generated == generated
    and is_difference(village.loss, generated, used)
    and village.least_used == used.sum(each => each.least)
    and match village.most_used {
      none => village.loss.least is none
      some(most) => village.loss.least is some(least) and least == generated.least - most
    }
}

spec fn adds_up(found: Audit, records: Records, period: Period, skipped: Skipped) -> Bool {
  plant = found.findings.first()?.supply else return false
  households = all_households(found.findings)
  plant.id == records.tree.nodes[0].id
    and is_total(found.village, plant.usage, usages(households))
    and if households.any(meter => is_home_unread(meter, records, period, skipped)) {
      found.village.loss.least is none
    }
}

// Whether the total's three ranges are right, whatever the readings leave possible.
spec fn is_total_sound(
  village: Village,
  records: Records,
  period: Period,
  skipped: Skipped,
) -> Bool {
  every listing: Listing {
    every truth: Truth {
      if is_tree_of(records.tree, listing) and could_be(truth, records, period, skipped) {
        generated = passed(records.tree.nodes[0].id, truth)
        is_total_true(
          village,
          generated,
          total(connections(records.tree, period), truth.households),
        )
      }
    }
  }
}

spec fn is_total_true(village: Village, generated: Int, used: Int) -> Bool {
  allows(village.generated, generated)
    and village.least_used <= used
    and (if village.most_used is some(most) { used <= most })
    and allows_loss(village.loss, generated - used)
}
