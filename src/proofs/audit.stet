// Joins what's proved of the sections, the meters and the accounts into the claims of `audit`.
part of audit

spec fn is_finding_for(finding: Finding, section: Section, tree: Tree) -> Bool {
  tree.nodes.get(section.meter)?.id == finding.supply.id
    and ids(finding.branches) == sections.node_ids_at(tree, section.branches)
    and is_permutation(stints_of(finding.households), section.stints)
    and are_grouped(finding.households)
}

// Whether the account is true for any amounts that are in its meters' ranges.
spec fn is_settled(finding: Finding, allowance: Allowance) -> Bool {
  every supplied: Int {
    every real: Counted {
      if allows(finding.supply.usage, supplied) and allow_all(drawn_from(finding), real.amounts) {
        is_true(finding.account, supplied, supplied - real.amounts.sum(), allowance)
      }
    }
  }
}

// ## The findings follow the wiring

// This requires what the steps of `audit` claim, in the order that it takes them.
proof fn findings_are_right(
  findings: [Finding],
  divided: [Section],
  joined: Tree,
  stints: [Stint],
  records: Records,
  period: Period,
  allowance: Allowance,
  skipped: Skipped,
) {
  require can_skip(skipped, records.tree)

  require places(stints) == connections(records.tree, period)
  require are_read_at_home(stints, records, period, skipped.households)

  require joined.nodes.map(node => node.id) == records.tree.nodes.map(node => node.id)
  require every node in joined.nodes {
    not (node.is_metered and left_out_of(records.tree, period, skipped).has(node.id))
  }

  require divided.size > 0, divided[0].meter == 0
  require is_permutation(divided.flat_map(section => section.stints), stints)
  require every section in divided {
    sections.is_complete(section, joined, stints) and sections.is_between_meters(section, joined)
  }

  require every listing: Listing {
    if is_tree_of(records.tree, listing) {
      audited = as_audited(listing, records.tree, period, skipped)
      sections.follow_listing(divided, joined, stints, audited)
    }
  }

  require findings.size == divided.size
  require every at, finding in findings {
    is_finding_for(finding, divided[at], records.tree)
      and is_settled(finding, allowance)
      and if are_read_at_home(divided[at].stints, records, period, skipped.households) {
        uses_own_readings(finding, records, period, skipped)
      }
  }

  claim findings[0].supply.id == records.tree.nodes[0].id
  claim every section in divided {
    are_read_at_home(section.stints, records, period, skipped.households)
  }

  claim every listing: Listing {
    if is_tree_of(records.tree, listing) {
      audited = as_audited(listing, records.tree, period, skipped)
      follow_wiring(findings, records.tree, audited, period)
    }
  }

  claim every finding in findings { has_no_skipped_branch(finding, skipped) }
  claim every finding in findings { is_sound(finding, records, period, allowance, skipped) }

  tree = records.tree
  prove every id in skipped.branches { left_out_of(tree, period, skipped).has(id) }
  prove every section in divided {
    are_read_at_home(section.stints, records, period, skipped.households)
  } by {
    prove every stint in section.stints { stints.has(stint) }
  }

  prove every listing: Listing {
    if is_tree_of(tree, listing) {
      follow_wiring(findings, tree, as_audited(listing, tree, period, skipped), period)
    }
  } by {
    audited = as_audited(listing, tree, period, skipped)
    findings_follow_wiring(findings, divided, stints, tree, joined, audited, period)
  }

  prove every at, finding in findings { has_no_skipped_branch(finding, skipped) } by {
    skipped_branches_are_unused(finding, divided[at], tree, joined, skipped)
  }

  prove every finding in findings { is_sound(finding, records, period, allowance, skipped) } by {
    finding_is_sound(finding, records, period, allowance, skipped)
  }
}

proof fn findings_follow_wiring(
  findings: [Finding],
  divided: [Section],
  stints: [Stint],
  tree: Tree,
  joined: Tree,
  listing: Listing,
  period: Period,
) {
  require joined.nodes.map(node => node.id) == tree.nodes.map(node => node.id)
  require sections.follow_listing(divided, joined, stints, listing), findings.size == divided.size
  require is_permutation(divided.flat_map(section => section.stints), stints)
  require places(stints) == connections(tree, period)
  require every at, finding in findings { is_finding_for(finding, divided[at], tree) }
  claim follow_wiring(findings, tree, listing, period)

  prove findings.map(finding => finding.supply.id)
    == sections.node_ids_at(tree, divided.map(section => section.meter))

  same_node_ids(tree, joined, divided.map(section => section.meter))

  stints_by_finding(findings, divided)
  same_places(stints_of(all_households(findings)), stints)
  prove every at, finding in findings { has_nearest_meters(finding, tree, listing, period) } by {
    places_under(finding.supply.id, stints, listing)
    same_node_ids(tree, joined, divided[at].branches)
  }
}

proof fn same_node_ids(tree: Tree, joined: Tree, positions: [Size]) {
  require joined.nodes.map(node => node.id) == tree.nodes.map(node => node.id)
  claim sections.node_ids_at(tree, positions) == sections.node_ids_at(joined, positions)
}

proof fn skipped_branches_are_unused(
  finding: Finding,
  section: Section,
  tree: Tree,
  joined: Tree,
  skipped: Skipped,
) {
  require joined.nodes.map(node => node.id) == tree.nodes.map(node => node.id)
  require every node in joined.nodes { not (node.is_metered and skipped.branches.has(node.id)) }
  require is_finding_for(finding, section, tree), sections.is_between_meters(section, joined)
  claim has_no_skipped_branch(finding, skipped)
}

proof fn stints_by_finding(findings: [Finding], divided: [Section]) {
  require findings.size == divided.size
  require every at, finding in findings {
    is_permutation(stints_of(finding.households), divided[at].stints)
  }

  decreases findings.size
  claim is_permutation(
    stints_of(all_households(findings)),
    divided.flat_map(section => section.stints),
  )

  if findings.last() is some(last) {
    earlier = findings[..findings.size - 1]
    stints_by_finding(earlier, divided[..earlier.size])
  }
}

proof fn same_places(a: [Stint], b: [Stint]) {
  require is_permutation(a, b)
  claim is_permutation(places(a), places(b))
}

proof fn places_under(meter: Str, stints: [Stint], listing: Listing) {
  decreases stints.size
  claim places(stints.filter(stint => listed_meter(listing, stint.fitting.node) == meter))
    == places(stints).filter(place => listed_meter(listing, place.fitting.node) == meter)

  if not stints.is_empty() { places_under(meter, stints[..stints.size - 1], listing) }
}

// ## An unread meter has no upper limit

proof fn unread_has_no_limit(
  meter: Meter,
  histories: Histories,
  readings: Readings,
  period: Period,
) {
  require are_read_from(meter.stints, histories, readings, period), adds_stints(meter)
  claim if has_unread(meter, histories, readings, period) { meter.usage.most is :unknown(_) }

  prove every stint in meter.stints {
    if is_unread(
      stint.fitting,
      fittings_of(stint.id, histories),
      readings_of(stint.id, readings),
      period,
    ) {
      stint.usage.most is :unknown(_)
    }
  } by {
    meters.unread_is_unlimited(
      stint,
      fittings_of(stint.id, histories),
      readings_of(stint.id, readings),
      period,
    )
  }
}

proof fn unread_node_has_no_limit(meter: Meter, records: Records, period: Period) {
  require is_read_at_node(meter, records, period)
  claim if is_node_unread(meter, records, period) { meter.usage.most is :unknown(_) }

  if cover(fittings_of(meter.id, records.tree.node_fittings), period) {
    unread_has_no_limit(meter, records.tree.node_fittings, records.branches, period)
  }
}

proof fn unread_homes_have_no_limit(
  homes: [Meter],
  records: Records,
  period: Period,
  skipped: Skipped,
) {
  require every meter in homes { is_read_at_home(meter, records, period, skipped) }
  claim every meter in homes {
    if is_home_unread(meter, records, period, skipped) { meter.usage.most is :unknown(_) }
  } by {
    if not skipped.households.has(meter.id) {
      unread_has_no_limit(meter, records.tree.household_fittings, records.households, period)
    }
  }
}

proof fn unread_is_allowed_for(
  finding: Finding,
  records: Records,
  period: Period,
  allowance: Allowance,
  skipped: Skipped,
) {
  require uses_own_readings(finding, records, period, skipped),
    is_flagged_by_rule(finding, allowance)
  require finding.account.loss.most is not none or finding.account.verdict is :inspect | :unclear
  claim allows_for_unread(finding, records, period, skipped)

  unread_homes_have_no_limit(finding.households, records, period, skipped)

  // Nor has an unread branch meter, or one that was out.
  prove every meter in finding.branches {
    if is_node_unread(meter, records, period) { meter.usage.most is :unknown(_) }
  } by {
    unread_node_has_no_limit(meter, records, period)
  }
}

// ## Each range holds what really happened

proof fn stint_holds_truth(
  stint: Stint,
  amounts: Amounts,
  histories: Histories,
  readings: Readings,
  period: Period,
  skipped_ids: Set<Text>,
) {
  require is_measured(
    stint,
    fittings_of(stint.id, histories),
    readings_of(stint.id, readings),
    period,
  )
  require could_all_use(amounts, histories, readings, period, skipped_ids),
    not skipped_ids.has(stint.id)
  claim allows(stint.usage, amount(Place { id: stint.id, fitting: stint.fitting }, amounts))

  if part_covered(stint.fitting, period) is some(part) {
    own = own_readings(
      stint.fitting,
      fittings_of(stint.id, histories),
      readings_of(stint.id, readings),
    )
    prove could_use(amount(Place { id: stint.id, fitting: stint.fitting }, amounts), own, part)
  }
}

proof fn sums_hold(parts: [Usage], amounts: [Int]) {
  require allow_all(parts, amounts)
  claim parts.sum(each => each.least) <= amounts.sum()
  claim if parts.all(each => each.most is :at_most(_)) {
    amounts.sum() <= parts.sum(each => if each.most is :at_most(most) { most } else { 0 })
  }
}

proof fn meter_holds_truth(
  meter: Meter,
  amounts: Amounts,
  histories: Histories,
  readings: Readings,
  period: Period,
  skipped_ids: Set<Text>,
) {
  require are_read_from(meter.stints, histories, readings, period)
  require could_all_use(amounts, histories, readings, period, skipped_ids)
  require every stint in meter.stints { not skipped_ids.has(stint.id) }
  claim meter.stints.sum(stint => stint.usage.least) <= total(places(meter.stints), amounts)
  claim if adds_stints(meter) { allows(meter.usage, total(places(meter.stints), amounts)) }

  prove every stint in meter.stints {
    allows(stint.usage, amount(Place { id: stint.id, fitting: stint.fitting }, amounts))
  } by {
    stint_holds_truth(stint, amounts, histories, readings, period, skipped_ids)
  }

  sums_hold(
    meter.stints.map(stint => stint.usage),
    places(meter.stints).map(place => amount(place, amounts)),
  )
}

proof fn node_holds_truth(
  meter: Meter,
  truth: Truth,
  records: Records,
  period: Period,
  skipped: Skipped,
) {
  require is_read_at_node(meter, records, period), could_be(truth, records, period, skipped)
  require not skipped.branches.has(meter.id)
  claim allows(meter.usage, passed(meter.id, truth))

  histories = records.tree.node_fittings
  meter_holds_truth(meter, truth.branches, histories, records.branches, period, skipped.branches)
}

proof fn skipped_home_holds_truth(
  meter: Meter,
  truth: Truth,
  records: Records,
  period: Period,
  skipped: Skipped,
) {
  require is_read_at_home(meter, records, period, skipped), skipped.households.has(meter.id)
  require could_be(truth, records, period, skipped)
  claim allows(meter.usage, total(places(meter.stints), truth.households))

  sums_hold(
    meter.stints.map(stint => stint.usage),
    places(meter.stints).map(place => amount(place, truth.households)),
  )
}

spec fn amounts_of(homes: [Meter], amounts: Amounts) -> [Int] {
  homes.map(meter => total(places(meter.stints), amounts))
}

proof fn homes_hold_truth(
  homes: [Meter],
  truth: Truth,
  records: Records,
  period: Period,
  skipped: Skipped,
) {
  require every meter in homes { is_read_at_home(meter, records, period, skipped) }
  require could_be(truth, records, period, skipped)
  claim allow_all(usages(homes), amounts_of(homes, truth.households))

  prove every meter in homes {
    allows(meter.usage, total(places(meter.stints), truth.households))
  } by {
    if skipped.households.has(meter.id) {
      skipped_home_holds_truth(meter, truth, records, period, skipped)
    } else {
      meter_holds_truth(
        meter, truth.households, records.tree.household_fittings, records.households, period,
        skipped.households,
      )
    }
  }
}

// Adding up household by household gives the same total as in the wiring's order.
proof fn homes_add_up(homes: [Meter], listed: [Place], amounts: Amounts) {
  require is_permutation(places(stints_of(homes)), listed)
  claim amounts_of(homes, amounts).sum() == total(listed, amounts)

  totals_by_home(homes, amounts)
}

proof fn totals_by_home(homes: [Meter], amounts: Amounts) {
  decreases homes.size
  claim amounts_of(homes, amounts).sum() == total(places(stints_of(homes)), amounts)

  if homes.last() is some(last) {
    earlier = homes[..homes.size - 1]
    totals_by_home(earlier, amounts)
  }
}

proof fn finding_is_sound(
  finding: Finding,
  records: Records,
  period: Period,
  allowance: Allowance,
  skipped: Skipped,
) {
  require uses_own_readings(finding, records, period, skipped), is_settled(finding, allowance)
  require has_no_skipped_branch(finding, skipped)
  require every listing: Listing {
    if is_tree_of(records.tree, listing) {
      audited = as_audited(listing, records.tree, period, skipped)
      has_nearest_meters(finding, records.tree, audited, period)
    }
  }

  claim is_sound(finding, records, period, allowance, skipped)

  meter = finding.supply.id
  prove every listing: Listing {
    every truth: Truth {
      if is_tree_of(records.tree, listing) and could_be(truth, records, period, skipped) {
        is_true(
          finding.account,
          passed(meter, truth),
          real_loss(
            meter,
            truth,
            records.tree,
            as_audited(listing, records.tree, period, skipped),
            period,
          ),
          allowance,
        )
      }
    }
  } by {
    node_holds_truth(finding.supply, truth, records, period, skipped)
    homes_hold_truth(finding.households, truth, records, period, skipped)

    audited = as_audited(listing, records.tree, period, skipped)
    finding_is_true(finding, truth, records.tree, audited, period, allowance)
  }
}

proof fn finding_is_true(
  finding: Finding,
  truth: Truth,
  tree: Tree,
  listing: Listing,
  period: Period,
  allowance: Allowance,
) {
  require is_settled(finding, allowance), has_nearest_meters(finding, tree, listing, period)
  require allows(finding.supply.usage, passed(finding.supply.id, truth))
  require every branch in finding.branches { allows(branch.usage, passed(branch.id, truth)) }
  require allow_all(usages(finding.households), amounts_of(finding.households, truth.households))
  claim is_true(
    finding.account,
    passed(finding.supply.id, truth),
    real_loss(finding.supply.id, truth, tree, listing, period),
    allowance,
  )

  meter = finding.supply.id
  amounts = ids(finding.branches).map(id => passed(id, truth))
    + amounts_of(finding.households, truth.households)
  homes_add_up(
    finding.households,
    connections_under(meter, tree, listing, period),
    truth.households,
  )

  // The real amounts are in the meters' ranges.
  prove allow_all(drawn_from(finding), amounts)

  // Adding them in the finding's order gives the same total as in the listing's.
  prove passed(meter, truth) - amounts.sum() == real_loss(meter, truth, tree, listing, period)
}

// ## The village's total

proof fn household_usages_by_finding(findings: [Finding]) {
  decreases findings.size
  claim usages(all_households(findings))
    == findings.flat_map(finding => finding.households.map(meter => meter.usage))

  if not findings.is_empty() { household_usages_by_finding(findings[..findings.size - 1]) }
}

spec fn limit_or_zero(used: Usage) -> Int {
  if used.most is :at_most(most) { most } else { 0 }
}

spec fn have_same_sum(a: [Usage], b: [Usage]) -> Bool {
  a.sum(each => each.least) == b.sum(each => each.least)
    and a.any(each => each.most is :unknown(_)) == b.any(each => each.most is :unknown(_))
    and if not a.any(each => each.most is :unknown(_)) {
      a.sum(each => limit_or_zero(each)) == b.sum(each => limit_or_zero(each))
    }
}

proof fn sums_by_home(homes: [Meter]) {
  require every meter in homes { adds_stints(meter) }
  decreases homes.size
  claim have_same_sum(usages(homes), stints_of(homes).map(stint => stint.usage))

  if homes.last() is some(last) {
    earlier = homes[..homes.size - 1]
    sums_by_home(earlier)
    prove usages(homes) == usages(earlier) + [last.usage]
    prove have_same_sum([last.usage], last.stints.map(stint => stint.usage))
  }
}

proof fn sums_in_any_order(a: [Stint], b: [Stint]) {
  require is_permutation(a, b)
  claim have_same_sum(a.map(stint => stint.usage), b.map(stint => stint.usage))
}

// The total is the same however the stints were divided among the sections.
proof fn total_by_stint(found: Audit, divided: [Section], stints: [Stint]) {
  require found.findings.size == divided.size, found.findings.size > 0
  require is_permutation(divided.flat_map(section => section.stints), stints)
  require every at, finding in found.findings {
    is_permutation(stints_of(finding.households), divided[at].stints)
      and every meter in finding.households { adds_stints(meter) }
  }

  require is_total(
    found.village,
    found.findings[0].supply.usage,
    usages(all_households(found.findings)),
  )
  claim is_total(found.village, found.findings[0].supply.usage, stints.map(stint => stint.usage))

  stints_by_finding(found.findings, divided)
  sums_by_home(all_households(found.findings))
  sums_in_any_order(stints_of(all_households(found.findings)), stints)
}

proof fn total_is_sound(found: Audit, records: Records, period: Period, skipped: Skipped) {
  require found.findings.size > 0, found.findings[0].supply.id == records.tree.nodes[0].id
  require not skipped.branches.has(records.tree.nodes[0].id)
  require is_total(
    found.village,
    found.findings[0].supply.usage,
    usages(all_households(found.findings)),
  )
  require every finding in found.findings { uses_own_readings(finding, records, period, skipped) }
  require every listing: Listing {
    if is_tree_of(records.tree, listing) {
      audited = as_audited(listing, records.tree, period, skipped)
      follow_wiring(found.findings, records.tree, audited, period)
    }
  }

  claim adds_up(found, records, period, skipped)
  claim is_total_sound(found.village, records, period, skipped)

  plant = found.findings[0].supply
  households = all_households(found.findings)
  unread_homes_have_no_limit(households, records, period, skipped)
  prove every listing: Listing {
    every truth: Truth {
      if is_tree_of(records.tree, listing) and could_be(truth, records, period, skipped) {
        is_total_true(
          found.village,
          passed(plant.id, truth),
          total(connections(records.tree, period), truth.households),
        )
      }
    }
  } by {
    node_holds_truth(plant, truth, records, period, skipped)
    homes_hold_truth(households, truth, records, period, skipped)
    homes_add_up(households, connections(records.tree, period), truth.households)
    sums_hold(usages(households), amounts_of(households, truth.households))
  }
}
