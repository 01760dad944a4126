// Joins what's proved of the sections, the meters and the accounts into the claims of `audit`.
part of audit

spec fn is_finding_for(finding: Finding, section: Section, tree: Tree) -> Bool {
  tree.nodes.get(section.meter)?.id == finding.supply.id
    and ids(finding.branches) == sections.node_ids_at(tree, section.branches)
    and ids(finding.households) == sections.household_ids_at(tree, section.households)
}

// Whether the account is true for any amounts that are in its meters' ranges.
spec fn is_settled(finding: Finding, allowance: Allowance) -> Bool {
  every supplied: Int {
    every amounts: [Int] {
      if allows(finding.supply.usage, supplied) and allow_all(drawn_from(finding), amounts) {
        is_true(finding.account, supplied, supplied - amounts.sum(), allowance)
      }
    }
  } and drawn_from(finding).size <= 1 << 48
}

proof fn findings_follow_wiring(
  findings: [Finding],
  divided: [Section],
  tree: Tree,
  listing: Listing,
) {
  require sections.follow_listing(divided, tree, listing), findings.size == divided.size
  require every at, finding in findings { is_finding_for(finding, divided[at], tree) }
  claim follow_wiring(findings, listing)

  prove findings.map(finding => finding.supply.id)
    == sections.node_ids_at(tree, divided.map(section => section.meter))

  household_ids_by_finding(findings)
  flat_map_same(
    findings,
    finding => ids(finding.households),
    divided,
    section => sections.household_ids_at(tree, section.households),
  )
}

proof fn household_ids_by_finding(findings: [Finding]) {
  decreases findings.size
  claim ids(all_households(findings)) == findings.flat_map(finding => ids(finding.households))

  if not findings.is_empty() { household_ids_by_finding(findings[..findings.size - 1]) }
}

proof fn range_holds_truth(meter: Meter, amounts: Amounts, readings: Readings, period: Period) {
  require is_read_from(meter, readings, period), could_use(meter.id, amounts, readings, period)
  claim allows(meter.usage, amount(meter.id, amounts))
}

proof fn finding_is_sound(
  finding: Finding,
  records: Records,
  period: Period,
  allowance: Allowance,
) {
  require uses_own_readings(finding, records, period), is_settled(finding, allowance)
  require every listing: Listing {
    if is_tree_of(records.tree, listing) { has_nearest_meters(finding, listing) }
  }

  claim is_sound(finding, records, period, allowance)

  prove every listing: Listing {
    every truth: Truth {
      if is_tree_of(records.tree, listing) and could_be(truth, records, period) {
        is_true_of(finding, truth, listing, allowance)
      }
    }
  } by {
    range_holds_truth(finding.supply, truth.branches, records.branches, period)
    finding_is_true(finding, truth, listing, allowance)
  }
}

spec fn allow_amounts(meters: [Meter], amounts: Amounts) -> Bool {
  every meter in meters { allows(meter.usage, amount(meter.id, amounts)) }
}

proof fn finding_is_true(finding: Finding, truth: Truth, listing: Listing, allowance: Allowance) {
  require is_settled(finding, allowance), has_nearest_meters(finding, listing)
  require allows(finding.supply.usage, amount(finding.supply.id, truth.branches))
  require allow_amounts(finding.branches, truth.branches),
    allow_amounts(finding.households, truth.households)
  claim is_true_of(finding, truth, listing, allowance)

  meter = finding.supply.id
  amounts = ids(finding.branches).map(id => amount(id, truth.branches))
    + ids(finding.households).map(id => amount(id, truth.households))

  // The real amounts are in the meters' ranges, and adding them in the finding's order gives the
  // same total as in the listing's.
  prove allow_all(drawn_from(finding), amounts)
  prove amount(meter, truth.branches) - amounts.sum() == real_loss(meter, truth, listing)
}

proof fn household_usages_by_finding(findings: [Finding]) {
  decreases findings.size
  claim usages(all_households(findings))
    == findings.flat_map(finding => finding.households.map(meter => meter.usage))

  if not findings.is_empty() { household_usages_by_finding(findings[..findings.size - 1]) }
}

proof fn total_is_sound(found: Audit, records: Records, period: Period) {
  require found.findings.size > 0, found.findings[0].supply.id == records.tree.nodes[0].id
  require is_total(
    found.village,
    found.findings[0].supply.usage,
    usages(all_households(found.findings)),
  )
  require every finding in found.findings { uses_own_readings(finding, records, period) }
  require every listing: Listing {
    if is_tree_of(records.tree, listing) { follow_wiring(found.findings, listing) }
  }

  claim adds_up(found, records, period)
  claim is_total_sound(found.village, records, period)

  plant = found.findings[0].supply
  households = all_households(found.findings)
  unread_has_no_limit(households, records.households, period)
  prove every listing: Listing {
    every truth: Truth {
      if is_tree_of(records.tree, listing) and could_be(truth, records, period) {
        is_total_true(
          found.village,
          amount(plant.id, truth.branches),
          total(household_ids(listing), truth.households),
        )
      }
    }
  } by {
    range_holds_truth(plant, truth.branches, records.branches, period)
    total_is_in_range(households, truth.households)
  }
}

proof fn total_is_in_range(meters: [Meter], amounts: Amounts) {
  require allow_amounts(meters, amounts)
  claim usages(meters).sum(each => each.least) <= total(ids(meters), amounts)
  claim if usages(meters).all(each => each.most is :at_most(_)) {
    total(ids(meters), amounts)
      <= usages(meters).sum(each => if each.most is :at_most(most) { most } else { 0 })
  }
}

proof fn unread_has_no_limit(meters: [Meter], readings: Readings, period: Period) {
  require every meter in meters { is_read_from(meter, readings, period) }
  claim if has_unread(meters, readings, period) {
    usages(meters).any(each => each.most is :unknown(_))
  }
}
