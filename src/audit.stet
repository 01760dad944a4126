// Puts the wiring and the readings together, and settles the account of each section.
import ./fittings { Fitting }
import ./losses {
  Account, Allowance, Counted, Loss, allow_all, allows_loss, has_no_idle_doubt, is_excessive,
  is_overdrawn_by_rule, is_true,
}
import ./meters {
  Meter, Stint, adds_stints, counting, cover, is_measured, is_node_meter, is_skipped, is_unread,
  own_readings, part_covered,
}
import ./proofs/groups { groups_hold_all }
import ./records { Readings, Records, readings_of, sent_for }
import ./sections { Section, branches_under, listed_meter, metered_ids }
import ./skips { Skipped, can_skip }
import ./strays { has_no_strays }
import ./usage { Period, Reading, Usage, agree, allows, could_count, near }
import ./wiring { Histories, Listing, Tree, is_tree_of, with_poles }

part audit_rules, proofs/audit

pub data Finding { supply: Meter, branches: List<Meter>, households: List<Meter>, account: Account }

// The plant against all of the households, which doesn't depend on any branch meter.
pub data Village { generated: Usage, least_used: Int, most_used: Int?, loss: Loss }

pub data Audit { village: Village, findings: List<Finding>, skipped: Skipped }

pub fn audit(records: Records, period: Period, allowance: Allowance, skipped: Skipped) -> Audit {
  // **No report from part of the data,** and no other reason to refuse one but a wrong id to skip.
  claim succeeds == (has_no_strays(records) and can_skip(skipped, records.tree))
  claim if succeeds { identical(result.skipped, skipped) }

  // **Exactly once, from its nearest upstream meter at the time,** in the wiring that the tree was
  // built from, less the branch meters that are left out.
  claim if succeeds {
    every listing: Listing {
      if is_tree_of(records.tree, listing) {
        audited = as_audited(listing, records.tree, period, skipped)
        follow_wiring(result.findings, records.tree, audited, period)
      }
    }
  }

  // **A skipped branch meter isn't used,** as a supply or to be subtracted.
  claim if succeeds {
    every finding in result.findings { has_no_skipped_branch(finding, skipped) }
  }

  // **Flagged exactly when the smallest possible loss exceeds the allowance.**
  claim if succeeds {
    every finding in result.findings {
      uses_own_readings(finding, records, period, skipped)
        and is_flagged_by_rule(finding, allowance)
    }
  }

  // **Unread isn't zero,** and nor is a skipped household.
  claim if succeeds {
    every finding in result.findings { allows_for_unread(finding, records, period, skipped) }
  }

  // **No wasted inspection, and no false comfort,** whatever happened between the readings.
  claim if succeeds {
    every finding in result.findings { is_sound(finding, records, period, allowance, skipped) }
  }

  // **"More drawn than supplied" exactly when even the largest possible loss is below zero.**
  claim if succeeds {
    every finding in result.findings { is_overdrawn_by_rule(finding.account) }
  }

  // **No idle doubt.**
  claim if succeeds {
    every finding in result.findings {
      has_no_idle_doubt(finding.account, finding.supply.usage, allowance)
    }
  }

  // **The village's total** is the plant less every household, and holds what was really lost.
  claim if succeeds {
    adds_up(result, records, period, skipped)
      and is_total_sound(result.village, records, period, skipped)
  }

  // **Leaving out a branch meter never changes the total,** since neither of these depends on one.
  claim if succeeds {
    is_total(
      result.village,
      node_meter(0, records, period).usage,
      household_stints(records, period, skipped.households).map(stint => stint.usage),
    )
  }

  skipped.check(records.tree)
  strays.check(records)  // A skipped meter's readings are checked too.

  stints = household_stints(records, period, skipped.households)
  joined = records.tree.without_meters(left_out(records.tree, period, skipped))
  divided = sections.divide(joined, stints)
  findings = divided.map(section => examine(section, records, period, allowance))
  proof findings_are_right(findings, divided, joined, stints, records, period, allowance, skipped)

  found = Audit { village: add_up(findings), findings, skipped }
  proof total_by_stint(found, divided, stints)
  proof total_is_sound(found, records, period, skipped)
  found
}

// The plant's finding comes first.
fn add_up(findings: [Finding]) -> Village {
  claim findings.size > 0
    and is_total(result, findings[0].supply.usage, usages(all_households(findings)))

  generated = findings[0].supply.usage
  used = findings.flat_map(finding => finding.households.map(meter => meter.usage))
  proof household_usages_by_finding(findings)
  Village {
    generated,
    least_used: losses.least_used(used),
    most_used: losses.most_used(used),
    loss: losses.subtract(generated, used),
  }
}

// The branch meters whose nodes count as unmetered.
fn left_out(tree: Tree, period: Period, skipped: Skipped) -> List<Text> {
  claim result == left_out_of(tree, period, skipped)

  histories = tree.node_fittings
  plant = tree.nodes[0].id
  histories.keys().filter(id => {
    id != plant and (skipped.branches.has(id) or meters.is_absent(histories[id], period))
  })
}

fn examine(section: Section, records: Records, period: Period, allowance: Allowance) -> Finding {
  // All of the section's households and branch meters are subtracted, and nothing else is.
  claim is_finding_for(result, section, records.tree)
  claim is_settled(result, allowance) and is_flagged_by_rule(result, allowance)
  claim has_no_idle_doubt(result.account, result.supply.usage, allowance)
  claim is_overdrawn_by_rule(result.account)
  claim result.account == losses.settle(
    result.supply.usage,
    (result.branches + result.households).map(meter => meter.usage),
    allowance,
  )

  claim every skipped: Skipped {
    if are_read_at_home(section.stints, records, period, skipped.households) {
      uses_own_readings(result, records, period, skipped)
        and allows_for_unread(result, records, period, skipped)
    }
  } by {
    unread_is_allowed_for(result, records, period, allowance, skipped)
  }

  claim result.supply == node_meter(section.meter, records, period)

  supply = node_meter(section.meter, records, period)
  branches = section.branches.map(at => node_meter(at, records, period))
  households = household_meters(section.stints)
  drawn = (branches + households).map(meter => meter.usage)
  Finding { supply, branches, households, account: losses.settle(supply.usage, drawn, allowance) }
}

fn household_meters(stints: [Stint]) -> List<Meter> {
  claim is_permutation(stints_of(result), stints) and are_grouped(result)
  claim every meter in result {
    adds_stints(meter) and meter.stints == stints.filter(stint => stint.id == meter.id)
  }

  homes = stints.group_by(stint => stint.id).map((id, own) => meters.of_household(id, own))

  proof groups_hold_all(homes, meter => meter.id, meter => meter.stints, stints, stint => stint.id)
  homes
}

fn node_meter(at: Size, records: Records, period: Period) -> Meter {
  claim records.tree.nodes.get(at)?.id == result.id and is_read_at_node(result, records, period)

  id = records.tree.nodes[at].id
  history = records.tree.node_fittings.get(id) else panic("every metered node has a history")
  meters.of_node(id, history, sent_for(id, records.branches), period)
}

fn household_stints(records: Records, period: Period, skipped_ids: Set<Text>) -> List<Stint> {
  claim places(result) == connections(records.tree, period)
  claim are_read_at_home(result, records, period, skipped_ids)

  histories = records.tree.household_fittings
  histories.keys().flat_map(id => {
    if skipped_ids.has(id) { return meters.skipped_stints(id, histories[id], period) }
    meters.stints(id, histories[id], sent_for(id, records.households), period)
  })
}
