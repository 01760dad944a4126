// Joins what's proved of the sections, the meters and the accounts into the claims of `audit`.
part of audit

spec fn is_finding_for(finding: Finding, section: Section, tree: Tree) -> Bool {
  tree.nodes.get(section.meter)?.id == finding.supply.id
    and ids(finding.branches) == sections.node_ids_at(tree, section.branches)
    and is_permutation(stints_of(finding.households), section.stints)
    and are_grouped(finding.households)
}

// Whether the account is true for any amounts that are in its meters' ranges.
spec fn is_settled(finding: Finding, allowance: Allowance) -> Bool {
  every supplied: Int {
    every amounts: [Int] {
      if allows(finding.supply.usage, supplied) and allow_all(drawn_from(finding), amounts) {
        is_true(finding.account, supplied, supplied - amounts.sum(), allowance)
      }
    }
  } and drawn_from(finding).size <= 1 << 48
}
