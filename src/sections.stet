// Divides the wiring tree into sections. A section is all the line below a meter, as far as the
// next meters.
import ./wiring { Node, Tree }

// `meter` and `branches` are positions in the tree's nodes, and `households` in its households.
pub data Section { meter: Size, branches: List<Size>, households: List<Size> }

// The first meter on the way from this node to the plant, which may be the node's own.
pub spec fn nearest_meter(nodes: [Node], at: Int) -> Int {
  decreases at

  if not 0 < at < nodes.size or nodes[at].parent >= at { return 0 }
  if nodes[at].is_metered { at } else { nearest_meter(nodes, nodes[at].parent) }
}

spec fn feeds_household(tree: Tree, meter: Int, at: Int) -> Bool {
  0 <= at < tree.households.size and nearest_meter(tree.nodes, tree.households[at].node) == meter
}

spec fn feeds_branch(tree: Tree, meter: Int, at: Int) -> Bool {
  0 < at < tree.nodes.size
    and tree.nodes[at].is_metered
    and nearest_meter(tree.nodes, tree.nodes[at].parent) == meter
}

spec fn times(positions: [Size], at: Int) -> Int { positions.count(each => each == at) }

// Whether the section holds each household and branch meter that it's nearest to once, and no
// other.
pub spec fn is_complete(section: Section, tree: Tree) -> Bool {
  every at: Int {
    times(section.households, at) == (if feeds_household(tree, section.meter, at) { 1 } else { 0 })
      and times(section.branches, at) == (if feeds_branch(tree, section.meter, at) { 1 } else { 0 })
  }
}

pub fn divide(tree: Tree) -> List<Section> {
  // **One section for each meter.**
  claim result.map(section => section.meter)
    == range_list(0, tree.nodes.size).filter(at => tree.nodes[at].is_metered)

  // **From its nearest upstream meter.**
  claim every section in result { is_complete(section, tree) }

  // **Exactly once.** No household is left out, and none is counted twice.
  claim every at in 0..tree.households.size {
    result.sum(section => times(section.households, at)) == 1
  }

  meters = nearest_meters(tree)
  branches = branches_by_meter(tree, meters)
  households = households_by_meter(tree, meters)

  var sections = List<Section>()
  for meter, node in tree.nodes {
    invariant sections.map(section => section.meter)
      == range_list(0, meter).filter(at => tree.nodes[at].is_metered)
    invariant every at in 0..tree.households.size {
      sections.sum(section => times(section.households, at))
        == if meters[tree.households[at].node] < meter { 1 } else { 0 }
    }

    if node.is_metered {
      sections.push(Section { meter, branches: branches[meter], households: households[meter] })
    }
  }

  sections
}

spec fn are_nearest(meters: [Size], tree: Tree) -> Bool {
  every at, meter in meters {
    at < tree.nodes.size
      and meter == nearest_meter(tree.nodes, at)
      and meter <= at
      and tree.nodes[meter].is_metered
  }
}

fn nearest_meters(tree: Tree) -> List<Size> {
  claim result.size == tree.nodes.size and are_nearest(result, tree)

  var meters = List<Size>()
  for at, node in tree.nodes {
    meters.push(if node.is_metered { at } else { meters[node.parent] })
  }

  meters
}

fn branches_by_meter(tree: Tree, meters: [Size]) -> List<List<Size>> {
  proved require meters.size == tree.nodes.size and are_nearest(meters, tree)
  claim result.size == tree.nodes.size
  claim every meter, group in result {
    every at: Int {
      times(group, at) == if feeds_branch(tree, meter, at) { 1 } else { 0 }
    }
  }

  var groups = List.filled(tree.nodes.size, List<Size>())
  for next, node in tree.nodes {
    invariant every meter, group in groups {
      every at: Int {
        times(group, at) == if at < next and feeds_branch(tree, meter, at) { 1 } else { 0 }
      }
    }

    if next > 0 and node.is_metered { groups[meters[node.parent]].push(next) }
  }

  groups
}

fn households_by_meter(tree: Tree, meters: [Size]) -> List<List<Size>> {
  proved require meters.size == tree.nodes.size and are_nearest(meters, tree)
  claim result.size == tree.nodes.size
  claim every meter, group in result {
    every at: Int {
      times(group, at) == if feeds_household(tree, meter, at) { 1 } else { 0 }
    }
  }

  var groups = List.filled(tree.nodes.size, List<Size>())
  for next, household in tree.households {
    invariant every meter, group in groups {
      every at: Int {
        times(group, at) == if at < next and feeds_household(tree, meter, at) { 1 } else { 0 }
      }
    }

    groups[meters[household.node]].push(next)
  }

  groups
}
