// Divides the wiring tree into sections. A section is all the line below a meter, as far as the
// next meters.
import ./wiring { Listing, Node, Tree, is_as_listed, is_listed, is_tree_of }

part proofs/sections

// `meter` and `branches` are positions in the tree's nodes, and `households` in its households.
pub data Section { meter: Size, branches: List<Size>, households: List<Size> }

// The first meter on the way from this node to the plant, which may be the node's own.
pub spec fn nearest_meter(nodes: [Node], at: Int) -> Int {
  decreases at

  if not 0 < at < nodes.size or nodes[at].parent >= at { return 0 }
  if nodes[at].is_metered { at } else { nearest_meter(nodes, nodes[at].parent) }
}

spec fn feeds_household(tree: Tree, meter: Int, at: Int) -> Bool {
  0 <= at < tree.households.size and nearest_meter(tree.nodes, tree.households[at].node) == meter
}

spec fn feeds_branch(tree: Tree, meter: Int, at: Int) -> Bool {
  0 < at < tree.nodes.size
    and tree.nodes[at].is_metered
    and nearest_meter(tree.nodes, tree.nodes[at].parent) == meter
}

spec fn times(positions: [Size], at: Int) -> Int { positions.count(each => each == at) }

// Whether the section holds each household and branch meter that it's nearest to once, and no
// other.
pub spec fn is_complete(section: Section, tree: Tree) -> Bool {
  every at: Int {
    times(section.households, at) == (if feeds_household(tree, section.meter, at) { 1 } else { 0 })
      and times(section.branches, at) == (if feeds_branch(tree, section.meter, at) { 1 } else { 0 })
  }
}

// The same meter, found by following the listed parents by name, for at most `steps` of them.
spec fn climb(listing: Listing, id: Str, steps: Int) -> Text? {
  decreases steps

  node = try listing.nodes.first_where(entry => entry.id == id)
  if node.metered { return node.id }
  if steps <= 0 { none } else { climb(listing, try node.parent, steps - 1) }
}

pub spec fn listed_meter(listing: Listing, node: Str) -> Text? {
  climb(listing, node, listing.nodes.size)
}

pub spec fn metered_ids(listing: Listing) -> [Text] {
  listing.nodes.filter(node => node.metered).map(node => node.id)
}

pub spec fn household_ids(listing: Listing) -> [Text] {
  listing.households.map(household => household.id)
}

// The listed households whose nearest upstream meter is this one.
pub spec fn households_under(listing: Listing, meter: Str) -> [Text] {
  opaque

  listing.households
    .filter(household => listed_meter(listing, household.node) == meter)
    .map(household => household.id)
}

// The listed branch meters whose nearest upstream meter is this one.
pub spec fn branches_under(listing: Listing, meter: Str) -> [Text] {
  opaque

  listing.nodes
    .filter(
      node => node.metered
        and node.parent is some(parent)
        and listed_meter(listing, parent) == meter
    )
    .map(node => node.id)
}

pub spec fn node_ids_at(tree: Tree, positions: [Size]) -> [Text] {
  positions.map(at => tree.nodes.get(at)?.id else "")
}

pub spec fn household_ids_at(tree: Tree, positions: [Size]) -> [Text] {
  positions.map(at => tree.households.get(at)?.id else "")
}

// Whether these are the sections of the wiring as it was listed, by name.
pub spec fn follow_listing(sections: [Section], tree: Tree, listing: Listing) -> Bool {
  is_permutation(node_ids_at(tree, sections.map(section => section.meter)), metered_ids(listing))
    and is_permutation(
      sections.flat_map(section => household_ids_at(tree, section.households)),
      household_ids(listing),
    )
    and every section in sections {
      tree.nodes.get(section.meter) is some(meter)
        and is_permutation(
          household_ids_at(tree, section.households),
          households_under(listing, meter.id),
        )
        and is_permutation(node_ids_at(tree, section.branches), branches_under(listing, meter.id))
    }
}

pub fn divide(tree: Tree) -> List<Section> {
  // **One section for each meter.**
  claim result.map(section => section.meter)
    == range_list(0, tree.nodes.size).filter(at => tree.nodes[at].is_metered)

  // The plant's comes first.
  claim result.size > 0 and result[0].meter == 0

  // **From its nearest upstream meter.**
  claim every section in result { is_complete(section, tree) }

  // **Exactly once.** No household is left out, and none is counted twice.
  claim every at in 0..tree.households.size {
    result.sum(section => times(section.households, at)) == 1
  }

  // **All three hold of the wiring that was sent,** and not just of the tree that was built from
  // it.
  claim every listing: Listing {
    if is_tree_of(tree, listing) { follow_listing(result, tree, listing) }
  } by {
    sections_by_name(result, tree, listing)
  }

  meters = nearest_meters(tree)
  branches = branches_by_meter(tree, meters)
  households = households_by_meter(tree, meters)

  var sections = List<Section>()
  for meter, node in tree.nodes {
    invariant sections.map(section => section.meter)
      == range_list(0, meter).filter(at => tree.nodes[at].is_metered)
    invariant every at in 0..tree.households.size {
      sections.sum(section => times(section.households, at))
        == if meters[tree.households[at].node] < meter { 1 } else { 0 }
    }

    if node.is_metered {
      sections.push(Section { meter, branches: branches[meter], households: households[meter] })
    }
  }

  sections
}

spec fn are_nearest(meters: [Size], tree: Tree) -> Bool {
  every at, meter in meters {
    at < tree.nodes.size
      and meter == nearest_meter(tree.nodes, at)
      and meter <= at
      and tree.nodes[meter].is_metered
  }
}

fn nearest_meters(tree: Tree) -> List<Size> {
  claim result.size == tree.nodes.size and are_nearest(result, tree)

  var meters = List<Size>()
  for at, node in tree.nodes {
    meters.push(if node.is_metered { at } else { meters[node.parent] })
  }

  meters
}

fn branches_by_meter(tree: Tree, meters: [Size]) -> List<List<Size>> {
  proved require meters.size == tree.nodes.size and are_nearest(meters, tree)
  claim result.size == tree.nodes.size
  claim every meter, group in result {
    every at: Int {
      times(group, at) == if feeds_branch(tree, meter, at) { 1 } else { 0 }
    }
  }

  var groups = List.filled(tree.nodes.size, List<Size>())
  for next, node in tree.nodes {
    invariant every meter, group in groups {
      every at: Int {
        times(group, at) == if at < next and feeds_branch(tree, meter, at) { 1 } else { 0 }
      }
    }

    if next > 0 and node.is_metered { groups[meters[node.parent]].push(next) }
  }

  groups
}

fn households_by_meter(tree: Tree, meters: [Size]) -> List<List<Size>> {
  proved require meters.size == tree.nodes.size and are_nearest(meters, tree)
  claim result.size == tree.nodes.size
  claim every meter, group in result {
    every at: Int {
      times(group, at) == if feeds_household(tree, meter, at) { 1 } else { 0 }
    }
  }

  var groups = List.filled(tree.nodes.size, List<Size>())
  for next, household in tree.households {
    invariant every meter, group in groups {
      every at: Int {
        times(group, at) == if at < next and feeds_household(tree, meter, at) { 1 } else { 0 }
      }
    }

    groups[meters[household.node]].push(next)
  }

  groups
}
