// Divides the wiring tree into sections. A section is all the line below a meter, as far as the
// next meters.
import ./meters { Stint }
import ./proofs/groups { groups_hold_all }
import ./wiring { Listing, Node, Tree, is_as_listed, is_listed, is_tree_of }

part proofs/sections

// `meter` and `branches` are positions in the tree's nodes, and `stints` are its households'.
pub data Section { meter: Size, branches: List<Size>, stints: List<Stint> }

// The first meter on the way from this node to the plant, which may be the node's own.
pub spec fn nearest_meter(nodes: [Node], at: Int) -> Int {
  decreases at

  if not 0 < at < nodes.size or nodes[at].parent >= at { return 0 }
  if nodes[at].is_metered { at } else { nearest_meter(nodes, nodes[at].parent) }
}

spec fn meter_above(tree: Tree, stint: Stint) -> Int? {
  nearest_meter(tree.nodes, try tree.positions.get(stint.fitting.node))
}

spec fn feeds_branch(tree: Tree, meter: Int, at: Int) -> Bool {
  0 < at < tree.nodes.size
    and tree.nodes[at].is_metered
    and nearest_meter(tree.nodes, tree.nodes[at].parent) == meter
}

spec fn times(positions: [Size], at: Int) -> Int { positions.count(each => each == at) }

// Whether the section holds each stint and branch meter that it's nearest to once, and no other.
pub spec fn is_complete(section: Section, tree: Tree, stints: [Stint]) -> Bool {
  section.stints == stints.filter(stint => meter_above(tree, stint) == section.meter)
    and every at: Int {
      times(section.branches, at) == (if feeds_branch(tree, section.meter, at) { 1 } else { 0 })
    }
}

pub spec fn is_between_meters(section: Section, tree: Tree) -> Bool {
  tree.nodes.get(section.meter)?.is_metered == true
    and every at in section.branches { tree.nodes.get(at)?.is_metered == true }
}

// The same meter, found by following the listed parents by name, for at most `steps` of them.
spec fn climb(listing: Listing, id: Str, steps: Int) -> Text? {
  decreases steps

  node = try listing.nodes.first_where(entry => entry.id == id)
  if node.metered { return node.id }
  if steps <= 0 { none } else { climb(listing, try node.parent, steps - 1) }
}

pub spec fn listed_meter(listing: Listing, node: Str) -> Text? {
  climb(listing, node, listing.nodes.size)
}

pub spec fn metered_ids(listing: Listing) -> [Text] {
  listing.nodes.filter(node => node.metered).map(node => node.id)
}

// The listed branch meters whose nearest upstream meter is this one.
pub spec fn branches_under(listing: Listing, meter: Str) -> [Text] {
  opaque

  listing.nodes
    .filter(
      node => node.metered
        and node.parent is some(parent)
        and listed_meter(listing, parent) == meter
    )
    .map(node => node.id)
}

pub spec fn node_ids_at(tree: Tree, positions: [Size]) -> [Text] {
  positions.map(at => tree.nodes.get(at)?.id else "")
}

// Whether these are the sections of the wiring as it was listed, by name.
pub spec fn follow_listing(
  sections: [Section],
  tree: Tree,
  stints: [Stint],
  listing: Listing,
) -> Bool {
  is_permutation(node_ids_at(tree, sections.map(section => section.meter)), metered_ids(listing))
    and every section in sections {
      tree.nodes.get(section.meter) is some(meter)
        and section.stints
          == stints.filter(stint => listed_meter(listing, stint.fitting.node) == meter.id)
        and is_permutation(node_ids_at(tree, section.branches), branches_under(listing, meter.id))
    }
}

pub fn divide(tree: Tree, stints: [Stint]) -> List<Section> {
  // **One section for each meter.**
  claim result.map(section => section.meter)
    == range_list(0, tree.nodes.size).filter(at => tree.nodes[at].is_metered)

  // The plant's comes first.
  claim result.size > 0 and result[0].meter == 0

  // **From its nearest upstream meter.**
  claim every section in result { is_complete(section, tree, stints) }

  claim every section in result { is_between_meters(section, tree) } by {
    prove every at in section.branches {
      times(section.branches, at) > 0 and feeds_branch(tree, section.meter, at)
    }
  }

  // **Exactly once.** No household's stint is left out, and none is counted twice.
  claim is_permutation(result.flat_map(section => section.stints), stints)

  // **The same holds of the wiring that was sent,** and not just of the tree that was built from
  // it.
  claim every listing: Listing {
    if is_tree_of(tree, listing) { follow_listing(result, tree, stints, listing) }
  } by {
    sections_by_name(result, tree, stints, listing)
  }

  meters = nearest_meters(tree)
  branches = branches_by_meter(tree, meters)
  drawn = stints_by_meter(tree, meters, stints)

  var sections = List<Section>()
  for meter, node in tree.nodes {
    invariant sections.map(section => section.meter)
      == range_list(0, meter).filter(at => tree.nodes[at].is_metered)
    invariant every stint in stints {
      if meters[tree.positions[stint.fitting.node]] < meter {
        any section in sections { meter_above(tree, stint) == section.meter }
      }
    }

    if node.is_metered {
      sections.push(Section { meter, branches: branches[meter], stints: drawn[meter] })
    }
  }

  proof groups_hold_all(
    sections,
    section => Int(section.meter),
    section => section.stints,
    stints,
    stint => meter_above(tree, stint) else -1,
  )
  sections
}

spec fn are_nearest(meters: [Size], tree: Tree) -> Bool {
  every at, meter in meters {
    at < tree.nodes.size
      and meter == nearest_meter(tree.nodes, at)
      and meter <= at
      and tree.nodes[meter].is_metered
  }
}

fn nearest_meters(tree: Tree) -> List<Size> {
  claim result.size == tree.nodes.size and are_nearest(result, tree)

  var meters = List<Size>()
  for at, node in tree.nodes {
    meters.push(if node.is_metered { at } else { meters[node.parent] })
  }

  meters
}

fn branches_by_meter(tree: Tree, meters: [Size]) -> List<List<Size>> {
  proved require meters.size == tree.nodes.size and are_nearest(meters, tree)
  claim result.size == tree.nodes.size
  claim every meter, group in result {
    every at: Int {
      times(group, at) == if feeds_branch(tree, meter, at) { 1 } else { 0 }
    }
  }

  var groups = List.filled(tree.nodes.size, List<Size>())
  for next, node in tree.nodes {
    invariant every meter, group in groups {
      every at: Int {
        times(group, at) == if at < next and feeds_branch(tree, meter, at) { 1 } else { 0 }
      }
    }

    if next > 0 and node.is_metered { groups[meters[node.parent]].push(next) }
  }

  groups
}

fn stints_by_meter(tree: Tree, meters: [Size], stints: [Stint]) -> List<List<Stint>> {
  proved require meters.size == tree.nodes.size and are_nearest(meters, tree)
  claim result.size == tree.nodes.size
  claim every stint in stints { tree.positions.has(stint.fitting.node) }
  claim every meter, group in result {
    group == stints.filter(stint => meter_above(tree, stint) == meter)
  }

  var groups = List.filled(tree.nodes.size, List<Stint>())
  for stint in stints {
    node = tree.positions.get(stint.fitting.node) else panic("every fitting is at a listed node")
    groups[meters[node]].push(stint)
  }

  groups
}
