// Carries what's proved of positions in the tree over to the names in the listing.
part of sections

proof fn sections_by_name(sections: [Section], tree: Tree, stints: [Stint], listing: Listing) {
  require is_tree_of(tree, listing)
  require sections.map(section => section.meter)
    == range_list(0, tree.nodes.size).filter(at => tree.nodes[at].is_metered)
  require every section in sections { is_complete(section, tree, stints) }
  require every stint in stints { tree.positions.has(stint.fitting.node) }

  claim follow_listing(sections, tree, stints, listing)

  meters = sections.map(section => section.meter)
  meters_by_name(meters, tree, listing)
  prove every at, section in sections { meters[at] == section.meter < tree.nodes.size }
  prove every section in sections {
    section.stints == stints.filter(
      stint => listed_meter(listing, stint.fitting.node) == tree.nodes[section.meter].id
    )
  } by {
    stints_by_name(section, tree, stints, listing)
  }

  prove every section in sections {
    is_permutation(
      node_ids_at(tree, section.branches),
      branches_under(listing, tree.nodes[section.meter].id),
    )
  } by {
    branches_by_name(section, tree, stints, listing)
  }
}

proof fn same_ids(a: [Text], b: [Text]) {
  require a.all_distinct(id => id), b.all_distinct(id => id)
  require every id in a { b.has(id) }, every id in b { a.has(id) }
  claim is_permutation(a, b)
}

proof fn climb_finds_nearest(tree: Tree, listing: Listing, at: Int, steps: Int) {
  require is_tree_of(tree, listing), 0 <= at < tree.nodes.size, at <= steps
  decreases at
  claim 0 <= nearest_meter(tree.nodes, at) < tree.nodes.size
  claim climb(listing, tree.nodes[at].id, steps) == tree.nodes[nearest_meter(tree.nodes, at)].id

  if not tree.nodes[at].is_metered {
    climb_finds_nearest(tree, listing, tree.nodes[at].parent, steps - 1)
  }
}

proof fn listed_meters_are_nearest(tree: Tree, listing: Listing, meter: Size) {
  require is_tree_of(tree, listing), meter < tree.nodes.size
  claim every at, node in tree.nodes {
    (listed_meter(listing, node.id) == tree.nodes[meter].id)
      == (nearest_meter(tree.nodes, at) == meter)
  } by {
    climb_finds_nearest(tree, listing, at, listing.nodes.size)
  }

  // The tree has no more nodes than the listing, so a climb never runs out of steps.
  pigeonhole(tree.nodes, node => node.id, listing.nodes.map(node => node.id))
}

proof fn meters_by_name(meters: [Size], tree: Tree, listing: Listing) {
  require is_tree_of(tree, listing)
  require meters == range_list(0, tree.nodes.size).filter(at => tree.nodes[at].is_metered)
  claim is_permutation(node_ids_at(tree, meters), metered_ids(listing))

  prove meters.all_distinct(at => at)
  prove every at in meters { at < tree.nodes.size and tree.nodes[at].is_metered }

  prove every entry in listing.nodes {
    any at, node in tree.nodes { is_as_listed(node, at, tree.nodes, entry) }
  }

  prove every entry in listing.nodes {
    if entry.metered { node_ids_at(tree, meters).has(entry.id) }
  }

  prove every entry in listing.nodes {
    if entry.metered { metered_ids(listing).has(entry.id) }
  }

  same_ids(node_ids_at(tree, meters), metered_ids(listing))
}

proof fn stints_by_name(section: Section, tree: Tree, stints: [Stint], listing: Listing) {
  require is_tree_of(tree, listing),
    section.meter < tree.nodes.size,
    is_complete(section, tree, stints)
  require every stint in stints { tree.positions.has(stint.fitting.node) }
  claim section.stints == stints.filter(
    stint => listed_meter(listing, stint.fitting.node) == tree.nodes[section.meter].id
  )

  listed_meters_are_nearest(tree, listing, section.meter)
}

proof fn branches_by_name(section: Section, tree: Tree, stints: [Stint], listing: Listing) {
  require is_tree_of(tree, listing),
    section.meter < tree.nodes.size,
    is_complete(section, tree, stints)
  claim is_permutation(
    node_ids_at(tree, section.branches),
    branches_under(listing, tree.nodes[section.meter].id),
  )

  meter = tree.nodes[section.meter].id
  found = node_ids_at(tree, section.branches)
  listed = branches_under(listing, meter)
  listed_meters_are_nearest(tree, listing, section.meter)
  prove every at in section.branches {
    times(section.branches, at) > 0 and feeds_branch(tree, section.meter, at)
  }

  prove every at, node in tree.nodes {
    if feeds_branch(tree, section.meter, at) {
      times(section.branches, at) > 0
        and section.branches.has(at)
        and found.has(node.id)
        and listed.has(node.id)
    }
  }

  prove every entry in listing.nodes {
    if entry.metered and entry.parent is some(parent) and listed_meter(listing, parent) == meter {
      found.has(entry.id)
    }
  }

  same_ids(found, listed)
}
