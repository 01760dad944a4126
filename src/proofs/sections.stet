// Carries what's proved of positions in the tree over to the names in the listing.
part of sections

proof fn sections_by_name(sections: [Section], tree: Tree, listing: Listing) {
  require is_tree_of(tree, listing)
  require sections.map(section => section.meter)
    == range_list(0, tree.nodes.size).filter(at => tree.nodes[at].is_metered)
  require every section in sections { is_complete(section, tree) }
  require every at in 0..tree.households.size {
    sections.sum(section => times(section.households, at)) == 1
  }

  claim follow_listing(sections, tree, listing)

  meters = sections.map(section => section.meter)
  meters_by_name(meters, tree, listing)
  all_households_by_name(sections, tree, listing)
  prove every at, section in sections { meters[at] == section.meter < tree.nodes.size }
  prove every section in sections {
    is_permutation(
      household_ids_at(tree, section.households),
      households_under(listing, tree.nodes[section.meter].id),
    )
  } by {
    households_by_name(section, tree, listing)
  }

  prove every section in sections {
    is_permutation(
      node_ids_at(tree, section.branches),
      branches_under(listing, tree.nodes[section.meter].id),
    )
  } by {
    branches_by_name(section, tree, listing)
  }
}

proof fn same_ids(a: [Text], b: [Text]) {
  require a.all_distinct(id => id), b.all_distinct(id => id)
  require every id in a { b.has(id) }, every id in b { a.has(id) }
  claim is_permutation(a, b)
}

proof fn counted_once(ids: [Text], id: Text) {
  require ids.all_distinct(each => each)
  claim ids.count_of(id) == if ids.has(id) { 1 } else { 0 }
}

proof fn none_twice(positions: [Size]) {
  require every at: Int { times(positions, at) <= 1 }
  claim positions.all_distinct(at => at)

  prove every i in 0..positions.size { not positions[..i].has(positions[i]) } by {
    prove times(positions, positions[i])
      == times(positions[..i], positions[i]) + times(positions[i..], positions[i])
  }
}

proof fn climb_finds_nearest(tree: Tree, listing: Listing, at: Int, steps: Int) {
  require is_tree_of(tree, listing), 0 <= at < tree.nodes.size, at <= steps
  decreases at
  claim 0 <= nearest_meter(tree.nodes, at) < tree.nodes.size
  claim climb(listing, tree.nodes[at].id, steps) == tree.nodes[nearest_meter(tree.nodes, at)].id

  if not tree.nodes[at].is_metered {
    climb_finds_nearest(tree, listing, tree.nodes[at].parent, steps - 1)
  }
}

proof fn listed_meters_are_nearest(tree: Tree, listing: Listing, meter: Size) {
  require is_tree_of(tree, listing), meter < tree.nodes.size
  claim every at, node in tree.nodes {
    (listed_meter(listing, node.id) == tree.nodes[meter].id)
      == (nearest_meter(tree.nodes, at) == meter)
  } by {
    climb_finds_nearest(tree, listing, at, listing.nodes.size)
  }

  // The tree has no more nodes than the listing, so a climb never runs out of steps.
  pigeonhole(tree.nodes, node => node.id, listing.nodes.map(node => node.id))
}

proof fn meters_by_name(meters: [Size], tree: Tree, listing: Listing) {
  require is_tree_of(tree, listing)
  require meters == range_list(0, tree.nodes.size).filter(at => tree.nodes[at].is_metered)
  claim is_permutation(node_ids_at(tree, meters), metered_ids(listing))

  prove meters.all_distinct(at => at)
  prove every at in meters { at < tree.nodes.size and tree.nodes[at].is_metered }

  prove every entry in listing.nodes {
    any at, node in tree.nodes { is_as_listed(node, at, tree.nodes, entry) }
  }

  prove every entry in listing.nodes {
    if entry.metered { node_ids_at(tree, meters).has(entry.id) }
  }

  prove every entry in listing.nodes {
    if entry.metered { metered_ids(listing).has(entry.id) }
  }

  same_ids(node_ids_at(tree, meters), metered_ids(listing))
}

proof fn households_by_name(section: Section, tree: Tree, listing: Listing) {
  require is_tree_of(tree, listing), section.meter < tree.nodes.size, is_complete(section, tree)
  claim is_permutation(
    household_ids_at(tree, section.households),
    households_under(listing, tree.nodes[section.meter].id),
  )

  meter = tree.nodes[section.meter].id
  found = household_ids_at(tree, section.households)
  listed = households_under(listing, meter)
  listed_meters_are_nearest(tree, listing, section.meter)
  none_twice(section.households)
  prove every at in section.households {
    times(section.households, at) > 0 and feeds_household(tree, section.meter, at)
  }

  prove every at, entry in listing.households {
    (listed_meter(listing, entry.node) == meter) == feeds_household(tree, section.meter, at)
  }

  prove every at, entry in listing.households {
    if feeds_household(tree, section.meter, at) {
      times(section.households, at) > 0
        and section.households.has(at)
        and found.has(entry.id)
        and listed.has(entry.id)
    }
  }

  same_ids(found, listed)
}

proof fn branches_by_name(section: Section, tree: Tree, listing: Listing) {
  require is_tree_of(tree, listing), section.meter < tree.nodes.size, is_complete(section, tree)
  claim is_permutation(
    node_ids_at(tree, section.branches),
    branches_under(listing, tree.nodes[section.meter].id),
  )

  meter = tree.nodes[section.meter].id
  found = node_ids_at(tree, section.branches)
  listed = branches_under(listing, meter)
  listed_meters_are_nearest(tree, listing, section.meter)
  prove every at in section.branches {
    times(section.branches, at) > 0 and feeds_branch(tree, section.meter, at)
  }

  prove every at, node in tree.nodes {
    if feeds_branch(tree, section.meter, at) {
      times(section.branches, at) > 0
        and section.branches.has(at)
        and found.has(node.id)
        and listed.has(node.id)
    }
  }

  prove every entry in listing.nodes {
    if entry.metered and entry.parent is some(parent) and listed_meter(listing, parent) == meter {
      found.has(entry.id)
    }
  }

  same_ids(found, listed)
}

proof fn all_households_by_name(sections: [Section], tree: Tree, listing: Listing) {
  require is_tree_of(tree, listing)
  require every section in sections { is_complete(section, tree) }
  require every at in 0..tree.households.size {
    sections.sum(section => times(section.households, at)) == 1
  }

  claim is_permutation(
    sections.flat_map(section => household_ids_at(tree, section.households)),
    household_ids(listing),
  )

  found = sections.flat_map(section => household_ids_at(tree, section.households))
  listed = household_ids(listing)
  prove every section in sections {
    every at in section.households {
      times(section.households, at) > 0 and at < tree.households.size
    }
  }

  prove every at, id in listed { found.count_of(id) == 1 and listed.count_of(id) == 1 } by {
    counts_by_name(sections, tree, at)
    counted_once(listed, id)
  }

  // Each listed household was found once, and nothing else was found.
  prove every id in found { listed.has(id) }
}

proof fn counts_by_name(sections: [Section], tree: Tree, at: Int) {
  require tree.households.all_distinct(household => household.id), 0 <= at < tree.households.size
  require every section in sections {
    every each in section.households { each < tree.households.size }
  }

  decreases sections.size
  claim sections
      .flat_map(section => household_ids_at(tree, section.households))
      .count_of(tree.households[at].id)
    == sections.sum(section => times(section.households, at))

  if sections.last() is some(last) {
    counts_by_name(sections[..sections.size - 1], tree, at)
    count_by_name(last.households, tree, at)
  }
}

proof fn count_by_name(positions: [Size], tree: Tree, at: Int) {
  require tree.households.all_distinct(household => household.id), 0 <= at < tree.households.size
  require every each in positions { each < tree.households.size }
  claim household_ids_at(tree, positions).count_of(tree.households[at].id) == times(positions, at)
}
