// Why a listing that describes a tree is never refused.
part of wiring

proof fn a_tree_is_linked(tree: Tree, listed: [ListedNode]) {
  require has_listed_nodes(tree.nodes, listed)
  claim is_linked(listed)

  prove every entry in listed {
    any at, node in tree.nodes { is_as_listed(node, at, tree.nodes, entry) }
  }

  plants = listed.filter(entry => entry.parent is none)
  prove is_listed(tree.nodes[0], 0, tree.nodes, listed)
  prove plants.size > 0
  prove every plant in plants { plant.id == tree.nodes[0].id and plant.metered }
  prove plants.all_distinct(entry => entry.id)
  prove if plants.size > 1 { plants[0].id != plants[1].id }
}

// A walk that leaves out nothing that hangs from it has the first `count` nodes of the tree.
proof fn the_walk_reaches(tree: Tree, count: Int, walked: [Node], listed: [ListedNode]) {
  require has_listed_nodes(tree.nodes, listed), 0 <= count <= tree.nodes.size
  require every entry in listed {
    if hangs_from(entry, walked) { has_node(walked, entry.id) }
  }

  decreases count
  claim every at in 0..count { has_node(walked, tree.nodes[at].id) }

  if count > 0 {
    the_walk_reaches(tree, count - 1, walked, listed)
    prove is_listed(tree.nodes[count - 1], count - 1, tree.nodes, listed)
  }
}
