// Why a listing that describes a tree is never refused.
part of wiring

proof fn a_tree_is_linked(tree: Tree, listed: [ListedNode]) {
  require has_listed_nodes(tree.nodes, listed)
  claim is_linked(listed)

  prove every entry in listed {
    any at, node in tree.nodes { is_as_listed(node, at, tree.nodes, entry) }
  }
}

// A walk that leaves out nothing that hangs from it has the first `count` nodes of the tree.
proof fn the_walk_reaches(tree: Tree, count: Int, walked: [Node], listed: [ListedNode]) {
  require has_listed_nodes(tree.nodes, listed), 0 <= count <= tree.nodes.size
  require every entry in listed {
    if hangs_from(entry, walked) { has_node(walked, entry.id) }
  }

  decreases count
  claim every at in 0..count { has_node(walked, tree.nodes[at].id) }

  if count > 0 { the_walk_reaches(tree, count - 1, walked, listed) }
}
