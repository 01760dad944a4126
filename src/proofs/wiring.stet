// Why a listing that describes a tree is never refused.
part of wiring

proof fn a_tree_is_linked(tree: Tree, listed: [ListedNode]) {
  require has_listed_nodes(tree.nodes, listed)
  claim is_linked(listed)

  prove every entry in listed {
    any at, node in tree.nodes { is_as_listed(node, at, tree.nodes, entry) }
  }
}
