// Why a listing that describes a tree is never refused, and why a tree that has lost some meters
// is that of a listing with poles in their place.
part of wiring

proof fn a_tree_is_linked(tree: Tree, listed: [ListedNode]) {
  require has_listed_nodes(tree.nodes, listed)
  claim is_linked(listed)

  prove every entry in listed {
    any at, node in tree.nodes { is_as_listed(node, at, tree.nodes, entry) }
  }
}

proof fn poles_are_listed(before: [Node], after: [Node], listed: [ListedNode], ids: [Text]) {
  require has_listed_nodes(before, listed), after.size == before.size
  require every at, node in before {
    after[at] == (Node { ..node, is_metered: node.is_metered and not ids.has(node.id) })
  }

  claim has_listed_nodes(after, listed.map(entry => unmetered_if_in(entry, ids)))
}

proof fn poles_have_no_fittings(
  before: Histories,
  after: Histories,
  listed: [ListedNode],
  ids: [Text],
) {
  require has_node_fittings(before, listed)
  require after.keys() == before.keys().filter(id => not ids.has(id))
  require every id, history in before { ids.has(id) or after.get(id) == history }
  claim has_node_fittings(after, listed.map(entry => unmetered_if_in(entry, ids)))

  remaining_meters(listed, ids)
}

proof fn remaining_meters(listed: [ListedNode], ids: [Text]) {
  decreases listed.size
  claim listed
      .map(entry => unmetered_if_in(entry, ids))
      .filter(entry => entry.metered)
      .map(entry => entry.id)
    == listed.filter(entry => entry.metered).map(entry => entry.id).filter(id => not ids.has(id))

  if not listed.is_empty() { remaining_meters(listed[..listed.size - 1], ids) }
}
