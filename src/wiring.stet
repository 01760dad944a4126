// The wiring tree: what feeds each node of the network, and where each household is connected.
import json { Json }
import ./fittings { Fault, History, ListedFitting, have_real_times, is_history_of }

part proofs/wiring

// The wiring as the powerhouse lists it, in any order. A node is a pole, a junction or the plant.
pub data Listing is Json { nodes: List<ListedNode>, households: List<ListedHousehold> }

pub data ListedNode is Json {
  id: Text,
  parent: Text? = none,
  metered: Bool = false,
  fittings: List<ListedFitting> = [],
}

pub data ListedHousehold is Json { id: Text, node: Text, fittings: List<ListedFitting> = [] }

// A node's meter counts all that the node passes on, including to the households at that node.
pub data Node { id: Text, parent: Size, is_metered: Bool }

// The fittings of each metered node, or of each household, by its id.
pub type Histories = Map<Text, History>

// The plant is node 0, and is its own parent. `positions` finds a node by its id.
pub type Tree {
  pub readonly nodes: List<Node>,
  pub readonly positions: Map<Text, Size>,
  pub readonly node_fittings: Histories,
  pub readonly household_fittings: Frozen<Histories>,  // large, so copies of a tree share it
}
  claim @nodes.size > 0 and @nodes[0].is_metered
  claim every at in 1..@nodes.size { @nodes[at].parent < at }
  claim every id, at in @positions { at < @nodes.size and @nodes[at].id == id }
  claim every node in @nodes { @positions.has(node.id) }

spec fn unmetered_if_in(entry: ListedNode, ids: [Text]) -> ListedNode {
  if ids.has(entry.id) { ListedNode { id: entry.id, parent: entry.parent } } else { entry }
}

// The wiring as it would be listed if these nodes were only poles.
pub spec fn with_poles(listing: Listing, ids: [Text]) -> Listing {
  Listing { ..listing, nodes: listing.nodes.map(entry => unmetered_if_in(entry, ids)) }
}

pub fn Tree.without_meters(self, ids: [Text]) -> Tree {
  proved require not ids.has(@nodes[0].id)

  // **These nodes count as unmetered,** and nothing else changes.
  claim result.nodes.map(node => node.id) == @nodes.map(node => node.id)
  claim every node in result.nodes { not (node.is_metered and ids.has(node.id)) }
  claim every listing: Listing {
    if is_tree_of(self, listing) { is_tree_of(result, with_poles(listing, ids)) }
  } by {
    poles_are_listed(@nodes, result.nodes, listing.nodes, ids)
    poles_have_no_fittings(@node_fittings, result.node_fittings, listing.nodes, ids)
  }

  poles = Set.of(ids)
  nodes =
    @nodes.map(node => Node { ..node, is_metered: node.is_metered and not poles.has(node.id) })
  kept = @node_fittings.keys().filter(id => not poles.has(id))
  node_fittings = Map.of(kept, id => (id, @node_fittings[id]))
  prove node_fittings.keys() == kept
  prove kept == @node_fittings.keys().filter(id => not ids.has(id))
  prove every id, history in @node_fittings { ids.has(id) or node_fittings.get(id) == history }
  Tree { ..self, nodes, node_fittings }
}

pub type Mistake =
  | no_plant
  | two_plants(Text, Text)
  | unmetered_plant(Text)
  | repeated_node(Text)
  | unknown_parent(Text, Text)
  | not_fed(Text)
  | repeated_household(Text)
  | unknown_node(Text, Text)
  | node_fittings(Text, Fault)
  | household_fittings(Text, Fault)

pub fn Mistake.message(self) -> Text {
  match self {
    :no_plant => "there's no plant, which is the node with no parent"
    :two_plants(a, b) => "nodes {a} and {b} both have no parent, but only the plant can have none"
    :unmetered_plant(id) => "the plant, {id}, has no meter"
    :repeated_node(id) => "node {id} is listed twice"
    :unknown_parent(id, parent) => "node {id} is fed from {parent}, which isn't listed"
    :not_fed(id) => "node {id} is fed from a loop, and not from the plant"
    :repeated_household(id) => "household {id} is listed twice"
    :unknown_node(id, node) => "household {id} is connected to {node}, which isn't listed"
    :node_fittings(id, fault) => "in the fittings of node {id}, {fault.message}"
    :household_fittings(id, fault) => "in the fittings of household {id}, {fault.message}"
  }
}

// Whether the powerhouse wasn't understood, and so the wiring isn't known to be wrong.
pub fn Mistake.is_unreadable(self) -> Bool {
  self is :node_fittings(_, fault) | :household_fittings(_, fault)
    and fault is :bad_time | :bad_dial
}

// Whether the node has the id, the meter and the parent that it was listed with. `at` is its
// position, and its parent is one of `nodes`.
pub spec fn is_as_listed(node: Node, at: Int, nodes: [Node], listed: ListedNode) -> Bool {
  node.id == listed.id and node.is_metered == listed.metered and match listed.parent {
    none => at == 0
    some(parent) => at > 0 and node.parent < nodes.size and nodes[node.parent].id == parent
  }
}

// Whether the tree is the listed wiring, with nothing added, left out, repeated or moved.
pub spec fn is_tree_of(tree: Tree, listing: Listing) -> Bool {
  has_listed_nodes(tree.nodes, listing.nodes)
    and has_node_fittings(tree.node_fittings, listing.nodes)
    and has_listed_households(tree.household_fittings, listing.households, tree.positions)
}

// Whether no fitting has a time after now, or before 1971.
pub spec fn has_real_times(listing: Listing, now: Moment) -> Bool {
  (every entry in listing.nodes { have_real_times(entry.fittings, now) })
    and (every entry in listing.households { have_real_times(entry.fittings, now) })
}

pub spec fn has_listed_nodes(nodes: [Node], listed: [ListedNode]) -> Bool {
  listed.all_distinct(entry => entry.id)
    and nodes.all_distinct(node => node.id)
    and (every at, node in nodes { is_listed(node, at, nodes, listed) })
    and (every entry in listed {
      any node in nodes { node.id == entry.id }
    })
}

pub spec fn is_listed(node: Node, at: Int, nodes: [Node], listed: [ListedNode]) -> Bool {
  any entry in listed { is_as_listed(node, at, nodes, entry) }
}

// Whether each metered node has its listed fittings, none of which is anywhere else.
pub spec fn has_node_fittings(histories: Histories, listed: [ListedNode]) -> Bool {
  histories.keys() == listed.filter(entry => entry.metered).map(entry => entry.id)
    and every entry in listed {
      if entry.metered {
        histories.get(entry.id) is some(history)
          and is_history_of(history, entry.fittings, entry.id)
          and every fitting in entry.fittings { fitting.node is none }
      } else {
        entry.fittings.is_empty()
      }
    }
}

// Whether each household is there once, with its listed fittings, and names only these nodes.
pub spec fn has_listed_households(
  histories: Histories,
  listed: [ListedHousehold],
  positions: Map<Text, Size>,
) -> Bool {
  histories.keys() == listed.map(entry => entry.id) and every entry in listed {
    positions.has(entry.node)
      and histories.get(entry.id) is some(history)
      and is_history_of(history, entry.fittings, entry.node)
      and every fitting in entry.fittings { positions.has(fitting.node else entry.node) }
  }
}

pub fn build(listing: Listing, now: Moment) -> Tree {
  // **The wiring that was sent.** Each node keeps its parent and its meter, and each household has
  // one place at a time, which is the node that it's listed at for that time.
  claim if succeeds { is_tree_of(result, listing) and has_real_times(listing, now) }

  // **Good wiring is never refused.**
  claim every tree: Tree {
    if is_tree_of(tree, listing) and has_real_times(listing, now) { succeeds }
  }

  prove every tree: Tree {
    if is_tree_of(tree, listing) { is_linked(listing.nodes) }
  } by {
    a_tree_is_linked(tree, listing.nodes)
  }

  nodes = from_the_plant_down(listing.nodes)
  prove every tree: Tree {
    if is_tree_of(tree, listing) {
      every node in tree.nodes { has_node(nodes, node.id) }
    }
  }

  var positions = Map<Text, Size>()
  for at, node in nodes {
    invariant every id, position in positions { position < nodes.size and nodes[position].id == id }

    invariant every placed in nodes[..at] { positions.has(placed.id) }

    positions[node.id] = at
  }

  if listing.nodes.first_where(listed => not positions.has(listed.id)) is some(cut_off) {
    fail Mistake.not_fed(cut_off.id)
  }

  prove every tree: Tree {
    if is_tree_of(tree, listing) {
      has_listed_households(tree.household_fittings, listing.households, positions)
    }
  } by {
    prove every id, _ in tree.positions { positions.has(id) }
  }

  node_fittings = fit_nodes(listing.nodes, now)
  household_fittings = Frozen.of(fit_households(listing.households, positions, now))
  Tree { nodes, positions, node_fittings, household_fittings }
}

fn fit_nodes(listed: [ListedNode], now: Moment) -> Histories {
  proved require listed.all_distinct(entry => entry.id)
  claim if succeeds {
    has_node_fittings(result, listed)
      and every entry in listed { have_real_times(entry.fittings, now) }
  }

  claim every good: Histories {
    if has_node_fittings(good, listed)
        and (every entry in listed { have_real_times(entry.fittings, now) }) {
      succeeds
    }
  }

  var histories = Histories()
  for at, entry in listed {
    invariant has_node_fittings(histories, listed[..at])
    invariant every done in listed[..at] { have_real_times(done.fittings, now) }
    invariant every later in listed[at..] { not histories.has(later.id) }

    if not entry.metered {
      if entry.fittings.is_empty() { continue }
      fail Mistake.node_fittings(entry.id, :unmetered_node)
    }

    history = fittings.read(entry.fittings, entry.id, now) catch fault {
      fail Mistake.node_fittings(entry.id, fault)
    }

    if entry.fittings.any(fitting => fitting.node is not none) {
      fail Mistake.node_fittings(entry.id, :moved_node)
    }

    histories[entry.id] = history
  }

  histories
}

fn fit_households(listed: [ListedHousehold], positions: Map<Text, Size>, now: Moment) -> Histories {
  claim if succeeds {
    has_listed_households(result, listed, positions)
      and every entry in listed { have_real_times(entry.fittings, now) }
  }

  claim every good: Histories {
    if has_listed_households(good, listed, positions)
        and (every entry in listed { have_real_times(entry.fittings, now) }) {
      succeeds
    }
  }

  var histories = Histories()
  for at, entry in listed {
    invariant has_listed_households(histories, listed[..at], positions)

    if histories.has(entry.id) { fail Mistake.repeated_household(entry.id) }
    if not positions.has(entry.node) { fail Mistake.unknown_node(entry.id, entry.node) }
    history = fittings.read(entry.fittings, entry.node, now) catch fault {
      fail Mistake.household_fittings(entry.id, fault)
    }

    named = entry.fittings.filter_map(fitting => fitting.node)
    if named.first_where(node => not positions.has(node)) is some(node) {
      fail Mistake.unknown_node(entry.id, node)
    }

    histories[entry.id] = history
  }

  histories
}

// Whether there's one plant, with a meter, and each other node names one that's listed once.
spec fn is_linked(listed: [ListedNode]) -> Bool {
  listed.all_distinct(entry => entry.id)
    and has_every_parent(listed)
    and listed.filter(entry => entry.parent is none) is [plant]
    and plant.metered
}

spec fn has_every_parent(listed: [ListedNode]) -> Bool {
  every entry in listed {
    if entry.parent is some(parent) {
      any other in listed { other.id == parent }
    }
  }
}

spec fn has_node(nodes: [Node], id: Str) -> Bool {
  any node in nodes { node.id == id }
}

// Whether the entry is the plant, or is fed from one of these nodes.
spec fn hangs_from(entry: ListedNode, nodes: [Node]) -> Bool {
  if entry.parent is some(parent) { has_node(nodes, parent) } else { true }
}

// Returns the nodes that the plant feeds, following each line to its end before the next.
fn from_the_plant_down(listed: [ListedNode]) -> List<Node> {
  claim if succeeds { result.size > 0 and result[0].is_metered }
  claim if succeeds {
    every at in 1..result.size { result[at].parent < at }
  }

  claim if succeeds {
    listed.all_distinct(entry => entry.id) and result.all_distinct(node => node.id)
  }

  claim if succeeds {
    every at, node in result { is_listed(node, at, result, listed) }
  }

  claim if is_linked(listed) { succeeds }
  claim if succeeds {
    every entry in listed {
      if hangs_from(entry, result) { has_node(result, entry.id) }
    }
  }

  children = children_by_parent(listed)
  plant = find_plant(listed)
  if not plant.metered { fail Mistake.unmetered_plant(plant.id) }

  var nodes = List<Node>()
  var waiting: List<Node> = [Node { id: plant.id, parent: 0, is_metered: true }]
  while waiting.pop() is some(node) {
    invariant if nodes.is_empty() {
      waiting.size == 1 and waiting[0].is_metered
    } else {
      nodes[0].is_metered and every next in waiting { next.parent < nodes.size }
    }

    invariant every at in 1..nodes.size { nodes[at].parent < at }

    invariant every at, placed in nodes { is_listed(placed, at, nodes, listed) }
    invariant every next in waiting { is_listed(next, nodes.size, nodes, listed) }
    invariant nodes.all_distinct(placed => placed.id) and waiting.all_distinct(next => next.id)
    invariant every placed in nodes {
      every next in waiting { placed.id != next.id }
    }

    invariant every entry in listed {
      if hangs_from(entry, nodes) { has_node(nodes, entry.id) or has_node(waiting, entry.id) }
    }

    fed = children.get(node.id) else panic("every listed node has an entry")
    spec after = nodes + [node]
    prove every child in fed {
      every placed in after { placed.id != child.id }
    }

    for at, child in reverse fed {
      invariant every next in waiting { next.parent <= nodes.size }
      invariant every next in waiting { is_listed(next, after.size, after, listed) }
      invariant waiting.all_distinct(next => next.id)
      invariant every placed in after {
        every next in waiting { placed.id != next.id }
      }

      invariant every i in 0..at {
        every next in waiting { fed[i].id != next.id }
      }

      invariant every entry in listed {
        if hangs_from(entry, nodes) { has_node(after, entry.id) or has_node(waiting, entry.id) }
      }

      invariant every i in at..fed.size { has_node(waiting, fed[i].id) }

      waiting.push(Node { id: child.id, parent: nodes.size, is_metered: child.metered })
    }

    nodes.push(node)
  }

  nodes
}

fn find_plant(listed: [ListedNode]) -> ListedNode {
  match listed.filter(node => node.parent is none) {
    [] => fail Mistake.no_plant
    [plant] => plant
    [first, second, ..] => fail Mistake.two_plants(first.id, second.id)
  }
}

fn children_by_parent(listed: [ListedNode]) -> Map<Text, List<ListedNode>> {
  claim if succeeds { listed.all_distinct(node => node.id) }
  claim if succeeds {
    every id, fed in result { fed == listed.filter(node => node.parent == id) }
  }

  claim if listed.all_distinct(node => node.id) and has_every_parent(listed) { succeeds }

  var children = Map<Text, List<ListedNode>>()
  for at, node in listed {
    invariant listed[..at].all_distinct(each => each.id)
    invariant every each in listed[..at] { children.has(each.id) }
    invariant every id, fed in children {
      fed.is_empty() and any each in listed[..at] { each.id == id }
    }

    if children.has(node.id) { fail Mistake.repeated_node(node.id) }
    children[node.id] = []
  }

  for at, node in listed {
    invariant every id, fed in children { fed == listed[..at].filter(each => each.parent == id) }

    invariant every each in listed { children.has(each.id) }

    parent = node.parent else continue
    edit siblings = children.get(parent) else fail Mistake.unknown_parent(node.id, parent)
    siblings.push(node)
  }

  children
}
