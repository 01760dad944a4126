const plant = ListedNode { id: "plant", metered: true }

fn pole(id: Str, parent: Str) -> ListedNode { ListedNode { id, parent } }

fn tree_of(nodes: List<ListedNode>, households: [(Str, Str)] = []) -> Tree {
  listed = households.map(((id, node)) => ListedHousehold { id, node })
  build(Listing { nodes, households: listed }, Moment.epoch())
}

test "nodes can be listed in any order, and end up below their parents" {
  tree = tree_of([pole("c", "a"), pole("a", "plant"), pole("b", "plant"), plant], [("h", "b")])
  expect tree.nodes.map(node => "{node.id}<{node.parent}").join(" ") == "plant<0 a<0 c<1 b<0"
  expect tree.household_fittings.keys() == ["h"]
  expect tree.household_fittings["h"].fittings.map(fitting => tree.positions[fitting.node]) == [3]
}

test "there has to be one plant, with a meter" {
  expect tree_of([]) fails Mistake.no_plant
  expect tree_of([plant, ListedNode { id: "a" }]) fails Mistake.two_plants("plant", "a")
  expect tree_of([ListedNode { id: "a" }]) fails Mistake.unmetered_plant("a")
}

test "each node has to be fed from the plant, in one way" {
  expect tree_of([plant, pole("a", "plant"), pole("a", "a")]) fails Mistake.repeated_node("a")
  expect tree_of([plant, pole("a", "x")]) fails Mistake.unknown_parent("a", "x")
  expect tree_of([plant, pole("a", "a")]) fails Mistake.not_fed("a")
  expect tree_of([plant, pole("a", "b"), pole("b", "a")]) fails Mistake.not_fed("a")
}

test "each household has to have one place" {
  expect tree_of([plant], [("h", "plant"), ("h", "plant")]) fails Mistake.repeated_household("h")
  expect tree_of([plant], [("h", "x")]) fails Mistake.unknown_node("h", "x")
}

test "only a metered node can have fittings, and they can't be anywhere else" {
  fitted = ListedNode { ..pole("a", "plant"), fittings: [ListedFitting {}] }
  expect tree_of([plant, fitted]) fails Mistake.node_fittings("a", :unmetered_node)
  expect tree_of([plant, ListedNode { ..fitted, metered: true }]).node_fittings.has("a")

  moved = ListedNode { ..plant, fittings: [ListedFitting { node: each("plant", "a", "x") }] }
  expect tree_of([moved, pole("a", "plant")]) fails Mistake.node_fittings("plant", :moved_node)
}

// The claims say nothing of a call that panics, or that goes around a loop of nodes forever.
test "every tangle of four nodes is built or refused" {
  var choices = List<ListedNode>()
  for id in ["plant", "a", "b", "c"] {
    choices.push(ListedNode { id })
    for parent in ["plant", "a", "b", "c", "unlisted"] { choices.push(pole(id, parent)) }
  }

  var trees = 0
  for first in choices {
    for second in choices {
      for third in choices {
        _ = tree_of([first, second, plant, third]) catch _ { continue }
        trees += 1
      }
    }
  }

  // There are 16 trees on four named nodes, and 6 orders to list a, b and c in.
  expect trees == 16 * 6
}
