const plant = ListedNode { id: "plant", metered: true }

fn pole(id: Str, parent: Str) -> ListedNode { ListedNode { id, parent } }

fn tree_of(nodes: List<ListedNode>, households: [(Str, Str)] = []) -> Tree {
  build(Listing { nodes, households: households.map(((id, node)) => ListedHousehold { id, node }) })
}

test "nodes can be listed in any order, and end up below their parents" {
  tree = tree_of([pole("c", "a"), pole("a", "plant"), pole("b", "plant"), plant], [("h", "b")])
  expect tree.nodes.map(node => "{node.id}<{node.parent}").join(" ") == "plant<0 a<0 c<1 b<0"
  expect tree.households == [Household { id: "h", node: 3 }]
}

test "there has to be one plant, with a meter" {
  expect tree_of([]) fails Mistake.no_plant
  expect tree_of([plant, ListedNode { id: "a" }]) fails Mistake.two_plants("plant", "a")
  expect tree_of([ListedNode { id: "a" }]) fails Mistake.unmetered_plant("a")
}

test "each node has to be fed from the plant, in one way" {
  expect tree_of([plant, pole("a", "plant"), pole("a", "a")]) fails Mistake.repeated_node("a")
  expect tree_of([plant, pole("a", "x")]) fails Mistake.unknown_parent("a", "x")
  expect tree_of([plant, pole("a", "a")]) fails Mistake.not_fed("a")
  expect tree_of([plant, pole("a", "b"), pole("b", "a")]) fails Mistake.not_fed("a")
}

test "each household has to have one place" {
  expect tree_of([plant], [("h", "plant"), ("h", "plant")]) fails Mistake.repeated_household("h")
  expect tree_of([plant], [("h", "x")]) fails Mistake.unknown_node("h", "x")
}
