import ./meters
import ./usage { Period }
import ./wiring { ListedHousehold, ListedNode, Listing }

// Describes each section as "meter: branch meters / households".
fn sections_of(nodes: List<ListedNode>, households: [(Str, Str)]) -> List<Text> {
  listed = households.map(((id, node)) => ListedHousehold { id, node })
  tree = wiring.build(Listing { nodes, households: listed }, Moment.epoch())
  period = Period { start: Moment.epoch(), end: Moment.epoch() + 24h }
  stints =
    listed.flat_map(home => meters.stints(home.id, tree.household_fittings[home.id], [], period))
  divide(tree, stints).map(section => {
    branches = section.branches.map(at => tree.nodes[at].id).join(" ")
    homes = section.stints.map(stint => stint.id).join(" ")
    "{tree.nodes[section.meter].id}: {branches} / {homes}"
  })
}

test "a section runs past poles with no meter, and stops at the next meter" {
  nodes: List<ListedNode> = [
    ListedNode { id: "plant", metered: true },
    ListedNode { id: "fork", parent: "plant" },
    ListedNode { id: "east", parent: "fork", metered: true },
    ListedNode { id: "pole", parent: "east" },
    ListedNode { id: "ridge", parent: "pole", metered: true },
    ListedNode { id: "west", parent: "fork", metered: true },
  ]
  homes: [(Str, Str)] = [
    ("a", "pole"),
    ("b", "fork"),
    ("c", "east"),
    ("d", "ridge"),
    ("e", "plant"),
  ]
  expect sections_of(nodes, homes)
    == ["plant: east west / b e", "east: ridge / a c", "ridge:  / d", "west:  / "]
}

test "a plant on its own is one section" {
  expect sections_of([ListedNode { id: "plant", metered: true }], []) == ["plant:  / "]
}
