// The meters that the user knows to be faulty, and asks to leave out of one run.
import ./meters { household_name }
import ./wiring { Tree }

// Their ids, in the order that they were first given.
pub data Skipped { branches: Set<Text> = Set(), households: Set<Text> = Set() }

pub fn Skipped.names(self) -> List<Text> {
  // **Each one is named,** and no other.
  claim every id in @branches { result.has(id) }
  claim every id in @households { result.has("household {id}") }
  claim result.size == @branches.size + @households.size

  @branches.keys() + @households.keys().map(id => household_name(id))
}

pub type Mistake = plant(Text) | no_such_branch(Text) | no_such_household(Text)
pub data WrongSkips { mistakes: List<Mistake> }

pub fn WrongSkips.message(self) -> Text { @mistakes.map(describe).join("; ") }

fn describe(mistake: Mistake) -> Text {
  match mistake {
    :plant(id) => "can't skip {id}, which is the plant's meter"
    :no_such_branch(id) => "can't skip {id}, which isn't a branch meter in the wiring tree"
    :no_such_household(id) => "can't skip {id}, which isn't a household in the wiring tree"
  }
}

// Whether each id is a meter of its kind in the tree, and isn't the plant's.
pub spec fn can_skip(skipped: Skipped, tree: Tree) -> Bool {
  not skipped.branches.has(tree.nodes[0].id)
    and (every id in skipped.branches { tree.node_fittings.has(id) })
    and (every id in skipped.households { tree.household_fittings.has(id) })
}

pub fn Skipped.check(self, tree: Tree) {
  claim succeeds == can_skip(self, tree)

  unlisted = @households.keys().filter(id => not tree.household_fittings.has(id))
  mistakes = @branches.keys().filter_map(id => branch_mistake(id, tree))
    + unlisted.map(id => Mistake.no_such_household(id))
  if not mistakes.is_empty() { fail WrongSkips { mistakes } }
}

fn branch_mistake(id: Str, tree: Tree) -> Mistake? {
  if id == tree.nodes[0].id { return :plant(id) }
  if tree.node_fittings.has(id) { none } else { :no_such_branch(id) }
}
