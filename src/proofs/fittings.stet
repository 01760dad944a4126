// Why fittings that don't overlap are never refused, whatever order they're listed in.
part of fittings

proof fn sorted_is_history(
  history: History,
  unsorted: [Fitting],
  listed: [ListedFitting],
  own_node: Str,
) {
  require not listed.is_empty(), are_as_listed(unsorted, listed, own_node)
  require is_permutation(history.fittings, unsorted)
  claim is_history_of(history, listed, own_node)
}

spec fn are_apart(fittings: [Fitting]) -> Bool {
  every j in 0..fittings.size {
    every i in 0..j {
      fittings[i].precedes(fittings[j]) or fittings[j].precedes(fittings[i])
    }
  }
}

proof fn a_history_is_apart(
  history: History,
  read: [Fitting],
  listed: [ListedFitting],
  own_node: Str,
) {
  require not listed.is_empty(), is_history_of(history, listed, own_node)
  require are_as_listed(read, listed, own_node)
  claim are_apart(read)

  prove every unsorted: [Fitting] {
    if are_as_listed(unsorted, listed, own_node) { unsorted == read }
  } by {
    prove every at in 0..listed.size { unsorted[at] == read[at] }
  }

  prove is_permutation(history.fittings, read)

  stay_apart(history.fittings, read)
}

proof fn stay_apart(before: [Fitting], after: [Fitting]) {
  require is_permutation(before, after)
  claim are_apart(before) == are_apart(after)
}
