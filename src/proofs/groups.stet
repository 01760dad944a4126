// Sorting items into groups by a key neither loses nor repeats any.

pub proof fn groups_hold_all<G: Exact, T: Exact, K: Exact>(
  groups: [G],
  name: fn(G) -> K,
  members: fn(G) -> List<T>,
  items: [T],
  key: fn(T) -> K,
) {
  require groups.all_distinct(name)
  require every group in groups {
    identical(members(group), items.filter(item => identical(key(item), name(group))))
  }

  require every item in items {
    any group in groups { identical(key(item), name(group)) }
  }

  claim is_permutation(groups.flat_map(members), items)

  prove every item in groups.flat_map(members) + items {
    groups.flat_map(members).count_of(item) == items.count_of(item)
  } by {
    count_in_groups(groups, name, members, items, key, item)
  }
}

proof fn count_in_groups<G: Exact, T: Exact, K: Exact>(
  groups: [G],
  name: fn(G) -> K,
  members: fn(G) -> List<T>,
  items: [T],
  key: fn(T) -> K,
  sought: T,
) {
  require groups.all_distinct(name)
  require every group in groups {
    identical(members(group), items.filter(item => identical(key(item), name(group))))
  }

  decreases groups.size
  claim groups.flat_map(members).count_of(sought)
    == if groups.any(group => identical(key(sought), name(group))) {
      items.count_of(sought)
    } else {
      0
    }

  if groups.last() is some(last) {
    count_in_groups(groups[..groups.size - 1], name, members, items, key, sought)
  }
}
