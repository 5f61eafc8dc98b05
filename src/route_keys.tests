const largest_name = (1 << 30) - 1

test "keys sort as a node's children do, after the end of a route" {
  var keys: List<u32> = [end, of_fork(0), of_fork(largest_name - 1)]
  for relation in Relation.all {
    for name in [0, largest_name] {
      keys.push(of_branch(Branch { relation, name }))
      expect branch_of(keys[keys.size - 1]) == Branch { relation, name }
    }
  }

  for i in 1..keys.size { expect keys[i - 1] < keys[i] }
}

test "renaming a key changes only its name" {
  relation = each(Relation.all)
  expect renamed(end, name => name + 5) == end
  expect renamed(of_fork(0), name => name + 5) == of_fork(5)
  expect renamed(of_branch(Branch { relation, name: 0 }), name => name + 5)
    == of_branch(Branch { relation, name: 5 })
}

test "a name that doesn't fit in a key is refused" {
  expect of_fork(largest_name) fails TooLarge {}
  expect of_branch(Branch {
    relation: each(Relation.all),
    name: largest_name + 1,
  }) fails TooLarge {}
}
