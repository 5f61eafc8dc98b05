type Name = Int where 0 <= it < 3
type Drawn = List<(Relation, Name, Bool)> where it.size <= 4
type Elements = List<List<Name>> where 1 <= it.size <= 5

fn is_met(steps: [Step], path: [List<Name>]) -> Bool {
  var bytes = List<u8>(), lineage = Lineage.new(3), set = List<u64>()
  write(
    Map.of_pairs([(0, copy steps)]),
    Written { labels: [0, 0], first_children: [1, 2, 2], first_entries: [0, 0, 1], entries: [0] },
    edit bytes,
  )
  var input = cursor.new(bytes)
  conditions = Conditions.read(edit input) else panic("it was just written")
  expect conditions.is_sound(2, 3)
  shown = path.map(element => element.map(name => u32(name)))
  for element in shown { lineage.enter(element) }
  expect conditions.are_met(0, lineage, proof_only(shown), edit set)
  conditions.are_met(1, lineage, proof_only(shown), edit set)
}

fn is_met_plainly(steps: [Step], path: [List<Name>]) -> Bool {
  var reached: List<Int> = [path.size - 1]
  for step in steps {
    reached = List.filled_by(path.size, depth => depth).filter(depth => {
      has_name = step.name == names.universal or path[depth].has(step.name)
      has_name != step.is_negated and match step.relation {
        :same => reached.has(depth)
        :parent => reached.has(depth + 1)
        :ancestor => reached.any(below => below > depth)
      }
    })
  }

  not reached.is_empty()
}

test "steps are met as they would be depth by depth, even where a set gains a word" (
  drawn: Drawn,
  inner: Elements,
) {
  steps = drawn.map(((relation, name, is_negated)) => Step { relation, name, is_negated })
  path = List<List<Name>>.filled(each(0, 62), []) + inner
  expect is_met(steps, path) == is_met_plainly(steps, path)
}

test "an element that isn't there doesn't lack anything" {
  steps = [Step { relation: each(:parent, :ancestor), name: 1, is_negated: true }]
  expect is_met(steps, [[], [1]]) and not is_met(steps, [[1], []]) and not is_met(steps, [[]])
}
