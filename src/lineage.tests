const name_count = 4

type Name = Int where 0 <= it < name_count

// A run enters that many alike, so that a few steps can get past 64 and 128 deep.
type Step = enter(List<Name>) | enter_run(Name, u8) | leave | leave_run(u8)
type Steps = List<Step> where it.size <= 10

test "a lineage agrees with a plain list of elements" (steps: Steps) {
  var lineage = Lineage.new(name_count), model = List<List<Name>>()
  for step in steps {
    (entered, left): (List<List<Name>>, Int) = match step {
      :enter(given) => ([given], 0)
      :enter_run(name, count) => (List<List<Name>>.filled(count, [name]), 0)
      :leave => ([], 1)
      :leave_run(count) => ([], count)
    }

    for element in entered {
      lineage.enter(element.map(name => u32(name)))
      model.push(element + [names.universal])
    }

    for _ in 0..min(left, model.size) {
      lineage.leave()
      model.pop()
    }

    expect lineage.size() == model.size
    for name in 0..name_count {
      var expected = List.filled(depths.words_for(model.size), u64(0))
      for depth, element in model {
        if element.has(name) { depths.add(edit expected, depth) }
      }

      expect lineage.depths_with(name, expected.size) == expected
      expect lineage.has_name(name) == model.any(element => element.has(name))
    }
  }
}
