import ./sheet
import ../tests/sheets { numbered, sheet_of }

// How many uses are listed for "#a", if it's listed at all.
fn use_count(selectors: [Text]) -> Int? {
  compiled = sheet_of(selectors)
  parts = sheet.parts_of(compiled)
  mark = try parts.names.find_mark(names.id_qualifier, "a")
  if not parts.uses.lists(mark) { return none }
  (first, end) = parts.uses.of(proof_only(parts.tree), mark)
  end - first
}

test "a mark has a use for each run that it's in, and for each :not" {
  expect use_count(["#a", "#a"]) == 1
  expect use_count(["#a p", "b#a p", "#a > #a"]) == 4
  expect use_count(["p:not(#a)", ":not(#a) > p.b"]) == 2
}

test "one with too many uses, or in too long a selector, isn't listed" {
  expect use_count(numbered("#a.cN", most_uses)) == most_uses
  expect use_count(numbered("#a.cN", most_uses + 1)) is none
  expect use_count(["#a{" p".repeat(longest_route - 1)}"]) == 1
  expect use_count(["#a{" p".repeat(longest_route)}"]) is none
  expect use_count(["#a{".b".repeat(longest_route)}:not(p)"]) is none
}

test "a sheet that has no marks has no uses either" { expect sheet_of(["a.b > c"]).bytes[4] == 1 }

fn column_of(column: Column) -> List<u32> { List.filled_by(column.size, i => column.at(i)) }

test "a listing that lacks any one of its uses, or has a wrong parent, is refused" {
  compiled = sheet_of(["#a.b p", "b:not(#a) > p", "[k=v]:hover", "i#a:not(.c) p"])
  parts = sheet.parts_of(compiled)
  Uses { is_listed, first_uses, nodes, parents } = parts.uses
  expect nodes.size == 5
  for wrong in 0..nodes.size + parents.size {
    var bytes = List<u8>()
    var listing = Listing {
      is_listed: column_of(is_listed),
      first_uses: column_of(first_uses),
      nodes: column_of(nodes),
      parents: column_of(parents),
    }

    // The root's parent is never read.
    if wrong < nodes.size {
      listing.nodes[wrong] = 1
    } else {
      listing.parents[wrong - nodes.size] += 1
    }

    listing.write(edit bytes)
    var input = cursor.new(bytes)
    forged = Uses.read(edit input) else panic("it was just written")
    expect forged.is_sound(parts.tree, parts.conditions) == (wrong == nodes.size)
  }
}
