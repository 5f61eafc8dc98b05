import ./sheet
import ./uses_writer { Listing }
import ../tests/sheets { sheet_of }

fn column_of(column: Column) -> List<u32> { List.filled_by(column.size, i => column.at(i)) }

test "a listing that lacks any one of its uses, or has a wrong parent, is refused" {
  compiled = sheet_of(["#a.b p", "b:not(#a) > p", "[k=v]:hover", "i#a:not(.c) p"])
  parts = sheet.parts_of(compiled)
  Uses { is_listed, first_uses, nodes, parents } = parts.uses
  expect nodes.size == 5
  for wrong in 0..nodes.size + parents.size {
    var bytes = List<u8>()
    var listing = Listing {
      is_listed: column_of(is_listed),
      first_uses: column_of(first_uses),
      nodes: column_of(nodes),
      parents: column_of(parents),
    }

    // The root's parent is never read.
    if wrong < nodes.size {
      listing.nodes[wrong] = 1
    } else {
      listing.parents[wrong - nodes.size] += 1
    }

    listing.write(edit bytes)
    var input = cursor.new(bytes)
    forged = Uses.read(edit input) else panic("it was just written")
    expect forged.is_sound(parts.tree, parts.conditions) == (wrong == nodes.size)
  }
}
