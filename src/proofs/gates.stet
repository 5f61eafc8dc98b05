// Why a start that a gate cuts off can't matter.

part of gates

// An element fits none of the uses of a start that's cut off, whatever marks it has.
pub proof fn Gates.rule_out(
  self,
  sheet_names: Names,
  selectors: Tree,
  uses: Uses,
  marks: [u32],
  kind_and_classes: [u32],
  mark: u32,
) {
  spec is_ruled_out = uses.has_listed(mark) and every use: u32 {
    if uses.has_use(mark, use) { not uses.fits(selectors, use, marks + kind_and_classes) }
  }

  require @are_guarded(sheet_names, selectors, uses), @cut_off(sheet_names, kind_and_classes, mark)
  require mark < sheet_names.count(), every name in marks { sheet_names.names_a_mark(name) }

  claim is_ruled_out

  prove every gate in 0..@attributes.size {
    if @stops_at(gate, kind_and_classes, @size_of(sheet_names, gate, mark) - 1) { is_ruled_out }
  } by {
    prove @is_guarded(sheet_names, selectors, uses, gate, mark)
    prove every name: u32 {
      if @allowance_of(gate, name) >= @size_of(sheet_names, gate, mark)
          and not sheet_names.names_a_mark(name) {
        not names.is_among(marks + kind_and_classes, name)
      }
    }
  }
}
