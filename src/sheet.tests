import ../tests/sheets { sheet_of }

const red: List<(Text, Text)> = [("color", "red")]

test "a compiled sheet has its names, its tree and its styles" {
  sheet = sheet_of(["ul > li", "li.done"], red)
  parts = parts_of(sheet)
  expect parts.names.find(:class, "done") is not none
  expect parts.tree.node_count() == 4
  expect parts.styles.values.count() == 1 and parts.styles.values.text_at(0) == "red"
}

test "no rules make a sheet too" { expect parts_of(Sheet.compile([])).tree.node_count() == 1 }

test "a bad selector is reported with its rule and its place" {
  expect sheet_of(["a", "a+b"], red) fails :bad_selector(1, 1)
  expect "{CompileError.bad_selector(1, 4)}" == "the selector of rule 1 can't be read at byte 4"
}
