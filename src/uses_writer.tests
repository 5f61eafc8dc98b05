import ./sheet
import ../tests/sheets { numbered, sheet_of }

// How many uses are listed for "#a", if it's listed at all.
fn use_count(selectors: [Text]) -> Int? {
  compiled = sheet_of(selectors)
  parts = sheet.parts_of(compiled)
  mark = try parts.names.find_mark(names.id_qualifier, "a")
  if not parts.uses.lists(mark) { return none }
  (first, end) = parts.uses.of(proof_only(parts.tree), mark)
  end - first
}

test "a mark has a use for each run that it's in, and for each :not" {
  expect use_count(["#a", "#a"]) == 1
  expect use_count(["#a p", "b#a p", "#a > #a"]) == 4
  expect use_count(["p:not(#a)", ":not(#a) > p.b"]) == 2
}

test "a mark with too many uses, or in too long a selector, isn't listed" {
  expect use_count(numbered("#a.cN", most_uses)) == most_uses
  expect use_count(numbered("#a.cN", most_uses + 1)) is none
  expect use_count(["#a{" p".repeat(longest_route - 1)}"]) == 1
  expect use_count(["#a{" p".repeat(longest_route)}"]) is none
  expect use_count(["#a{".b".repeat(longest_route)}:not(p)"]) is none
}

test "a sheet that has no marks has no uses either" { expect sheet_of(["a.b > c"]).bytes[4] == 1 }
