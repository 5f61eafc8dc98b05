// A whole compiled sheet. Its bytes are the same on every machine:
//
//   signature  "STYL" and the format's version
//   names      see names.stet
//   tree       see tree.stet
//   styles     see styles.stet

import cursor
import ./column { TooLarge }
import ./names { Names, Numbering }
import ./selector
import ./styles { Entry, Rule, Styles }
import ./tree { Branch, Tree }

const signature = "STYL\u{1}"

pub type Sheet { pub readonly bytes: List<u8> }

pub type CompileError =
  // The rule's index, and the offset in its selector of the first byte that can't be understood.
  | bad_selector(rule: Int, offset: Int)
  // The format's numbers have 32 bits, which allows for gigabytes of rules.
  | too_large

CompileError is Shown {
  fn text(self) -> Text {
    match self {
      :bad_selector(rule, offset) => "the selector of rule {rule} can't be read at byte {offset}"
      :too_large => "the rules need a number that doesn't fit in 32 bits"
    }
  }
}

// Compiles rules, which are numbered from 0 in the order given.
pub fn Sheet.compile(rules: [Rule]) -> Sheet fails CompileError {
  var numbering = Numbering.new(), routes = List<List<Branch>>(), entries = List<Entry>()
  for index, rule in rules {
    parsed = selector.parse(rule.selector) catch e { fail :bad_selector(index, e.offset) }
    routes.push(tree.route_of(parsed, edit numbering))
    entries.push(Entry { specificity: parsed.specificity(), rule: index })
  }

  var bytes = copy signature.bytes
  {
    numbering.write(edit bytes)
    tree_order = tree.write(routes, edit bytes)
    styles.write(rules, tree_order.map(i => entries[i]), edit bytes)
  } catch TooLarge {} {
    fail :too_large
  }

  Sheet { bytes }
}

// Where each part lies in a sheet's bytes. Nothing is unpacked or copied.
pub data Parts { names: Names, tree: Tree, styles: Styles }

pub fn parts_of(sheet: Sheet) -> Parts {
  Parts.read(sheet.bytes[signature.size..]) else panic("a Sheet always has all of its parts")
}

fn Parts.read(bytes: [u8]) -> Parts? {
  var input = cursor.new(bytes)
  parts = Parts {
    names: try Names.read(edit input),
    tree: try Tree.read(edit input),
    styles: try Styles.read(edit input),
  }

  if input.is_at_end() { parts } else { none }
}
