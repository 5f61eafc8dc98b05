// A whole compiled sheet. Its bytes are the same on every machine:
//
//   signature  "STYL"
//   version    1 byte, which says what optional parts there are. See `Format`
//   names      see names.stet
//   tree       see tree.stet
//   conditions see conditions.stet. Only if a selector has a ":not"
//   uses       see uses.stet. Only if it lists a mark
//   gates      see gates.stet. Only if there are uses
//   styles     see styles.stet
//   checksum   4 bytes, the CRC-32C of all the rest

import crc
import cursor
import parallel
import ./batches
import ./column_writer { TooLarge }
import ./conditions { Conditions }
import ./gates { Gates }
import ./names { Names }
import ./property_lists { Packer }
import ./routes { BadSelector, Selectors }
import ./styles { Bid, Entry, Rule, Styles }
import ./tree { Tree }
import ./uses { Uses }
import ./uses_writer

const signature = "STYL"
const version_at = 4
const header_size = 5
const checksum_size = 4

// A sheet has only the optional parts that it needs, and its version says which those are.
data Format { has_conditions: Bool, has_prefixes: Bool, has_uses: Bool }

const latest_version = 8

fn Format.of(version: u8) -> Format? {
  if not (1 <= version <= latest_version) { return none }
  bits = version - 1
  Format { has_conditions: bits % 2 == 1, has_prefixes: bits / 2 % 2 == 1, has_uses: bits >= 4 }
}

fn Format.version(self) -> u8 {
  claim Format.of(result) == self

  u8(1 + Int(@has_conditions) + 2 * Int(@has_prefixes) + 4 * Int(@has_uses))
}

pub type Sheet { pub readonly bytes: List<u8> } where bytes.size >= header_size + checksum_size
  // Whether it was compiled or loaded, every number in it refers to something that's there.
  claim Parts.read(@bytes) is some(parts) and parts.is_valid()

pub type CompileError =
  // The rule's index, and the offset in its selector of the first byte that can't be understood.
  | bad_selector(rule: Int, offset: Int)
  // The format's numbers have 32 bits, which allows for gigabytes of rules.
  | too_large

CompileError is Shown {
  fn text(self) -> Text {
    match self {
      :bad_selector(rule, offset) => "the selector of rule {rule} can't be read at byte {offset}"
      :too_large => "the rules need a number that doesn't fit in 32 bits"
    }
  }
}

pub type LoadError = not_a_sheet | unknown_version(Int) | damaged

LoadError is Shown {
  fn text(self) -> Text {
    match self {
      :not_a_sheet => "these bytes aren't a compiled sheet"
      :unknown_version(found) =>
        "the sheet has format {found}, and only 1 to {latest_version} can be read"
      :damaged => "the sheet is damaged"
    }
  }
}

// Compiles rules, which are numbered from 0 in the order given.
pub fn Sheet.compile(rules: [Rule]) -> Sheet fails CompileError {
  bytes = pack(rules) catch e {
    fail match e {
      BadSelector(bad) => CompileError.bad_selector(bad.rule, bad.offset)
      TooLarge(_) => CompileError.too_large
    }
  }

  checked(bytes) else panic("the compiler only writes sound sheets")
}

fn pack(rules: [Rule]) -> List<u8> fails BadSelector | TooLarge {
  var bytes = copy signature.bytes, packer = Packer.new(rules), entries = List<Entry>()
  if batches.of(rules.size).size == 1 {
    entries = write_selectors(rules, edit bytes)
    packer.pack(rules)
  } else {
    (entries, _) =
      parallel.both_complete(() => write_selectors(rules, edit bytes), () => packer.pack(rules))
  }

  styles.write(packer.finish(), entries, edit bytes)
  bytes.put_le32(crc.crc32c(0, bytes))
  bytes
}

// Writes the version, the names, the tree and any conditions, uses and gates, and returns the
// tree's entries.
fn write_selectors(rules: [Rule], edit out: List<u8>) -> List<Entry> {
  Selectors { numbering, routes: found, entries, steps_of } = routes.of(rules)
  out.push(0)  // The version isn't known until the tree is.
  nests = numbering.write(edit out)
  written = tree.write(found, edit out)
  listing = uses_writer.list(numbering, written, steps_of)
  format = Format {
    has_conditions: not steps_of.is_empty(),
    has_prefixes: numbering.has_prefixes(),
    has_uses: listing is not none,
  }

  out[version_at] = format.version()
  if format.has_conditions { conditions.write(steps_of, written, edit out) }
  if listing is some(columns) {
    columns.write(edit out)
    gates.write(nests, numbering, written, columns, edit out)
  }

  written.entries.map(i => entries[i])
}

// Takes the bytes of a sheet that was compiled earlier. The checksum catches accidents. Bytes that
// were forged to pass it may give any styles, but are checked so that they can't crash a resolver.
pub fn Sheet.load(take bytes: List<u8>) -> Sheet fails LoadError {
  claim never panics
  claim terminates

  if not bytes.starts_with(signature) { fail :not_a_sheet }
  if bytes.size < header_size + checksum_size { fail :damaged }
  version = bytes[version_at]
  if Format.of(version) is none { fail :unknown_version(version) }

  end = bytes.size - checksum_size
  if bytes.load_le32(end) != crc.crc32c(0, bytes[..end]) { fail :damaged }
  checked(bytes) else fail :damaged
}

fn checked(take bytes: List<u8>) -> Sheet? {
  require bytes.size >= header_size + checksum_size

  if not (try Parts.read(bytes)).is_sound() { return none }
  Sheet { bytes }
}

// Where each part lies in a sheet's bytes. Nothing is unpacked or copied.
pub data Parts {
  names: Names,
  tree: Tree,
  conditions: Conditions?,
  uses: Uses,
  gates: Gates,
  styles: Styles,
}

pub fn parts_of(sheet: Sheet) -> Parts {
  claim never panics
  claim result.is_valid()

  Parts.read(sheet.bytes) else panic("a Sheet always has all of its parts")
}

fn Parts.read(bytes: [u8]) -> Parts? {
  require bytes.size >= header_size + checksum_size

  format = try Format.of(bytes[version_at])
  var input = cursor.new(bytes[header_size..bytes.size - checksum_size])
  parts = Parts {
    names: try Names.read(edit input, format.has_prefixes),
    tree: try Tree.read(edit input),
    conditions: if format.has_conditions { some(try Conditions.read(edit input)) } else { none },
    uses: if format.has_uses { try Uses.read(edit input) } else { Uses.empty() },
    gates: if format.has_uses { try Gates.read(edit input) } else { Gates.empty() },
    styles: try Styles.read(edit input),
  }

  if input.is_at_end() { parts } else { none }
}

pub spec fn Parts.is_valid(self) -> Bool {
  @names.is_valid()
    and @styles.is_valid()
    and @tree.is_valid(@names.count(), @styles.entry_count())
    and (if @conditions is some(steps) { steps.is_valid(@tree.node_count(), @names.count()) })
    and @uses.is_valid(@tree, @conditions)
    and @gates.is_whole(@names.count())
    and @gates.are_guarded(@names, @tree, @uses)
}

fn Parts.is_sound(self) -> Bool {
  claim result == @is_valid()

  @names.is_sound()
    and @styles.is_sound()
    and @tree.is_sound(@names.count(), @styles.entry_count())
    and (@conditions?.is_sound(@tree.node_count(), @names.count()) else true)
    and @uses.is_sound(@tree, @conditions)
    and @gates.is_sound(@names, @tree, @uses)
}

// Whether a path meets a node's conditions, if it has any.
pub spec fn Parts.allows(self, node: Int, path: [List<u32>]) -> Bool {
  if @conditions is some(steps) { steps.allow(node, path) }
}

// Whether one of the selectors that end at a node makes this bid.
pub spec fn Parts.offers(self, node: Int, bid: Bid) -> Bool {
  any entry in @tree.first_entry(node)..@tree.first_entry(node + 1) { @styles.makes(entry, bid) }
}
