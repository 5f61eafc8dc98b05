// Saved bytes come back as the same sheet, and no other bytes can do harm.

import crc
import styletree { Element, LoadError, Resolver, Rule, Sheet, Winner }
import ./interface
import ./plain { PlainSheet }
import ./sheets { sheet_of }
import ./workload

// These are the samples for formats 1 to 4, as an earlier compiler wrote them. Today's never writes
// formats 2 to 4 for them, since they have marks.
const saved_1: [u8] = embed "saved/format1.sheet"
const saved_2: [u8] = embed "saved/format2.sheet"
const saved_3: [u8] = embed "saved/format3.sheet"
const saved_4: [u8] = embed "saved/format4.sheet"

// The rules are "ul > li.a", which sets top to 0, and "ul *", which sets it to 1.
const saved_before_marks: [u8] = embed "saved/before_marks.sheet"

fn saved_samples() -> List<List<u8>> { [copy saved_1, copy saved_2, copy saved_3, copy saved_4] }

fn compiled_samples() -> List<List<u8>> {
  [1, 5, 6, 7, 8].map(version => Sheet.compile(sample_rules(version)).bytes)
}

fn samples() -> List<List<u8>> { saved_samples() + compiled_samples() }

// They need every part of that version of the format, including a wide node.
fn sample_rules(version: Int) -> List<Rule> {
  var rules: List<Rule> = [
    Rule { selector: "ul > li.größe", properties: [("color", "grün"), ("top", "0")] },
    Rule { selector: "ul *", properties: [("color", "red")] },
    Rule { selector: "li", properties: [] },
  ]

  for i in 0..25 { rules.push(Rule { selector: "c{i} li", properties: [] }) }
  if version is 2 | 4 | 6 | 8 {
    rules.push(Rule {
      selector: "#a:not(:b) > :not(p)[c=d], :not(li) li",
      properties: [("top", "1")],
    })
  }

  if version is 3 | 4 | 7 | 8 {
    rules.push(Rule { selector: "[e^=f], [e^=fg], [e^=fh]", properties: [("width", "0")] })
  }

  if version >= 7 {
    selector = List.filled_by(5, i => "li[c^={"d".repeat(i + 1)}]").join(", ")
    rules.push(Rule { selector, properties: [] })
  }

  if version >= 5 {
    rules.push(Rule { selector: "#a > li, b#a", properties: [] })
  }

  rules
}

const path = [
  Element { kind: "ul", id: "a" },
  Element { kind: "li", classes: "größe", attributes: [("c", "d"), ("e", "fhi")] },
]

test "saved bytes are loaded and used" {
  sheet = Sheet.load(each(samples()))
  version = sheet.bytes[4]
  var resolver = Resolver.new(sheet)
  expect resolver.resolve(path)[1].value == if version % 2 == 1 { "0" } else { "1" }
  expect resolver.resolve(path).any(winner => winner.property == "width")
    == (version is 3 | 4 | 7 | 8)
  expect resolver.resolve(path)[0] == Winner { property: "color", value: "grün", rule: 0 }
  expect Sheet.load(Sheet.compile([]).bytes) succeeds
}

fn size_and_checksum(bytes: [u8]) -> (Int, Int) { (bytes.size, bytes.load_le32(bytes.size - 4)) }

// The bytes may change on purpose. If the same bytes would then mean something else, add a version
// in sheet.stet, and save a sheet of the old one here.
test "each sample compiles to its pinned version, size and checksum" {
  expect compiled_samples().map(bytes => (Int(bytes[4]), size_and_checksum(bytes))) == [
    (1, (686, 2749902064)),
    (5, (872, 2090075586)),
    (6, (1092, 2504429483)),
    (7, (1236, 3122021320)),
    (8, (1423, 2256518944)),
  ]
}

test "larger sheets compile to their pinned sizes and checksums" {
  expect size_and_checksum(Sheet.compile(interface.rules(8)).bytes) == (20_063, 3348189168)
  expect size_and_checksum(Sheet.compile(interface.rules(40)).bytes) == (95_857, 3962486942)
  expect size_and_checksum(Sheet.compile(workload.rules(1_000)).bytes) == (37_868, 3304265092)
}

test "a sheet that was saved before there were ids, attributes and states gives the same answers" {
  sheet = Sheet.load(saved_before_marks)
  var resolver = Resolver.new(sheet)
  expect resolver.resolve([path[0], Element { kind: "li", classes: "a" }])
    == [Winner { property: "top", value: "0", rule: 0 }]
  expect resolver.resolve([
    path[0],
    Element { kind: "li", id: "a", attributes: [("a", "a")], states: "a" },
  ]) == [Winner { property: "top", value: "1", rule: 1 }]
}

test "a sheet that was saved in each of the first four formats gives the same answers" {
  version = each(1..=4)
  sheet = Sheet.load(saved_samples()[version - 1])
  expect sheet.bytes[4] == version
  plain_sheet = PlainSheet.new(sample_rules(version))
  var resolver = Resolver.new(sheet)
  elements = path[..] + [Element { ..path[0], states: "b" }, Element { ..path[1], kind: "c7" }]
  for first in elements {
    for second in elements {
      for asked in elements {
        expect resolver.resolve([first, second, asked])
          == plain_sheet.resolve([first, second, asked])
      }
    }
  }
}

// Each was saved with one rule, which sets color to red.
const one_rule_5: [u8] = embed "saved/one_rule5.sheet"
const one_rule_6: [u8] = embed "saved/one_rule6.sheet"
const one_rule_7: [u8] = embed "saved/one_rule7.sheet"
const one_rule_8: [u8] = embed "saved/one_rule8.sheet"

test "a sheet that was saved in each of formats 5 to 8 gives the same answers" {
  (selector, version, bytes) = each(
    ("#a", 5, one_rule_5),
    ("#a:not(.b)", 6, one_rule_6),
    ("[k^=a]", 7, one_rule_7),
    ("[k^=a]:not(.b)", 8, one_rule_8),
  )

  expect bytes[4] == version and sheet_of([selector], [("color", "red")]).bytes == bytes
  sheet = Sheet.load(bytes)
  var resolver = Resolver.new(sheet)
  expect resolver.resolve([Element { kind: "p", id: "a", attributes: [("k", "ab")] }])
    == [Winner { property: "color", value: "red", rule: 0 }]
  expect resolver.resolve([Element { kind: "p" }]).is_empty()
}

test "other files and other versions are named as such" {
  expect Sheet.load([]) fails :not_a_sheet
  expect Sheet.load(copy "a \{ color: red }".bytes) fails :not_a_sheet
  var bytes = Sheet.compile(sample_rules(1)).bytes
  version: u8 = each(0, 9, 255)
  bytes[4] = version
  expect Sheet.load(bytes) fails LoadError.unknown_version(version)
  expect "{LoadError.unknown_version(9)}" == "the sheet has format 9, and only 1 to 8 can be read"
}

test "a sheet that's cut short, has grown or has a flipped bit is refused" {
  bytes = each(samples())
  for size in 4..bytes.size { expect Sheet.load(bytes[..size]) fails :damaged }
  expect Sheet.load(bytes + [0]) fails :damaged
  for bit in 5 * 8..bytes.size * 8 {
    var flipped = copy bytes
    flipped[bit / 8] ^= u8(1) << (bit % 8)
    expect Sheet.load(flipped) fails :damaged
  }
}

// Mends the checksum, and uses the sheet if it's then accepted. Returns whether it was.
fn try_forgery(take bytes: List<u8>) -> Bool {
  end = bytes.size - 4
  bytes.store_le32(end, crc.crc32c(0, bytes[..end]))
  sheet = Sheet.load(bytes) catch _ { return false }
  var resolver = Resolver.new(sheet)
  for _ in 0..3 {
    for element in path {
      resolver.enter(element)
      _ = resolver.appearance()
    }
  }

  true
}

test "no value of any one byte can crash a resolver, even with a forged checksum" {
  set_time_limit(120s)
  bytes = each(samples())
  var accepted = 0
  for at in 0..bytes.size {
    for byte in 0..256 {
      var forged = copy bytes
      forged[at] = u8(byte)
      if try_forgery(forged) { accepted += 1 }
    }
  }

  expect bytes.size < accepted < 256 * bytes.size
}

// Small numbers are the likeliest to get past the checks.
test "several forged bytes together can't crash a resolver" (changes: List<(u16, u8)>) {
  var bytes = each(samples())
  for (at, byte) in changes {
    spot = at % bytes.size
    before = replace(edit bytes[spot], byte % 16)

    // Only the changes that are accepted are kept, so that they pile up.
    if not try_forgery(bytes) { bytes[spot] = before }
  }

  expect try_forgery(bytes)
}
