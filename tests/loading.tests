// Saved bytes come back as the same sheet, and no other bytes can do harm.

import codec
import crc
import styletree { Element, LoadError, Resolver, Rule, Sheet, Winner }
import ./interface
import ./plain { PlainSheet }
import ./workload

// These are the samples, as they were compiled when there were only four formats.
const saved_1: [u8] = embed "saved/format1.sheet"
const saved_2: [u8] = embed "saved/format2.sheet"
const saved_3: [u8] = embed "saved/format3.sheet"
const saved_4: [u8] = embed "saved/format4.sheet"

// It has every part of that version of the format, including a wide node.
fn sample(version: Int = 1) -> List<u8> {
  if version is 2..=4 { return copy [saved_2, saved_3, saved_4][version - 2] }
  Sheet.compile(sample_rules(version)).bytes
}

fn sample_rules(version: Int) -> List<Rule> {
  var rules: List<Rule> = [
    Rule { selector: "ul > li.größe", properties: [("color", "grün"), ("top", "0")] },
    Rule { selector: "ul *", properties: [("color", "red")] },
    Rule { selector: "li", properties: [] },
  ]

  for i in 0..25 { rules.push(Rule { selector: "c{i} li", properties: [] }) }
  if version is 2 | 4 | 6 | 8 {
    rules.push(Rule {
      selector: "#a:not(:b) > :not(p)[c=d], :not(li) li",
      properties: [("top", "1")],
    })
  }

  if version is 3 | 4 | 7 | 8 {
    rules.push(Rule { selector: "[e^=f], [e^=fg], [e^=fh]", properties: [("width", "0")] })
  }

  if version >= 7 {
    selector = List.filled_by(5, i => "li[c^={"d".repeat(i + 1)}]").join(", ")
    rules.push(Rule { selector, properties: [] })
  }

  if version >= 5 {
    rules.push(Rule { selector: "#a > li, b#a", properties: [] })
  }

  rules
}

const path = [
  Element { kind: "ul", id: "a" },
  Element { kind: "li", classes: "größe", attributes: [("c", "d"), ("e", "fhi")] },
]

test "saved bytes are loaded and used" {
  version = each(1..=8)
  sheet = Sheet.load(sample(version))
  var resolver = Resolver.new(sheet)
  expect resolver.resolve(path)[1].value == if version % 2 == 1 { "0" } else { "1" }
  expect resolver.resolve(path).any(winner => winner.property == "width")
    == (version is 3 | 4 | 7 | 8)
  expect resolver.resolve(path)[0] == Winner { property: "color", value: "grün", rule: 0 }
  expect Sheet.load(Sheet.compile([]).bytes) succeeds
}

// If this fails because the same bytes now mean something else, raise the version in sheet.stet.
test "the format hasn't changed" {
  bytes = sample()
  expect (bytes[4], bytes.size, bytes.load_le32(bytes.size - 4)) == (1, 686, 2749902064)
  later = [5, 6, 7, 8].map(version => {
    saved = sample(version)
    (Int(saved[4]), saved.size, Int(saved.load_le32(saved.size - 4)))
  })

  expect later
    == [(5, 872, 2090075586), (6, 1092, 2504429483), (7, 1236, 3122021320), (8, 1423, 2256518944)]
}

// The rules are "ul > li.a", which sets top to 0, and "ul *", which sets it to 1.
const saved_before_marks = """
  5354594c0105000000010001020406000000062a616c69756c08a9a7f5b9000000000800000001000102030000000000
  0000060000000100000c1a10190000000700000001010304050506060000000700000001000000000101020000000000
  000000010000000200000001000300000003746f70030000000100010200000002303103000000010001020000000200
  000001000000000002000000010001000000020000000101000000000200000001000100000002000000010100000000
  79a4a8a4
  """

test "a sheet that was saved before there were ids, attributes and states gives the same answers" {
  sheet = Sheet.load(codec.from_hex(saved_before_marks.replace("\n", "")) else panic("it's hex"))
  var resolver = Resolver.new(sheet)
  expect resolver.resolve([path[0], Element { kind: "li", classes: "a" }])
    == [Winner { property: "top", value: "0", rule: 0 }]
  expect resolver.resolve([
    path[0],
    Element { kind: "li", id: "a", attributes: [("a", "a")], states: "a" },
  ]) == [Winner { property: "top", value: "1", rule: 1 }]
}

test "a sheet that was saved in each of the first four formats gives the same answers" {
  (version, bytes) = each((1, saved_1), (2, saved_2), (3, saved_3), (4, saved_4))
  sheet = Sheet.load(bytes)
  expect sheet.bytes[4] == version
  plain_sheet = PlainSheet.new(sample_rules(version))
  var resolver = Resolver.new(sheet)
  elements = path[..] + [Element { ..path[0], states: "b" }, Element { ..path[1], kind: "c7" }]
  for first in elements {
    for second in elements {
      for asked in elements {
        expect resolver.resolve([first, second, asked])
          == plain_sheet.resolve([first, second, asked])
      }
    }
  }
}

fn size_and_checksum(rules: [Rule]) -> (Int, Int) {
  bytes = Sheet.compile(rules).bytes
  (bytes.size, bytes.load_le32(bytes.size - 4))
}

test "larger sheets still compile to the same bytes" {
  expect size_and_checksum(interface.rules(8)) == (20_063, 3348189168)
  expect size_and_checksum(interface.rules(40)) == (95_857, 3962486942)
  expect size_and_checksum(workload.rules(1_000)) == (37_868, 3304265092)
}

test "other files and other versions are named as such" {
  expect Sheet.load([]) fails :not_a_sheet
  expect Sheet.load(copy "a \{ color: red }".bytes) fails :not_a_sheet
  var bytes = sample()
  version: u8 = each(0, 9, 255)
  bytes[4] = version
  expect Sheet.load(bytes) fails LoadError.unknown_version(version)
  expect "{LoadError.unknown_version(9)}" == "the sheet has format 9, and only 1 to 8 can be read"
}

test "a sheet that's cut short, has grown or has a flipped bit is refused" {
  bytes = sample(each(1..=8))
  for size in 4..bytes.size { expect Sheet.load(bytes[..size]) fails :damaged }
  expect Sheet.load(bytes + [0]) fails :damaged
  for bit in 5 * 8..bytes.size * 8 {
    var flipped = copy bytes
    flipped[bit / 8] ^= u8(1) << (bit % 8)
    expect Sheet.load(flipped) fails :damaged
  }
}

// Mends the checksum, and uses the sheet if it's then accepted. Returns whether it was.
fn try_forgery(take bytes: List<u8>) -> Bool {
  end = bytes.size - 4
  bytes.store_le32(end, crc.crc32c(0, bytes[..end]))
  sheet = Sheet.load(bytes) catch _ { return false }
  var resolver = Resolver.new(sheet)
  for _ in 0..3 {
    for element in path {
      resolver.enter(element)
      _ = resolver.appearance()
    }
  }

  true
}

test "no value of any one byte can crash a resolver, even with a forged checksum" {
  set_time_limit(120s)
  bytes = sample(each(1..=8))
  var accepted = 0
  for at in 0..bytes.size {
    for byte in 0..256 {
      var forged = copy bytes
      forged[at] = u8(byte)
      if try_forgery(forged) { accepted += 1 }
    }
  }

  expect bytes.size < accepted < 256 * bytes.size
}

// Small numbers are the likeliest to get past the checks.
test "nor can several forged bytes" (changes: List<(u16, u8)>) {
  var bytes = sample(each(1..=8))
  for (at, byte) in changes {
    spot = at % bytes.size
    before = replace(edit bytes[spot], byte % 16)

    // Only the changes that are accepted are kept, so that they pile up.
    if not try_forgery(bytes) { bytes[spot] = before }
  }

  expect try_forgery(bytes)
}
