// The appearances that a resolver has worked out, packed so that they're quick to hand out again.
//
// A look is known by its offset in a list of 16-bit numbers:
//
//   2 numbers     twice the count of its winners, plus 1 if it has high halves
//   3 a winner    the low halves of its property's and its value's places in `texts`, and its rule
//   3 a winner    the high halves of those, unless all of them are 0
//
// So nearly always, a winner takes 6 bytes.

import ./cascade { Winner }
import ./room
import ./styles { Bid, Styles }
import ./texts { Texts }

// No look has this offset.
pub const unknown = 0

const header_size = 2

pub type Looks {
  numbers: List<u16>,
  texts: Texts,
  // The three numbers of each winner of the look that's being added.
  unpacked: List<u32>,
  // The winning bids of each look.
  pub readonly added: ProofOnly<SpecMap<u32, List<Bid>>>,
}
  claim @numbers.size > unknown and not @added.has(unknown)
  claim every look, winners in @added {
    is_inside(@numbers, look) and @texts.spell(unpacked_at(@numbers, look), winners)
  }

pub fn Looks.new(styles: Styles) -> Looks {
  proved require styles.is_valid()
  claim never panics
  claim identical(result.styles(), styles)

  Looks { numbers: [0], texts: Texts.new(styles), unpacked: [], added: proof_only(SpecMap()) }
}

pub spec fn Looks.styles(self) -> Styles { @texts.styles }

// This leaves out `texts`, which can't outgrow the sheet's own.
pub fn Looks.bytes_used(self) -> Int { 2 * @numbers.size }

pub fn Looks.forget_all(edit self) {
  claim never panics
  claim @bytes_used() == 2 and identical(@styles(), (old self).styles())

  // Truncating the list would keep its memory, which the rest of the cache may need next.
  @numbers = [0]
  @added = proof_only(SpecMap())
}

// Returns the look of these winners.
pub fn Looks.add(edit self, winners: [Bid]) -> u32 {
  proved require every winner in winners { @styles().knows(winner) }
  claim never panics except [room.exhausted]
  claim result != unknown and not (old @added).has(result)
  claim @added == (old @added).with_entry(result, winners)
  claim identical(@styles(), (old self).styles())

  @texts.unpack(winners, edit @unpacked)
  look = room.to_u32(@numbers.size)
  pack(@unpacked, edit @numbers)
  prove every earlier, _ in @added {
    earlier < look
      and is_inside(@numbers, earlier)
      and unpacked_at(@numbers, earlier) == unpacked_at(old @numbers, earlier)
  }

  @added = proof_only(@added.with_entry(look, winners))
  look
}

inline fn pack(unpacked: [u32], edit numbers: List<u16>) {
  proved require unpacked.size % 3 == 0
  spec look = old numbers.size
  claim never panics except [room.exhausted]
  claim (old numbers).is_prefix_of(numbers)
  claim is_inside(numbers, look) and unpacked_at(numbers, look) == unpacked

  has_high_halves = (unpacked.max() else 0) > u16.max_value()
  header = room.to_u32(2 * (unpacked.size / 3) + Int(has_high_halves))
  numbers.extend([low_half(header), high_half(header)])
  spec with_header = numbers
  for done, number in unpacked {
    invariant numbers == with_header + unpacked[..done].map(low_half)

    numbers.push(low_half(number))
  }

  if has_high_halves {
    spec with_low_halves = numbers
    for done, number in unpacked {
      invariant numbers == with_low_halves + unpacked[..done].map(high_half)

      numbers.push(high_half(number))
    }
  }
}

// Starts to fetch a look of the usual size from memory.
pub inline fn Looks.prefetch(self, look: u32) {
  for line in 0..3 { @numbers.prefetch(Int(look) + 32 * line) }
}

pub inline fn Looks.winners(self, look: u32) -> List<Winner> {
  proved require @added.has(look)
  claim never panics

  // A look gives back just what it was made from.
  claim texts.are_shown(result, @added[look], @styles())

  header = joined(@numbers[look], @numbers[Int(look) + 1])
  count = header / 2
  low = @numbers[Int(look) + header_size..][..3 * count]
  spec unpacked = unpacked_at(@numbers, look)
  if header % 2 == 0 {
    prove every i in 0..3 * count { unpacked[i] == low[i] }
    return List.filled_by(count, i => @texts.winner(low[3 * i], low[3 * i + 1], low[3 * i + 2]))
  }

  high = @numbers[Int(look) + header_size + 3 * count..][..3 * count]
  prove every i in 0..3 * count { unpacked[i] == joined(low[i], high[i]) }
  List.filled_by(
    count,
    i => @texts.winner(
      joined(low[3 * i], high[3 * i]),
      joined(low[3 * i + 1], high[3 * i + 1]),
      joined(low[3 * i + 2], high[3 * i + 2]),
    ),
  )
}

inline fn low_half(number: u32) -> u16 { u16.wrap(number) }

inline fn high_half(number: u32) -> u16 { u16(number >> 16) }

inline fn joined(low: u16, high: u16) -> Int { Int(low) + (Int(high) << 16) }

spec fn header_at(numbers: [u16], look: Int) -> Int {
  joined(numbers.get(look) else 0, numbers.get(look + 1) else 0)
}

spec fn is_inside(numbers: [u16], look: Int) -> Bool {
  header = header_at(numbers, look)
  size = if header % 2 == 0 { 3 * (header / 2) } else { 6 * (header / 2) }
  0 <= look and look + header_size + size <= numbers.size
}

spec fn number_at(numbers: [u16], look: Int, index: Int) -> u32 {
  header = header_at(numbers, look)
  at = look + header_size + index
  high = if header % 2 == 0 { 0 } else { numbers.get(at + 3 * (header / 2)) else 0 }
  u32(joined(numbers.get(at) else 0, high))
}

spec fn unpacked_at(numbers: [u16], look: Int) -> [u32] {
  opaque

  claim result.size == 3 * (header_at(numbers, look) / 2)
  claim every i, number in result { number == number_at(numbers, look, i) }

  range_list(0, 3 * (header_at(numbers, look) / 2)).map(i => number_at(numbers, look, i))
}
