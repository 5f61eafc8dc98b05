// The appearances that a resolver has worked out, packed so that they're quick to hand out again.
//
// A look is known by its offset in a list of 16-bit numbers:
//
//   2 numbers     twice the count of its winners, plus 1 if it has high halves
//   3 a winner    the low halves of its property's and its value's places in `texts`, and its rule
//   3 a winner    the high halves of those, unless all of them are 0
//
// So nearly always, a winner takes 6 bytes.

import ./cascade { Winner }
import ./styles { Bid, Styles }

// No look has this offset.
pub const unknown = 0

const header_size = 2

pub type Looks {
  numbers: List<u16>,
  // The properties and values that have won so far, borrowed from the sheet.
  texts: List<Str>,
  // For each property and value in the sheet, its place in `texts`, or 0 if it has none yet.
  property_places: List<u32>,
  value_places: List<u32>,
  // The three numbers of each winner of the look that's being added.
  unpacked: List<u32>,
}

pub fn Looks.new(styles: Styles) -> Looks {
  Looks {
    numbers: [0],
    texts: [""],
    property_places: List.filled(styles.properties.count(), 0),
    value_places: List.filled(styles.values.count(), 0),
    unpacked: [],
  }
}

// This leaves out `texts`, which can't outgrow the sheet's own.
pub fn Looks.bytes_used(self) -> Int { 2 * @numbers.size }

pub fn Looks.forget_all(edit self) { @numbers.truncate(1) }

// Returns the look of these winners.
pub fn Looks.add(edit self, styles: Styles, winners: [Bid]) -> u32 {
  from styles

  @unpacked.clear()
  for winner in winners {
    (property, value, rule) = (winner.property, winner.value, styles.rule_with(winner.rank))
    if @property_places[property] == 0 {
      @property_places[property] = u32(@texts.size)
      @texts.push(styles.properties.at(property))
    }

    if @value_places[value] == 0 {
      @value_places[value] = u32(@texts.size)
      @texts.push(styles.values.at(value))
    }

    @unpacked.extend([@property_places[property], @value_places[value], rule])
  }

  look = u32(@numbers.size)
  has_high_halves = (@unpacked.max() else 0) > u16.max_value()
  header = u32(2 * (@unpacked.size / 3) + Int(has_high_halves))
  @numbers.extend([low_half(header), high_half(header)])
  for number in @unpacked { @numbers.push(low_half(number)) }
  if has_high_halves {
    for number in @unpacked { @numbers.push(high_half(number)) }
  }

  look
}

// Starts to fetch a look of the usual size from memory.
pub inline fn Looks.prefetch(self, look: u32) {
  for line in 0..3 { @numbers.prefetch(Int(look) + 32 * line) }
}

pub inline fn Looks.winners(self, look: u32) -> List<Winner> {
  header = joined(@numbers[look], @numbers[Int(look) + 1])
  count = header / 2
  low = @numbers[Int(look) + header_size..][..3 * count]
  if header % 2 == 0 {
    return List.filled_by(count, i => @winner(low[3 * i], low[3 * i + 1], low[3 * i + 2]))
  }

  high = @numbers[Int(look) + header_size + 3 * count..]
  List.filled_by(
    count,
    i => @winner(
      joined(low[3 * i], high[3 * i]),
      joined(low[3 * i + 1], high[3 * i + 1]),
      joined(low[3 * i + 2], high[3 * i + 2]),
    ),
  )
}

inline fn Looks.winner(self, property: Int, value: Int, rule: Int) -> Winner {
  Winner { property: @texts[property], value: @texts[value], rule }
}

inline fn low_half(number: u32) -> u16 { u16.wrap(number) }

inline fn high_half(number: u32) -> u16 { u16(number >> 16) }

inline fn joined(low: u16, high: u16) -> Int { Int(low) + (Int(high) << 16) }
