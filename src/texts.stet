// The properties and values that have won so far, borrowed from the sheet. They're numbered as they
// first win, which keeps a look's numbers small.

import ./cascade { Winner }
import ./room
import ./strings { Strings }
import ./styles { Bid, Styles }

pub type Texts {
  pub readonly styles: Styles,
  items: List<Str>,
  // For each property and value in the sheet, its place in `items`, or 0 if it has none yet.
  property_places: List<u32>,
  value_places: List<u32>,
}
  claim @styles.is_valid() and @items.size > 0
  claim are_placed(@styles.properties, @property_places, @items)
  claim are_placed(@styles.values, @value_places, @items)

pub fn Texts.new(styles: Styles) -> Texts {
  proved require styles.is_valid()

  Texts {
    styles,
    items: [""],
    property_places: List.filled(styles.properties.count(), 0),
    value_places: List.filled(styles.values.count(), 0),
  }
}

// Replaces `numbers` with three for each bid: its property's place, its value's, and its rule.
pub inline fn Texts.unpack(edit self, bids: [Bid], edit numbers: List<u32>) {
  proved require every bid in bids { @styles.knows(bid) }
  claim never panics except [room.exhausted]
  claim @spell(numbers, bids) and identical(@styles, old @styles)
  claim (old @items).is_prefix_of(@items)

  numbers.clear()
  for bid in bids {
    property = place_of(@styles.properties, bid.property, edit @property_places, edit @items)
    value = place_of(@styles.values, bid.value, edit @value_places, edit @items)
    numbers.extend([property, value, @styles.rule_with(bid.rank)])
  }
}

pub inline fn Texts.winner(self, property: Int, value: Int, rule: Int) -> Winner {
  Winner { property: @items[property], value: @items[value], rule }
}

inline fn place_of(
  strings: Strings,
  number: u32,
  edit places: [u32],
  edit items: List<Str>,
) -> u32 {
  from strings
  proved require strings.is_valid_text(), number < strings.count()
  proved require are_placed(strings, places, items), items.size > 0
  claim never panics except [room.exhausted]
  claim are_placed(strings, places, items) and (old items).is_prefix_of(items)
  claim has_at(items, result, strings.item(number))

  if places[number] == 0 {
    places[number] = room.to_u32(items.size)
    items.push(strings.text_at(number))
  }

  places[number]
}

// Whether these are the numbers that `unpack` gives for the bids.
pub spec fn Texts.spell(self, numbers: [u32], bids: [Bid]) -> Bool {
  numbers.size == 3 * bids.size
    and every i, bid in bids { spells(@items, numbers, i, bid, @styles) }
}

// Whether each winner has the text of a bid's property and value, and the rule that has its rank.
pub spec fn are_shown(winners: [Winner], bids: [Bid], styles: Styles) -> Bool {
  winners.size == bids.size and every i, bid in bids {
    winners[i].property == styles.properties.item(bid.property)
      and winners[i].value == styles.values.item(bid.value)
      and winners[i].rule == styles.rule_of(bid)
  }
}

spec fn spells(items: [Str], numbers: [u32], index: Int, bid: Bid, styles: Styles) -> Bool {
  0 <= index
    and 3 * index + 2 < numbers.size
    and has_at(items, numbers[3 * index], styles.properties.item(bid.property))
    and has_at(items, numbers[3 * index + 1], styles.values.item(bid.value))
    and numbers[3 * index + 2] == styles.rule_of(bid)
}

spec fn are_placed(strings: Strings, places: [u32], items: [Str]) -> Bool {
  places.size == strings.count()
    and every number, place in places { place == 0 or has_at(items, place, strings.item(number)) }
}

spec fn has_at(items: [Str], place: u32, text: [u8]) -> Bool {
  place < items.size and items[place] == text
}
