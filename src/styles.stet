// What each entry of the tree sets, and which entry wins. Precedence is settled when the sheet is
// compiled, as a rank, and rules that set the same things share one property list.
//
//   properties, values   each distinct one, as strings. Properties are in byte order
//   list_starts          a column with each list's first setting, and then the number of settings
//   setting_properties,  a column each, with the two numbers of every setting
//   setting_values
//   entry_lists,         a column each, with every entry's list and rank. The higher rank wins
//   entry_ranks
//   ranked_rules         a column with the rule that has each rank

import cursor { Cursor }
import sorted/numbers
import ./column { Column }
import ./column_writer
import ./property_lists { PropertyLists }
import ./selector { Specificity }
import ./strings { Strings }

// A selector, or several with commas between them, and the pairs of property and value that go to
// the elements that match.
pub data Rule { selector: Text, properties: List<(Text, Text)> }

// One selector, and the index of the rule that it belongs to.
pub data Entry { specificity: Specificity, rule: Int }

fn Entry.loses_to(self, other: Entry) -> Bool {
  (@specificity, @rule) < (other.specificity, other.rule)
}

pub fn write(lists: PropertyLists, entries: [Entry], edit out: List<u8>) {
  // This is about all that the rest of a sheet needs, so little of the room goes unused.
  out.reserve_exact(lists.bytes.size + 9 * entries.size + 64)
  out.extend(lists.bytes)
  column_writer.write_u32s(entries.map(entry => lists.list_of_rule[entry.rule]), edit out)
  ranking = ranking_of(entries)
  column_writer.write(ranking.ranks, edit out)
  column_writer.write(ranking.rules, edit out)
}

// The rank of each entry, and the rule that has each rank.
data Ranking { ranks: List<Int>, rules: List<Int> }

fn ranking_of(entries: [Entry]) -> Ranking {
  claim result.ranks.size == entries.size and result.rules.size == entries.size

  // The more specific entry has the higher rank, and of two that tie, the later rule's does.
  claim every i, a in entries {
    every j, b in entries {
      if should_win(a, b) { result.ranks[i] > result.ranks[j] }
    }
  }

  // A rank is never credited to another entry's rule.
  claim every i, entry in entries { result.rules.get(result.ranks[i]) == entry.rule }

  order = weakest_first(entries)
  var ranks = List.filled(entries.size, 0)
  for rank, entry in order {
    invariant ranks.size == entries.size and every done in 0..rank { ranks[order[done]] == done }

    ranks[entry] = rank
  }

  Ranking { ranks, rules: order.map(entry => entries[entry].rule) }
}

// An entry's rule and its index each have this many values in a key.
const key_base = 1 << 24

// Returns the indexes of the entries, weakest first. Those that tie stay in order.
fn weakest_first(entries: [Entry]) -> List<Int> {
  claim is_weakest_first(result, entries)

  if entries.size <= key_base and entries.all(entry => entry.fits_key()) {
    sorted_by_keys(entries)
  } else {
    entries.sorted_indexes((a, b) => a.loses_to(b))
  }
}

// An ordinary entry fits in one number with its index, and those sort many times as fast.
fn sorted_by_keys(entries: [Entry]) -> List<Int> {
  require entries.size <= key_base, entries.all(entry => entry.fits_key())
  claim is_weakest_first(result, entries)

  var keys = List.filled_by(entries.size, i => entries[i].strength() * key_base + i)
  spec unsorted = keys
  prove every i, key in unsorted { key % key_base == i and is_key(key, entries) }
  prove unsorted.all_distinct(key => key % key_base)
  numbers.sort_ints(edit keys)
  proof permutation_all(keys, unsorted, key => is_key(key, entries))
  proof permutation_distinct(keys, unsorted, key => key % key_base)
  prove every i in 0..keys.size {
    every j in 0..i { keys[j] <= keys[i] }
  }

  prove every i in 0..keys.size { keys.has(unsorted[i]) }
  keys.map(key => key % key_base)
}

inline fn Entry.fits_key(self) -> Bool {
  Specificity { ids, classes, kinds } = @specificity
  0 <= ids < 8 and 0 <= classes < 64 and 0 <= kinds < 64 and 0 <= @rule < key_base
}

inline fn Entry.strength(self) -> Int {
  ((@specificity.ids * 64 + @specificity.classes) * 64 + @specificity.kinds) * key_base + @rule
}

spec fn is_key(key: Int, entries: [Entry]) -> Bool {
  index = key % key_base
  0 <= index < entries.size
    and entries[index].fits_key()
    and key == entries[index].strength() * key_base + index
}

// The order has each entry's index once, and no entry comes before one that it should beat.
spec fn is_weakest_first(order: [Int], entries: [Entry]) -> Bool {
  order.size == entries.size
    and order.all(index => 0 <= index < entries.size)
    and order.all_distinct(index => index)
    and (every index in 0..entries.size { order.has(index) })
    and (every i in 0..order.size {
      every j in 0..i { not should_win(entries[order[j]], entries[order[i]]) }
    })
}

spec fn should_win(a: Entry, b: Entry) -> Bool {
  if a.specificity.ids != b.specificity.ids {
    a.specificity.ids > b.specificity.ids
  } else if a.specificity.classes != b.specificity.classes {
    a.specificity.classes > b.specificity.classes
  } else if a.specificity.kinds != b.specificity.kinds {
    a.specificity.kinds > b.specificity.kinds
  } else {
    a.rule > b.rule
  }
}

pub type Styles {
  pub readonly properties: Strings,
  pub readonly values: Strings,
  list_starts: Column,
  setting_properties: Column,
  setting_values: Column,
  entry_lists: Column,
  entry_ranks: Column,
  ranked_rules: Column,
}

pub fn Styles.read(edit input: Cursor) -> Styles? {
  Styles {
    properties: try Strings.read(edit input),
    values: try Strings.read(edit input),
    list_starts: try Column.read(edit input),
    setting_properties: try Column.read(edit input),
    setting_values: try Column.read(edit input),
    entry_lists: try Column.read(edit input),
    entry_ranks: try Column.read(edit input),
    ranked_rules: try Column.read(edit input),
  }
}

// Whether every number in it refers to something that's there.
pub spec fn Styles.is_valid(self) -> Bool {
  @list_starts.size > 0
    and @properties.is_valid_text()
    and @values.is_valid_text()
    and @list_starts.divides(@list_starts.size - 1, @setting_properties.size)
    and @setting_values.size == @setting_properties.size
    and @setting_properties.stays_below(@properties.count())
    and @setting_values.stays_below(@values.count())
    and @entry_ranks.size == @entry_lists.size
    and @entry_lists.stays_below(@list_starts.size - 1)
    and @entry_ranks.stays_below(@ranked_rules.size)
}

pub fn Styles.is_sound(self) -> Bool {
  claim result == @is_valid()

  list_count = Size.of(Int(@list_starts.size) - 1) else return false
  @properties.is_sound_text()
    and @values.is_sound_text()
    and @list_starts.is_partition(list_count, @setting_properties.size)
    and @setting_values.size == @setting_properties.size
    and @setting_properties.is_below(@properties.count())
    and @setting_values.is_below(@values.count())
    and @entry_ranks.size == @entry_lists.size
    and @entry_lists.is_below(list_count)
    and @entry_ranks.is_below(@ranked_rules.size)
}

pub fn Styles.entry_count(self) -> Size { @entry_lists.size }

// An entry's offer of a value for a property, with the rank that it competes at.
pub data Bid { property: u32, value: u32, rank: u32 }

pub inline fn Styles.rank(self, entry: Int) -> u32 { @entry_ranks.at(entry) }

pub inline fn Styles.rule_with(self, rank: u32) -> u32 { @ranked_rules.at(rank) }

// Returns an entry's first setting, and the one after its last.
pub inline fn Styles.settings(self, entry: Int) -> (Int, Int) {
  @list_starts.range(@entry_lists.at(entry))
}

pub inline fn Styles.bid(self, setting: Int, rank: u32) -> Bid {
  Bid { property: @setting_properties.at(setting), value: @setting_values.at(setting), rank }
}

pub spec fn Styles.makes(self, entry: Int, bid: Bid) -> Bool {
  opaque

  claim if result and @is_valid() and 0 <= entry < @entry_count() { @knows(bid) }

  list = @entry_lists.item(entry)
  bid.rank == @entry_ranks.item(entry)
    and @sets_between(@list_starts.item(list), @list_starts.item(list + 1), bid)
}

pub spec fn Styles.sets_between(self, first: Int, end: Int, bid: Bid) -> Bool {
  any setting in first..end {
    @setting_properties.item(setting) == bid.property and @setting_values.item(setting) == bid.value
  }
}

pub spec fn Styles.rule_of(self, bid: Bid) -> u32 { @ranked_rules.item(bid.rank) }

// Whether each of a bid's numbers refers to something.
pub spec fn Styles.knows(self, bid: Bid) -> Bool {
  bid.property < @properties.count()
    and bid.value < @values.count()
    and bid.rank < @ranked_rules.size
}
