// What each entry of the tree sets, and which entry wins. Precedence is settled when the sheet is
// compiled, as a rank, and rules that set the same things share one property list.
//
//   properties, values   each distinct one, as strings. Properties are in byte order
//   list_starts          a column with each list's first setting, and then the number of settings
//   setting_properties,  a column each, with the two numbers of every setting
//   setting_values
//   entry_lists,         a column each, with every entry's list and rank. The higher rank wins
//   entry_ranks
//   ranked_rules         a column with the rule that has each rank

import cursor { Cursor }
import sorted/numbers
import ./column { Column }
import ./property_lists { PropertyLists }
import ./selector { Specificity }
import ./strings { Strings }

// A selector, or several with commas between them, and the pairs of property and value that go to
// the elements that match.
pub data Rule { selector: Text, properties: List<(Text, Text)> }

// One selector, and the index of the rule that it belongs to.
pub data Entry { specificity: Specificity, rule: Int }

fn Entry.loses_to(self, other: Entry) -> Bool {
  (@specificity, @rule) < (other.specificity, other.rule)
}

pub fn write(lists: PropertyLists, entries: [Entry], edit out: List<u8>) {
  // This is about all that the rest of a sheet needs, so little of the room goes unused.
  out.reserve_exact(lists.bytes.size + 9 * entries.size + 64)
  out.extend(lists.bytes)
  column.write_each(entries.size, i => lists.list_of_rule[entries[i].rule], edit out)
  ranking = ranking_of(entries)
  column.write(ranking.ranks, edit out)
  column.write(ranking.rules, edit out)
}

// The rank of each entry, and the rule that has each rank.
data Ranking { ranks: List<Int>, rules: List<Int> }

fn ranking_of(entries: [Entry]) -> Ranking {
  claim result.ranks.size == entries.size and result.rules.size == entries.size

  // The more specific entry has the higher rank, and of two that tie, the later rule's does.
  claim every i, a in entries {
    every j, b in entries {
      if should_win(a, b) { result.ranks[i] > result.ranks[j] }
    }
  }

  // A rank is never credited to another entry's rule.
  claim every i, entry in entries { result.rules.get(result.ranks[i]) == entry.rule }

  weakest_first = sorted_by_strength(entries)
  var ranks = List.filled(entries.size, 0)
  for rank, entry in weakest_first {
    invariant ranks.size == entries.size
      and every done in 0..rank { ranks[weakest_first[done]] == done }

    ranks[entry] = rank
  }

  Ranking { ranks, rules: weakest_first.map(entry => entries[entry].rule) }
}

// Returns the indexes of the entries, weakest first. Those that tie stay in order.
fn sorted_by_strength(entries: [Entry]) -> List<Int> {
  if entries.size > 1 << 24 or not entries.all(entry => entry.is_small()) {
    return entries.sorted_indexes((a, b) => a.loses_to(b))
  }

  // An ordinary entry fits in one number with its index, and those sort many times as fast.
  var keys = List.filled_by(entries.size, i => entries[i].strength() * (1 << 24) + i)
  numbers.sort_ints(edit keys)
  for edit key in keys { key %= 1 << 24 }
  keys
}

inline fn Entry.is_small(self) -> Bool {
  0 <= @specificity.classes < 128 and 0 <= @specificity.kinds < 256 and 0 <= @rule < 1 << 24
}

inline fn Entry.strength(self) -> Int {
  (@specificity.classes * 256 + @specificity.kinds) * (1 << 24) + @rule
}

spec fn should_win(a: Entry, b: Entry) -> Bool {
  if a.specificity.classes != b.specificity.classes {
    a.specificity.classes > b.specificity.classes
  } else if a.specificity.kinds != b.specificity.kinds {
    a.specificity.kinds > b.specificity.kinds
  } else {
    a.rule > b.rule
  }
}

pub type Styles {
  pub readonly properties: Strings,
  pub readonly values: Strings,
  list_starts: Column,
  setting_properties: Column,
  setting_values: Column,
  entry_lists: Column,
  entry_ranks: Column,
  ranked_rules: Column,
}

pub fn Styles.read(edit input: Cursor) -> Styles? {
  Styles {
    properties: try Strings.read(edit input),
    values: try Strings.read(edit input),
    list_starts: try Column.read(edit input),
    setting_properties: try Column.read(edit input),
    setting_values: try Column.read(edit input),
    entry_lists: try Column.read(edit input),
    entry_ranks: try Column.read(edit input),
    ranked_rules: try Column.read(edit input),
  }
}

// Whether every number in it refers to something that's there.
pub fn Styles.is_sound(self) -> Bool {
  list_count = Size.of(Int(@list_starts.size) - 1) else return false
  @properties.is_sound()
    and @values.is_sound()
    and @list_starts.is_partition(list_count, @setting_properties.size)
    and @setting_values.size == @setting_properties.size
    and @setting_properties.is_below(@properties.count())
    and @setting_values.is_below(@values.count())
    and @entry_ranks.size == @entry_lists.size
    and @entry_lists.is_below(list_count)
    and @entry_ranks.is_below(@ranked_rules.size)
}

pub fn Styles.entry_count(self) -> Size { @entry_lists.size }

pub inline fn Styles.rank(self, entry: Int) -> u32 { @entry_ranks.at(entry) }

pub inline fn Styles.rule_with(self, rank: u32) -> u32 { @ranked_rules.at(rank) }

// Calls visit with the number of each property that an entry sets, and that of its value.
pub inline fn Styles.each_setting(self, entry: Int, visit: fn(u32, u32)) {
  (first, end) = @list_starts.range(@entry_lists.at(entry))
  for setting in first..end {
    visit(@setting_properties.at(setting), @setting_values.at(setting))
  }
}
