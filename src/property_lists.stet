// Packs what the rules set, with one list for all the rules that set the same things. This is the
// first part of the styles, whose format is in styles.stet.

import ./column
import ./strings
import ./styles { Rule }
import ./vocabulary { Vocabulary }

pub data PropertyLists { bytes: List<u8>, list_of_rule: List<u32> }

// A setting is a property's number and then a value's, in 4 bytes each.
const setting_size = 8

// Most rules have no more settings than this.
const few = 8

data Setting { property: u32, value: u32 }

// The settings of some rules, as they were written, with everything numbered as it's first seen.
data Numbered { properties: Vocabulary, values: Vocabulary, settings: List<Setting> }

pub fn pack(rules: [Rule]) -> PropertyLists {
  numbered = number_settings(rules)
  var bytes = List<u8>()
  property_numbers = write_sorted(numbered.properties, edit bytes)
  strings.write(numbered.values, edit bytes)

  var lists = Vocabulary.new(), next = 0, list = List<u8>()
  lists.reserve(rules.size, setting_size * numbered.settings.size)
  list_of_rule = rules.map(rule => {
    settings = numbered.settings[next..next + rule.properties.size]
    next += settings.size
    list.grow_to(setting_size * settings.size, 0)
    count = write_list(settings, property_numbers, edit list)
    lists.number_of(list[..setting_size * count])
  })

  settings = lists.bytes
  column.write_each(lists.starts.size, i => lists.starts[i] / setting_size, edit bytes)
  column.write_each(
    settings.size / setting_size,
    i => settings.load_le32(setting_size * i),
    edit bytes,
  )
  column.write_each(
    settings.size / setting_size,
    i => settings.load_le32(setting_size * i + 4),
    edit bytes,
  )
  PropertyLists { bytes, list_of_rule }
}

// Writes a rule's settings in the order of their properties, and returns how many there are. If it
// sets a property twice, the later value replaces the earlier.
inline fn write_list(settings: [Setting], property_numbers: [u32], edit out: [u8]) -> Int {
  if settings.size <= few {
    // A setting's place is the number of properties below its own, which takes no branches to
    // count.
    var properties = [u32.max_value(); few], used_places = u32(0)
    for i, setting in settings { properties[i] = property_numbers[setting.property] }
    for i, setting in settings {
      var place = 0
      for k in 0..few { place += Int(properties[k] < properties[i]) }
      put_setting(edit out, place, properties[i], setting.value)
      used_places |= u32(1) << place
    }

    // A property that's set twice leaves a gap after its place.
    if used_places.count_ones() == settings.size { return settings.size }
    var count = 0
    for place in 0..settings.size {
      out.store_le64(setting_size * count, out.load_le64(setting_size * place))
      count += Int((used_places >> place) & 1)
    }

    return count
  }

  var sorted = settings.reversed()
  sorted.sort_by(setting => property_numbers[setting.property])
  sorted.dedup_by(setting => setting.property)
  for i, setting in sorted {
    put_setting(edit out, i, property_numbers[setting.property], setting.value)
  }

  sorted.size
}

inline fn put_setting(edit out: [u8], place: Int, property: u32, value: u32) {
  out.store_le64(setting_size * place, u64(property) | (u64(value) << 32))
}

fn number_settings(rules: [Rule]) -> Numbered {
  var properties = Vocabulary.new(), values = Vocabulary.new(), settings = List<Setting>()
  settings.reserve_exact(rules.sum(rule => rule.properties.size))
  for i, rule in rules {
    prefetch_after(rules, i)
    for (property, value) in rule.properties {
      settings.push(Setting {
        property: properties.number_of(property),
        value: values.number_of(value),
      })
    }
  }

  Numbered { properties, values, settings }
}

// Every list and every text is a block of its own, anywhere in memory. A list has to arrive before
// its texts can be asked for.
inline fn prefetch_after(rules: [Rule], index: Int) {
  if rules.get(index + 8) is some(later) {
    for i in 0..later.properties.size { later.properties.prefetch(i) }
  }

  if rules.get(index + 4) is some(sooner) {
    for (property, value) in sooner.properties {
      property.bytes.prefetch(0)
      value.bytes.prefetch(0)
    }
  }
}

// Writes the words in byte order, and returns the place that each has in that order.
fn write_sorted(words: Vocabulary, edit out: List<u8>) -> List<u32> {
  var sorted = Vocabulary.new(), places = List.filled(words.count(), u32(0))
  for number in List.filled_by(words.count(), i => i).sorted_by(i => words.at(i)) {
    places[number] = sorted.number_of(words.at(number))
  }

  strings.write(sorted, edit out)
  places
}
