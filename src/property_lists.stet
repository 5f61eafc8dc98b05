// Packs what the rules set, with one list for all the rules that set the same things. This is the
// first part of the styles, whose format is in styles.stet.

import ./batches { Batch }
import ./column_writer
import ./strings
import ./styles { Rule }
import ./vocabulary { Vocabulary }

pub data PropertyLists { bytes: List<u8>, list_of_rule: List<u32> }

// A setting is a property's number and then a value's, in 4 bytes each.
const setting_size = 8

// Most rules have no more settings than this, and those are put in order without a sort.
const short_list_size = 8

data Setting { property: u32, value: u32 }

// The settings of a batch of rules, as they were written, with everything numbered as it's first
// seen.
data Numbered { batch: Batch, properties: Vocabulary, values: Vocabulary, settings: List<Setting> }

// The memory for packing some rules.
pub type Packer { parts: List<Numbered>, lists: Vocabulary, packed: PropertyLists }

pub fn Packer.new(rules: [Rule]) -> Packer {
  setting_count = rules.sum(rule => rule.properties.size)
  parts = batches.of(rules.size).map(batch => {
    var settings = List<Setting>()
    room = rules[batch.start..][..batch.room(rules.size)]
    settings.reserve_exact(room.sum(rule => rule.properties.size))
    Numbered { batch, properties: Vocabulary.new(), values: Vocabulary.new(), settings }
  })

  var packer = Packer {
    parts,
    lists: Vocabulary.new(),
    packed: PropertyLists { bytes: [], list_of_rule: [] },
  }

  packer.lists.reserve(rules.size, setting_size * setting_count)
  packer.packed.bytes.reserve_exact(setting_size * setting_count)
  packer.packed.list_of_rule.reserve_exact(rules.size)
  packer
}

// These have to be the rules that it was made for.
pub fn Packer.pack(edit self, rules: [Rule]) {
  @parts.parallel_each((_, edit part) => part.read(rules))
  var numbered = @parts.remove(0)
  for part in @parts.take() { numbered.append(part) }

  edit out = @packed.bytes
  property_numbers = write_sorted(numbered.properties, edit out)
  strings.write(numbered.values, edit out)

  var next = 0, list = List<u8>()
  for rule in rules {
    settings = numbered.settings[next..next + rule.properties.size]
    next += settings.size
    list.grow_to(setting_size * settings.size, 0)
    count = write_list(settings, property_numbers, edit list)
    @packed.list_of_rule.push(@lists.number_of(list[..setting_size * count]))
  }

  column_writer.write(@lists.starts.map(start => start / setting_size), edit out)
  column_writer.write_pairs(@lists.bytes, edit out)
}

pub fn Packer.finish(take self) -> PropertyLists { take @packed }

// Writes a rule's settings in the order of their properties, and returns how many there are. If it
// sets a property twice, the later value replaces the earlier.
inline fn write_list(settings: [Setting], property_numbers: [u32], edit out: [u8]) -> Int {
  if settings.size <= short_list_size {
    // A setting's place is the number of properties below its own, which takes no branches to
    // count.
    var properties = [u32.max_value(); short_list_size], used_places = u32(0)
    for i, setting in settings { properties[i] = property_numbers[setting.property] }
    for i, setting in settings {
      var place = 0
      for k in 0..short_list_size { place += Int(properties[k] < properties[i]) }
      put_setting(edit out, place, properties[i], setting.value)
      used_places |= u32(1) << place
    }

    // A property that's set twice leaves a gap after its place.
    if used_places.count_ones() == settings.size { return settings.size }
    var count = 0
    for place in 0..settings.size {
      out.store_le64(setting_size * count, out.load_le64(setting_size * place))
      count += Int((used_places >> place) & 1)
    }

    return count
  }

  var sorted = settings.reversed()
  sorted.sort_by(setting => property_numbers[setting.property])
  sorted.dedup_by(setting => setting.property)
  for i, setting in sorted {
    put_setting(edit out, i, property_numbers[setting.property], setting.value)
  }

  sorted.size
}

inline fn put_setting(edit out: [u8], place: Int, property: u32, value: u32) {
  out.store_le64(setting_size * place, u64(property) | (u64(value) << 32))
}

fn Numbered.read(edit self, rules: [Rule]) {
  for index in @batch.start..@batch.end {
    prefetch_after(rules, index)
    for (property, value) in rules[index].properties {
      @settings.push(Setting {
        property: @properties.number_of(property),
        value: @values.number_of(value),
      })
    }
  }
}

fn Numbered.append(edit self, later: Numbered) {
  properties = @properties.merge(later.properties)
  values = @values.merge(later.values)
  for setting in later.settings {
    @settings.push(Setting { property: properties[setting.property], value: values[setting.value] })
  }
}

// Every list and every text is a block of its own, anywhere in memory. A list has to arrive before
// its texts can be asked for.
inline fn prefetch_after(rules: [Rule], index: Int) {
  if rules.get(index + 8) is some(later) {
    for i in 0..later.properties.size { later.properties.prefetch(i) }
  }

  if rules.get(index + 4) is some(sooner) {
    for (property, value) in sooner.properties {
      property.bytes.prefetch(0)
      value.bytes.prefetch(0)
    }
  }
}

// Writes the words in byte order, and returns the place that each has in that order.
fn write_sorted(words: Vocabulary, edit out: List<u8>) -> List<u32> {
  var sorted = Vocabulary.new(), places = List.filled(words.count(), u32(0))
  for number in List.filled_by(words.count(), i => i).sorted_by(i => words.at(i)) {
    places[number] = sorted.number_of(words.at(number))
  }

  strings.write(sorted, edit out)
  places
}
