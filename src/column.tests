import ./column_writer { TooLarge, write }

fn packed(numbers: [Int]) -> List<u8> {
  var bytes = List<u8>()
  write(numbers, edit bytes)
  bytes
}

fn unpacked(bytes: [u8]) -> List<Int>? {
  var input = cursor.new(bytes)
  column = try Column.read(edit input)
  List.filled_by(column.size, i => Int(column.at(i)))
}

test "the format, worked by hand" {
  expect packed([]) == [0, 0, 0, 0, 1, 0, 0, 0]
  expect packed([7, 0x102]) == [2, 0, 0, 0, 2, 7, 0, 2, 1, 0, 0, 0]
}

test "what's written is read back" (drawn: List<u32>) {
  numbers = drawn.map(number => Int(number))
  expect unpacked(packed(numbers)) == numbers
}

test "the largest number of each width keeps to that width, and the next doesn't" {
  width = each(1..=3)
  largest = (1 << (8 * width)) - 1
  expect packed([largest])[4] == width and packed([largest + 1])[4] == width + 1
  expect unpacked(packed([largest, 0, largest])) == [largest, 0, largest]
  expect unpacked(packed([largest + 1, 1])) == [largest + 1, 1]
}

test "a number that needs more than 32 bits is refused" {
  expect unpacked(packed([(1 << 32) - 1])) == [(1 << 32) - 1]
  expect packed([1 << 32]) fails TooLarge {}
}

test "a column that's cut short, or has an impossible width, is refused" {
  bytes = packed([1, 2, 300])
  for size in 0..bytes.size { expect unpacked(bytes[..size]) is none }
  expect unpacked([0, 0, 0, 0, each(0, 5), 0, 0, 0]) is none
}
