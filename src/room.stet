// The one way that a resolver can panic: a number outgrows the bits that it has for it. That takes
// a list of billions of items, or a count of 2^63.

pub fn exhausted() -> never { panic("the resolver has run out of numbers") }

pub inline fn to_u32(number: Size) -> u32 { u32.of(number) else exhausted() }

pub inline fn add(count: Int, more: Int) -> Int { count.checked_add(more) else exhausted() }
