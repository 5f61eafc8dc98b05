// Puts the next record at this offset, without the time that adding real ones would take.
pub fn pad_to(edit records: Records, size: Size) { records.bytes.grow_to(size, 0) }
