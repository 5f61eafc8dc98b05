// Divides the rules among threads.
//
// A thread keeps the memory that it has freed, and a batch may run on any of them. So the large
// lists that a batch fills are made beforehand, by the thread that's compiling.

// Each batch numbers its own words, and merging those takes time. Selectors and properties are read
// at once, so this many batches of each keep four cores busy.
const most_batches = 2

// Fewer rules than this aren't worth a thread.
const smallest_batch = 500

// The indexes of some rules.
pub data Batch { start: Size, end: Size } where start <= end

// There's always at least one.
pub fn of(rule_count: Size) -> List<Batch> {
  claim result.size > 0 and result.all(batch => batch.end <= rule_count)

  // Each rule is in just one batch, and they stay in order.
  claim result[0].start == 0 and result[result.size - 1].end == rule_count
  claim every i in 1..result.size { result[i].start == result[i - 1].end }

  count = (rule_count / smallest_batch).clamp(1, most_batches)
  List.filled_by(count, i => Batch {
    start: rule_count * i / count,
    end: rule_count * (i + 1) / count,
  })
}

// How many rules the batch's lists need room for. The others are merged into the first one's.
pub fn Batch.room(self, rule_count: Size) -> Size {
  if @start == 0 { rule_count } else { @end - @start }
}
