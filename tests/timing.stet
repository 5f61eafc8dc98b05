// Compares the times of two runs, for the scripts in test/.

pub data SlowedDown { what: Text, without: Duration, beside: Duration }

// Fails if a run beside something takes more than `most_times` as long as one without it. Each
// function does a run and returns its time.
pub fn compare(
  what: Str,
  rounds: Size,
  most_times: Int,
  time_without: fn() -> Duration,
  time_beside: fn() -> Duration,
) fails SlowedDown {
  // The runs alternate and the best of each is kept, so a busy machine favors neither.
  var without = 1h, beside = 1h
  for _ in 0..rounds {
    without = min(without, time_without())
    beside = min(beside, time_beside())
  }

  if beside > without * most_times { fail SlowedDown { what, without, beside } }
  Console.print("ok: {beside} beside {what}, and {without} without")
}
