fn reading(time: Millis) -> Reading { Reading { epoch: 7, time } }

fn clock_at(time: Duration) -> OwnClock {
  var clock = OwnClock(7, MonotonicTime.distant_past())
  clock.advance(clock.started + time)
  clock
}

test "a clock counts milliseconds, and never goes back" {
  var clock = clock_at(2500900us)
  clock.advance(clock.started + 1s)
  expect clock.reading_for(1) == reading(2500)
}

test "a stamp counts only if it's from this epoch" {
  var clock = clock_at(5s)
  foreign = Reading { epoch: 6, time: each(4000, 6000) }
  for stamp in [foreign, reading(4000), reading(5000)] {
    clock.start_epoch_if_ahead(1, stamp)
    expect clock.accepts(1, stamp) == (stamp != foreign)
  }
}

test "a stamp from the future starts a new epoch, which sets only its sender back" {
  var clock = clock_at(5s)
  ahead = Estimate { reading: reading(5001), arrived: 0 }
  clock.start_epoch_if_ahead(1, ahead.stamp(0))
  expect not clock.accepts(1, ahead.stamp(0))
  mended = better_estimate(ahead, Estimate { reading: clock.reading_for(1), arrived: 0 })
  expect clock.accepts(1, mended.stamp(0)) and mended.stamp(0).time == 5000
  expect clock.accepts(2, reading(5000))
}

test "a stamp loses a millisecond each second, and one for rounding" {
  expect Estimate { reading: reading(500), arrived: 30 }.stamp(10_031) == reading(10_490)
}

test "a reading that was held up doesn't replace a better one" {
  known = Estimate { reading: reading(500), arrived: 0 }
  prompt = Estimate { reading: reading(2500), arrived: 2000 }
  expect better_estimate(none, known) == known and better_estimate(known, prompt) == prompt
  expect better_estimate(known, Estimate { reading: reading(1500), arrived: 2000 }) == known
}
