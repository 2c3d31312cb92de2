data Tick { is_whisked: Bool, is_separated: Bool }

// The cook sees a whisk go in, and then sees the dressing blended until it separates. Whatever the
// clock did before, it should end up showing how long that lasted.
test "a blend that follows a whisk is timed, however long it takes to show" (
  earlier: List<Tick>,
  delay: u8,
  time: u8,
) {
  var watch = Stopwatch.unset
  for tick in earlier { watch = watch.after_step(tick.is_whisked, tick.is_separated) }

  blended_at = Int(delay)
  for step in 0..=blended_at + time { watch = watch.after_step(step == 0, step < blended_at) }
  expect watch == :running(time)
  expect watch.after_step(false, true) == :stopped(time)
}

// Each stretch is a step of whisking or of rest, and then up to four seconds in which nothing
// changes.
test "a clock that isn't running only changes within three seconds of a whisking" (
  stretches: List<(Tick, u8)>,
) {
  var watch = Stopwatch.unset, ticks = List<Tick>()
  for (first, steps) in stretches {
    for tick in [first] + List.filled(steps, Tick { ..first, is_whisked: false }) {
      before = replace(edit watch, watch.after_step(tick.is_whisked, tick.is_separated))
      ticks.push(tick)
      if before is :running(_) or watch.time() == before.time() { continue }
      expect watch == :running(0) and not tick.is_separated
      expect ticks[max(ticks.size - 181, 0)..].any(one => one.is_whisked)
    }
  }
}
