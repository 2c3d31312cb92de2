data Tick { is_whisked: Bool, is_separated: Bool }

type Delay = Int where 0 <= it <= 180

// The cook sees a whisk go in, and then sees the dressing blended until it separates. Whatever the
// clock did before, it should end up showing how long that lasted.
test "a blend that follows a whisk is timed, if it shows within three seconds" (
  earlier: List<Tick>,
  delay: Delay,
  time: u8,
) {
  var watch = Stopwatch.unset
  for tick in earlier { watch = watch.after_step(tick.is_whisked, tick.is_separated) }

  for step in 0..=delay + time { watch = watch.after_step(step == 0, step < delay) }
  expect watch == :running(time)
  expect watch.after_step(false, true) == :stopped(time)
}

test "a blend that comes a step too late leaves a final time, or a jar that's not timed" {
  before = each(Stopwatch.unset, Stopwatch.stopped(9))
  (delay, after) = each((180, Stopwatch.running(0)), (181, before))
  var watch = before
  for step in 0..=delay { watch = watch.after_step(step == 0, step < delay) }
  expect watch == after
}

// Each stretch is a step of whisking or of rest, and then up to four seconds in which nothing
// changes.
test "a clock that isn't running only changes within three seconds of a whisking" (
  stretches: List<(Tick, u8)>,
) {
  var watch = Stopwatch.unset, ticks = List<Tick>()
  for (first, steps) in stretches {
    for tick in [first] + List.filled(steps, Tick { ..first, is_whisked: false }) {
      before = replace(edit watch, watch.after_step(tick.is_whisked, tick.is_separated))
      ticks.push(tick)
      if before is :running(_) or watch.time() == before.time() { continue }
      expect watch == :running(0) and not tick.is_separated
      expect ticks[max(ticks.size - 181, 0)..].any(one => one.is_whisked)
    }
  }
}
