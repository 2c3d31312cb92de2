data Tick { is_whisked: Bool, is_separated: Bool }

// The cook sees a whisk go in, and then sees the dressing blended until it separates. Whatever the
// clock did before, it should end up showing how long that lasted.
test "a blend that follows a whisk is timed, however long it takes to show" (
  earlier: List<Tick>,
  delay: u8,
  time: u8,
) {
  var watch = Stopwatch.unset
  for tick in earlier { watch = watch.after_step(tick.is_whisked, tick.is_separated) }

  blended_at = Int(delay)
  for step in 0..=blended_at + time { watch = watch.after_step(step == 0, step < blended_at) }
  expect watch == :running(time)
  expect watch.after_step(false, true) == :stopped(time)
}
