// Times a dressing, in steps, from the end of its whisking until it has separated.

pub type Stopwatch = unset | running(Size) | stopped(Size)

pub fn Stopwatch.after_step(self, is_whisked: Bool, is_separated: Bool) -> Stopwatch {
  // Only a verdict of "separated" stops it, and it then shows the time that it had reached.
  claim if result is :stopped(time) and result != self { is_separated and self == :running(time) }

  // A dressing gets no credit for time that it's separated, or being whisked.
  claim if result is :running(time) { not is_separated and (time == 0) == is_whisked }
  claim if self is :running(time) and not is_whisked {
    if is_separated {
      result == :stopped(time)
    } else {
      result is :running(next) and next == time + 1
    }
  }

  // Only whisking starts it, so a rest never changes a final time or makes one up.
  claim if self is not :running(_) and not is_whisked { result == self }
  claim if is_whisked and not is_separated { result == :running(0) }

  // A stir that's too light to blend the dressing doesn't wipe its time, or give it one.
  claim if is_whisked and is_separated {
    result == if self is :stopped(_) { self } else { :unset }
  }

  if is_whisked and not is_separated { return :running(0) }
  :running(steps) = self else return self
  if is_whisked { :unset } else if is_separated { :stopped(steps) } else { :running(steps + 1) }
}

expect Stopwatch.stopped(9).after_step(true, false) == :running(0)
expect Stopwatch.stopped(9).after_step(true, true) == :stopped(9)
expect Stopwatch.unset.after_step(false, false) == :unset
