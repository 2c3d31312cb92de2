// Times a dressing, in steps, from the end of its whisking until it has separated.

// The current goes on tearing the oil after a whisk has left. So a dressing that's been whisked but
// is still separated is `stirred`: it keeps any final time, and its clock starts if it blends.
pub type Stopwatch = unset | stirred(Size?) | running(Size) | stopped(Size)

pub fn Stopwatch.final_time(self) -> Size? {
  match self {
    :unset | :running(_) => none
    :stirred(time) => time
    :stopped(time) => time
  }
}

// What the clock shows.
pub fn Stopwatch.time(self) -> Size? {
  if self is :running(time) { time } else { @final_time() }
}

pub fn Stopwatch.after_step(self, is_whisked: Bool, is_separated: Bool) -> Stopwatch {
  // Only a verdict of "separated" stops it, and it then shows the time that it had reached.
  claim if result is :stopped(time) and result != self { is_separated and self == :running(time) }

  // A dressing gets no credit for time that it's separated, or being whisked.
  claim if result is :running(time) {
    not is_separated and (time == 0) == (is_whisked or self is :stirred(_))
  }

  claim if self is :running(time) and not is_whisked {
    if is_separated {
      result == :stopped(time)
    } else {
      result is :running(next) and next == time + 1
    }
  }

  // Only whisking starts it, so a rest never changes a final time or makes one up.
  claim if self is :unset | :stopped(_) and not is_whisked { result == self }
  claim if self is :stirred(_) {
    result == if is_separated { self } else { :running(0) }
  }

  claim if is_whisked and not is_separated { result == :running(0) }

  // A stir that's too light to blend the dressing doesn't wipe its time, or give it one.
  claim if is_whisked and is_separated {
    result == match self {
      :unset | :running(_) => Stopwatch.stirred(none)
      :stirred(_) => self
      :stopped(time) => Stopwatch.stirred(time)
    }
  }

  if is_whisked or self is :stirred(_) {
    return if is_separated { :stirred(@final_time()) } else { :running(0) }
  }

  :running(steps) = self else return self
  if is_separated { :stopped(steps) } else { :running(steps + 1) }
}

expect Stopwatch.stopped(9).after_step(true, false) == :running(0)
expect Stopwatch.stopped(9).after_step(true, true) == :stirred(9)
expect Stopwatch.unset.after_step(false, false) == :unset
