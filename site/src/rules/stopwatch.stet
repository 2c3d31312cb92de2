// Times a dressing, in steps, from the end of its whisking until it has separated.
import ./pace { steps_per_second }

// The current goes on tearing the oil after a whisk has left, so it's given this many steps.
pub const grace = 3 * steps_per_second

// The steps since a dressing was last whisked.
pub type Rest = Int where 0 <= it < grace

// A dressing that's just been whisked but is still separated is `stirred`: it keeps any final time,
// and its clock starts if it blends before the grace is over.
pub type Stopwatch = unset | stirred(time: Size?, rested: Rest) | running(Size) | stopped(Size)

pub fn Stopwatch.final_time(self) -> Size? {
  match self {
    :unset | :running(_) => none
    :stirred(time, _) => time
    :stopped(time) => time
  }
}

// What the clock shows.
pub fn Stopwatch.time(self) -> Size? {
  if self is :running(time) { time } else { @final_time() }
}

pub fn Stopwatch.after_step(self, is_whisked: Bool, is_separated: Bool) -> Stopwatch {
  // Only a separated dressing gives it a new final time, which is the time that it had reached.
  claim if result.final_time() is some(time) and @final_time() != time {
    is_separated and self == :running(time) and result == :stopped(time)
  }

  // A dressing gets no credit for time that it's separated, or being whisked.
  claim if result is :running(time) {
    not is_separated and (time == 0) == (is_whisked or self is :stirred(_, _))
  }

  claim if self is :running(time) and not is_whisked {
    if is_separated {
      result == :stopped(time)
    } else {
      result is :running(next) and next == time + 1
    }
  }

  // Only whisking starts it, so a rest never changes a final time or makes one up.
  claim if self is :unset | :stopped(_) and not is_whisked { result == self }
  claim if (is_whisked or self is :stirred(_, _)) and not is_separated { result == :running(0) }

  // A stir that's too light to blend the dressing doesn't wipe its time, or give it one.
  claim if is_whisked and is_separated { result == :stirred(@final_time(), 0) }

  // It waits for a blend for three seconds after the last whisking, and no longer.
  claim if self is :stirred(time, rested) and not is_whisked and is_separated {
    result.final_time() == time
      and if rested + 1 < 3 * 60 {
        result is :stirred(_, next) and next == rested + 1
      } else {
        result is :unset | :stopped(_)
      }
  }

  if is_whisked {
    return if is_separated { :stirred(@final_time(), 0) } else { :running(0) }
  }

  match self {
    :unset | :stopped(_) => self
    :stirred(_, _) if not is_separated => :running(0)
    :stirred(time, rested) if rested + 1 < grace => :stirred(time, rested + 1)
    :stirred(some(time), _) => :stopped(time)
    :stirred(none, _) => :unset
    :running(steps) => if is_separated { :stopped(steps) } else { :running(steps + 1) }
  }
}

expect Stopwatch.stopped(9).after_step(true, false) == :running(0)
expect Stopwatch.stopped(9).after_step(true, true) == :stirred(9, 0)
expect Stopwatch.unset.after_step(false, false) == :unset
