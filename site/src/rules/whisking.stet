// Which times can be compared. A time is Standard if the dressing's last whisking was the routine,
// begun on the whole recipe and run to its end with nothing added or taken out and nobody taking
// hold. A whisk that enters the dressing after that makes it Custom, however slowly it moves.

pub table Kind | label: Str {
  standard     | "Standard"
  custom       | "Custom"
}

// `last` is the kind of time that would follow the whisking so far. `is_on_course` holds during a
// routine that began on the whole recipe and is still untouched.
pub data Whisking { last: Kind = :custom, is_on_course: Bool = false }

pub fn Whisking.after_call(self, has_whole_recipe: Bool) -> Whisking {
  // A call earns nothing and spoils nothing, since its whisk has yet to reach the dressing.
  claim result.last == @last
  claim result.is_on_course == has_whole_recipe

  Whisking { ..self, is_on_course: has_whole_recipe }
}

// `is_dipped` means that the whisk is in the dressing, and `is_done` that it's clear of it and has
// no strokes left to make.
pub fn Whisking.after_step(self, is_held: Bool, is_dipped: Bool, is_done: Bool) -> Whisking {
  spec has_ended_well = @is_on_course and not is_held and is_done

  // Only the end of an untouched routine makes it Standard, and that always does.
  claim if has_ended_well { result.last == :standard }
  claim if not has_ended_well {
    result.last == if is_dipped { :custom } else { @last }
  }

  // Once a routine is off course, only a new call puts it back.
  claim result.is_on_course == (@is_on_course and not is_held and not is_done)

  is_untouched = @is_on_course and not is_held
  if is_untouched and is_done { return Whisking { last: :standard } }
  Whisking { last: if is_dipped { :custom } else { @last }, is_on_course: is_untouched }
}
