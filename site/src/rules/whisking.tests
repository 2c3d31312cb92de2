// A whisk is at work in the dressing, is in the air or still, or has finished and left.
type Motion = beating | idle | done
type Event = call(has_whole_recipe: Bool) | step(is_held: Bool, motion: Motion)

// Looks back for a whole, untouched routine that no whisking has followed.
fn slow_kind(events: [Event]) -> Kind {
  for start in 0..events.size {
    for end in start + 1..events.size {
      if events[start] == :call(true)
          and events[start + 1..end].all(event => event is :step(false, :beating | :idle))
          and events[end] == :step(false, :done)
          and not events[end + 1..].any(event => event is :step(_, :beating)) {
        return :standard
      }
    }
  }

  :custom
}

test "the kind agrees with a slow search of all that has happened" (events: List<Event>) {
  var whisking = Whisking {}
  for k, event in events {
    whisking = match event {
      :call(has_whole_recipe) => whisking.after_call(has_whole_recipe)
      :step(is_held, motion) => whisking.after_step(is_held, motion == :beating, motion == :done)
    }

    expect whisking.last == slow_kind(events[..k + 1])
  }
}
