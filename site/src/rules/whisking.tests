// A whisk is in the dressing, is in the air, or has finished and left.
type Motion = dipped | clear | done
type Event = call(has_whole_recipe: Bool) | step(is_held: Bool, motion: Motion)

// Looks back for a whole, untouched routine that no dip has followed.
fn slow_kind(events: [Event]) -> Kind {
  for start in 0..events.size {
    for end in start + 1..events.size {
      if events[start] == :call(true)
          and events[start + 1..end].all(event => event is :step(false, :dipped | :clear))
          and events[end] == :step(false, :done)
          and not events[end + 1..].any(event => event is :step(_, :dipped)) {
        return :standard
      }
    }
  }

  :custom
}

test "the kind agrees with a slow search of all that has happened" (events: List<Event>) {
  var whisking = Whisking {}
  for k, event in events {
    whisking = match event {
      :call(has_whole_recipe) => whisking.after_call(has_whole_recipe)
      :step(is_held, motion) => whisking.after_step(is_held, motion == :dipped, motion == :done)
    }

    expect whisking.last == slow_kind(events[..k + 1])
  }
}
