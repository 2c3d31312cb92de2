test "an amount goes down to nothing, unless that would leave mustard in a dry jar" {
  plain = Recipe { oil: 1, vinegar: 0, mustard: 0 }
  sharp = Recipe { ..plain, mustard: 1 }
  expect plain.with_less(:oil) == Recipe { ..plain, oil: 0 } and plain.with_less(:vinegar) is none
  expect sharp.with_less(:oil) is none and sharp.with_less(:mustard) == plain
}
