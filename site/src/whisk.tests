import ./recipe { Spoons, rows_per_spoon }

// The hand holds the middle of the wires, which reach 18 cells below it.
test "a whisk that's held clear of a dressing never stirs it, however full the jar" (
  spoons: Spoons,
  path: List<(i16, u8)>,
) {
  depth = F32(spoons * rows_per_spoon)
  var whisk = Whisk()
  for (x, height) in path {
    for _ in 0..30 {
      whisk.step(vec2(F32(x), depth + 19 + F32(height)), depth)
      expect whisk.stir(depth) is none
    }
  }
}

test "a held whisk only counts as whisking above the speed that README.md gives" {
  (cells_a_second, is_whisking) = each((F32(8.1), false), (F32(8.3), true))
  var whisk = Whisk()
  for step in 0..120 {
    whisk.step(vec2(20 + cells_a_second * F32(step) / 60, 48), 96)
  }

  expect whisk.stir(96) is not none and whisk.is_whisking(96) == is_whisking
}
