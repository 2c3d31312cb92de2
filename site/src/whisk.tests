import ./recipe { Spoons, rows_per_spoon }

// The hand holds the middle of the wires, which reach 18 cells below it.
test "a whisk that's held clear of a dressing never stirs it, however full the jar" (
  spoons: Spoons,
  path: List<(i16, u8)>,
) {
  depth = F32(spoons * rows_per_spoon)
  var whisk = Whisk()
  for (x, height) in path {
    for _ in 0..30 {
      whisk.step(vec2(F32(x), depth + 19 + F32(height)), depth)
      expect whisk.stir(depth) is none
    }
  }
}
