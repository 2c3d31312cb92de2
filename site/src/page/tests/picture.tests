// What the picture shows, read back from its pixels.
import test_tabs { TestColor, wait }
import ./visitor {
  all_jars, color_in, colors_up, is_mustard, is_oil, is_vinegar, look, open_kitchen,
  open_with_specks,
}

with test_tabs

// The fringe of a glint is pale yellow too, but only a coat lies beside vinegar.
fn coat_pixels(line: [TestColor]) -> Int {
  var count = 0
  for k in 2..line.size - 2 {
    if is_mustard(line[k]) and line[k - 2..k + 3].any(is_vinegar) { count += 1 }
  }

  count
}

test "each jar starts with its oil on top of its vinegar" {
  set_time_limit(8m)
  tab = open_kitchen()
  look(tab)
  for jar in all_jars {
    expect is_vinegar(color_in(tab, jar, 50, 6)) and is_vinegar(color_in(tab, jar, 50, 44))
    expect is_oil(color_in(tab, jar, 50, 53)) and is_oil(color_in(tab, jar, 78, 88))
    expect not is_oil(color_in(tab, jar, 78, 104))
  }
}

test "the jars are of glass, and stand on a wooden counter before a green wall" {
  set_time_limit(8m)
  tab = open_kitchen()
  look(tab)
  (wall, counter) = (color_in(tab, 2, -8, 170), color_in(tab, 2, -10, -18))
  expect wall.g > wall.r + 20 and counter.r > counter.g > counter.b > 20
  expect colors_up(tab, 2, 10, 144, 148).any(c => c.r > 110 and c.g > 110 and c.b > 110)
}

test "no droplet shows in the glass's foot" {
  set_time_limit(20m)
  tab = open_kitchen(kept: [4])
  wait(7s)
  look(tab, frames: 8)
  inside = List.filled_by(60, x => color_in(tab, 4, F64(x) + 14, 3))
  foot = List.filled_by(60, x => color_in(tab, 4, F64(x) + 14, -3).g)
  expect inside.any(is_oil) and inside.any(is_vinegar)
  expect (foot.max() else 255) - (foot.min() else 0) < 25
}

test "loose mustard shows as specks in the vinegar" {
  set_time_limit(8m)
  tab = open_kitchen()
  tab.click("Pause")
  look(tab, frames: 12)
  expect not colors_up(tab, 4, 50, 5, 40).all(is_vinegar)
  expect colors_up(tab, 1, 50, 5, 40).all(is_vinegar)
}

test "whisking makes droplets, which have coats only where there's mustard" {
  set_time_limit(20m)
  tab = open_kitchen()
  wait(9s)
  look(tab, frames: 8)
  (plain, sharp) = (colors_up(tab, 1, 50, 20, 80), colors_up(tab, 4, 50, 20, 80))
  for half in [plain[..60], plain[60..], sharp[..60], sharp[60..]] {
    expect half.any(is_oil) and half.any(is_vinegar)
  }

  expect coat_pixels(sharp) >= 8 and coat_pixels(plain) == 0
}

test "droplets that are too small for an outline show as faint specks" {
  set_time_limit(20m)
  tab = open_with_specks()
  look(tab, frames: 8)
  var specks = 0
  for x in 24..72 by 4 {
    line = colors_up(tab, 1, F64(x) + 0.5, 10, 110)
    for k in 2..line.size - 2 {
      is_faint = 70 < line[k].g < 130
      if is_faint and line[k - 2].g < 45 and line[k + 2].g < 45 { specks += 1 }
    }
  }

  expect specks >= 6
}

test "mustard falls in as a paste" {
  set_time_limit(8m)
  tab = open_kitchen()
  for button in ["Empty jar 1", "Add vinegar to jar 1", "Add mustard to jar 1"] {
    tab.click(button)
  }

  wait(3s)
  look(tab, frames: 8)
  is_paste =
    [color_in(tab, 1, 45, 60), color_in(tab, 1, 44, 1)].map(c => c.g > 120 and c.r > c.b + 60)
  expect is_paste == [true, true]
}

test "the picture comes back after the GPU is lost" {
  set_time_limit(8m)
  tab = open_kitchen()
  tab.lose_gpu(missing_for: 3s)
  wait(2500ms)
  expect tab.is_visible("This page needs WebGPU.")
  expect test_tabs.becomes_true(5s, () => not tab.is_visible("This page needs WebGPU."))
  look(tab)
  expect is_vinegar(color_in(tab, 1, 50, 6))
}
