// What the magnifier shows, and how it's moved.
import test_tabs { BrowserTab, css, wait }
import ./visitor {
  JarNumber, color_in, colors_up, is_mustard, is_oil, is_paused, is_vinegar, look, open_kitchen,
  point_in, takes_whisk,
}

with test_tabs

// Without the lens, this point is all oil, and the same from one pixel to the next. With the lens
// over it, the dark lines between the cells cross it. A line may straddle two pixels, so they're
// added in pairs.
fn is_magnified(tab: BrowserTab, jar: JarNumber) -> Bool {
  look(tab)
  reds = colors_up(tab, jar, 46.5, 62, 74).map(c => Int(c.r))
  pairs = List.filled_by(reds.size - 1, k => reds[k] + reds[k + 1])
  (pairs.max() else 0) - (pairs.min() else 0) > 40
}

test "the magnifier shows the cells, and the room that a border has for mustard" {
  set_time_limit(8m)
  tab = open_kitchen()
  tab.click("Pause")
  tab.click("Magnify")
  point_in(tab, 1, 44, 48)
  look(tab)

  // The lens makes each cell five times as wide. The plain jar's sockets are all empty.
  sockets = colors_up(tab, 1, 45.5, 33, 63)
  expect sockets.any(c => 120 < c.r < 160 and 90 < c.g < 125) and not sockets.any(is_mustard)
  expect is_vinegar(color_in(tab, 1, 46.5, 25.5)) and is_oil(color_in(tab, 1, 46.5, 70.5))
  expect color_in(tab, 1, 49, 73).r < color_in(tab, 1, 46.5, 70.5).r - 30

  // The last jar's mustard needs a moment to reach its border.
  tab.click("Pause")
  wait(200ms)
  tab.click("Pause")
  point_in(tab, 4, 44, 48)
  look(tab)
  expect [35.5, 40.5, 45.5].any(x => colors_up(tab, 4, x, 43, 58).count(is_mustard) >= 3)
}

test "the arrow keys take the magnifier to each jar, and up and down, but not off the picture" {
  set_time_limit(20m)
  tab = open_kitchen()
  tab.press_in("Pause", "enter")
  tab.press_in("Magnify", "enter")
  expect is_magnified(tab, 2) and not is_magnified(tab, 1)
  for _ in 0..12 { tab.press("left") }
  expect is_magnified(tab, 1) and not is_magnified(tab, 2)

  for _ in 0..20 { tab.press("left") }
  for _ in 0..30 { tab.press("right") }
  expect is_magnified(tab, 3)
  for _ in 0..12 { tab.press("right") }
  expect is_magnified(tab, 4)

  for _ in 0..12 { tab.press("down") }
  expect not is_magnified(tab, 4)
  for _ in 0..20 { tab.press("up") }
  expect is_magnified(tab, 4)
}

test "the magnifier changes the line under the title, and a press under it takes up no whisk" {
  set_time_limit(8m)
  tab = open_kitchen()
  tab.click("Pause")
  tab.click("Magnify")
  expect tab.texts(css("hgroup p"))
    == ["Each cell on a droplet's edge has room for four grains of mustard."]
  expect not takes_whisk(tab, 1, 44, 48)

  tab.click("Magnify")
  expect tab.texts(css("hgroup p"))
    == ["Drag in a jar to whisk it. Which recipe stays blended longest?"]
  expect is_paused(tab) and takes_whisk(tab, 1, 44, 48)
}
