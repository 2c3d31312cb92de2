import test_tabs { BrowserTab, TestColor, css, role, wait }
import ./page/tests/visitor {
  JarNumber, all_jars, card_amounts, choose, click_each, clock, clocks, color_in, colors_up,
  custom_jars, disabled_buttons, droplet_count, expect_on_phone, expect_round_in_3_seconds, heading,
  headings, is_mustard, is_oil, is_paused, is_vinegar, jars_marked, look, notebook_rows, on_canvas,
  on_card, open_kitchen, open_on_phone, point_in, refusal, standing, start_comparison, takes_whisk,
  touch_in, wait_for_time, wait_for_times, whisk_by_hand,
}
import ./recipe { Ingredient }

with test_tabs

// The fringe of a glint is pale yellow too, but only a coat lies beside vinegar.
fn coat_pixels(line: [TestColor]) -> Int {
  var count = 0
  for k in 2..line.size - 2 {
    if is_mustard(line[k]) and line[k - 2..k + 3].any(is_vinegar) { count += 1 }
  }

  count
}

fn is_steel(c: TestColor) -> Bool { c.r > 170 and c.b >= c.r and c.g >= c.r }

test "each jar starts with its oil on top of its vinegar" {
  set_time_limit(8m)
  tab = open_kitchen()
  look(tab)
  for jar in all_jars {
    expect is_vinegar(color_in(tab, jar, 50, 6)) and is_vinegar(color_in(tab, jar, 50, 44))
    expect is_oil(color_in(tab, jar, 50, 53)) and is_oil(color_in(tab, jar, 78, 88))
    expect not is_oil(color_in(tab, jar, 78, 104))
  }
}

test "loose mustard shows as specks in the vinegar" {
  set_time_limit(8m)
  tab = open_kitchen()
  tab.click("Pause")
  look(tab, frames: 12)
  expect not colors_up(tab, 4, 50, 5, 40).all(is_vinegar)
  expect colors_up(tab, 1, 50, 5, 40).all(is_vinegar)
}

test "the jars are of glass, and stand on a wooden counter before a green wall" {
  set_time_limit(8m)
  tab = open_kitchen()
  look(tab)
  (wall, counter) = (color_in(tab, 2, -8, 170), color_in(tab, 2, -10, -18))
  expect wall.g > wall.r + 20 and counter.r > counter.g > counter.b > 20
  expect colors_up(tab, 2, 10, 144, 148).any(c => c.r > 110 and c.g > 110 and c.b > 110)
}

test "whisking makes droplets, which have coats only where there's mustard" {
  set_time_limit(20m)
  tab = open_kitchen()
  wait(9s)
  look(tab, frames: 8)
  (plain, sharp) = (colors_up(tab, 1, 50, 20, 80), colors_up(tab, 4, 50, 20, 80))
  for half in [plain[..60], plain[60..], sharp[..60], sharp[60..]] {
    expect half.any(is_oil) and half.any(is_vinegar)
  }

  expect coat_pixels(sharp) >= 8 and coat_pixels(plain) == 0
}

test "the whisk goes where it's held, and leaves when it's let go" {
  set_time_limit(8m)
  tab = open_kitchen()
  point_in(tab, 3, 44, 112)
  tab.pointer_down()
  wait(1s)
  look(tab)

  // The wires meet at their tip, and again at the handle.
  expect colors_up(tab, 3, 44, 94, 98).any(is_steel)
  expect is_steel(color_in(tab, 3, 43, 170)) and not is_steel(color_in(tab, 2, 43, 170))

  // A stroke that strays over the next jar leaves that one's whisk alone.
  point_in(tab, 2, 44, 112)
  wait(1s)
  look(tab)
  expect not is_steel(color_in(tab, 2, 43, 170)) and not is_steel(color_in(tab, 3, 43, 170))

  point_in(tab, 3, 44, 112)
  tab.pointer_up()
  wait(1s)
  look(tab)
  expect not is_steel(color_in(tab, 3, 43, 170))
}

test "a press on the page's title, or in a jar's neck, leaves the jar's clock running" {
  set_time_limit(20m)
  tab = open_kitchen(kept: [1])
  wait(8s)

  var times = List<Text>()
  for (left, top) in [(108.0, 25.0), on_canvas(tab, 1, 44, 138)] {
    tab.point_at(css("canvas"), left, top)
    tab.pointer_down()
    wait(500ms)
    tab.pointer_up()
    wait(500ms)
    times.push(clock(tab, 1))
  }

  expect times == ["0:02", "0:03"]
}

test "a press takes up a whisk anywhere on a jar, and nowhere else" {
  set_time_limit(8m)
  tab = open_kitchen()
  for jar in all_jars {
    for x in [-6.0, 10.0, 78.0, 94.0] {
      for y in [-12.0, 2.0, 70.0, 142.0, 152.0] {
        expect takes_whisk(tab, jar, x, y) == (0 < x < 88 and 0 < y < 146)
      }
    }
  }
}

test "the picture comes back after the GPU is lost" {
  set_time_limit(8m)
  tab = open_kitchen()
  tab.lose_gpu(missing_for: 3s)
  wait(2500ms)
  expect tab.is_visible("This page needs WebGPU.")
  expect test_tabs.becomes_true(5s, () => not tab.is_visible("This page needs WebGPU."))
  look(tab)
  expect is_vinegar(color_in(tab, 1, 50, 6))
}

test "the cards time each recipe, and the plain one separates first" {
  set_time_limit(30m)
  tab = open_kitchen()
  expect headings(tab) == List.filled(4, "Separated")
  expect tab.texts(css(".droplets")) == List.filled(4, "1 droplet")
  expect clocks(tab) == List.filled(4, "not timed")

  // The whisks come out after six and a half seconds.
  wait(25s)
  expect custom_jars(tab) == []
  expect headings(tab) == ["Separated after", "Blended", "Blended", "Blended"]
  times = clocks(tab)
  expect "0:03" < times[0] < "0:18" and times[1..] == ["0:18", "0:18", "0:18"]
  coated = tab.texts(css(".coverage")).filter_map(text => text.cut('%').0.to_int())
  expect coated[0] == 0 and 0 < coated[1] < coated[2] < coated[3] <= 100

  // The pools' segments have passed the mark only in the jar that has separated.
  has_passed = all_jars.map(jar => {
    mark = tab.bounding_box(on_card(jar, ".mark"))
    pools = on_card(jar, ".pool")
    tab.count(pools) > 0 and tab.bounding_boxes(pools).any(pool => pool.x + pool.width >= mark.x)
  })

  expect has_passed == [true, false, false, false]
  tab.click("Notebook")
  expect tab.texts(css("tbody td, tbody th"))
    == ["4", "4", "0", "Standard", times[0], times[0], "1"]
  tab.click("Close")

  tab.click("Whisk jar 2")
  wait(1s)
  expect clocks(tab) == [times[0], "0:00", "0:19", "0:19"]

  whisk_by_hand(tab, 1)
  expect heading(tab, 1) == "Blended" and custom_jars(tab) == [1]
  tab.click("Whisk all")
  wait(1s)
  expect clocks(tab) == List.filled(4, "0:00") and custom_jars(tab) == []
}

test "a time by hand is marked on its card, and has its own row in the notebook" {
  set_time_limit(30m)
  tab = open_kitchen(kept: [1])
  first = wait_for_time(tab, 1)
  standard = "4 4 0 Standard {first} {first} 1"
  expect custom_jars(tab) == [] and notebook_rows(tab) == [standard]

  whisk_by_hand(tab, 1)
  by_hand = wait_for_time(tab, 1)
  custom = "4 4 0 Custom {by_hand} {by_hand} 1"
  expect custom_jars(tab) == [1] and notebook_rows(tab) == [custom, standard]

  tab.click("Whisk jar 1")
  wait(3s)
  expect custom_jars(tab) == []
  second = wait_for_time(tab, 1)
  expect custom_jars(tab) == []
  expect notebook_rows(tab) == [custom, "4 4 0 Standard {max(first, second)} {second} 2"]
}

test "a whisk that's lowered slowly marks the card once it's in the dressing" {
  set_time_limit(20m)
  tab = open_kitchen(kept: [4])
  wait(8s)

  // A mouse moves by whole pixels, which are only small enough for a creep in a large window.
  tab.resize(1728, 1080)
  point_in(tab, 4, 44, 124)
  tab.pointer_down()
  wait(1s)

  // The whisk's tip meets the surface in the 40th move.
  for move in 1..=46 {
    point_in(tab, 4, 44, 124 - F64(move) / 4)
    wait(50ms)
    if move == 38 { expect custom_jars(tab) == [] }
  }

  expect clock(tab, 4) == "0:04" and custom_jars(tab) == [4]
}

// A whisk soon tears the oil, but the old time stands for over a second, until it has blended.
fn expect_round_in_25_seconds(tab: BrowserTab, time: Str) {
  wait(24s)
  expect droplet_count(tab, 1) < 5 and clock(tab, 1) == time
  wait(2s)
  expect droplet_count(tab, 1) > 20
  wait(1s)
  expect clock(tab, 1) == "0:00"
}

test "no round starts while the magnifier is on, or for 25 seconds after" {
  set_time_limit(40m)
  expect_round_held_off("Magnify", "Magnify")
}

test "no round starts while the notebook is open, or for 25 seconds after" {
  set_time_limit(40m)
  expect_round_held_off("Notebook", "Close")
}

fn expect_round_held_off(start: Str, stop: Str) {
  tab = open_kitchen(kept: [1])
  time = wait_for_time(tab, 1)
  wait(10s)

  tab.click(start)
  for _ in 0..60 {
    wait(1s)
    expect clock(tab, 1) == time
  }

  tab.click(stop)
  expect_round_in_25_seconds(tab, time)
}

test "a look during a pause starts the 25 seconds afresh too" {
  set_time_limit(40m)
  buttons = each(["Magnify", "Magnify"], ["Notebook", "Close"])
  tab = open_kitchen(kept: [1])
  time = wait_for_time(tab, 1)
  wait(5s)

  tab.click("Pause")
  for button in buttons { tab.click(button) }
  tab.click("Pause")
  expect_round_in_25_seconds(tab, time)
}

test "a jar can be emptied, and poured full of a new recipe" {
  set_time_limit(8m)
  tab = open_kitchen()
  tab.click("Empty jar 2")
  wait(200ms)
  expect heading(tab, 2) == "Empty" and tab.is_disabled("Add mustard to jar 2")

  tab.click("Add vinegar to jar 2")
  wait(700ms)
  look(tab)
  expect is_vinegar(color_in(tab, 2, 45, 80)) and not is_vinegar(color_in(tab, 2, 60, 30))

  tab.click("Add vinegar to jar 2")
  wait(2s)
  expect heading(tab, 2) == "Needs oil"
  tab.click("Add oil to jar 2")
  wait(600ms)
  look(tab)
  expect is_oil(color_in(tab, 2, 45, 80)) and is_vinegar(color_in(tab, 2, 72, 20))
  expect tab.texts(on_card(2, ".spoons")) == ["1", "2", "0"]
}

test "mustard falls in as a paste" {
  set_time_limit(8m)
  tab = open_kitchen()
  for button in ["Empty jar 1", "Add vinegar to jar 1", "Add mustard to jar 1"] {
    tab.click(button)
  }

  wait(3s)
  look(tab, frames: 8)
  is_paste =
    [color_in(tab, 1, 45, 60), color_in(tab, 1, 44, 1)].map(c => c.g > 120 and c.r > c.b + 60)
  expect is_paste == [true, true]
}

test "the magnifier shows the cells, and the room that a border has for mustard" {
  set_time_limit(8m)
  tab = open_kitchen()
  tab.click("Pause")
  tab.click("Magnify")
  point_in(tab, 1, 44, 48)
  look(tab)

  // The lens makes each cell five times as wide. The plain jar's sockets are all empty.
  sockets = colors_up(tab, 1, 45.5, 33, 63)
  expect sockets.any(c => 120 < c.r < 160 and 90 < c.g < 125) and not sockets.any(is_mustard)
  expect is_vinegar(color_in(tab, 1, 46.5, 25.5)) and is_oil(color_in(tab, 1, 46.5, 70.5))
  expect color_in(tab, 1, 49, 73).r < color_in(tab, 1, 46.5, 70.5).r - 30

  // The last jar's mustard needs a moment to reach its border.
  tab.click("Pause")
  wait(200ms)
  tab.click("Pause")
  point_in(tab, 4, 44, 48)
  look(tab)
  expect [35.5, 40.5, 45.5].any(x => colors_up(tab, 4, x, 43, 58).count(is_mustard) >= 3)
}

// Without the lens, this point is all oil, and the same from one pixel to the next. With the lens
// over it, the dark lines between the cells cross it. A line may straddle two pixels, so they're
// added in pairs.
fn is_magnified(tab: BrowserTab, jar: JarNumber) -> Bool {
  look(tab)
  reds = colors_up(tab, jar, 46.5, 62, 74).map(c => Int(c.r))
  pairs = List.filled_by(reds.size - 1, k => reds[k] + reds[k + 1])
  (pairs.max() else 0) - (pairs.min() else 0) > 40
}

test "the arrow keys take the magnifier to each jar, and up and down, but not off the picture" {
  set_time_limit(20m)
  tab = open_kitchen()
  tab.press_in("Pause", "enter")
  tab.press_in("Magnify", "enter")
  expect is_magnified(tab, 2) and not is_magnified(tab, 1)
  for _ in 0..12 { tab.press("left") }
  expect is_magnified(tab, 1) and not is_magnified(tab, 2)

  for _ in 0..20 { tab.press("left") }
  for _ in 0..30 { tab.press("right") }
  expect is_magnified(tab, 3)
  for _ in 0..12 { tab.press("right") }
  expect is_magnified(tab, 4)

  for _ in 0..12 { tab.press("down") }
  expect not is_magnified(tab, 4)
  for _ in 0..20 { tab.press("up") }
  expect is_magnified(tab, 4)
}

test "the Tab key reaches every tip that the mouse can" {
  set_time_limit(8m)
  tab = open_kitchen()
  tab.press_in("Pause", "enter")
  tab.focus("Notebook")
  var shown = 0
  while not tab.is_focused("Empty jar 4") {
    tab.press("tab")
    if tab.count(css("[data-tip]:focus")) == 1 and tab.is_visible(role(:tooltip)) { shown += 1 }
  }

  expect shown == tab.count(css("[data-tip]"))
}

test "nothing happens during a pause" {
  set_time_limit(8m)
  tab = open_kitchen()
  tab.click("Pause")
  wait(2s)
  expect tab.texts(css(".droplets")) == List.filled(4, "1 droplet")
  tab.click("Pause")
  wait(2s)
  expect not tab.texts(css(".droplets")).has("1 droplet")
}

test "the kitchen stands still in a hidden tab, and doesn't catch up afterward" {
  set_time_limit(8m)
  tab = open_kitchen(kept: [4])
  wait(8s)
  expect clock(tab, 4) == "0:01"
  tab.hide()
  wait(10s)
  tab.show()
  wait(1s)
  expect clock(tab, 4) == "0:02"
}

test "a card agrees with its jar during a pause, whichever step that comes at" {
  set_time_limit(8m)
  tab = open_kitchen()
  tab.click("Empty jar 1")
  for spoons in 1..=10 {
    tab.click("Add oil to jar 1")
    wait(50ms)
    tab.click("Pause")
    wait(50ms)
    expect tab.texts(on_card(1, ".spoons")) == ["{spoons}", "0", "0"]
  }
}

test "on a phone, the counter scrolls sideways and the page doesn't" {
  set_time_limit(8m)
  tab = open_kitchen()
  tab.resize(390, 760)
  expect tab.overflows_horizontally(css(".counter")) and not tab.overflows_horizontally(css("html"))
}

fn slide_to(tab: BrowserTab, jar: JarNumber, x: F64, y: F64, finger: Int = 1) {
  (left, top) = on_canvas(tab, jar, x, y)
  tab.finger_move(css("canvas"), left, top, finger: finger)
}

test "a finger whisks a jar without scrolling the counter, and its clock starts when it lifts" {
  set_time_limit(20m)
  tab = open_on_phone(kept: [1])

  // Holding the whisk still keeps it out of the opening race.
  touch_in(tab, 1, 70, 112)
  wait(2s)
  expect heading(tab, 1) == "Separated"

  for k in 3..30 {
    slide_to(tab, 1, 44 + 28 * F64(k).cos(), 55 + 28 * F64(k).sin())
    wait(100ms)
  }

  expect heading(tab, 1) == "Blended" and clock(tab, 1) == "0:00"
  expect tab.bounding_box(css("canvas")).x == 0

  tab.finger_up()
  wait(1500ms)
  expect clock(tab, 1) == "0:01"
}

test "on a phone, the mark is large and in view, and moves no button" {
  set_time_limit(20m)
  tab = open_on_phone(kept: [1])
  wait(3s)
  buttons = tab.bounding_boxes(css(".jar button"))
  expect custom_jars(tab) == []

  touch_in(tab, 1, 44, 48)
  wait(200ms)
  tab.finger_up()
  wait(200ms)
  expect custom_jars(tab) == [1] and tab.bounding_boxes(css(".jar button")) == buttons

  (mark, time) = (tab.bounding_box(css(".custom")), tab.bounding_box(on_card(1, ".clock")))
  expect mark.height >= 16 and mark.width >= 50 and 0 <= mark.x < 390 - mark.width
  expect time.y - 4 <= mark.y + mark.height <= time.y
}

test "a second finger doesn't disturb a drag, and an interrupted touch lets go of the whisk" {
  set_time_limit(20m)
  tab = open_on_phone(kept: [1, 2])
  touch_in(tab, 1, 44, 112)
  wait(100ms)
  touch_in(tab, 2, 44, 112, finger: 2)
  slide_to(tab, 2, 30, 112, finger: 2)
  wait(100ms)
  tab.finger_up(finger: 2)
  wait(2500ms)
  look(tab)

  // The first whisk is still where it's held, and the second jar's routine has gone on.
  expect is_steel(color_in(tab, 1, 43, 170))
  expect headings(tab)[..2] == ["Separated", "Blended"]

  tab.cancel_touch()
  wait(1s)
  look(tab)
  expect not is_steel(color_in(tab, 1, 43, 170))

  touch_in(tab, 1, 44, 112, finger: 2)
  wait(1s)
  look(tab)
  expect is_steel(color_in(tab, 1, 43, 170))
}

test "no button or key for looking at the jars moves a whisk that's being held" {
  set_time_limit(20m)
  tab = open_on_phone(kept: [1])
  touch_in(tab, 1, 44, 112)
  wait(500ms)
  for (button, keys) in [
    ("Magnify", "enter right right down down enter"),
    ("Pause", "enter enter"),
    ("Notebook", "enter escape"),
  ] {
    tab.focus(button)
    for key in keys.split(' ') { tab.press(key) }
    wait(300ms)
    look(tab)
    expect is_steel(color_in(tab, 1, 43, 170))
  }
}

// ## Comparing recipes

fn form_amounts(tab: BrowserTab) -> List<Text> {
  tab.texts(css(".amount b")).chunks(3).map(spoons => spoons.join(","))
}

test "the form starts from the jars, says why Start is refused, and changes nothing" {
  set_time_limit(20m)
  tab = open_kitchen()
  opening: List<Text> = ["4,4,0", "4,4,1", "4,4,2", "4,4,4"]
  tab.click("Compare")
  expect form_amounts(tab) == opening and refusal(tab) == ""
  expect all_jars.all(jar => tab.is_checked("Include jar {jar}"))
  expect tab.texts(css(".segmented [aria-pressed=true]")) == ["3 rounds"]

  choose(tab, 1, 6, 2, 0)
  tab.click("Copy to all from jar 1")
  expect form_amounts(tab) == List.filled(4, "6,2,0")
  expect refusal(tab) == "Jars 1 and 2 are alike. Change one, or leave it out."
  for (jar, mustard) in [(2, 1), (3, 2), (4, 4)] { choose(tab, jar, 6, 2, mustard) }
  expect form_amounts(tab) == ["6,2,0", "6,2,1", "6,2,2", "6,2,4"] and refusal(tab) == ""

  choose(tab, 1, 6, 4, 0)
  expect form_amounts(tab)[0] == "6,4,0" and tab.is_disabled("More vinegar in jar 1")
  choose(tab, 1, 0, 4, 0)
  expect refusal(tab) == "Jar 1 needs oil. Add some, or leave it out."
  tab.click("Include jar 1")
  expect refusal(tab) == ""
  for jar in [2, 3] { tab.click("Include jar {jar}") }
  expect refusal(tab) == "Choose at least two jars."

  wait(4s)
  tab.click("Close")
  wait(4s)
  expect card_amounts(tab) == opening and standing(tab) == "" and custom_jars(tab) == []
  expect clocks(tab) == List.filled(4, "0:01")

  tab.click("Compare")
  expect form_amounts(tab) == opening and refusal(tab) == ""
}

test "Enter on a checkbox does nothing, and Enter on Start starts" {
  set_time_limit(20m)
  tab = open_kitchen()
  wait(9s)
  tab.click("Compare")
  expect tab.is_focused("Include jar 1")
  tab.press("enter")
  wait(1s)
  expect tab.is_visible("Compare recipes") and tab.is_checked("Include jar 1")
  expect standing(tab) == "" and clocks(tab) == List.filled(4, "0:03")

  tab.press("space")
  expect not tab.is_checked("Include jar 1")
  tab.press_in("Start", "enter")
  wait(1s)
  expect standing(tab) == "Round 1 of 3" and disabled_buttons(tab) == [1, 8, 8, 8]
  expect tab.count(css("dialog")) == 0 and custom_jars(tab) == []
  expect clock(tab, 1) == "0:04"
}

test "no key starts a comparison from any of the form's controls but Start" {
  set_time_limit(20m)
  key = each("enter", "space")
  tab = open_kitchen()
  tab.click("Pause")
  tab.click("Compare")
  var controls = List<Text>()
  for _ in 0..tab.count(css("form :is(input, select, textarea, button):enabled")) {
    controls.push(tab.name_of(css(":focus")))
    tab.press("tab")
  }

  // The form is opened afresh for each control, so that Start is never refused.
  for control in controls {
    tab.press_in(control, key)
    wait(50ms)
    expect (standing(tab) != "") == (control == "Start")
    if tab.is_visible("Close") { tab.click("Close") }
    tab.click("Compare")
  }

  expect standing(tab) == "Round 1 of 3"
}

test "Start ends a pause and keeps the chosen jars from the cook, until Stop" {
  set_time_limit(20m)
  tab = open_kitchen(kept: [1, 2])
  wait(50ms)
  tab.click("Pause")
  tab.click("Compare")
  choose(tab, 1, 6, 2, 0)
  for jar in [3, 4] { tab.click("Include jar {jar}") }
  tab.click("5 rounds")
  tab.click("Start")
  wait(50ms)
  expect tab.count(css("dialog")) == 0 and not is_paused(tab)
  expect standing(tab) == "Round 1 of 5"
    and card_amounts(tab) == ["6,2,0", "4,4,1", "0,0,0", "0,0,0"]
  expect jars_marked(tab, "comparing") == [1, 2]

  // An empty jar can't take mustard, and has nothing to take out.
  expect disabled_buttons(tab) == [8, 8, 4, 4]
  expect all_jars.map(jar => takes_whisk(tab, jar, 44, 48)) == [false, false, true, true]
  tab.click("Compare")
  expect refusal(tab) == "A comparison is under way. Stop it, or wait for it to end."
  tab.click("Close")

  tab.click("Pause")
  tab.click("Stop")
  wait(50ms)
  expect standing(tab) == "No verdict: stopped before three rounds were finished"
  expect is_paused(tab) and not tab.is_visible("Stop")
  expect disabled_buttons(tab) == [1, 0, 4, 4] and not tab.is_visible("comparing")
  expect takes_whisk(tab, 1, 44, 48)
}

test "the magnifier, the notebook and a pause hold back the next round" {
  set_time_limit(40m)
  tab = open_kitchen(kept: [])
  start_comparison(tab, [(4, 1, 0), (5, 1, 0)])
  for k, (start, stop) in [("Magnify", "Magnify"), ("Notebook", "Close")] {
    tab.click(start)
    times = wait_for_times(tab, [1, 2])
    wait(4s)
    expect clocks(tab)[..2] == times
    tab.click(stop)

    tab.click("Pause")
    wait(4s)
    tab.click("Pause")
    expect_round_in_3_seconds(tab, k + 2, 3)
  }
}

// Touched or not, this batch wavers back to "Blended" about seven seconds after the dip.
test "a dip that's too light to blend a jar leaves its final time, though the jar wavers later" {
  set_time_limit(30m)
  tab = open_kitchen(kept: [])
  start_comparison(tab, [(9, 1, 3), (1, 1, 0)], delay: 240ms)
  click_each(tab, ["Stop"])
  tab.click("Empty jar 2")
  wait(24_400ms)
  expect heading(tab, 1) == "Separated after"

  point_in(tab, 1, 44, 136)
  tab.pointer_down()
  wait(400ms)
  tab.pointer_up()
  var seen = List<Text>()
  for _ in 0..48 {
    wait(250ms)
    expect clock(tab, 1) == "0:17" and custom_jars(tab) == []
    seen.push(heading(tab, 1))
  }

  expect seen.has("Blended") and notebook_rows(tab) == ["9 1 3 Standard 0:17 0:17 1"]
  whisk_by_hand(tab, 1)
  expect clock(tab, 1) == "0:00" and custom_jars(tab) == [1]
}

fn seconds_in(time: Str) -> F64 {
  (minutes, seconds) = time.cut(':')
  60 * (minutes.to_float() else panic("it's no time"))
    + (seconds?.to_float() else panic("it's no time"))
}

test "on a phone, an open table fills with five rounds of four recipes, and holds none back" {
  set_time_limit(60m)
  tab = open_kitchen(kept: [])
  tab.resize(390, 760)
  oils = [3, 4, 5, 6]
  start_comparison(tab, oils.map(oil => (oil, 1, 0)), rounds: 5)
  expect standing(tab) == "Round 1 of 5"
  expect_on_phone(tab, css("main > header button, .standing [role=status]"), 7)
  expect tab.bounding_box("Stop").y < 200

  tab.click("Compare")
  expect tab.texts(css(".scores td")).count(cell => cell == "–") == 24
  var rounds = List<List<Text>>()
  for round in 1..=5 {
    rounds.push(wait_for_times(tab, all_jars))
    if round < 5 { expect_round_in_3_seconds(tab, round + 1, 5) }
  }

  // The table and the dots have the times that the cards showed.
  cells = tab.texts(css(".scores tbody :is(td, th)")).chunks(7).list()
  (dots, track) = (tab.bounding_boxes(css(".dot")), tab.bounding_boxes(css(".track"))[0])
  expect tab.texts(css(".tick")) == ["0:00", "0:10", "0:20", "0:30"]
  for row, oil in oils {
    times = rounds.map(round => round[row])
    expect cells[row][0].replace("\u{a0}", " ") == "{oil} oil, 1 vinegar, 0 mustard"
    expect cells[row][1..] == times + [times.sorted()[2]]
    for round, time in times {
      dot = dots[5 * row + round]
      expect (dot.x + dot.width / 2 - track.x - track.width * seconds_in(time) / 30).abs() < 1.5
    }
  }

  expect tab.has_text(css(".scores"), "five sixths") and refusal(tab) == ""
  expect_on_phone(tab, css(".scores tbody :is(td, th)"), 28)
  expect_on_phone(tab, css(".choice button, .amount > span, form footer button"), 42)
  expect [".compare", ".figures"].all(box => not tab.overflows_horizontally(css(box)))

  verdict = standing(tab)
  expect verdict.ends_with("lasts longest") or verdict.starts_with("Too close to call between")
  tab.click("Close the results")

  // Each jar's minus for mustard is at zero.
  expect not tab.is_visible("Stop") and disabled_buttons(tab) == [1, 1, 1, 1]

  // The table outlasts the jars.
  tab.click("Empty jar 1")
  wait(50ms)
  tab.click("Compare")
  expect tab.texts(css(".scores tbody :is(td, th)")).chunks(7).list() == cells
  expect tab.texts(css(".scores h2")) == [verdict]
}

fn expect_recipes_apart(tab: BrowserTab, within: Str) {
  names = css("{within} .named-recipe")
  expect tab.texts(names).map(name => name.replace("\u{a0}", " "))
    == [5, 7, 8, 9].map(oil => "{oil} oil, 1 vinegar, 0 mustard")
  expect_on_phone(tab, names, 4)

  // Each is on one line.
  expect tab.bounding_boxes(names).all(box => box.height < 28 and box.y >= 0)
  expect not tab.overflows_horizontally(css(within))
}

test "on a phone, each of four recipes that are too close to call is apart and unbroken" {
  set_time_limit(40m)
  tab = open_on_phone(kept: [])
  start_comparison(tab, [5, 7, 8, 9].map(oil => (oil, 1, 0)))
  for round in 1..=3 {
    _ = wait_for_times(tab, all_jars)
    if round < 3 { expect_round_in_3_seconds(tab, round + 1, 3) }
  }

  expect standing(tab).starts_with("Too close to call between")
  expect_recipes_apart(tab, ".standing")
  expect not tab.overflows_horizontally(css("html"))
  tab.tap("Compare")
  expect_recipes_apart(tab, ".scores h2")
  expect not tab.overflows_horizontally(css(".compare"))
}

// ## The top bar

const windows = [(375, 553), (390, 664), (667, 320), (844, 390), (820, 600), (1280, 800)]

// All of the top bar ends above ten spoonfuls, so no scrolling can bring a jar under it.
fn expect_dressings_in_view(tab: BrowserTab) {
  others = [320, 481, 568, 864, 1024, 1920].flat_map(
    width => [280, 480, 600, 720, 1080].map(height => (width, height))
  )
  for (width, height) in windows + others {
    tab.resize(width, height)
    tab.scroll_by(css(".counter"), 0, 999)
    surface = tab.bounding_box(css("canvas")).y + on_canvas(tab, 1, 0, 120).1
    parts = tab.bounding_boxes(css("main > header, main > header *"))
    expect parts.size > 10 and parts.filter(part => part.y + part.height > surface) == []
    expect not tab.overflows_horizontally(css("html"))
  }
}

test "the top bar hides no dressing, whatever it says, with a mouse or a touch screen" {
  set_time_limit(20m)
  tab = open_kitchen(has_touch_screen: each(false, true))
  for buttons in [["Magnify", "Pause"], ["Compare", "Start"], ["Magnify", "Stop"]] {
    click_each(tab, buttons)
    expect_dressings_in_view(tab)
  }

  expect standing(tab).starts_with("No verdict")
}

test "the top bar hides no dressing, before a comparison, during it or with the longest verdict" {
  set_time_limit(40m)
  tab = open_on_phone(kept: [])
  expect_dressings_in_view(tab)
  start_comparison(tab, [5, 7, 8, 9].map(oil => (oil, 1, 0)))
  expect standing(tab) == "Round 1 of 3"
  expect_dressings_in_view(tab)

  for round in 1..=3 {
    _ = wait_for_times(tab, all_jars)
    if round < 3 { expect_round_in_3_seconds(tab, round + 1, 3) }
  }

  expect tab.count(css(".standing .named-recipe")) == 4
  expect_dressings_in_view(tab)

  // Jar 4 is full. Taking up its whisk ends a pause.
  for (width, height) in windows {
    tab.resize(width, height)
    tab.tap("Pause")
    expect is_paused(tab)
    tab.scroll_by(css(".counter"), 864, 0)
    touch_in(tab, 4, 44, 118)
    tab.finger_up()
    expect not is_paused(tab)

    // The page scrolls down to the cards' last buttons, and back up to all of the top bar's.
    for (way, buttons) in [(1.0, ".jar:last-of-type button"), (-1.0, "main > header button")] {
      tab.scroll_by(css(".counter"), 0, 999 * way)
      for box in tab.bounding_boxes(css(buttons)) {
        expect 0 <= box.x <= F64(width) - box.width and 0 <= box.y <= F64(height) - box.height
      }
    }
  }

  tab.resize(375, 553)
  expect_verdict_put_away(tab, () => tab.tap("Put the verdict away"))
}

// Only the box goes, and it's back with the next Start.
fn expect_verdict_put_away(tab: BrowserTab, press: fn()) {
  click_each(tab, ["Pause", "Notebook"])
  (verdict, kept) = (standing(tab), tab.texts(css(".jar, .notebook")))
  tab.click("Close")
  press()
  wait(200ms)
  expect tab.count(css(".standing")) == 0 and is_paused(tab)
  tab.click("Notebook")
  expect tab.texts(css(".jar, .notebook")) == kept

  click_each(tab, ["Close", "Compare"])
  expect tab.texts(css(".scores h2")) == [verdict] and tab.count(css(".scores tbody tr")) == 4
  click_each(tab, ["Start"])
  expect standing(tab) == "Round 1 of 3" and tab.texts(css(".standing button")) == ["Stop"]
  click_each(tab, ["Stop"])
  expect tab.is_visible("Put the verdict away")
}

test "the keyboard puts away the box of a comparison that was stopped" {
  set_time_limit(8m)
  tab = open_kitchen()
  click_each(tab, ["Compare", "Start", "Stop"])
  for key in ["enter", "space"] {
    expect_verdict_put_away(tab, () => {
      tab.focus("Whisk all")
      tab.press("tab")
      tab.press(key)
    })
  }
}

// ## Taking a spoonful out

fn enabled_minuses(tab: BrowserTab) -> List<Ingredient> {
  Ingredient.all.filter(one => tab.is_enabled("Take {one.name} from jar 1"))
}

test "a minus ends a pause, lowers its own jar's level, and clears its clock alone" {
  set_time_limit(20m)
  tab = open_kitchen(kept: [1, 3])
  expect wait_for_time(tab, 1) == "0:13"
  click_each(tab, ["Pause", "Take oil from jar 1"])
  expect not is_paused(tab)
  expect card_amounts(tab) == ["3,4,0", "0,0,0", "4,4,2", "0,0,0"]
  expect clocks(tab)[..3] == ["not timed", "not timed", "0:13"]

  wait(2s)
  look(tab, frames: 8)
  expect is_oil(color_in(tab, 1, 60, 78)) and not colors_up(tab, 1, 60, 88, 96).any(is_oil)
  expect colors_up(tab, 3, 60, 88, 96).any(is_oil)
  expect notebook_rows(tab) == ["4 4 0 Standard 0:13 0:13 1"]
}

test "a minus is disabled at zero, and for the last liquid under mustard" {
  set_time_limit(8m)
  tab = open_kitchen(kept: [])
  wait(200ms)
  click_each(tab, ["Add oil to jar 1"])
  wait(900ms)
  expect heading(tab, 1) == "Needs vinegar" and enabled_minuses(tab) == [:oil]
  click_each(tab, ["Take oil from jar 1"])
  expect heading(tab, 1) == "Empty" and enabled_minuses(tab) == []

  click_each(tab, ["Add oil to jar 1", "Add mustard to jar 1"])
  wait(4s)
  expect card_amounts(tab)[0] == "1,0,1" and enabled_minuses(tab) == [:mustard]
  click_each(tab, ["Take mustard from jar 1"])
  expect card_amounts(tab)[0] == "1,0,0" and enabled_minuses(tab) == [:oil]
  click_each(tab, ["Take oil from jar 1"])
  expect heading(tab, 1) == "Empty" and enabled_minuses(tab) == []
}

test "the keyboard reaches a minus, which makes room in a full jar" {
  set_time_limit(8m)
  tab = open_kitchen()
  click_each(tab, ["Add oil to jar 2", "Add oil to jar 2"])
  pluses: List<Text> = ["Add oil to jar 2", "Add vinegar to jar 2"]
  expect pluses.all(plus => tab.is_disabled(plus))

  tab.focus("Take oil from jar 2")
  for key in ["tab", "enter", "space", "tab", "tab", "enter"] {
    tab.press(key)
    wait(50ms)
  }

  expect card_amounts(tab) == ["4,4,0", "6,2,0", "4,4,2", "4,4,4"]
  expect pluses.all(plus => tab.is_enabled(plus))
  expect tab.texts(on_card(2, ".coverage")) == ["0% of edge coated"]
}

test "on a phone, a card shows each amount, its name and both its buttons, for a finger" {
  set_time_limit(8m)
  tab = open_on_phone(kept: [1])
  parts = on_card(1, ".ingredient > *")
  expect_on_phone(tab, parts, 9)
  expect tab.bounding_boxes(parts).all(box => box.y + box.height <= 760)
  expect tab.texts(on_card(1, ".held")) == ["4 oil", "4 vinegar", "0 mustard"]

  // A finger near the edge that a minus shares with its plus still finds the minus.
  minus = tab.bounding_box("Take oil from jar 1")
  expect minus.width >= 28 and minus.height >= 36
  for _ in 0..4 {
    tab.finger_down("Take oil from jar 1", minus.width - 2, minus.height / 2)
    tab.finger_up()
    wait(50ms)
  }

  for _ in 0..6 { tab.tap("Add vinegar to jar 1") }
  wait(50ms)
  expect tab.texts(on_card(1, ".held")) == ["0 oil", "10 vinegar", "0 mustard"]
  expect_on_phone(tab, parts, 9)
}

test "the notebook's note names every way to start a routine, and every way to spoil one" {
  set_time_limit(8m)
  tab = open_kitchen()
  tab.click("Notebook")
  expect tab.has_text(css(".notebook"), "(from Whisk, Whisk all, Compare or an automatic round)")
  expect tab.has_text(css(".notebook"), "nothing added or taken out and nobody taking hold")
  expect tab.has_text(css(".notebook"), "no held whisk has been in the dressing since")
}

// ## Looks

test "on a phone, all of a notebook's row can be read without scrolling sideways" {
  set_time_limit(20m)
  tab = open_on_phone(kept: [1])
  time = wait_for_time(tab, 1)
  tab.tap("Notebook")
  cells = css("tbody td, tbody th")
  expect tab.texts(cells) == ["4", "4", "0", "Standard", time, time, "1"]
  expect_on_phone(tab, cells, 7)
  expect [".notebook", ".figures"].all(box => not tab.overflows_horizontally(css(box)))
  expect not tab.overflows_horizontally(css("td", text: "Standard"))
}

test "on a touch screen, each jar's part of the form stays inside its box" {
  set_time_limit(8m)
  tab = open_on_phone()
  tab.tap("Compare")
  tab.tap("Include jar 4")
  expect_on_phone(tab, css(".choice button, .amount > span, form footer button"), 42)
  for jar in all_jars {
    expect not tab.overflows_horizontally(css(".choice:nth-child({jar})"))
  }

  expect not tab.overflows_horizontally(css(".compare"))
}

test "on a phone, the round and Stop are in view, and a chosen jar's amounts fit their card" {
  set_time_limit(8m)
  tab = open_on_phone()
  tab.tap("Compare")
  tab.tap("Start")
  wait(500ms)
  expect disabled_buttons(tab) == [8, 8, 8, 8] and standing(tab) == "Round 1 of 3"
  expect Ingredient.all.all(one => not tab.overflows_horizontally("Add {one.name} to jar 1"))
  expect_on_phone(tab, on_card(1, ".held"), 3)
  expect_on_phone(tab, css("main > header button, .standing [role=status]"), 7)
  expect tab.bounding_box("Stop").y < 200
}

// The first jar has just been whisked into a few droplets and many specks.
fn open_with_specks() -> BrowserTab {
  tab = open_kitchen(kept: [])
  start_comparison(tab, [(1, 9, 0), (1, 1, 0)])
  wait(7950ms)
  expect droplet_count(tab, 1) > 80
  tab
}

test "the bar of sizes is filled to its end, and no segment is too thin to show its oil" {
  set_time_limit(20m)
  tab = open_with_specks()
  bar = tab.bounding_box(on_card(1, ".sizes"))
  segments = tab.bounding_boxes(on_card(1, ":is(.droplet, .rest)"))
  expect segments.size > 10 and segments.all(segment => segment.width > 1.9)
  expect (segments.sum(segment => segment.width) - bar.width).abs() < 1
  expect tab.count(on_card(3, ":is(.droplet, .rest)")) == 0
}

test "no droplet shows in the glass's foot" {
  set_time_limit(20m)
  tab = open_kitchen(kept: [4])
  wait(7s)
  look(tab, frames: 8)
  inside = List.filled_by(60, x => color_in(tab, 4, F64(x) + 14, 3))
  foot = List.filled_by(60, x => color_in(tab, 4, F64(x) + 14, -3).g)
  expect inside.any(is_oil) and inside.any(is_vinegar)
  expect (foot.max() else 255) - (foot.min() else 0) < 25
}

test "droplets that are too small for an outline show as faint specks" {
  set_time_limit(20m)
  tab = open_with_specks()
  look(tab, frames: 8)
  var specks = 0
  for x in 24..72 by 4 {
    line = colors_up(tab, 1, F64(x) + 0.5, 10, 110)
    for k in 2..line.size - 2 {
      is_faint = 70 < line[k].g < 130
      if is_faint and line[k - 2].g < 45 and line[k + 2].g < 45 { specks += 1 }
    }
  }

  expect specks >= 6
}
