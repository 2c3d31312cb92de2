import test_tabs { BrowserTab, TestColor, css, open_blank_tab, role, wait }
import ./recipe { Ingredient }

with test_tabs

// The test's GPU is slow, so it only draws when `look` asks it to.
fn open_kitchen(has_touch_screen: Bool = false) -> BrowserTab {
  tab = open_blank_tab()
  tab.add_gpu()
  if has_touch_screen { tab.add_touch_screen() }
  tab.resize(864, 720)
  tab.visit("/")
  tab.set_gpu_drawing(false)
  tab
}

fn look(tab: BrowserTab, frames: Int = 3) {
  tab.set_gpu_drawing(true)
  wait(17ms * frames)
  tab.set_gpu_drawing(false)
}

// Where a point in a jar's cells is on the canvas. In the usual window a cell is two pixels wide.
fn on_canvas(tab: BrowserTab, jar: Int, x: F64, y: F64) -> (F64, F64) {
  canvas = tab.bounding_box(css("canvas"))
  cell = min(canvas.width / 432, canvas.height / 205)
  ((F64(jar) + 0.5) * canvas.width / 4 + (x - 44) * cell, canvas.height - (27 + y) * cell)
}

fn color_in(tab: BrowserTab, jar: Int, x: F64, y: F64) -> TestColor {
  (left, top) = on_canvas(tab, jar, x, y)
  tab.color_at(css("canvas"), left, top)
}

// Each pixel of an upright line, from one row of a jar to another.
fn colors_up(tab: BrowserTab, jar: Int, x: F64, from: Int, to: Int) -> List<TestColor> {
  List.filled_by(2 * (to - from), k => color_in(tab, jar, x, F64(from) + F64(k) / 2))
}

fn is_oil(c: TestColor) -> Bool { c.r > 140 and c.r > c.g > 90 and c.b < 70 }

fn is_vinegar(c: TestColor) -> Bool { c.r > 60 and c.r > 2 * c.g and c.r > 2 * c.b }

fn is_mustard(c: TestColor) -> Bool { c.r > 200 and c.g > 185 and 100 < c.b < c.g - 40 }

// The fringe of a glint is pale yellow too, but only a coat lies beside vinegar.
fn coat_pixels(line: [TestColor]) -> Int {
  var count = 0
  for k in 2..line.size - 2 {
    if is_mustard(line[k]) and line[k - 2..k + 3].any(is_vinegar) { count += 1 }
  }

  count
}

fn is_steel(c: TestColor) -> Bool { c.r > 170 and c.b >= c.r and c.g >= c.r }

fn point_in(tab: BrowserTab, jar: Int, x: F64, y: F64) {
  (left, top) = on_canvas(tab, jar, x, y)
  tab.point_at(css("canvas"), left, top)
}

test "each jar starts with its oil on top of its vinegar" {
  set_time_limit(8m)
  tab = open_kitchen()
  look(tab)
  for jar in 0..4 {
    expect is_vinegar(color_in(tab, jar, 50, 6)) and is_vinegar(color_in(tab, jar, 50, 44))
    expect is_oil(color_in(tab, jar, 50, 53)) and is_oil(color_in(tab, jar, 78, 88))
    expect not is_oil(color_in(tab, jar, 78, 104))
  }
}

test "loose mustard shows as specks in the vinegar" {
  set_time_limit(8m)
  tab = open_kitchen()
  tab.click("Pause")
  look(tab, frames: 12)
  expect not colors_up(tab, 3, 50, 5, 40).all(is_vinegar)
  expect colors_up(tab, 0, 50, 5, 40).all(is_vinegar)
}

test "the jars are of glass, and stand on a wooden counter before a green wall" {
  set_time_limit(8m)
  tab = open_kitchen()
  look(tab)
  (wall, counter) = (color_in(tab, 1, -8, 170), color_in(tab, 1, -10, -18))
  expect wall.g > wall.r + 20 and counter.r > counter.g > counter.b > 20
  expect colors_up(tab, 1, 10, 144, 148).any(c => c.r > 110 and c.g > 110 and c.b > 110)
}

test "whisking makes droplets, which have coats only where there's mustard" {
  set_time_limit(20m)
  tab = open_kitchen()
  wait(9s)
  look(tab, frames: 8)
  (plain, sharp) = (colors_up(tab, 0, 50, 20, 80), colors_up(tab, 3, 50, 20, 80))
  for half in [plain[..60], plain[60..], sharp[..60], sharp[60..]] {
    expect half.any(is_oil) and half.any(is_vinegar)
  }

  expect coat_pixels(sharp) >= 8 and coat_pixels(plain) == 0
}

test "the whisk goes where it's held, and leaves when it's let go" {
  set_time_limit(8m)
  tab = open_kitchen()
  point_in(tab, 2, 44, 112)
  tab.pointer_down()
  wait(1s)
  look(tab)

  // The wires meet at their tip, and again at the handle.
  expect colors_up(tab, 2, 44, 94, 98).any(is_steel)
  expect is_steel(color_in(tab, 2, 43, 170)) and not is_steel(color_in(tab, 1, 43, 170))

  // A stroke that strays over the next jar leaves that one's whisk alone.
  point_in(tab, 1, 44, 112)
  wait(1s)
  look(tab)
  expect not is_steel(color_in(tab, 1, 43, 170)) and not is_steel(color_in(tab, 2, 43, 170))

  point_in(tab, 2, 44, 112)
  tab.pointer_up()
  wait(1s)
  look(tab)
  expect not is_steel(color_in(tab, 2, 43, 170))
}

test "a press on the page's title, or in a jar's neck, leaves the jar's clock running" {
  set_time_limit(20m)
  tab = open_kitchen()
  for jar in 1..4 { tab.click("Empty jar {jar + 1}") }
  wait(8s)

  var clocks = List<Text>()
  for (left, top) in [(108.0, 25.0), on_canvas(tab, 0, 44, 138)] {
    tab.point_at(css("canvas"), left, top)
    tab.pointer_down()
    wait(500ms)
    tab.pointer_up()
    wait(500ms)
    clocks.push(tab.texts(css(".clock"))[0])
  }

  expect clocks == ["0:02", "0:03"]
}

// Taking up a whisk ends a pause, which is a quick way to tell.
fn takes_whisk(tab: BrowserTab, jar: Int, x: F64, y: F64) -> Bool {
  if tab.attribute("Pause", "aria-pressed") != "true" { tab.click("Pause") }
  point_in(tab, jar, x, y)
  tab.pointer_down()
  tab.pointer_up()
  tab.attribute("Pause", "aria-pressed") != "true"
}

test "a press takes up a whisk anywhere on a jar, and nowhere else" {
  set_time_limit(8m)
  tab = open_kitchen()
  for jar in 0..4 {
    for x in [-6.0, 10.0, 78.0, 94.0] {
      for y in [-12.0, 2.0, 70.0, 142.0, 152.0] {
        expect takes_whisk(tab, jar, x, y) == (0 < x < 88 and 0 < y < 146)
      }
    }
  }
}

test "the picture comes back after the GPU is lost" {
  set_time_limit(8m)
  tab = open_kitchen()
  tab.lose_gpu(missing_for: 3s)
  wait(2500ms)
  expect tab.is_visible("This page needs WebGPU.")
  expect test_tabs.becomes_true(5s, () => not tab.is_visible("This page needs WebGPU."))
  look(tab)
  expect is_vinegar(color_in(tab, 0, 50, 6))
}

test "the cards time each recipe, and the plain one separates first" {
  set_time_limit(30m)
  tab = open_kitchen()
  expect tab.texts(css(".verdict")) == List.filled(4, "Separated")
  expect tab.texts(css(".droplets")) == List.filled(4, "1 droplet")
  expect tab.texts(css(".clock")) == List.filled(4, "not timed")

  // The whisks come out after six and a half seconds.
  wait(25s)
  expect marked_jars(tab) == []
  expect tab.texts(css(".verdict")) == ["Separated after", "Blended", "Blended", "Blended"]
  clocks = tab.texts(css(".clock"))
  expect "0:03" < clocks[0] < "0:18" and clocks[1..] == ["0:18", "0:18", "0:18"]
  coated = tab.texts(css(".coverage")).filter_map(text => text.cut('%').0.to_int())
  expect coated[0] == 0 and 0 < coated[1] < coated[2] < coated[3] <= 100

  // The pools' segments have passed the mark only in the jar that has separated.
  has_passed = List.filled_by(4, jar => {
    card = ".jar:nth-of-type({jar + 1})"
    mark = tab.bounding_box(css("{card} .mark"))
    pools = css("{card} .pool")
    tab.count(pools) > 0 and tab.bounding_boxes(pools).any(pool => pool.x + pool.width >= mark.x)
  })

  expect has_passed == [true, false, false, false]
  tab.click("Notebook")
  expect tab.texts(css("tbody td, tbody th"))
    == ["4", "4", "0", "Standard", clocks[0], clocks[0], "1"]
  tab.click("Close")

  tab.click("Whisk jar 2")
  wait(1s)
  expect tab.texts(css(".clock")) == [clocks[0], "0:00", "0:19", "0:19"]

  whisk_by_hand(tab, 0)
  expect tab.texts(css(".verdict"))[0] == "Blended" and marked_jars(tab) == [1]
  tab.click("Whisk all")
  wait(1s)
  expect tab.texts(css(".clock")) == List.filled(4, "0:00") and marked_jars(tab) == []
}

// The numbers of the jars whose cards say "custom".
fn marked_jars(tab: BrowserTab) -> List<Int> {
  [1, 2, 3, 4].filter(jar => tab.has_text(css(".jar:nth-of-type({jar})"), "custom"))
}

// Returns the first jar's final time.
fn wait_until_separated(tab: BrowserTab) -> Text {
  for _ in 0..120 {
    wait(250ms)
    if tab.texts(css(".verdict"))[0] == "Separated after" { return tab.texts(css(".clock"))[0] }
  }

  panic("it has no final time after half a minute")
}

fn notebook_rows(tab: BrowserTab) -> List<Text> {
  tab.click("Notebook")
  headings = tab.texts(css("thead th"))
  expect headings == ["Oil", "Vinegar", "Mustard", "Whisking", "Longest", "Latest", "Tries"]
  expect tab.has_text(css(".notebook"), "Standard means")
  expect not tab.overflows_horizontally(css("td", text: "Standard"))
  rows = tab.texts(css("tbody td, tbody th")).chunks(7).map(cells => cells.join(" "))
  tab.click("Close")
  rows.sorted()
}

test "a time by hand is marked on its card, and has its own row in the notebook" {
  set_time_limit(30m)
  tab = open_kitchen()
  for jar in 1..4 { tab.click("Empty jar {jar + 1}") }
  first = wait_until_separated(tab)
  standard = "4 4 0 Standard {first} {first} 1"
  expect marked_jars(tab) == [] and notebook_rows(tab) == [standard]

  whisk_by_hand(tab, 0)
  by_hand = wait_until_separated(tab)
  custom = "4 4 0 Custom {by_hand} {by_hand} 1"
  expect marked_jars(tab) == [1] and notebook_rows(tab) == [custom, standard]

  tab.click("Whisk jar 1")
  wait(3s)
  expect marked_jars(tab) == []
  second = wait_until_separated(tab)
  expect marked_jars(tab) == []
  expect notebook_rows(tab) == [custom, "4 4 0 Standard {max(first, second)} {second} 2"]
}

test "a whisk that's lowered slowly marks the card once it's in the dressing" {
  set_time_limit(20m)
  tab = open_kitchen()
  for jar in 1..=3 { tab.click("Empty jar {jar}") }
  wait(8s)

  // A mouse moves by whole pixels, which are only small enough for a creep in a large window.
  tab.resize(1728, 1080)
  point_in(tab, 3, 44, 124)
  tab.pointer_down()
  wait(1s)

  // The whisk's tip meets the surface in the 40th move.
  for move in 1..=46 {
    point_in(tab, 3, 44, 124 - F64(move) / 4)
    wait(50ms)
    if move == 38 { expect marked_jars(tab) == [] }
  }

  expect tab.texts(css(".clock"))[3] == "0:04" and marked_jars(tab) == [4]
}

fn droplet_count(tab: BrowserTab) -> Int {
  tab.texts(css(".droplets"))[0].cut(' ').0.to_int() else panic("the card has no count")
}

// A whisk soon tears the oil, but the old time stands for over a second, until it has blended.
fn expect_round_in_25_seconds(tab: BrowserTab, time: Str) {
  wait(24s)
  expect droplet_count(tab) < 5 and tab.texts(css(".clock"))[0] == time
  wait(2s)
  expect droplet_count(tab) > 20
  wait(1s)
  expect tab.texts(css(".clock"))[0] == "0:00"
}

test "no round starts while the magnifier is on, or for 25 seconds after" {
  set_time_limit(40m)
  expect_round_held_off("Magnify", "Magnify")
}

test "no round starts while the notebook is open, or for 25 seconds after" {
  set_time_limit(40m)
  expect_round_held_off("Notebook", "Close")
}

fn expect_round_held_off(start: Str, stop: Str) {
  tab = open_kitchen()
  for jar in 1..4 { tab.click("Empty jar {jar + 1}") }
  time = wait_until_separated(tab)
  wait(10s)

  tab.click(start)
  for _ in 0..60 {
    wait(1s)
    expect tab.texts(css(".clock"))[0] == time
  }

  tab.click(stop)
  expect_round_in_25_seconds(tab, time)
}

test "a look during a pause starts the 25 seconds afresh too" {
  set_time_limit(40m)
  buttons = each(["Magnify", "Magnify"], ["Notebook", "Close"])
  tab = open_kitchen()
  for jar in 1..4 { tab.click("Empty jar {jar + 1}") }
  time = wait_until_separated(tab)
  wait(5s)

  tab.click("Pause")
  for button in buttons { tab.click(button) }
  tab.click("Pause")
  expect_round_in_25_seconds(tab, time)
}

fn whisk_by_hand(tab: BrowserTab, jar: Int) {
  point_in(tab, jar, 44, 60)
  tab.pointer_down()
  for k in 0..30 {
    point_in(tab, jar, 44 + 28 * F64(k).cos(), 55 + 28 * F64(k).sin())
    wait(100ms)
  }

  tab.pointer_up()
}

test "a jar can be emptied, and poured full of a new recipe" {
  set_time_limit(8m)
  tab = open_kitchen()
  tab.click("Empty jar 2")
  wait(200ms)
  expect tab.texts(css(".verdict"))[1] == "Empty" and tab.is_disabled("Add mustard to jar 2")

  tab.click("Add vinegar to jar 2")
  wait(700ms)
  look(tab)
  expect is_vinegar(color_in(tab, 1, 45, 80)) and not is_vinegar(color_in(tab, 1, 60, 30))

  tab.click("Add vinegar to jar 2")
  wait(2s)
  expect tab.texts(css(".verdict"))[1] == "Needs oil"
  tab.click("Add oil to jar 2")
  wait(600ms)
  look(tab)
  expect is_oil(color_in(tab, 1, 45, 80)) and is_vinegar(color_in(tab, 1, 72, 20))
  expect tab.texts(css(".jar:nth-of-type(2) .spoons")) == ["1", "2", "0"]
}

test "mustard falls in as a paste" {
  set_time_limit(8m)
  tab = open_kitchen()
  for button in ["Empty jar 1", "Add vinegar to jar 1", "Add mustard to jar 1"] {
    tab.click(button)
  }

  wait(3s)
  look(tab, frames: 8)
  is_paste =
    [color_in(tab, 0, 45, 60), color_in(tab, 0, 44, 1)].map(c => c.g > 120 and c.r > c.b + 60)
  expect is_paste == [true, true]
}

test "the magnifier shows the cells, and the room that a border has for mustard" {
  set_time_limit(8m)
  tab = open_kitchen()
  tab.click("Pause")
  tab.click("Magnify")
  point_in(tab, 0, 44, 48)
  look(tab)

  // The lens makes each cell five times as wide. The plain jar's sockets are all empty.
  sockets = colors_up(tab, 0, 45.5, 33, 63)
  expect sockets.any(c => 120 < c.r < 160 and 90 < c.g < 125) and not sockets.any(is_mustard)
  expect is_vinegar(color_in(tab, 0, 46.5, 25.5)) and is_oil(color_in(tab, 0, 46.5, 70.5))
  expect color_in(tab, 0, 49, 73).r < color_in(tab, 0, 46.5, 70.5).r - 30

  // The last jar's mustard needs a moment to reach its border.
  tab.click("Pause")
  wait(200ms)
  tab.click("Pause")
  point_in(tab, 3, 44, 48)
  look(tab)
  expect [35.5, 40.5, 45.5].any(x => colors_up(tab, 3, x, 43, 58).count(is_mustard) >= 3)
}

// Without the lens, this point is all oil, and the same from one pixel to the next. With the lens
// over it, the dark lines between the cells cross it. A line may straddle two pixels, so they're
// added in pairs.
fn is_magnified(tab: BrowserTab, jar: Int) -> Bool {
  look(tab)
  reds = colors_up(tab, jar, 46.5, 62, 74).map(c => Int(c.r))
  pairs = List.filled_by(reds.size - 1, k => reds[k] + reds[k + 1])
  (pairs.max() else 0) - (pairs.min() else 0) > 40
}

test "the arrow keys take the magnifier to each jar, and up and down, but not off the picture" {
  set_time_limit(20m)
  tab = open_kitchen()
  tab.press_in("Pause", "enter")
  tab.press_in("Magnify", "enter")
  expect is_magnified(tab, 1) and not is_magnified(tab, 0)
  for _ in 0..12 { tab.press("left") }
  expect is_magnified(tab, 0) and not is_magnified(tab, 1)

  for _ in 0..20 { tab.press("left") }
  for _ in 0..30 { tab.press("right") }
  expect is_magnified(tab, 2)
  for _ in 0..12 { tab.press("right") }
  expect is_magnified(tab, 3)

  for _ in 0..12 { tab.press("down") }
  expect not is_magnified(tab, 3)
  for _ in 0..20 { tab.press("up") }
  expect is_magnified(tab, 3)
}

test "the Tab key reaches every tip that the mouse can" {
  set_time_limit(8m)
  tab = open_kitchen()
  tab.press_in("Pause", "enter")
  tab.focus("Notebook")
  var shown = 0
  while not tab.is_focused("Empty jar 4") {
    tab.press("tab")
    if tab.count(css("[data-tip]:focus")) == 1 and tab.is_visible(role(:tooltip)) { shown += 1 }
  }

  expect shown == tab.count(css("[data-tip]"))
}

test "nothing happens during a pause" {
  set_time_limit(8m)
  tab = open_kitchen()
  tab.click("Pause")
  wait(2s)
  expect tab.texts(css(".droplets")) == List.filled(4, "1 droplet")
  tab.click("Pause")
  wait(2s)
  expect not tab.texts(css(".droplets")).has("1 droplet")
}

test "the kitchen stands still in a hidden tab, and doesn't catch up afterward" {
  set_time_limit(8m)
  tab = open_kitchen()
  for jar in 1..=3 { tab.click("Empty jar {jar}") }
  wait(8s)
  expect tab.texts(css(".clock"))[3] == "0:01"
  tab.hide()
  wait(10s)
  tab.show()
  wait(1s)
  expect tab.texts(css(".clock"))[3] == "0:02"
}

test "a card agrees with its jar during a pause, whichever step that comes at" {
  set_time_limit(8m)
  tab = open_kitchen()
  tab.click("Empty jar 1")
  for spoons in 1..=10 {
    tab.click("Add oil to jar 1")
    wait(50ms)
    tab.click("Pause")
    wait(50ms)
    expect tab.texts(css(".spoons"))[..3] == ["{spoons}", "0", "0"]
  }
}

test "on a phone, the counter scrolls sideways and the page doesn't" {
  set_time_limit(8m)
  tab = open_kitchen()
  tab.resize(390, 760)
  expect tab.overflows_horizontally(css(".counter")) and not tab.overflows_horizontally(css("html"))
}

// A phone shows the first two jars. Those that a test doesn't use are emptied, to make it quicker.
fn open_on_phone(jars_used: Int) -> BrowserTab {
  tab = open_kitchen(has_touch_screen: true)
  for jar in jars_used..4 { tab.tap("Empty jar {jar + 1}") }
  tab.resize(390, 760)
  tab
}

fn touch_in(tab: BrowserTab, jar: Int, x: F64, y: F64, finger: Int = 1) {
  (left, top) = on_canvas(tab, jar, x, y)
  tab.finger_down(css("canvas"), left, top, finger: finger)
}

fn slide_to(tab: BrowserTab, jar: Int, x: F64, y: F64, finger: Int = 1) {
  (left, top) = on_canvas(tab, jar, x, y)
  tab.finger_move(css("canvas"), left, top, finger: finger)
}

test "a finger whisks a jar without scrolling the counter, and its clock starts when it lifts" {
  set_time_limit(20m)
  tab = open_on_phone(1)

  // Holding the whisk still keeps it out of the opening race.
  touch_in(tab, 0, 70, 112)
  wait(2s)
  expect tab.texts(css(".verdict"))[0] == "Separated"

  for k in 3..30 {
    slide_to(tab, 0, 44 + 28 * F64(k).cos(), 55 + 28 * F64(k).sin())
    wait(100ms)
  }

  expect tab.texts(css(".verdict"))[0] == "Blended" and tab.texts(css(".clock"))[0] == "0:00"
  expect tab.bounding_box(css("canvas")).x == 0

  tab.finger_up()
  wait(1500ms)
  expect tab.texts(css(".clock"))[0] == "0:01"
}

test "on a phone, the mark is large and in view, and moves no button" {
  set_time_limit(20m)
  tab = open_on_phone(1)
  wait(3s)
  buttons = tab.bounding_boxes(css(".jar button"))
  expect marked_jars(tab) == []

  touch_in(tab, 0, 44, 48)
  wait(200ms)
  tab.finger_up()
  wait(200ms)
  expect marked_jars(tab) == [1] and tab.bounding_boxes(css(".jar button")) == buttons

  (mark, clock) = (tab.bounding_box(css(".custom")), tab.bounding_boxes(css(".clock"))[0])
  expect mark.height >= 16 and mark.width >= 50 and 0 <= mark.x < 390 - mark.width
  expect clock.y - 4 <= mark.y + mark.height <= clock.y
}

test "a second finger doesn't disturb a drag, and an interrupted touch lets go of the whisk" {
  set_time_limit(20m)
  tab = open_on_phone(2)
  touch_in(tab, 0, 44, 112)
  wait(100ms)
  touch_in(tab, 1, 44, 112, finger: 2)
  slide_to(tab, 1, 30, 112, finger: 2)
  wait(100ms)
  tab.finger_up(finger: 2)
  wait(2500ms)
  look(tab)

  // The first whisk is still where it's held, and the second jar's routine has gone on.
  expect is_steel(color_in(tab, 0, 43, 170))
  expect tab.texts(css(".verdict"))[..2] == ["Separated", "Blended"]

  tab.cancel_touch()
  wait(1s)
  look(tab)
  expect not is_steel(color_in(tab, 0, 43, 170))

  touch_in(tab, 0, 44, 112, finger: 2)
  wait(1s)
  look(tab)
  expect is_steel(color_in(tab, 0, 43, 170))
}

test "no button or key for looking at the jars moves a whisk that's being held" {
  set_time_limit(20m)
  tab = open_on_phone(1)
  touch_in(tab, 0, 44, 112)
  wait(500ms)
  for (button, keys) in [
    ("Magnify", "enter right right down down enter"),
    ("Pause", "enter enter"),
    ("Notebook", "enter escape"),
  ] {
    tab.focus(button)
    for key in keys.split(' ') { tab.press(key) }
    wait(300ms)
    look(tab)
    expect is_steel(color_in(tab, 0, 43, 170))
  }
}

// ## Comparing recipes

fn form_amounts(tab: BrowserTab) -> List<Text> {
  tab.texts(css(".amount b")).chunks(3).map(spoons => spoons.join(","))
}

fn card_amounts(tab: BrowserTab) -> List<Text> {
  tab.texts(css(".spoons")).chunks(3).map(spoons => spoons.join(","))
}

// `jar` is counted from 1, as on the page.
fn choose(tab: BrowserTab, jar: Int, oil: Int, vinegar: Int, mustard: Int) {
  had = tab.texts(css(".amount b"))[3 * jar - 3..3 * jar].filter_map(text => text.to_int())
  changes = [("vinegar", vinegar - had[1]), ("oil", oil - had[0]), ("mustard", mustard - had[2])]

  // Amounts go down first, to make room.
  for (name, change) in changes.sorted_by(one => one.1 > 0) {
    way = if change < 0 { "Less" } else { "More" }
    for _ in 0..change.abs() { tab.click("{way} {name} in jar {jar}") }
  }
}

fn refusal(tab: BrowserTab) -> Text {
  reason = tab.texts(css("#refusal")).join("")
  expect tab.is_disabled("Start") == (reason != "")
  reason
}

fn standing(tab: BrowserTab) -> Text { tab.texts(css(".standing [role=status]")).join("") }

test "the form starts from the jars, says why Start is refused, and changes nothing" {
  set_time_limit(20m)
  tab = open_kitchen()
  opening: List<Text> = ["4,4,0", "4,4,1", "4,4,2", "4,4,4"]
  tab.click("Compare")
  expect form_amounts(tab) == opening and refusal(tab) == ""
  expect [1, 2, 3, 4].all(jar => tab.is_checked("Include jar {jar}"))
  expect tab.texts(css(".segmented [aria-pressed=true]")) == ["3 rounds"]

  choose(tab, 1, 6, 2, 0)
  tab.click("Copy to all from jar 1")
  expect form_amounts(tab) == List.filled(4, "6,2,0")
  expect refusal(tab) == "Jars 1 and 2 are alike. Change one, or leave it out."
  for (jar, mustard) in [(2, 1), (3, 2), (4, 4)] { choose(tab, jar, 6, 2, mustard) }
  expect form_amounts(tab) == ["6,2,0", "6,2,1", "6,2,2", "6,2,4"] and refusal(tab) == ""

  choose(tab, 1, 6, 4, 0)
  expect form_amounts(tab)[0] == "6,4,0" and tab.is_disabled("More vinegar in jar 1")
  choose(tab, 1, 0, 4, 0)
  expect refusal(tab) == "Jar 1 needs oil. Add some, or leave it out."
  tab.click("Include jar 1")
  expect refusal(tab) == ""
  for jar in [2, 3] { tab.click("Include jar {jar}") }
  expect refusal(tab) == "Choose at least two jars."

  wait(4s)
  tab.click("Close")
  wait(4s)
  expect card_amounts(tab) == opening and standing(tab) == "" and marked_jars(tab) == []
  expect tab.texts(css(".clock")) == List.filled(4, "0:01")

  tab.click("Compare")
  expect form_amounts(tab) == opening and refusal(tab) == ""
}

test "Enter on a checkbox does nothing, and Enter on Start starts" {
  set_time_limit(20m)
  tab = open_kitchen()
  wait(9s)
  tab.click("Compare")
  expect tab.is_focused("Include jar 1")
  tab.press("enter")
  wait(1s)
  expect tab.is_visible("Compare recipes") and tab.is_checked("Include jar 1")
  expect standing(tab) == "" and tab.texts(css(".clock")) == List.filled(4, "0:03")

  tab.press("space")
  expect not tab.is_checked("Include jar 1")
  tab.press_in("Start", "enter")
  wait(1s)
  expect standing(tab) == "Round 1 of 3" and disabled_buttons(tab) == [1, 8, 8, 8]
  expect tab.count(css("dialog")) == 0 and marked_jars(tab) == []
  expect tab.texts(css(".clock"))[0] == "0:04"
}

test "no key starts a comparison from any of the form's controls but Start" {
  set_time_limit(20m)
  key = each("enter", "space")
  tab = open_kitchen()
  tab.click("Pause")
  tab.click("Compare")
  var controls = List<Text>()
  for _ in 0..tab.count(css("form :is(input, select, textarea, button):enabled")) {
    controls.push(tab.name_of(css(":focus")))
    tab.press("tab")
  }

  // The form is opened afresh for each control, so that Start is never refused.
  for control in controls {
    tab.press_in(control, key)
    wait(50ms)
    expect (standing(tab) != "") == (control == "Start")
    if tab.is_visible("Close") { tab.click("Close") }
    tab.click("Compare")
  }

  expect standing(tab) == "Round 1 of 3"
}

fn disabled_buttons(tab: BrowserTab) -> List<Int> {
  [1, 2, 3, 4].map(jar => tab.count(css(".jar:nth-of-type({jar}) button:disabled")))
}

test "Start ends a pause and keeps the chosen jars from the cook, until Stop" {
  set_time_limit(20m)
  tab = open_kitchen()
  for jar in [3, 4] { tab.click("Empty jar {jar}") }
  wait(50ms)
  tab.click("Pause")
  tab.click("Compare")
  choose(tab, 1, 6, 2, 0)
  for jar in [3, 4] { tab.click("Include jar {jar}") }
  tab.click("5 rounds")
  tab.click("Start")
  wait(50ms)
  expect tab.count(css("dialog")) == 0 and tab.attribute("Pause", "aria-pressed") != "true"
  expect standing(tab) == "Round 1 of 5"
    and card_amounts(tab) == ["6,2,0", "4,4,1", "0,0,0", "0,0,0"]
  expect [1, 2, 3, 4].filter(jar => tab.has_text(css(".jar:nth-of-type({jar})"), "comparing"))
    == [1, 2]

  // An empty jar can't take mustard, and has nothing to take out.
  expect disabled_buttons(tab) == [8, 8, 4, 4]
  expect [0, 1, 2, 3].map(jar => takes_whisk(tab, jar, 44, 48)) == [false, false, true, true]
  tab.click("Compare")
  expect refusal(tab) == "A comparison is under way. Stop it, or wait for it to end."
  tab.click("Close")

  tab.click("Pause")
  tab.click("Stop")
  wait(50ms)
  expect standing(tab) == "No verdict: stopped before three rounds were finished"
  expect tab.attribute("Pause", "aria-pressed") == "true" and not tab.is_visible("Stop")
  expect disabled_buttons(tab) == [1, 0, 4, 4] and not tab.is_visible("comparing")
  expect takes_whisk(tab, 0, 44, 48)
}

// These recipes have one spoonful of vinegar and no mustard, so they soon separate.
fn start_quick_comparison(tab: BrowserTab, oils: [Int], rounds: Int) {
  for jar in 1..=4 { tab.click("Empty jar {jar}") }
  wait(50ms)
  tab.click("Compare")
  for jar in 1..=4 {
    if oils.get(jar - 1) is some(oil) {
      choose(tab, jar, oil, 1, 0)
    } else {
      tab.click("Include jar {jar}")
    }
  }

  tab.click("{rounds} rounds")
  tab.click("Start")
  wait(50ms)
}

// Returns the final times of the first few jars.
fn wait_for_times(tab: BrowserTab, jars: Int) -> List<Text> {
  for _ in 0..240 {
    wait(250ms)
    if tab.texts(css(".verdict"))[..jars].all(verdict => verdict == "Separated after") {
      return tab.texts(css(".clock"))[..jars]
    }
  }

  panic("they have no final times after a minute")
}

fn expect_round_in_3_seconds(tab: BrowserTab, round: Int, rounds: Int) {
  wait(2500ms)
  expect standing(tab) == "Round {round - 1} of {rounds}"
  wait(750ms)
  expect standing(tab) == "Round {round} of {rounds}"
}

test "the magnifier, the notebook and a pause hold back the next round" {
  set_time_limit(40m)
  tab = open_kitchen()
  start_quick_comparison(tab, [4, 5], 3)
  for k, (start, stop) in [("Magnify", "Magnify"), ("Notebook", "Close")] {
    tab.click(start)
    times = wait_for_times(tab, 2)
    wait(4s)
    expect tab.texts(css(".clock"))[..2] == times
    tab.click(stop)

    tab.click("Pause")
    wait(4s)
    tab.click("Pause")
    expect_round_in_3_seconds(tab, k + 2, 3)
  }
}

// Touched or not, this batch wavers back to "Blended" about seven seconds after the dip.
test "a dip that's too light to blend a jar leaves its final time, though the jar wavers later" {
  set_time_limit(30m)
  tab = open_kitchen()
  for jar in 1..=4 { tab.click("Empty jar {jar}") }
  wait(240ms)
  tab.click("Compare")
  choose(tab, 1, 9, 1, 3)
  choose(tab, 2, 1, 1, 0)
  for jar in [3, 4] { tab.click("Include jar {jar}") }
  click_each(tab, ["Start", "Stop"])
  tab.click("Empty jar 2")
  wait(24_400ms)
  expect tab.texts(css(".verdict"))[0] == "Separated after"

  point_in(tab, 0, 44, 136)
  tab.pointer_down()
  wait(400ms)
  tab.pointer_up()
  var verdicts = List<Text>()
  for _ in 0..48 {
    wait(250ms)
    expect tab.texts(css(".clock"))[0] == "0:17" and marked_jars(tab) == []
    verdicts.push(tab.texts(css(".verdict"))[0])
  }

  expect verdicts.has("Blended") and notebook_rows(tab) == ["9 1 3 Standard 0:17 0:17 1"]
  whisk_by_hand(tab, 0)
  expect tab.texts(css(".clock"))[0] == "0:00" and marked_jars(tab) == [1]
}

fn expect_on_phone(tab: BrowserTab, target: Str, count: Int) {
  boxes = tab.bounding_boxes(target)
  expect boxes.size == count
  expect boxes.all(box => box.x >= 0 and box.width > 0 and box.x + box.width <= 390)
  for k, box in boxes { expect not boxes[..k].any(other => other.overlaps(box)) }
}

fn seconds_in(time: Str) -> F64 {
  (minutes, seconds) = time.cut(':')
  60 * (minutes.to_float() else panic("it's no time"))
    + (seconds?.to_float() else panic("it's no time"))
}

test "on a phone, an open table fills with five rounds of four recipes, and holds none back" {
  set_time_limit(60m)
  tab = open_kitchen()
  tab.resize(390, 760)
  start_quick_comparison(tab, [3, 4, 5, 6], 5)
  expect standing(tab) == "Round 1 of 5"
  expect_on_phone(tab, css("main > header button, .standing [role=status]"), 7)
  expect tab.bounding_box("Stop").y < 200

  tab.click("Compare")
  expect tab.texts(css(".scores td")).count(cell => cell == "–") == 24
  var rounds = List<List<Text>>()
  for round in 1..=5 {
    rounds.push(wait_for_times(tab, 4))
    if round < 5 { expect_round_in_3_seconds(tab, round + 1, 5) }
  }

  // The table and the dots have the times that the cards showed.
  cells = tab.texts(css(".scores tbody :is(td, th)")).chunks(7).list()
  (dots, track) = (tab.bounding_boxes(css(".dot")), tab.bounding_boxes(css(".track"))[0])
  expect tab.texts(css(".tick")) == ["0:00", "0:10", "0:20", "0:30"]
  for jar in 0..4 {
    times = rounds.map(round => round[jar])
    expect cells[jar][0].replace("\u{a0}", " ") == "{jar + 3} oil, 1 vinegar, 0 mustard"
    expect cells[jar][1..] == times + [times.sorted()[2]]
    for round, time in times {
      dot = dots[5 * jar + round]
      expect (dot.x + dot.width / 2 - track.x - track.width * seconds_in(time) / 30).abs() < 1.5
    }
  }

  expect tab.has_text(css(".scores"), "five sixths") and refusal(tab) == ""
  expect_on_phone(tab, css(".scores tbody :is(td, th)"), 28)
  expect_on_phone(tab, css(".choice button, .amount > span, form footer button"), 42)
  expect [".compare", ".figures"].all(box => not tab.overflows_horizontally(css(box)))

  verdict = standing(tab)
  expect verdict.ends_with("lasts longest") or verdict.starts_with("Too close to call between")
  tab.click("Close the results")

  // Each jar's minus for mustard is at zero.
  expect not tab.is_visible("Stop") and disabled_buttons(tab) == [1, 1, 1, 1]

  // The table outlasts the jars.
  tab.click("Empty jar 1")
  wait(50ms)
  tab.click("Compare")
  expect tab.texts(css(".scores tbody :is(td, th)")).chunks(7).list() == cells
  expect tab.texts(css(".scores h2")) == [verdict]
}

fn expect_recipes_apart(tab: BrowserTab, within: Str) {
  names = css("{within} .named-recipe")
  expect tab.texts(names).map(name => name.replace("\u{a0}", " "))
    == [5, 7, 8, 9].map(oil => "{oil} oil, 1 vinegar, 0 mustard")
  expect_on_phone(tab, names, 4)

  // Each is on one line.
  expect tab.bounding_boxes(names).all(box => box.height < 28 and box.y >= 0)
  expect not tab.overflows_horizontally(css(within))
}

test "on a phone, each of four recipes that are too close to call is apart and unbroken" {
  set_time_limit(40m)
  tab = open_on_phone(4)
  start_quick_comparison(tab, [5, 7, 8, 9], 3)
  for round in 1..=3 {
    _ = wait_for_times(tab, 4)
    if round < 3 { expect_round_in_3_seconds(tab, round + 1, 3) }
  }

  expect standing(tab).starts_with("Too close to call between")
  expect_recipes_apart(tab, ".standing")
  expect not tab.overflows_horizontally(css("html"))
  tab.tap("Compare")
  expect_recipes_apart(tab, ".scores h2")
  expect not tab.overflows_horizontally(css(".compare"))
}

// ## The top bar

const windows = [(375, 553), (390, 664), (667, 320), (844, 390), (820, 600), (1280, 800)]

// All of the top bar ends above ten spoonfuls, so no scrolling can bring a jar under it.
fn expect_dressings_in_view(tab: BrowserTab) {
  others = [320, 481, 568, 864, 1024, 1920].flat_map(
    width => [280, 480, 600, 720, 1080].map(height => (width, height))
  )
  for (width, height) in windows + others {
    tab.resize(width, height)
    tab.scroll_by(css(".counter"), 0, 999)
    surface = tab.bounding_box(css("canvas")).y + on_canvas(tab, 0, 0, 120).1
    parts = tab.bounding_boxes(css("main > header, main > header *"))
    expect parts.size > 10 and parts.filter(part => part.y + part.height > surface) == []
    expect not tab.overflows_horizontally(css("html"))
  }
}

test "the top bar hides no dressing, whatever it says, with a mouse or a touch screen" {
  set_time_limit(20m)
  tab = open_kitchen(has_touch_screen: each(false, true))
  for buttons in [["Magnify", "Pause"], ["Compare", "Start"], ["Magnify", "Stop"]] {
    click_each(tab, buttons)
    expect_dressings_in_view(tab)
  }

  expect standing(tab).starts_with("No verdict")
}

test "the top bar hides no dressing, before a comparison, during it or with the longest verdict" {
  set_time_limit(40m)
  tab = open_on_phone(4)
  expect_dressings_in_view(tab)
  start_quick_comparison(tab, [5, 7, 8, 9], 3)
  expect standing(tab) == "Round 1 of 3"
  expect_dressings_in_view(tab)

  for round in 1..=3 {
    _ = wait_for_times(tab, 4)
    if round < 3 { expect_round_in_3_seconds(tab, round + 1, 3) }
  }

  expect tab.count(css(".standing .named-recipe")) == 4
  expect_dressings_in_view(tab)

  // Jar 4 is full. Taking up its whisk ends a pause.
  for (width, height) in windows {
    tab.resize(width, height)
    tab.tap("Pause")
    expect tab.attribute("Pause", "aria-pressed") == "true"
    tab.scroll_by(css(".counter"), 864, 0)
    touch_in(tab, 3, 44, 118)
    tab.finger_up()
    expect tab.attribute("Pause", "aria-pressed") != "true"

    // The page scrolls down to the cards' last buttons, and back up to all of the top bar's.
    for (way, buttons) in [(1.0, ".jar:last-of-type button"), (-1.0, "main > header button")] {
      tab.scroll_by(css(".counter"), 0, 999 * way)
      for box in tab.bounding_boxes(css(buttons)) {
        expect 0 <= box.x <= F64(width) - box.width and 0 <= box.y <= F64(height) - box.height
      }
    }
  }

  tab.resize(375, 553)
  expect_verdict_put_away(tab, () => tab.tap("Put the verdict away"))
}

// Only the box goes, and it's back with the next Start.
fn expect_verdict_put_away(tab: BrowserTab, press: fn()) {
  click_each(tab, ["Pause", "Notebook"])
  (verdict, kept) = (standing(tab), tab.texts(css(".jar, .notebook")))
  tab.click("Close")
  press()
  wait(200ms)
  expect tab.count(css(".standing")) == 0 and tab.attribute("Pause", "aria-pressed") == "true"
  tab.click("Notebook")
  expect tab.texts(css(".jar, .notebook")) == kept

  click_each(tab, ["Close", "Compare"])
  expect tab.texts(css(".scores h2")) == [verdict] and tab.count(css(".scores tbody tr")) == 4
  click_each(tab, ["Start"])
  expect standing(tab) == "Round 1 of 3" and tab.texts(css(".standing button")) == ["Stop"]
  click_each(tab, ["Stop"])
  expect tab.is_visible("Put the verdict away")
}

test "the keyboard puts away the box of a comparison that was stopped" {
  set_time_limit(8m)
  tab = open_kitchen()
  click_each(tab, ["Compare", "Start", "Stop"])
  for key in ["enter", "space"] {
    expect_verdict_put_away(tab, () => {
      tab.focus("Whisk all")
      tab.press("tab")
      tab.press(key)
    })
  }
}

// ## Taking a spoonful out

fn enabled_minuses(tab: BrowserTab) -> List<Ingredient> {
  Ingredient.all.filter(one => tab.is_enabled("Take {one.name} from jar 1"))
}

// The page obeys on its next frame.
fn click_each(tab: BrowserTab, buttons: [Str]) {
  for button in buttons {
    tab.click(button)
    wait(50ms)
  }
}

test "a minus ends a pause, lowers its own jar's level, and clears its clock alone" {
  set_time_limit(20m)
  tab = open_kitchen()
  for jar in [2, 4] { tab.click("Empty jar {jar}") }
  expect wait_until_separated(tab) == "0:13"
  click_each(tab, ["Pause", "Take oil from jar 1"])
  expect tab.attribute("Pause", "aria-pressed") != "true"
  expect card_amounts(tab) == ["3,4,0", "0,0,0", "4,4,2", "0,0,0"]
  expect tab.texts(css(".clock"))[..3] == ["not timed", "not timed", "0:13"]

  wait(2s)
  look(tab, frames: 8)
  expect is_oil(color_in(tab, 0, 60, 78)) and not colors_up(tab, 0, 60, 88, 96).any(is_oil)
  expect colors_up(tab, 2, 60, 88, 96).any(is_oil)
  expect notebook_rows(tab) == ["4 4 0 Standard 0:13 0:13 1"]
}

test "a minus is disabled at zero, and for the last liquid under mustard" {
  set_time_limit(8m)
  tab = open_kitchen()
  for jar in 1..=4 { click_each(tab, ["Empty jar {jar}"]) }
  click_each(tab, ["Add oil to jar 1"])
  wait(900ms)
  expect tab.texts(css(".verdict"))[0] == "Needs vinegar" and enabled_minuses(tab) == [:oil]
  click_each(tab, ["Take oil from jar 1"])
  expect tab.texts(css(".verdict"))[0] == "Empty" and enabled_minuses(tab) == []

  click_each(tab, ["Add oil to jar 1", "Add mustard to jar 1"])
  wait(4s)
  expect card_amounts(tab)[0] == "1,0,1" and enabled_minuses(tab) == [:mustard]
  click_each(tab, ["Take mustard from jar 1"])
  expect card_amounts(tab)[0] == "1,0,0" and enabled_minuses(tab) == [:oil]
  click_each(tab, ["Take oil from jar 1"])
  expect tab.texts(css(".verdict"))[0] == "Empty" and enabled_minuses(tab) == []
}

test "the keyboard reaches a minus, which makes room in a full jar" {
  set_time_limit(8m)
  tab = open_kitchen()
  click_each(tab, ["Add oil to jar 2", "Add oil to jar 2"])
  pluses: List<Text> = ["Add oil to jar 2", "Add vinegar to jar 2"]
  expect pluses.all(plus => tab.is_disabled(plus))

  tab.focus("Take oil from jar 2")
  for key in ["tab", "enter", "space", "tab", "tab", "enter"] {
    tab.press(key)
    wait(50ms)
  }

  expect card_amounts(tab) == ["4,4,0", "6,2,0", "4,4,2", "4,4,4"]
  expect pluses.all(plus => tab.is_enabled(plus))
  expect tab.texts(css(".coverage"))[1] == "0% of edge coated"
}

test "on a phone, a card shows each amount, its name and both its buttons, for a finger" {
  set_time_limit(8m)
  tab = open_on_phone(1)
  parts = css(".jar:nth-of-type(1) .ingredient > *")
  expect_on_phone(tab, parts, 9)
  expect tab.bounding_boxes(parts).all(box => box.y + box.height <= 760)
  expect tab.texts(css(".held"))[..3] == ["4 oil", "4 vinegar", "0 mustard"]

  // A finger near the edge that a minus shares with its plus still finds the minus.
  minus = tab.bounding_box("Take oil from jar 1")
  expect minus.width >= 28 and minus.height >= 36
  for _ in 0..4 {
    tab.finger_down("Take oil from jar 1", minus.width - 2, minus.height / 2)
    tab.finger_up()
    wait(50ms)
  }

  for _ in 0..6 { tab.tap("Add vinegar to jar 1") }
  wait(50ms)
  expect tab.texts(css(".held"))[..3] == ["0 oil", "10 vinegar", "0 mustard"]
  expect_on_phone(tab, parts, 9)
}

test "the notebook's note names every way to start a routine, and every way to spoil one" {
  set_time_limit(8m)
  tab = open_kitchen()
  tab.click("Notebook")
  expect tab.has_text(css(".notebook"), "(from Whisk, Whisk all, Compare or an automatic round)")
  expect tab.has_text(css(".notebook"), "nothing added or taken out and nobody taking hold")
  expect tab.has_text(css(".notebook"), "no held whisk has been in the dressing since")
}

// ## Looks

test "on a phone, all of a notebook's row can be read without scrolling sideways" {
  set_time_limit(20m)
  tab = open_on_phone(1)
  time = wait_until_separated(tab)
  tab.tap("Notebook")
  cells = css("tbody td, tbody th")
  expect tab.texts(cells) == ["4", "4", "0", "Standard", time, time, "1"]
  expect_on_phone(tab, cells, 7)
  expect [".notebook", ".figures"].all(box => not tab.overflows_horizontally(css(box)))
  expect not tab.overflows_horizontally(css("td", text: "Standard"))
}

test "on a touch screen, each jar's part of the form stays inside its box" {
  set_time_limit(8m)
  tab = open_on_phone(4)
  tab.tap("Compare")
  tab.tap("Include jar 4")
  expect_on_phone(tab, css(".choice button, .amount > span, form footer button"), 42)
  for jar in 1..=4 {
    expect not tab.overflows_horizontally(css(".choice:nth-child({jar})"))
  }

  expect not tab.overflows_horizontally(css(".compare"))
}

test "on a phone, the round and Stop are in view, and a chosen jar's amounts fit their card" {
  set_time_limit(8m)
  tab = open_on_phone(4)
  tab.tap("Compare")
  tab.tap("Start")
  wait(500ms)
  expect disabled_buttons(tab) == [8, 8, 8, 8] and standing(tab) == "Round 1 of 3"
  expect Ingredient.all.all(one => not tab.overflows_horizontally("Add {one.name} to jar 1"))
  expect_on_phone(tab, css(".jar:nth-of-type(1) .held"), 3)
  expect_on_phone(tab, css("main > header button, .standing [role=status]"), 7)
  expect tab.bounding_box("Stop").y < 200
}

// The first jar has just been whisked into a few droplets and many specks.
fn open_with_specks() -> BrowserTab {
  tab = open_kitchen()
  for jar in 2..=4 { tab.click("Empty jar {jar}") }
  wait(50ms)
  tab.click("Compare")
  choose(tab, 1, 1, 9, 0)
  choose(tab, 2, 1, 1, 0)
  for jar in [3, 4] { tab.click("Include jar {jar}") }
  tab.click("Start")
  wait(8s)
  expect droplet_count(tab) > 80
  tab
}

test "the bar of sizes is filled to its end, and no segment is too thin to show its oil" {
  set_time_limit(20m)
  tab = open_with_specks()
  bar = tab.bounding_box(css(".jar:nth-of-type(1) .sizes"))
  segments = tab.bounding_boxes(css(".jar:nth-of-type(1) :is(.droplet, .rest)"))
  expect segments.size > 10 and segments.all(segment => segment.width > 1.9)
  expect (segments.sum(segment => segment.width) - bar.width).abs() < 1
  expect tab.count(css(".jar:nth-of-type(3) :is(.droplet, .rest)")) == 0
}

test "no droplet shows in the glass's foot" {
  set_time_limit(20m)
  tab = open_kitchen()
  for jar in 1..=3 { tab.click("Empty jar {jar}") }
  wait(7s)
  look(tab, frames: 8)
  inside = List.filled_by(60, x => color_in(tab, 3, F64(x) + 14, 3))
  foot = List.filled_by(60, x => color_in(tab, 3, F64(x) + 14, -3).g)
  expect inside.any(is_oil) and inside.any(is_vinegar)
  expect (foot.max() else 255) - (foot.min() else 0) < 25
}

test "droplets that are too small for an outline show as faint specks" {
  set_time_limit(20m)
  tab = open_with_specks()
  look(tab, frames: 8)
  var specks = 0
  for x in 24..72 by 4 {
    line = colors_up(tab, 0, F64(x) + 0.5, 10, 110)
    for k in 2..line.size - 2 {
      is_faint = 70 < line[k].g < 130
      if is_faint and line[k - 2].g < 45 and line[k + 2].g < 45 { specks += 1 }
    }
  }

  expect specks >= 6
}
