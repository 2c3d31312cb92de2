// What the page's tests share: opening the page, pressing things, and reading what it shows.
import test_tabs { BrowserTab, TestColor, css, open_blank_tab, wait }

// These tests count the jars from 1, as the page does.
pub type JarNumber = Int where 1 <= it <= 4

pub const all_jars: List<JarNumber> = [1, 2, 3, 4]

// ## Opening the page

// The jars that aren't kept are emptied, which makes a test quicker.
pub fn open_kitchen(kept: [JarNumber] = all_jars, has_touch_screen: Bool = false) -> BrowserTab {
  tab = open_blank_tab()
  tab.add_gpu()
  if has_touch_screen { tab.add_touch_screen() }
  tab.resize(864, 720)
  tab.visit("/")

  // The test's GPU is slow, so it only draws when `look` asks it to.
  tab.set_gpu_drawing(false)
  for jar in all_jars.filter(one => not kept.has(one)) {
    if has_touch_screen { tab.tap("Empty jar {jar}") } else { tab.click("Empty jar {jar}") }
  }

  tab
}

// A phone shows the first two jars.
pub fn open_on_phone(kept: [JarNumber] = all_jars) -> BrowserTab {
  tab = open_kitchen(kept: kept, has_touch_screen: true)
  tab.resize(390, 760)
  tab
}

// There are this many of them, all within the phone's width, and none is over another.
pub fn expect_on_phone(tab: BrowserTab, target: Str, count: Int) {
  boxes = tab.bounding_boxes(target)
  expect boxes.size == count
  expect boxes.all(box => box.x >= 0 and box.width > 0 and box.x + box.width <= 390)
  for k, box in boxes { expect not boxes[..k].any(other => other.overlaps(box)) }
}

// ## Buttons, the mouse and fingers

// The page obeys on its next frame.
pub fn click_each(tab: BrowserTab, buttons: [Str]) {
  for button in buttons {
    tab.click(button)
    wait(50ms)
  }
}

pub fn is_paused(tab: BrowserTab) -> Bool { tab.attribute("Pause", "aria-pressed") == "true" }

// Where a point in a jar's cells is on the canvas. In the usual window a cell is two pixels wide.
pub fn on_canvas(tab: BrowserTab, jar: JarNumber, x: F64, y: F64) -> (F64, F64) {
  canvas = tab.bounding_box(css("canvas"))
  cell = min(canvas.width / 432, canvas.height / 205)
  ((F64(jar) - 0.5) * canvas.width / 4 + (x - 44) * cell, canvas.height - (27 + y) * cell)
}

pub fn point_in(tab: BrowserTab, jar: JarNumber, x: F64, y: F64) {
  (left, top) = on_canvas(tab, jar, x, y)
  tab.point_at(css("canvas"), left, top)
}

pub fn touch_in(tab: BrowserTab, jar: JarNumber, x: F64, y: F64, finger: Int = 1) {
  (left, top) = on_canvas(tab, jar, x, y)
  tab.finger_down(css("canvas"), left, top, finger: finger)
}

// Taking up a whisk ends a pause, which is a quick way to tell.
pub fn takes_whisk(tab: BrowserTab, jar: JarNumber, x: F64, y: F64) -> Bool {
  if not is_paused(tab) { tab.click("Pause") }
  point_in(tab, jar, x, y)
  tab.pointer_down()
  tab.pointer_up()
  not is_paused(tab)
}

pub fn whisk_by_hand(tab: BrowserTab, jar: JarNumber) {
  point_in(tab, jar, 44, 60)
  tab.pointer_down()
  for k in 0..30 {
    point_in(tab, jar, 44 + 28 * F64(k).cos(), 55 + 28 * F64(k).sin())
    wait(100ms)
  }

  tab.pointer_up()
}

// ## The picture

pub fn look(tab: BrowserTab, frames: Int = 3) {
  tab.set_gpu_drawing(true)
  wait(17ms * frames)
  tab.set_gpu_drawing(false)
}

pub fn color_in(tab: BrowserTab, jar: JarNumber, x: F64, y: F64) -> TestColor {
  (left, top) = on_canvas(tab, jar, x, y)
  tab.color_at(css("canvas"), left, top)
}

// Each pixel of an upright line, from one row of a jar to another.
pub fn colors_up(tab: BrowserTab, jar: JarNumber, x: F64, from: Int, to: Int) -> List<TestColor> {
  List.filled_by(2 * (to - from), k => color_in(tab, jar, x, F64(from) + F64(k) / 2))
}

pub fn is_oil(c: TestColor) -> Bool { c.r > 140 and c.r > c.g > 90 and c.b < 70 }

pub fn is_vinegar(c: TestColor) -> Bool { c.r > 60 and c.r > 2 * c.g and c.r > 2 * c.b }

pub fn is_mustard(c: TestColor) -> Bool { c.r > 200 and c.g > 185 and 100 < c.b < c.g - 40 }

// ## The cards and the notebook

// The parts of one jar's card that match a selector.
pub fn on_card(jar: JarNumber, selector: Str) -> Text { css(".jar:nth-of-type({jar}) {selector}") }

pub fn headings(tab: BrowserTab) -> List<Text> { tab.texts(css(".heading")) }

pub fn heading(tab: BrowserTab, jar: JarNumber) -> Text { headings(tab)[jar - 1] }

pub fn clocks(tab: BrowserTab) -> List<Text> { tab.texts(css(".clock")) }

pub fn clock(tab: BrowserTab, jar: JarNumber) -> Text { clocks(tab)[jar - 1] }

pub fn droplet_count(tab: BrowserTab, jar: JarNumber) -> Int {
  tab.texts(css(".droplets"))[jar - 1].cut(' ').0.to_int() else panic("the card has no count")
}

// Each is such as "4,4,0", for oil, vinegar and mustard.
pub fn card_amounts(tab: BrowserTab) -> List<Text> {
  tab.texts(css(".spoons")).chunks(3).map(spoons => spoons.join(","))
}

// How many each card has.
pub fn disabled_buttons(tab: BrowserTab) -> List<Int> {
  all_jars.map(jar => tab.count(on_card(jar, "button:disabled")))
}

pub fn jars_marked(tab: BrowserTab, mark: Str) -> List<JarNumber> {
  all_jars.filter(jar => tab.has_text(on_card(jar, ""), mark))
}

pub fn custom_jars(tab: BrowserTab) -> List<JarNumber> { jars_marked(tab, "custom") }

// Returns these jars' final times, once they all have one.
pub fn wait_for_times(tab: BrowserTab, jars: [JarNumber]) -> List<Text> {
  for _ in 0..120 {
    wait(250ms)
    if jars.all(jar => heading(tab, jar) == "Separated after") {
      return jars.map(jar => clock(tab, jar))
    }
  }

  panic("they have no final times after half a minute")
}

pub fn wait_for_time(tab: BrowserTab, jar: JarNumber) -> Text { wait_for_times(tab, [jar])[0] }

// The open notebook's rows, from the top down.
pub fn rows_shown(tab: BrowserTab) -> List<Text> {
  tab.texts(css("tbody td, tbody th")).chunks(7).map(cells => cells.join(" "))
}

// Opens the notebook, reads it and closes it.
pub fn notebook_rows(tab: BrowserTab) -> List<Text> {
  tab.click("Notebook")
  columns = tab.texts(css("thead th"))
  expect columns == ["Oil", "Vinegar", "Mustard", "Whisking", "Longest", "Latest", "Tries"]
  expect tab.has_text(css(".notebook"), "Standard means")
  expect not tab.overflows_horizontally(css("td", text: "Standard"))
  rows = rows_shown(tab)
  tab.click("Close")
  rows.sorted()
}

// ## Comparisons

// Sets one jar's recipe in Compare's form.
pub fn choose(tab: BrowserTab, jar: JarNumber, oil: Int, vinegar: Int, mustard: Int) {
  had = tab.texts(css(".choice:nth-child({jar}) .amount b")).filter_map(text => text.to_int())
  changes = [("vinegar", vinegar - had[1]), ("oil", oil - had[0]), ("mustard", mustard - had[2])]

  // Amounts go down first, to make room.
  for (name, change) in changes.sorted_by(one => one.1 > 0) {
    way = if change < 0 { "Less" } else { "More" }
    for _ in 0..change.abs() { tab.click("{way} {name} in jar {jar}") }
  }
}

// Why the form won't start, or "" if it will.
pub fn refusal(tab: BrowserTab) -> Text {
  reason = tab.texts(css("#refusal")).join("")
  expect tab.is_disabled("Start") == (reason != "")
  reason
}

// Each recipe is oil, vinegar and mustard. They go in the first jars, and the others are left out.
// A batch's dice come from the step in which it's made, so `delay` chooses them.
pub fn start_comparison(
  tab: BrowserTab,
  recipes: [(Int, Int, Int)],
  rounds: Int = 3,
  delay: Duration = 50ms,
) {
  wait(delay)
  tab.click("Compare")
  for jar in all_jars {
    match recipes.get(jar - 1) {
      some((oil, vinegar, mustard)) => choose(tab, jar, oil, vinegar, mustard)
      none => tab.click("Include jar {jar}")
    }
  }

  tab.click("{rounds} rounds")
  click_each(tab, ["Start"])
}

// The words in the top bar's box, or "" if there's no box.
pub fn standing(tab: BrowserTab) -> Text { tab.texts(css(".standing [role=status]")).join("") }

pub fn expect_round_in_3_seconds(tab: BrowserTab, round: Int, rounds: Int) {
  wait(2500ms)
  expect standing(tab) == "Round {round - 1} of {rounds}"
  wait(750ms)
  expect standing(tab) == "Round {round} of {rounds}"
}

// The first jar has just been whisked into a few droplets and many specks.
pub fn open_with_specks() -> BrowserTab {
  tab = open_kitchen(kept: [])
  start_comparison(tab, [(1, 9, 0), (1, 1, 0)])
  wait(7950ms)
  expect droplet_count(tab, 1) > 80
  tab
}
