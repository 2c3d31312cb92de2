// The top bar, and its box for a comparison's round and verdict.
import test_tabs { BrowserTab, css, wait }
import ./visitor {
  all_jars, click_each, expect_on_phone, expect_round_in_3_seconds, is_paused, on_canvas,
  open_kitchen, open_on_phone, standing, start_comparison, touch_in, wait_for_times,
}

with test_tabs

const windows = [(375, 553), (390, 664), (667, 320), (844, 390), (820, 600), (1280, 800)]

// All of the top bar ends above ten spoonfuls, so no scrolling can bring a jar under it.
fn expect_dressings_in_view(tab: BrowserTab) {
  others = [320, 481, 568, 864, 1024, 1920].flat_map(
    width => [280, 480, 600, 720, 1080].map(height => (width, height))
  )
  for (width, height) in windows + others {
    tab.resize(width, height)
    tab.scroll_by(css(".counter"), 0, 999)
    surface = tab.bounding_box(css("canvas")).y + on_canvas(tab, 1, 0, 120).1
    parts = tab.bounding_boxes(css("main > header, main > header *"))
    expect parts.size > 10 and parts.filter(part => part.y + part.height > surface) == []
    expect not tab.overflows_horizontally(css("html"))
  }
}

// These four recipes are too close to call, so their verdict is the longest that there is.
const close_oils = [5, 7, 8, 9]

fn expect_recipes_apart(tab: BrowserTab, within: Str) {
  names = css("{within} .named-recipe")
  expect tab.texts(names).map(name => name.replace("\u{a0}", " "))
    == close_oils.map(oil => "{oil} oil, 1 vinegar, 0 mustard")
  expect_on_phone(tab, names, 4)

  // Each is on one line.
  expect tab.bounding_boxes(names).all(box => box.height < 28 and box.y >= 0)
  expect not tab.overflows_horizontally(css(within))
}

// Only the box goes, and it's back with the next Start.
fn expect_verdict_put_away(tab: BrowserTab, press: fn()) {
  click_each(tab, ["Pause", "Notebook"])
  (verdict, kept) = (standing(tab), tab.texts(css(".jar, .notebook")))
  tab.click("Close")
  press()
  wait(200ms)
  expect tab.count(css(".standing")) == 0 and is_paused(tab)
  tab.click("Notebook")
  expect tab.texts(css(".jar, .notebook")) == kept

  click_each(tab, ["Close", "Compare"])
  expect tab.texts(css(".results h2")) == [verdict] and tab.count(css(".results tbody tr")) == 4
  click_each(tab, ["Start"])
  expect standing(tab) == "Round 1 of 3" and tab.texts(css(".standing button")) == ["Stop"]
  click_each(tab, ["Stop"])
  expect tab.is_visible("Put the verdict away")
}

test "the top bar hides no dressing, whatever it says, with a mouse or a touch screen" {
  set_time_limit(20m)
  tab = open_kitchen(has_touch_screen: each(false, true))
  for buttons in [["Magnify", "Pause"], ["Compare", "Start"], ["Magnify", "Stop"]] {
    click_each(tab, buttons)
    expect_dressings_in_view(tab)
  }

  expect standing(tab).starts_with("No verdict")
}

// One test covers all of this, since the comparison takes minutes to sit through.
test "the longest verdict is unbroken on a phone, and the top bar hides no dressing at any stage" {
  set_time_limit(40m)
  tab = open_on_phone(kept: [])
  expect_dressings_in_view(tab)
  start_comparison(tab, close_oils.map(oil => (oil, 1, 0)))
  expect standing(tab) == "Round 1 of 3"
  expect_dressings_in_view(tab)

  for round in 1..=3 {
    _ = wait_for_times(tab, all_jars)
    if round < 3 { expect_round_in_3_seconds(tab, round + 1, 3) }
  }

  tab.resize(390, 760)
  tab.scroll_by(css(".counter"), 0, -999)
  expect standing(tab).starts_with("Too close to call between")
  expect_recipes_apart(tab, ".standing")
  expect not tab.overflows_horizontally(css("html"))
  tab.tap("Compare")
  expect_recipes_apart(tab, ".results h2")
  expect not tab.overflows_horizontally(css(".compare"))
  tab.tap("Close the results")
  expect_dressings_in_view(tab)

  // Jar 4 is full. Taking up its whisk ends a pause.
  for (width, height) in windows {
    tab.resize(width, height)
    tab.tap("Pause")
    expect is_paused(tab)
    tab.scroll_by(css(".counter"), 864, 0)
    touch_in(tab, 4, 44, 118)
    tab.finger_up()
    expect not is_paused(tab)

    // The page scrolls down to the cards' last buttons, and back up to all of the top bar's.
    for (way, buttons) in [(1.0, ".jar:last-of-type button"), (-1.0, "main > header button")] {
      tab.scroll_by(css(".counter"), 0, 999 * way)
      for box in tab.bounding_boxes(css(buttons)) {
        expect 0 <= box.x <= F64(width) - box.width and 0 <= box.y <= F64(height) - box.height
      }
    }
  }

  tab.resize(375, 553)
  expect_verdict_put_away(tab, () => tab.tap("Put the verdict away"))
}

test "the keyboard puts away the box of a comparison that was stopped" {
  set_time_limit(8m)
  tab = open_kitchen()
  click_each(tab, ["Compare", "Start", "Stop"])
  for key in ["enter", "space"] {
    expect_verdict_put_away(tab, () => {
      tab.focus("Whisk all")
      tab.press("tab")
      tab.press(key)
    })
  }
}

test "Whisk all's tip follows a comparison, and a box that's put away stays away" {
  set_time_limit(8m)
  tab = open_kitchen()
  expect tab.attribute("Whisk all", "data-tip") == "Every jar gets the same strokes."
  click_each(tab, ["Compare", "Start"])
  expect tab.attribute("Whisk all", "data-tip")
    == "The jars that are left out get the same strokes."
  click_each(tab, ["Stop"])
  expect tab.attribute("Whisk all", "data-tip") == "Every jar gets the same strokes."

  expect tab.count(css(".standing")) == 1
  for button in ["Put the verdict away", "Compare", "Close", "Whisk all"] {
    click_each(tab, [button])
    expect tab.count(css(".standing")) == 0
  }
}
