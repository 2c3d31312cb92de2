// What a jar's card shows, and what its buttons do.
import test_tabs { BrowserTab, css, wait }
import ./visitor {
  all_jars, card_amounts, click_each, clocks, color_in, colors_up, custom_jars, expect_on_phone,
  heading, headings, is_oil, is_paused, is_vinegar, look, notebook_rows, on_card, open_kitchen,
  open_on_phone, open_with_specks, touch_in, wait_for_time, whisk_by_hand,
}
import ../../recipe { Ingredient }

with test_tabs

fn enabled_minuses(tab: BrowserTab) -> List<Ingredient> {
  Ingredient.all.filter(one => tab.is_enabled("Take {one.name} from jar 1"))
}

// ## Measurements

test "the cards time each recipe, and the plain one separates first" {
  set_time_limit(30m)
  tab = open_kitchen()
  expect headings(tab) == List.filled(4, "Separated")
  expect tab.texts(css(".droplets")) == List.filled(4, "1 droplet")
  expect clocks(tab) == List.filled(4, "not timed")

  // The whisks come out after six and a half seconds.
  wait(25s)
  expect custom_jars(tab) == []
  expect headings(tab) == ["Separated after", "Blended", "Blended", "Blended"]
  times = clocks(tab)
  expect "0:03" < times[0] < "0:18" and times[1..] == ["0:18", "0:18", "0:18"]
  coated = tab.texts(css(".coverage")).filter_map(text => text.cut('%').0.to_int())
  expect coated[0] == 0 and 0 < coated[1] < coated[2] < coated[3] <= 100

  // The pools' segments have passed the mark only in the jar that has separated.
  has_passed = all_jars.map(jar => {
    mark = tab.bounding_box(on_card(jar, ".mark"))
    pools = on_card(jar, ".pool")
    tab.count(pools) > 0 and tab.bounding_boxes(pools).any(pool => pool.x + pool.width >= mark.x)
  })

  expect has_passed == [true, false, false, false]
  tab.click("Notebook")
  expect tab.texts(css("tbody td, tbody th"))
    == ["4", "4", "0", "Standard", times[0], times[0], "1"]
  tab.click("Close")

  tab.click("Whisk jar 2")
  wait(1s)
  expect clocks(tab) == [times[0], "0:00", "0:19", "0:19"]

  whisk_by_hand(tab, 1)
  expect heading(tab, 1) == "Blended" and custom_jars(tab) == [1]
  tab.click("Whisk all")
  wait(1s)
  expect clocks(tab) == List.filled(4, "0:00") and custom_jars(tab) == []
}

test "the bar of sizes is filled to its end, and no segment is too thin to show its oil" {
  set_time_limit(20m)
  tab = open_with_specks()
  bar = tab.bounding_box(on_card(1, ".sizes"))
  segments = tab.bounding_boxes(on_card(1, ":is(.droplet, .rest)"))
  expect segments.size > 10 and segments.all(segment => segment.width > 1.9)
  expect (segments.sum(segment => segment.width) - bar.width).abs() < 1
  expect tab.count(on_card(3, ":is(.droplet, .rest)")) == 0
}

test "a card agrees with its jar during a pause, whichever step that comes at" {
  set_time_limit(8m)
  tab = open_kitchen()
  tab.click("Empty jar 1")
  for spoons in 1..=10 {
    tab.click("Add oil to jar 1")
    wait(50ms)
    tab.click("Pause")
    wait(50ms)
    expect tab.texts(on_card(1, ".spoons")) == ["{spoons}", "0", "0"]
  }
}

// ## Buttons

test "a jar can be emptied, and poured full of a new recipe" {
  set_time_limit(8m)
  tab = open_kitchen()
  tab.click("Empty jar 2")
  wait(200ms)
  expect heading(tab, 2) == "Empty" and tab.is_disabled("Add mustard to jar 2")

  tab.click("Add vinegar to jar 2")
  wait(700ms)
  look(tab)
  expect is_vinegar(color_in(tab, 2, 45, 80)) and not is_vinegar(color_in(tab, 2, 60, 30))

  tab.click("Add vinegar to jar 2")
  wait(2s)
  expect heading(tab, 2) == "Needs oil"
  tab.click("Add oil to jar 2")
  wait(600ms)
  look(tab)
  expect is_oil(color_in(tab, 2, 45, 80)) and is_vinegar(color_in(tab, 2, 72, 20))
  expect tab.texts(on_card(2, ".spoons")) == ["1", "2", "0"]
}

test "a minus ends a pause, lowers its own jar's level, and clears its clock alone" {
  set_time_limit(20m)
  tab = open_kitchen(kept: [1, 3])
  expect wait_for_time(tab, 1) == "0:13"
  click_each(tab, ["Pause", "Take oil from jar 1"])
  expect not is_paused(tab)
  expect card_amounts(tab) == ["3,4,0", "0,0,0", "4,4,2", "0,0,0"]
  expect clocks(tab)[..3] == ["not timed", "not timed", "0:13"]

  wait(2s)
  look(tab, frames: 8)
  expect is_oil(color_in(tab, 1, 60, 78)) and not colors_up(tab, 1, 60, 88, 96).any(is_oil)
  expect colors_up(tab, 3, 60, 88, 96).any(is_oil)
  expect notebook_rows(tab) == ["4 4 0 Standard 0:13 0:13 1"]
}

test "a minus is disabled at zero, and for the last liquid under mustard" {
  set_time_limit(8m)
  tab = open_kitchen(kept: [])
  wait(200ms)
  click_each(tab, ["Add oil to jar 1"])
  wait(900ms)
  expect heading(tab, 1) == "Needs vinegar" and enabled_minuses(tab) == [:oil]
  click_each(tab, ["Take oil from jar 1"])
  expect heading(tab, 1) == "Empty" and enabled_minuses(tab) == []

  click_each(tab, ["Add oil to jar 1", "Add mustard to jar 1"])
  wait(4s)
  expect card_amounts(tab)[0] == "1,0,1" and enabled_minuses(tab) == [:mustard]
  click_each(tab, ["Take mustard from jar 1"])
  expect card_amounts(tab)[0] == "1,0,0" and enabled_minuses(tab) == [:oil]
  click_each(tab, ["Take oil from jar 1"])
  expect heading(tab, 1) == "Empty" and enabled_minuses(tab) == []
}

test "the keyboard reaches a minus, which makes room in a full jar" {
  set_time_limit(8m)
  tab = open_kitchen()
  click_each(tab, ["Add oil to jar 2", "Add oil to jar 2"])
  pluses: List<Text> = ["Add oil to jar 2", "Add vinegar to jar 2"]
  expect pluses.all(plus => tab.is_disabled(plus))

  tab.focus("Take oil from jar 2")
  for key in ["tab", "enter", "space", "tab", "tab", "enter"] {
    tab.press(key)
    wait(50ms)
  }

  expect card_amounts(tab) == ["4,4,0", "6,2,0", "4,4,2", "4,4,4"]
  expect pluses.all(plus => tab.is_enabled(plus))
  expect tab.texts(on_card(2, ".coverage")) == ["0% of edge coated"]
}

// ## On a phone

test "on a phone, a card shows each amount, its name and both its buttons, for a finger" {
  set_time_limit(8m)
  tab = open_on_phone(kept: [1])
  parts = on_card(1, ".ingredient > *")
  expect_on_phone(tab, parts, 9)
  expect tab.bounding_boxes(parts).all(box => box.y + box.height <= 760)
  expect tab.texts(on_card(1, ".held")) == ["4 oil", "4 vinegar", "0 mustard"]

  // A finger near the edge that a minus shares with its plus still finds the minus.
  minus = tab.bounding_box("Take oil from jar 1")
  expect minus.width >= 28 and minus.height >= 36
  for _ in 0..4 {
    tab.finger_down("Take oil from jar 1", minus.width - 2, minus.height / 2)
    tab.finger_up()
    wait(50ms)
  }

  for _ in 0..6 { tab.tap("Add vinegar to jar 1") }
  wait(50ms)
  expect tab.texts(on_card(1, ".held")) == ["0 oil", "10 vinegar", "0 mustard"]
  expect_on_phone(tab, parts, 9)
}

test "on a phone, the mark is large and in view, and moves no button" {
  set_time_limit(20m)
  tab = open_on_phone(kept: [1])
  wait(3s)
  buttons = tab.bounding_boxes(css(".jar button"))
  expect custom_jars(tab) == []

  touch_in(tab, 1, 44, 48)
  wait(200ms)
  tab.finger_up()
  wait(200ms)
  expect custom_jars(tab) == [1] and tab.bounding_boxes(css(".jar button")) == buttons

  (mark, time) = (tab.bounding_box(css(".custom")), tab.bounding_box(on_card(1, ".clock")))
  expect mark.height >= 16 and mark.width >= 50 and 0 <= mark.x < 390 - mark.width
  expect time.y - 4 <= mark.y + mark.height <= time.y
}
