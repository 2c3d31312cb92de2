// Compare's form, up to the press of Start.
import test_tabs { BrowserTab, css, wait }
import ./visitor {
  all_jars, card_amounts, choose, click_each, clock, clocks, custom_jars, disabled_buttons,
  expect_on_phone, open_kitchen, open_on_phone, refusal, standing,
}

with test_tabs

fn form_amounts(tab: BrowserTab) -> List<Text> {
  tab.texts(css(".amount b")).chunks(3).map(spoons => spoons.join(","))
}

test "the form starts from the jars, says why Start is refused, and changes nothing" {
  set_time_limit(20m)
  tab = open_kitchen()
  opening: List<Text> = ["4,4,0", "4,4,1", "4,4,2", "4,4,4"]
  tab.click("Compare")
  expect form_amounts(tab) == opening and refusal(tab) == ""
  expect all_jars.all(jar => tab.is_checked("Include jar {jar}"))
  expect tab.texts(css(".segmented [aria-pressed=true]")) == ["3 rounds"]

  choose(tab, 1, 6, 2, 0)
  tab.click("Copy to all from jar 1")
  expect form_amounts(tab) == List.filled(4, "6,2,0")
  expect refusal(tab) == "Jars 1 and 2 are alike. Change one, or leave it out."
  for (jar, mustard) in [(2, 1), (3, 2), (4, 4)] { choose(tab, jar, 6, 2, mustard) }
  expect form_amounts(tab) == ["6,2,0", "6,2,1", "6,2,2", "6,2,4"] and refusal(tab) == ""

  choose(tab, 1, 6, 4, 0)
  expect form_amounts(tab)[0] == "6,4,0" and tab.is_disabled("More vinegar in jar 1")
  choose(tab, 1, 0, 4, 0)
  expect refusal(tab) == "Jar 1 needs oil. Add some, or leave it out."
  tab.click("Include jar 1")
  expect refusal(tab) == ""
  for jar in [2, 3] { tab.click("Include jar {jar}") }
  expect refusal(tab) == "Choose at least two jars."

  wait(4s)
  tab.click("Close")
  wait(4s)
  expect card_amounts(tab) == opening and standing(tab) == "" and custom_jars(tab) == []
  expect clocks(tab) == List.filled(4, "0:01")

  tab.click("Compare")
  expect form_amounts(tab) == opening and refusal(tab) == ""
}

test "Escape closes the form, starts nothing, and forgets what was chosen" {
  set_time_limit(8m)
  tab = open_kitchen()
  click_each(tab, ["Compare", "More oil in jar 1", "Include jar 2", "5 rounds"])
  expect form_amounts(tab)[0] == "5,4,0" and not tab.is_checked("Include jar 2")
  tab.press("escape")
  wait(50ms)
  expect tab.count(css("dialog")) == 0 and standing(tab) == ""

  tab.click("Compare")
  expect form_amounts(tab) == ["4,4,0", "4,4,1", "4,4,2", "4,4,4"]
  expect tab.is_checked("Include jar 2")
  expect tab.texts(css(".segmented [aria-pressed=true]")) == ["3 rounds"]
}

test "Enter on a checkbox does nothing, and Enter on Start starts" {
  set_time_limit(20m)
  tab = open_kitchen()
  wait(9s)
  tab.click("Compare")
  expect tab.is_focused("Include jar 1")
  tab.press("enter")
  wait(1s)
  expect tab.is_visible("Compare recipes") and tab.is_checked("Include jar 1")
  expect standing(tab) == "" and clocks(tab) == List.filled(4, "0:03")

  tab.press("space")
  expect not tab.is_checked("Include jar 1")
  tab.press_in("Start", "enter")
  wait(1s)
  expect standing(tab) == "Round 1 of 3" and disabled_buttons(tab) == [1, 8, 8, 8]
  expect tab.count(css("dialog")) == 0 and custom_jars(tab) == []
  expect clock(tab, 1) == "0:04"
}

test "no key starts a comparison from any of the form's controls but Start" {
  set_time_limit(20m)
  key = each("enter", "space")
  tab = open_kitchen()
  tab.click("Pause")
  tab.click("Compare")
  var controls = List<Text>()
  for _ in 0..tab.count(css("form :is(input, select, textarea, button):enabled")) {
    controls.push(tab.name_of(css(":focus")))
    tab.press("tab")
  }

  // The form is opened afresh for each control, so that Start is never refused.
  for control in controls {
    tab.press_in(control, key)
    wait(50ms)
    expect (standing(tab) != "") == (control == "Start")
    if tab.is_visible("Close") { tab.click("Close") }
    tab.click("Compare")
  }

  expect standing(tab) == "Round 1 of 3"
}

test "on a touch screen, each jar's part of the form stays inside its box" {
  set_time_limit(8m)
  tab = open_on_phone()
  tab.tap("Compare")
  tab.tap("Include jar 4")
  expect_on_phone(tab, css(".choice button, .amount > span, form footer button"), 42)
  for jar in all_jars {
    expect not tab.overflows_horizontally(css(".choice:nth-child({jar})"))
  }

  expect not tab.overflows_horizontally(css(".compare"))
}
