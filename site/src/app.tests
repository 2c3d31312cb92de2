// The page as a whole. The tests of its parts are in page/tests.
import test_tabs { css, role }
import ./page/tests/visitor { open_kitchen }

with test_tabs

test "the Tab key reaches every tip that the mouse can" {
  set_time_limit(8m)
  tab = open_kitchen()
  tab.press_in("Pause", "enter")
  tab.focus("Notebook")
  var shown = 0
  while not tab.is_focused("Empty jar 4") {
    tab.press("tab")
    if tab.count(css("[data-tip]:focus")) == 1 and tab.is_visible(role(:tooltip)) { shown += 1 }
  }

  expect shown == tab.count(css("[data-tip]"))
}

test "on a phone, the counter scrolls sideways and the page doesn't" {
  set_time_limit(8m)
  tab = open_kitchen()
  tab.resize(390, 760)
  expect tab.overflows_horizontally(css(".counter")) and not tab.overflows_horizontally(css("html"))
}
