// The notebook's rows and its note.
import test_tabs { css, wait }
import ./visitor {
  custom_jars, expect_on_phone, notebook_rows, open_kitchen, open_on_phone, rows_shown,
  wait_for_time, whisk_by_hand,
}

with test_tabs

test "a time by hand is marked on its card, and has its own row in the notebook" {
  set_time_limit(30m)
  tab = open_kitchen(kept: [1])
  first = wait_for_time(tab, 1)
  standard = "4 4 0 Standard {first} {first} 1"
  expect custom_jars(tab) == [] and notebook_rows(tab) == [standard]

  whisk_by_hand(tab, 1)
  by_hand = wait_for_time(tab, 1)
  custom = "4 4 0 Custom {by_hand} {by_hand} 1"
  expect custom_jars(tab) == [1] and notebook_rows(tab) == [custom, standard]

  tab.click("Whisk jar 1")
  wait(3s)
  expect custom_jars(tab) == []
  second = wait_for_time(tab, 1)
  expect custom_jars(tab) == []
  expect notebook_rows(tab) == [custom, "4 4 0 Standard {max(first, second)} {second} 2"]
}

test "an open notebook fills as jars separate, sorts by a heading, and is cleared by a reload" {
  set_time_limit(30m)
  tab = open_kitchen(kept: [1, 2])
  (plain, sharp) = ("4 4 0 Standard 0:13 0:13 1", "4 4 1 Standard 0:19 0:19 1")
  tab.click("Notebook")
  expect tab.is_visible("A recipe is written down here when it separates.")
  wait(21s)
  expect rows_shown(tab) == [plain]
  wait(6s)
  expect rows_shown(tab) == [sharp, plain]
  tab.click("Mustard")
  expect rows_shown(tab) == [plain, sharp]

  tab.reload()
  tab.click("Notebook")
  expect tab.is_visible("A recipe is written down here when it separates.")
}

test "the notebook's note names every way to start a routine, and every way to spoil one" {
  set_time_limit(8m)
  tab = open_kitchen()
  tab.click("Notebook")
  expect tab.has_text(css(".notebook"), "(from Whisk, Whisk all, Compare or an automatic round)")
  expect tab.has_text(css(".notebook"), "nothing added or taken out and nobody taking hold")
  expect tab.has_text(css(".notebook"), "no held whisk has been in the dressing since")
}

test "on a phone, all of a notebook's row can be read without scrolling sideways" {
  set_time_limit(20m)
  tab = open_on_phone(kept: [1])
  time = wait_for_time(tab, 1)
  tab.tap("Notebook")
  cells = css("tbody td, tbody th")
  expect tab.texts(cells) == ["4", "4", "0", "Standard", time, time, "1"]
  expect_on_phone(tab, cells, 7)
  expect [".notebook", ".figures"].all(box => not tab.overflows_horizontally(css(box)))
  expect not tab.overflows_horizontally(css("td", text: "Standard"))
}
