// A comparison on the page, from Start to its table.
import test_tabs { css, wait }
import ./visitor {
  all_jars, card_amounts, choose, disabled_buttons, expect_on_phone, expect_round_in_3_seconds,
  is_paused, jars_marked, on_card, open_kitchen, open_on_phone, refusal, standing, start_comparison,
  takes_whisk, wait_for_times,
}
import ../../recipe { Ingredient }

with test_tabs

fn seconds_in(time: Str) -> F64 {
  (minutes, seconds) = time.cut(':')
  60 * (minutes.to_float() else panic("it's no time"))
    + (seconds?.to_float() else panic("it's no time"))
}

test "Start ends a pause and keeps the chosen jars from the cook, until Stop" {
  set_time_limit(20m)
  tab = open_kitchen(kept: [1, 2])
  wait(50ms)
  tab.click("Pause")
  tab.click("Compare")
  choose(tab, 1, 6, 2, 0)
  for jar in [3, 4] { tab.click("Include jar {jar}") }
  tab.click("5 rounds")
  tab.click("Start")
  wait(50ms)
  expect tab.count(css("dialog")) == 0 and not is_paused(tab)
  expect standing(tab) == "Round 1 of 5"
    and card_amounts(tab) == ["6,2,0", "4,4,1", "0,0,0", "0,0,0"]
  expect jars_marked(tab, "comparing") == [1, 2]

  // An empty jar can't take mustard, and has nothing to take out.
  expect disabled_buttons(tab) == [8, 8, 4, 4]
  expect all_jars.map(jar => takes_whisk(tab, jar, 44, 48)) == [false, false, true, true]
  tab.click("Compare")
  expect refusal(tab) == "A comparison is under way. Stop it, or wait for it to end."
  tab.click("Close")

  tab.click("Pause")
  tab.click("Stop")
  wait(50ms)
  expect standing(tab) == "No verdict: stopped before three rounds were finished"
  expect is_paused(tab) and not tab.is_visible("Stop")
  expect disabled_buttons(tab) == [1, 0, 4, 4] and not tab.is_visible("comparing")
  expect takes_whisk(tab, 1, 44, 48)

  // The table lasts only until a reload.
  tab.click("Compare")
  expect tab.count(css(".results")) == 1
  tab.reload()
  tab.click("Compare")
  expect tab.count(css(".results")) == 0 and standing(tab) == ""
}

test "on a phone, the round and Stop are in view, and a chosen jar's amounts fit their card" {
  set_time_limit(8m)
  tab = open_on_phone()
  tab.tap("Compare")
  tab.tap("Start")
  wait(500ms)
  expect disabled_buttons(tab) == [8, 8, 8, 8] and standing(tab) == "Round 1 of 3"
  expect Ingredient.all.all(one => not tab.overflows_horizontally("Add {one.name} to jar 1"))
  expect_on_phone(tab, on_card(1, ".held"), 3)
  expect_on_phone(tab, css("main > header button, .standing [role=status]"), 7)
  expect tab.bounding_box("Stop").y < 200
}

test "on a phone, an open table fills with five rounds of four recipes, and holds none back" {
  set_time_limit(60m)
  tab = open_kitchen(kept: [])
  tab.resize(390, 760)
  oils = [3, 4, 5, 6]
  start_comparison(tab, oils.map(oil => (oil, 1, 0)), rounds: 5)
  expect standing(tab) == "Round 1 of 5"
  expect_on_phone(tab, css("main > header button, .standing [role=status]"), 7)
  expect tab.bounding_box("Stop").y < 200

  tab.click("Compare")
  expect tab.texts(css(".results td")).count(cell => cell == "–") == 24
  var rounds = List<List<Text>>()
  for round in 1..=5 {
    rounds.push(wait_for_times(tab, all_jars))
    if round < 5 { expect_round_in_3_seconds(tab, round + 1, 5) }
  }

  // The table and the dots have the times that the cards showed.
  cells = tab.texts(css(".results tbody :is(td, th)")).chunks(7).list()
  (dots, track) = (tab.bounding_boxes(css(".dot")), tab.bounding_boxes(css(".track"))[0])
  expect tab.texts(css(".tick")) == ["0:00", "0:10", "0:20", "0:30"]
  for row, oil in oils {
    times = rounds.map(round => round[row])
    expect cells[row][0].replace("\u{a0}", " ") == "{oil} oil, 1 vinegar, 0 mustard"
    expect cells[row][1..] == times + [times.sorted()[2]]
    for round, time in times {
      dot = dots[5 * row + round]
      expect (dot.x + dot.width / 2 - track.x - track.width * seconds_in(time) / 30).abs() < 1.5
    }
  }

  expect tab.has_text(css(".results"), "five sixths") and refusal(tab) == ""
  expect_on_phone(tab, css(".results tbody :is(td, th)"), 28)
  expect_on_phone(tab, css(".choice button, .amount > span, form footer button"), 42)
  expect [".compare", ".figures"].all(box => not tab.overflows_horizontally(css(box)))

  verdict = standing(tab)
  expect verdict.ends_with("lasts longest") or verdict.starts_with("Too close to call between")
  tab.click("Close the results")

  // Each jar's minus for mustard is at zero.
  expect not tab.is_visible("Stop") and disabled_buttons(tab) == [1, 1, 1, 1]

  // The table outlasts the jars.
  tab.click("Empty jar 1")
  wait(50ms)
  tab.click("Compare")
  expect tab.texts(css(".results tbody :is(td, th)")).chunks(7).list() == cells
  expect tab.texts(css(".results h2")) == [verdict]
}
