// What stops the kitchen, or holds a round back: a pause, a hidden tab and studying.
import test_tabs { BrowserTab, css, wait }
import ./visitor {
  clock, clocks, droplet_count, expect_round_in_3_seconds, open_kitchen, start_comparison,
  wait_for_time, wait_for_times,
}

with test_tabs

// A whisk soon tears the oil, but the old time stands for over a second, until it has blended.
fn expect_automatic_round_in_25_seconds(tab: BrowserTab, time: Str) {
  wait(24s)
  expect droplet_count(tab, 1) < 5 and clock(tab, 1) == time
  wait(2s)
  expect droplet_count(tab, 1) > 20
  wait(1s)
  expect clock(tab, 1) == "0:00"
}

fn expect_automatic_round_held_off(start: Str, stop: Str) {
  tab = open_kitchen(kept: [1])
  time = wait_for_time(tab, 1)
  wait(10s)

  tab.click(start)
  for _ in 0..60 {
    wait(1s)
    expect clock(tab, 1) == time
  }

  tab.click(stop)
  expect_automatic_round_in_25_seconds(tab, time)
}

test "nothing happens during a pause" {
  set_time_limit(8m)
  tab = open_kitchen()
  tab.click("Pause")
  wait(2s)
  expect tab.texts(css(".droplets")) == List.filled(4, "1 droplet")
  tab.click("Pause")
  wait(2s)
  expect not tab.texts(css(".droplets")).has("1 droplet")
}

test "the kitchen stands still in a hidden tab, and doesn't catch up afterward" {
  set_time_limit(8m)
  tab = open_kitchen(kept: [4])
  wait(8s)
  expect clock(tab, 4) == "0:01"
  tab.hide()
  wait(10s)
  tab.show()
  wait(1s)
  expect clock(tab, 4) == "0:02"
}

test "no automatic round starts while the magnifier is on, or for 25 seconds after" {
  set_time_limit(40m)
  expect_automatic_round_held_off("Magnify", "Magnify")
}

test "no automatic round starts while the notebook is open, or for 25 seconds after" {
  set_time_limit(40m)
  expect_automatic_round_held_off("Notebook", "Close")
}

test "a look during a pause starts the 25 seconds afresh too" {
  set_time_limit(40m)
  buttons = each(["Magnify", "Magnify"], ["Notebook", "Close"])
  tab = open_kitchen(kept: [1])
  time = wait_for_time(tab, 1)
  wait(5s)

  tab.click("Pause")
  for button in buttons { tab.click(button) }
  tab.click("Pause")
  expect_automatic_round_in_25_seconds(tab, time)
}

test "the magnifier, the notebook and a pause hold back a comparison's next round" {
  set_time_limit(40m)
  tab = open_kitchen(kept: [])
  start_comparison(tab, [(4, 1, 0), (5, 1, 0)])
  for k, (start, stop) in [("Magnify", "Magnify"), ("Notebook", "Close")] {
    tab.click(start)
    times = wait_for_times(tab, [1, 2])
    wait(4s)
    expect clocks(tab)[..2] == times
    tab.click(stop)

    tab.click("Pause")
    wait(4s)
    tab.click("Pause")
    expect_round_in_3_seconds(tab, k + 2, 3)
  }
}
