// Whisking by hand, with a mouse or a finger.
import test_tabs { BrowserTab, TestColor, css, wait }
import ./visitor {
  JarNumber, all_jars, click_each, clock, color_in, colors_up, custom_jars, heading, headings, look,
  notebook_rows, on_canvas, open_kitchen, open_on_phone, point_in, start_comparison, takes_whisk,
  touch_in, whisk_by_hand,
}

with test_tabs

fn is_steel(c: TestColor) -> Bool { c.r > 170 and c.b >= c.r and c.g >= c.r }

fn slide_to(tab: BrowserTab, jar: JarNumber, x: F64, y: F64, finger: Int = 1) {
  (left, top) = on_canvas(tab, jar, x, y)
  tab.finger_move(css("canvas"), left, top, finger: finger)
}

// ## With a mouse

test "a press takes up a whisk anywhere on a jar, and nowhere else" {
  set_time_limit(8m)
  tab = open_kitchen()
  for jar in all_jars {
    for x in [-6.0, 10.0, 78.0, 94.0] {
      for y in [-12.0, 2.0, 70.0, 142.0, 152.0] {
        expect takes_whisk(tab, jar, x, y) == (0 < x < 88 and 0 < y < 146)
      }
    }
  }
}

test "the whisk goes where it's held, and leaves when it's let go" {
  set_time_limit(8m)
  tab = open_kitchen()
  point_in(tab, 3, 44, 112)
  tab.pointer_down()
  wait(1s)
  look(tab)

  // The wires meet at their tip, and again at the handle.
  expect colors_up(tab, 3, 44, 94, 98).any(is_steel)
  expect is_steel(color_in(tab, 3, 43, 170)) and not is_steel(color_in(tab, 2, 43, 170))

  // A stroke that strays over the next jar leaves that one's whisk alone.
  point_in(tab, 2, 44, 112)
  wait(1s)
  look(tab)
  expect not is_steel(color_in(tab, 2, 43, 170)) and not is_steel(color_in(tab, 3, 43, 170))

  point_in(tab, 3, 44, 112)
  tab.pointer_up()
  wait(1s)
  look(tab)
  expect not is_steel(color_in(tab, 3, 43, 170))
}

test "a press on the page's title, or in a jar's neck, leaves the jar's clock running" {
  set_time_limit(20m)
  tab = open_kitchen(kept: [1])
  wait(8s)

  var times = List<Text>()
  for (left, top) in [(108.0, 25.0), on_canvas(tab, 1, 44, 138)] {
    tab.point_at(css("canvas"), left, top)
    tab.pointer_down()
    wait(500ms)
    tab.pointer_up()
    wait(500ms)
    times.push(clock(tab, 1))
  }

  expect times == ["0:02", "0:03"]
}

test "a whisk that's lowered slowly marks the card once it's in the dressing" {
  set_time_limit(20m)
  tab = open_kitchen(kept: [4])
  wait(8s)

  // A mouse moves by whole pixels, which are only small enough for a creep in a large window.
  tab.resize(1728, 1080)
  point_in(tab, 4, 44, 124)
  tab.pointer_down()
  wait(1s)

  // The whisk's tip meets the surface in the 40th move.
  for move in 1..=46 {
    point_in(tab, 4, 44, 124 - F64(move) / 4)
    wait(50ms)
    if move == 38 { expect custom_jars(tab) == [] }
  }

  expect clock(tab, 4) == "0:04" and custom_jars(tab) == [4]
}

// Touched or not, this batch wavers back to "Blended" about seven seconds after the dip.
test "a dip that's too light to blend a jar leaves its final time, though the jar wavers later" {
  set_time_limit(30m)
  tab = open_kitchen(kept: [])
  start_comparison(tab, [(9, 1, 3), (1, 1, 0)], delay: 240ms)
  click_each(tab, ["Stop"])
  tab.click("Empty jar 2")
  wait(24_400ms)
  expect heading(tab, 1) == "Separated after"

  point_in(tab, 1, 44, 136)
  tab.pointer_down()
  wait(400ms)
  tab.pointer_up()
  var seen = List<Text>()
  for _ in 0..48 {
    wait(250ms)
    expect clock(tab, 1) == "0:17" and custom_jars(tab) == []
    seen.push(heading(tab, 1))
  }

  expect seen.has("Blended") and notebook_rows(tab) == ["9 1 3 Standard 0:17 0:17 1"]
  whisk_by_hand(tab, 1)
  expect clock(tab, 1) == "0:00" and custom_jars(tab) == [1]
}

// ## With a finger

test "a finger whisks a jar without scrolling the counter, and its clock starts when it lifts" {
  set_time_limit(20m)
  tab = open_on_phone(kept: [1])

  // Holding the whisk still keeps it out of the opening race.
  touch_in(tab, 1, 70, 112)
  wait(2s)
  expect heading(tab, 1) == "Separated"

  for k in 3..30 {
    slide_to(tab, 1, 44 + 28 * F64(k).cos(), 55 + 28 * F64(k).sin())
    wait(100ms)
  }

  expect heading(tab, 1) == "Blended" and clock(tab, 1) == "0:00"
  expect tab.bounding_box(css("canvas")).x == 0

  tab.finger_up()
  wait(1500ms)
  expect clock(tab, 1) == "0:01"
}

test "a second finger doesn't disturb a drag, and an interrupted touch lets go of the whisk" {
  set_time_limit(20m)
  tab = open_on_phone(kept: [1, 2])
  touch_in(tab, 1, 44, 112)
  wait(100ms)
  touch_in(tab, 2, 44, 112, finger: 2)
  slide_to(tab, 2, 30, 112, finger: 2)
  wait(100ms)
  tab.finger_up(finger: 2)
  wait(2500ms)
  look(tab)

  // The first whisk is still where it's held, and the second jar's routine has gone on.
  expect is_steel(color_in(tab, 1, 43, 170))
  expect headings(tab)[..2] == ["Separated", "Blended"]

  tab.cancel_touch()
  wait(1s)
  look(tab)
  expect not is_steel(color_in(tab, 1, 43, 170))

  touch_in(tab, 1, 44, 112, finger: 2)
  wait(1s)
  look(tab)
  expect is_steel(color_in(tab, 1, 43, 170))
}

test "no button or key for looking at the jars moves a whisk that's being held" {
  set_time_limit(20m)
  tab = open_on_phone(kept: [1])
  touch_in(tab, 1, 44, 112)
  wait(500ms)
  for (button, keys) in [
    ("Magnify", "enter right right down down enter"),
    ("Pause", "enter enter"),
    ("Notebook", "enter escape"),
  ] {
    tab.focus(button)
    for key in keys.split(' ') { tab.press(key) }
    wait(300ms)
    look(tab)
    expect is_steel(color_in(tab, 1, 43, 170))
  }
}
