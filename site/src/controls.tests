import test_tabs { css, open_tab, role, wait }
import ./testing/viewer { Viewer }

with test_tabs

// ## The sliders

test "a screen reader is given each slider's value as the page shows it, with the unit" {
  tab = open_tab("/")
  (slider, spoken) = each(
    ("Motor", ["12 mm/s", "14 mm/s", "4 mm/s", "40 mm/s"]),
    ("Band", ["24 mm", "26 mm", "16 mm", "40 mm"]),
  )

  expect tab.attribute(slider, "aria-valuetext") == spoken[0]
  for index, key in ["right", "home", "end"] {
    tab.press_in(slider, key)
    expect tab.attribute(slider, "aria-valuetext") == spoken[index + 1]
  }
}

test "setting the Motor to 18 gives 18 mm/s" {
  tab = open_tab("/")
  tab.type("Motor", "18")
  expect tab.texts(css(".control b")) == ["18 mm/s", "24 mm"]
}

test "the Motor's figure is a danger above 18 mm/s, and the Band's never is" {
  tab = open_tab("/")
  tab.type("Band", "40")
  tab.type("Motor", "18")
  expect tab.texts(css(".control .danger")) == []
  tab.type("Motor", "20")
  expect tab.texts(css(".control .danger")) == ["20 mm/s"]
}

test "at every step of every slider, its number and its spoken value are the ones on view" {
  tab = open_tab("/")
  expect tab.count(css("input[type=range]")) == 2
  (index, slider, least, unit) = each((0, "Motor", 4, "mm/s"), (1, "Band", 16, "mm"))
  tab.press_in(slider, "home")
  for number in least..=40 by 2 {
    shown = tab.texts(css(".control b"))[index]
    expect shown == "{number} {unit}"
    expect tab.value(slider) == "{number}" and tab.attribute(slider, "aria-valuetext") == shown
    tab.press("right")
  }
}

test "the sliders set a band's speed and width, and time can be stopped or hurried" {
  set_time_limit(5m)
  viewer = Viewer()
  viewer.tab.type("Motor", "6")
  viewer.tab.type("Band", "40")
  expect viewer.text(".control b") == "6 mm/s | 40 mm"

  // The first ring starts at 2, and should cover 36 cells. The autopilot's next is 36 behind it.
  viewer.tab.click("4×")
  wait(3s)
  viewer.tab.click("Pause")
  viewer.look_after(5s)
  for x in [2.0, 30.0, 45.0] { expect viewer.sees_melt(x) }
  for x in [20.0, 53.0] { expect not viewer.sees_melt(x) }

  expect viewer.tab.is_checked("Autopilot")
  viewer.press_at(90.0)
  expect not viewer.tab.is_checked("Autopilot")
}

test "the Motor's tip shows when it has the keyboard's focus" {
  tab = open_tab("/")
  tab.focus("Motor")
  wait(1s)
  expect tab.texts(role(:tooltip))
    == ["A slow ring cleans better, and a hurried one leaves stripes"]
}

// ## The buttons

test "Send a ring keeps the focus while there's no room, and sends nothing until there is" {
  set_time_limit(5m)
  viewer = Viewer()
  viewer.tab.click("Autopilot")
  viewer.tab.focus("Send a ring")
  for _ in 0..2 {
    viewer.tab.press("enter")
    wait(500ms)
    viewer.tab.press("enter")
    expect viewer.tab.is_disabled("Send a ring") and viewer.tab.is_focused("Send a ring")
    wait(1400ms)
    expect viewer.tab.is_enabled("Send a ring") and viewer.tab.is_focused("Send a ring")
  }
}

// Presses Enter twice. The second time, the button should be unavailable, and do nothing.
fn press_twice(viewer: Viewer, button: Str) {
  viewer.tab.press("enter")
  wait(500ms)
  viewer.tab.press("enter")
  expect viewer.tab.is_disabled(button) and viewer.tab.is_focused(button)
}

test "New slab and Saw it off keep the focus once they're pressed" {
  set_time_limit(5m)
  viewer = Viewer()
  viewer.tab.click("Autopilot")
  viewer.tab.focus("New slab")
  press_twice(viewer, "New slab")
  wait(500ms)
  expect viewer.tab.is_enabled("New slab") and viewer.tab.is_focused("New slab")

  for label in ["4×", "Send a ring"] { viewer.tab.click(label) }
  wait(7s)
  viewer.tab.click("99.9%")
  viewer.tab.focus("Saw it off")
  press_twice(viewer, "Saw it off")
  wait(2s)
  expect viewer.tab.count(css(".kept")) == 1 and viewer.tab.is_focused("Saw it off")
}
