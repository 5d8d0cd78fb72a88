import test_tabs { css, open_tab, wait }
import ./testing/viewer { Viewer, is_green }

with test_tabs

// ## Shortcuts

test "the keys work the bench, and the help lists them" {
  tab = open_tab("/")
  tab.press("p")
  expect tab.texts(css(".coach")) == ["Time is stopped."]
  tab.press("f")
  expect tab.attribute("4×", "aria-pressed") == "true"
  tab.press("f")
  expect tab.attribute("1×", "aria-pressed") == "true"

  expect not tab.is_disabled("Send a ring")
  tab.press("r")
  expect tab.is_disabled("Send a ring")
  tab.press("n")
  expect tab.texts(css(".coach")) == ["Here comes a raw slab."]

  tab.click("How it works")
  expect tab.is_visible("Saw off the marked piece")
  tab.click("Close")
  expect not tab.is_visible("Saw off the marked piece")
}

test "? opens the help" {
  tab = open_tab("/")
  expect tab.count(css("dialog h2")) == 0
  tab.press("?")
  expect tab.texts(css("dialog h2")) == ["Zone refining"]
}

test "time stays stopped while P is held down" {
  tab = open_tab("/")
  tab.key_down("p")
  tab.key_repeat("p")
  expect tab.texts(css(".coach")) == ["Time is stopped."]
}

test "a key that's held down doesn't undo what its press did" {
  key = each("r", "s", "n", "p", "f")
  tab = open_tab("/")
  tab.key_down(key)
  pressed = tab.screen()
  for _ in 0..3 {
    tab.key_repeat(key)
    expect tab.screen() == pressed
  }
}

// ## Guiding a ring

// Holds an arrow key down, with a repeat in each frame.
fn hold_key(viewer: Viewer, key: Str, seconds: Int) {
  viewer.tab.key_down(key)
  for _ in 0..seconds * 10 {
    wait(100ms)
    viewer.tab.key_repeat(key)
  }

  viewer.tab.key_up(key)
}

test "the keyboard can close a ring anywhere, keep it still, drag it either way and let it go" {
  set_time_limit(5m)
  viewer = Viewer()
  viewer.tab.focus(css("canvas"))
  for _ in 0..44 { viewer.tab.press("right") }
  expect viewer.place_of(".aim").is_near(90.0, 0.25)
  viewer.tab.press("space")
  expect not viewer.tab.is_checked("Autopilot")

  // The mouse has no say over it.
  viewer.point_at(50.0)
  viewer.look_after(2s)
  expect viewer.sees_melt(90.0) and not viewer.sees_melt(100.0)

  // From here on it's found by its lamp. The motor's speed is 6 cells a second.
  hold_key(viewer, "left", seconds: 4)
  expect viewer.text(".coach").starts_with("A band that goes backward")
  viewer.look_after(1s)
  expect is_green(viewer.color(67.0, -10.5))

  hold_key(viewer, "right", seconds: 2)
  expect viewer.text(".coach").starts_with("Ease it")
  viewer.look_after(1s)
  expect is_green(viewer.color(79.0, -10.5))

  viewer.tab.press(each("space", "tab"))
  viewer.look_after(3s)
  expect is_green(viewer.color(97.0, -10.5))
}
