import test_tabs { css, open_tab }

with test_tabs

test "a screen reader is given each slider's value as the page shows it, with the unit" {
  tab = open_tab("/")
  (slider, spoken) = each(
    ("Motor", ["12 mm/s", "14 mm/s", "4 mm/s", "40 mm/s"]),
    ("Band", ["24 mm", "26 mm", "16 mm", "40 mm"]),
  )

  expect tab.attribute(slider, "aria-valuetext") == spoken[0]
  for index, key in ["right", "home", "end"] {
    tab.press_in(slider, key)
    expect tab.attribute(slider, "aria-valuetext") == spoken[index + 1]
  }
}

test "setting the Motor to 18 gives 18 mm/s" {
  tab = open_tab("/")
  tab.type("Motor", "18")
  expect tab.texts(css(".control b")) == ["18 mm/s", "24 mm"]
}

test "at every step of every slider, its number and its spoken value are the ones on view" {
  tab = open_tab("/")
  expect tab.count(css("input[type=range]")) == 2
  (index, slider, least, unit) = each((0, "Motor", 4, "mm/s"), (1, "Band", 16, "mm"))
  tab.press_in(slider, "home")
  for number in least..=40 by 2 {
    shown = tab.texts(css(".control b"))[index]
    expect shown == "{number} {unit}"
    expect tab.value(slider) == "{number}" and tab.attribute(slider, "aria-valuetext") == shown
    tab.press("right")
  }
}
