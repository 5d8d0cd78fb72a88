import test_tabs { css, open_tab }

with test_tabs

test "a screen reader is given each slider's value as the page shows it, with the unit" {
  tab = open_tab("/")
  (slider, spoken) = each(
    ("Motor", ["12 mm/s", "14 mm/s", "4 mm/s", "40 mm/s"]),
    ("Band", ["24 mm", "26 mm", "16 mm", "40 mm"]),
  )

  expect tab.attribute(slider, "aria-valuetext") == spoken[0]
  for index, key in ["right", "home", "end"] {
    tab.press_in(slider, key)
    expect tab.attribute(slider, "aria-valuetext") == spoken[index + 1]
  }
}

test "setting the Motor to 18 gives 18 mm/s" {
  tab = open_tab("/")
  tab.type("Motor", "18")
  expect tab.texts(css(".control b")) == ["18 mm/s", "24 mm"]
}
