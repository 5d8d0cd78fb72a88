import test_tabs { css, open_tab }

with test_tabs

test "the help opens at its beginning, though it's taller than the window" {
  set_time_limit(2m)
  tab = open_tab("/")
  tab.resize(320, 568)
  tab.click("How it works")
  expect tab.bounding_box(css("dialog h2")).y > 0.0
    and not tab.overflows_horizontally(css("dialog"))
}

test "the help explains k, and sets a challenge against the clock" {
  tab = open_tab("/")
  tab.click("How it works")
  expect tab.has_text(css("dialog"), "The segregation coefficient k is")
  expect tab.has_text(css("dialog"), "160 mm at 99.99% within 60 seconds of bench time")
}

test "the help says that the chart's colors are shares of the bar" {
  tab = open_tab("/")
  tab.click("How it works")
  expect tab.has_text(css("dialog"), "Its colors are shares of the bar")
}

test "the help says what the legend counts, and that Saw it off shows the mark first" {
  tab = open_tab("/")
  tab.click("How it works")
  expect tab.has_text(css("dialog"), "The counts in the piece are those of whatever is bracketed.")
  expect tab.has_text(css("dialog"), "Saw it off first puts them back on view")
}
