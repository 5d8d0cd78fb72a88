import test_tabs { css, open_tab, role, wait }

with test_tabs

test "every tip on the page shows to someone who goes through it with Tab" {
  tab = open_tab("/")
  var tips = Set<Text>()
  for _ in 0..tab.count(css("button, input, [tabindex]")) {
    tab.press("tab")
    wait(1s)
    for tip in tab.texts(role(:tooltip)) { tips.add(tip) }
  }

  var seen = 0
  for tip in tips { seen += tab.count(css("[data-tip=\"{tip}\"]")) }
  expect seen > 0 and seen == tab.count(css("[data-tip]"))
}
