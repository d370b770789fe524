import test_tabs { css, open_tab, role }

with test_tabs

test "the buttons tilt the tray, and a tilt that moves nothing isn't counted" {
  tab = open_tab("/")
  tab.click("Tilt down")
  expect tab.texts(role(:status)) == ["0 tilts"]
  tab.click("Tilt left")
  expect tab.texts(role(:status)) == ["1 tilt"]
}
