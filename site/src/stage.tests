import test_tabs { css, open_tab }

with test_tabs

test "on a small laptop, the Pour buttons don't cover the preview" {
  tab = open_tab("/?order=15")
  tab.resize(1280, 600)
  tab.press("1")
  tab.focus("Pour into vase 4")
  expect not tab.bounding_box("Pour into vase 4").overlaps(tab.bounding_box(css(".counter p")))
}
