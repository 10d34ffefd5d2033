import test_tabs { css, open_tab }

test "the bench is drawn with its vases, and white flowers" with test_tabs {
  tab = open_tab("/")
  expect tab.texts(css(".vase text")) == ["4 clear", "5 red", "5 blue", "4 yellow"]
  expect tab.count(css(".bloom .petal")) == tab.count(css(".bloom .petal[data-dye=clear]"))
  expect tab.texts(css(".turn")) == ["1st", "2nd"]
}
