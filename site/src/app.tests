import test_tabs { css, open_tab }

with test_tabs

test "the first wall is drawn with its lintels, sheet joins and dimensions" {
  tab = open_tab("/")
  expect tab.texts(css(".lintel-label")) == ["190 × 45 MGP10", "90 × 45 MGP10"]
  expect tab.texts(css(".dimension text")) == ["780", "1510", "1550", "890", "1270", "6000", "2700"]
  expect tab.count(css(".sheet-join")) == 4
  expect tab.count(css(`.lintel[x="690"][y="-2290"][width="1690"][height="190"]`)) == 1
  expect tab.count(css(`.sill[x="780"][y="-900"][width="1510"][height="45"]`)) == 1
}
