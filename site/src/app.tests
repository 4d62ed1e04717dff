import test_tabs { css, open_tab }

with test_tabs

test "the first home is drawn as it's planned" {
  tab = open_tab("/")
  expect tab.count(css(".chamber")) == 5
  expect tab.attribute(css("[data-chamber=tower]"), "transform") == "translate(345 125)"
  expect tab.count(css(".tube-inside.wide")) == 9 and tab.count(css(".tube-inside.narrow")) == 2
}
