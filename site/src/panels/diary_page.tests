import test_tabs { css, open_tab }

with test_tabs

test "the diary keeps pace with the night, and a line of it goes back to that moment" {
  tab = open_tab("/")
  tab.click("Lights out")
  expect tab.texts(css(".diary .what")) == ["Wakes up in the cage."]
    and not tab.is_visible("Wishes")
  tab.click("Skip to morning")
  tab.click("Diary")
  expect tab.texts(css(".diary .what")).last() == "Curls up in the wooden hut."
  tab.click(css(".what", text: "Uses the sand bath as her toilet."))
  expect tab.texts(css(".caption")) == ["Uses the sand bath as her toilet."]
  expect tab.attribute(css(".runner"), "transform") == "translate(795 592)"
  tab.click("Skip to morning")
  expect tab.is_visible("Golden Syrian · Day 2")
}
