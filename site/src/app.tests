import test_tabs { css, open_tab }

with test_tabs

test "the first screen gives the route, and leads to the first question" {
  tab = open_tab("/")
  expect tab.texts(css(".route small")) == ["ferry, 1 h 05", "bus, 35 min", "coach, 2 h 30"]
  tab.click("Begin the interview")
  expect tab.texts(css("h1")) == ["Who would come with you?"]
}

test "an unknown address leads back to the start" {
  tab = open_tab("/st-kilda")
  tab.click("Go back to the start")
  expect tab.is_visible("Begin the interview")
}
