// The example household, and how it differs from answers of one's own.
import test_tabs { css, open_tab }
import ./helpers { open_with }
import ./rules/example { example }

with test_tabs

test "the example can be seen, and left behind without a question" {
  tab = open_tab("/")
  tab.click("See an example")
  expect tab.texts(css("h1")) == ["In summer, yes. Winter would cost you."]
  tab.click("Could We Live There")
  tab.click("Begin the interview")
  expect tab.address() == "/household" and not tab.is_checked("A partner")
}

test "the example keeps every date in June, and misses one in February" {
  tab = open_tab("/")
  tab.click("See an example")
  stories = tab.texts(css(".story"))
  expect stories[0].contains("You'd keep every date on the mainland.")
  expect stories[1].contains("you'd keep 29, do 3 online and miss 1.")
  expect tab.texts(css("#winter .sleeper b"))[2] == "22"
}

test "the example can be tried in a mild winter and a wild one, and is still the example" {
  tab = open_tab("/")
  tab.click("See an example")
  june = tab.texts(css("#summer"))

  tab.click("Mild")
  mild = tab.texts(css("#winter .story"))[0]
  expect mild.contains("gales cancel 6 sailings.")
  expect mild.contains("you'd keep 30, do 2 online and miss 1.")
  expect tab.texts(css("#winter .sleeper b"))[2] == "20"
  expect tab.texts(css("#summer")) == june

  tab.click("Wild")
  wild = tab.texts(css("#winter .story"))[0]
  expect wild.contains("gales cancel 30 sailings.")
  expect wild.contains("you'd keep 25, do 4 online and miss 4.")
  expect tab.texts(css("#winter .losses b")) == [
    "High school, 19 February.",
    "Training day, 18 February.",
    "Hospital appointment, 22 February.",
    "Swimming lessons, 20 February.",
  ]

  expect tab.texts(css("#winter dd"))[1] == "1"
  expect tab.texts(css("#summer")) == june
  expect tab.texts(css(".example")) == ["This is an example household. Start with your own"]
}

test "the example swaps nothing" {
  tab = open_tab("/")
  tab.click("See an example")
  expect tab.count(css(".report")) == 2 and not tab.screen().contains("swap")
}

test "the example has nothing left to ask" {
  tab = open_tab("/")
  tab.click("See an example")
  tab.click("Bend")
  expect tab.is_visible("There's nothing left to ask.") and tab.count(css(".dilemma")) == 0
}

test "one's own answers are only replaced or cleared after a question" {
  tab = open_tab("/household")
  tab.click("A teenager")
  tab.click("Could We Live There")
  tab.click("See an example")
  tab.press("escape")
  tab.click("Carry on")
  expect tab.is_checked("A teenager") and not tab.is_checked("A partner")
  tab.click("Verdict")
  tab.click("Start again")
  tab.click("Clear them")
  expect tab.address() == "/household" and not tab.is_checked("A teenager")
}

test "a household that was changed from the example's isn't cleared without a question" {
  tab = open_tab("/")
  tab.click("See an example")
  tab.click("Household")
  tab.click("A teenager")
  tab.click("Verdict")
  expect not tab.is_visible("Start with your own")
  tab.click("Could We Live There")
  tab.click("Carry on")
  expect tab.is_checked("A partner") and not tab.is_checked("A teenager")
}

test "any answer that's given on top of the example is only replaced after a question" {
  set_time_limit(120s)
  (address, control) = each(
    ("/household", "A partner"),
    ("/household", "A teenager"),
    ("/household", "Younger children"),
    ("/work", "Remove Office days"),
    ("/visits", "Take back for Training day: Book a relief doctor"),
  )

  tab = open_with(address, example().commitments)
  tab.click(control)
  tab.click("Could We Live There")
  tab.click("See an example")
  expect tab.is_visible("Replace your answers with the example?")
}
