// The example household, and how it differs from answers of one's own.
import test_tabs { css, open_tab }
import ./helpers { open_with }
import ./rules/example { example }

with test_tabs

test "the example can be seen, and left behind without a question" {
  tab = open_tab("/")
  tab.click("See an example")
  expect tab.texts(css("h1")) == ["In summer, yes. Winter would cost you."]
  tab.click("Could We Live There")
  tab.click("Begin the interview")
  expect tab.address() == "/household" and not tab.is_checked("A partner")
}

test "the example keeps every date in June, and misses one in February" {
  tab = open_tab("/")
  tab.click("See an example")
  stories = tab.texts(css(".story"))
  expect stories[0].contains("You'd keep every date on the mainland.")
  expect stories[1].contains("you'd keep 29, do 3 online and miss 1.")
  expect tab.texts(css("#winter .sleeper b"))[2] == "22"
}

test "the example swaps nothing" {
  tab = open_tab("/")
  tab.click("See an example")
  expect tab.count(css(".report")) == 2 and not tab.screen().contains("swap")
}

test "the example has nothing left to ask" {
  tab = open_tab("/")
  tab.click("See an example")
  tab.click("Bend")
  expect tab.is_visible("There's nothing left to ask.") and tab.count(css(".dilemma")) == 0
}

test "one's own answers are only replaced or cleared after a question" {
  tab = open_tab("/household")
  tab.click("A teenager")
  tab.click("Could We Live There")
  tab.click("See an example")
  tab.press("escape")
  tab.click("Carry on")
  expect tab.is_checked("A teenager") and not tab.is_checked("A partner")
  tab.click("Verdict")
  tab.click("Start again")
  tab.click("Clear them")
  expect tab.address() == "/household" and not tab.is_checked("A teenager")
}

test "a household that was changed from the example's isn't cleared without a question" {
  tab = open_tab("/")
  tab.click("See an example")
  tab.click("Household")
  tab.click("A teenager")
  tab.click("Verdict")
  expect not tab.is_visible("Start with your own")
  tab.click("Could We Live There")
  tab.click("Carry on")
  expect tab.is_checked("A partner") and not tab.is_checked("A teenager")
}

test "any answer that's given on top of the example is only replaced after a question" {
  set_time_limit(120s)
  (address, control) = each(
    ("/household", "A partner"),
    ("/household", "A teenager"),
    ("/household", "Younger children"),
    ("/work", "Remove Office days"),
    ("/visits", "Take back for Training day: Book a relief doctor"),
  )

  tab = open_with(address, example().commitments)
  tab.click(control)
  tab.click("Could We Live There")
  tab.click("See an example")
  expect tab.is_visible("Replace your answers with the example?")
}
