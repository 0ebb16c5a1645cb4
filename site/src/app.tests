import test_tabs { css, open_tab }
import ./helpers { open_with }
import ./rules/example { example }

with test_tabs

test "the first screen gives the route, and leads to the first question" {
  tab = open_tab("/")
  expect tab.texts(css(".route small")) == ["ferry, 1 h 05", "bus, 35 min", "coach, 2 h 30"]
  tab.click("Begin the interview")
  expect tab.texts(css("h1")) == ["Who would come with you?"]
}

test "the household is remembered" {
  tab = open_tab("/household")
  tab.click("A partner")
  tab.click("Younger children")
  tab.reload()
  expect ["A partner", "A teenager", "Younger children"].map(label => tab.is_checked(label))
    == [true, false, true]
}

test "an unknown address leads back to the start" {
  tab = open_tab("/st-kilda")
  tab.click("Go back to the start")
  expect tab.is_visible("Begin the interview")
}

test "the timetables show each season's sailings, and the winter's cancellations" {
  tab = open_tab("/")
  tab.click("its timetables")
  expect tab.texts(css("#ferry td"))[..3]
    == ["Mon to Thu", "06:40, 10:00, 15:20", "08:10, 11:30, 17:00"]
  expect tab.count(css("#cancellations")) == 0
  tab.click("Winter")
  expect tab.texts(css("#ferry td"))[..3] == ["Mon to Thu", "08:20, 13:50", "09:50, 15:20"]
  expect tab.texts(css("#cancellations td")).chunks(3).map(cells => cells.join(" | ")) == [
    "Thu 4 February | 13:50 | 15:20",
    "Tue 9 February | 08:20, 13:50 | 09:50, 15:20",
    "Wed 10 February | 08:20 | 09:50",
    "Sun 14 February | 13:50 | 15:20",
    "Fri 19 February | 15:20 | 17:00",
    "Wed 24 February | 08:20 | 09:50",
  ]
}

test "the timetables say how long the walk takes" {
  expect open_tab("/timetables").texts(css(".lede")) == [
    "Nothing waits for a connection. We allow 10 minutes to walk from the last stop to the door, and 10 to walk back, in Ardvane, Kinlorran and Glasgow alike. The boarding time comes on top, and reaching the stop just at boarding time is soon enough.",
  ]
}

test "the example has nothing left to ask" {
  tab = open_tab("/")
  tab.click("See an example")
  tab.click("Bend")
  expect tab.is_visible("There's nothing left to ask.") and tab.count(css(".dilemma")) == 0
}

test "the example can be seen, and left behind without a question" {
  tab = open_tab("/")
  tab.click("See an example")
  expect tab.texts(css("h1")) == ["In summer, yes. Winter would cost you."]
  tab.click("Could We Live There")
  tab.click("Begin the interview")
  expect tab.address() == "/household" and not tab.is_checked("A partner")
}

test "one's own answers are only replaced or cleared after a question" {
  tab = open_tab("/household")
  tab.click("A teenager")
  tab.click("Could We Live There")
  tab.click("See an example")
  tab.press("escape")
  tab.click("Carry on")
  expect tab.is_checked("A teenager") and not tab.is_checked("A partner")
  tab.click("Verdict")
  tab.click("Start again")
  tab.click("Clear them")
  expect tab.address() == "/household" and not tab.is_checked("A teenager")
}

test "a household that was changed from the example's isn't cleared without a question" {
  tab = open_tab("/")
  tab.click("See an example")
  tab.click("Household")
  tab.click("A teenager")
  tab.click("Verdict")
  expect not tab.is_visible("Start with your own")
  tab.click("Could We Live There")
  tab.click("Carry on")
  expect tab.is_checked("A partner") and not tab.is_checked("A teenager")
}

test "any answer that's given on top of the example is only replaced after a question" {
  set_time_limit(120s)
  (address, control) = each(
    ("/household", "A partner"),
    ("/household", "A teenager"),
    ("/household", "Younger children"),
    ("/work", "Remove Office days"),
    ("/visits", "Take back for Training day: Book a relief doctor"),
  )

  tab = open_with(address, example().commitments)
  tab.click(control)
  tab.click("Could We Live There")
  tab.click("See an example")
  expect tab.is_visible("Replace your answers with the example?")
}

// The claims about harm have these minutes and this rota written out.
test "the screens promise the minutes and the rota that the proofs go by" {
  expect open_tab("/timetables").texts(css("section.panel > p.muted")) == [
    "It takes 1 h 05. Be there 20 minutes before it leaves.",
    "It takes 35 min. Be there 10 minutes before it leaves.",
    "It takes 2 h 30. Be there 10 minutes before it leaves.",
  ]

  expect open_tab("/").texts(css(".fact p"))[0]
    == "Surgery is Monday to Thursday. You're on call on Monday and Wednesday nights, and every other weekend. Weekends can be swapped with the other doctor."
}
