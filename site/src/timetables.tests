// The timetables screen.
import test_tabs { css, open_tab }

with test_tabs

test "the timetables show each season's sailings, and the winter's cancellations" {
  tab = open_tab("/")
  tab.click("its timetables")
  expect tab.texts(css("#ferry td"))[..3]
    == ["Mon to Thu", "06:40, 10:00, 15:20", "08:10, 11:30, 17:00"]
  expect tab.count(css("#cancellations")) == 0
  tab.click("Winter")
  expect tab.texts(css("#ferry td"))[..3] == ["Mon to Thu", "08:20, 13:50", "09:50, 15:20"]
  expect tab.texts(css("#cancellations td")).chunks(3).map(cells => cells.join(" | ")) == [
    "Thu 4 February | 13:50 | 15:20",
    "Tue 9 February | 08:20, 13:50 | 09:50, 15:20",
    "Wed 10 February | 08:20 | 09:50",
    "Sun 14 February | 13:50 | 15:20",
    "Fri 19 February | 15:20 | 17:00",
    "Wed 24 February | 08:20 | 09:50",
  ]
}

test "the timetables say how long the walk takes" {
  expect open_tab("/timetables").texts(css(".lede")) == [
    "Nothing waits for a connection. We allow 10 minutes to walk from the last stop to the door, and 10 to walk back, in Ardvane, Kinlorran and Glasgow alike. The boarding time comes on top, and reaching the stop just at boarding time is soon enough.",
  ]
}

// The claims about harm have these minutes and this rota written out.
test "the screens promise the minutes and the rota that the proofs go by" {
  expect open_tab("/timetables").texts(css("section.panel > p.muted")) == [
    "It takes 1 h 05. Be there 20 minutes before it leaves.",
    "It takes 35 min. Be there 10 minutes before it leaves.",
    "It takes 2 h 30. Be there 10 minutes before it leaves.",
  ]

  expect open_tab("/").texts(css(".fact p"))[0]
    == "Surgery is Monday to Thursday. You're on call on Monday and Wednesday nights, and every other weekend. Weekends can be swapped with the other doctor."
}
