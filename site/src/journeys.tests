import test_tabs { css }
import ./helpers { open_with }
import ./rules/commitment { Commitment }
import ./rules/fixtures { short_shifts }
import ./rules/samples
import ./rules/schedule { Schedule }

with test_tabs

test "a trip's legs, nights and cover are listed" {
  tab = open_with("/visits", [
    samples.parents.bent([:relief, :extra_nights(2)]),
    samples.training.bent([:relief]),
  ])
  tab.click("Journeys for Weekend with parents in February")
  expect tab.texts(css("dialog .eyebrow")) == ["Sat 13 February"]
  expect tab.texts(css(".finding")) == ["Kept."]
  expect tab.texts(css(".leg")) == [
    "Fri 15:20 ferry to Ardvane, in at 16:25",
    "Fri 16:40 bus to Kinlorran, in at 17:15",
    "Fri 17:30 coach to Glasgow, in at 20:00",
    "Sun 17:00 coach to Kinlorran, in at 19:30",
    "Mon 08:50 bus to Ardvane, in at 09:25",
    "Mon 09:50 ferry to Hallasay, in at 10:55",
  ]

  expect tab.texts(css(".nights")) == [
    "3 nights away: 1 planned and 2 forced by the timetable. Fri in Glasgow, Sat in Glasgow, Sun in Kinlorran.",
  ]

  expect tab.texts(css(".date small")) == ["Sat 13 February, 12:00 to Sun 12:00"]
  expect tab.texts(css(".cover")) == ["A relief doctor takes Monday's surgery."]
  expect tab.attribute(css("rect.relief"), "x") == "{14 * 1440 + 510}"
}

test "the chart draws the trip, the date and the gale at their minutes" {
  tab = open_with("/work", [short_shifts])
  tab.click("Journeys for Shifts at the port in February")
  expect tab.texts(css("dialog .eyebrow")) == ["Wed 10 February"]
  expect tab.texts(css(".days span")) == ["Mon 8", "Tue 9", "Wed 10"]

  // With a gale coming, they'd have to stay on after Monday's shift until Wednesday's was over.
  (monday, tuesday, wednesday) = (7 * 1440, 8 * 1440, 9 * 1440)
  expect tab.attribute(css("polyline"), "points")
    == "{monday + 500},5 {monday + 565},15 {wednesday + 920},15 {wednesday + 985},5"
  expect tab.count(css("rect.date-span[width='290']")) == 2
  expect tab.attribute(css("rect.date-span + rect.date-span"), "x") == "{wednesday + 600}"
  expect tab.is_visible("Would be away from Mon 08:20 to Wed 16:25")
  expect tab.count(css("rect.gale")) == 2
  services = tab.attribute(css("path.service"), "d") else ""
  expect services.contains("M{monday + 830},5 ") and not services.contains("M{tuesday + 500},5 ")
  expect (tab.attribute(css("path.cancelled"), "d") else "").starts_with("M{tuesday + 500},5 ")
}

test "the dialog steps through the dates, and wraps round" {
  tab = open_with("/visits", [samples.swimming])
  tab.click("Journeys for Swimming lessons in June")
  expect tab.texts(css("dialog .eyebrow")) == ["Sat 6 June"]
  tab.click("Earlier")
  expect tab.texts(css("dialog .eyebrow")) == ["Sat 20 June"]
  tab.click("Later")
  expect tab.texts(css("dialog .eyebrow")) == ["Sat 6 June"]
  tab.click("Close")
  expect tab.count(css("dialog")) == 0
}

test "a trip lists its travellers together, and each of its dates can be opened" {
  both = Commitment { ..samples.office, party: [:partner, :teenager] }
  tab = open_with("/work", [both.bent([:extra_nights(3)])])
  tab.click("Journeys for Office days in February")
  expect tab.texts(css(".tour h3")) == ["Your partner and your teenager"]
  expect tab.texts(css(".date")) == [
    "Office days in Kinlorran Tue 2 February, 09:00 to 15:30",
    "Office days in Kinlorran Wed 3 February, 09:00 to 15:30",
  ]

  tab.click("Open Office days, Wed 3 February")
  expect tab.texts(css("dialog .eyebrow")) == ["Wed 3 February"]
  expect tab.texts(css(".date[aria-current] small")) == ["Wed 3 February, 09:00 to 15:30"]
  expect tab.is_focused(css("#opened-date"))
}

test "going back closes the dialog" {
  tab = open_with("/work", [samples.swimming])
  tab.click("Visits")
  tab.click("Journeys for Swimming lessons in June")
  expect tab.count(css("dialog")) == 1
  tab.back()
  expect tab.count(css("dialog")) == 0
}

test "a trip of over a week gives its dates, and fits a phone" {
  set_time_limit(120s)
  schedule = Schedule {
    ..samples.parents.schedule,
    weekdays: [:friday],
    weeks: :only_first,
    nights: 3,
  }

  stay = Commitment { ..samples.head_office, title: "W".repeat(60), schedule }
  tab = open_with("/work", [samples.office.bent([:extra_nights(7)]), stay.bent([:extra_nights(3)])])
  tab.resize(360, 740)
  tab.click("Journeys for Office days in February")
  expect tab.is_visible("Away from Mon 1 February at 13:50 to Thu 11 February at 10:55")
  expect tab.texts(css("dialog .days b")) == ["1", "3", "5", "7", "9", "11"]
  expect tab.texts(css(".nights")) == [
    "10 nights away: 3 planned and 7 forced by the timetable. Mon 1 in Ardvane, Tue 2 in Kinlorran, Wed 3 in Glasgow, Thu 4 in Glasgow, Fri 5 in Glasgow, Sat 6 in Glasgow, Sun 7 in Glasgow, Mon 8 in Kinlorran, Tue 9 in Kinlorran, Wed 10 in Ardvane.",
  ]

  expect not tab.overflows_horizontally(css("dialog"))
}
