// The walk between stop and door takes 10 minutes each way, and the boarding time comes on top.
import test_tabs { BrowserTab, css }
import ./helpers { open_with }
import ./rules/clock { Weekday, time }
import ./rules/fixtures { visit }
import ./rules/route { Destination }
import ./rules/samples

with test_tabs

// The partner has one meeting, in the first week.
fn open_meeting(place: Destination, weekday: Weekday, from: Str, until: Str) -> BrowserTab {
  open_with("/visits", [visit("Meeting", place, [weekday], from, until)])
}

fn legs_in(tab: BrowserTab, month: Str) -> List<Text> {
  tab.click("Journeys for Meeting in {month}")
  tab.texts(css(".leg"))
}

test "in February, a shift that ends at 15:00 is only kept on Fridays" {
  tab = open_with("/work", [samples.harbour_shifts])
  expect tab.texts(css(".score")) == ["12 of 12 kept", "3 of 12 kept"]
  tab.click("Verdict")
  expect tab.count(css("#winter button.trip")) == 3
  for date in [5, 12, 26] {
    expect tab.is_visible("Your partner: Shifts at the port, Fri {date} February")
  }
}

test "the 15:20 ferry means leaving the door in Ardvane by 14:50" {
  in_time = open_meeting(:port, :monday, "10:00", "14:50")
  expect in_time.texts(css(".score")) == ["1 of 1 kept", "1 of 1 kept"]
  expect legs_in(in_time, "February")[1] == "Mon 15:20 ferry to Hallasay, in at 16:25"

  late = open_meeting(:port, :monday, "10:00", "14:51")
  expect late.texts(css(".score")) == ["1 of 1 kept", "0 of 1 kept"]
  expect late.texts(css(".reason"))
    == ["It ends too late for the last boat home, so it would take 1 extra night away."]
}

test "the 14:15 bus means leaving the door in Kinlorran by 13:55" {
  in_time = open_meeting(:town, :monday, "10:30", "13:55")
  expect in_time.texts(css(".score")) == ["1 of 1 kept", "1 of 1 kept"]
  expect legs_in(in_time, "February")[2] == "Mon 14:15 bus to Ardvane, in at 14:50"

  late = open_meeting(:town, :monday, "10:30", "13:56")
  expect late.texts(css(".score")) == ["1 of 1 kept", "0 of 1 kept"]
}

test "the 13:00 coach means leaving the door in Glasgow by 12:40" {
  in_time = open_meeting(:city, :thursday, "12:00", "12:40")
  expect in_time.texts(css(".score"))[0] == "1 of 1 kept"
  expect legs_in(in_time, "June")[3..] == [
    "Thu 13:00 coach to Kinlorran, in at 15:30",
    "Thu 15:55 bus to Ardvane, in at 16:30",
    "Thu 17:00 ferry to Hallasay, in at 18:05",
  ]

  late = open_meeting(:city, :thursday, "12:00", "12:41")
  expect late.texts(css(".score"))[0] == "0 of 1 kept"
}

test "a pupil who reaches the stop just at boarding time gets home every night in June" {
  tab = open_with("/verdict", [samples.high_school])
  expect tab.texts(css("#ledger td"))[2] == "20 of 20 kept"
  expect tab.texts(css("#summer .sleeper b")) == ["0", "0", "0", "0"]
}

test "the hours that are offered for office days leave time to walk to the bus" {
  tab = open_with("/bend", [samples.office])
  tab.click(css("strong", text: "In February, be there by 10:25 and leave at 13:55"))
  expect tab.texts(css(".choice:has(:checked) .cost")) == ["8 of 8 kept", "5 of 8 kept"]
}

test "agreed hours that leave no time to walk stay saved, and are asked about again" {
  tab = open_with("/work", [samples.office.bent([:hours(:winter, time("10:25"), time("14:05"))])])
  expect tab.texts(css(".score")) == ["8 of 8 kept", "0 of 8 kept"]
  tab.click("Bend")
  expect tab.texts(css(".agreed span")) == ["In February, be there by 10:25 and leave at 14:05"]
  expect tab.texts(css(".dilemma h2")) == ["Office days"]

  tab.click(css("strong", text: "In February, be there by 10:25 and leave at 13:55"))
  tab.click("Agree to this")
  expect tab.texts(css(".agreed span")) == ["In February, be there by 10:25 and leave at 13:55"]
}

test "a training day that ends at 14:00 takes a night away in February, as well as relief" {
  relieved = open_with("/visits", [samples.training.bent([:relief])])
  expect relieved.texts(css(".score")) == ["1 of 1 kept", "0 of 1 kept"]

  tab = open_with("/visits", [samples.training.bent([:relief, :extra_nights(1)])])
  expect tab.texts(css(".score")) == ["1 of 1 kept", "1 of 1 kept"]
  tab.click("Journeys for Training day in February")
  expect tab.texts(css("dialog .eyebrow")) == ["Thu 18 February"]
  expect tab.is_visible("Away from Thu 08:20 to Fri 10:55")
  expect tab.texts(css(".nights")) == ["1 night away: 1 forced by the timetable. Thu in Ardvane."]
  expect tab.texts(css(".cover"))
    == ["A relief doctor takes Wednesday night on call and Thursday's surgery."]
}
