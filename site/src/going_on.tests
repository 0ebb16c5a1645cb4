// People who can't get home between two dates go on from one to the next.
import test_tabs { BrowserTab, css }
import ./helpers { open_with }
import ./rules/commitment { Commitment }
import ./rules/fixtures { visit }
import ./rules/samples

with test_tabs

const office = samples.office.bent([:extra_nights(7)])
const school = samples.high_school.bent([:extra_nights(7)])

fn dentist_from(from: Str) -> Commitment { visit("Dentist", :town, [:tuesday], from, "16:30") }

// June's and February's cells in the ledger's last line.
fn last_line(tab: BrowserTab) -> List<Text> {
  cells = tab.texts(css("#ledger td"))
  cells[cells.size - 2..]
}

// Each service and date in the dialog, without the times of arrival.
fn itinerary(tab: BrowserTab) -> List<Text> {
  tab.texts(css(".itinerary li")).map(line => line.cut(',').0)
}

test "the dentist after the office takes no nights of its own in February" {
  tab = open_with("/verdict", [office, dentist_from("15:40")])
  expect last_line(tab)[1] == "1 of 1 kept"
  expect tab.texts(css("#winter .sleeper b")) == ["0", "12", "0", "0"]

  expect open_with("/verdict", [office, dentist_from("15:39")]).texts(css("#winter .losses li"))
    == [
      "Dentist, 2 February. Your partner would have too little time to get there after “Office days”.",
    ]

  expect open_with("/verdict", [office, dentist_from("11:00")]).texts(css("#winter .losses li"))
    == ["Dentist, 2 February. Your partner would be needed for “Office days” at the same time."]

  early = visit("Dentist", :town, [:tuesday], "08:45", "08:51")
  expect open_with("/verdict", [office, early]).texts(css("#winter .losses li")) == [
    "Dentist, 2 February. Your partner would have too little time to get to “Office days” afterward.",
  ]
}

test "the partner goes on from the office to Glasgow, for one more night" {
  tab = open_with("/verdict", [office, samples.head_office.bent([:extra_nights(1)])])
  expect last_line(tab) == ["0 of 1 kept", "1 of 1 kept, 1 night away"]
  expect tab.texts(css("#winter .sleeper b")) == ["0", "13", "0", "0"]
  expect tab.texts(css("#summer .losses li"))[0].ends_with("it would take 2 extra nights away.")

  tab.click("Your partner: Office days and Head office meeting, Tue 16 February")
  tab.click("Open Head office meeting, Thu 18 February")
  expect itinerary(tab) == [
    "Mon 13:50 ferry to Ardvane",
    "Tue 07:55 bus to Kinlorran",
    "Office days in Kinlorran Tue 16 February",
    "Office days in Kinlorran Wed 17 February",
    "Wed 17:30 coach to Glasgow",
    "Head office meeting in Glasgow Thu 18 February",
    "Thu 17:00 coach to Kinlorran",
    "Fri 08:50 bus to Ardvane",
    "Fri 09:50 ferry to Hallasay",
  ]

  expect tab.texts(css(".nights")) == [
    "4 nights away: 4 forced by the timetable. Mon in Ardvane, Tue in Kinlorran, Wed in Glasgow, Thu in Kinlorran.",
  ]
}

test "a reason doesn't blame a night that they'd be away for anyway" {
  tab = open_with("/work", [office, samples.head_office])
  tab.click("Journeys for Head office meeting in February")
  expect tab.texts(css(".finding")) == [
    "Can't be kept. It ends too late for the last boat home, so it would take 1 extra night away.",
  ]

  expect tab.texts(css(".tour h3")) == ["Your partner, on a trip for this alone"]
  expect tab.texts(css(".shared")) == ["Commitments above this one already take 1 of these nights."]
}

test "a night is still an extra one if any traveller would have been at home" {
  both = Commitment { ..dentist_from("15:40"), party: [:partner, :teenager] }
  expect last_line(open_with("/verdict", [office, both]))[1] == "0 of 1 kept"

  late = Commitment { ..dentist_from("15:45"), party: [:partner, :teenager] }
  expect last_line(open_with("/verdict", [office, school, late]))[1] == "1 of 1 kept"
}

test "a date between two day trips joins them, once its night is agreed" {
  expect open_with("/verdict", [office, dentist_from("15:40")]).texts(css("#summer .losses li"))
    == [
      "Dentist, 2 June. It ends too late for the last boat home, so it would take 1 extra night away.",
    ]

  tab = open_with("/verdict", [office, dentist_from("15:40").bent([:extra_nights(1)])])
  expect last_line(tab)[0] == "1 of 1 kept, 1 night away"
  expect tab.texts(css("#summer .sleeper b")) == ["0", "1", "0", "0"]
  expect tab.count(css("#summer [data-week='0'] button.trip")) == 1
  tab.click("Your partner: Office days and Dentist, Tue 2 June")
  expect itinerary(tab) == [
    "Tue 06:40 ferry to Ardvane",
    "Tue 07:55 bus to Kinlorran",
    "Office days in Kinlorran Tue 2 June",
    "Dentist in Kinlorran Tue 2 June",
    "Office days in Kinlorran Wed 3 June",
    "Wed 15:55 bus to Ardvane",
    "Wed 17:00 ferry to Hallasay",
  ]

  expect tab.texts(css(".nights")) == ["1 night away: 1 forced by the timetable. Tue in Kinlorran."]
  tab.click("Open Dentist, Tue 2 June")
  expect tab.texts(css("dialog h2")) == ["Dentist"] and tab.texts(css(".finding")) == ["Kept."]
}

test "a teenager whom a gale holds in Ardvane plays football there" {
  tab = open_with("/verdict", [school, samples.football])
  expect last_line(tab)[1] == "2 of 2 kept"
  expect tab.texts(css("#winter .sleeper b")) == ["0", "0", "22", "0"]
  tab.click(css("#winter [data-week='2'] button.trip.from-last-week"))
  expect itinerary(tab)[6..] == [
    "High school in Kinlorran Fri 19 February",
    "Fri 15:55 bus to Ardvane",
    "Saturday football in Ardvane Sat 20 February",
    "Sat 15:20 ferry to Hallasay",
  ]

  expect tab.texts(css(".nights")) == [
    "7 nights away: 5 forced by the timetable and 2 forced by cancellations. Sat in Ardvane, Sun in Ardvane, Mon in Kinlorran, Tue in Kinlorran, Wed in Kinlorran, Thu in Kinlorran, Fri in Ardvane.",
  ]
}

test "the doctor joins the teenager for an appointment, and goes home alone" {
  orthodontist =
    visit("Orthodontist", :town, [:tuesday], "16:00", "16:45", party: [:doctor, :teenager])
  tab = open_with("/verdict", [school, orthodontist.bent([:relief, :extra_nights(1)])])
  expect last_line(tab)[1] == "1 of 1 kept, 1 night away, 2 relief shifts"
  expect tab.texts(css("#winter .shifts li"))
    == ["Tue 2 February: Surgery", "Wed 3 February: Surgery"]
  expect tab.texts(css("#winter .sleeper b")) == ["1", "0", "22", "0"]
  expect tab.texts(css("#winter dd")) == ["22", "2", "0"]

  tab.click("You: Orthodontist, Tue 2 February")
  expect tab.texts(css(".tour h3")) == ["You", "Your teenager"]
  expect tab.texts(css(".leg b")) == [
    "Tue 13:50", "Tue 15:10", "Tue 17:45", "Wed 09:50", "Sun 13:50", "Mon 07:55", "Fri 15:55",
    "Fri 17:00",
  ]

  expect tab.texts(css(".cover"))
    == ["A relief doctor takes Tuesday's surgery and Wednesday's surgery."]

  unrelieved = open_with("/verdict", [school, orthodontist.bent([:extra_nights(1)])])
  expect unrelieved.texts(css("#winter .losses li")) == [
    "Orthodontist, 2 February. You'd be away for Tuesday's surgery and Wednesday's surgery, with no cover.",
  ]
}

test "an errand is kept if the children's adult still takes all their services" {
  tab = open_with("/verdict", [
    samples.swimming,
    visit("Errand", :port, [:saturday], "13:00", "14:00"),
  ])
  expect last_line(tab)[0] == "1 of 1 kept"
  tab.click("Younger children: Swimming lessons, Sat 6 June")
  expect tab.texts(css(".tour h3")) == ["Your partner", "The younger children"]
  expect tab.texts(css(".leg b")) == ["Sat 06:40", "Sat 17:00", "Sat 06:40", "Sat 17:00"]
}

test "of two dates that would send the children home alone, the lower one is lost" {
  evening = visit("Errand", :port, [:saturday], "17:00", "18:00").bent([:extra_nights(1)])
  expect open_with("/verdict", [samples.swimming, evening]).texts(css("#summer .losses li")) == [
    "Errand, 6 June. With “Swimming lessons” as well, the younger children would be left without an adult.",
  ]

  expect open_with("/verdict", [evening, samples.swimming]).texts(css("#summer .losses li")) == [
    "Swimming lessons, 6 June. With “Errand” as well, the younger children would be left without an adult.",
  ]
}

fn open_two_places(leaving: Str, starting: Str) -> BrowserTab {
  open_with("/verdict", [
    visit("Bank", :town, [:tuesday], "09:00", leaving),
    visit("Harbour", :port, [:tuesday], starting, "12:00"),
  ])
}

test "exactly enough time between two places is enough, and a minute less isn't" {
  tab = open_two_places("10:10", "11:15")
  expect tab.texts(css("#summer .losses li")) == []
  tab.click("Your partner: Bank and Harbour, Tue 2 June")
  expect tab.texts(css(".leg b")) == ["Tue 06:40", "Tue 07:55", "Tue 10:30", "Tue 17:00"]

  // The chart has the line through both places, and each date at its own.
  tuesday = 1440
  expect tab.attribute(css("polyline"), "points")
    == [(400, 5), (465, 15), (475, 15), (510, 25), (630, 25), (665, 15), (1020, 15), (1085, 5)]
      .map(((minute, y)) => "{tuesday + minute},{y}")
      .join(" ")
  expect tab.attribute(css("rect.date-span[width='70']"), "y") == "23"
  expect tab.attribute(css("rect.date-span[width='45']"), "y") == "13"

  for (leaving, starting) in [("10:11", "11:15"), ("10:10", "11:14")] {
    expect open_two_places(leaving, starting).texts(css("#summer .losses li"))
      == ["Harbour, 2 June. Your partner would have too little time to get there after “Bank”."]
  }
}
