// A date that's done online takes up its hours, for everyone it's for.
import test_tabs { BrowserTab, css }
import ./helpers { costs, open_with }
import ./rules/clock { time }
import ./rules/commitment { Bend, Commitment }
import ./rules/fixtures { dentist, meeting, visit }
import ./rules/samples

with test_tabs

const online_office = samples.office.bent([:online])
const hospital = visit("Hospital", :town, [:tuesday], "11:00", "13:00", weeks: :only_fourth)

// For each date that's lost, in June and then February: its heading and the end of its reason.
fn losses(tab: BrowserTab) -> List<(Text, Text)> {
  tab.texts(css(".losses li")).map(line => {
    sentences = line.split_text(". ").list()
    (sentences[0], sentences[sentences.size - 1])
  })
}

fn lost_to(title: Str, lost: Str) -> List<(Text, Text)> {
  why = "Your partner would be needed for “{title}” at the same time."
  [("{lost} June", why), ("{lost} February", why)]
}

test "an office day isn't done online during a hospital appointment above it" {
  tab = open_with("/verdict", [hospital, online_office])
  expect tab.texts(css("h1")) == ["Not without giving something up."]
  expect costs(tab) == ["1 of 1 kept / 1 of 1 kept", "7 of 8 kept / 0 of 8 kept, 7 online"]
  expect losses(tab) == lost_to("Hospital", "Office days, 23")
  tab.click("See what could bend for 1 commitment")
  expect tab.texts(css(".dilemma h2")) == ["Office days"]
}

test "an office day that's done online wins over an appointment below it" {
  tab = open_with("/verdict", [online_office, hospital])
  expect costs(tab) == ["8 of 8 kept / 0 of 8 kept, 8 online", "0 of 1 kept / 0 of 1 kept"]
  expect losses(tab) == lost_to("Office days", "Hospital, 23")
}

test "online is no cure for a clash" {
  offers = open_with("/bend", [dentist, meeting("12:55")]).texts(css(".choice strong"))
  expect offers == [
    "Move it to Friday, and stay over for up to 2 extra nights a trip",
    "Move it to Friday",
    "Miss it when it can't be kept",
  ]

  expect losses(open_with("/verdict", [dentist, meeting("12:55").bent([:online])]))
    == lost_to("Dentist", "Meeting, 2")
}

test "online needs no gap or travelling time, and only takes up its own people" {
  for free in [meeting("13:00"), Commitment { ..meeting("12:55"), party: [:teenager] }] {
    tab = open_with("/bend", [dentist, free])
    tab.click(css("strong", text: "Do it online when the trip can't be made"))
    tab.click("Agree to this")
    tab.click("Verdict")
    expect costs(tab)
      == ["1 of 1 kept / 1 of 1 kept", "0 of 1 kept, 1 online / 0 of 1 kept, 1 online"]
  }
}

test "a date can be done online from the ferry home" {
  call = visit("Call", :city, [:tuesday], "15:30", "16:00").bent([:online])
  tab = open_with("/verdict", [dentist, call])
  expect costs(tab)
    == ["1 of 1 kept / 1 of 1 kept", "0 of 1 kept, 1 online / 0 of 1 kept, 1 online"]
  tab.click("Your partner: Dentist, Tue 2 February")
  expect tab.texts(css(".leg")).last() == "Tue 15:20 ferry to Hallasay, in at 16:25"
}

test "a date isn't done online if just one of its people is busy" {
  call = visit("Family call", :city, [:tuesday], "12:30", "13:30", [:partner, :teenager])
  tab = open_with("/verdict", [Commitment { ..dentist, party: [:teenager] }, call.bent([:online])])
  why = "Your teenager would be needed for “Dentist” at the same time."
  expect losses(tab) == [("Family call, 2 June", why), ("Family call, 2 February", why)]
}

test "of two dates online at the same time, the lower is lost" {
  call = visit("Call", :city, [:tuesday], "13:30", "14:30").bent([:online])
  expect losses(open_with("/verdict", [dentist, meeting("13:00").bent([:online]), call]))
    == lost_to("Meeting", "Call, 2")
}

test "a commitment that's mostly online is offered a move for the date that it loses" {
  tab = open_with("/bend", [hospital, online_office])

  // Friday's later boat makes this the move with the fewest nights.
  move = "Move it to Thursday and Friday"
  expect tab.texts(css(".choice strong")) == [move, "Miss it when it can't be kept"]
  tab.click(css("strong", text: move))
  tab.click("Agree to this")
  expect tab.is_visible("Every commitment now has a way through, in June and in February.")
}

test "the question shows February's lost date, when June's is done online" {
  hours = Bend.hours(:winter, time("11:30"), time("13:30"))
  tab = open_with("/bend", [dentist.bent([hours]), meeting("13:00").bent([:online])])
  expect tab.texts(css(".dilemma .eyebrow")) == ["Take Tue 2 February"]
}

test "online stops counting if the doctor is put back on the trip" {
  both = Commitment { ..samples.training, party: [:doctor, :partner] }
  tab = open_with("/visits", [both.bent([:without_doctor, :online])])
  tab.click("Take back for Training day: Let the others go without you")
  expect tab.texts(css(".score")) == ["0 of 1 kept", "0 of 1 kept"]
}
