import test_tabs { css }
import ./helpers { costs, open_with }
import ./rules/clock { Weekday }
import ./rules/commitment { Commitment }
import ./rules/fixtures { busy_household, visit }
import ./rules/household { Household }
import ./rules/samples
import ./rules/schedule { Schedule }

with test_tabs

fn headline(commitments: [Commitment]) -> List<Text> {
  open_with("/verdict", commitments).texts(css("h1"))
}

test "the headline follows what's lost and what's bent" {
  expect headline([]) == ["Nothing ties you to the mainland."]
  expect headline([samples.swimming]) == ["Yes, just as you live now."]
  expect headline([samples.office.bent([:online])]) == ["Yes, if you bend as you've said."]
  expect headline([samples.office.bent([:let_go])]) == ["In summer, yes. Winter would cost you."]
  expect headline([samples.training]) == ["Not without giving something up."]
}

test "June's figures" {
  tab = open_with("/verdict", busy_household)
  expect tab.texts(css("#summer dd")) == ["1", "0", "1"]
  expect tab.texts(css("#summer .sleeper b")) == ["1", "1", "0", "1"]
  expect tab.texts(css("#summer .story")) == [
    "Every boat sails. Of 30 dates on the mainland, you'd keep 29 and miss 1. You, your partner and the younger children would sleep off the island for 1 night.",
  ]

  expect tab.texts(css("#summer .losses li")) == [
    "Training day, 18 June. You'd be away for Wednesday night on call and Thursday's surgery, with no cover.",
  ]
}

// The partner is away from Monday to Thursday each week. The weekend in Glasgow runs from Friday 12
// to Monday 15, and they're home for three hours before leaving for work. The teenager boards from
// Sunday to Friday, and gales add Saturday 13 and Friday 19. So everyone is home on just the 5th,
// 6th, 20th and the last three nights, and the teenager's first night is 31 January.
test "February's figures" {
  tab = open_with("/verdict", busy_household)
  expect tab.texts(css("#winter dd")) == ["23", "1", "1"]
  expect tab.texts(css("#winter .sleeper b")) == ["3", "15", "22", "3"]
  expect tab.texts(css("#winter .sleeper small")) == [
    "1 planned and 2 forced by the timetable",
    "1 planned and 14 forced by the timetable",
    "20 forced by the timetable and 2 forced by cancellations",
    "1 planned and 2 forced by the timetable",
  ]

  expect tab.count(css("#winter .sleeper .bead[data-cause=timetable]")) == 2 + 14 + 20 + 2
  expect tab.count(css("#winter .sleeper .bead[data-cause=gale]")) == 2
  expect tab.texts(css("#winter .shifts li")) == ["Mon 15 February: Surgery"]
  expect tab.texts(css("#winter .story")) == [
    "The days are short, and gales cancel 14 sailings. Of 30 dates on the mainland, you'd keep 29 and miss 1. Your teenager would sleep off the island for 22 nights. On 8 nights the younger children would need a sitter, with every adult away or on call.",
  ]
}

test "without relief the doctor stays on the island, and the visit is lost" {
  tab = open_with("/verdict", busy_household)
  tab.type("Relief shifts a month", "0")
  expect tab.texts(css("#winter .sleeper b")) == ["0", "12", "22", "0"]
  expect tab.texts(css("#winter .shifts li")) == []
  expect tab.texts(css("#winter .losses li"))[0]
    == "Weekend with parents, 13 February. It needs relief for 1 shift, and the month has 0 left."
  tab.click("See what could bend for 1 commitment")
  expect tab.texts(css(".dilemma h2")) == ["Weekend with parents"]
}

test "losses with the same reason are listed together" {
  tab = open_with("/verdict", [samples.harbour_shifts], household: Household { has_partner: true })
  expect tab.texts(css("#winter .losses li")) == [
    "Shifts at the port, 1, 3, 15, 17 and 22 February. It ends too late for the last boat home, so it would take 1 extra night away.",
    "Shifts at the port, 8 February. It ends too late for the last boat home. With a gale as well, it would take 2 extra nights away.",
    "Shifts at the port, 10 February. There's no way there in time on the day, and no way home by night. With a gale as well, it would take 3 extra nights away.",
    "Shifts at the port, 19 February. A gale cancels the ferry, so it would take 1 extra night away.",
    "Shifts at the port, 24 February. There's no way there in time on the day, and no way home by night. With a gale as well, it would take 2 extra nights away.",
  ]

  expect tab.count(css("#winter .sleeper")) == 2
}

test "a yes that takes more relief than the post offers says so" {
  schedule = Schedule { ..samples.training.schedule, weeks: :all_four }
  tab = open_with("/verdict", [Commitment { ..samples.training, schedule }.bent([:relief])])
  expect tab.count(css(".lede strong")) == 0
  tab.type("Relief shifts a month", "12")
  expect tab.texts(css(".lede strong"))
    == ["It takes 8 relief shifts a month, and the post only offers 4."]
}

test "dates done online are told apart from those that are missed" {
  tab = open_with("/verdict", [samples.harbour_shifts.bent([:online]), samples.training])
  expect tab.texts(css("#winter .story")) == [
    "The days are short, and gales cancel 14 sailings. Of 13 dates on the mainland, you'd keep 3, do 9 online and miss 1. Every night is spent at home.",
  ]
}

test "the commitments of someone who isn't coming don't count" {
  tab = open_with("/verdict", [samples.office, samples.high_school], household: Household {})
  expect tab.texts(css("h1")) == ["Nothing ties you to the mainland."]
}

// They leave on Monday 8 February, no boat sails on Tuesday, and Wednesday's second boat is
// running.
test "night shifts on both sides of a gale are kept, and take only their own nights" {
  days: List<Weekday> = [:monday, :tuesday]
  shifts = visit("Night shifts", :port, days, "20:00", "08:00", weeks: :only_second, nights: 1)
  tab = open_with("/verdict", [shifts])
  expect tab.texts(css("h1")) == ["Yes, just as you live now."]
  expect tab.texts(css("#winter dd")) == ["2", "0", "0"]
  expect tab.texts(css("#winter .sleeper small")) == ["2 planned"]
}

test "the children's visit isn't forgotten when the adult who'd take them isn't coming" {
  tab = open_with("/household", [samples.swimming])
  tab.click("A partner")
  tab.click("Verdict")
  expect tab.texts(css("h1")) == ["That depends on who takes the children."]

  notice = "“Swimming lessons” hasn't been tried, since no adult who's coming would take the younger children. Say who would."
  expect tab.texts(css(".unaccompanied")) == [notice]
  tab.click("Bend")
  expect tab.texts(css(".settled")) == [notice]

  tab.click("Say who would")
  expect tab.texts(css(".problem")) == ["The younger children can't go without an adult."]
  tab.click("Change Swimming lessons")
  tab.click("You")
  tab.click("Save")
  tab.click("Verdict")

  // Both of its Saturdays are on call.
  expect tab.texts(css("h1")) == ["Not without giving something up."]
  expect tab.count(css(".unaccompanied")) == 0
}

test "two visits that lack an adult are both named, and there's no ledger" {
  dance = Commitment { ..samples.swimming, title: "Dance" }
  household = Household { has_teenager: true, has_children: true }
  tab = open_with("/verdict", [samples.swimming, dance], household: household)
  expect tab.texts(css("h1")) == ["That depends on who takes the children."]
  expect tab.texts(css(".unaccompanied")) == [
    "“Swimming lessons” and “Dance” haven't been tried, since no adult who's coming would take the younger children. Say who would.",
  ]

  expect tab.count(css("#ledger")) == 0
}

test "a stay that runs past the 28th counts all its nights and relief, and is drawn to its end" {
  stay = visit("Stay", :city, [:sunday], "16:00", "10:00", [:doctor], :only_fourth, nights: 2)
  tab = open_with("/verdict", [stay.bent([:relief, :extra_nights(3)])])
  expect costs(tab)
    == ["1 of 1 kept, 2 nights away, 3 relief shifts / 1 of 1 kept, 3 nights away, 3 relief shifts"]
  expect tab.texts(css("#summer .shifts li"))
    == ["Mon 29 June: Surgery", "Mon 29 June: Night on call", "Tue 30 June: Surgery"]
  expect tab.texts(css("#winter .shifts li"))
    == ["Mon 1 March: Surgery", "Mon 1 March: Night on call", "Tue 2 March: Surgery"]
  expect tab.texts(css("#winter .outside .days span")) == ["1", "2", "3", "4", "5", "6", "7"]
  expect tab.texts(css("#winter .outside .name")) == ["You"]
}

test "the small print says that people go on, and how shared nights are counted" {
  print =
    open_with("/verdict", [samples.office.bent([:extra_nights(7)])]).texts(css(".small-print p"))[0]
  expect print.contains("goes on from one to the next, with 10 minutes between commitments")
  expect print.contains("all its travellers are already away for commitments above it")
}
