import json
import test_tabs { css, open_tab }
import ./helpers { open_with }
import ./rules/answers { Answers }
import ./rules/clock { time }
import ./rules/commitment { Commitment }
import ./rules/fixtures { everyone }
import ./rules/samples

with test_tabs

test "a commitment of one's own is tried while it's typed, and saved once" {
  tab = open_with("/visits", [])
  tab.click("Add something else")
  tab.type("What is it?", "  Choir ")
  tab.type("Where?", "Ardvane, the ferry port")
  tab.type("How often?", "Second and fourth weeks")
  tab.type("Be there by", "17:00")
  tab.type("Free to leave at", "19:50")

  // Only the summer has a late boat on Fridays.
  expect tab.texts(css(".preview .score")) == ["2 of 2 kept", "0 of 2 kept"]
  tab.double_click("Save")
  expect tab.texts(css(".commitment h2")) == ["Choir"]
  expect tab.texts(css(".summary"))
    == ["You in Ardvane · Friday, 17:00 to 19:50 · Second and fourth weeks"]
}

test "each mistake is explained, and stops the form from being saved" {
  tab = open_with("/visits", [])
  tab.click("Add something else")
  expect tab.texts(css(".problem")) == ["Give it a name."]
  tab.type("What is it?", "Dentist")
  tab.click("You")
  expect tab.texts(css(".problem")) == ["Say who has to go."]
  tab.click("Younger children")
  expect tab.texts(css(".problem")) == ["The younger children can't go without an adult."]
  tab.click("Your partner")
  tab.click("Friday")
  expect tab.texts(css(".problem")) == ["Choose at least one day."]
  tab.click("Monday")
  tab.type("Be there by", "")
  expect tab.texts(css(".problem")) == ["Give a time for both the start and the end."]
  tab.type("Be there by", "13:00")
  expect tab.texts(css(".problem")) == ["It has to end after it starts, unless it runs overnight."]
  expect tab.is_disabled("Save")
  tab.press_in("What is it?", "enter")
  expect tab.count(css(".commitment")) == 0
  tab.type("Ending", "The next day")
  tab.click("Save")
  expect tab.texts(css(".summary")) == [
    "Your partner and the younger children in Kinlorran · Monday, 13:00 to 13:00 the next day · Every week",
  ]
}

test "a cancelled form changes nothing, and opens afresh" {
  tab = open_with("/work", [samples.office])
  tab.click("Change Office days")
  tab.type("What is it?", "Half typed")
  tab.press("escape")
  expect tab.texts(css(".commitment h2")) == ["Office days"]
  tab.click("Change Office days")
  expect tab.value("What is it?") == "Office days"
}

test "bends outlast a new name, but not new days" {
  tab = open_with("/work", [samples.office.bent([:extra_nights(3)])])
  tab.click("Change Office days")
  tab.type("What is it?", "The council")
  tab.click("Save")
  expect tab.texts(css(".score")) == ["8 of 8 kept", "8 of 8 kept"]
  tab.click("Change The council")
  tab.click("Wednesday")
  tab.click("Save")
  expect tab.texts(css(".score")) == ["4 of 4 kept", "0 of 4 kept"]
}

test "saving brings back a commitment that another tab removed, and overwrites no other" {
  tab = open_with("/work", [samples.office])
  tab.click("Change Office days")
  other = open_tab("/work")
  other.click("Remove Office days")
  other.click("Add Head office meeting")
  other.click("Save")
  tab.click("Save")
  expect other.texts(css(".commitment h2")) == ["Head office meeting", "Office days"]
}

test "a form left open doesn't overwrite a commitment that was made after starting again" {
  tab = open_with("/visits", [samples.clinic])
  tab.click("Change Hospital appointment")
  other = open_tab("/verdict")
  other.click("Start again")
  other.click("Clear them")
  other.click("Visits")
  other.click("Add Training day")
  other.click("Save")
  tab.click("You")
  tab.click("Save")
  expect other.texts(css(".commitment h2")) == ["Training day", "Hospital appointment"]
}

test "a form left open doesn't undo what another tab changed, and both are kept" {
  tab = open_with("/work", [samples.office])
  tab.click("Change Office days")
  other = open_tab("/work")
  other.click("Change Office days")
  other.click("Friday")
  other.click("Save")
  tab.type("What is it?", "The council")
  tab.click("Save")
  expect other.texts(css(".commitment h2")) == ["Office days", "The council"]
  expect other.texts(css(".summary"))[0].contains("Tuesday, Wednesday and Friday")
  expect tab.is_visible("Another tab has changed your answers, so this was saved as a new one.")
}

type Few = List<Commitment> where it.size <= 4

// Whatever another tab does, it leaves some answers in the browser's storage.
test "saving a form replaces no commitment but the one that it showed" (others: Few) {
  set_time_limit(120s)
  tab = open_with("/work", [samples.office])
  tab.click("Change Office days")
  tab.type("What is it?", "The council")

  var theirs = Answers { household: everyone }
  for other in others { theirs.add(other) }
  tab.store(:local, "answers", json.encode(theirs))
  tab.click("Save")

  saved = json.decode<Answers>(tab.stored(:local, "answers") else "").commitments
  expect saved.any(it => it.title == "The council")
  expect theirs.commitments.all(
    it => saved.has(it) or Commitment { ..it, bends: [] } == samples.office
  )
}

test "new hours take back the old bends, even if another tab has removed the commitment" {
  tab = open_with("/work", [samples.office.bent([:hours(:winter, time("10:25"), time("13:55"))])])
  tab.click("Change Office days")
  open_tab("/work").click("Remove Office days")
  tab.type("Be there by", "17:00")
  tab.type("Free to leave at", "19:00")
  tab.click("Save")
  expect tab.texts(css(".score")) == ["0 of 8 kept", "0 of 8 kept"]
  expect tab.count(css(".agreed")) == 0
}

test "the form warns that it would take back a bend that's agreed while it's open" {
  warning = "Changing more than its name takes back what you agreed to bend."
  tab = open_with("/work", [samples.office])
  tab.click("Change Office days")
  expect not tab.is_visible(warning)
  other = open_tab("/bend")
  other.click(css("strong", text: "Do it online when the trip can't be made"))
  other.click("Agree to this")
  expect tab.is_visible(warning)
}
