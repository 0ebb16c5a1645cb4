import test_tabs { BrowserTab, css, open_tab }
import ./helpers { open_with }
import ./rules/household { Household }
import ./rules/samples

with test_tabs

test "a commitment is tried as soon as it's added" {
  tab = open_with("/work", [])
  tab.click("Add Shifts at the port")
  tab.click("Save")
  expect tab.texts(css(".summary"))
    == ["Your partner in Ardvane · Monday, Wednesday and Friday, 10:00 to 15:00 · Every week"]

  // In February only Friday's boat home is late enough, and a gale stops that on the 19th.
  expect tab.texts(css(".score")) == ["12 of 12 kept", "3 of 12 kept"]
  expect tab.count(css(".mark[data-fate=lost]")) == 9
  expect tab.texts(css(".reason"))
    == ["It ends too late for the last boat home, so it would take 1 extra night away."]
}

test "a removed commitment can be put back in its place" {
  tab = open_with("/work", [samples.office, samples.head_office])
  tab.click("Remove Office days")
  expect tab.texts(css(".commitment h2")) == ["Head office meeting"]
  tab.click("Undo")
  expect tab.texts(css(".commitment h2")) == ["Office days", "Head office meeting"]
}

test "a doctor who'd come alone isn't asked about work or school" {
  tab = open_tab("/household")
  tab.click("Next: regular visits")
  expect tab.texts(css(".starters strong"))[..3]
    == ["Weekend with parents", "Hospital appointment", "Training day"]
  expect not tab.is_visible("Add Swimming lessons")
  tab.click("Add Hospital appointment")
  tab.click("Save")
  expect tab.texts(css(".summary"))[0].starts_with("You in Kinlorran")
  tab.click("Back")
  expect tab.address() == "/household"
}

test "a partner's work is set aside while there's no partner, and isn't lost" {
  tab = open_with("/work", [samples.office], household: Household {})
  expect tab.count(css(".commitment")) == 0
  tab.click("Change who's coming")
  tab.click("A partner")
  tab.click("Next: your partner's work")
  expect tab.texts(css(".commitment h2")) == ["Office days"]
}

fn undo(tab: BrowserTab, title: Str) {
  toast = tab.texts(css("[data-kind]")).find_where(it => it.contains(title)) else panic("no toast")
  tab.click(css("[data-kind]:nth-child({toast + 1}) button", text: "Undo"))
}

test "two removals that are undone in the same order don't swap places" {
  tab = open_with("/work", [samples.office, samples.head_office, samples.harbour_shifts])
  tab.click("Remove Office days")
  tab.click("Remove Head office meeting")
  undo(tab, "Office days")
  undo(tab, "Head office meeting")
  expect tab.texts(css(".commitment h2"))
    == ["Office days", "Head office meeting", "Shifts at the port"]
}

test "a form that's open through a removal and its undoing doesn't make a second copy" {
  tab = open_with("/work", [samples.office])
  tab.click("Change Office days")
  other = open_tab("/work")
  other.click("Remove Office days")
  other.click("Undo")
  tab.click("Friday")
  tab.click("Save")
  expect other.texts(css(".commitment h2")) == ["Office days"]
}

type Pick = Int where 0 <= it < 3
type Picks = List<Pick> where it.size <= 8

// Each pick removes a commitment, or undoes its removal.
test "undoing every removal, in any order, leaves the answers as they were" (picks: Picks) {
  set_time_limit(120s)
  work = [samples.office, samples.head_office, samples.harbour_shifts]
  tab = open_with("/work", work)
  before = tab.stored(:local, "answers")
  for pick in picks {
    title = work[pick].title
    if tab.is_visible("Remove {title}") { tab.click("Remove {title}") } else { undo(tab, title) }
  }

  for commitment in work {
    if not tab.is_visible("Remove {commitment.title}") { undo(tab, commitment.title) }
  }

  expect tab.stored(:local, "answers") == before
}

test "an Undo after starting again replaces nothing" {
  tab = open_with("/visits", [samples.clinic])
  tab.click("Remove Hospital appointment")
  other = open_tab("/verdict")
  other.click("Start again")
  other.click("Clear them")
  other.click("A partner")
  other.click("Visits")
  other.click("Add Training day")
  other.click("Save")
  tab.click("Undo")
  expect tab.texts(css(".commitment h2")) == ["Training day", "Hospital appointment"]
}
