// The doctor can swap a weekend on call for the one after it.
import test_tabs { BrowserTab, css }
import ./helpers { costs, open_with }
import ./rules/commitment { Bend, Commitment }
import ./rules/fixtures { choir, errand, visit }
import ./rules/samples
import ./rules/schedule { Schedule }

with test_tabs

const wedding = visit("Wedding", :town, [:saturday], "11:00", "13:00", [:doctor, :partner])

const swap_both = Bend.swap([:first, :third])
const first_in_june = "You swap the weekend of 6 June for that of 13 June."
const third_in_june = "You swap the weekend of 20 June for that of 27 June."
const first_in_february = "You swap the weekend of 6 February for that of 13 February."
const third_in_february = "You swap the weekend of 20 February for that of 27 February."

// The lines under "Relief cover", for June and then February.
fn cover(tab: BrowserTab) -> List<Text> { tab.texts(css(".shifts li")) }

// The shifts on call that are drawn in each week. There are two weeknights, and a weekend adds
// three shifts, the last of which runs on into the next week.
fn shifts_on_call(tab: BrowserTab, month: Literal) -> List<Int> {
  [0, 1, 2, 3].map(week => tab.count(css("#{month} [data-week='{week}'] .duty")))
}

test "the choir is offered a swap of both weekends, which is saved and can be taken back" {
  tab = open_with("/bend", [choir])
  swap = "Swap the first and third weekends with the other doctor"
  expect tab.texts(css(".choice strong")) == [
    "Move it to Saturday in the second and fourth weeks",
    swap,
    "Book a relief doctor",
    "Miss it when it can't be kept",
  ]

  tab.type("Relief shifts a month", "0")
  tab.click(css("strong", text: swap))
  expect tab.texts(css(".choice:has(:checked) .cost")) == ["2 of 2 kept", "2 of 2 kept"]
  tab.click("Agree to this")
  tab.click("Verdict")
  for _ in 0..2 {
    expect tab.texts(css("h1")) == ["Yes, if you bend as you've said."]
    expect tab.texts(css("#ledger td")) == ["Choir", swap, "2 of 2 kept", "2 of 2 kept"]
    expect cover(tab) == [first_in_june, third_in_june, first_in_february, third_in_february]
    expect shifts_on_call(tab, "summer") == [2, 5, 3, 5]
    tab.reload()
  }

  tab.click("Visits")
  tab.click("Take back for Choir: {swap}")
  expect tab.texts(css(".score")) == ["0 of 2 kept", "0 of 2 kept"]
}

test "the wedding is offered just its own weekend, with the night that February needs" {
  tab = open_with("/bend", [wedding])
  swap =
    "Swap the first weekend with the other doctor, and stay over for up to 1 extra night a trip"
  tab.click(css("strong", text: swap))
  tab.click("Agree to this")
  tab.click("Verdict")
  expect costs(tab) == ["1 of 1 kept / 1 of 1 kept, 1 night away"]
  expect cover(tab) == [first_in_june, first_in_february]
  expect shifts_on_call(tab, "winter") == [2, 5, 6, 3]
  expect tab.texts(css("#winter .story"))[0].contains("On 1 night the younger children would need")
  tab.click("You: Wedding, Sat 6 February")
  expect tab.texts(css(".leg"))[0] == "Fri 15:20 ferry to Ardvane, in at 16:25"
}

test "a month with a swap doesn't say that the doctor works every shift" {
  expect open_with("/verdict", [choir]).texts(css(".no-relief"))
    == List.filled(2, "You'd work every shift yourself.")

  tab = open_with("/verdict", [choir.bent([swap_both])])
  expect tab.texts(css(".no-relief")) == List.filled(2, "No relief is needed.")
  expect cover(tab) == [first_in_june, third_in_june, first_in_february, third_in_february]
}

test "a swap leaves a weekend in Glasgow needing relief only for Monday's surgery" {
  schedule = Schedule { ..samples.parents.schedule, weeks: :only_third }
  stay = Commitment { ..samples.parents, schedule }.bent([:extra_nights(2)])
  expect costs(open_with("/verdict", [stay.bent([:relief])]))
    == ["1 of 1 kept, 1 night away, 3 relief shifts / 1 of 1 kept, 3 nights away, 4 relief shifts"]

  tab = open_with("/verdict", [stay.bent([:relief, :swap([:third])])])
  expect cover(tab) == [third_in_june, "Mon 22 February: Surgery", third_in_february]
  expect tab.texts(css(".no-relief")) == ["No relief is needed."]
  expect shifts_on_call(tab, "winter") == [5, 3, 2, 5]

  expect costs(open_with("/verdict", [stay.bent([:swap([:third])])]))
    == ["1 of 1 kept, 1 night away / 0 of 1 kept"]
}

test "a swap frees the weekend for a commitment above, until its own is removed" {
  with_relief = "1 of 1 kept, 1 relief shift / 1 of 1 kept, 2 relief shifts"
  expect costs(open_with("/verdict", [errand.bent([:relief]), choir]))[0] == with_relief

  tab = open_with("/verdict", [errand.bent([:relief]), choir.bent([swap_both])])
  expect costs(tab) == ["1 of 1 kept / 1 of 1 kept", "2 of 2 kept / 2 of 2 kept"]
  tab.click("Visits")
  tab.click("Remove Choir")
  tab.click("Verdict")
  expect costs(tab) == [with_relief]
}

test "a weekend that two commitments name is swapped once, and stays so while either does" {
  tab = open_with("/verdict", [errand.bent([:swap([:first])]), choir.bent([swap_both])])
  expect cover(tab) == [first_in_june, third_in_june, first_in_february, third_in_february]
  tab.click("Bend")
  tab.click("Take back for Choir: Swap the first and third weekends with the other doctor")
  tab.click("Verdict")
  expect cover(tab) == [first_in_june, first_in_february]
  expect costs(tab) == ["1 of 1 kept / 1 of 1 kept", "1 of 2 kept / 1 of 2 kept"]
  expect tab.texts(css(".losses b")) == ["Choir, 20 June.", "Choir, 20 February."]
}

test "the weekend that's taken in return can need a sitter" {
  away = Commitment { ..samples.parents, party: [:partner] }.bent([:extra_nights(2)])
  expect not open_with("/verdict", [away, choir]).screen().contains("sitter")

  stories = open_with("/verdict", [away, choir.bent([swap_both])]).texts(css(".story"))
  expect stories[0].contains("On 1 night the younger children would need a sitter")
  expect stories[1].contains("On 3 nights the younger children would need a sitter")
}

test "a swap lapses while its commitment is set aside" {
  tab = open_with("/verdict", [Commitment { ..wedding, party: [:partner] }.bent([:swap([:first])])])
  expect cover(tab) == [first_in_june, first_in_february]
  tab.click("Household")
  tab.click("A partner")
  tab.click("Verdict")
  expect cover(tab) == [] and shifts_on_call(tab, "summer") == [5, 3, 5, 3]
}

test "a trip's chart has no duty on a weekend that's swapped" {
  for (commitment, bands) in [(errand, 2), (errand.bent([:swap([:first])]), 0)] {
    tab = open_with("/visits", [commitment])
    tab.click("Journeys for Errand in June")
    expect tab.count(css("dialog rect.duty")) == bands
  }
}
