// Moving a commitment to other days or weeks, and back again.
import test_tabs { css }
import ./helpers { open_with }
import ./rules/commitment { Bend }
import ./rules/fixtures { choir, errand }

with test_tabs

const swapped_choir = choir.bent([:swap([:first, :third])])

const to_second_week = Bend.days([:saturday], :only_second)
const move_back = "Move it back to Saturday in the first week of the month"

test "a move back says so, and leaves the commitment as it was asked for" {
  tab = open_with("/bend", [errand.bent([to_second_week]), swapped_choir])
  expect tab.texts(css(".choice strong"))[0] == move_back
  tab.click(css("strong", text: move_back))
  tab.click("Agree to this")
  tab.click("Verdict")
  expect tab.texts(css("#ledger td"))[..4] == ["Errand", "Nothing", "1 of 1 kept", "1 of 1 kept"]
  for month in ["June", "February"] {
    expect tab.is_visible("You: Choir and Errand, Sat 6 {month}")
  }
}

test "a move back keeps the other bends" {
  tab = open_with("/bend", [errand.bent([to_second_week, :extra_nights(1)]), swapped_choir])
  tab.click(css("strong", text: move_back))
  tab.click("Agree to this")
  tab.click("Verdict")
  expect tab.texts(css("#ledger td"))[..4]
    == ["Errand", "Stay over for up to 1 extra night a trip", "1 of 1 kept", "1 of 1 kept"]
}
