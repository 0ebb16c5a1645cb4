// Answers that are saved in the browser, by this page or by an earlier version of it.
import test_tabs { css, open_tab }
import ./helpers { costs, open_with }
import ./rules/commitment { Commitment }
import ./rules/fixtures { errand }

with test_tabs

test "the household is remembered" {
  tab = open_tab("/household")
  tab.click("A partner")
  tab.click("Younger children")
  tab.reload()
  expect ["A partner", "A teenager", "Younger children"].map(label => tab.is_checked(label))
    == [true, false, true]
}

test "saved answers that can't be read give a fresh interview" {
  tab = open_tab("/")
  tab.store(:local, "answers", `{"relief_limit": 99}`)
  tab.visit("/verdict")
  expect tab.texts(css("h1")) == ["Nothing ties you to the mainland."]
}

test "answers that were saved before there were swaps still open" {
  tab = open_tab("/")
  tab.store(
    :local,
    "answers",
    `{"household":{"has_partner":true,"has_teenager":true,"has_children":true},"commitments":[{"id":3,"topic":"visits","title":"Weekend with parents","party":["doctor","partner","children"],"place":"city","schedule":{"weekdays":["saturday"],"weeks":"only_second","from":720,"until":720,"nights":1},"bends":["relief",{"extra_nights":2}]}],"weather":"ordinary","relief_limit":4,"next_id":7}`,
  )
  tab.visit("/verdict")
  expect costs(tab) == ["1 of 1 kept, 1 night away / 1 of 1 kept, 3 nights away, 1 relief shift"]
}

test "a saved move that goes nowhere isn't listed, and the other bends are" {
  saved = Commitment { ..errand, bends: [:days([:saturday], :only_first), :relief] }
  expect open_with("/verdict", [saved]).texts(css("#ledger td"))[1] == "Book a relief doctor"
}

test "a bend that's saved twice is listed twice, and both are taken back together" {
  twice = Commitment { ..errand, bends: [:relief, :let_go, :relief] }
  tab = open_with("/visits", [twice])
  (relief, let_go) = ("Book a relief doctor", "Miss it when it can't be kept")
  expect tab.texts(css(".agreed span")) == [relief, let_go, relief]
  tab.click(css(".agreed:last-child button"))
  expect tab.texts(css(".agreed span")) == [let_go]
}
