import test_tabs { css }
import ./helpers { open_with }
import ./rules/commitment { Commitment }
import ./rules/fixtures { short_training }
import ./rules/samples
import ./rules/schedule { Schedule }

with test_tabs

test "each offer says what it would keep and cost, and agreeing brings that about" {
  tab = open_with("/bend", [samples.swimming, samples.office, samples.training])
  expect tab.is_visible("2 commitments don't fit the island yet. We'll take them one at a time.")
  expect tab.texts(css(".dilemma h2")) == ["Office days"]
  expect tab.texts(css(".dilemma .eyebrow")) == ["Take Tue 2 February"]

  // Staying over means Monday to Thursday each week.
  expect tab.texts(css(".cost")).chunks(2).map(it => it.join(" / ")) == [
    "8 of 8 kept / 8 of 8 kept, 12 nights away",
    "8 of 8 kept / 5 of 8 kept",
    "8 of 8 kept / 0 of 8 kept, 8 online",
    "8 of 8 kept / 0 of 8 kept",
  ]

  expect tab.is_disabled("Agree to this")
  tab.click(css("strong", text: "Stay over for up to 3 extra nights a trip"))
  tab.click("Agree to this")
  expect tab.texts(css(".dilemma h2")) == ["Training day"]
  expect tab.is_disabled("Agree to this")
  tab.click(
    css("strong", text: "Book a relief doctor, and stay over for up to 1 extra night a trip")
  )
  expect tab.texts(css(".choice:has(:checked) .cost"))
    == ["1 of 1 kept, 2 relief shifts", "1 of 1 kept, 1 night away, 2 relief shifts"]
  tab.click("Agree to this")
  expect tab.is_visible("Every commitment now has a way through, in June and in February.")
  tab.click("Work")
  expect tab.texts(css(".score")) == ["8 of 8 kept", "8 of 8 kept"]
}

test "a bend that only partly helps leads to another question, until the rest is let go" {
  tab = open_with("/bend", [samples.office])
  tab.click(css("strong", text: "In February, be there by 10:25 and leave at 13:55"))
  tab.click("Agree to this")
  expect tab.texts(css(".dilemma .eyebrow")) == ["Take Tue 9 February"]
  expect tab.is_disabled("Agree to this")
  tab.click(css("strong", text: "Miss it when it can't be kept"))
  tab.click("Agree to this")
  expect tab.is_visible(
    "You've bent what you can. The verdict lists what's left that can't be kept."
  )
}

test "taking a bend back reopens its question" {
  tab = open_with("/bend", [short_training.bent([:relief])])
  expect tab.count(css(".dilemma")) == 0
  tab.click("Take back for Training day: Book a relief doctor")
  expect tab.texts(css(".dilemma h2")) == ["Training day"] and tab.count(css(".agreed")) == 0
}

test "with no commitments, nothing has to bend" {
  expect open_with("/bend", [])
    .is_visible("You haven't told us of anything on the mainland, so nothing has to bend.")
}

test "a wilder winter reopens a question that was settled" {
  tab = open_with("/bend", [samples.high_school.bent([:extra_nights(7)])])
  expect tab.is_visible("14 sailings") and tab.count(css(".dilemma")) == 0
  tab.click("Wild")
  expect tab.is_visible("30 sailings") and tab.texts(css(".dilemma h2")) == ["High school"]
}

test "a choice can't be agreed to once it's no longer on offer" {
  tab = open_with("/bend", [samples.training])
  tab.click(css("strong", text: "Book a relief doctor"))
  expect not tab.is_disabled("Agree to this")
  tab.type("Relief shifts a month", "0")
  expect not tab.is_visible("Book a relief doctor") and tab.is_disabled("Agree to this")
}

test "moving a commitment up gives it the first call on relief" {
  schedule = Schedule { ..short_training.schedule, weeks: :only_fourth }
  training = short_training.bent([:relief])
  tab = open_with("/bend", [training, Commitment { ..training, title: "Appraisal", schedule }])
  tab.type("Relief shifts a month", "2")
  expect tab.texts(css(".dilemma h2")) == ["Appraisal"]
  tab.drag(css(".priority", text: "Appraisal"), css(".priority", text: "Training day"))
  expect tab.texts(css(".priority")) == ["Appraisal", "Training day"]
  expect tab.texts(css(".dilemma h2")) == ["Training day"]
}
