import test_tabs { css }
import ./helpers { open_answers, open_with }
import ./rules/answers { Answers }
import ./rules/commitment { Bend, Commitment }
import ./rules/fixtures { everyone, short_training, visit }
import ./rules/generated { crowded }
import ./rules/offers { offers, unsettled }
import ./rules/outlook { Outlook }
import ./rules/samples
import ./rules/schedule { Schedule }
import ./rules/season { Season }

with test_tabs

test "each offer says what it would keep and cost, and agreeing brings that about" {
  tab = open_with("/bend", [samples.swimming, samples.office, samples.training])
  expect tab.is_visible("2 commitments don't fit the island yet. We'll take them one at a time.")
  expect tab.texts(css(".dilemma h2")) == ["Office days"]
  expect tab.texts(css(".dilemma .eyebrow")) == ["Take Tue 2 February"]

  // Staying over means Monday to Thursday each week.
  expect tab.texts(css(".cost")).chunks(2).map(it => it.join(" / ")) == [
    "8 of 8 kept / 8 of 8 kept, 12 nights away",
    "8 of 8 kept / 5 of 8 kept",
    "8 of 8 kept / 0 of 8 kept, 8 online",
    "8 of 8 kept / 0 of 8 kept",
  ]

  expect tab.is_disabled("Agree to this")
  tab.click(css("strong", text: "Stay over for up to 3 extra nights a trip"))
  tab.click("Agree to this")
  expect tab.texts(css(".dilemma h2")) == ["Training day"]
  expect tab.is_disabled("Agree to this")
  tab.click(
    css("strong", text: "Book a relief doctor, and stay over for up to 1 extra night a trip")
  )
  expect tab.texts(css(".choice:has(:checked) .cost"))
    == ["1 of 1 kept, 2 relief shifts", "1 of 1 kept, 1 night away, 2 relief shifts"]
  tab.click("Agree to this")
  expect tab.is_visible("Every commitment now has a way through, in June and in February.")
  tab.click("Work")
  expect tab.texts(css(".score")) == ["8 of 8 kept", "8 of 8 kept"]
}

test "a bend that only partly helps leads to another question, until the rest is let go" {
  tab = open_with("/bend", [samples.office])
  tab.click(css("strong", text: "In February, be there by 10:25 and leave at 13:55"))
  tab.click("Agree to this")
  expect tab.texts(css(".dilemma .eyebrow")) == ["Take Tue 9 February"]
  expect tab.is_disabled("Agree to this")
  tab.click(css("strong", text: "Miss it when it can't be kept"))
  tab.click("Agree to this")
  expect tab.is_visible(
    "You've bent what you can. The verdict lists what's left that can't be kept."
  )
}

test "taking a bend back reopens its question" {
  tab = open_with("/bend", [short_training.bent([:relief])])
  expect tab.count(css(".dilemma")) == 0
  tab.click("Take back for Training day: Book a relief doctor")
  expect tab.texts(css(".dilemma h2")) == ["Training day"] and tab.count(css(".agreed")) == 0
}

test "an offer warns of what it would squeeze out" {
  schedule = Schedule { ..samples.swimming.schedule, weekdays: [:monday] }
  tab = open_with("/bend", [samples.office, Commitment { ..samples.swimming, schedule }])
  expect tab.texts(css(".harm")) == ["You'd keep less of “Swimming lessons”."]
}

test "an offer warns of dates whose hours it would take, or that it would push online" {
  schedule = Schedule { ..samples.swimming.schedule, weekdays: [:tuesday] }
  lessons = Commitment { ..samples.swimming, party: [:partner], schedule }.bent([:online])
  tab = open_with("/bend", [samples.office, lessons])

  // Staying over, shorter hours and going online would all have the partner at work for the
  // lessons.
  expect tab.texts(css(".harm")) == List.filled(3, "You'd keep less of “Swimming lessons”.")

  // The shorter hours end before this begins, but too late to get there.
  later = visit("Lessons", :port, [:tuesday], "14:00", "14:30").bent([:online])
  other = open_with("/bend", [samples.office, later])
  other.click(css("strong", text: "In February, be there by 10:25 and leave at 13:55"))
  expect other.texts(css(".choice:has(:checked) .harm")) == ["You'd keep less of “Lessons”."]
  other.click("Agree to this")
  other.click("Visits")
  expect other.texts(css(".score"))[1] == "0 of 1 kept, 1 online"
}

test "an offer doesn't warn of a date that the partner could go on from" {
  schedule = Schedule { ..samples.swimming.schedule, weekdays: [:monday] }
  lessons = Commitment { ..samples.swimming, party: [:partner], schedule }
  expect open_with("/bend", [samples.office, lessons]).texts(css(".harm")) == []
}

// What agreeing would do to the relief in the ledger's other lines, from a fresh plan.
fn rises_in_relief(answers: Answers, id: Int, bends: [Bend]) -> List<Text> {
  var bent = answers
  bent.bend(id, bends)
  (now, then) = (Outlook(answers), Outlook(bent))
  answers.current().filter(it => it.id != id).filter_map(other => {
    rises = Season.all.filter_map(season => {
      (from, to) = (now.month(season).relief_for(other.id), then.month(season).relief_for(other.id))
      if to > from { "from {from} to {to} in {season.month}" } else { none }
    })

    if rises.is_empty() { none } else { "“{other.title}” would go {rises.join(", and ")}." }
  })
}

test "any offer gives each rise in another commitment's relief, and no other" {
  set_time_limit(120s)
  var shown = 0
  for seed in 0..40 {
    var answers = crowded(Answers { household: everyone, relief_limit: 12 }, 5, u64(seed))
    for i, edit commitment in answers.commitments {
      commitment.title = "Visit {i}"
      commitment.party = [:doctor]
      if i != seed % 5 {
        commitment = commitment.bent([:relief, :extra_nights(9), :let_go])
      }
    }

    outlook = Outlook(answers)
    asked = unsettled(outlook).first() else continue
    expected = offers(outlook, asked).map(offer => rises_in_relief(answers, asked.id, offer.bends))
    if expected.all(it => it.is_empty()) { continue }

    tab = open_answers("/bend", answers)
    for i, rises in expected {
      warnings = tab.texts(css(".choice:nth-of-type({i + 1}) .harm"))
      figures = warnings.map(it => it.replace(" relief shifts", "").replace(" relief shift", ""))
      expect figures.filter(it => it.contains("would go")) == rises
    }

    tab.close()
    shown += 1
  }

  expect shown >= 5
}

test "with no commitments, nothing has to bend" {
  expect open_with("/bend", [])
    .is_visible("You haven't told us of anything on the mainland, so nothing has to bend.")
}

test "a wilder winter reopens a question that was settled" {
  tab = open_with("/bend", [samples.high_school.bent([:extra_nights(7)])])
  expect tab.is_visible("14 sailings") and tab.count(css(".dilemma")) == 0
  tab.click("Wild")
  expect tab.is_visible("30 sailings") and tab.texts(css(".dilemma h2")) == ["High school"]
}

test "a choice can't be agreed to once it's no longer on offer" {
  tab = open_with("/bend", [samples.training])
  tab.click(css("strong", text: "Book a relief doctor"))
  expect not tab.is_disabled("Agree to this")
  tab.type("Relief shifts a month", "0")
  expect not tab.is_visible("Book a relief doctor") and tab.is_disabled("Agree to this")
}

test "moving a commitment up gives it the first call on relief" {
  schedule = Schedule { ..short_training.schedule, weeks: :only_fourth }
  training = short_training.bent([:relief])
  tab = open_with("/bend", [training, Commitment { ..training, title: "Appraisal", schedule }])
  tab.type("Relief shifts a month", "2")
  expect tab.texts(css(".dilemma h2")) == ["Appraisal"]
  tab.drag(css(".priority", text: "Appraisal"), css(".priority", text: "Training day"))
  expect tab.texts(css(".priority")) == ["Appraisal", "Training day"]
  expect tab.texts(css(".dilemma h2")) == ["Training day"]
}

test "online stops counting if the doctor is put back on the trip" {
  both = Commitment { ..samples.training, party: [:doctor, :partner] }
  tab = open_with("/visits", [both.bent([:without_doctor, :online])])
  tab.click("Take back for Training day: Let the others go without you")
  expect tab.texts(css(".score")) == ["0 of 1 kept", "0 of 1 kept"]
}
