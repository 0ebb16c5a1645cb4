// An offer warns of what it would cost the other commitments.
import test_tabs { css }
import ./helpers { costs, open_answers, open_with }
import ./rules/answers { Answers }
import ./rules/commitment { Bend, Commitment }
import ./rules/fixtures { choir, everyone, meeting, visit }
import ./rules/generated { crowded }
import ./rules/offers { offers, unsettled }
import ./rules/outlook { Outlook }
import ./rules/samples
import ./rules/schedule { Schedule }
import ./rules/season { Season }

with test_tabs

test "an offer warns of what it would squeeze out" {
  schedule = Schedule { ..samples.swimming.schedule, weekdays: [:monday] }
  tab = open_with("/bend", [samples.office, Commitment { ..samples.swimming, schedule }])
  expect tab.texts(css(".harm")) == ["You'd keep less of “Swimming lessons”."]
}

test "an offer warns of dates whose hours it would take, or that it would push online" {
  schedule = Schedule { ..samples.swimming.schedule, weekdays: [:tuesday] }
  lessons = Commitment { ..samples.swimming, party: [:partner], schedule }.bent([:online])
  tab = open_with("/bend", [samples.office, lessons])

  // Staying over, shorter hours and going online would all have the partner at work for the
  // lessons.
  expect tab.texts(css(".harm")) == List.filled(3, "You'd keep less of “Swimming lessons”.")

  // The shorter hours end before this begins, but too late to get there.
  later = visit("Lessons", :port, [:tuesday], "14:00", "14:30").bent([:online])
  other = open_with("/bend", [samples.office, later])
  other.click(css("strong", text: "In February, be there by 10:25 and leave at 13:55"))
  expect other.texts(css(".choice:has(:checked) .harm")) == ["You'd keep less of “Lessons”."]
  other.click("Agree to this")
  other.click("Visits")
  expect other.texts(css(".score"))[1] == "0 of 1 kept, 1 online"
}

test "an offer doesn't warn of a date that the partner could go on from" {
  schedule = Schedule { ..samples.swimming.schedule, weekdays: [:monday] }
  lessons = Commitment { ..samples.swimming, party: [:partner], schedule }
  expect open_with("/bend", [samples.office, lessons]).texts(css(".harm")) == []
}

test "an offer warns of a date that could no longer be done online" {
  call = visit("Call", :city, [:tuesday], "13:30", "14:30").bent([:online])
  tab = open_with("/bend", [meeting("13:00"), call])
  tab.click(css("strong", text: "Do it online when the trip can't be made"))
  expect tab.texts(css(".choice:has(:checked) .harm")) == ["You'd keep less of “Call”."]
}

test "a swap's offer warns of what the weekend taken in return would cost" {
  tab = open_with("/bend", [samples.parents.bent([:let_go]), choir])
  tab.click(css("strong", text: "Swap the first and third weekends with the other doctor"))
  expect tab.texts(css(".choice:has(:checked) .harm"))
    == ["You'd keep less of “Weekend with parents”."]
}

test "a swap's offer warns of the relief that another commitment would take" {
  swap = css("strong", text: "Swap the first and third weekends with the other doctor")
  tab = open_with("/bend", [samples.parents.bent([:relief, :extra_nights(2)]), choir])
  tab.click(swap)
  expect tab.texts(css(".choice:has(:checked) .cost")) == ["2 of 2 kept", "2 of 2 kept"]
  expect tab.texts(css(".choice:has(:checked) .harm")) == [
    "“Weekend with parents” would go from 0 relief shifts to 3 in June, and from 1 to 4 in February.",
  ]

  tab.click("Agree to this")
  tab.click("Verdict")
  expect costs(tab)[0]
    == "1 of 1 kept, 1 night away, 3 relief shifts / 1 of 1 kept, 3 nights away, 4 relief shifts"

  alone = open_with("/bend", [choir])
  expect alone.count(swap) == 1 and alone.count(css(".harm")) == 0
}

// What agreeing would do to the relief in the ledger's other lines, from a fresh plan.
fn rises_in_relief(answers: Answers, id: Int, bends: [Bend]) -> List<Text> {
  var bent = answers
  bent.bend(id, bends)
  (now, then) = (Outlook(answers), Outlook(bent))
  answers.current().filter(it => it.id != id).filter_map(other => {
    rises = Season.all.filter_map(season => {
      (from, to) = (now.month(season).relief_for(other.id), then.month(season).relief_for(other.id))
      if to > from { "from {from} to {to} in {season.month}" } else { none }
    })

    if rises.is_empty() { none } else { "“{other.title}” would go {rises.join(", and ")}." }
  })
}

test "any offer gives each rise in another commitment's relief, and no other" {
  set_time_limit(120s)
  var shown = 0
  for seed in 0..40 {
    var answers = crowded(Answers { household: everyone, relief_limit: 12 }, 5, u64(seed))
    for i, edit commitment in answers.commitments {
      commitment.title = "Visit {i}"
      commitment.party = [:doctor]
      if i != seed % 5 {
        commitment = commitment.bent([:relief, :extra_nights(9), :let_go])
      }
    }

    outlook = Outlook(answers)
    asked = unsettled(outlook).first() else continue
    expected = offers(outlook, asked).map(offer => rises_in_relief(answers, asked.id, offer.bends))
    if expected.all(it => it.is_empty()) { continue }

    tab = open_answers("/bend", answers)
    for i, rises in expected {
      warnings = tab.texts(css(".choice:nth-of-type({i + 1}) .harm"))
      figures = warnings.map(it => it.replace(" relief shifts", "").replace(" relief shift", ""))
      expect figures.filter(it => it.contains("would go")) == rises
    }

    tab.close()
    shown += 1
  }

  expect shown >= 5
}
