import ../rules/answers { ReliefShifts }
import ../rules/clock { time }
import ../rules/commitment { Commitment }
import ../rules/fixtures { answers_with, everyone, monday_course, sunday_lunch, visit }
import ../rules/generated { crowded, huddled }
import ../rules/household { Household, Person }
import ../rules/outlook { Outlook, outcomes }
import ../rules/rota { rota }
import ../rules/samples
import ../rules/schedule { Schedule }
import ../rules/season { Season }

// The reasons for each date of the last of these commitments.
fn reasons(commitments: [Commitment], season: Season) -> List<Text> {
  answers = Answers { household: Household { has_partner: true }, commitments, relief_limit: 1 }
  month = Outlook(answers).month(season)
  outcomes(month, commitments[commitments.size - 1]).map(it => reason(it, month, answers))
}

test "the reason names the connection that's missing" {
  expect reasons([samples.clinic], :summer) == [""]
  expect reasons([samples.clinic], :winter)
    == ["There's no way there in time on the day, so it would take 1 extra night away."]

  schedule = Schedule { ..samples.clinic.schedule, until: time("16:00") }
  late = Commitment { ..samples.clinic, schedule }
  expect reasons([late], :summer)
    == ["It ends too late for the last boat home, so it would take 1 extra night away."]
  expect reasons([late], :winter)[0]
    .starts_with("There's no way there in time on the day, and no way home")
  expect reasons([samples.office.bent([:extra_nights(2)])], :winter)[..2] == [
    "",
    "There's no getting home between one day and the next, so it would take 3 extra nights away.",
  ]
}

test "a gale is blamed only when the printed timetable would have done better" {
  schedule = Schedule { ..samples.harbour_shifts.schedule, until: time("14:50") }
  expect reasons([Commitment { ..samples.harbour_shifts, schedule }], :winter)[3..6]
    == ["", "A gale cancels the ferry, so it would take 2 extra nights away.", ""]
  expect reasons([samples.office], :winter)[3]
    .ends_with("With a gale as well, it would take 3 extra nights away.")
}

test "the reason names the shifts, the relief or the clash" {
  expect reasons([samples.training], :summer)
    == ["You'd be away for Wednesday night on call and Thursday's surgery, with no cover."]
  expect reasons([samples.training.bent([:relief])], :summer)
    == ["It needs relief for 2 shifts, and the month has 1 left."]
  expect reasons([samples.clinic, Commitment { ..samples.clinic, id: 20 }], :summer)
    == ["Your partner would be needed for “Hospital appointment” at the same time."]
}

// The reason for the first date of the first commitment in June, once the second has its relief.
fn reason_above(first: Commitment, second: Commitment, relief_limit: ReliefShifts) -> Text {
  answers = Answers { ..answers_with([first, second.bent([:relief])], Household {}), relief_limit }
  june = Outlook(answers).month(:summer)
  reason(outcomes(june, answers.commitments[0])[0], june, answers)
}

test "a shift isn't said to have no cover when the verdict lists relief for it" {
  expect reason_above(sunday_lunch, monday_course, 4)
    == "You'd be away for Sunday on call, and can't share relief that's booked for a commitment lower in your order."

  // This one has cover for Thursday's surgery, but not for the night before.
  lunch = visit("Lunch", :port, [:thursday], "12:00", "14:00", [:doctor], :only_third)
  expect reason_above(samples.training, lunch, 4)
    == "You'd be away for Wednesday night on call, with no cover."
}

test "relief isn't said to be left when a later commitment has taken it" {
  other_week = visit("Lunch", :port, [:thursday], "12:00", "14:00", [:doctor], :only_first)
  expect reason_above(samples.training.bent([:relief]), other_week, 1)
    == "It needs relief for 2 shifts, and the month has 0 left."
}

type UpToEight = Int where 0 <= it <= 8

test "any reason agrees with the month's list of relief" (
  relief_limit: ReliefShifts,
  count: UpToEight,
  seed: u64,
) {
  set_time_limit(120s)
  answers = crowded(Answers { relief_limit }, count, seed)
  for month in Outlook(answers).months {
    left = relief_limit - month.relief().size
    for outcome in answers.current().flat_map(it => outcomes(month, it)) {
      text = reason(outcome, month, answers)
      attempt = outcome.attempt else continue
      away = attempt.booking.trip.away()
      bare = rota(answers.swapped())
        .filter(shift => shift.span.overlaps(away) and not month.relief().has(shift))
      if text.contains("no cover") {
        expect text.ends_with("for {listed(bare.map(shift_text))}, with no cover.")
      }

      if text.contains("needs relief") {
        expect text.contains("for {bare.size} shift") and text.ends_with("has {left} left.")
        expect bare.size > left
      }
    }
  }
}

test "when the children would be left alone, a harmless errand isn't blamed" {
  saturday = [
    visit("Shops", :port, [:saturday], "13:00", "14:00", weeks: :only_second),
    visit("Choir", :port, [:saturday], "17:00", "18:00", weeks: :only_second),
    visit("Swimming", :port, [:saturday], "11:00", "12:00", [:partner, :children], :only_second),
  ]

  household = Household { has_partner: true, has_children: true }
  answers = answers_with(saturday.map(it => it.bent([:extra_nights(1)])), household)
  june = Outlook(answers).month(:summer)
  expect reason(outcomes(june, answers.commitments[2])[0], june, answers)
    == "With “Choir” as well, the younger children would be left without an adult."
}

// Either adult could stay late by themselves, so each of the three is harmless without the others.
test "when it takes three trips to leave the children alone, the teenager's isn't blamed" {
  party: List<Person> = [:doctor, :partner, :teenager, :children]
  saturday = [
    visit("Football", :port, [:saturday], "13:00", "14:00", [:teenager], :only_second),
    visit("Choir", :port, [:saturday], "17:00", "18:00", [:partner], :only_second),
    visit("Dinner", :port, [:saturday], "17:00", "18:00", [:doctor], :only_second),
    visit("Swimming", :port, [:saturday], "11:00", "12:00", party, :only_second),
  ]

  answers = answers_with(saturday.map(it => it.bent([:extra_nights(1)])))
  june = Outlook(answers).month(:summer)
  expect reason(outcomes(june, answers.commitments[3])[0], june, answers)
    == "With “Choir” as well, the younger children would be left without an adult."
}

test "any reason that names a commitment names one above, and is right about the hours" (
  count: UpToEight,
  seed: u64,
) {
  set_time_limit(120s)
  var answers = huddled(Answers { household: everyone }, count, seed)
  for edit commitment in answers.commitments { commitment.title = "{commitment.id}" }

  for month in Outlook(answers).months {
    all = answers.current().flat_map(it => outcomes(month, it))
    held = all.filter(it => it.fate != :lost)
    for outcome in all {
      own = outcome.date
      text = reason(outcome, month, answers)
      expect text.is_empty() == (outcome.fate == :kept)

      rivals = held.filter(other => {
        other.date.commitment_id < own.commitment_id
          and other.date.party.any(person => own.party.has(person))
          and other.date.span.overlaps(own.span)
      })

      expect text.contains("at the same time") == not rivals.is_empty()
      expect rivals.is_empty()
        or rivals.any(it => text.contains("“{it.date.commitment_id}” at the same time"))
      if text.contains("“") {
        expect any id in 1..own.commitment_id { text.contains("“{id}”") }
      }
    }
  }
}
