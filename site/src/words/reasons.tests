import ../rules/clock { time }
import ../rules/commitment { Commitment }
import ../rules/household { Household }
import ../rules/outlook { Outlook, outcomes }
import ../rules/samples
import ../rules/schedule { Schedule }
import ../rules/season { Season }

// The reasons for each occasion of the last of these commitments.
fn reasons(commitments: [Commitment], season: Season) -> List<Text> {
  answers = Answers { household: Household { has_partner: true }, commitments, relief_limit: 1 }
  month = Outlook(answers).month(season)
  outcomes(month, commitments[commitments.size - 1]).map(it => reason(it, month, answers))
}

test "the reason names the connection that's missing" {
  expect reasons([samples.clinic], :summer) == [""]
  expect reasons([samples.clinic], :winter)
    == ["There's no way there in time on the day, so it would take 1 extra night away."]

  schedule = Schedule { ..samples.clinic.schedule, until: time("16:00") }
  late = Commitment { ..samples.clinic, schedule }
  expect reasons([late], :summer)
    == ["It ends too late for the last boat home, so it would take 1 extra night away."]
  expect reasons([late], :winter)[0]
    .starts_with("There's no way there in time on the day, and no way home")
  expect reasons([samples.office.bent([:extra_nights(2)])], :winter)[..2] == [
    "",
    "There's no getting home between one day and the next, so it would take 3 extra nights away.",
  ]
}

test "a gale is blamed only when the printed timetable would have done better" {
  schedule = Schedule { ..samples.harbour_shifts.schedule, until: time("14:50") }
  expect reasons([Commitment { ..samples.harbour_shifts, schedule }], :winter)[3..6]
    == ["", "A gale cancels the ferry, so it would take 2 extra nights away.", ""]
  expect reasons([samples.office], :winter)[3]
    .ends_with("With a gale as well, it would take 3 extra nights away.")
}

test "the reason names the shifts, the relief or the clash" {
  expect reasons([samples.training], :summer)
    == ["You'd be away for Wednesday night on call and Thursday's surgery, with no cover."]
  expect reasons([samples.training.bent([:relief])], :summer)
    == ["It needs relief for 2 shifts, and the month has 1 left."]
  expect reasons([samples.clinic, Commitment { ..samples.clinic, id: 20 }], :summer)
    == ["Your partner would already be away for “Hospital appointment”."]
}
