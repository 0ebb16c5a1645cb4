import ./answers { Answers }
import ./clock { time }
import ./fixtures { everyone }
import ./generated { crowded, huddled }
import ./outlook { Outlook, score }
import ./route { Destination }
import ./samples
import ./schedule { Schedule }
import ../words/bends { bends_text }

// Each offer for the last of these commitments, with the number of dates that it would lose.
fn offered(commitments: [Commitment]) -> List<(Text, Int)> {
  commitment = commitments[commitments.size - 1]
  offers(Outlook(Answers { household: everyone, commitments }), commitment).map(offer => {
    (bends_text(offer.bends, commitment), offer.outlook.lost([offer.commitment]))
  })
}

test "office days can be stayed over for, shortened or done online" {
  // Even a short day is lost to the gales of 9, 10 and 24 February.
  expect offered([samples.office]) == [
    ("Stay over for up to 3 extra nights a trip", 0),
    ("In February, be there by 10:25 and leave at 13:55", 3),
    ("Do it online when the trip can't be made", 0),
    ("Miss it when it can't be kept", 8),
  ]
}

test "a pupil can board, with or without allowing for gales, but school hours don't bend" {
  expect offered([samples.high_school])[..3] == [
    ("Stay over for up to 7 extra nights a trip", 0),
    ("Stay over for up to 5 extra nights a trip", 1),
    ("Do it online when the trip can't be made", 0),
  ]
}

test "two bends are offered together where neither is enough" {
  expect offered([samples.parents]) == [
    ("Let the others go without you, and stay over for up to 2 extra nights a trip", 0),
    ("Book a relief doctor, and stay over for up to 2 extra nights a trip", 0),
    ("Miss it when it can't be kept", 1),
  ]
}

test "an appointment that fits between the boats keeps its length" {
  expect offered([samples.clinic])[0] == ("In February, be there by 10:25 and leave at 11:55", 0)
}

test "the doctor is offered a Friday that isn't followed by a night on call" {
  expect offered([samples.training]) == [
    ("Move it to Friday in the second week of the month", 0),
    ("In February, be there by 10:25 and leave at 13:55, and book a relief doctor", 0),
    ("Book a relief doctor, and stay over for up to 1 extra night a trip", 0),
    ("Book a relief doctor", 1),
    ("Miss it when it can't be kept", 2),
  ]
}

test "days aren't moved just to dodge our gales" {
  schedule = Schedule {
    ..samples.harbour_shifts.schedule,
    weekdays: [:tuesday],
    until: time("14:50"),
  }

  expect offered([Commitment { ..samples.harbour_shifts, schedule }])
    .all(it => not it.0.contains("Move"))
}

test "a clash is offered another day" {
  schedule = Schedule { ..samples.clinic.schedule, from: time("11:00"), until: time("12:00") }
  first = Commitment { ..samples.clinic, schedule }
  expect offered([first, Commitment { ..first, id: 20 }])[0]
    == ("Move it to Monday in the first week of the month", 0)
}

test "every offer but the last helps, so the questions come to an end" (
  schedule: Schedule,
  place: Destination,
  is_doctor_going: Bool,
) {
  set_time_limit(120s)
  sample = if is_doctor_going { samples.parents } else { samples.clinic }
  commitment = Commitment { ..sample, schedule, place }
  expect_offers_to_help([samples.office, commitment])
}

// The offers are for the last of these commitments, and there are none if it loses nothing.
fn expect_offers_to_help(commitments: [Commitment]) {
  outlook = Outlook(Answers { household: everyone, commitments })
  lost_now = outlook.lost([commitments[commitments.size - 1]])
  all = offered(commitments)
  if lost_now == 0 {
    expect all.is_empty()
  } else {
    expect all.last() == ("Miss it when it can't be kept", lost_now)
    expect all[..all.size - 1].all(((_, lost)) => lost < lost_now)
  }
}

test "we don't suggest going for less than half the time" {
  // The winter boats allow 10:25 to 13:55, which is under half of this day.
  schedule = Schedule { ..samples.clinic.schedule, from: time("08:45"), until: time("16:30") }
  offers = offered([Commitment { ..samples.clinic, schedule }])
  expect offers.all(it => not it.0.contains("by 10:25 and leave at 13:55"))
}

test "exactly half the time is still suggested, and a minute under isn't" {
  june = "In June, be there by 09:00 and leave at 15:35"
  expect hours_offered("09:00", "16:00")
    .has("{june}, and in February, be there by 10:25 and leave at 13:55")

  longer = hours_offered("09:00", "16:01")
  expect longer.has(june) and not longer.any(text => text.contains("February"))
}

test "February's hours aren't suggested just because June's would help" {
  // The winter bus gets in at 10:15, and the one back has to be boarded by 14:05.
  expect hours_offered("06:55", "14:05") == ["In June, be there by 08:40 and leave at 14:05"]
  expect hours_offered("12:20", "16:00") == ["In June, be there by 11:55 and leave at 15:35"]
}

// The offers that would change the hours of these office days.
fn hours_offered(from: Str, until: Str) -> List<Text> {
  schedule = Schedule { ..samples.office.schedule, from: time(from), until: time(until) }
  texts = offered([Commitment { ..samples.office, schedule }]).map(it => it.0)
  texts.filter(text => text.contains("be there by"))
}

test "hours that the printed boats serve are suggested, even for a date with a gale" {
  schedule = Schedule {
    weekdays: [:tuesday],
    weeks: :only_second,
    from: time("13:00"),
    until: time("16:00"),
  }

  both = "In June, be there by 12:35 and leave at 15:35, and in February, be there by 10:55 and leave at 13:55"
  expect offered([Commitment { ..samples.office, schedule }]).has((both, 1))
}

// With no gales, duty or clashes, only the timetable can lose a date. A date that's kept is proved
// to leave time for the walk both ways.
test "any hours that are suggested can be kept in their own month" (
  schedule: Schedule,
  place: Destination,
) {
  set_time_limit(120s)
  commitment = Commitment { ..samples.office, schedule, place }
  answers = Answers { household: everyone, commitments: [commitment], weather: :calm }
  for offer in offers(Outlook(answers), commitment) {
    for bend in offer.bends {
      if bend is :hours(season, _, _) {
        expect score(offer.outlook.month(season), [commitment]).kept > 0
      }
    }
  }
}

test "the others can still go without the doctor once the relief has run out" {
  schedule = Schedule { ..samples.training.schedule, weeks: :all_four }
  both = Commitment { ..samples.training, party: [:doctor, :partner], schedule }
  expect offered([both.bent([:relief, :extra_nights(1)])])[0]
    == ("Let the others go without you", 0)
}

type OneToThree = Int where 1 <= it <= 3

test "no mix of relief, nights and staying behind beats the first offer" (
  count: OneToThree,
  seed: u64,
) {
  set_time_limit(120s)
  outlook = Outlook(crowded(Answers { household: everyone }, count, seed))
  for commitment in unsettled(outlook) {
    first = offers(outlook, commitment)[0]
    for who in [Bend.relief, :without_doctor] {
      var answers = copy outlook.answers
      answers.bend(commitment.id, [who, :extra_nights(28)])
      expect left_to_ask(first.outlook, commitment) <= left_to_ask(Outlook(answers), commitment)
    }
  }
}

// Dates that a commitment does online aren't asked about.
fn left_to_ask(outlook: Outlook, commitment: Commitment) -> Int {
  if commitment.terms_in_either_month(everyone).goes_online() { return outlook.lost([commitment]) }
  outlook.months.sum(month => month.unkept_for(commitment.id).size)
}

// The office keeps the partner on the mainland on Wednesday night in February.
test "hours are suggested that rely on a night that's already spent away" {
  schedule = Schedule {
    weekdays: [:thursday],
    weeks: :only_third,
    from: time("08:00"),
    until: time("16:00"),
  }

  harbour = Commitment { ..samples.harbour_shifts, schedule }
  expect offered([samples.office.bent([:extra_nights(7)]), harbour])[..2] == [
    ("In February, be there by 08:00 and leave at 14:50", 0),
    ("Stay over for up to 1 extra night a trip", 0),
  ]
}

type TwoToFive = Int where 2 <= it <= 5

test "online is offered just when it would save a date" (count: TwoToFive, seed: u64) {
  set_time_limit(120s)
  outlook = Outlook(huddled(Answers { household: everyone }, count, seed))
  for commitment in unsettled(outlook) {
    var answers = copy outlook.answers
    answers.bend(commitment.id, [:online])
    saves = Outlook(answers).lost([commitment.bent([:online])]) < outlook.lost([commitment])
    expect offers(outlook, commitment).any(it => it.bends == [Bend.online]) == saves
  }
}

test "every offer but the last helps, among dates that share trips" (count: TwoToFive, seed: u64) {
  set_time_limit(120s)
  commitments = huddled(Answers { household: everyone }, count, seed).current()
  if commitments.is_empty() { return }

  expect_offers_to_help(commitments)
}
