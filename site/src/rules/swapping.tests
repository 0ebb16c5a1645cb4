import ./answers { Answers, ReliefShifts }
import ./clock { Weekday, time }
import ./fixtures { answers_with, choir, everyone }
import ./generated { crowded, huddled }
import ./samples
import ./schedule { Schedule, Weeks }
import ./season { Weather }

fn choir_on(weekdays: [Weekday], weeks: Weeks) -> Commitment {
  Commitment { ..choir, schedule: Schedule { ..choir.schedule, weekdays, weeks } }
}

// What's suggested for the last of these commitments.
fn suggested(commitments: [Commitment]) -> List<Bend> {
  answers = answers_with(commitments)
  best_swap(Outlook(answers), answers.commitments[commitments.size - 1])?.bends else []
}

test "no swap is suggested that gains nothing, or for a trip without the doctor" {
  expect suggested([samples.training]) == []
  expect suggested([choir_on([:saturday], :all_four)]) == []
  expect suggested([Commitment { ..choir, party: [:partner] }]) == []
}

test "saving relief is a reason to swap only when that gains a date" {
  // The first boat leaves before the weekend is over, and Monday's surgery needs relief anyway.
  schedule = Schedule { ..samples.training.schedule, weekdays: [:monday], weeks: :only_second }
  home_that_day = Schedule { ..schedule, until: time("13:55") }
  expect suggested([Commitment { ..samples.training, schedule: home_that_day }]) == []

  // February's gales keep this one away until Wednesday, which takes five shifts without a swap.
  expect suggested([Commitment { ..samples.training, schedule }])
    == [Bend.swap([:first]), :relief, :extra_nights(2)]
}

test "a weekend that's already swapped isn't named again, and isn't lost by a second swap" {
  half = choir.bent([:swap([:first])])
  expect suggested([half]) == [Bend.swap([:third])]
  expect half.bent([:swap([:third])]).bends == [Bend.swap([:first]), :swap([:third])]
  expect suggested([samples.training.bent([:swap([:first])]), choir]) == [Bend.swap([:third])]
}

test "a swap comes with the nights and relief that its dates need" {
  schedule = Schedule { ..samples.parents.schedule, weeks: :only_third }
  stay = Commitment { ..samples.parents, schedule }
  expect suggested([stay]) == [Bend.swap([:third]), :relief, :extra_nights(2)]
  expect suggested([stay.bent([:extra_nights(3)])]) == [Bend.swap([:third]), :relief]
}

test "a swap brings no relief for dates that have nothing to do with it" {
  expect suggested([choir_on([:tuesday, :saturday], :only_first)]) == [Bend.swap([:first])]
}

test "a swap is suggested that frees the relief of a commitment above" {
  expect suggested([choir.bent([:relief]), choir_on([:tuesday], :only_first)])
    == [Bend.swap([:first]), :relief]
}

// With six nights, one long trip takes the relief, and a swap wins some of it back. Four do better.
test "no swap is suggested that fewer nights would beat" {
  schedule = Schedule {
    weekdays: [:friday, :saturday, :sunday],
    weeks: :all_four,
    from: time("10:05"),
    until: time("12:50"),
  }

  commitment = Commitment { ..samples.training, place: :city, schedule }.bent([:relief])
  answers = Answers { commitments: [commitment], weather: :wild, relief_limit: 9 }
  expect best_swap(Outlook(answers), commitment) is none
}

fn unkept_with(take answers: Answers, id: Int, bends: [Bend]) -> Int {
  answers.bend(id, bends)
  Outlook(answers).months.sum(month => month.unkept_for(id).size)
}

// Each way of bending no more than this.
fn at_most(extras: [Bend]) -> List<List<Bend>> {
  reliefs: List<List<Bend>> = if extras.has(:relief) { [[], [:relief]] } else { [[]] }
  some(:extra_nights(limit)) = extras.last() else return reliefs
  reliefs + reliefs.flat_map(it => List.filled_by(limit, i => it + [Bend.extra_nights(limit - i)]))
}

// This plans the whole household for each try, and uses no bench.
fn expect_a_fair_suggestion(answers: Answers, commitment: Commitment) {
  id = commitment.id
  unkept_now = unkept_with(answers, id, [])
  if best_swap(Outlook(answers), commitment) is some(trial) {
    expect trial.lost == unkept_with(answers, id, trial.bends) and trial.lost < unkept_now
    for extra in trial.bends[1..] {
      var less = trial.bends.filter(bend => bend != extra)
      if extra is :extra_nights(limit) { less.push(:extra_nights(limit - 1)) }
      expect unkept_with(answers, id, less) > trial.lost
    }
  } else if commitment.terms_in_either_month(answers.household).party.has(:doctor) {
    mixes: List<List<Bend>> = [[], [:relief], [:extra_nights(28)], [:relief, :extra_nights(28)]]
    for extras in mixes {
      for swap in [Bend.swap([:first]), :swap([:third]), :swap([:first, :third])] {
        swapped = unkept_with(answers, id, extras + [swap])
        expect at_most(extras).any(less => unkept_with(answers, id, less) <= swapped)
      }
    }
  }
}

type OneToFour = Int where 1 <= it <= 4

test "a swap is suggested whenever one gains a date, and needs all that comes with it" (
  weather: Weather,
  relief_limit: ReliefShifts,
  count: OneToFour,
  seed: u64,
) {
  set_time_limit(120s)
  empty = Answers { household: everyone, weather, relief_limit }
  for answers in [crowded(empty, count, seed), huddled(empty, count, seed)] {
    for commitment in answers.current() { expect_a_fair_suggestion(answers, commitment) }
  }
}
