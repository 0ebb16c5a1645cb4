// Makes up commitments for the tests that try any household.
import random
import ./answers { Answers }
import ./clock { Weekday }
import ./commitment { Bend, Commitment }
import ./household { Person }
import ./route { Place }
import ./samples
import ./schedule { Schedule, Weeks }

// Limits of a night or two, and stays on days in a row, are where the planner has choices to make.
fn any_commitment(edit rng: random.Rng) -> Commitment {
  (first, days) = (rng.below(7), [1, 1, 2, 3, 7][rng.below(5)])
  nights = [0, 0, 0, 1, 1, 2, 4][rng.below(7)]
  (one, other) = (5 * rng.below(287), 5 * rng.below(287))
  (from, until) = if nights > 0 { (one, other) } else { (min(one, other), max(one, other) + 5) }
  weekdays = List.filled_by(days, i => Weekday.all[(first + i) % 7])

  var party = List<Person>(), bends = List<Bend>()
  for _ in 0..=rng.below(3) { party.push_unique(Person.all[rng.below(4)]) }
  for bend in [Bend.relief, :extra_nights(rng.below(4)), :without_doctor, :online] {
    if rng.below(2) == 0 { bends.push(bend) }
  }

  // Swaps are rare, or every large household would have both.
  if rng.below(12) == 0 {
    bends.push([Bend.swap([:first]), :swap([:third]), :swap([:first, :third])][rng.below(3)])
  }

  Commitment {
    ..samples.parents,
    party,
    place: Place.all[1 + rng.below(3)],
    schedule: Schedule { weekdays, weeks: Weeks.all[rng.below(7)], from, until, nights },
    bends,
  }
}

pub fn crowded(take answers: Answers, count: Int, seed: u64) -> Answers {
  var rng = random.new(seed)
  for _ in 0..count { answers.add(any_commitment(edit rng)) }
  answers
}

// Short dates on the same few days are where people go on from one to the next, or just fail to.
pub fn huddled(take answers: Answers, count: Int, seed: u64) -> Answers {
  var rng = random.new(seed)
  first = rng.below(7)
  for _ in 0..count {
    from = 8 * 60 + 5 * rng.below(130)
    schedule = Schedule {
      weekdays: List.filled_by(1 + rng.below(2), _ => Weekday.all[(first + rng.below(3)) % 7]),
      weeks: [Weeks.all_four, :first_and_third][rng.below(2)],
      from,
      until: from + 5 + 5 * rng.below(24),
    }

    answers.add(Commitment { ..any_commitment(edit rng), schedule })
  }

  answers
}
