// Whole households, checked against the page's rules as the first screen words them. This shares no
// code with the rota or the diary.
import ./answers { ReliefShifts }
import ./clock { Span }
import ./commitment { Bend }
import ./household { Household, Person }
import ./nights { nights_away }
import ./rota { Weekend }
import ./route { Destination, Place }
import ./samples
import ./schedule { Schedule }
import ./season { Weather }

data Wish {
  party: List<Person>,
  place: Destination,
  schedule: Schedule,
  bends: List<Bend>,
  is_flexible: Bool,
}

fn answers_for(
  household: Household,
  wishes: [Wish],
  weather: Weather,
  relief_limit: ReliefShifts,
) -> Answers {
  var answers = Answers { household, weather, relief_limit }
  for wish in wishes {
    Wish { party, place, schedule, bends, is_flexible } = wish
    commitment = Commitment { ..samples.parents, party, place, schedule, bends }
    answers.add(if is_flexible { commitment.bent([:relief, :extra_nights(9)]) } else { commitment })
  }

  answers
}

fn is_swapped(answers: Answers, weekend: Weekend) -> Bool {
  answers.current().flat_map(it => it.bends).any(it => it is :swap(named) and named.has(weekend))
}

// Surgery is Monday to Thursday. On call is Monday and Wednesday nights, and every other weekend.
// A swap exchanges two weeks, which only differ in their weekends.
fn is_on_duty(answers: Answers, minute: Int) -> Bool {
  since_opening = minute - (8 * 60 + 30)
  is_exchanged = match since_opening.floor_div(14 * 1440) {
    0 => is_swapped(answers, :first)
    1 => is_swapped(answers, :third)
    else => false
  }

  day = (since_opening.floor_div(1440) + if is_exchanged { 7 } else { 0 }).floor_mod(14)
  is_evening = since_opening.floor_mod(1440) >= 9 * 60
  match day {
    0 | 2 | 5 | 6 | 7 | 9 => true
    1 | 3 | 8 | 10 => not is_evening
    4 => is_evening
    else => false
  }
}

// Follows someone through every leg of every kept date, and returns when they're off the island.
fn times_away(outlook: Outlook, month: Month, person: Person) -> List<Span> {
  kept =
    outlook.answers.current().flat_map(it => outcomes(month, it)).filter(it => it.fate == :kept)
  tours = kept.filter(it => it.date.party.has(person)).map(outcome => {
    month.diary.tour_for(person, outcome.date) else panic("a kept date has no tour")
  })

  legs = Set.of(tours.flat_map(tour => tour.legs())).keys()

  var spans = List<Span>(), place = Place.island, left_at = 0, free_at = -1_000_000
  for leg in legs.sorted_by(it => it.departs) {
    expect leg.hop.from() == place and free_at <= leg.boards()
    if place == :island { left_at = leg.departs }
    (place, free_at) = (leg.hop.to(), leg.arrives())
    if place == :island { spans.push(Span { from: left_at, until: free_at }) }
  }

  expect place == :island
  spans
}

test "any household keeps to the rules" (
  household: Household,
  wishes: List<Wish>,
  weather: Weather,
  relief: ReliefShifts,
) {
  set_time_limit(120s)
  outlook = Outlook(answers_for(household, wishes, weather, relief))
  for month in outlook.months {
    cover = month.relief()
    expect cover.size <= relief
    for away in times_away(outlook, month, :doctor) {
      for minute in away.from..away.until by 5 {
        expect not is_on_duty(outlook.answers, minute)
          or cover.any(shift => shift.span.includes(minute))
      }
    }

    for person in Person.all {
      midnights = times_away(outlook, month, person)
        .sum(away => { away.until.floor_div(1440) - away.from.floor_div(1440) })

      expect nights_away(month, person).size == midnights
      expect household.includes(person) or times_away(outlook, month, person) == []
    }

    for commitment in outlook.answers.current() {
      asked = commitment.terms(outlook.answers.household, month.season).schedule.spans()
      expect outcomes(month, commitment).map(it => it.date.span) == asked
    }
  }
}
