// A slow planner, written from README.md, and households of every shape and size to try it on. It
// takes the services that run and each commitment's dates as given, since those are proved. It has
// its own journeys, rota, clashes and counts, and tries every length of trip.
import ./answers { Answers, ReliefShifts }
import ./clock { Span }
import ./commitment { Terms }
import ./generated { crowded }
import ./household { Household, Person }
import ./month { Month, plan_month }
import ./nights { nights_away, nights_with_anyone_away }
import ./outlook { outcomes, score }
import ./route { Leg, Place }
import ./season { Season, Weather }
import ./timetable { Timetable }

// Rides every service in turn, and notes how soon each place can be reached.
fn soonest(in_order: [Leg], start: Place, ready: Int, end: Place) -> Int {
  var reached = List.filled(Place.all.size, 1_000_000)
  reached[Int(start)] = ready
  for leg in in_order[in_order.partition_point(it => it.departs < ready)..] {
    if leg.departs > reached[Int(end)] { break }
    (notice, minutes) = match leg.hop.mode {
      :ferry => (20, 65)
      :bus => (10, 35)
      :coach => (10, 150)
    }

    if reached[Int(leg.hop.from())] + notice <= leg.departs {
      reached[Int(leg.hop.to())] = min(reached[Int(leg.hop.to())], leg.departs + minutes)
    }
  }

  reached[Int(end)]
}

// From the last ferry that gets there in time until the soonest that they can be home.
fn absence_for(in_order: [Leg], place: Place, date: Span) -> Span {
  ferry = in_order.last_where(leg => {
    leg.departs < date.from
      and leg.hop.from() == :island
      and soonest(in_order, :island, leg.departs - 20, place) + 10 <= date.from
  }) else panic("there's no way there")

  Span { from: ferry.departs, until: soonest(in_order, place, date.until + 10, :island) }
}

// When each shift that falls in an absence begins. Surgery is Monday to Thursday. On call is Monday
// and Wednesday nights, and every other weekend.
fn shifts_during(away: Span) -> List<Int> {
  var starts = List<Int>()
  for day in away.from.floor_div(1440) - 1..=away.until.floor_div(1440) {
    (opening, closing) = (day * 1440 + 510, day * 1440 + 1050)
    var shifts = List<(Int, Int)>()
    if day.floor_mod(7) < 4 { shifts.push((opening, closing)) }
    if day.floor_mod(14) is 0 | 2 | 4 | 7 | 9 { shifts.push((closing, opening + 1440)) }
    if day.floor_mod(14) is 5 | 6 { shifts.push((opening, opening + 1440)) }
    for (from, until) in shifts {
      if from < away.until and away.from < until { starts.push(from) }
    }
  }

  starts
}

data Outing { id: Int, party: List<Person>, dates: List<Span>, away: Span }

fn midnights(span: Span) -> List<Int> {
  first = span.from.floor_div(1440)
  List.filled_by(span.until.floor_div(1440) - first, i => first + i)
}

fn relief_for(outings: [Outing]) -> Set<Int> {
  Set.of(outings.filter(it => it.party.has(:doctor)).flat_map(it => shifts_during(it.away)))
}

fn fits(outing: Outing, others: [Outing], terms: Terms, relief_limit: Int) -> Bool {
  planned = Set.of(outing.dates.flat_map(midnights))
  if midnights(outing.away).count(night => not planned.has(night)) > terms.extra_nights {
    return false
  }

  for other in others {
    is_shared = other.party.any(person => outing.party.has(person))
    if is_shared and other.away.from < outing.away.until and outing.away.from < other.away.until {
      return false
    }
  }

  relief_for(others + [outing]).size
    <= if terms.may_use_relief { relief_limit } else { relief_for(others).size }
}

fn model_month(answers: Answers, season: Season) -> List<Outing> {
  in_order = Timetable(season, answers.weather).running.sorted_by(leg => leg.departs)
  var outings = List<Outing>()
  for commitment in answers.commitments.filter(it => it.applies_to(answers.household)) {
    terms = commitment.terms(answers.household, season)
    dates = terms.schedule.occasions()
    absences = dates.map(date => absence_for(in_order, commitment.place, date))
    for first, date in dates {
      var others = copy outings
      var start = Outing { id: commitment.id, party: terms.party, dates: [], away: absences[first] }
      if outings.last() is some(latest) and latest.id == commitment.id {
        if latest.dates.has(date) { continue }
        if latest.away.until > absences[first].from { start = others.remove(others.size - 1) }
      }

      for last in first..dates.size {
        away = Span { from: start.away.from, until: absences[last].until }
        outing = Outing { ..start, dates: start.dates + dates[first..=last], away }
        if fits(outing, others, terms, answers.relief_limit) {
          outings = others + [outing]
          break
        }
      }
    }
  }

  outings
}

fn nights_of(outings: [Outing]) -> List<Int> {
  Set.of(outings.flat_map(it => midnights(it.away))).keys().sorted()
}

fn expect_agreement(answers: Answers, season: Season) {
  month = plan_month(answers, season)
  outings = model_month(answers, season)
  expect month.diary.bookings.map(it => {
    Outing { id: it.commitment_id, party: it.party, dates: it.occasions, away: it.trip.away() }
  }) == outings

  expect month.relief().map(shift => shift.span.from) == relief_for(outings).keys().sorted()
  expect nights_with_anyone_away(month) == nights_of(outings).size
  for person in Person.all {
    expect nights_away(month, person).map(night => night.day)
      == nights_of(outings.filter(it => it.party.has(person)))
  }

  for commitment in answers.current() {
    own = outings.filter(it => it.id == commitment.id)
    expect score(month, [commitment]).kept == own.sum(it => it.dates.size)
    expect month.nights_for(commitment.id) == nights_of(own).size
    expect month.relief_for(commitment.id) == relief_for(own).size
  }
}

type Count = Int where 0 <= it <= 30

test "any household's month is the one that the model plans" (
  household: Household,
  weather: Weather,
  relief_limit: ReliefShifts,
  count: Count,
  seed: u64,
) {
  set_time_limit(120s)
  answers = crowded(Answers { household, weather, relief_limit }, count, seed)
  for season in Season.all { expect_agreement(answers, season) }
}

test "each of the eight households agrees with the model, with forty commitments" {
  set_time_limit(120s)
  for shape in 0..8 {
    household = Household {
      has_partner: shape % 2 == 1,
      has_teenager: shape / 2 % 2 == 1,
      has_children: shape >= 4,
    }

    answers = crowded(Answers { household }, 40, u64(shape))
    for season in Season.all { expect_agreement(answers, season) }
  }
}
