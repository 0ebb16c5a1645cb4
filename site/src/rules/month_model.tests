// A slow planner, written from README.md, and households of every shape and size to try it on. It
// takes the services that run and each commitment's dates as given, since those are proved. It has
// its own journeys, rota, clashes and counts, tries every length of trip, and follows each person
// through the month afresh for each try.
import ./answers { Answers, ReliefShifts }
import ./clock { Span }
import ./commitment { Terms }
import ./fixtures { everyone }
import ./generated { crowded, huddled }
import ./household { Household, Person }
import ./month { plan_month }
import ./nights { Cause, nights_away, nights_with_anyone_away }
import ./outlook { outcomes, score }
import ./route { Leg, Place }
import ./season { Season, Weather }
import ./timetable { Timetable }

fn timings(leg: Leg) -> (Int, Int) {
  match leg.hop.mode {
    :ferry => (20, 65)
    :bus => (10, 35)
    :coach => (10, 150)
  }
}

fn arrival(legs: [Leg]) -> Int { legs[legs.size - 1].departs + timings(legs[legs.size - 1]).1 }

// Waits at each stop, and takes whatever comes first that goes the right way.
fn first_services(in_order: [Leg], start: Place, ready: Int, end: Place) -> List<Leg> {
  var legs = List<Leg>(), place = start, free_at = ready
  for leg in in_order[in_order.partition_point(it => it.departs < ready)..] {
    if place == end { break }
    is_nearer = (Int(leg.hop.to()) - Int(end)).abs() < (Int(place) - Int(end)).abs()
    if leg.hop.from() == place and is_nearer and free_at + timings(leg).0 <= leg.departs {
      legs.push(leg)
      (place, free_at) = (leg.hop.to(), arrival(legs))
    }
  }

  legs
}

// Works back from the door to the island.
fn last_services(in_order: [Leg], end: Place, due: Int) -> List<Leg> {
  var legs = List<Leg>(), place = end, by = due
  for leg in reverse in_order[..in_order.partition_point(it => it.departs < due)] {
    if place == :island { break }
    if leg.hop.to() == place and Int(leg.hop.from()) < Int(place) and arrival([leg]) <= by {
      legs.insert(0, leg)
      (place, by) = (leg.hop.from(), leg.departs - timings(leg).0)
    }
  }

  legs
}

// A date, with the services that it would take by itself.
data Date { id: Int, place: Place, hours: Span, out: List<Leg>, home: List<Leg> }

fn date_at(in_order: [Leg], id: Int, place: Place, hours: Span) -> Date {
  out = last_services(in_order, place, hours.from - 10)
  Date { id, place, hours, out, home: first_services(in_order, place, hours.until + 10, :island) }
}

fn absence(first: Date, last: Date) -> Span {
  Span { from: first.out[0].departs, until: arrival(last.home) }
}

// The Saturdays on call, from the month before to the month after.
fn saturdays_on_call(answers: Answers) -> List<Int> {
  var saturdays: List<Int> = [-9, 5, 19, 33]
  for commitment in answers.commitments.filter(it => it.applies_to(answers.household)) {
    for bend in commitment.bends {
      :swap(weekends) = bend else continue
      if weekends.has(:first) { saturdays[1] = 12 }
      if weekends.has(:third) { saturdays[2] = 26 }
    }
  }

  saturdays
}

// When each shift that falls in an absence begins. Surgery is Monday to Thursday. On call is Monday
// and Wednesday nights, and the weekends of these Saturdays.
fn shifts_during(away: Span, saturdays: [Int]) -> List<Int> {
  var starts = List<Int>()
  for day in away.from.floor_div(1440) - 1..=away.until.floor_div(1440) {
    (opening, closing) = (day * 1440 + 510, day * 1440 + 1050)
    var shifts = List<(Int, Int)>()
    if day.floor_mod(7) < 4 { shifts.push((opening, closing)) }
    if day.floor_mod(7) is 0 | 2 or saturdays.has(day + 1) {
      shifts.push((closing, opening + 1440))
    }

    if saturdays.has(day) or saturdays.has(day - 1) { shifts.push((opening, opening + 1440)) }
    for (from, until) in shifts {
      if from < away.until and away.from < until { starts.push(from) }
    }
  }

  starts
}

data Outing { id: Int, party: List<Person>, dates: List<Date> }

fn Outing.away(self) -> Span { absence(@dates[0], @dates[@dates.size - 1]) }

// One person's time off the island. Each date is a commitment's id and its hours.
data Spell { dates: List<(Int, Span)>, legs: List<Leg> }

fn Spell.away(self) -> Span { Span { from: @legs[0].departs, until: arrival(@legs) } }

// It's none if they can't get from some date to the next.
fn spells(in_order: [Leg], outings: [Outing], person: Person) -> List<Spell>? {
  dates = outings
    .filter(it => it.party.has(person))
    .flat_map(it => it.dates)
    .sorted_by(it => it.hours.from)
  var found = List<Spell>(), spell = Spell { dates: [], legs: [] }
  for i, date in dates {
    if spell.dates.is_empty() { spell.legs = date.out }
    spell.dates.push((date.id, date.hours))
    if dates.get(i + 1) is some(next) and next.out[0].departs < arrival(date.home) {
      if next.place != date.place {
        spell.legs.append(first_services(in_order, date.place, date.hours.until + 10, next.place))
        if arrival(spell.legs) + 10 > next.hours.from { return none }
      } else if next.id != date.id and date.hours.until + 10 > next.hours.from {
        return none
      }
    } else {
      spell.legs.extend(date.home)
      found.push(replace(edit spell, Spell { dates: [], legs: [] }))
    }
  }

  found
}

fn midnights(span: Span) -> List<Int> {
  first = span.from.floor_div(1440)
  List.filled_by(span.until.floor_div(1440) - first, i => first + i)
}

fn relief_for(answers: Answers, absences: [Span]) -> Set<Int> {
  saturdays = saturdays_on_call(answers)
  Set.of(absences.flat_map(away => shifts_during(away, saturdays)))
}

fn nights_of(absences: [Span]) -> List<Int> { Set.of(absences.flat_map(midnights)).keys().sorted() }

fn absences(in_order: [Leg], outings: [Outing], person: Person) -> List<Span> {
  (spells(in_order, outings, person) else panic("the month can't be lived")).map(it => it.away())
}

fn can_be_lived(in_order: [Leg], outings: [Outing]) -> Bool {
  everyones = Person.all.filter_map(person => spells(in_order, outings, person))
  [doctors, partners, _, childrens] = everyones else return false
  childrens.all(theirs => (doctors + partners).any(adults => adults.legs == theirs.legs))
}

// The nights on which all of a party are away for these outings.
fn nights_all_away(in_order: [Leg], outings: [Outing], party: [Person]) -> List<Int> {
  nights = party.map(person => nights_of(absences(in_order, outings, person)))
  nights[0].filter(night => nights.all(theirs => theirs.has(night)))
}

fn extra_nights(outing: Outing, shared: [Int]) -> Int {
  planned = nights_of(outing.dates.map(it => it.hours))
  midnights(outing.away()).count(night => not planned.has(night) and not shared.has(night))
}

fn has_relief(
  in_order: [Leg],
  outing: Outing,
  others: [Outing],
  terms: Terms,
  answers: Answers,
) -> Bool {
  relief_for(answers, absences(in_order, others + [outing], :doctor)).size
    <= if terms.may_use_relief {
      Int(answers.relief_limit)
    } else {
      relief_for(answers, absences(in_order, others, :doctor)).size
    }
}

// Some hours that these people give to a commitment, in person or online.
data Slot { id: Int, party: List<Person>, hours: Span }

fn is_busy(slots: [Slot], party: [Person], hours: Span) -> Bool {
  slots.any(slot => {
    max(slot.hours.from, hours.from) < min(slot.hours.until, hours.until)
      and party.any(person => slot.party.has(person))
  })
}

// The dates that a commitment does online, once it has its outings.
fn done_online(terms: Terms, outings: [Outing], online_above: [Slot]) -> List<Slot> {
  if terms.party.has(:doctor) or terms.party.has(:children) { return [] }

  (id, party) = (terms.commitment_id, terms.party)
  kept = outings.flat_map(outing => {
    outing.dates.map(date => Slot { id: outing.id, party: outing.party, hours: date.hours })
  })

  above = kept.filter(it => it.id != id) + online_above
  asked = terms.schedule.spans().map(hours => Slot { id, party, hours })
  asked.filter(slot => not kept.has(slot) and not is_busy(above, party, slot.hours))
}

fn model_month(in_order: [Leg], answers: Answers, season: Season) -> (List<Outing>, List<Slot>) {
  var outings = List<Outing>(), online = List<Slot>()
  for commitment in answers.commitments.filter(it => it.applies_to(answers.household)) {
    terms = commitment.terms(answers.household, season)
    free = terms.schedule.spans().filter(hours => not is_busy(online, terms.party, hours))
    dates = free.map(it => date_at(in_order, commitment.id, commitment.place, it))
    shared = nights_all_away(in_order, outings, terms.party)
    for first, date in dates {
      var others = copy outings
      var outing = Outing { id: commitment.id, party: terms.party, dates: [] }
      if outings.last() is some(latest) and latest.id == commitment.id {
        if latest.dates.has(date) { continue }
        if latest.away().until > date.out[0].departs { outing = others.remove(others.size - 1) }
      }

      // A later date can take this one's extra nights, but can't bring the children an adult.
      for last in dates[first..] {
        outing.dates.push(last)
        if last != date
            and outing.party.any(it => spells(in_order, others + [outing], it) is none) {
          _ = outing.dates.pop()
          continue
        }

        if not can_be_lived(in_order, others + [outing]) { break }
        if extra_nights(outing, shared) <= terms.extra_nights
            and has_relief(in_order, outing, others, terms, answers) {
          outings = others + [outing]
          break
        }
      }
    }

    if commitment.bends.has(:online) { online.append(done_online(terms, outings, online)) }
  }

  (outings, online)
}

fn causes(printed: [Leg], dates: [Date], nights: [Int]) -> List<Cause> {
  planned = nights_of(dates.map(it => it.hours))
  in_calm = dates.map(it => date_at(printed, it.id, it.place, it.hours))
  forced = nights_of(in_calm.map(it => absence(it, it)))
  nights.map(night => if planned.has(night) {
    Cause.planned
  } else if forced.has(night) {
    Cause.timetable
  } else {
    Cause.gale
  })
}

fn expect_agreement(answers: Answers, season: Season) {
  month = plan_month(answers, season)
  timetable = Timetable(season, answers.weather)
  in_order = timetable.running.sorted_by(leg => leg.departs)
  printed = timetable.printed.sorted_by(leg => leg.departs)
  (outings, online) = model_month(in_order, answers, season)
  expect month.diary.bookings.map(it => (it.commitment_id, it.party, it.spans, it.trip.away()))
    == outings.map(it => (it.id, it.party, it.dates.map(date => date.hours), it.away()))

  expect month.relief().map(shift => shift.span.from)
    == relief_for(answers, absences(in_order, outings, :doctor)).keys().sorted()
  expect nights_with_anyone_away(month)
    == nights_of(Person.all.flat_map(person => absences(in_order, outings, person))).size
  for person in Person.all {
    tours = month.diary.tours.filter(it => it.person == person).sorted_by(it => it.away().from)
    expect spells(in_order, outings, person) == tours.map(tour => {
      Spell { dates: tour.dates.map(it => (it.commitment_id, it.span)), legs: tour.legs() }
    })

    nights = nights_of(absences(in_order, outings, person))
    dates = outings.filter(it => it.party.has(person)).flat_map(it => it.dates)
    expect nights_away(month, person).map(night => night.day) == nights
    expect nights_away(month, person).map(night => night.cause) == causes(printed, dates, nights)
  }

  listed = answers.current()
  for position, commitment in listed {
    above = outings.filter(outing => listed[..position].any(it => it.id == outing.id))
    shared = nights_all_away(in_order, above, commitment.terms(answers.household, season).party)
    own = outings.filter(it => it.id == commitment.id)
    expect score(month, [commitment]).kept == own.sum(it => it.dates.size)
    expect outcomes(month, commitment).filter(it => it.fate == :online).map(it => it.date.span)
      == online.filter(it => it.id == commitment.id).map(it => it.hours)
    expect month.nights_for(commitment.id)
      == nights_of(own.map(it => it.away())).count(night => not shared.has(night))
    expect month.relief_for(commitment.id)
      == relief_for(answers, own.filter(it => it.party.has(:doctor)).map(it => it.away())).size
  }
}

type UpToThirty = Int where 0 <= it <= 30

test "any household's month is the one that the model plans" (
  household: Household,
  weather: Weather,
  relief_limit: ReliefShifts,
  count: UpToThirty,
  seed: u64,
) {
  set_time_limit(120s)
  answers = crowded(Answers { household, weather, relief_limit }, count, seed)
  for season in Season.all { expect_agreement(answers, season) }
}

test "each of the eight households agrees with the model, with forty commitments" {
  set_time_limit(120s)
  for shape in 0..8 {
    household = Household {
      has_partner: shape % 2 == 1,
      has_teenager: shape / 2 % 2 == 1,
      has_children: shape >= 4,
    }

    answers = crowded(Answers { household }, 40, u64(shape))
    for season in Season.all { expect_agreement(answers, season) }
  }
}

test "short dates on the same few days agree with the model" (
  weather: Weather,
  count: UpToThirty,
  seed: u64,
) {
  set_time_limit(120s)
  answers = huddled(Answers { household: everyone, weather }, count, seed)
  for season in Season.all { expect_agreement(answers, season) }
}
