// Whose nights are spent away, and why.
import ./clock { day_of, days_a_month }
import ./date { Date }
import ./diary { Diary }
import ./household { Household, Person }
import ./month { Month }
import ./route { Leg, Place }
import ./tour { Tour }
import ./trip { forces_night, shortest_trip }

pub table Cause | label: Str {
  planned       | "planned"
  timetable     | "forced by the timetable"
  gale          | "forced by cancellations"
}

pub data Night { day: Int, cause: Cause, bed: Place }

// A night is planned if one of the tour's dates lasts until its midnight, and otherwise it's the
// timetable's doing if no printed service would have avoided it.
pub spec fn cause_of(tour: Tour, printed: [Leg], day: Int) -> Cause {
  if tour.dates.any(it => it.span.reaches_midnight(day)) { return :planned }
  is_forced = any it in tour.dates { forces_night(printed, it.place, it.span, day) }
  if is_forced { :timetable } else { :gale }
}

// The nights of one tour, in order.
pub fn nights_of(tour: Tour, printed: [Leg]) -> List<Night> {
  claim every day: Int {
    result.any(night => night.day == day) == tour.away().reaches_midnight(day)
  }

  claim result.map(night => night.day) == tour.away().nights()
  claim every night in result { night.cause == cause_of(tour, printed, night.day) }

  tour.away().nights().map(day => night_on(tour, printed, day))
}

// One person's nights away, in order, with each listed once.
pub fn nights_away(month: Month, person: Person) -> List<Night> {
  claim every day: Int {
    result.any(night => night.day == day) == month.diary.is_away(person, day)
  }

  claim result.size == month.diary.nights_away(person).size
  claim every i in 1..result.size { result[i - 1].day < result[i].day }
  claim every night in result {
    month.diary.tour_on(person, night.day) is some(tour)
      and night.cause == cause_of(tour, month.timetable.printed, night.day)
  }

  days = month.diary.nights_away(person).keys().sorted()
  prove days.all_distinct(day => day)
  days.map(day => {
    tour = month.diary.tour_on(person, day) else never
    night_on(tour, month.timetable.printed, day)
  })
}

// A night is put down to the gales only if the printed timetable wouldn't have forced it too.
fn night_on(tour: Tour, printed: [Leg], day: Int) -> Night {
  claim result.day == day and result.cause == cause_of(tour, printed, day)

  // A long tour has many dates, and it's those nearest to a night that force it.
  nearest_first = tour.dates.sorted_by(it => (day_of(it.span.from) - day).abs())
  cause = if tour.dates.any(it => it.span.includes_night(day)) {
    Cause.planned
  } else if nearest_first.any(it => is_forced(it, printed, day)) {
    Cause.timetable
  } else {
    Cause.gale
  }

  Night { day, cause, bed: tour.bed(day) }
}

fn is_forced(date: Date, printed: [Leg], day: Int) -> Bool {
  claim result == forces_night(printed, date.place, date.span, day)

  trip = shortest_trip(printed, date.place, date.span)
  trip is none or (trip is some(shortest) and shortest.away().includes_night(day))
}

// The nights when the younger children are at home, and each adult is either away or liable to be
// called out. An adult's nights away count toward the month, even just before or after it.
pub fn sitter_nights(month: Month, household: Household) -> List<Int> {
  claim every day: Int {
    has_adult = (household.has_partner and not month.diary.is_away(:partner, day))
      or (not month.diary.is_away(:doctor, day) and every shift in month.diary.rota.value {
        not shift.span.reaches_midnight(day) or month.diary.covered.has(shift)
      })

    is_counted =
      0 <= day < 28 or month.diary.is_away(:doctor, day) or month.diary.is_away(:partner, day)
    result.has(day)
      == (is_counted
        and household.has_children
        and not month.diary.is_away(:children, day)
        and not has_adult)
  }

  claim result.all_distinct(day => day)

  diary = month.diary
  nights_counted(diary).filter(day => {
    is_partner_home = household.has_partner and not diary.is_away(:partner, day)
    is_on_call = diary.rota.value.any(shift => {
      shift.span.includes_night(day) and not diary.covered.has(shift)
    })

    household.has_children
      and not diary.is_away(:children, day)
      and not is_partner_home
      and (is_on_call or diary.is_away(:doctor, day))
  })
}

fn nights_counted(diary: Diary) -> List<Int> {
  claim result.all_distinct(day => day)
  claim every day: Int {
    result.has(day)
      == (0 <= day < 28 or diary.is_away(:doctor, day) or diary.is_away(:partner, day))
  }

  days = List.filled_by(days_a_month, day => day)
  prove every day in 0..days_a_month { days[day] == day and days.has(day) }
  nights = Set.of(days + diary.nights_away(:doctor).keys() + diary.nights_away(:partner).keys())
  prove every day: Int {
    diary.nights_away(:doctor).has(day) == diary.is_away(:doctor, day)
      and diary.nights_away(:partner).has(day) == diary.is_away(:partner, day)
  }

  nights.keys().sorted()
}

// Whether these are just the midnights at which somebody is on a trip.
pub spec fn has_every_night_away(nights: Set<Int>, month: Month) -> Bool {
  every night: Int {
    nights.has(night) == any tour in month.diary.tours { tour.away().reaches_midnight(night) }
  }
}

// How many nights have at least one of the household away.
pub fn nights_with_anyone_away(month: Month) -> Int {
  claim any nights: Set<Int> {
    result == nights.size and has_every_night_away(nights, month)
  }

  nights = Set.of(Person.all.flat_map(person => month.diary.nights_away(person).keys()))
  prove every tour in month.diary.tours { Person.all.has(tour.person) }
  prove every person in Person.all {
    every night in month.diary.nights_away(person) { nights.has(night) }
  }

  prove has_every_night_away(nights, month)
  nights.size
}
