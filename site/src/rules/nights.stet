// Whose nights are spent away, and why.
import ./clock { days_a_month }
import ./diary { Booking }
import ./household { Household, Person }
import ./month { Month }
import ./route { Leg, Place }
import ./trip { shortest_trip }

pub table Cause | label: Str {
  planned       | "planned"
  timetable     | "forced by the timetable"
  gale          | "forced by cancellations"
}

pub data Night { day: Int, cause: Cause, bed: Place }

// The nights of one trip, in order.
pub fn nights_of(booking: Booking, printed: [Leg]) -> List<Night> {
  claim every day: Int {
    result.any(night => night.day == day) == booking.trip.away().reaches_midnight(day)
  }

  booking.trip.away().nights().map(day => night_on(booking, printed, day))
}

// One person's nights away, in order, with each listed once.
pub fn nights_away(month: Month, person: Person) -> List<Night> {
  claim every day: Int {
    result.any(night => night.day == day) == month.diary.is_away(person, day)
  }

  claim result.size == month.diary.nights_away(person).size

  month.diary.nights_away(person).keys().sorted().map(day => {
    booking = month.diary.trip_on(person, day) else never
    night_on(booking, month.timetable.printed, day)
  })
}

// A night is put down to the gales only if the printed timetable wouldn't have forced it too.
fn night_on(booking: Booking, printed: [Leg], day: Int) -> Night {
  claim result.day == day

  cause = if booking.occasions.any(occasion => occasion.includes_night(day)) {
    Cause.planned
  } else if is_forced(booking, printed, day) {
    Cause.timetable
  } else {
    Cause.gale
  }

  Night { day, cause, bed: booking.trip.bed(day) }
}

fn is_forced(booking: Booking, printed: [Leg], day: Int) -> Bool {
  booking.occasions.any(occasion => {
    shortest_trip(printed, booking.trip.place, occasion) is some(trip)
      and trip.away().includes_night(day)
  })
}

// The nights of the month when the younger children are at home, and each adult is either away or
// liable to be called out.
pub fn sitter_nights(month: Month, household: Household) -> List<Int> {
  diary = month.diary
  List.filled_by(days_a_month, day => day).filter(day => {
    is_partner_home = household.has_partner and not diary.is_away(:partner, day)
    is_on_call = diary.rota.value.any(shift => {
      shift.span.includes_night(day) and not diary.covered.has(shift)
    })

    household.has_children
      and not diary.is_away(:children, day)
      and not is_partner_home
      and (is_on_call or diary.is_away(:doctor, day))
  })
}

// How many nights have at least one of the household away.
pub fn nights_with_anyone_away(month: Month) -> Int {
  Set.of(Person.all.flat_map(person => month.diary.nights_away(person).keys())).size
}
