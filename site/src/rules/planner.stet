// Tries each occasion of a commitment against a diary, and books those that can be kept.
import ./clock { Span }
import ./commitment { Terms }
import ./diary { Booking, Diary, Refusal }
import ./trip { shortest_trip }

// The shortest trip that would keep some occasions, and whatever stands in its way.
pub data Attempt { booking: Booking, is_too_long: Bool, refusal: Refusal? }

fn Attempt.works(self) -> Bool { not @is_too_long and @refusal is none }

pub data Miss { occasion: Span, attempt: Attempt }

spec fn suits(booking: Booking, terms: Terms) -> Bool {
  booking.commitment_id == terms.commitment_id
    and booking.party == terms.party
    and booking.trip.place == terms.place
}

// Books what it can, and returns the rest.
pub fn keep(edit diary: Diary, terms: Terms, occasions: [Span]) -> List<Miss> {
  claim diary.running == old diary.running and diary.rota == old diary.rota
  claim diary.relief_limit == old diary.relief_limit

  // Each new trip takes the right people to the right place, for no longer than they agreed to.
  claim every booking in diary.bookings {
    old diary.bookings.has(booking)
      or (suits(booking, terms) and booking.extra_nights() <= terms.extra_nights)
  }

  // No occasion is lost or counted twice.
  claim diary.occasions_kept() + result.size == old diary.occasions_kept() + occasions.size

  var misses = List<Miss>()

  // The latest trip isn't booked until we know that they can get home before the next occasion.
  var open: Booking? = none
  for at, occasion in occasions {
    invariant diary.occasions_kept() + (open?.occasions.size else 0) + misses.size
      == old diary.occasions_kept() + at

    if open is some(booking) and can_go_home_before(diary, booking, occasion) {
      diary.book(booking)
      open = none
    }

    attempt = match open {
      some(booking) => attempt_at(diary, terms, (copy booking.occasions) + [occasion])
      none => attempt_at(diary, terms, [occasion])
    }

    if attempt.works() { open = attempt.booking } else { misses.push(Miss { occasion, attempt }) }
  }

  if open is some(booking) { diary.book(booking) }
  misses
}

fn can_go_home_before(diary: Diary, booking: Booking, next: Span) -> Bool {
  trip = shortest_trip(diary.running.value, booking.trip.place, next) else off_the_timetable()
  booking.trip.away().until <= trip.away().from
}

fn attempt_at(diary: Diary, terms: Terms, occasions: [Span]) -> Attempt {
  require occasions.size > 0
  claim result.booking.is_possible(diary.running.value)
  claim suits(result.booking, terms) and result.booking.occasions == occasions
  claim result.is_too_long == (result.booking.extra_nights() > terms.extra_nights)
  claim if result.refusal is none { diary.refusal(result.booking, may_use_relief: true) is none }

  stay = covering(occasions)
  trip = shortest_trip(diary.running.value, terms.place, stay) else off_the_timetable()
  booking = Booking { commitment_id: terms.commitment_id, party: terms.party, occasions, trip }
  Attempt {
    booking,
    is_too_long: booking.extra_nights() > terms.extra_nights,
    refusal: diary.refusal(booking, terms.may_use_relief),
  }
}

fn covering(spans: [Span]) -> Span {
  require spans.size > 0
  claim every span in spans { result.from <= span.from and span.until <= result.until }

  first = spans.min_by(span => span.from) else never
  last = spans.max_by(span => span.until) else never
  Span { from: first.from, until: last.until }
}

// The timetables run for a week on each side of the month, which is longer than any stay or gale.
fn off_the_timetable() -> never { panic("there's no journey within the timetable") }
