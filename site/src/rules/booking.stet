// A booking is the trip that a commitment would make alone. The services that each person really
// takes are in a Tour, which can join several bookings.
import ./clock { Span }
import ./date { Date }
import ./household { Person }
import ./rota { Shift }
import ./route { Leg }
import ./schedule { are_in_turn }
import ./tour { Tour, can_go_on, way_on }
import ./trip { Trip, forces_night }

part extra_nights

// It serves several dates if there's no getting home between them.
pub data Booking { commitment_id: Int, party: List<Person>, spans: List<Span>, trip: Trip }

pub spec fn Booking.is_possible(self, running: [Leg]) -> Bool {
  @trip.is_possible(running) and every span in @spans {
    @trip.stay.from <= span.from and span.until <= @trip.stay.until
  }
}

// Whether a trip is the shortest one for just its dates.
pub spec fn Booking.is_snug(self, running: [Leg]) -> Bool {
  @trip.is_shortest(running)
    and are_in_turn(@spans)
    and @spans.any(it => it.from == @trip.stay.from)
    and @spans.any(it => it.until == @trip.stay.until)
}

pub fn Booking.date(self, span: Span) -> Date {
  Date { commitment_id: @commitment_id, party: @party, place: @trip.place, span }
}

pub fn Booking.dates(self) -> List<Date> {
  claim result.size == @spans.size and every i, date in result { date == @date(@spans[i]) }
  claim every date: Date { result.has(date) == @is_for(date) }

  @spans.map(it => @date(it))
}

pub spec fn Booking.is_for(self, date: Date) -> Bool {
  @spans.has(date.span) and date == @date(date.span)
}

pub spec fn is_just(tour: Tour, booking: Booking) -> Bool {
  tour.outward == booking.trip.outward
    and tour.homeward == booking.trip.homeward
    and every legs in tour.between { legs.size == 0 }
    and tour.dates.size == booking.spans.size
    and every i, date in tour.dates { date == booking.date(booking.spans[i]) }
}

// The tour of a traveller who has nothing else on.
pub fn Booking.alone(self, person: Person) -> Tour {
  claim result.person == person and is_just(result, self)

  Tour {
    person,
    dates: @dates(),
    outward: @trip.outward,
    between: List.filled(@spans.size - 1, List<Leg>()),
    homeward: @trip.homeward,
  }
}

// Whether each of a trip's nights is one that some date of it couldn't be kept without.
pub spec fn Booking.needs_every_night(self, running: [Leg]) -> Bool {
  every night: Int {
    if @trip.away().reaches_midnight(night) {
      any span in @spans { forces_night(running, @trip.place, span, night) }
    }
  }
}

pub fn Booking.takes_doctor_from(self, shift: Shift) -> Bool {
  @party.has(:doctor) and @trip.away().overlaps(shift.span)
}

// Whether someone would be on both trips at once, and so has to make one trip of them.
pub fn Booking.meets(self, other: Booking) -> Bool {
  spec is_shared = any person: Person { @party.has(person) and other.party.has(person) }
  claim result == (is_shared and @trip.away().overlaps(other.trip.away()))

  @party.any(person => other.party.has(person)) and @trip.away().overlaps(other.trip.away())
}

pub fn Booking.joins(self, tour: Tour) -> Bool {
  @party.has(tour.person) and @trip.away().overlaps(tour.away())
}

spec fn Booking.coincides_with(self, other: Booking) -> Bool {
  @spans.any(own => other.spans.any(theirs => own.overlaps(theirs)))
}

// The first of these dates that overlaps one of the other's.
pub fn Booking.date_during(self, other: Booking) -> Date? {
  claim (result is not none) == other.coincides_with(self)

  @date(try @spans.first_where(own => other.spans.any(theirs => own.overlaps(theirs))))
}

// Whether there's a way from each of these dates to each of the other's that begins no earlier.
pub spec fn Booking.leaves_time_for(self, other: Booking, running: [Leg]) -> Bool {
  opaque

  every first in @spans {
    every next in other.spans {
      next.from < first.from or can_go_on(@date(first), other.date(next), running)
    }
  }
}

pub fn Booking.is_too_close_to(self, other: Booking, running: [Leg]) -> Bool {
  proved require are_in_turn(other.spans)
  claim result == not @leaves_time_for(other, running)

  @spans.any(first => {
    other.spans.first_where(it => first.from <= it.from) is some(next)
      and way_on(running, @date(first), other.date(next)) is none
  })
}

// Whether someone would have to keep a date of each, and couldn't.
pub spec fn Booking.clashes_with(self, other: Booking, running: [Leg]) -> Bool {
  @meets(other)
    and (@coincides_with(other)
      or not @leaves_time_for(other, running)
      or not other.leaves_time_for(self, running))
}

pub spec fn can_keep_both(one: Booking, other: Booking, running: [Leg]) -> Bool {
  opaque

  one.leaves_time_for(other, running) or every person in one.party { not other.party.has(person) }
}

pub spec fn Booking.takes(self, person: Person, date: Date) -> Bool {
  @party.has(person) and @is_for(date)
}

pub spec fn carries_out(tour: Tour, booking: Booking) -> Bool {
  tour.away().from <= booking.trip.away().from
    and booking.trip.away().until <= tour.away().until
    and every span in booking.spans { tour.dates.has(booking.date(span)) }
}

// Whether each traveller has a tour that keeps a booking's dates, and is away for all of its trip.
pub spec fn is_carried_out(booking: Booking, tours: [Tour]) -> Bool {
  opaque

  every person in booking.party {
    any tour in tours { tour.person == person and carries_out(tour, booking) }
  }
}

// Whether each of a tour's dates, and each of its minutes away, is for one of these bookings.
pub spec fn is_booked(tour: Tour, bookings: [Booking]) -> Bool {
  opaque

  are_dates_booked = every date in tour.dates {
    any booking in bookings { booking.takes(tour.person, date) }
  }

  are_dates_booked and every minute in tour.away().from..tour.away().until {
    any booking in bookings {
      booking.party.has(tour.person) and booking.trip.away().includes(minute)
    }
  }
}

pub fn Booking.interrupts(self, date: Date) -> Bool {
  @spans.any(span => span.overlaps(date.span))
    and @commitment_id != date.commitment_id
    and @party.any(person => date.party.has(person))
}
