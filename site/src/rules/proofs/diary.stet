// Why joining tours keeps the diary's rules. None of this runs.
part of diary

proof fn alone_is_a_tour(tour: Tour, booking: Booking, running: [Leg]) {
  require booking.is_possible(running) and booking.is_snug(running) and is_just(tour, booking)
  claim tour.is_possible(running) and tour.is_shortest(running)
  claim tour.away() == booking.trip.away()
    and tour.services() == booking.trip.outward + booking.trip.homeward
  claim every date: Date { tour.dates.has(date) == booking.is_for(date) }

  prove every i, span in booking.spans { tour.dates[i] == booking.date(span) }

  trip = booking.trip
  prove tour.first().span.from == trip.stay.from and tour.first().place == trip.place
  prove tour.last().span.until == trip.stay.until and tour.last().place == trip.place
  prove every outward: List<Leg> {
    if is_workable(outward, hops_to(trip.place), running)
        and outward[outward.size - 1].arrives() + 10 <= trip.stay.from {
      outward[0].departs <= trip.away().from
    }
  } by {
    is_no_shorter(Trip { ..trip, outward }, trip, running)
  }

  prove every homeward: List<Leg> {
    if is_workable(homeward, hops_home(trip.place), running)
        and trip.stay.until + 10 <= homeward[0].boards() {
      trip.away().until <= homeward[homeward.size - 1].arrives()
    }
  } by {
    is_no_shorter(Trip { ..trip, homeward }, trip, running)
  }
}

proof fn is_no_shorter(rival: Trip, trip: Trip, running: [Leg]) {
  require trip.is_shortest(running) and rival.is_possible(running)
  require rival.place == trip.place and rival.stay == trip.stay
  claim rival.away().from <= trip.away().from and trip.away().until <= rival.away().until
}

proof fn leaves_time_for_itself(booking: Booking, running: [Leg]) {
  require are_in_turn(booking.spans)
  claim booking.leaves_time_for(booking, running)

  prove every first in booking.spans {
    every next in booking.spans {
      next.from < first.from or leads_on(booking.date(first), [], booking.date(next), running)
    }
  }
}

proof fn apart_leaves_time(earlier: Booking, later: Booking, running: [Leg]) {
  require earlier.is_possible(running) and earlier.is_snug(running)
  require later.is_possible(running) and later.is_snug(running)
  require earlier.trip.away().until <= later.trip.away().from
  claim earlier.leaves_time_for(later, running) and later.leaves_time_for(earlier, running)

  prove every first in earlier.spans {
    every next in later.spans {
      can_go_on(earlier.date(first), later.date(next), running) and first.from < next.from
    }
  } by {
    (one, other) = (earlier.date(first), later.date(next))
    could_go_on(just_for(one, earlier.trip), one, just_for(other, later.trip), other, running)
  }
}

spec fn just_for(date: Date, trip: Trip) -> Tour {
  Tour {
    person: :doctor,
    dates: [date],
    outward: trip.outward,
    between: [],
    homeward: trip.homeward,
  }
}

pub proof fn leaves_time_for_all(diary: Diary, booking: Booking) {
  require diary.has_time_for(booking)

  spec running = diary.running.value
  claim booking.leaves_time_for(booking, running)
  claim every other in diary.bookings {
    can_keep_both(booking, other, running) and can_keep_both(other, booking, running)
  }

  leaves_time_for_itself(booking, running)
  prove every other in diary.bookings {
    can_keep_both(booking, other, running) and can_keep_both(other, booking, running)
  } by {
    if booking.trip.away().until <= other.trip.away().from {
      apart_leaves_time(booking, other, running)
    }

    if other.trip.away().until <= booking.trip.away().from {
      apart_leaves_time(other, booking, running)
    }
  }
}

pub proof fn dates_can_be_kept(diary: Diary, booking: Booking, person: Person, dates: [Date]) {
  require diary.has_time_for(booking)
  require every date in dates {
    booking.takes(person, date) or any other in diary.bookings { other.takes(person, date) }
  }

  claim can_keep_all(dates, diary.running.value)

  leaves_time_for_all(diary, booking)
  prove every first in dates { first.span.from < first.span.until }
}

// Whether `tour` has all the dates of `other`, and all its time away.
spec fn takes_in(tour: Tour, other: Tour) -> Bool {
  tour.away().from <= other.away().from
    and other.away().until <= tour.away().until
    and every date in other.dates { tour.dates.has(date) }
}

// Whether a tour is just a booking's trip and the person's tours that it overlaps, put together.
spec fn is_joined(tour: Tour, booking: Booking, tours: [Tour]) -> Bool {
  carries_out(tour, booking)
    and every other in tours {
      if other.person == tour.person and booking.joins(other) { takes_in(tour, other) }
    }
    and every date in tour.dates {
      booking.takes(tour.person, date)
        or any other in tours { other.person == tour.person and other.dates.has(date) }
    }
    and every minute in tour.away().from..tour.away().until {
      booking.trip.away().includes(minute) or any other in tours {
        other.person == tour.person and booking.joins(other) and other.away().includes(minute)
      }
    }
}

proof fn joining_adds_no_time(tour: Tour, alone: Tour, joined: [Tour], running: [Leg]) {
  require tour.is_possible(running) and tour.is_shortest(running)
  require alone.is_possible(running) and alone.is_shortest(running)
  require every other in joined {
    other.is_possible(running)
      and other.is_shortest(running)
      and alone.away().overlaps(other.away())
  }

  require every date: Date {
    tour.dates.has(date) == (alone.dates.has(date) or any other in joined { other.dates.has(date) })
  }

  claim takes_in(tour, alone) and every other in joined { takes_in(tour, other) }
  claim every minute in tour.away().from..tour.away().until {
    alone.away().includes(minute) or any other in joined { other.away().includes(minute) }
  }

  is_part(tour, alone, running)

  // Each of the others is a part too.
  prove every other in joined { takes_in(tour, other) and shares_its_ends(tour, other) } by {
    is_part(tour, other, running)
  }
}

// A tour sets out with whichever part has its first date, and comes home with that of its last.
spec fn shares_its_ends(tour: Tour, other: Tour) -> Bool {
  (not other.dates.has(tour.first()) or other.away().from <= tour.away().from)
    and (not other.dates.has(tour.last()) or tour.away().until <= other.away().until)
}

proof fn is_part(tour: Tour, other: Tour, running: [Leg]) {
  require tour.is_possible(running) and tour.is_shortest(running)
  require other.is_possible(running) and other.is_shortest(running)
  require every date in other.dates { tour.dates.has(date) }
  claim takes_in(tour, other) and shares_its_ends(tour, other)

  is_away_as_long(tour, other, running)
  is_away_as_long(other, tour, running)
}

// Whether `after` is the diary's tours, with `made` in place of those that the booking joins.
spec fn is_rejoined(after: [Tour], made: [Tour], booking: Booking, diary: Diary) -> Bool {
  every tour: Tour {
    after.has(tour) == (made.has(tour) or (diary.tours.has(tour) and not booking.joins(tour)))
  }
    and every person in booking.party {
      any tour in made { tour.person == person }
    }
    and every one in made {
      every other in made { one.person != other.person or one == other }
    }
    and every tour in made {
      booking.party.has(tour.person)
        and tour.is_possible(diary.running.value)
        and is_joined(tour, booking, diary.tours)
    }
}

proof fn tours_stay_apart(after: [Tour], made: [Tour], booking: Booking, diary: Diary) {
  require is_rejoined(after, made, booking, diary)
  claim are_apart(after)

  prove every tour in made {
    every other in diary.tours {
      if other.person == tour.person and not booking.joins(other) {
        not tour.away().overlaps(other.away())
      }
    }
  } by {
    dates_are_in_order(tour, diary.running.value)
    dates_are_in_order(other, diary.running.value)
    minute = max(tour.away().from, other.away().from)
    if tour.away().overlaps(other.away()) {
      prove any it in diary.tours {
        it.person == tour.person and booking.joins(it) and it.away().includes(minute)
      }
    }
  }
}

proof fn bookings_stay_carried_out(after: [Tour], made: [Tour], booking: Booking, diary: Diary) {
  require is_rejoined(after, made, booking, diary)
  claim is_carried_out(booking, after)
  claim every other in diary.bookings { is_carried_out(other, after) }

  prove every other in diary.bookings {
    every person in other.party {
      every tour in diary.tours {
        if tour.person == person and carries_out(tour, other) {
          any it in after { it.person == person and carries_out(it, other) }
        }
      }
    }
  } by {
    if booking.joins(tour) {
      prove any it in made { it.person == person and takes_in(it, tour) and after.has(it) }
    } else {
      prove after.has(tour)
    }
  }
}

proof fn tours_stay_booked(
  after: [Tour],
  made: [Tour],
  booking: Booking,
  diary: Diary,
  bookings: [Booking],
) {
  require is_rejoined(after, made, booking, diary)
  require bookings.has(booking) and every other in diary.bookings { bookings.has(other) }
  claim every tour in after { is_booked(tour, bookings) }

  prove every tour in diary.tours { is_booked(tour, bookings) }
  prove every tour in made { is_booked(tour, bookings) }
}

// A trip that meets no other is the same for all its travellers. One that does, while the children
// are at home, changes no tour that's with them.
proof fn children_stay_accompanied(after: [Tour], made: [Tour], booking: Booking, diary: Diary) {
  require is_rejoined(after, made, booking, diary)
  require can_travel(booking.party) and not diary.could_part_children(booking)
  require booking.trip.away().from < booking.trip.away().until
  require diary.tours.any(tour => booking.joins(tour)) or every one in made {
    every other in made { one.services() == other.services() }
  }

  claim children_have_an_adult(after)

  prove every tour in diary.tours {
    if tour.away().overlaps(booking.trip.away()) {
      any other in diary.bookings {
        other.party.has(tour.person) and other.trip.away().overlaps(booking.trip.away())
      }
    }
  } by {
    dates_are_in_order(tour, diary.running.value)
    minute = max(tour.away().from, booking.trip.away().from)
    prove tour.away().includes(minute) and booking.trip.away().includes(minute)
  }

  if diary.bookings.any(other => booking.meets(other)) {
    prove every theirs in diary.tours {
      every adults in diary.tours {
        if theirs.person == :children and adults.services() == theirs.services() {
          not booking.joins(adults)
        }
      }
    }

    // This step and the last keep the search short.
    prove every theirs in after { theirs.person != :children or diary.tours.has(theirs) }
  } else {
    prove every tour in diary.tours { not booking.joins(tour) and after.has(tour) }
    prove every theirs in made {
      theirs.person != :children or any adults in made {
        (adults.person == :doctor or adults.person == :partner)
          and adults.services() == theirs.services()
          and after.has(adults)
      }
    }
  }
}

// Each minute of a tour is in the trip of a booking whose dates that tour keeps.
pub proof fn is_away_for_a_booking(diary: Diary, tour: Tour, minute: Int) {
  require diary.tours.has(tour) and tour.away().includes(minute)
  claim any booking in diary.bookings {
    booking.party.has(tour.person)
      and booking.trip.away().includes(minute)
      and carries_out(tour, booking)
  }

  prove every booking in diary.bookings {
    if booking.party.has(tour.person) and booking.trip.away().includes(minute) {
      carries_out(tour, booking)
    }
  } by {
    prove is_carried_out(booking, diary.tours)
  }
}
