// What the planner has to do for a commitment, said without how. None of this runs.
import ./booking { Booking }
import ./clock { Span }
import ./commitment { Terms }
import ./diary { Diary }
import ./route { Leg }
import ./unkept { Unkept }

// Whether each date asked for is kept, online or lost exactly once, on the commitment's terms, and
// no trip that could still be added would keep one that isn't kept. If online was agreed, a date is
// only lost if its hours are taken.
pub spec fn settles(diary: Diary, terms: Terms, above: [Booking], asked: [Span]) -> Bool {
  opaque

  trips = trips_of(diary.bookings, terms.commitment_id)
  online = unkept_of(diary.online, terms.commitment_id)
  lost = unkept_of(diary.lost, terms.commitment_id)
  is_permutation(trips.flat_map(it => it.spans) + (online + lost).map(it => it.date.span), asked)
    and every booking in trips {
      suits(booking, terms) and booking.extra_nights(above) <= terms.extra_nights
    }
    and every it in online + lost { is_for(it, terms) }
    and every it in lost { not terms.goes_online() or not diary.is_free_for(it.date) }
    and every rival: Booking {
      if could_be_added(rival, diary, terms, above, asked) {
        every it in online + lost { not rival.spans.has(it.date.span) }
      }
    }
}

pub spec fn trips_of(bookings: [Booking], id: Int) -> [Booking] {
  bookings.filter(it => it.commitment_id == id)
}

pub spec fn unkept_of(unkept: [Unkept], id: Int) -> [Unkept] {
  unkept.filter(it => it.date.commitment_id == id)
}

pub spec fn suits(booking: Booking, terms: Terms) -> Bool {
  booking.commitment_id == terms.commitment_id
    and booking.party == terms.party
    and booking.trip.place == terms.place
}

pub spec fn is_for(unkept: Unkept, terms: Terms) -> Bool {
  unkept.date == terms.date(unkept.date.span) and suits(unkept.attempt.booking, terms)
}

// Whether a trip for any of the dates asked for could go in the diary, at no cost to the rest.
pub spec fn could_be_added(
  rival: Booking,
  diary: Diary,
  terms: Terms,
  above: [Booking],
  asked: [Span],
) -> Bool {
  is_within_terms(rival, diary, terms, above)
    and every span in rival.spans { asked.has(span) }
    and every kept in diary.bookings { not would_cost(rival, kept, diary.running.value) }
    and every it in diary.online { not rival.interrupts(it.date) }
    and not involves_the_children(rival, diary)
}

// Whether the services that run, the nights agreed and the relief agreed all allow a trip.
pub spec fn is_within_terms(
  booking: Booking,
  diary: Diary,
  terms: Terms,
  above: [Booking],
) -> Bool {
  booking.is_possible(diary.running.value)
    and suits(booking, terms)
    and booking.extra_nights(above) <= terms.extra_nights
    and diary.could_cover(booking, terms.may_use_relief)
}

// Whether `rival` clashes with another commitment's trip, or overlaps one of its own commitment's
// without taking over all of that trip's dates.
pub spec fn would_cost(rival: Booking, kept: Booking, running: [Leg]) -> Bool {
  if kept.commitment_id != rival.commitment_id { return rival.clashes_with(kept, running) }
  rival.meets(kept) and not every span in kept.spans { rival.spans.has(span) }
}

// Whether `rival` would join another commitment's trip, while the younger children are on it or are
// away at the same time. Then a date can be lost that a later one would have made possible.
pub spec fn involves_the_children(rival: Booking, diary: Diary) -> Bool {
  others = diary.bookings.filter(it => it.commitment_id != rival.commitment_id)
  others.any(other => rival.meets(other))
    and (rival.party.has(:children)
      or others.any(it => it.party.has(:children) and it.trip.away().overlaps(rival.trip.away())))
}

// Whether someone is going, and the diary has no dates under their commitment's id yet. It only can
// have if saved answers were edited by hand, to give two commitments one id.
pub spec fn is_first_turn(terms: Terms, diary: Diary) -> Bool {
  terms.party.size > 0
    and every booking in diary.bookings { booking.commitment_id != terms.commitment_id }
    and every it in diary.online { it.date.commitment_id != terms.commitment_id }
    and every it in diary.lost { it.date.commitment_id != terms.commitment_id }
}

// Whether `after` is `before` with only this commitment's dates added, on its terms.
pub spec fn is_turn_of(terms: Terms, before: Diary, after: Diary) -> Bool {
  adds_only_its_trips(terms, before, after)
    and adds_only_its_dates(terms, before.online, after.online)
    and adds_only_its_dates(terms, before.lost, after.lost)
    and (terms.goes_online() or after.online == before.online)
}

// Whether the trips that were there stay as they were, and those added are this commitment's.
// Relief is added only if it was agreed, and only for those trips.
pub spec fn adds_only_its_trips(terms: Terms, before: Diary, after: Diary) -> Bool {
  first = before.bookings.size
  grows_into(before, after)
    and first <= after.bookings.size
    and after.bookings[..first] == before.bookings
    and every booking in after.bookings[first..] {
      is_well_made(booking, terms, before.bookings, after.running.value)
    }
    and every shift in after.covered {
      before.covered.has(shift)
        or (terms.may_use_relief and after.bookings[first..].any(it => it.takes_doctor_from(shift)))
    }
}

pub spec fn adds_only_its_dates(terms: Terms, before: [Unkept], after: [Unkept]) -> Bool {
  before.size <= after.size
    and after[..before.size] == before
    and every it in after[before.size..] { is_for(it, terms) }
}

// Whether a trip takes the right people to the right place, for no longer than they agreed to, and
// with no night that its dates could do without.
pub spec fn is_well_made(booking: Booking, terms: Terms, above: [Booking], running: [Leg]) -> Bool {
  suits(booking, terms)
    and booking.extra_nights(above) <= terms.extra_nights
    and booking.is_snug(running)
    and booking.needs_every_night(running)
}

// Whether `after` has all the trips, online dates and cover that `before` has.
pub spec fn grows_into(before: Diary, after: Diary) -> Bool {
  after.running == before.running
    and after.rota == before.rota
    and after.relief_limit == before.relief_limit
    and every booking in before.bookings { after.bookings.has(booking) }
    and every it in before.online { after.online.has(it) }
    and every shift in before.covered { after.covered.has(shift) }
}
