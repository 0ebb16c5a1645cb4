// Why the planner never gives up an occasion that it could have kept. None of this runs.
part of planner

// Whether a rival is `tried` or a longer trip, and the bends allow it. It may take in occasions and
// trips from before `tried` sets out, but clashes with nothing else.
spec fn extends(
  rival: Booking,
  tried: Booking,
  later: [Span],
  diary: Diary,
  terms: Terms,
  above: [Booking],
) -> Bool {
  sets_out = tried.trip.away().from
  is_within_terms(rival, diary, terms, above)
    and rival.trip.stay.from <= tried.trip.stay.from
    and tried.trip.stay.until <= rival.trip.stay.until
    and every occasion in rival.occasions {
      tried.occasions.has(occasion) or later.has(occasion) or occasion.until <= sets_out
    }
    and every other in diary.bookings {
      not rival.clashes_with(other, diary.running.value) or other.trip.away().until <= sets_out
    }
}

// Whatever stops an attempt stops a longer trip, unless later occasions take its extra nights.
proof fn longer_is_no_easier(
  rival: Booking,
  attempt: Attempt,
  later: [Span],
  diary: Diary,
  terms: Terms,
  above: [Booking],
) {
  require attempt.is_true_of(diary, terms, above)
  require extends(rival, attempt.booking, later, diary, terms, above)
  claim attempt.refusal is none
  claim attempt.booking.extra_nights_besides(later, above) <= terms.extra_nights
  claim not attempt.is_too_long or any occasion in later { rival.occasions.has(occasion) }

  tried = attempt.booking
  cover_for_longer_is_enough(diary, tried, rival, terms.may_use_relief)
  fewer_extra_nights(tried, rival, later, above)
  if not any occasion in later { rival.occasions.has(occasion) } {
    fewer_extra_nights(tried, rival, [], above)
  }
}

proof fn fewer_extra_nights(tried: Booking, rival: Booking, later: [Span], above: [Booking]) {
  require rival.party == tried.party
  require rival.trip.away().from <= tried.trip.away().from
  require tried.trip.away().until <= rival.trip.away().until
  require every occasion in rival.occasions {
    tried.occasions.has(occasion) or later.has(occasion) or occasion.until <= tried.trip.away().from
  }

  claim tried.extra_nights_besides(later, above) <= rival.extra_nights(above)

  own = tried.midnights_outside(tried.occasions + later, above)
  rivals = rival.midnights_outside(rival.occasions, above)
  pigeonhole(own, night => night, rivals)
}

proof fn cover_for_longer_is_enough(
  diary: Diary,
  tried: Booking,
  rival: Booking,
  may_use_relief: Bool,
) {
  require diary.could_cover(rival, may_use_relief)
  require every shift in diary.rota.value {
    if tried.takes_doctor_from(shift) { rival.takes_doctor_from(shift) }
  }

  claim diary.uncovered(tried).size == 0
    or (may_use_relief and diary.covered.size + diary.uncovered(tried).size <= diary.relief_limit)

  pigeonhole(
    diary.covered.keys(),
    shift => shift,
    diary.rota.value.filter(shift => diary.covered.has(shift)),
  )
}

// Whether a trip is home before the shortest trip for `next`, or for anything later, sets out.
spec fn is_home_before(booking: Booking, next: Span, running: [Leg]) -> Bool {
  every trip: Trip {
    if trip.place == booking.trip.place
        and next.from <= trip.stay.from
        and trip.is_shortest(running) {
      booking.trip.away().until <= trip.away().from
    }
  }
}

// Whether every way to `next` sets out before this trip is home.
spec fn is_still_away(booking: Booking, next: Span, running: [Leg]) -> Bool {
  every trip: Trip {
    if trip.place == booking.trip.place
        and trip.stay.from <= next.from
        and trip.is_possible(running) {
      trip.away().from < booking.trip.away().until
    }
  }
}

// What holds once the first `at` occasions have been tried.
spec fn is_on_course(
  diary: Diary,
  terms: Terms,
  above: [Booking],
  asked: [Span],
  at: Int,
  open: Booking?,
  misses: [Miss],
) -> Bool {
  0 <= at <= asked.size
    and terms.party.size > 0
    and are_in_turn(asked)
    and is_settled(diary, terms, asked[..at], open, misses)
    and is_home_in_time(diary, terms, asked[at..], open)
    and has_no_rival(diary, terms, above, asked, open, misses)
}

// Each occasion that's been tried is on the open trip, missed or booked.
spec fn is_settled(
  diary: Diary,
  terms: Terms,
  tried: [Span],
  open: Booking?,
  misses: [Miss],
) -> Bool {
  so_far = open?.occasions else []
  every occasion in so_far { tried.has(occasion) } and every occasion in tried {
    so_far.has(occasion)
      or misses.any(miss => miss.occasion == occasion)
      or diary.bookings.any(
        it => it.commitment_id == terms.commitment_id and it.occasions.has(occasion)
      )
  }
}

// The trips that are booked get home before the open one, or any later one, sets out.
spec fn is_home_in_time(diary: Diary, terms: Terms, untried: [Span], open: Booking?) -> Bool {
  every booked in diary.bookings {
    if booked.commitment_id == terms.commitment_id and untried.size > 0 {
      booked.trip.place == terms.place and match open {
        some(booking) => booked.trip.away().until <= booking.trip.away().from
          and is_home_before(booked, untried[0], diary.running.value)
        none => is_home_before(booked, untried[0], diary.running.value)
      }
    }
  }
}

// No trip that could still be added keeps an occasion that's been missed.
spec fn has_no_rival(
  diary: Diary,
  terms: Terms,
  above: [Booking],
  asked: [Span],
  open: Booking?,
  misses: [Miss],
) -> Bool {
  every rival: Booking {
    if could_be_added(rival, diary, terms, above, asked)
        and not (open is some(kept) and would_cost(rival, kept, diary.running.value)) {
      every miss in misses { not rival.occasions.has(miss.occasion) }
    }
  }
}

// Whether `after` has all the trips and the cover that `before` has.
pub spec fn grows_into(before: Diary, after: Diary) -> Bool {
  after.running == before.running
    and after.rota == before.rota
    and after.relief_limit == before.relief_limit
    and every booking in before.bookings { after.bookings.has(booking) }
    and every shift in before.covered { after.covered.has(shift) }
}

// A fuller diary has no more room.
pub proof fn room_only_shrinks(
  before: Diary,
  after: Diary,
  terms: Terms,
  above: [Booking],
  asked: [Span],
) {
  require grows_into(before, after)
  claim every rival: Booking {
    if could_be_added(rival, after, terms, above, asked) {
      could_be_added(rival, before, terms, above, asked)
    }
  }
}

proof fn booking_stays_on_course(
  before: Diary,
  after: Diary,
  terms: Terms,
  above: [Booking],
  asked: [Span],
  at: Int,
  booking: Booking,
  misses: [Miss],
) {
  require is_on_course(before, terms, above, asked, at, booking, misses)
  require grows_into(before, after) and after.bookings == before.bookings + [booking]
  require suits(booking, terms)
  require at == asked.size or is_home_before(booking, asked[at], before.running.value)
  claim is_on_course(after, terms, above, asked, at, none, misses)

  room_only_shrinks(before, after, terms, above, asked)
}

proof fn keeping_stays_on_course(
  diary: Diary,
  terms: Terms,
  above: [Booking],
  asked: [Span],
  at: Int,
  open: Booking?,
  misses: [Miss],
  longer: Booking,
) {
  spec so_far = open?.occasions else []
  spec next = at + longer.occasions.size - so_far.size

  require is_on_course(diary, terms, above, asked, at, open, misses)
  require if open is some(booking) { is_allowed(booking, diary, terms, above) }
  require is_allowed(longer, diary, terms, above)
  require at < next <= asked.size and longer.occasions == so_far + asked[at..next]

  claim is_on_course(diary, terms, above, asked, next, longer, misses)

  prove every occasion in so_far { longer.occasions.has(occasion) }

  prove is_settled(diary, terms, asked[..next], longer, misses)
  prove has_no_rival(diary, terms, above, asked, longer, misses)
}

// A rival that keeps this occasion keeps no earlier miss, and has to take over the open trip. So
// it's a longer version of the attempt, and `staying_on` has ruled those out.
proof fn missing_stays_on_course(
  diary: Diary,
  terms: Terms,
  above: [Booking],
  asked: [Span],
  at: Int,
  open: Booking?,
  misses: [Miss],
  attempt: Attempt,
) {
  spec so_far = open?.occasions else []

  require is_on_course(diary, terms, above, asked, at, open, misses) and at < asked.size
  require if open is some(booking) {
    is_allowed(booking, diary, terms, above)
      and is_still_away(booking, asked[at], diary.running.value)
  }

  require attempt.is_true_of(diary, terms, above)
    and attempt.booking.occasions == so_far + [asked[at]]
  require every rival: Booking {
    not extends(rival, attempt.booking, asked[at + 1..], diary, terms, above)
  }

  claim is_on_course(
    diary,
    terms,
    above,
    asked,
    at + 1,
    open,
    misses + [Miss { occasion: asked[at], attempt }],
  )

  tried = attempt.booking
  more = misses + [Miss { occasion: asked[at], attempt }]
  prove is_settled(diary, terms, asked[..at + 1], open, more)
  prove if open is some(booking) {
    booking.trip.stay.from <= tried.trip.stay.from
  } else {
    asked[at].from <= tried.trip.stay.from
  }

  prove every booked in diary.bookings {
    if booked.commitment_id == terms.commitment_id {
      booked.trip.away().until <= tried.trip.away().from
    }
  }

  prove every rival: Booking {
    if could_be_added(rival, diary, terms, above, asked)
        and not (open is some(kept) and would_cost(rival, kept, diary.running.value)) {
      not rival.occasions.has(asked[at])
    }
  } by {
    if rival.occasions.has(asked[at]) {
      if open is some(booking) { prove booking.party.has(rival.party[0]) }

      prove extends(rival, tried, asked[at + 1..], diary, terms, above)
    }
  }
}

spec fn comes_before(booking: Booking, next: Span) -> Bool {
  every occasion in booking.occasions { occasion.from < next.from and occasion.until < next.until }
}

// If a later occasion takes one of a trip's nights, the next one begins before that trip is home.
proof fn too_soon_to_go_home(booking: Booking, later: [Span], above: [Booking], running: [Leg]) {
  require are_in_turn(later) and later.size > 0
  require booking.extra_nights_besides(later, above) < booking.extra_nights(above)
  claim is_still_away(booking, later[0], running)

  if booking.trip.away().until <= later[0].from {
    extra = booking.midnights_outside(booking.occasions, above)
    left = booking.midnights_outside(booking.occasions + later, above)
    pigeonhole(extra, night => night, left)
  }
}

// With no getting home in between, each night of a joined trip is needed for one part or the other.
proof fn joining_needs_every_night(open: Booking?, next: Span, joined: Booking, running: [Leg]) {
  require joined.is_possible(running) and joined.is_snug(running)
  require joined.occasions == (open?.occasions else []) + [next]
  require if open is some(booking) {
    booking.is_possible(running)
      and booking.is_snug(running)
      and booking.trip.place == joined.trip.place
      and booking.needs_every_night(running)
      and comes_before(booking, next)
      and is_still_away(booking, next, running)
  }

  claim joined.needs_every_night(running)
}
