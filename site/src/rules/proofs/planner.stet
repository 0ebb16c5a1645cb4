// Why the planner never gives up a date that it could have kept. None of this runs.
part of planner

// Whether a date leaves time for all of another trip's, wherever the same person needs both.
spec fn is_clear_of(span: Span, terms: Terms, other: Booking, running: [Leg]) -> Bool {
  own = terms.date(span)
  not terms.party.any(person => other.party.has(person)) or every theirs in other.spans {
    not span.overlaps(theirs)
      and (theirs.from < span.from or can_go_on(own, other.date(theirs), running))
      and (span.from < theirs.from or can_go_on(other.date(theirs), own, running))
  }
}

spec fn is_clear(
  span: Span,
  terms: Terms,
  above: [Booking],
  online: [Unkept],
  running: [Leg],
) -> Bool {
  opaque

  own = terms.date(span)
  every other in above { is_clear_of(span, terms, other, running) }
    and every it in online { not own.clashes_with(it.date) }
}

spec fn always_clashes(
  span: Span,
  terms: Terms,
  above: [Booking],
  online: [Unkept],
  running: [Leg],
) -> Bool {
  opaque

  every rival: Booking {
    if rival.is_possible(running) and suits(rival, terms) and rival.spans.has(span) {
      any other in above { rival.clashes_with(other, running) }
        or any it in online { rival.interrupts(it.date) }
    }
  }
}

// Any trip for a date takes in its shortest one, so that's the only one to try for a clash.
proof fn one_date_decides(alone: Booking, span: Span, terms: Terms, diary: Diary) {
  spec running = diary.running.value

  require alone.is_possible(running) and alone.is_snug(running)
  require suits(alone, terms) and alone.spans == [span]

  claim if diary.has_time_for(alone) {
    is_clear(span, terms, diary.bookings, diary.online, running)
  }

  claim if not diary.has_time_for(alone) {
    always_clashes(span, terms, diary.bookings, diary.online, running)
  }

  prove alone.spans.has(span) and alone.trip.stay == span
  if diary.has_time_for(alone) {
    leaves_time_for_all(diary, alone)
    prove every other in diary.bookings { is_clear_of(span, terms, other, running) }
  } else {
    prove every rival: Booking {
      every other in diary.bookings {
        if rival.is_possible(running)
            and suits(rival, terms)
            and rival.spans.has(span)
            and alone.clashes_with(other, running) {
          rival.clashes_with(other, running)
        }
      }
    } by {
      prove rival.trip.away().from <= alone.trip.away().from
        and alone.trip.away().until <= rival.trip.away().until
    }
  }
}

// Whether each date that's been tried is booked, on the open trip or missed, exactly once.
spec fn accounts_for(booked: [Booking], open: [Span], unkept: [Unkept], tried: [Span]) -> Bool {
  opaque

  is_permutation(booked.flat_map(it => it.spans) + open + unkept.map(it => it.date.span), tried)
}

spec fn has_only_agreed_relief(start: Diary, diary: Diary, terms: Terms) -> Bool {
  start.bookings.size <= diary.bookings.size and every shift in diary.covered {
    start.covered.has(shift)
      or (terms.may_use_relief and any booking in diary.bookings[start.bookings.size..] {
        booking.takes_doctor_from(shift)
      })
  }
}

proof fn booking_is_accounted_for(
  start: Diary,
  before: Diary,
  after: Diary,
  terms: Terms,
  booking: Booking,
  unkept: [Unkept],
  tried: [Span],
) {
  spec first = start.bookings.size

  require has_only_agreed_relief(start, before, terms)
    and before.has_cover_for(booking, terms.may_use_relief)
  require accounts_for(before.bookings[first..], booking.spans, unkept, tried)
  require after.bookings == before.bookings + [booking]
  require every shift in after.covered {
    before.covered.has(shift) or (before.rota.value.has(shift) and booking.takes_doctor_from(shift))
  }

  claim accounts_for(after.bookings[first..], [], unkept, tried)
  claim has_only_agreed_relief(start, after, terms)

  prove after.bookings[first..] == before.bookings[first..] + [booking]
  prove after.bookings[first..].flat_map(it => it.spans)
    == before.bookings[first..].flat_map(it => it.spans) + booking.spans
}

proof fn keeping_is_accounted_for(
  booked: [Booking],
  open: [Span],
  longer: [Span],
  unkept: [Unkept],
  asked: [Span],
  at: Int,
  next: Int,
) {
  require 0 <= at <= next <= asked.size and longer == open + asked[at..next]
  require accounts_for(booked, open, unkept, asked[..at])
  claim accounts_for(booked, longer, unkept, asked[..next])
}

proof fn missing_is_accounted_for(
  booked: [Booking],
  open: [Span],
  unkept: [Unkept],
  terms: Terms,
  attempt: Attempt,
  asked: [Span],
  at: Int,
) {
  require 0 <= at < asked.size and accounts_for(booked, open, unkept, asked[..at])
  claim accounts_for(
    booked,
    open,
    unkept + [Unkept { date: terms.date(asked[at]), attempt }],
    asked[..at + 1],
  )
}

proof fn all_are_accounted_for(
  booked: [Booking],
  unkept: [Unkept],
  clear: [Span],
  clashes: [Unkept],
  asked: [Span],
) {
  require accounts_for(booked, [], unkept, clear)
  require is_permutation(clear + clashes.map(it => it.date.span), asked)
  claim is_permutation(
    booked.flat_map(it => it.spans) + (clashes + unkept).map(it => it.date.span),
    asked,
  )
}

// A trip that could be added keeps none of the dates that were set aside.
proof fn clashes_have_no_rival(
  diary: Diary,
  terms: Terms,
  above: [Booking],
  asked: [Span],
  clear: [Span],
  clashes: [Unkept],
) {
  require every other in above {
    diary.bookings.has(other) and other.commitment_id != terms.commitment_id
  }

  require every it in clashes {
    always_clashes(it.date.span, terms, above, diary.online, diary.running.value)
  }

  require is_permutation(clear + clashes.map(it => it.date.span), asked)
  claim every rival: Booking {
    if could_be_added(rival, diary, terms, above, asked) {
      could_be_added(rival, diary, terms, above, clear)
        and every it in clashes { not rival.spans.has(it.date.span) }
    }
  } by {
    prove every other in above { not rival.clashes_with(other, diary.running.value) }
    prove every it in clashes { not rival.spans.has(it.date.span) }
  }
}

// Whether a rival is `tried` or a longer trip, and the bends allow it. It may take in dates and
// trips from before `tried` sets out. None of the dates in question clashes with anything else.
spec fn extends(
  rival: Booking,
  tried: Booking,
  later: [Span],
  diary: Diary,
  terms: Terms,
  above: [Booking],
) -> Bool {
  sets_out = tried.trip.away().from
  is_within_terms(rival, diary, terms, above)
    and rival.trip.stay.from <= tried.trip.stay.from
    and tried.trip.stay.until <= rival.trip.stay.until
    and every span in rival.spans {
      tried.spans.has(span) or later.has(span) or span.until <= sets_out
    }
    and not involves_the_children(rival, diary)
    and every span in tried.spans {
      is_clear(span, terms, above, diary.online, diary.running.value)
    }
    and every span in later {
      is_clear(span, terms, above, diary.online, diary.running.value)
    }
    and every other in diary.bookings {
      (above.has(other) and other.commitment_id != terms.commitment_id)
        or other.trip.away().until <= sets_out
    }
}

// Whatever stops an attempt stops a longer trip, unless later dates take its extra nights.
proof fn longer_is_no_easier(
  rival: Booking,
  attempt: Attempt,
  later: [Span],
  diary: Diary,
  terms: Terms,
  above: [Booking],
) {
  require is_true(attempt, diary, terms, above)
  require extends(rival, attempt.booking, later, diary, terms, above)
  claim attempt.refusal is none
  claim attempt.booking.extra_nights_besides(later, above) <= terms.extra_nights
  claim not attempt.is_too_long or any span in later { rival.spans.has(span) }

  tried = attempt.booking
  prove rival.trip.away().from <= tried.trip.away().from
    and tried.trip.away().until <= rival.trip.away().until
  prove every other in diary.bookings { not tried.clashes_with(other, diary.running.value) } by {
    if above.has(other) {
      clear_dates_never_clash(tried, terms, above, diary.online, other, diary.running.value)
    }
  }

  clear_dates_interrupt_nothing(tried, terms, above, diary.online, diary.running.value)
  prove not diary.could_part_children(tried)
  cover_for_longer_is_enough(diary, tried, rival, terms.may_use_relief)
  fewer_extra_nights(tried, rival, later, above)
  if not any span in later { rival.spans.has(span) } { fewer_extra_nights(tried, rival, [], above) }
}

proof fn clear_dates_never_clash(
  tried: Booking,
  terms: Terms,
  above: [Booking],
  online: [Unkept],
  other: Booking,
  running: [Leg],
) {
  require suits(tried, terms) and above.has(other)
  require every span in tried.spans { is_clear(span, terms, above, online, running) }
  claim not tried.clashes_with(other, running)
}

proof fn clear_dates_interrupt_nothing(
  tried: Booking,
  terms: Terms,
  above: [Booking],
  online: [Unkept],
  running: [Leg],
) {
  require suits(tried, terms)
  require every span in tried.spans { is_clear(span, terms, above, online, running) }
  claim every it in online { not tried.interrupts(it.date) }
}

proof fn fewer_extra_nights(tried: Booking, rival: Booking, later: [Span], above: [Booking]) {
  require rival.party == tried.party
  require rival.trip.away().from <= tried.trip.away().from
  require tried.trip.away().until <= rival.trip.away().until
  require every span in rival.spans {
    tried.spans.has(span) or later.has(span) or span.until <= tried.trip.away().from
  }

  claim tried.extra_nights_besides(later, above) <= rival.extra_nights(above)

  own = tried.midnights_outside(tried.spans + later, above)
  rivals = rival.midnights_outside(rival.spans, above)
  pigeonhole(own, night => night, rivals)
}

proof fn cover_for_longer_is_enough(
  diary: Diary,
  tried: Booking,
  rival: Booking,
  may_use_relief: Bool,
) {
  require diary.could_cover(rival, may_use_relief)
  require every shift in diary.rota.value {
    if tried.takes_doctor_from(shift) { rival.takes_doctor_from(shift) }
  }

  claim diary.uncovered(tried).size == 0
    or (may_use_relief and diary.covered.size + diary.uncovered(tried).size <= diary.relief_limit)

  pigeonhole(
    diary.covered.keys(),
    shift => shift,
    diary.rota.value.filter(shift => diary.covered.has(shift)),
  )
}

// Whether a trip is home before the shortest trip for `next`, or for anything later, sets out.
spec fn is_home_before(booking: Booking, next: Span, running: [Leg]) -> Bool {
  every trip: Trip {
    if trip.place == booking.trip.place
        and next.from <= trip.stay.from
        and trip.is_shortest(running) {
      booking.trip.away().until <= trip.away().from
    }
  }
}

// Whether every way to `next` sets out before this trip is home.
spec fn is_still_away(booking: Booking, next: Span, running: [Leg]) -> Bool {
  every trip: Trip {
    if trip.place == booking.trip.place
        and trip.stay.from <= next.from
        and trip.is_possible(running) {
      trip.away().from < booking.trip.away().until
    }
  }
}

// What holds once the first `at` dates have been tried.
spec fn is_on_course(
  diary: Diary,
  terms: Terms,
  above: [Booking],
  asked: [Span],
  at: Int,
  open: Booking?,
  unkept: [Unkept],
) -> Bool {
  opaque

  0 <= at <= asked.size
    and terms.party.size > 0
    and are_in_turn(asked)
    and every span in asked {
      is_clear(span, terms, above, diary.online, diary.running.value)
    }
    and every other in diary.bookings {
      other.commitment_id == terms.commitment_id or above.has(other)
    }
    and is_settled(diary, terms, asked[..at], open, unkept)
    and is_home_in_time(diary, terms, asked[at..], open)
    and has_no_rival(diary, terms, above, asked, open, unkept)
}

// Each date that's been tried is on the open trip, missed or booked.
spec fn is_settled(
  diary: Diary,
  terms: Terms,
  tried: [Span],
  open: Booking?,
  unkept: [Unkept],
) -> Bool {
  so_far = open?.spans else []
  every span in so_far { tried.has(span) } and every span in tried {
    so_far.has(span)
      or unkept.any(it => it.date.span == span)
      or diary.bookings.any(it => it.commitment_id == terms.commitment_id and it.spans.has(span))
  }
}

// The trips that are booked get home before the open one, or any later one, sets out.
spec fn is_home_in_time(diary: Diary, terms: Terms, untried: [Span], open: Booking?) -> Bool {
  every booked in diary.bookings {
    if booked.commitment_id == terms.commitment_id and untried.size > 0 {
      booked.trip.place == terms.place and match open {
        some(booking) => booked.trip.away().until <= booking.trip.away().from
          and is_home_before(booked, untried[0], diary.running.value)
        none => is_home_before(booked, untried[0], diary.running.value)
      }
    }
  }
}

// No trip that could still be added keeps a date that's been missed.
spec fn has_no_rival(
  diary: Diary,
  terms: Terms,
  above: [Booking],
  asked: [Span],
  open: Booking?,
  unkept: [Unkept],
) -> Bool {
  every rival: Booking {
    if could_be_added(rival, diary, terms, above, asked)
        and not (open is some(kept) and would_cost(rival, kept, diary.running.value)) {
      every it in unkept { not rival.spans.has(it.date.span) }
    }
  }
}

// Whether `after` has all the trips, online dates and cover that `before` has.
pub spec fn grows_into(before: Diary, after: Diary) -> Bool {
  after.running == before.running
    and after.rota == before.rota
    and after.relief_limit == before.relief_limit
    and every booking in before.bookings { after.bookings.has(booking) }
    and every it in before.online { after.online.has(it) }
    and every shift in before.covered { after.covered.has(shift) }
}

// A fuller diary has no more room.
pub proof fn room_only_shrinks(
  before: Diary,
  after: Diary,
  terms: Terms,
  above: [Booking],
  asked: [Span],
) {
  require grows_into(before, after)
  claim every rival: Booking {
    if could_be_added(rival, after, terms, above, asked) {
      could_be_added(rival, before, terms, above, asked)
    }
  }
}

proof fn booking_stays_on_course(
  before: Diary,
  after: Diary,
  terms: Terms,
  above: [Booking],
  asked: [Span],
  at: Int,
  booking: Booking,
  unkept: [Unkept],
) {
  require is_on_course(before, terms, above, asked, at, booking, unkept)
  require grows_into(before, after) and after.bookings == before.bookings + [booking]
  require after.online == before.online and suits(booking, terms)
  require at == asked.size or is_home_before(booking, asked[at], before.running.value)
  claim is_on_course(after, terms, above, asked, at, none, unkept)

  room_only_shrinks(before, after, terms, above, asked)
}

proof fn keeping_stays_on_course(
  diary: Diary,
  terms: Terms,
  above: [Booking],
  asked: [Span],
  at: Int,
  open: Booking?,
  unkept: [Unkept],
  longer: Booking,
) {
  spec so_far = open?.spans else []
  spec next = at + longer.spans.size - so_far.size

  require is_on_course(diary, terms, above, asked, at, open, unkept)
  require if open is some(booking) { is_allowed(booking, diary, terms, above) }
  require is_allowed(longer, diary, terms, above)
  require at < next <= asked.size and longer.spans == so_far + asked[at..next]

  claim is_on_course(diary, terms, above, asked, next, longer, unkept)

  prove every span in so_far { longer.spans.has(span) }

  prove is_settled(diary, terms, asked[..next], longer, unkept)
  prove has_no_rival(diary, terms, above, asked, longer, unkept)
}

// A rival that keeps this date keeps no earlier it, and has to take over the open trip. So
// it's a longer version of the attempt, and `staying_on` has ruled those out.
proof fn missing_stays_on_course(
  diary: Diary,
  terms: Terms,
  above: [Booking],
  asked: [Span],
  at: Int,
  open: Booking?,
  unkept: [Unkept],
  attempt: Attempt,
) {
  spec so_far = open?.spans else []

  require is_on_course(diary, terms, above, asked, at, open, unkept) and at < asked.size
  require if open is some(booking) {
    is_allowed(booking, diary, terms, above)
      and is_still_away(booking, asked[at], diary.running.value)
  }

  require is_true(attempt, diary, terms, above) and attempt.booking.spans == so_far + [asked[at]]
  require every rival: Booking {
    not extends(rival, attempt.booking, asked[at + 1..], diary, terms, above)
  }

  claim is_on_course(
    diary,
    terms,
    above,
    asked,
    at + 1,
    open,
    unkept + [Unkept { date: terms.date(asked[at]), attempt }],
  )

  tried = attempt.booking
  more = unkept + [Unkept { date: terms.date(asked[at]), attempt }]
  prove is_settled(diary, terms, asked[..at + 1], open, more)
  prove if open is some(booking) {
    booking.trip.stay.from <= tried.trip.stay.from
  } else {
    asked[at].from <= tried.trip.stay.from
  }

  prove every booked in diary.bookings {
    if booked.commitment_id == terms.commitment_id {
      booked.trip.away().until <= tried.trip.away().from
    }
  }

  prove every rival: Booking {
    if could_be_added(rival, diary, terms, above, asked)
        and not (open is some(kept) and would_cost(rival, kept, diary.running.value)) {
      not rival.spans.has(asked[at])
    }
  } by {
    if rival.spans.has(asked[at]) {
      if open is some(booking) { prove booking.party.has(rival.party[0]) }

      prove extends(rival, tried, asked[at + 1..], diary, terms, above)
    }
  }
}

spec fn comes_before(booking: Booking, next: Span) -> Bool {
  every span in booking.spans { span.from < next.from and span.until < next.until }
}

// If a later date takes one of a trip's nights, the next one begins before that trip is home.
proof fn too_soon_to_go_home(booking: Booking, later: [Span], above: [Booking], running: [Leg]) {
  require are_in_turn(later) and later.size > 0
  require booking.extra_nights_besides(later, above) < booking.extra_nights(above)
  claim is_still_away(booking, later[0], running)

  if booking.trip.away().until <= later[0].from {
    extra = booking.midnights_outside(booking.spans, above)
    left = booking.midnights_outside(booking.spans + later, above)
    pigeonhole(extra, night => night, left)
  }
}

// With no getting home in between, each night of a joined trip is needed for one part or the other.
proof fn joining_needs_every_night(open: Booking?, next: Span, joined: Booking, running: [Leg]) {
  require joined.is_possible(running) and joined.is_snug(running)
  require joined.spans == (open?.spans else []) + [next]
  require if open is some(booking) {
    booking.is_possible(running)
      and booking.is_snug(running)
      and booking.trip.place == joined.trip.place
      and booking.needs_every_night(running)
      and comes_before(booking, next)
      and is_still_away(booking, next, running)
  }

  claim joined.needs_every_night(running)
}
