// Why the planner never gives up a date that it could have kept. None of this runs.
part of planner

spec fn is_admitted(booking: Booking, diary: Diary, terms: Terms) -> Bool {
  diary.has_room_for(booking) and diary.has_cover_for(booking, terms.may_use_relief)
}

// Whether an attempt is for the right trip, and gives the true reasons against it.
spec fn is_true(attempt: Attempt, diary: Diary, terms: Terms, above: [Booking]) -> Bool {
  attempt.booking.is_possible(diary.running.value)
    and attempt.booking.is_snug(diary.running.value)
    and suits(attempt.booking, terms)
    and attempt.is_too_long == (attempt.booking.extra_nights(above) > terms.extra_nights)
    and (attempt.refusal is none) == is_admitted(attempt.booking, diary, terms)
}

// Whether a trip is the one to book, and the diary would take it.
spec fn is_allowed(booking: Booking, diary: Diary, terms: Terms, above: [Booking]) -> Bool {
  booking.is_possible(diary.running.value)
    and booking.is_snug(diary.running.value)
    and suits(booking, terms)
    and booking.extra_nights(above) <= terms.extra_nights
    and is_admitted(booking, diary, terms)
}

// Whether `after` has trips for some of the dates asked for, and `unkept` has the rest, each
// exactly once. No trip within the terms would keep one of the rest, unless it cost a date that is
// kept.
spec fn has_kept_all_it_can(
  before: Diary,
  after: Diary,
  terms: Terms,
  asked: [Span],
  unkept: [Unkept],
) -> Bool {
  adds_only_its_trips(terms, before, after)
    and after.online == before.online
    and after.lost == before.lost
    and is_permutation(
      after.bookings[before.bookings.size..].flat_map(it => it.spans)
        + unkept.map(it => it.date.span),
      asked,
    )
    and every it in unkept { is_for(it, terms) }
    and every rival: Booking {
      if is_first_try(terms, before.bookings)
          and could_be_added(rival, after, terms, before.bookings, asked) {
        every it in unkept { not rival.spans.has(it.date.span) }
      }
    }
}

spec fn is_first_try(terms: Terms, above: [Booking]) -> Bool {
  terms.party.size > 0 and every booking in above { booking.commitment_id != terms.commitment_id }
}

// Whether each of these dates has been added once, and is online just if it can be.
spec fn has_filed(before: Diary, after: Diary, terms: Terms, unkept: [Unkept]) -> Bool {
  if after.online.size < before.online.size or after.lost.size < before.lost.size { return false }
  (online, lost) = (after.online[before.online.size..], after.lost[before.lost.size..])
  grows_into(before, after)
    and after.bookings == before.bookings
    and after.covered == before.covered
    and after.online == before.online + online
    and after.lost == before.lost + lost
    and is_permutation(online + lost, unkept)
    and (online.is_empty() or terms.goes_online())
    and every it in lost { not terms.goes_online() or not after.is_free_for(it.date) }
}

proof fn all_are_settled(
  before: Diary,
  travelled: Diary,
  after: Diary,
  terms: Terms,
  asked: [Span],
  unkept: [Unkept],
) {
  require has_kept_all_it_can(before, travelled, terms, asked, unkept)
  require has_filed(travelled, after, terms, unkept)
  claim is_turn_of(terms, before, after)
  claim if is_first_turn(terms, before) { settles(after, terms, before.bookings, asked) }

  room_only_shrinks(travelled, after, terms, before.bookings, asked)
  trips = after.bookings[before.bookings.size..]
  (online, lost) = (after.online[before.online.size..], after.lost[before.lost.size..])
  prove every it in online + lost { unkept.has(it) }
  if is_first_turn(terms, before) {
    prove after.bookings == before.bookings + trips
    prove trips_of(after.bookings, terms.commitment_id) == trips
    prove unkept_of(after.online, terms.commitment_id) == online
    prove unkept_of(after.lost, terms.commitment_id) == lost
  }
}

// What holds of the planner's progress after each of its steps.
spec fn Progress.is_sound(self, diary: Diary) -> Bool {
  first = @above.size
  0 <= @tried <= @spans.size
    and are_in_turn(@spans)
    and first <= diary.bookings.size
    and diary.bookings[..first] == @above
    and accounts_for(diary.bookings[first..], @open?.spans else [], @unkept, @spans[..@tried])
    and every it in @unkept { is_for(it, @terms) }
    and if @open is some(booking) {
      is_allowed(booking, diary, @terms, @above)
        and booking.needs_every_night(diary.running.value)
        and every span in booking.spans { @spans[..@tried].has(span) }
    }
    and if is_first_try(@terms, @above) {
      is_on_course(diary, @terms, @above, @spans, @tried, @open, @unkept)
    }
}

// Whether a trip is only open because there's no getting home before the next date.
spec fn Progress.cant_go_home(self, diary: Diary) -> Bool {
  if @open is some(booking) {
    0 <= @tried < @spans.size and is_still_away(booking, @spans[@tried], diary.running.value)
  }
}

spec fn Progress.has_same_task(self, earlier: Progress) -> Bool {
  @terms == earlier.terms and @above == earlier.above and @spans == earlier.spans
}

spec fn Progress.is_between_dates(
  self,
  start: Diary,
  diary: Diary,
  terms: Terms,
  clear: [Span],
) -> Bool {
  @terms == terms
    and @above == start.bookings
    and @spans == clear
    and @is_sound(diary)
    and @cant_go_home(diary)
    and adds_only_its_trips(terms, start, diary)
    and diary.online == start.online
    and diary.lost == start.lost
}

// Whether a step leaves a diary that still has only this commitment's trips added since its turn
// began.
spec fn Progress.stays_in_turn(self, before: Diary, after: Diary) -> Bool {
  after.online == before.online and after.lost == before.lost and every start: Diary {
    if start.bookings == @above and adds_only_its_trips(@terms, start, before) {
      adds_only_its_trips(@terms, start, after)
    }
  }
}

spec fn has_booked(booking: Booking, before: Diary, after: Diary) -> Bool {
  grows_into(before, after)
    and after.bookings == before.bookings + [booking]
    and after.online == before.online
    and after.lost == before.lost
    and every shift in after.covered {
      before.covered.has(shift)
        or (before.rota.value.has(shift) and booking.takes_doctor_from(shift))
    }
}

proof fn keeping_is_sound(progress: Progress, diary: Diary, longer: Booking) {
  spec so_far = progress.open?.spans else []
  spec next = progress.tried + longer.spans.size - so_far.size

  require progress.is_sound(diary)
  require is_allowed(longer, diary, progress.terms, progress.above)
  require longer.needs_every_night(diary.running.value)
  require progress.tried < next <= progress.spans.size
  require longer.spans == so_far + progress.spans[progress.tried..next]

  claim Progress { ..progress, tried: next, open: longer }.is_sound(diary)

  Progress { terms, above, spans, tried, open, unkept } = progress
  booked = diary.bookings[above.size..]
  keeping_is_accounted_for(booked, so_far, longer.spans, unkept, spans, tried, next)
  if is_first_try(terms, above) {
    keeping_stays_on_course(diary, terms, above, spans, tried, open, unkept, longer)
  }
}

proof fn passing_over_is_sound(progress: Progress, diary: Diary, attempt: Attempt) {
  spec so_far = progress.open?.spans else []
  spec at = progress.tried

  require progress.is_sound(diary) and progress.cant_go_home(diary) and at < progress.spans.size
  require is_true(attempt, diary, progress.terms, progress.above)
  require attempt.booking.spans == so_far + [progress.spans[at]]
  require every rival: Booking {
    not extends(
      rival,
      attempt.booking,
      progress.spans[at + 1..],
      diary,
      progress.terms,
      progress.above,
    )
  }

  spec passed = Unkept { date: progress.terms.date(progress.spans[at]), attempt }
  claim Progress { ..progress, tried: at + 1, unkept: progress.unkept + [passed] }.is_sound(diary)

  Progress { terms, above, spans, open, unkept, .. } = progress
  passing_over_is_accounted_for(
    diary.bookings[above.size..],
    so_far,
    unkept,
    terms,
    attempt,
    spans,
    at,
  )
  if is_first_try(terms, above) {
    passing_over_stays_on_course(diary, terms, above, spans, at, open, unkept, attempt)
  }
}

proof fn booking_is_sound(progress: Progress, before: Diary, after: Diary, booking: Booking) {
  require progress.is_sound(before) and progress.open == booking
  require has_booked(booking, before, after)
  require progress.tried == progress.spans.size
    or is_home_before(booking, progress.spans[progress.tried], before.running.value)
  claim Progress { ..progress, open: none }.is_sound(after)
  claim progress.stays_in_turn(before, after) by {
    prove every start: Diary {
      if start.bookings == progress.above and adds_only_its_trips(progress.terms, start, before) {
        adds_only_its_trips(progress.terms, start, after)
      }
    } by {
      one_more_trip_is_its_own(progress.terms, start, before, after, booking)
    }
  }

  Progress { terms, above, spans, tried, unkept, .. } = progress
  prove after.bookings[above.size..] == before.bookings[above.size..] + [booking]
  prove after.bookings[above.size..].flat_map(it => it.spans)
    == before.bookings[above.size..].flat_map(it => it.spans) + booking.spans
  if is_first_try(terms, above) {
    booking_stays_on_course(before, after, terms, above, spans, tried, booking, unkept)
  }
}

proof fn one_more_trip_is_its_own(
  terms: Terms,
  start: Diary,
  before: Diary,
  after: Diary,
  booking: Booking,
) {
  require adds_only_its_trips(terms, start, before) and has_booked(booking, before, after)
  require is_well_made(booking, terms, start.bookings, before.running.value)
  require before.has_cover_for(booking, terms.may_use_relief)
  claim adds_only_its_trips(terms, start, after)

  first = start.bookings.size
  prove after.bookings[first..] == before.bookings[first..] + [booking]
}

proof fn ends_soundly(
  progress: Progress,
  start: Diary,
  diary: Diary,
  terms: Terms,
  asked: [Span],
  clear: [Span],
  clashes: [Unkept],
) {
  require progress.is_between_dates(start, diary, terms, clear) and progress.tried == clear.size
  require is_permutation(clear + clashes.map(it => it.date.span), asked)
  require every it in clashes {
    is_for(it, terms)
      and always_clashes(it.date.span, terms, start.bookings, start.online, start.running.value)
  }

  claim has_kept_all_it_can(start, diary, terms, asked, clashes + progress.unkept)

  all_are_accounted_for(
    diary.bookings[start.bookings.size..],
    progress.unkept,
    clear,
    clashes,
    asked,
  )
  if is_first_try(terms, start.bookings) {
    clashes_have_no_rival(diary, terms, start.bookings, asked, clear, clashes)
  }
}

// Whether a date leaves time for all of another trip's, wherever the same person needs both.
spec fn is_clear_of(span: Span, terms: Terms, other: Booking, running: [Leg]) -> Bool {
  own = terms.date(span)
  not terms.party.any(person => other.party.has(person)) or every theirs in other.spans {
    not span.overlaps(theirs)
      and (theirs.from < span.from or can_go_on(own, other.date(theirs), running))
      and (span.from < theirs.from or can_go_on(other.date(theirs), own, running))
  }
}

spec fn is_clear(
  span: Span,
  terms: Terms,
  above: [Booking],
  online: [Unkept],
  running: [Leg],
) -> Bool {
  opaque

  own = terms.date(span)
  every other in above { is_clear_of(span, terms, other, running) }
    and every it in online { not own.clashes_with(it.date) }
}

spec fn always_clashes(
  span: Span,
  terms: Terms,
  above: [Booking],
  online: [Unkept],
  running: [Leg],
) -> Bool {
  opaque

  every rival: Booking {
    if rival.is_possible(running) and suits(rival, terms) and rival.spans.has(span) {
      any other in above { rival.clashes_with(other, running) }
        or any it in online { rival.interrupts(it.date) }
    }
  }
}

// Any trip for a date takes in its shortest one, so that's the only one to try for a clash.
proof fn one_date_decides(alone: Booking, span: Span, terms: Terms, diary: Diary) {
  spec running = diary.running.value

  require alone.is_possible(running) and alone.is_snug(running)
  require suits(alone, terms) and alone.spans == [span]

  claim if diary.has_time_for(alone) {
    is_clear(span, terms, diary.bookings, diary.online, running)
  }

  claim if not diary.has_time_for(alone) {
    always_clashes(span, terms, diary.bookings, diary.online, running)
  }

  prove alone.spans.has(span) and alone.trip.stay == span
  if diary.has_time_for(alone) {
    leaves_time_for_all(diary, alone)
    prove every other in diary.bookings { is_clear_of(span, terms, other, running) }
  } else {
    prove every rival: Booking {
      every other in diary.bookings {
        if rival.is_possible(running)
            and suits(rival, terms)
            and rival.spans.has(span)
            and alone.clashes_with(other, running) {
          rival.clashes_with(other, running)
        }
      }
    } by {
      prove rival.trip.away().from <= alone.trip.away().from
        and alone.trip.away().until <= rival.trip.away().until
    }
  }
}

// Whether each date that's been tried is booked, on the open trip or unkept, exactly once.
spec fn accounts_for(booked: [Booking], open: [Span], unkept: [Unkept], tried: [Span]) -> Bool {
  opaque

  is_permutation(booked.flat_map(it => it.spans) + open + unkept.map(it => it.date.span), tried)
}

proof fn keeping_is_accounted_for(
  booked: [Booking],
  open: [Span],
  longer: [Span],
  unkept: [Unkept],
  asked: [Span],
  at: Int,
  next: Int,
) {
  require 0 <= at <= next <= asked.size and longer == open + asked[at..next]
  require accounts_for(booked, open, unkept, asked[..at])
  claim accounts_for(booked, longer, unkept, asked[..next])
}

proof fn passing_over_is_accounted_for(
  booked: [Booking],
  open: [Span],
  unkept: [Unkept],
  terms: Terms,
  attempt: Attempt,
  asked: [Span],
  at: Int,
) {
  require 0 <= at < asked.size and accounts_for(booked, open, unkept, asked[..at])
  claim accounts_for(
    booked,
    open,
    unkept + [Unkept { date: terms.date(asked[at]), attempt }],
    asked[..at + 1],
  )
}

proof fn all_are_accounted_for(
  booked: [Booking],
  unkept: [Unkept],
  clear: [Span],
  clashes: [Unkept],
  asked: [Span],
) {
  require accounts_for(booked, [], unkept, clear)
  require is_permutation(clear + clashes.map(it => it.date.span), asked)
  claim is_permutation(
    booked.flat_map(it => it.spans) + (clashes + unkept).map(it => it.date.span),
    asked,
  )
}

// A trip that could be added keeps none of the dates that were set aside.
proof fn clashes_have_no_rival(
  diary: Diary,
  terms: Terms,
  above: [Booking],
  asked: [Span],
  clear: [Span],
  clashes: [Unkept],
) {
  require every other in above {
    diary.bookings.has(other) and other.commitment_id != terms.commitment_id
  }

  require every it in clashes {
    always_clashes(it.date.span, terms, above, diary.online, diary.running.value)
  }

  require is_permutation(clear + clashes.map(it => it.date.span), asked)
  claim every rival: Booking {
    if could_be_added(rival, diary, terms, above, asked) {
      could_be_added(rival, diary, terms, above, clear)
        and every it in clashes { not rival.spans.has(it.date.span) }
    }
  } by {
    prove every other in above { not rival.clashes_with(other, diary.running.value) }
    prove every it in clashes { not rival.spans.has(it.date.span) }
  }
}

// Whether a rival is `tried` or a longer trip, and the bends allow it. It may take in dates and
// trips from before `tried` sets out. None of the dates in question clashes with anything else.
spec fn extends(
  rival: Booking,
  tried: Booking,
  later: [Span],
  diary: Diary,
  terms: Terms,
  above: [Booking],
) -> Bool {
  sets_out = tried.trip.away().from
  is_within_terms(rival, diary, terms, above)
    and rival.trip.stay.from <= tried.trip.stay.from
    and tried.trip.stay.until <= rival.trip.stay.until
    and every span in rival.spans {
      tried.spans.has(span) or later.has(span) or span.until <= sets_out
    }
    and not involves_the_children(rival, diary)
    and every span in tried.spans {
      is_clear(span, terms, above, diary.online, diary.running.value)
    }
    and every span in later {
      is_clear(span, terms, above, diary.online, diary.running.value)
    }
    and every other in diary.bookings {
      (above.has(other) and other.commitment_id != terms.commitment_id)
        or other.trip.away().until <= sets_out
    }
}

// Whatever stops an attempt stops a longer trip, unless later dates take its extra nights.
proof fn longer_is_no_easier(
  rival: Booking,
  attempt: Attempt,
  later: [Span],
  diary: Diary,
  terms: Terms,
  above: [Booking],
) {
  require is_true(attempt, diary, terms, above)
  require extends(rival, attempt.booking, later, diary, terms, above)
  claim attempt.refusal is none
  claim attempt.booking.extra_nights_besides(later, above) <= terms.extra_nights
  claim not attempt.is_too_long or any span in later { rival.spans.has(span) }

  tried = attempt.booking
  prove rival.trip.away().from <= tried.trip.away().from
    and tried.trip.away().until <= rival.trip.away().until
  prove every other in diary.bookings { not tried.clashes_with(other, diary.running.value) } by {
    if above.has(other) {
      clear_dates_never_clash(tried, terms, above, diary.online, other, diary.running.value)
    }
  }

  clear_dates_interrupt_nothing(tried, terms, above, diary.online, diary.running.value)
  prove not diary.could_part_children(tried)
  cover_for_longer_is_enough(diary, tried, rival, terms.may_use_relief)
  fewer_extra_nights(tried, rival, later, above)
  if not any span in later { rival.spans.has(span) } { fewer_extra_nights(tried, rival, [], above) }
}

proof fn no_longer_trip_is_easier(
  attempt: Attempt,
  later: [Span],
  diary: Diary,
  terms: Terms,
  above: [Booking],
) {
  require is_true(attempt, diary, terms, above)
  claim every rival: Booking {
    if extends(rival, attempt.booking, later, diary, terms, above) {
      attempt.refusal is none
        and attempt.booking.extra_nights_besides(later, above) <= terms.extra_nights
        and (not attempt.is_too_long or any span in later { rival.spans.has(span) })
    }
  } by {
    longer_is_no_easier(rival, attempt, later, diary, terms, above)
  }
}

proof fn clear_dates_never_clash(
  tried: Booking,
  terms: Terms,
  above: [Booking],
  online: [Unkept],
  other: Booking,
  running: [Leg],
) {
  require suits(tried, terms) and above.has(other)
  require every span in tried.spans { is_clear(span, terms, above, online, running) }
  claim not tried.clashes_with(other, running)
}

proof fn clear_dates_interrupt_nothing(
  tried: Booking,
  terms: Terms,
  above: [Booking],
  online: [Unkept],
  running: [Leg],
) {
  require suits(tried, terms)
  require every span in tried.spans { is_clear(span, terms, above, online, running) }
  claim every it in online { not tried.interrupts(it.date) }
}

proof fn fewer_extra_nights(tried: Booking, rival: Booking, later: [Span], above: [Booking]) {
  require rival.party == tried.party
  require rival.trip.away().from <= tried.trip.away().from
  require tried.trip.away().until <= rival.trip.away().until
  require every span in rival.spans {
    tried.spans.has(span) or later.has(span) or span.until <= tried.trip.away().from
  }

  claim tried.extra_nights_besides(later, above) <= rival.extra_nights(above)

  own = tried.midnights_outside(tried.spans + later, above)
  rivals = rival.midnights_outside(rival.spans, above)
  pigeonhole(own, night => night, rivals)
}

proof fn cover_for_longer_is_enough(
  diary: Diary,
  tried: Booking,
  rival: Booking,
  may_use_relief: Bool,
) {
  require diary.could_cover(rival, may_use_relief)
  require every shift in diary.rota.value {
    if tried.takes_doctor_from(shift) { rival.takes_doctor_from(shift) }
  }

  claim diary.uncovered(tried).size == 0
    or (may_use_relief and diary.covered.size + diary.uncovered(tried).size <= diary.relief_limit)

  pigeonhole(
    diary.covered.keys(),
    shift => shift,
    diary.rota.value.filter(shift => diary.covered.has(shift)),
  )
}

// Whether a trip is home before the shortest trip for `next`, or for anything later, sets out.
spec fn is_home_before(booking: Booking, next: Span, running: [Leg]) -> Bool {
  every trip: Trip {
    if trip.place == booking.trip.place
        and next.from <= trip.stay.from
        and trip.is_shortest(running) {
      booking.trip.away().until <= trip.away().from
    }
  }
}

// Whether every way to `next` sets out before this trip is home.
spec fn is_still_away(booking: Booking, next: Span, running: [Leg]) -> Bool {
  every trip: Trip {
    if trip.place == booking.trip.place
        and trip.stay.from <= next.from
        and trip.is_possible(running) {
      trip.away().from < booking.trip.away().until
    }
  }
}

// What holds once the first `at` dates have been tried.
spec fn is_on_course(
  diary: Diary,
  terms: Terms,
  above: [Booking],
  asked: [Span],
  at: Int,
  open: Booking?,
  unkept: [Unkept],
) -> Bool {
  opaque

  0 <= at <= asked.size
    and terms.party.size > 0
    and are_in_turn(asked)
    and every span in asked {
      is_clear(span, terms, above, diary.online, diary.running.value)
    }
    and every other in diary.bookings {
      other.commitment_id == terms.commitment_id or above.has(other)
    }
    and is_settled(diary, terms, asked[..at], open, unkept)
    and is_home_in_time(diary, terms, asked[at..], open)
    and has_no_rival(diary, terms, above, asked, open, unkept)
}

// Each date that's been tried is on the open trip, unkept or booked.
spec fn is_settled(
  diary: Diary,
  terms: Terms,
  tried: [Span],
  open: Booking?,
  unkept: [Unkept],
) -> Bool {
  so_far = open?.spans else []
  every span in so_far { tried.has(span) } and every span in tried {
    so_far.has(span)
      or unkept.any(it => it.date.span == span)
      or diary.bookings.any(it => it.commitment_id == terms.commitment_id and it.spans.has(span))
  }
}

// The trips that are booked get home before the open one, or any later one, sets out.
spec fn is_home_in_time(diary: Diary, terms: Terms, untried: [Span], open: Booking?) -> Bool {
  every booked in diary.bookings {
    if booked.commitment_id == terms.commitment_id and untried.size > 0 {
      booked.trip.place == terms.place and match open {
        some(booking) => booked.trip.away().until <= booking.trip.away().from
          and is_home_before(booked, untried[0], diary.running.value)
        none => is_home_before(booked, untried[0], diary.running.value)
      }
    }
  }
}

// No trip that could still be added keeps a date that's been passed over.
spec fn has_no_rival(
  diary: Diary,
  terms: Terms,
  above: [Booking],
  asked: [Span],
  open: Booking?,
  unkept: [Unkept],
) -> Bool {
  every rival: Booking {
    if could_be_added(rival, diary, terms, above, asked)
        and not (open is some(kept) and would_cost(rival, kept, diary.running.value)) {
      every it in unkept { not rival.spans.has(it.date.span) }
    }
  }
}

// A fuller diary has no more room.
pub proof fn room_only_shrinks(
  before: Diary,
  after: Diary,
  terms: Terms,
  above: [Booking],
  asked: [Span],
) {
  require grows_into(before, after)
  claim every rival: Booking {
    if could_be_added(rival, after, terms, above, asked) {
      could_be_added(rival, before, terms, above, asked)
    }
  }
}

proof fn booking_stays_on_course(
  before: Diary,
  after: Diary,
  terms: Terms,
  above: [Booking],
  asked: [Span],
  at: Int,
  booking: Booking,
  unkept: [Unkept],
) {
  require is_on_course(before, terms, above, asked, at, booking, unkept)
  require grows_into(before, after) and after.bookings == before.bookings + [booking]
  require after.online == before.online and suits(booking, terms)
  require at == asked.size or is_home_before(booking, asked[at], before.running.value)
  claim is_on_course(after, terms, above, asked, at, none, unkept)

  room_only_shrinks(before, after, terms, above, asked)
}

proof fn keeping_stays_on_course(
  diary: Diary,
  terms: Terms,
  above: [Booking],
  asked: [Span],
  at: Int,
  open: Booking?,
  unkept: [Unkept],
  longer: Booking,
) {
  spec so_far = open?.spans else []
  spec next = at + longer.spans.size - so_far.size

  require is_on_course(diary, terms, above, asked, at, open, unkept)
  require if open is some(booking) { is_allowed(booking, diary, terms, above) }
  require is_allowed(longer, diary, terms, above)
  require at < next <= asked.size and longer.spans == so_far + asked[at..next]

  claim is_on_course(diary, terms, above, asked, next, longer, unkept)

  prove every span in so_far { longer.spans.has(span) }

  prove is_settled(diary, terms, asked[..next], longer, unkept)
  prove has_no_rival(diary, terms, above, asked, longer, unkept)
}

// A rival that keeps this date keeps none that was passed over, and has to take over the open trip.
// So it's a longer version of the attempt, and `staying_on` has ruled those out.
proof fn passing_over_stays_on_course(
  diary: Diary,
  terms: Terms,
  above: [Booking],
  asked: [Span],
  at: Int,
  open: Booking?,
  unkept: [Unkept],
  attempt: Attempt,
) {
  spec so_far = open?.spans else []

  require is_on_course(diary, terms, above, asked, at, open, unkept) and at < asked.size
  require if open is some(booking) {
    is_allowed(booking, diary, terms, above)
      and is_still_away(booking, asked[at], diary.running.value)
  }

  require is_true(attempt, diary, terms, above) and attempt.booking.spans == so_far + [asked[at]]
  require every rival: Booking {
    not extends(rival, attempt.booking, asked[at + 1..], diary, terms, above)
  }

  claim is_on_course(
    diary,
    terms,
    above,
    asked,
    at + 1,
    open,
    unkept + [Unkept { date: terms.date(asked[at]), attempt }],
  )

  tried = attempt.booking
  more = unkept + [Unkept { date: terms.date(asked[at]), attempt }]
  prove is_settled(diary, terms, asked[..at + 1], open, more)
  prove if open is some(booking) {
    booking.trip.stay.from <= tried.trip.stay.from
  } else {
    asked[at].from <= tried.trip.stay.from
  }

  prove every booked in diary.bookings {
    if booked.commitment_id == terms.commitment_id {
      booked.trip.away().until <= tried.trip.away().from
    }
  }

  prove every rival: Booking {
    if could_be_added(rival, diary, terms, above, asked)
        and not (open is some(kept) and would_cost(rival, kept, diary.running.value)) {
      not rival.spans.has(asked[at])
    }
  } by {
    if rival.spans.has(asked[at]) {
      if open is some(booking) { prove booking.party.has(rival.party[0]) }

      prove extends(rival, tried, asked[at + 1..], diary, terms, above)
    }
  }
}

spec fn comes_before(booking: Booking, next: Span) -> Bool {
  every span in booking.spans { span.from < next.from and span.until < next.until }
}

// If a later date takes one of a trip's nights, the next one begins before that trip is home.
proof fn too_soon_to_go_home(booking: Booking, later: [Span], above: [Booking], running: [Leg]) {
  require are_in_turn(later) and later.size > 0
  require booking.extra_nights_besides(later, above) < booking.extra_nights(above)
  claim is_still_away(booking, later[0], running)

  if booking.trip.away().until <= later[0].from {
    extra = booking.midnights_outside(booking.spans, above)
    left = booking.midnights_outside(booking.spans + later, above)
    pigeonhole(extra, night => night, left)
  }
}

// With no getting home in between, each night of a joined trip is needed for one part or the other.
proof fn joining_needs_every_night(open: Booking?, next: Span, joined: Booking, running: [Leg]) {
  require joined.is_possible(running) and joined.is_snug(running)
  require joined.spans == (open?.spans else []) + [next]
  require if open is some(booking) {
    booking.is_possible(running)
      and booking.is_snug(running)
      and booking.trip.place == joined.trip.place
      and booking.needs_every_night(running)
      and comes_before(booking, next)
      and is_still_away(booking, next, running)
  }

  claim joined.needs_every_night(running)
}
