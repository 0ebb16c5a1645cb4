// Tries each date of a commitment against a diary, and books those that can be kept.
import ./booking { Booking }
import ./clock { Span }
import ./commitment { Terms }
import ./diary { Diary, leaves_time_for_all }
import ./refusal { clash_of, refusal_of }
import ./route { Leg }
import ./schedule { are_in_turn }
import ./tour { can_go_on }
import ./trip { Trip, off_the_timetable, shortest_trip }
import ./unkept { Attempt, Unkept }

part proofs/planner

pub spec fn suits(booking: Booking, terms: Terms) -> Bool {
  booking.commitment_id == terms.commitment_id
    and booking.party == terms.party
    and booking.trip.place == terms.place
}

pub spec fn is_for(unkept: Unkept, terms: Terms) -> Bool {
  unkept.date == terms.date(unkept.date.span) and suits(unkept.attempt.booking, terms)
}

spec fn is_admitted(booking: Booking, diary: Diary, terms: Terms) -> Bool {
  diary.has_room_for(booking) and diary.has_cover_for(booking, terms.may_use_relief)
}

// Whether an attempt is for the right trip, and gives the true reasons against it.
spec fn is_true(attempt: Attempt, diary: Diary, terms: Terms, above: [Booking]) -> Bool {
  attempt.booking.is_possible(diary.running.value)
    and attempt.booking.is_snug(diary.running.value)
    and suits(attempt.booking, terms)
    and attempt.is_too_long == (attempt.booking.extra_nights(above) > terms.extra_nights)
    and (attempt.refusal is none) == is_admitted(attempt.booking, diary, terms)
}

// Whether a trip is the one to book, and the diary would take it.
spec fn is_allowed(booking: Booking, diary: Diary, terms: Terms, above: [Booking]) -> Bool {
  booking.is_possible(diary.running.value)
    and booking.is_snug(diary.running.value)
    and suits(booking, terms)
    and booking.extra_nights(above) <= terms.extra_nights
    and is_admitted(booking, diary, terms)
}

// Whether the services that run, the nights agreed and the relief agreed all allow a trip.
pub spec fn is_within_terms(
  booking: Booking,
  diary: Diary,
  terms: Terms,
  above: [Booking],
) -> Bool {
  booking.is_possible(diary.running.value)
    and suits(booking, terms)
    and booking.extra_nights(above) <= terms.extra_nights
    and diary.could_cover(booking, terms.may_use_relief)
}

// Whether `rival` clashes with another commitment's trip, or overlaps one of its own commitment's
// without taking over all of that trip's dates.
pub spec fn would_cost(rival: Booking, kept: Booking, running: [Leg]) -> Bool {
  if kept.commitment_id != rival.commitment_id { return rival.clashes_with(kept, running) }
  rival.meets(kept) and not every span in kept.spans { rival.spans.has(span) }
}

// Whether `rival` would join another commitment's trip, while the younger children are on it or are
// away at the same time. Then a date can be lost that a later one would have made possible.
pub spec fn involves_the_children(rival: Booking, diary: Diary) -> Bool {
  others = diary.bookings.filter(it => it.commitment_id != rival.commitment_id)
  others.any(other => rival.meets(other))
    and (rival.party.has(:children)
      or others.any(it => it.party.has(:children) and it.trip.away().overlaps(rival.trip.away())))
}

// Whether a trip for any of the dates asked for could go in the diary, at no cost to the rest.
pub spec fn could_be_added(
  rival: Booking,
  diary: Diary,
  terms: Terms,
  above: [Booking],
  asked: [Span],
) -> Bool {
  is_within_terms(rival, diary, terms, above)
    and every span in rival.spans { asked.has(span) }
    and every kept in diary.bookings { not would_cost(rival, kept, diary.running.value) }
    and every it in diary.online { not rival.interrupts(it.date) }
    and not involves_the_children(rival, diary)
}

// Books what it can, and returns the rest. The diary has the commitments above this one.
pub fn keep(edit diary: Diary, terms: Terms, spans: [Span]) -> List<Unkept> {
  proved require are_in_turn(spans)
  claim diary.running == old diary.running and diary.rota == old diary.rota
  claim diary.relief_limit == old diary.relief_limit
  claim diary.online == old diary.online and diary.lost == old diary.lost

  // Each new trip takes the right people to the right place, for no longer than they agreed to.
  claim every booking in diary.bookings {
    old diary.bookings.has(booking)
      or (suits(booking, terms) and booking.extra_nights(old diary.bookings) <= terms.extra_nights)
  }

  // No date is lost or counted twice.
  claim diary.dates_kept() + result.size == old diary.dates_kept() + spans.size

  // The trips that were there stay as they were, and each date is kept or missed exactly once.
  spec before = old diary.bookings.size
  claim before <= diary.bookings.size and diary.bookings[..before] == old diary.bookings
  claim every booking in diary.bookings[before..] { suits(booking, terms) }
  claim is_permutation(
    diary.bookings[before..].flat_map(it => it.spans) + result.map(it => it.date.span),
    spans,
  )
  claim every it in result { is_for(it, terms) }

  // No trip is longer than its dates need, or takes a night that they could do without.
  claim every booking in diary.bookings[before..] { booking.is_snug(diary.running.value) }
  claim every booking in diary.bookings[before..] { booking.needs_every_night(diary.running.value) }

  // Relief is booked only if it was agreed, and only for these trips.
  claim every shift in diary.covered {
    old diary.covered.has(shift)
      or (terms.may_use_relief
        and any booking in diary.bookings[before..] { booking.takes_doctor_from(shift) })
  }

  // No trip within the terms keeps a date that's missed, unless it costs one that's kept.
  spec is_first_try = terms.party.size > 0
    and every booking in old diary.bookings { booking.commitment_id != terms.commitment_id }
  claim every rival: Booking {
    if is_first_try and could_be_added(rival, diary, terms, old diary.bookings, spans) {
      every it in result { not rival.spans.has(it.date.span) }
    }
  }

  above = copy diary.bookings
  (clear, clashes) = set_clashes_aside(diary, terms, spans)
  var unkept = List<Unkept>(), at = 0

  // The latest trip isn't booked until we know that they can get home before the next date.
  var open: Booking? = none
  while at < clear.size {
    invariant diary.dates_kept() + (open?.spans.size else 0) + unkept.size
      == old diary.dates_kept() + at

    // Only this commitment's trips are added, and they account for its dates and its relief.
    invariant before <= diary.bookings.size and diary.bookings[..before] == old diary.bookings
    invariant accounts_for(diary.bookings[before..], open?.spans else [], unkept, clear[..at])
    invariant has_only_agreed_relief(old diary, diary, terms)

    invariant every booking in diary.bookings[before..] {
      booking.is_snug(diary.running.value) and booking.needs_every_night(diary.running.value)
    }

    invariant if open is some(booking) {
      is_allowed(booking, diary, terms, above)
        and booking.needs_every_night(diary.running.value)
        and every span in booking.spans { clear[..at].has(span) }
    }

    invariant if is_first_try { is_on_course(diary, terms, above, clear, at, open, unkept) }

    span = clear[at]
    if open is some(booking) and can_go_home_before(diary, booking, span) {
      spec unbooked = diary
      diary.book(booking)
      proof booking_is_accounted_for(
        old diary,
        unbooked,
        diary,
        terms,
        booking,
        unkept,
        clear[..at],
      )
      proof if is_first_try {
        booking_stays_on_course(unbooked, diary, terms, above, clear, at, booking, unkept)
      }

      open = none
    }

    so_far = open?.spans else []
    attempt = attempt_at(diary, terms, above, so_far + [span])
    proof joining_needs_every_night(open, span, attempt.booking, diary.running.value)
    if staying_on(diary, terms, above, attempt, clear[at + 1..]) is some(booking) {
      proof if is_first_try {
        keeping_stays_on_course(diary, terms, above, clear, at, open, unkept, booking)
      }

      spec next = at + booking.spans.size - so_far.size
      proof keeping_is_accounted_for(
        diary.bookings[before..],
        so_far,
        booking.spans,
        unkept,
        clear,
        at,
        next,
      )
      at += booking.spans.size - so_far.size
      open = booking
    } else {
      proof if is_first_try {
        missing_stays_on_course(diary, terms, above, clear, at, open, unkept, attempt)
      }

      proof missing_is_accounted_for(
        diary.bookings[before..],
        so_far,
        unkept,
        terms,
        attempt,
        clear,
        at,
      )
      unkept.push(Unkept { date: terms.date(span), attempt })
      at += 1
    }
  }

  if open is some(booking) {
    spec unbooked = diary
    diary.book(booking)
    proof booking_is_accounted_for(old diary, unbooked, diary, terms, booking, unkept, clear[..at])
    proof if is_first_try {
      booking_stays_on_course(unbooked, diary, terms, above, clear, at, booking, unkept)
    }
  }

  proof all_are_accounted_for(diary.bookings[before..], unkept, clear, clashes, spans)
  proof if is_first_try {
    clashes_have_no_rival(diary, terms, above, spans, clear, clashes)
  }

  clashes + unkept
}

// Whether each of these dates has been added once, and is online just if it can be.
pub spec fn has_filed(before: Diary, after: Diary, terms: Terms, unkept: [Unkept]) -> Bool {
  if after.online.size < before.online.size or after.lost.size < before.lost.size { return false }
  (online, lost) = (after.online[before.online.size..], after.lost[before.lost.size..])
  after.online == before.online + online
    and after.lost == before.lost + lost
    and is_permutation(online + lost, unkept)
    and (online.is_empty() or terms.goes_online())
    and every it in lost { not terms.goes_online() or not after.is_free_for(it.date) }
}

// If online was agreed, each of these dates is done online unless its hours are taken. The rest are
// lost.
pub fn go_online_or_lose(edit diary: Diary, terms: Terms, unkept: [Unkept]) {
  proved require every it in unkept { is_for(it, terms) }
  claim grows_into(old diary, diary)
  claim diary.bookings == old diary.bookings and diary.covered == old diary.covered
  claim has_filed(old diary, diary, terms, unkept)

  for it in unkept {
    if terms.goes_online() and diary.is_free_for(it.date) {
      diary.book_online(it)
    } else {
      diary.lose(it)
    }
  }
}

// A date that clashes does so whichever others are kept. With those out of the way, a trip can stay
// on past one for a later date.
fn set_clashes_aside(diary: Diary, terms: Terms, spans: [Span]) -> (List<Span>, List<Unkept>) {
  proved require are_in_turn(spans)
  claim are_in_turn(result.0)
  claim is_permutation(result.0 + result.1.map(it => it.date.span), spans)
  claim every span in result.0 {
    is_clear(span, terms, diary.bookings, diary.online, diary.running.value)
  }

  claim every it in result.1 {
    is_for(it, terms)
      and always_clashes(it.date.span, terms, diary.bookings, diary.online, diary.running.value)
  }

  has_other_dates = terms.party.any(person => {
    diary.bookings.any(it => it.party.has(person))
      or diary.online.any(it => it.date.party.has(person))
  })

  if not has_other_dates { return (spans, []) }

  var clear = List<Span>(), clashes = List<Unkept>()
  for at, span in spans {
    invariant are_in_turn(clear) and every earlier in clear { spans[..at].has(earlier) }
    invariant is_permutation(clear + clashes.map(it => it.date.span), spans[..at])

    alone = booking_for(diary, terms, [span])
    proof one_date_decides(alone, span, terms, diary)
    if clash_of(diary, alone) is none {
      clear.push(span)
    } else {
      clashes.push(Unkept {
        date: terms.date(span),
        attempt: attempt_at(diary, terms, diary.bookings, [span]),
      })
    }
  }

  (clear, clashes)
}

// The attempt's trip, kept up for as few of the later dates as make it work. A longer trip can
// have fewer extra nights, since a night isn't extra if a later date takes it anyway.
fn staying_on(
  diary: Diary,
  terms: Terms,
  above: [Booking],
  attempt: Attempt,
  later: [Span],
) -> Booking? {
  proved require is_true(attempt, diary, terms, above)
  proved require attempt.booking.needs_every_night(diary.running.value)
  proved require are_in_turn(later) and every next in later { comes_before(attempt.booking, next) }
  claim if result is some(booking) {
    added = booking.spans.size - attempt.booking.spans.size
    is_allowed(booking, diary, terms, above)
      and booking.needs_every_night(diary.running.value)
      and 0 <= added <= later.size
      and booking.spans == attempt.booking.spans + later[..added]
  }

  claim if result is none {
    every rival: Booking {
      not extends(rival, attempt.booking, later, diary, terms, above)
    }
  }

  prove every rival: Booking {
    if extends(rival, attempt.booking, later, diary, terms, above) {
      attempt.refusal is none
        and attempt.booking.extra_nights_besides(later, above) <= terms.extra_nights
        and (not attempt.is_too_long or any span in later { rival.spans.has(span) })
    }
  } by {
    longer_is_no_easier(rival, attempt, later, diary, terms, above)
  }

  if attempt.works() { return attempt.booking }
  if attempt.refusal is not none { return none }
  if attempt.booking.extra_nights_besides(later, above) > terms.extra_nights { return none }

  longer = attempt_at(diary, terms, above, attempt.booking.spans + [try later.first()])
  proof too_soon_to_go_home(attempt.booking, later, above, diary.running.value)
  proof joining_needs_every_night(attempt.booking, later[0], longer.booking, diary.running.value)

  staying_on(diary, terms, above, longer, later[1..])
}

fn can_go_home_before(diary: Diary, booking: Booking, next: Span) -> Bool {
  claim if result { is_home_before(booking, next, diary.running.value) }
  claim if not result { is_still_away(booking, next, diary.running.value) }

  trip = shortest_trip(diary.running.value, booking.trip.place, next) else off_the_timetable()
  booking.trip.away().until <= trip.away().from
}

fn attempt_at(diary: Diary, terms: Terms, above: [Booking], spans: [Span]) -> Attempt {
  require spans.size > 0
  proved require are_in_turn(spans)
  claim is_true(result, diary, terms, above) and result.booking.spans == spans

  booking = booking_for(diary, terms, spans)
  Attempt {
    booking,
    is_too_long: booking.extra_nights(above) > terms.extra_nights,
    refusal: refusal_of(diary, booking, terms.may_use_relief),
  }
}

fn booking_for(diary: Diary, terms: Terms, spans: [Span]) -> Booking {
  proved require spans.size > 0 and are_in_turn(spans)
  claim result.is_possible(diary.running.value) and result.is_snug(diary.running.value)
  claim suits(result, terms) and result.spans == spans

  stay = covering(spans)
  trip = shortest_trip(diary.running.value, terms.place, stay) else off_the_timetable()
  Booking { commitment_id: terms.commitment_id, party: terms.party, spans, trip }
}

fn covering(spans: [Span]) -> Span {
  require spans.size > 0
  claim every span in spans { result.from <= span.from and span.until <= result.until }
  claim spans.any(span => span.from == result.from)
    and spans.any(span => span.until == result.until)

  first = spans.min_by(span => span.from) else never
  last = spans.max_by(span => span.until) else never
  Span { from: first.from, until: last.until }
}
