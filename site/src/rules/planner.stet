// Decides what becomes of each of a commitment's dates. settling.stet says what it has to achieve.
import ./booking { Booking }
import ./clock { Span }
import ./commitment { Terms }
import ./diary { Diary, leaves_time_for_all }
import ./refusal { clash_of, refusal_of }
import ./route { Leg }
import ./schedule { are_in_turn }
import ./settling {
  adds_only_its_trips, could_be_added, grows_into, involves_the_children, is_first_turn, is_for,
  is_turn_of, is_well_made, is_within_terms, settles, suits, trips_of, unkept_of, would_cost,
}
import ./tour { can_go_on }
import ./trip { Trip, off_the_timetable, shortest_trip }
import ./unkept { Attempt, Refusal, Unkept }

part proofs/planner

// Puts each of a commitment's dates in the diary, which has the commitments above it.
pub fn settle(edit diary: Diary, terms: Terms) {
  claim is_turn_of(terms, old diary, diary)
  claim if is_first_turn(terms, old diary) {
    settles(diary, terms, old diary.bookings, terms.schedule.spans())
  }

  spec before = diary
  unkept = keep(edit diary, terms, terms.schedule.spans())
  spec travelled = diary
  go_online_or_lose(edit diary, terms, unkept)
  proof all_are_settled(before, travelled, diary, terms, terms.schedule.spans(), unkept)
}

// Books trips for the dates that it can, from first to last, and returns the rest.
fn keep(edit diary: Diary, terms: Terms, spans: [Span]) -> List<Unkept> {
  proved require are_in_turn(spans)
  claim has_kept_all_it_can(old diary, diary, terms, spans, result)

  (clear, clashes) = set_clashes_aside(diary, terms, spans)
  var progress = Progress { terms, above: diary.bookings, spans: clear }
  while progress.tried < clear.size {
    // Each date that has been tried is booked, on the open trip or unkept, and none needlessly so.
    invariant progress.is_between_dates(old diary, diary, terms, clear)

    progress.try_next_date(diary)
    progress.book_trip_if_over(edit diary)
  }

  proof ends_soundly(progress, old diary, diary, terms, spans, clear, clashes)
  clashes + progress.unkept
}

// If online was agreed, each of these dates is done online unless its hours are taken. The rest are
// lost.
fn go_online_or_lose(edit diary: Diary, terms: Terms, unkept: [Unkept]) {
  proved require every it in unkept { is_for(it, terms) }
  claim has_filed(old diary, diary, terms, unkept)

  for it in unkept {
    if terms.goes_online() and diary.is_free_for(it.date) {
      diary.book_online(it)
    } else {
      diary.lose(it)
    }
  }
}

// A date that clashes does so whichever others are kept. With those out of the way, a trip can stay
// on past one for a later date.
fn set_clashes_aside(diary: Diary, terms: Terms, spans: [Span]) -> (List<Span>, List<Unkept>) {
  proved require are_in_turn(spans)
  claim are_in_turn(result.0)
  claim is_permutation(result.0 + result.1.map(it => it.date.span), spans)
  claim every span in result.0 {
    is_clear(span, terms, diary.bookings, diary.online, diary.running.value)
  }

  claim every it in result.1 {
    is_for(it, terms)
      and always_clashes(it.date.span, terms, diary.bookings, diary.online, diary.running.value)
  }

  has_other_dates = terms.party.any(person => {
    diary.bookings.any(it => it.party.has(person))
      or diary.online.any(it => it.date.party.has(person))
  })

  if not has_other_dates { return (spans, []) }

  var clear = List<Span>(), clashes = List<Unkept>()
  for at, span in spans {
    invariant is_permutation(clear + clashes.map(it => it.date.span), spans[..at])

    alone = booking_for(diary, terms, [span])
    proof one_date_decides(alone, span, terms, diary)
    if clash_of(diary, alone) is some(clash) {
      attempt = attempt_with(alone, clash, terms, diary.bookings)
      clashes.push(Unkept { date: terms.date(span), attempt })
    } else {
      clear.push(span)
    }
  }

  (clear, clashes)
}

// How far the planner has got with the dates that clash with nothing. The `open` trip is the latest
// one, which isn't booked until we know that they can get home before the next date.
type Progress {
  terms: Terms,
  above: List<Booking>,
  spans: List<Span>,
  tried: Int = 0,
  open: Booking? = none,
  unkept: List<Unkept> = [],
}

// The next date joins the open trip, or else begins one. If that can't be done, it isn't kept.
fn Progress.try_next_date(edit self, diary: Diary) {
  proved require @is_sound(diary) and @cant_go_home(diary) and @tried < @spans.size
  claim @is_sound(diary) and @has_same_task(old self)

  (next, later) = (@spans[@tried], @spans[@tried + 1..])
  so_far = @open?.spans else []
  attempt = attempt_at(diary, @terms, @above, so_far + [next])
  proof joining_needs_every_night(@open, next, attempt.booking, diary.running.value)
  if staying_on(diary, @terms, @above, attempt, later) is some(longer) {
    proof keeping_is_sound(self, diary, longer)
    @tried += longer.spans.size - so_far.size
    @open = longer
  } else {
    proof passing_over_is_sound(self, diary, attempt)
    @unkept.push(Unkept { date: @terms.date(next), attempt })
    @tried += 1
  }
}

// The open trip is over if there's no next date, or if they can get home before it.
fn Progress.book_trip_if_over(edit self, edit diary: Diary) {
  proved require @is_sound(diary)
  claim @is_sound(diary) and @cant_go_home(diary) and @has_same_task(old self)
  claim @stays_in_turn(old diary, diary)

  booking = @open else return
  if @spans.get(@tried) is some(next) and not can_go_home_before(diary, booking, next) { return }

  spec before = diary
  diary.book(booking)
  proof booking_is_sound(self, before, diary, booking)
  @open = none
}

// The attempt's trip, kept up for as few of the later dates as make it work. A longer trip can
// have fewer extra nights, since a night isn't extra if a later date takes it anyway.
fn staying_on(
  diary: Diary,
  terms: Terms,
  above: [Booking],
  attempt: Attempt,
  later: [Span],
) -> Booking? {
  proved require is_true(attempt, diary, terms, above)
  proved require attempt.booking.needs_every_night(diary.running.value)
  proved require are_in_turn(later) and every next in later { comes_before(attempt.booking, next) }
  claim if result is some(booking) {
    added = booking.spans.size - attempt.booking.spans.size
    is_allowed(booking, diary, terms, above)
      and booking.needs_every_night(diary.running.value)
      and 0 <= added <= later.size
      and booking.spans == attempt.booking.spans + later[..added]
  }

  claim if result is none {
    every rival: Booking {
      not extends(rival, attempt.booking, later, diary, terms, above)
    }
  }

  proof no_longer_trip_is_easier(attempt, later, diary, terms, above)
  if attempt.works() { return attempt.booking }
  if attempt.refusal is not none { return none }
  if attempt.booking.extra_nights_besides(later, above) > terms.extra_nights { return none }

  longer = attempt_at(diary, terms, above, attempt.booking.spans + [try later.first()])
  proof too_soon_to_go_home(attempt.booking, later, above, diary.running.value)
  proof joining_needs_every_night(attempt.booking, later[0], longer.booking, diary.running.value)

  staying_on(diary, terms, above, longer, later[1..])
}

fn can_go_home_before(diary: Diary, booking: Booking, next: Span) -> Bool {
  claim if result { is_home_before(booking, next, diary.running.value) }
  claim if not result { is_still_away(booking, next, diary.running.value) }

  trip = shortest_trip(diary.running.value, booking.trip.place, next) else off_the_timetable()
  booking.trip.away().until <= trip.away().from
}

fn attempt_at(diary: Diary, terms: Terms, above: [Booking], spans: [Span]) -> Attempt {
  require spans.size > 0
  proved require are_in_turn(spans)
  claim is_true(result, diary, terms, above) and result.booking.spans == spans

  booking = booking_for(diary, terms, spans)
  attempt_with(booking, refusal_of(diary, booking, terms.may_use_relief), terms, above)
}

fn attempt_with(
  take booking: Booking,
  take refusal: Refusal?,
  terms: Terms,
  above: [Booking],
) -> Attempt {
  is_too_long = booking.extra_nights(above) > terms.extra_nights
  Attempt { booking, is_too_long, refusal }
}

fn booking_for(diary: Diary, terms: Terms, spans: [Span]) -> Booking {
  proved require spans.size > 0 and are_in_turn(spans)
  claim result.is_possible(diary.running.value) and result.is_snug(diary.running.value)
  claim suits(result, terms) and result.spans == spans

  stay = covering(spans)
  trip = shortest_trip(diary.running.value, terms.place, stay) else off_the_timetable()
  Booking { commitment_id: terms.commitment_id, party: terms.party, spans, trip }
}

fn covering(spans: [Span]) -> Span {
  require spans.size > 0
  claim every span in spans { result.from <= span.from and span.until <= result.until }
  claim spans.any(span => span.from == result.from)
    and spans.any(span => span.until == result.until)

  first = spans.min_by(span => span.from) else never
  last = spans.max_by(span => span.until) else never
  Span { from: first.from, until: last.until }
}
