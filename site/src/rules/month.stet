// How the household's commitments would go in one sample month.
import ./answers { Answers }
import ./booking { Booking }
import ./clock { Span }
import ./commitment { Commitment, Terms }
import ./diary { Diary }
import ./household { Household }
import ./planner {
  Miss, could_be_added, go_online, grows_into, is_online_if_free, keep, room_only_shrinks, suits,
}
import ./rota { Shift, Weekend, are_in_order, is_the_rota, rota }
import ./season { Season }
import ./timetable { Timetable }

part proofs/month

// `order` has the ids of the commitments that were tried.
pub data Month {
  season: Season,
  timetable: Frozen<Timetable>,
  order: List<Int>,
  diary: Diary,
  misses: List<Miss>,
}

pub spec fn trips_of(bookings: [Booking], id: Int) -> [Booking] {
  bookings.filter(it => it.commitment_id == id)
}

pub spec fn misses_of(misses: [Miss], id: Int) -> [Miss] {
  misses.filter(it => it.attempt.booking.commitment_id == id)
}

pub spec fn trips_for(bookings: [Booking], commitments: [Commitment]) -> [Booking] {
  bookings.filter(booking => commitments.any(it => it.id == booking.commitment_id))
}

// Whether each date asked for is kept or missed exactly once, by trips on the commitment's terms,
// and no trip that could still be added would keep one that's missed. If online was agreed, a miss
// is done online unless its hours are taken.
pub spec fn settles(
  diary: Diary,
  misses: [Miss],
  terms: Terms,
  above: [Booking],
  asked: [Span],
) -> Bool {
  opaque

  own_trips = trips_of(diary.bookings, terms.commitment_id)
  own_misses = misses_of(misses, terms.commitment_id)
  is_permutation(own_trips.flat_map(it => it.spans) + own_misses.map(it => it.span), asked)
    and every booking in own_trips {
      suits(booking, terms) and booking.extra_nights(above) <= terms.extra_nights
    }
    and every miss in own_misses { suits(miss.attempt.booking, terms) }
    and every miss in own_misses { not terms.goes_online() or is_online_if_free(miss, diary) }
    and every rival: Booking {
      if could_be_added(rival, diary, terms, above, asked) {
        every miss in own_misses { not rival.spans.has(miss.span) }
      }
    }
}

pub spec fn settles_all(
  listed: [Commitment],
  diary: Diary,
  misses: [Miss],
  household: Household,
  season: Season,
) -> Bool {
  every at, commitment in listed {
    terms = commitment.terms(household, season)
    settles(diary, misses, terms, trips_for(diary.bookings, listed[..at]), terms.schedule.spans())
  }
}

// Whether every trip and every miss is for one of these commitments.
pub spec fn are_all_for(listed: [Commitment], diary: Diary, misses: [Miss]) -> Bool {
  every booking in diary.bookings { listed.any(it => it.id == booking.commitment_id) }
    and every miss in misses {
      listed.any(it => it.id == miss.attempt.booking.commitment_id)
    }
}

// Whether each shift of relief is for a trip whose commitment has agreed to relief.
pub spec fn is_relief_agreed(listed: [Commitment], diary: Diary) -> Bool {
  every shift in diary.covered {
    any booking in diary.bookings {
      booking.takes_doctor_from(shift)
        and listed.any(it => it.id == booking.commitment_id and it.bends.has(:relief))
    }
  }
}

// Whether each date that's online is a miss of a commitment that has agreed to that.
pub spec fn is_online_agreed(listed: [Commitment], diary: Diary, misses: [Miss]) -> Bool {
  every date in diary.online {
    misses.any(miss => miss.online() == date)
      and listed.any(it => it.id == date.commitment_id and it.bends.has(:online))
  }
}

// All that ties a month to the answers that it comes from, and to the weekends swapped.
pub spec fn Month.is_plan_for(self, answers: Answers, season: Season, swapped: [Weekend]) -> Bool {
  listed = answers.current()
  @season == season
    and @timetable.value.is_for(season, answers.weather)
    and @diary.running.value == @timetable.running
    and is_the_rota(@diary.rota.value, swapped)
    and @diary.relief_limit == answers.relief_limit
    and every booking in @diary.bookings { booking.is_snug(@diary.running.value) }
    and every booking in @diary.bookings { booking.needs_every_night(@diary.running.value) }
    and are_all_for(listed, @diary, @misses)
    and is_relief_agreed(listed, @diary)
    and is_online_agreed(listed, @diary, @misses)
    and if answers.is_numbered() {
      settles_all(listed, @diary, @misses, answers.household, season)
    }
}

pub fn plan_month(answers: Answers, season: Season) -> Month {
  claim result.is_plan_for(answers, season, answers.swapped())

  plan_with_swaps(answers, season, answers.swapped())
}

// A trial plans only some of the commitments, but on the rota that all of them give.
pub fn plan_with_swaps(answers: Answers, season: Season, swapped: [Weekend]) -> Month {
  // The diary's rules are about this season's services, this rota and this much relief.
  claim result.diary.running.value == Timetable(season, answers.weather).running
  claim result.diary.rota.value == rota(swapped)
  claim result.diary.relief_limit == answers.relief_limit
  claim result.is_plan_for(answers, season, swapped)

  spec listed = answers.current()
  timetable = Timetable(season, answers.weather)
  var diary = Diary(timetable.running, rota(swapped), answers.relief_limit), misses = List<Miss>()
  for at, commitment in answers.current() {
    invariant are_all_for(listed[..at], diary, misses)
    invariant if answers.is_numbered() {
      settles_all(listed[..at], diary, misses, answers.household, season)
    }

    invariant is_relief_agreed(listed, diary)
    invariant is_online_agreed(listed, diary, misses)
    invariant every booking in diary.bookings { booking.is_snug(diary.running.value) }
    invariant every booking in diary.bookings { booking.needs_every_night(diary.running.value) }

    terms = commitment.terms(answers.household, season)
    asked = terms.schedule.spans()
    spec before = diary
    missed = keep(edit diary, terms, asked)
    spec travelled = diary
    go_online(edit diary, terms, missed)
    proof room_only_shrinks(travelled, diary, terms, before.bookings, asked)
    prove is_turn_of(commitment.id, before, diary, missed)
    prove if answers.is_numbered() {
      settles(diary, misses + missed, terms, before.bookings, asked)
    } by {
      adds_only_its_own(commitment.id, before, diary, misses, missed, commitment.id)
      prove every earlier in listed[..at] { earlier.id != commitment.id }
      prove trips_of(before.bookings, commitment.id).size == 0
      prove misses_of(misses, commitment.id).size == 0
      prove terms.party.has(:doctor) or terms.party.has(:partner) or terms.party.has(:teenager)
      prove terms.party.size > 0
    }

    prove if answers.is_numbered() {
      trips_for(diary.bookings, listed[..at]) == before.bookings
    } by {
      prove every earlier in listed[..at] { earlier.id != commitment.id }
      are_those_above(listed[..at], commitment.id, before, diary, misses, missed)
    }

    proof if answers.is_numbered() {
      all_stay_settled(
        listed[..at],
        commitment.id,
        before,
        diary,
        misses,
        missed,
        answers.household,
        season,
      )
    }

    proof if answers.is_numbered() {
      one_more_is_settled(listed, at, diary, misses + missed, answers.household, season)
    }

    misses.append(missed)
  }

  order = answers.current().map(commitment => commitment.id)
  Month { season, timetable: Frozen.of(timetable), order, diary, misses }
}

pub fn Month.bookings_for(self, id: Int) -> List<Booking> {
  @diary.bookings.filter(booking => booking.commitment_id == id)
}

pub fn Month.misses_for(self, id: Int) -> List<Miss> {
  @misses.filter(miss => miss.attempt.booking.commitment_id == id)
}

pub fn Month.kept(self, id: Int) -> Int { @bookings_for(id).sum(booking => booking.spans.size) }

// The shifts that need a relief doctor, in order.
pub fn Month.relief(self) -> List<Shift> {
  claim every shift: Shift { result.has(shift) == @diary.covered.has(shift) }
  claim if are_in_order(@diary.rota.value) { result.size == @diary.covered.size }

  relief = @diary.rota.value.filter(shift => @diary.covered.has(shift))
  proof if are_in_order(@diary.rota.value) {
    pigeonhole(relief, shift => shift, @diary.covered.keys())
    pigeonhole(@diary.covered.keys(), shift => shift, relief)
  }

  relief
}

// The bookings of the commitments above this one.
pub fn Month.above(self, id: Int) -> List<Booking> {
  ahead = @order[..(@order.find(id) else @order.size)]
  @diary.bookings.filter(booking => ahead.has(booking.commitment_id))
}

// The nights that a commitment's travellers spend away, unless they'd all be away anyway.
pub fn Month.nights_for(self, id: Int) -> Int {
  above = @above(id)
  @bookings_for(id).sum(booking => booking.own_nights(above).size)
}

pub fn Month.relief_for(self, id: Int) -> Int {
  bookings = @bookings_for(id)
  @relief().count(shift => bookings.any(booking => booking.takes_doctor_from(shift)))
}
