// How the household's commitments would go in one sample month.
import ./answers { Answers }
import ./booking { Booking }
import ./clock { Span }
import ./commitment { Commitment, Terms }
import ./diary { Diary }
import ./household { Household }
import ./planner {
  could_be_added, go_online_or_lose, grows_into, is_for, keep, room_only_shrinks, suits,
}
import ./rota { Shift, Weekend, are_in_order, is_the_rota, rota }
import ./season { Season }
import ./timetable { Timetable }
import ./unkept { Unkept }

part proofs/month

// `order` has the ids of the commitments that were tried.
pub data Month { season: Season, timetable: Frozen<Timetable>, order: List<Int>, diary: Diary }

pub spec fn trips_of(bookings: [Booking], id: Int) -> [Booking] {
  bookings.filter(it => it.commitment_id == id)
}

pub spec fn unkept_of(unkept: [Unkept], id: Int) -> [Unkept] {
  unkept.filter(it => it.date.commitment_id == id)
}

pub spec fn trips_for(bookings: [Booking], commitments: [Commitment]) -> [Booking] {
  bookings.filter(booking => commitments.any(it => it.id == booking.commitment_id))
}

// Whether each date asked for is kept, online or lost exactly once, on the commitment's terms, and
// no trip that could still be added would keep one that isn't kept. If online was agreed, a date is
// only lost if its hours are taken.
pub spec fn settles(diary: Diary, terms: Terms, above: [Booking], asked: [Span]) -> Bool {
  opaque

  trips = trips_of(diary.bookings, terms.commitment_id)
  online = unkept_of(diary.online, terms.commitment_id)
  lost = unkept_of(diary.lost, terms.commitment_id)
  is_permutation(trips.flat_map(it => it.spans) + (online + lost).map(it => it.date.span), asked)
    and every booking in trips {
      suits(booking, terms) and booking.extra_nights(above) <= terms.extra_nights
    }
    and every it in online + lost { is_for(it, terms) }
    and every it in lost { not terms.goes_online() or not diary.is_free_for(it.date) }
    and every rival: Booking {
      if could_be_added(rival, diary, terms, above, asked) {
        every it in online + lost { not rival.spans.has(it.date.span) }
      }
    }
}

pub spec fn settles_all(
  listed: [Commitment],
  diary: Diary,
  household: Household,
  season: Season,
) -> Bool {
  every at, commitment in listed {
    terms = commitment.terms(household, season)
    settles(diary, terms, trips_for(diary.bookings, listed[..at]), terms.schedule.spans())
  }
}

// Whether every date in a diary is for one of these commitments.
pub spec fn are_all_for(listed: [Commitment], diary: Diary) -> Bool {
  every booking in diary.bookings { listed.any(it => it.id == booking.commitment_id) }
    and every online in diary.online { listed.any(it => it.id == online.date.commitment_id) }
    and every lost in diary.lost { listed.any(it => it.id == lost.date.commitment_id) }
}

// Whether each shift of relief is for a trip whose commitment has agreed to relief.
pub spec fn is_relief_agreed(listed: [Commitment], diary: Diary) -> Bool {
  every shift in diary.covered {
    any booking in diary.bookings {
      booking.takes_doctor_from(shift)
        and listed.any(it => it.id == booking.commitment_id and it.bends.has(:relief))
    }
  }
}

// Whether each date that's online is for a commitment that has agreed to that.
pub spec fn is_online_agreed(listed: [Commitment], diary: Diary) -> Bool {
  every online in diary.online {
    listed.any(it => it.id == online.date.commitment_id and it.bends.has(:online))
  }
}

// All that ties a month to the answers that it comes from, and to the weekends swapped.
pub spec fn Month.is_plan_for(self, answers: Answers, season: Season, swapped: [Weekend]) -> Bool {
  listed = answers.current()
  @season == season
    and @timetable.value.is_for(season, answers.weather)
    and @diary.running.value == @timetable.running
    and is_the_rota(@diary.rota.value, swapped)
    and @diary.relief_limit == answers.relief_limit
    and every booking in @diary.bookings { booking.is_snug(@diary.running.value) }
    and every booking in @diary.bookings { booking.needs_every_night(@diary.running.value) }
    and are_all_for(listed, @diary)
    and is_relief_agreed(listed, @diary)
    and is_online_agreed(listed, @diary)
    and if answers.is_numbered() { settles_all(listed, @diary, answers.household, season) }
}

pub fn plan_month(answers: Answers, season: Season) -> Month {
  claim result.is_plan_for(answers, season, answers.swapped())

  plan_with_swaps(answers, season, answers.swapped())
}

// A trial plans only some of the commitments, but on the rota that all of them give.
pub fn plan_with_swaps(answers: Answers, season: Season, swapped: [Weekend]) -> Month {
  // The diary's rules are about this season's services, this rota and this much relief.
  claim result.diary.running.value == Timetable(season, answers.weather).running
  claim result.diary.rota.value == rota(swapped)
  claim result.diary.relief_limit == answers.relief_limit
  claim result.is_plan_for(answers, season, swapped)

  spec listed = answers.current()
  timetable = Timetable(season, answers.weather)
  var diary = Diary(timetable.running, rota(swapped), answers.relief_limit)
  for at, commitment in answers.current() {
    invariant are_all_for(listed[..at], diary)
    invariant if answers.is_numbered() {
      settles_all(listed[..at], diary, answers.household, season)
    }

    invariant is_relief_agreed(listed, diary)
    invariant is_online_agreed(listed, diary)
    invariant every booking in diary.bookings { booking.is_snug(diary.running.value) }
    invariant every booking in diary.bookings { booking.needs_every_night(diary.running.value) }

    terms = commitment.terms(answers.household, season)
    asked = terms.schedule.spans()
    spec before = diary
    unkept = keep(edit diary, terms, asked)
    spec travelled = diary
    go_online_or_lose(edit diary, terms, unkept)
    proof room_only_shrinks(travelled, diary, terms, before.bookings, asked)
    prove is_turn_of(commitment.id, before, diary)
    prove if answers.is_numbered() { settles(diary, terms, before.bookings, asked) } by {
      adds_only_its_own(commitment.id, before, diary, commitment.id)
      prove every earlier in listed[..at] { earlier.id != commitment.id }
      prove trips_of(before.bookings, commitment.id).size == 0
      prove unkept_of(before.online + before.lost, commitment.id).size == 0
      prove terms.party.has(:doctor) or terms.party.has(:partner) or terms.party.has(:teenager)
      prove terms.party.size > 0
    }

    prove if answers.is_numbered() {
      trips_for(diary.bookings, listed[..at]) == before.bookings
    } by {
      prove every earlier in listed[..at] { earlier.id != commitment.id }
      are_those_above(listed[..at], commitment.id, before, diary)
    }

    proof if answers.is_numbered() {
      all_stay_settled(listed[..at], commitment.id, before, diary, answers.household, season)
    }

    proof if answers.is_numbered() {
      one_more_is_settled(listed, at, diary, answers.household, season)
    }
  }

  order = answers.current().map(commitment => commitment.id)
  Month { season, timetable: Frozen.of(timetable), order, diary }
}

pub fn Month.bookings_for(self, id: Int) -> List<Booking> {
  @diary.bookings.filter(booking => booking.commitment_id == id)
}

// A commitment's dates that are online, and then those that are lost.
pub fn Month.unkept_for(self, id: Int) -> List<Unkept> {
  @diary.online.filter(it => it.date.commitment_id == id)
    + @diary.lost.filter(it => it.date.commitment_id == id)
}

// The shifts that need a relief doctor, in order.
pub fn Month.relief(self) -> List<Shift> {
  claim every shift: Shift { result.has(shift) == @diary.covered.has(shift) }
  claim if are_in_order(@diary.rota.value) { result.size == @diary.covered.size }

  relief = @diary.rota.value.filter(shift => @diary.covered.has(shift))
  proof if are_in_order(@diary.rota.value) {
    pigeonhole(relief, shift => shift, @diary.covered.keys())
    pigeonhole(@diary.covered.keys(), shift => shift, relief)
  }

  relief
}

// The bookings of the commitments above this one.
pub fn Month.above(self, id: Int) -> List<Booking> {
  ahead = @order[..(@order.find(id) else @order.size)]
  @diary.bookings.filter(booking => ahead.has(booking.commitment_id))
}

// The nights that a commitment's travellers spend away, unless they'd all be away anyway.
pub fn Month.nights_for(self, id: Int) -> Int {
  above = @above(id)
  @bookings_for(id).sum(booking => booking.own_nights(above).size)
}

pub fn Month.relief_for(self, id: Int) -> Int {
  bookings = @bookings_for(id)
  @relief().count(shift => bookings.any(booking => booking.takes_doctor_from(shift)))
}
