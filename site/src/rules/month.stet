// How the household's commitments would go in one sample month.
import ./answers { Answers }
import ./booking { Booking }
import ./clock { Span }
import ./commitment { Commitment, Terms }
import ./diary { Diary }
import ./household { Household }
import ./planner { room_only_shrinks, settle }
import ./rota { Shift, Weekend, are_in_order, is_the_rota, rota }
import ./season { Season }
import ./settling { is_first_turn, is_turn_of, settles, trips_of, unkept_of }
import ./timetable { Timetable }
import ./unkept { Unkept }

part proofs/month

// `order` has the ids of the commitments that were tried.
pub data Month { season: Season, timetable: Frozen<Timetable>, order: List<Int>, diary: Diary }

pub fn plan_month(answers: Answers, season: Season) -> Month {
  claim result.is_plan_for(answers, season, answers.swapped())

  plan_with_swaps(answers, season, answers.swapped())
}

// Tries the commitments in the applicant's order, each against the diary that those above have
// left. A trial plans only some of the commitments, but on the rota that all of them give.
pub fn plan_with_swaps(answers: Answers, season: Season, swapped: [Weekend]) -> Month {
  // The diary's rules are about this season's services, this rota and this much relief.
  claim result.diary.running.value == Timetable(season, answers.weather).running
  claim result.diary.rota.value == rota(swapped)
  claim result.diary.relief_limit == answers.relief_limit
  claim result.is_plan_for(answers, season, swapped)

  (listed, household) = (answers.current(), answers.household)
  timetable = Timetable(season, answers.weather)
  var diary = Diary(timetable.running, rota(swapped), answers.relief_limit)
  for at, commitment in listed {
    // The diary is already a whole plan for the commitments above this one.
    invariant has_tried(diary, listed[..at], household, season)

    spec before = diary
    settle(edit diary, commitment.terms(household, season))
    proof one_more_is_tried(listed, at, before, diary, household, season)
  }

  Month { season, timetable: Frozen.of(timetable), order: listed.map(it => it.id), diary }
}

pub fn Month.bookings_for(self, id: Int) -> List<Booking> {
  @diary.bookings.filter(booking => booking.commitment_id == id)
}

// A commitment's dates that are online, and then those that are lost.
pub fn Month.unkept_for(self, id: Int) -> List<Unkept> {
  @diary.online.filter(it => it.date.commitment_id == id)
    + @diary.lost.filter(it => it.date.commitment_id == id)
}

// The shifts that need a relief doctor, in order.
pub fn Month.relief(self) -> List<Shift> {
  claim every shift: Shift { result.has(shift) == @diary.covered.has(shift) }
  claim if are_in_order(@diary.rota.value) { result.size == @diary.covered.size }

  relief = @diary.rota.value.filter(shift => @diary.covered.has(shift))
  proof if are_in_order(@diary.rota.value) {
    pigeonhole(relief, shift => shift, @diary.covered.keys())
    pigeonhole(@diary.covered.keys(), shift => shift, relief)
  }

  relief
}

// The bookings of the commitments above this one.
pub fn Month.above(self, id: Int) -> List<Booking> {
  ahead = @order[..(@order.find(id) else @order.size)]
  @diary.bookings.filter(booking => ahead.has(booking.commitment_id))
}

// The nights that a commitment's travellers spend away, unless they'd all be away anyway.
pub fn Month.nights_for(self, id: Int) -> Int {
  above = @above(id)
  @bookings_for(id).sum(booking => booking.own_nights(above).size)
}

pub fn Month.relief_for(self, id: Int) -> Int {
  bookings = @bookings_for(id)
  @relief().count(shift => bookings.any(booking => booking.takes_doctor_from(shift)))
}

// All that ties a month to the answers that it comes from, and to the weekends swapped.
pub spec fn Month.is_plan_for(self, answers: Answers, season: Season, swapped: [Weekend]) -> Bool {
  @season == season
    and @timetable.value.is_for(season, answers.weather)
    and @diary.running.value == @timetable.running
    and is_the_rota(@diary.rota.value, swapped)
    and @diary.relief_limit == answers.relief_limit
    and has_tried(@diary, answers.current(), answers.household, season)
}

// Whether a diary is what comes of trying these commitments, in this order. Dates are told apart by
// their commitment's id, so each is only known to be settled if no two have the same one.
pub spec fn has_tried(
  diary: Diary,
  listed: [Commitment],
  household: Household,
  season: Season,
) -> Bool {
  every booking in diary.bookings { booking.is_snug(diary.running.value) }
    and every booking in diary.bookings { booking.needs_every_night(diary.running.value) }
    and are_all_for(listed, diary)
    and is_relief_agreed(listed, diary)
    and is_online_agreed(listed, diary)
    and if listed.all_distinct(it => it.id) { settles_all(listed, diary, household, season) }
}

// Whether every date in a diary is for one of these commitments.
pub spec fn are_all_for(listed: [Commitment], diary: Diary) -> Bool {
  every booking in diary.bookings { listed.any(it => it.id == booking.commitment_id) }
    and every online in diary.online { listed.any(it => it.id == online.date.commitment_id) }
    and every lost in diary.lost { listed.any(it => it.id == lost.date.commitment_id) }
}

// Whether each shift of relief is for a trip whose commitment has agreed to relief.
pub spec fn is_relief_agreed(listed: [Commitment], diary: Diary) -> Bool {
  every shift in diary.covered {
    any booking in diary.bookings {
      booking.takes_doctor_from(shift)
        and listed.any(it => it.id == booking.commitment_id and it.bends.has(:relief))
    }
  }
}

// Whether each date that's online is for a commitment that has agreed to that.
pub spec fn is_online_agreed(listed: [Commitment], diary: Diary) -> Bool {
  every online in diary.online {
    listed.any(it => it.id == online.date.commitment_id and it.bends.has(:online))
  }
}

pub spec fn settles_all(
  listed: [Commitment],
  diary: Diary,
  household: Household,
  season: Season,
) -> Bool {
  every at, commitment in listed {
    terms = commitment.terms(household, season)
    settles(diary, terms, trips_for(diary.bookings, listed[..at]), terms.schedule.spans())
  }
}

pub spec fn trips_for(bookings: [Booking], commitments: [Commitment]) -> [Booking] {
  bookings.filter(booking => commitments.any(it => it.id == booking.commitment_id))
}
