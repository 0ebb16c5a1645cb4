// What the page promises an applicant. The first promises are about any diary, and the rest lead
// from the answers to what the verdict shows. Nothing here runs. README.md has each promise in
// plain words, and says where its proof stops.
import ./booking { Booking, can_keep_both, carries_out }
import ./commitment { Commitment, nights_agreed }
import ./date { Date }
import ./diary { Diary, is_away_for_a_booking }
import ./household { Person }
import ./month { trips_for }
import ./nights { cause_of, nights_away, sitter_nights }
import ./outlook { Outcome, Outlook, outcomes, tally }
import ./rota { Shift, duty_due, is_in_weekend, is_on_duty, is_on_duty_when_due, is_the_rota }
import ./route { Hop, Leg, Mode }
import ./season { Season }
import ./settling { could_be_added, settles, unkept_of }
import ./timetable { is_printed, meets_a_gale }
import ./tour { dates_are_in_order, leads_on }
import ./trip { Trip, forces_night }
import ./unkept { Unkept }
import ./verdict { verdict }

// The harm that the rules are there to prevent, minute by minute: an island with no doctor.
pub proof fn the_island_always_has_a_doctor(diary: Diary, minute: Int) {
  spec is_away = any tour in diary.tours {
    tour.person == :doctor and tour.away().from <= minute < tour.away().until
  }

  claim every shift in diary.rota.value {
    if is_away and shift.span.from <= minute < shift.span.until { diary.covered.has(shift) }
  }

  prove if is_away {
    diary.bookings.any(it => it.party.has(:doctor) and it.trip.away().includes(minute))
  }
}

// Another harm: being told that you can get home, and missing the boat. The minutes are those that
// the timetables screen promises, written out so that a slip in the rules can't change them too.
pub proof fn nobody_misses_the_way_home(diary: Diary) {
  claim every tour in diary.tours {
    every date in tour.dates {
      at_the_stop = date.span.until + 10
      notice = if tour.last().place == :port { 20 } else { 10 }
      at_the_stop + notice <= tour.homeward[0].departs
    }
  } by {
    dates_are_in_order(tour, diary.running.value)
  }
}

// The timetables screen's own minutes, for the harms below.
table minutes_on_board(mode: Mode) -> Int {
  :ferry => 65
  :bus   => 35
  :coach => 150
}

// Being late, or finding that the journey leads somewhere else.
pub proof fn nobody_is_late(diary: Diary) {
  claim every tour in diary.tours {
    (first, last) = (tour.outward[0], tour.outward[tour.outward.size - 1])
    at_the_door = last.departs + minutes_on_board(last.hop.mode) + 10
    first.hop.from() == :island
      and last.hop.to() == tour.first().place
      and every date in tour.dates { at_the_door <= date.span.from }
  } by {
    dates_are_in_order(tour, diary.running.value)
  }
}

spec fn makes_every_change(legs: [Leg]) -> Bool {
  every i in 1..legs.size {
    at_the_stop = legs[i - 1].departs + minutes_on_board(legs[i - 1].hop.mode)
    notice = if legs[i].hop.mode == :ferry { 20 } else { 10 }
    legs[i - 1].hop.to() == legs[i].hop.from() and at_the_stop + notice <= legs[i].departs
  }
}

// Being stranded halfway, on the way out, on or home.
pub proof fn nobody_misses_a_change(diary: Diary) {
  claim every tour in diary.tours {
    makes_every_change(tour.outward)
      and makes_every_change(tour.homeward)
      and every legs in tour.between { makes_every_change(legs) }
  }
}

// Being expected at the next date with no way to get there, or at two at once.
pub proof fn nobody_is_in_two_places(diary: Diary) {
  claim every tour in diary.tours {
    every i, legs in tour.between { is_in_time(tour.dates[i], legs, tour.dates[i + 1]) }
  } by {
    prove leads_on(tour.dates[i], legs, tour.dates[i + 1], diary.running.value)
  }

  claim every one in diary.bookings {
    every other in diary.bookings {
      if one.commitment_id != other.commitment_id and one.party.any(it => other.party.has(it)) {
        every first in one.spans {
          every next in other.spans { next.from < first.from or first.until + 10 <= next.from }
        }
      }
    }
  } by {
    prove can_keep_both(one, other, diary.running.value)
    prove one.leaves_time_for(other, diary.running.value)
  }
}

spec fn is_in_time(first: Date, legs: [Leg], next: Date) -> Bool {
  if legs.size == 0 {
    return first.place == next.place
      and (first.commitment_id == next.commitment_id or first.span.until + 10 <= next.span.from)
  }

  last = legs[legs.size - 1]
  legs[0].hop.from() == first.place
    and first.span.until + 10 + 10 <= legs[0].departs
    and last.hop.to() == next.place
    and last.departs + minutes_on_board(last.hop.mode) + 10 <= next.span.from
}

// The younger children being off the island, for any minute at all, with no adult in the same
// place.
pub proof fn the_children_never_travel_alone(diary: Diary, minute: Int) {
  claim every theirs in diary.tours {
    if theirs.person == :children and theirs.away().includes(minute) {
      any adults in diary.tours {
        (adults.person == :doctor or adults.person == :partner)
          and adults.away().includes(minute)
          and adults.services() == theirs.services()
      }
    }
  }
}

// The time away is what the nights and the cover go by, so it has to be the real one: from the
// ferry's leaving the island until the one home has crossed.
pub proof fn time_away_runs_from_ferry_to_ferry(diary: Diary) {
  claim every tour in diary.tours {
    (out, home) = (tour.outward[0], tour.homeward[tour.homeward.size - 1])
    out.hop == Hop { mode: :ferry, direction: :outward }
      and home.hop == Hop { mode: :ferry, direction: :homeward }
      and tour.away().from == out.departs
      and tour.away().until == home.departs + 65
  }
}

// A month's trips for the commitments that the applicant has put above this one.
pub spec fn trips_above(outlook: Outlook, season: Season, commitment: Commitment) -> [Booking] {
  listed = outlook.answers.current()
  trips_for(outlook.month(season).diary.bookings, listed[..(listed.find(commitment) else 0)])
}

// `Commitment.terms` and `Schedule.spans` have claims that say which dates are asked for.
pub proof fn every_date_is_answered_once(outlook: Outlook, season: Season, commitment: Commitment) {
  require outlook.answers.is_numbered() and outlook.answers.current().has(commitment)

  spec asked = commitment.terms(outlook.answers.household, season).schedule.spans()
  claim outcomes(outlook.month(season), commitment).map(it => it.date.span) == asked

  month = outlook.month(season)
  prove settles(
    month.diary,
    commitment.terms(outlook.answers.household, season),
    trips_above(outlook, season, commitment),
    asked,
  )
  answered = outcomes(month, commitment).map(it => it.date.span)
  prove is_permutation(answered, asked)
  prove answered.sorted((a, b) => a.from < b.from)
}

pub proof fn the_right_people_go_to_the_right_place(
  outlook: Outlook,
  season: Season,
  commitment: Commitment,
) {
  require outlook.answers.is_numbered() and outlook.answers.current().has(commitment)

  spec month = outlook.month(season)
  spec above = trips_above(outlook, season, commitment)
  claim every outcome in outcomes(month, commitment) {
    outcome.date.place == commitment.place and every person: Person {
      outcome.date.party.has(person) == commitment.sends(person, outlook.answers.household)
    }
  }

  // So does the trip that's shown for a date that isn't kept.
  claim every outcome in outcomes(month, commitment) {
    if outcome.attempt is some(attempt) { attempt.booking.date(outcome.date.span) == outcome.date }
  }

  // No trip that keeps one of its dates takes more extra nights than were agreed.
  claim every booking in month.diary.bookings {
    booking.commitment_id != commitment.id
      or booking.extra_nights(above) <= nights_agreed(commitment.bends)
  }

  terms = commitment.terms(outlook.answers.household, season)
  prove settles(month.diary, terms, above, terms.schedule.spans())
  prove every outcome in outcomes(month, commitment) {
    outcome.date == terms.date(outcome.date.span)
  }
}

// Everyone who goes to a kept date has a whole trip to be shown for it, and can make that trip.
pub proof fn every_traveller_has_a_tour(outlook: Outlook, season: Season, commitment: Commitment) {
  spec month = outlook.month(season)
  claim every outcome in outcomes(month, commitment) {
    every person in outcome.date.party {
      outcome.fate != :kept
        or (month.diary.tour_for(person, outcome.date) is some(tour)
          and tour.is_possible(month.diary.running.value))
    }
  }

  // This step keeps the search short.
  prove every booking in month.diary.bookings {
    every person in booking.party {
      every span in booking.spans { month.diary.tour_for(person, booking.date(span)) is not none }
    }
  }
}

// The harm of being expected at two things at once, whether in person or online.
pub proof fn nobody_has_two_dates_at_once(
  outlook: Outlook,
  season: Season,
  one: Commitment,
  other: Commitment,
  person: Person,
) {
  require one.id != other.id

  spec month = outlook.month(season)
  claim every first in outcomes(month, one) {
    every second in outcomes(month, other) {
      if takes_up(first, person) and takes_up(second, person) {
        first.date.span.until <= second.date.span.from
          or second.date.span.until <= first.date.span.from
      }
    }
  } by {
    if takes_up(first, person) and takes_up(second, person) {
      diary_has_no_overlap(month.diary, first, second, person)
    }
  }
}

spec fn takes_up(outcome: Outcome, person: Person) -> Bool {
  outcome.fate != :lost and outcome.date.party.has(person)
}

proof fn diary_has_no_overlap(diary: Diary, first: Outcome, second: Outcome, person: Person) {
  require first.is_in(diary) and second.is_in(diary)
  require takes_up(first, person) and takes_up(second, person)
  require first.date.commitment_id != second.date.commitment_id
  claim not first.date.span.overlaps(second.date.span)

  nobody_is_in_two_places(diary)
}

// A planner that refused everything would keep the other promises, but not this one.
pub proof fn no_date_is_given_up_needlessly(
  outlook: Outlook,
  season: Season,
  commitment: Commitment,
  rival: Booking,
) {
  require outlook.answers.is_numbered() and outlook.answers.current().has(commitment)

  spec month = outlook.month(season)
  spec terms = commitment.terms(outlook.answers.household, season)
  spec above = trips_above(outlook, season, commitment)
  claim if could_be_added(rival, month.diary, terms, above, terms.schedule.spans()) {
    every outcome in outcomes(month, commitment) {
      outcome.fate == :kept or not rival.spans.has(outcome.date.span)
    }
  }
}

// Once online is agreed, a date is only lost if someone has another commitment in its hours.
pub proof fn only_a_clash_stops_a_date_going_online(
  outlook: Outlook,
  season: Season,
  commitment: Commitment,
) {
  require outlook.answers.is_numbered() and outlook.answers.current().has(commitment)
  require commitment.bends.has(:online)

  spec month = outlook.month(season)
  claim every outcome in outcomes(month, commitment) {
    party = outcome.date.party
    if outcome.fate == :lost {
      party.has(:doctor) or party.has(:children) or not month.diary.is_free_for(outcome.date)
    }
  }

  terms = commitment.terms(outlook.answers.household, season)
  above = trips_above(outlook, season, commitment)
  prove settles(month.diary, terms, above, terms.schedule.spans())
}

// A date is only called online if that was agreed, and never for the doctor or the younger
// children.
pub proof fn a_date_is_only_online_if_agreed(
  outlook: Outlook,
  season: Season,
  commitment: Commitment,
) {
  spec listed = outlook.answers.current()
  claim every outcome in outcomes(outlook.month(season), commitment) {
    if outcome.fate == :online {
      not outcome.date.party.has(:doctor)
        and not outcome.date.party.has(:children)
        and listed.any(it => it.id == commitment.id and it.bends.has(:online))
        and if outlook.answers.is_numbered() and listed.has(commitment) {
          commitment.bends.has(:online)
        }
    }
  }
}

// The promises above go by the diary, which sets no hours aside that the verdict doesn't show.
pub proof fn every_online_date_is_shown(outlook: Outlook, season: Season, online: Unkept) {
  spec month = outlook.month(season)
  spec owner = outlook.answers.current()
    .first_where(it => it.id == online.date.commitment_id and it.bends.has(:online))

  require month.diary.online.has(online)

  claim owner is not none
  claim if owner is some(commitment) {
    outcomes(month, commitment).any(it => it.fate == :online and it.date == online.date)
  }

  commitment = owner else never
  prove unkept_of(month.diary.online, commitment.id).has(online)
}

// The trips above, and their rivals, go by just the services that the timetables screen shows.
pub proof fn the_boats_are_those_that_sail(outlook: Outlook, season: Season, leg: Leg) {
  claim outlook.month(season).diary.running.value.has(leg)
    == (is_printed(leg, season) and not meets_a_gale(leg, season, outlook.answers.weather))
}

pub proof fn no_ferry_is_taken_in_a_gale(outlook: Outlook, season: Season) {
  claim every tour in outlook.month(season).diary.tours {
    every leg in tour.services() {
      is_printed(leg, season) and not meets_a_gale(leg, season, outlook.answers.weather)
    }
  }

  diary = outlook.month(season).diary
  prove every leg in diary.running.value {
    is_printed(leg, season) and not meets_a_gale(leg, season, outlook.answers.weather)
  }

  prove every tour in diary.tours {
    every leg in tour.services() { diary.running.value.has(leg) }
  }
}

// This goes by the first screen's rota with the swaps agreed, for any minute at all, and by the
// verdict's list of relief.
pub proof fn no_duty_goes_uncovered(outlook: Outlook, season: Season, minute: Int) {
  spec month = outlook.month(season)
  spec is_away = month.diary.tours.any(it => it.person == :doctor and it.away().includes(minute))
  claim if is_away and duty_due(minute, outlook.answers.swapped()) is not none {
    month.relief().any(shift => shift.span.includes(minute))
  }

  if month.diary.tours.first_where(it => it.person == :doctor and it.away().includes(minute))
      is some(tour) {
    (out, home) = (tour.outward[0], tour.homeward[tour.homeward.size - 1])
    prove month.diary.running.value.has(out) and month.diary.running.value.has(home)
    prove home.hop.mode == :ferry
    prove -7 * 1440 <= minute < 35 * 1440 + 65
    prove is_the_rota(month.diary.rota.value, outlook.answers.swapped())
    prove duty_due(minute, outlook.answers.swapped()) is none
      or any shift in month.diary.rota.value { shift.span.includes(minute) }
    the_island_always_has_a_doctor(month.diary, minute)
    prove every shift in month.diary.rota.value {
      if shift.span.includes(minute) {
        month.diary.covered.has(shift) and month.relief().has(shift)
      }
    }
  }
}

// Each of the month's weekends is worked whole or not at all, and as the applicant has agreed.
pub proof fn weekends_are_swapped_just_as_agreed(outlook: Outlook, season: Season, minute: Int) {
  spec is_working = is_on_duty(outlook.month(season).diary.rota.value, minute)
  spec first = outlook.answers.has_agreed_to_swap(:first)
  spec third = outlook.answers.has_agreed_to_swap(:third)
  claim if is_in_weekend(minute, 0) { is_working == not first }
  claim if is_in_weekend(minute, 1) { is_working == first }
  claim if is_in_weekend(minute, 2) { is_working == not third }
  claim if is_in_weekend(minute, 3) { is_working == third }

  if 0 <= minute < 29 * 1440 {
    is_on_duty_when_due(outlook.month(season).diary.rota.value, outlook.answers.swapped(), minute)
  }
}

// In how many weeks, starting with this minute's, there's a duty at the same time of the week.
pub spec fn weeks_on_duty(shifts: [Shift], minute: Int, weeks: Int) -> Int {
  range_list(0, weeks).count(week => is_on_duty(shifts, minute + week * 7 * 1440))
}

// The harm of a swap: one doctor ending up with more weekends than the other.
pub proof fn every_month_has_two_weekends_on_call(outlook: Outlook, season: Season, minute: Int) {
  require is_in_weekend(minute, 0)

  spec shifts = outlook.month(season).diary.rota.value
  claim weeks_on_duty(shifts, minute, 4) == 2

  weekends_are_swapped_just_as_agreed(outlook, season, minute)
  weekends_are_swapped_just_as_agreed(outlook, season, minute + 7 * 1440)
  weekends_are_swapped_just_as_agreed(outlook, season, minute + 14 * 1440)
  weekends_are_swapped_just_as_agreed(outlook, season, minute + 21 * 1440)
  prove range_list(0, 4) == [0, 1, 2, 3]
}

// Surgeries, weeknights and the weekends beside the month are those of the post's own rota.
pub proof fn nothing_else_is_swapped(outlook: Outlook, season: Season, minute: Int) {
  require -7 * 1440 <= minute < 35 * 1440
  require every week in 0..4 { not is_in_weekend(minute, week) }

  spec shifts = outlook.month(season).diary.rota.value
  claim is_on_duty(shifts, minute) == (duty_due(minute, []) is not none)
}

pub proof fn relief_is_within_what_was_agreed(outlook: Outlook, season: Season) {
  spec relief = outlook.month(season).relief()
  claim relief.size <= outlook.answers.relief_limit
  claim every shift in relief {
    any booking in outlook.month(season).diary.bookings {
      booking.party.has(:doctor)
        and booking.trip.away().from < shift.span.until
        and shift.span.from < booking.trip.away().until
        and any commitment in outlook.answers.current() {
          commitment.id == booking.commitment_id and commitment.bends.has(:relief)
        }
    }
  }
}

// Each night in the verdict has its true cause, and couldn't have been spent at home.
pub proof fn every_night_away_is_explained(outlook: Outlook, season: Season, person: Person) {
  spec month = outlook.month(season)
  claim every night in nights_away(month, person) {
    month.diary.tour_on(person, night.day) is some(tour)
      and night.cause == cause_of(tour, month.timetable.printed, night.day)
      and any it in tour.dates {
        forces_night(month.diary.running.value, it.place, it.span, night.day)
      }
  }

  prove every tour in month.diary.tours {
    every night in tour.away().from.floor_div(1440)..tour.away().until.floor_div(1440) {
      any it in tour.dates {
        forces_night(month.diary.running.value, it.place, it.span, night)
      }
    }
  } by {
    is_away_for_a_booking(month.diary, tour, night * 1440 + 1439)
    prove any booking in month.diary.bookings {
      booking.trip.away().reaches_midnight(night)
        and carries_out(tour, booking)
        and booking.needs_every_night(month.diary.running.value)
    }
  }
}

pub proof fn no_gale_is_blamed_in_june(outlook: Outlook, person: Person) {
  claim every night in nights_away(outlook.month(:summer), person) { night.cause != :gale }

  month = outlook.month(:summer)
  every_night_away_is_explained(outlook, :summer, person)
  prove every leg in month.timetable.printed { month.diary.running.value.has(leg) }
  prove every trip: Trip {
    if trip.is_possible(month.timetable.printed) { trip.is_possible(month.diary.running.value) }
  }
}

// The harm that a sitter prevents, for any midnight at all.
pub proof fn the_children_are_never_left_alone(outlook: Outlook, season: Season, night: Int) {
  spec month = outlook.month(season)
  spec household = outlook.answers.household
  spec is_partner_home = household.has_partner and not month.diary.is_away(:partner, night)
  claim if household.has_children and month.diary.is_away(:doctor, night) and not is_partner_home {
    month.diary.is_away(:children, night) or sitter_nights(month, household).has(night)
  }
}

// The harm of a wrong yes, date by date, and without going by the totals.
pub proof fn a_yes_loses_no_date(outlook: Outlook, season: Season, commitment: Commitment) {
  require outlook.answers.current().has(commitment)

  spec headline = verdict(outlook)
  claim if headline is :yes | :yes_with_bends
      or (headline == :only_in_summer and season == :summer) {
    every outcome in outcomes(outlook.month(season), commitment) { outcome.fate != :lost }
  }

  month = outlook.month(season)
  listed = outlook.answers.current()

  prove outcomes(month, commitment).count(it => it.fate == :lost) <= tally(month, listed, :lost)
}

// The promises above go by `Answers.current`. A yes would mean little if that left something out.
pub proof fn a_yes_forgets_nobody(outlook: Outlook, commitment: Commitment, person: Person) {
  require outlook.answers.commitments.has(commitment)
  require commitment.party.has(person) and outlook.answers.household.includes(person)

  claim if verdict(outlook) is :no_ties | :yes | :yes_with_bends | :only_in_summer {
    outlook.answers.current().has(commitment)
  }
}
