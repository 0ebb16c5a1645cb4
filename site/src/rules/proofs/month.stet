// Why each commitment is still settled once the later ones have been planned. None of this runs.
part of month

proof fn one_more_is_tried(
  listed: [Commitment],
  at: Int,
  before: Diary,
  after: Diary,
  household: Household,
  season: Season,
) {
  require 0 <= at < listed.size and listed[at].applies_to(household)

  spec terms = listed[at].terms(household, season)

  require has_tried(before, listed[..at], household, season) and is_turn_of(terms, before, after)
  require if is_first_turn(terms, before) {
    settles(after, terms, before.bookings, terms.schedule.spans())
  }

  claim has_tried(after, listed[..at + 1], household, season)

  are_all_still_for(listed[..at + 1], terms, before, after)
  bends_stay_agreed(listed[..at + 1], listed[at], terms, before, after)
  if listed[..at + 1].all_distinct(it => it.id) {
    prove every earlier in listed[..at] { earlier.id != listed[at].id }
    prove terms.party.has(:doctor) or terms.party.has(:partner) or terms.party.has(:teenager)
    prove is_first_turn(terms, before)
    adds_no_trip_for(listed[..at], terms, before, after)
    prove trips_for(before.bookings, listed[..at]) == before.bookings
    all_stay_settled(listed[..at], terms, before, after, household, season)
  }
}

proof fn are_all_still_for(listed: [Commitment], turn: Terms, before: Diary, after: Diary) {
  require is_turn_of(turn, before, after) and listed.any(it => it.id == turn.commitment_id)
  require are_all_for(listed, before)
  claim are_all_for(listed, after)
}

proof fn bends_stay_agreed(
  listed: [Commitment],
  commitment: Commitment,
  turn: Terms,
  before: Diary,
  after: Diary,
) {
  require is_turn_of(turn, before, after)
  require listed.has(commitment) and turn.commitment_id == commitment.id
  require turn.may_use_relief == commitment.bends.has(:relief)
  require turn.may_go_online == commitment.bends.has(:online)
  require is_relief_agreed(listed, before) and is_online_agreed(listed, before)
  claim is_relief_agreed(listed, after) and is_online_agreed(listed, after)
}

proof fn adds_no_trip_for(listed: [Commitment], turn: Terms, before: Diary, after: Diary) {
  require is_turn_of(turn, before, after) and listed.all(it => it.id != turn.commitment_id)
  claim trips_for(after.bookings, listed) == trips_for(before.bookings, listed)

  added = after.bookings[before.bookings.size..]
  prove every booking in added { booking.commitment_id == turn.commitment_id }
}

proof fn stays_settled(
  turn: Terms,
  before: Diary,
  after: Diary,
  terms: Terms,
  above: [Booking],
  asked: [Span],
) {
  require is_turn_of(turn, before, after) and turn.commitment_id != terms.commitment_id
  require settles(before, terms, above, asked)
  claim settles(after, terms, above, asked)

  id = terms.commitment_id
  prove after.bookings == before.bookings + after.bookings[before.bookings.size..]
  prove after.online == before.online + after.online[before.online.size..]
  prove after.lost == before.lost + after.lost[before.lost.size..]
  prove trips_of(after.bookings, id) == trips_of(before.bookings, id)
  prove unkept_of(after.online, id) == unkept_of(before.online, id)
  prove unkept_of(after.lost, id) == unkept_of(before.lost, id)
  room_only_shrinks(before, after, terms, above, asked)
}

proof fn all_stay_settled(
  listed: [Commitment],
  turn: Terms,
  before: Diary,
  after: Diary,
  household: Household,
  season: Season,
) {
  require is_turn_of(turn, before, after) and listed.all(it => it.id != turn.commitment_id)
  require settles_all(listed, before, household, season)
  claim settles_all(listed, after, household, season)

  prove every at, commitment in listed {
    terms = commitment.terms(household, season)
    settles(after, terms, trips_for(after.bookings, listed[..at]), terms.schedule.spans())
  } by {
    terms = commitment.terms(household, season)
    above = trips_for(before.bookings, listed[..at])
    adds_no_trip_for(listed[..at], turn, before, after)
    stays_settled(turn, before, after, terms, above, terms.schedule.spans())
  }
}
