// Why each commitment is still settled once the later ones have been planned. None of this runs.
part of month

// Whether `after` is `before` with some dates added, which are all for one id.
spec fn is_turn_of(id: Int, before: Diary, after: Diary) -> Bool {
  grows_into(before, after)
    and before.bookings.size <= after.bookings.size
    and after.bookings[..before.bookings.size] == before.bookings
    and every booking in after.bookings[before.bookings.size..] { booking.commitment_id == id }
    and adds_only(id, before.online, after.online)
    and adds_only(id, before.lost, after.lost)
}

spec fn adds_only(id: Int, before: [Unkept], after: [Unkept]) -> Bool {
  before.size <= after.size
    and after[..before.size] == before
    and every it in after[before.size..] { it.date.commitment_id == id }
}

proof fn adds_only_its_own(id: Int, before: Diary, after: Diary, other: Int) {
  require is_turn_of(id, before, after)

  spec added = after.bookings[before.bookings.size..]
  claim trips_of(after.bookings, other)
    == trips_of(before.bookings, other) + if other == id { added } else { [] }
  claim unkept_of(after.online, other)
    == unkept_of(before.online, other)
      + if other == id { after.online[before.online.size..] } else { [] }
  claim unkept_of(after.lost, other)
    == unkept_of(before.lost, other) + if other == id { after.lost[before.lost.size..] } else { [] }

  prove after.bookings == before.bookings + added
}

proof fn stays_settled(
  id: Int,
  before: Diary,
  after: Diary,
  terms: Terms,
  above: [Booking],
  asked: [Span],
) {
  require is_turn_of(id, before, after) and id != terms.commitment_id
  require settles(before, terms, above, asked)
  claim settles(after, terms, above, asked)

  adds_only_its_own(id, before, after, terms.commitment_id)
  room_only_shrinks(before, after, terms, above, asked)
}

proof fn all_stay_settled(
  listed: [Commitment],
  id: Int,
  before: Diary,
  after: Diary,
  household: Household,
  season: Season,
) {
  require is_turn_of(id, before, after) and listed.all(it => it.id != id)
  require settles_all(listed, before, household, season)
  claim settles_all(listed, after, household, season)

  prove every at, commitment in listed {
    terms = commitment.terms(household, season)
    settles(after, terms, trips_for(after.bookings, listed[..at]), terms.schedule.spans())
  } by {
    terms = commitment.terms(household, season)
    above = trips_for(before.bookings, listed[..at])
    prove after.bookings == before.bookings + after.bookings[before.bookings.size..]
    prove trips_for(after.bookings, listed[..at]) == above
    stays_settled(id, before, after, terms, above, terms.schedule.spans())
  }
}

proof fn are_those_above(listed: [Commitment], id: Int, before: Diary, after: Diary) {
  require is_turn_of(id, before, after) and listed.all(it => it.id != id)
  require are_all_for(listed, before)
  claim trips_for(after.bookings, listed) == before.bookings

  prove after.bookings == before.bookings + after.bookings[before.bookings.size..]
}

proof fn one_more_is_settled(
  listed: [Commitment],
  at: Int,
  diary: Diary,
  household: Household,
  season: Season,
) {
  require 0 <= at < listed.size and settles_all(listed[..at], diary, household, season)

  spec terms = listed[at].terms(household, season)

  require settles(diary, terms, trips_for(diary.bookings, listed[..at]), terms.schedule.spans())

  claim settles_all(listed[..at + 1], diary, household, season)
}
