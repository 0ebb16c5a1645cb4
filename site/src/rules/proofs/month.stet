// Why each commitment is still settled once the later ones have been planned. None of this runs.
part of month

// Whether `after` is `before` with some trips added, which like these misses are all for one id.
spec fn is_turn_of(id: Int, before: Diary, after: Diary, missed: [Miss]) -> Bool {
  grows_into(before, after)
    and before.bookings.size <= after.bookings.size
    and after.bookings[..before.bookings.size] == before.bookings
    and every booking in after.bookings[before.bookings.size..] { booking.commitment_id == id }
    and every miss in missed { miss.attempt.booking.commitment_id == id }
}

proof fn adds_only_its_own(
  id: Int,
  before: Diary,
  after: Diary,
  misses: [Miss],
  missed: [Miss],
  other: Int,
) {
  require is_turn_of(id, before, after, missed)

  spec added = after.bookings[before.bookings.size..]
  claim trips_of(after.bookings, other)
    == trips_of(before.bookings, other) + if other == id { added } else { [] }
  claim misses_of(misses + missed, other)
    == misses_of(misses, other) + if other == id { missed } else { [] }

  prove after.bookings == before.bookings + added
}

proof fn stays_settled(
  id: Int,
  before: Diary,
  after: Diary,
  misses: [Miss],
  missed: [Miss],
  terms: Terms,
  above: [Booking],
  asked: [Span],
) {
  require is_turn_of(id, before, after, missed) and id != terms.commitment_id
  require settles(before, misses, terms, above, asked)
  claim settles(after, misses + missed, terms, above, asked)

  adds_only_its_own(id, before, after, misses, missed, terms.commitment_id)
  room_only_shrinks(before, after, terms, above, asked)
}

proof fn all_stay_settled(
  listed: [Commitment],
  id: Int,
  before: Diary,
  after: Diary,
  misses: [Miss],
  missed: [Miss],
  household: Household,
  season: Season,
) {
  require is_turn_of(id, before, after, missed) and listed.all(it => it.id != id)
  require settles_all(listed, before, misses, household, season)
  claim settles_all(listed, after, misses + missed, household, season)

  prove every at, commitment in listed {
    terms = commitment.terms(household, season)
    settles(
      after,
      misses + missed,
      terms,
      trips_for(after.bookings, listed[..at]),
      terms.schedule.spans(),
    )
  } by {
    terms = commitment.terms(household, season)
    above = trips_for(before.bookings, listed[..at])
    prove after.bookings == before.bookings + after.bookings[before.bookings.size..]
    prove trips_for(after.bookings, listed[..at]) == above
    stays_settled(id, before, after, misses, missed, terms, above, terms.schedule.spans())
  }
}

proof fn are_those_above(
  listed: [Commitment],
  id: Int,
  before: Diary,
  after: Diary,
  misses: [Miss],
  missed: [Miss],
) {
  require is_turn_of(id, before, after, missed) and listed.all(it => it.id != id)
  require are_all_for(listed, before, misses)
  claim trips_for(after.bookings, listed) == before.bookings

  prove after.bookings == before.bookings + after.bookings[before.bookings.size..]
}

proof fn one_more_is_settled(
  listed: [Commitment],
  at: Int,
  diary: Diary,
  misses: [Miss],
  household: Household,
  season: Season,
) {
  require 0 <= at < listed.size and settles_all(listed[..at], diary, misses, household, season)

  spec terms = listed[at].terms(household, season)

  require settles(
    diary,
    misses,
    terms,
    trips_for(diary.bookings, listed[..at]),
    terms.schedule.spans(),
  )

  claim settles_all(listed[..at + 1], diary, misses, household, season)
}
