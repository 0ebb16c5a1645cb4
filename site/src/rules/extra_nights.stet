// How many nights away a booking adds, beyond those that its dates or the bookings above it take.
part of booking

// Whether all of a party would be away on this night anyway, for the bookings above theirs.
pub fn are_already_away(party: [Person], above: [Booking], night: Int) -> Bool {
  claim result == every person in party {
    any booking in above {
      booking.party.has(person) and booking.trip.away().reaches_midnight(night)
    }
  }

  party.all(
    person => above.any(it => it.party.has(person) and it.trip.away().includes_night(night))
  )
}

// The midnights of a trip that none of these dates lasts until, and that someone on it would
// otherwise spend at home.
pub spec fn Booking.midnights_outside(self, spans: [Span], above: [Booking]) -> [Int] {
  claim result.all_distinct(night => night)
  claim every night: Int {
    result.has(night)
      == (@trip.away().reaches_midnight(night)
        and not are_already_away(@party, above, night)
        and not spans.any(it => it.reaches_midnight(night)))
  }

  away = @trip.away()
  first = away.from.floor_div(1440)
  nights = range_list(first, away.until.floor_div(1440))
  prove every night: Int {
    if away.reaches_midnight(night) { nights[night - first] == night }
  }

  nights
    .filter(night => not are_already_away(@party, above, night))
    .filter(night => not spans.any(it => it.reaches_midnight(night)))
}

// The nights that this trip adds to those of the bookings above it.
pub fn Booking.own_nights(self, above: [Booking]) -> List<Int> {
  @trip.away().nights().filter(night => not are_already_away(@party, above, night))
}

// Its own nights, beyond those that the dates themselves take.
pub fn Booking.extra_nights(self, above: [Booking]) -> Int {
  claim result == @midnights_outside(@spans, above).size

  @own_nights(above).count(night => not @spans.any(it => it.includes_night(night)))
}

// The extra nights that none of these other dates would take.
pub fn Booking.extra_nights_besides(self, others: [Span], above: [Booking]) -> Int {
  claim result == @midnights_outside(@spans + others, above).size

  @own_nights(above).count(night => {
    not @spans.any(it => it.includes_night(night))
      and not others.any(it => it.includes_night(night))
  })
}
