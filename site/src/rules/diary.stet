// A diary has every date of one month in just one of three places: on a booking if a trip keeps it,
// or else among those that are online or those that are lost. The page's rules are claims on this
// type, and only the methods here can change it, so whatever plans the month can't break them.
import ./booking { Booking, can_keep_both, carries_out, is_booked, is_carried_out, is_just }
import ./date { Date }
import ./household { Person, can_go_online, can_travel }
import ./journey { is_workable }
import ./rota { Shift }
import ./route { Leg, hops_home, hops_to }
import ./schedule { are_in_turn }
import ./tour {
  Tour, are_apart, can_go_on, can_keep_all, children_have_an_adult, could_go_on, dates_are_in_order,
  is_away_as_long, leads_on, tour_of,
}
import ./trip { Trip }
import ./unkept { Unkept }

part proofs/diary

pub type Diary {
  pub readonly running: Frozen<List<Leg>>,
  pub readonly rota: Frozen<List<Shift>>,
  pub readonly relief_limit: Size,
  pub readonly bookings: List<Booking> = [],
  pub readonly tours: List<Tour> = [],
  pub readonly covered: Set<Shift> = Set(),
  pub readonly online: List<Unkept> = [],
  pub readonly lost: List<Unkept> = [],
}
  // Every trip has a way there in time, and a way back afterward.
  claim every booking in @bookings {
    booking.is_possible(@running.value) and booking.is_snug(@running.value)
  }
  claim every tour in @tours {
    tour.is_possible(@running.value) and tour.is_shortest(@running.value)
  }
  // A person's tours have just the dates, and just the time away, of the bookings that take them.
  claim every booking in @bookings { is_carried_out(booking, @tours) }
  claim every tour in @tours { is_booked(tour, @bookings) }
  // Every shift that the doctor is away for has cover.
  claim every booking in @bookings {
    every shift in @rota.value {
      if booking.takes_doctor_from(shift) { @covered.has(shift) }
    }
  }
  // No other shift has, and the cover is within what the post pays for.
  claim every shift in @covered {
    @rota.value.has(shift) and any booking in @bookings { booking.takes_doctor_from(shift) }
  }
  claim @covered.size <= @relief_limit
  // Nobody is on two trips at once, or has a date that they can't get to from an earlier one.
  claim are_apart(@tours)
  claim every one in @bookings {
    every other in @bookings { can_keep_both(one, other, @running.value) }
  }
  claim children_have_an_adult(@tours)
  // Nobody is online for one commitment during a date of another.
  claim every one in @online {
    can_go_online(one.date.party)
      and every booking in @bookings { not booking.interrupts(one.date) }
      and every other in @online { not one.date.clashes_with(other.date) }
  }

pub fn Diary.new(running: [Leg], rota: [Shift], relief_limit: Size) -> Diary {
  claim result.running.value == running and result.rota.value == rota
  claim result.relief_limit == relief_limit and result.bookings.is_empty()
  claim result.online.is_empty() and result.lost.is_empty()

  Diary { running: Frozen.of(running), rota: Frozen.of(rota), relief_limit }
}

// The shifts that a booking would need cover for, and that don't have it yet.
pub fn Diary.uncovered(self, booking: Booking) -> List<Shift> {
  @rota.value.filter(shift => booking.takes_doctor_from(shift) and not @covered.has(shift))
}

pub fn Diary.relief_left(self) -> Int { @relief_limit - @covered.size }

// Whether a trip takes the doctor from no shift, or else relief was agreed and enough is left.
pub spec fn Diary.could_cover(self, booking: Booking, may_use_relief: Bool) -> Bool {
  needed = @rota.value.count(shift => @covered.has(shift) or booking.takes_doctor_from(shift))
  not @rota.value.any(shift => booking.takes_doctor_from(shift))
    or (may_use_relief and needed <= @relief_limit)
}

// Whether a trip changes a tour, while the younger children are on it or away at the same time.
pub spec fn Diary.could_part_children(self, booking: Booking) -> Bool {
  @bookings.any(other => booking.meets(other))
    and (booking.party.has(:children)
      or @bookings.any(
        other => other.party.has(:children) and other.trip.away().overlaps(booking.trip.away())
      ))
}

// Whether a trip is one that a planner would book, and clashes with nothing that's here.
pub spec fn Diary.has_time_for(self, booking: Booking) -> Bool {
  booking.is_possible(@running.value)
    and booking.is_snug(@running.value)
    and every other in @bookings { not booking.clashes_with(other, @running.value) }
    and every it in @online { not booking.interrupts(it.date) }
}

// Whether booking a trip would keep all the diary's rules.
pub spec fn Diary.has_room_for(self, booking: Booking) -> Bool {
  opaque

  @has_time_for(booking)
    and @covered.size + @uncovered(booking).size <= @relief_limit
    and (not @could_part_children(booking) or children_have_an_adult(@tours_with(booking)))
}

// Whether a trip needs no more relief, or else relief was agreed and enough is left.
pub spec fn Diary.has_cover_for(self, booking: Booking, may_use_relief: Bool) -> Bool {
  needed = @uncovered(booking).size
  needed == 0 or (may_use_relief and @covered.size + needed <= @relief_limit)
}

// A traveller's tour for this booking, which takes in any of theirs that its trip overlaps.
fn Diary.tour_with(self, booking: Booking, person: Person) -> Tour {
  proved require @has_time_for(booking) and booking.party.has(person)
  claim result.person == person and is_joined(result, booking, @tours)
  claim result.is_possible(@running.value) and result.is_shortest(@running.value)
  claim @tours.any(tour => booking.joins(tour))
    or result.services() == booking.trip.outward + booking.trip.homeward

  joined = @tours.filter(tour => tour.person == person and booking.joins(tour))
  alone = booking.alone(person)
  proof alone_is_a_tour(alone, booking, @running.value)
  if joined.is_empty() { return alone }

  dates = joined.flat_map(it => it.dates) + booking.dates()
  prove every date: Date {
    dates.has(date) == (alone.dates.has(date) or any other in joined { other.dates.has(date) })
  }

  proof dates_can_be_kept(self, booking, person, dates)
  tour = tour_of(@running.value, person, dates)
  prove every date: Date { tour.dates.has(date) == dates.has(date) }
  proof joining_adds_no_time(tour, alone, joined, @running.value)
  prove every other in joined {
    @tours.has(other) and other.person == person and booking.joins(other)
  }

  tour
}

// The tours as they would be with this booking.
pub fn Diary.tours_with(self, booking: Booking) -> List<Tour> {
  proved require @has_time_for(booking)
  claim are_apart(result) and is_carried_out(booking, result)
  claim every other in @bookings { is_carried_out(other, result) }
  claim every tour in result {
    tour.is_possible(@running.value) and tour.is_shortest(@running.value)
  }

  claim every tour in result { is_booked(tour, @bookings + [booking]) }
  claim if can_travel(booking.party) and not @could_part_children(booking) {
    children_have_an_adult(result)
  }

  joined = booking.party.map(person => @tour_with(booking, person))
  spec made = joined
  tours = @tours.filter(tour => not booking.joins(tour)) + joined
  proof tours_stay_apart(tours, made, booking, self)
  proof bookings_stay_carried_out(tours, made, booking, self)
  proof tours_stay_booked(tours, made, booking, self, @bookings + [booking])
  proof if can_travel(booking.party) and not @could_part_children(booking) {
    prove booking.trip.away().from < booking.trip.away().until
    children_stay_accompanied(tours, made, booking, self)
  }

  tours
}

pub fn Diary.book(edit self, booking: Booking) {
  proved require @has_room_for(booking)
  require can_travel(booking.party)
  claim @bookings == old @bookings + [booking] and @online == old @online and @lost == old @lost
  claim every shift: Shift {
    @covered.has(shift)
      == (old @covered.has(shift) or (@rota.value.has(shift) and booking.takes_doctor_from(shift)))
  }

  claim @running == old @running and @rota == old @rota and @relief_limit == old @relief_limit

  proof leaves_time_for_all(self, booking)
  tours = @tours_with(booking)
  for shift in @uncovered(booking) { @covered.add(shift) }
  @tours = tours
  @bookings.push(booking)
}

// Whether none of a date's people has another commitment's date, kept or online, in its hours.
pub fn Diary.is_free_for(self, date: Date) -> Bool {
  not @bookings.any(it => it.interrupts(date)) and not @online.any(it => it.date.clashes_with(date))
}

pub fn Diary.book_online(edit self, unkept: Unkept) {
  proved require @is_free_for(unkept.date) and can_go_online(unkept.date.party)
  claim identical(self, Diary { ..old self, online: @online })
  claim @online == old @online + [unkept]

  @online.push(unkept)
}

pub fn Diary.lose(edit self, unkept: Unkept) {
  claim identical(self, Diary { ..old self, lost: @lost })
  claim @lost == old @lost + [unkept]

  @lost.push(unkept)
}

// The tour on which someone keeps a date.
pub fn Diary.tour_for(self, person: Person, date: Date) -> read Tour? {
  from self

  @tours.first_where(it => it.person == person and it.dates.has(date))
}

// The tour that has someone off the island at the midnight that ends this day.
pub fn Diary.tour_on(self, person: Person, night: Int) -> read Tour? {
  @tours.first_where(it => it.person == person and it.away().includes_night(night))
}

pub fn Diary.is_away(self, person: Person, night: Int) -> Bool {
  claim result == any tour in @tours {
    tour.person == person and tour.away().reaches_midnight(night)
  }

  @tour_on(person, night) is not none
}

// The nights on which someone isn't on the island at midnight.
pub fn Diary.nights_away(self, person: Person) -> Set<Int> {
  claim every night: Int {
    result.has(night) == any tour in @tours {
      tour.person == person and tour.away().reaches_midnight(night)
    }
  }

  Set.of(@tours.filter(tour => tour.person == person).flat_map(tour => tour.away().nights()))
}
