// The household's trips and online dates in one month. The page's rules are claims on the Diary
// type, and other files can only change one by booking, so whatever plans the month can't break
// them.
import ./clock { Span }
import ./household { Person, can_go_online, can_travel }
import ./journey { is_workable }
import ./rota { Shift }
import ./route { Hop, Leg, Mode, hops_home, hops_to }
import ./schedule { are_in_turn }
import ./tour {
  Engagement, Tour, are_children_accompanied, can_go_on, can_keep_all, children_have_an_adult,
  could_go_on, dates_are_in_order, is_away_as_long, leads_on, tour_of, way_on,
}
import ./trip { Trip, forces_night }

part proofs/diary

// The trip that a commitment would make alone, and who'd be on it. It serves several occasions if
// there's no getting home between them. The services that each person really takes are in a Tour.
pub data Booking { commitment_id: Int, party: List<Person>, occasions: List<Span>, trip: Trip }

pub spec fn Booking.is_possible(self, running: [Leg]) -> Bool {
  @trip.is_possible(running) and every occasion in @occasions {
    @trip.stay.from <= occasion.from and occasion.until <= @trip.stay.until
  }
}

// Whether a trip is the shortest one for just its occasions.
pub spec fn Booking.is_snug(self, running: [Leg]) -> Bool {
  @trip.is_shortest(running)
    and are_in_turn(@occasions)
    and @occasions.any(it => it.from == @trip.stay.from)
    and @occasions.any(it => it.until == @trip.stay.until)
}

pub fn Booking.engagement(self, occasion: Span) -> Engagement {
  Engagement { commitment_id: @commitment_id, place: @trip.place, occasion }
}

pub fn Booking.engagements(self) -> List<Engagement> {
  claim result.size == @occasions.size
    and every i, date in result { date == @engagement(@occasions[i]) }
  claim every date: Engagement { result.has(date) == @is_for(date) }

  @occasions.map(it => @engagement(it))
}

pub spec fn Booking.is_for(self, date: Engagement) -> Bool {
  @occasions.has(date.occasion) and date == @engagement(date.occasion)
}

pub spec fn is_just(tour: Tour, booking: Booking) -> Bool {
  tour.outward == booking.trip.outward
    and tour.homeward == booking.trip.homeward
    and every legs in tour.between { legs.size == 0 }
    and tour.engagements.size == booking.occasions.size
    and every i, date in tour.engagements { date == booking.engagement(booking.occasions[i]) }
}

// The tour of a traveller who has nothing else on.
pub fn Booking.alone(self, person: Person) -> Tour {
  claim result.person == person and is_just(result, self)

  Tour {
    person,
    engagements: @engagements(),
    outward: @trip.outward,
    between: List.filled(@occasions.size - 1, List<Leg>()),
    homeward: @trip.homeward,
  }
}

// Whether each of a trip's nights is one that some occasion of it couldn't be kept without.
pub spec fn Booking.needs_every_night(self, running: [Leg]) -> Bool {
  every night: Int {
    if @trip.away().reaches_midnight(night) {
      any occasion in @occasions { forces_night(running, @trip.place, occasion, night) }
    }
  }
}

// Whether all of a party would be away on this night anyway, for the bookings above theirs.
pub fn are_already_away(party: [Person], above: [Booking], night: Int) -> Bool {
  claim result == every person in party {
    any booking in above {
      booking.party.has(person) and booking.trip.away().reaches_midnight(night)
    }
  }

  party.all(
    person => above.any(it => it.party.has(person) and it.trip.away().includes_night(night))
  )
}

// The midnights of a trip that none of these occasions lasts until, and that someone on it would
// otherwise spend at home.
pub spec fn Booking.midnights_outside(self, occasions: [Span], above: [Booking]) -> [Int] {
  claim result.all_distinct(night => night)
  claim every night: Int {
    result.has(night)
      == (@trip.away().reaches_midnight(night)
        and not are_already_away(@party, above, night)
        and not occasions.any(it => it.reaches_midnight(night)))
  }

  away = @trip.away()
  first = away.from.floor_div(1440)
  nights = range_list(first, away.until.floor_div(1440))
  prove every night: Int {
    if away.reaches_midnight(night) { nights[night - first] == night }
  }

  nights
    .filter(night => not are_already_away(@party, above, night))
    .filter(night => not occasions.any(it => it.reaches_midnight(night)))
}

// The nights that this trip adds to those of the bookings above it.
pub fn Booking.own_nights(self, above: [Booking]) -> List<Int> {
  @trip.away().nights().filter(night => not are_already_away(@party, above, night))
}

// Its own nights, beyond those that the occasions themselves take.
pub fn Booking.extra_nights(self, above: [Booking]) -> Int {
  claim result == @midnights_outside(@occasions, above).size

  @own_nights(above).count(night => not @occasions.any(it => it.includes_night(night)))
}

// The extra nights that none of these other occasions would take.
pub fn Booking.extra_nights_besides(self, others: [Span], above: [Booking]) -> Int {
  claim result == @midnights_outside(@occasions + others, above).size

  @own_nights(above).count(night => {
    not @occasions.any(it => it.includes_night(night))
      and not others.any(it => it.includes_night(night))
  })
}

pub fn Booking.takes_doctor_from(self, shift: Shift) -> Bool {
  @party.has(:doctor) and @trip.away().overlaps(shift.span)
}

// Whether someone would be on both trips at once, and so has to make one trip of them.
pub fn Booking.meets(self, other: Booking) -> Bool {
  spec is_shared = any person: Person { @party.has(person) and other.party.has(person) }
  claim result == (is_shared and @trip.away().overlaps(other.trip.away()))

  @party.any(person => other.party.has(person)) and @trip.away().overlaps(other.trip.away())
}

fn Booking.joins(self, tour: Tour) -> Bool {
  @party.has(tour.person) and @trip.away().overlaps(tour.away())
}

fn Booking.coincides_with(self, other: Booking) -> Bool {
  @occasions.any(own => other.occasions.any(theirs => own.overlaps(theirs)))
}

// Whether there's a way from each of these dates to each of the other's that begins no earlier.
pub spec fn Booking.leaves_time_for(self, other: Booking, running: [Leg]) -> Bool {
  opaque

  every first in @occasions {
    every next in other.occasions {
      next.from < first.from or can_go_on(@engagement(first), other.engagement(next), running)
    }
  }
}

fn Booking.is_too_close_to(self, other: Booking, running: [Leg]) -> Bool {
  proved require are_in_turn(other.occasions)
  claim result == not @leaves_time_for(other, running)

  @occasions.any(first => {
    other.occasions.first_where(it => first.from <= it.from) is some(next)
      and way_on(running, @engagement(first), other.engagement(next)) is none
  })
}

// Whether someone would have to keep a date of each, and couldn't.
pub spec fn Booking.clashes_with(self, other: Booking, running: [Leg]) -> Bool {
  @meets(other)
    and (@coincides_with(other)
      or not @leaves_time_for(other, running)
      or not other.leaves_time_for(self, running))
}

pub spec fn can_keep_both(one: Booking, other: Booking, running: [Leg]) -> Bool {
  opaque

  one.leaves_time_for(other, running) or every person in one.party { not other.party.has(person) }
}

pub spec fn Booking.takes(self, person: Person, date: Engagement) -> Bool {
  @party.has(person) and @is_for(date)
}

pub spec fn carries_out(tour: Tour, booking: Booking) -> Bool {
  tour.away().from <= booking.trip.away().from
    and booking.trip.away().until <= tour.away().until
    and every occasion in booking.occasions { tour.engagements.has(booking.engagement(occasion)) }
}

// Whether each traveller has a tour that keeps a booking's dates, and is away for all of its trip.
pub spec fn is_carried_out(booking: Booking, tours: [Tour]) -> Bool {
  opaque

  every person in booking.party {
    any tour in tours { tour.person == person and carries_out(tour, booking) }
  }
}

// Whether each of a tour's dates, and each of its minutes away, is for one of these bookings.
pub spec fn is_booked(tour: Tour, bookings: [Booking]) -> Bool {
  opaque

  are_dates_booked = every date in tour.engagements {
    any booking in bookings { booking.takes(tour.person, date) }
  }

  are_dates_booked and every minute in tour.away().from..tour.away().until {
    any booking in bookings {
      booking.party.has(tour.person) and booking.trip.away().includes(minute)
    }
  }
}

pub spec fn are_apart(tours: [Tour]) -> Bool {
  opaque

  every one in tours {
    every other in tours {
      one == other or one.person != other.person or not one.away().overlaps(other.away())
    }
  }
}

// It takes up its hours and no more, wherever its people are.
pub data OnlineDate { commitment_id: Int, party: List<Person>, occasion: Span }

pub fn OnlineDate.clashes_with(self, other: OnlineDate) -> Bool {
  @occasion.overlaps(other.occasion)
    and @commitment_id != other.commitment_id
    and @party.any(person => other.party.has(person))
}

pub fn Booking.interrupts(self, date: OnlineDate) -> Bool {
  @occasions.any(occasion => occasion.overlaps(date.occasion))
    and @commitment_id != date.commitment_id
    and @party.any(person => date.party.has(person))
}

// It doesn't say which shifts lack cover or how much is left, since later trips change both.
pub type Refusal =
  | same_time(Booking)
  | online_then(OnlineDate)
  | too_soon_after(Booking)
  | too_soon_before(Booking)
  | no_adult(Booking)
  | on_duty
  | relief_used_up

pub type Diary {
  pub readonly running: Frozen<List<Leg>>,
  pub readonly rota: Frozen<List<Shift>>,
  pub readonly relief_limit: Size,
  pub readonly bookings: List<Booking> = [],
  pub readonly tours: List<Tour> = [],
  pub readonly covered: Set<Shift> = Set(),
  pub readonly online: List<OnlineDate> = [],
}
  // Every trip has a way there in time, and a way back afterward.
  claim every booking in @bookings {
    booking.is_possible(@running.value) and booking.is_snug(@running.value)
  }
  claim every tour in @tours {
    tour.is_possible(@running.value) and tour.is_shortest(@running.value)
  }
  // A person's tours have just the dates, and just the time away, of the bookings that take them.
  claim every booking in @bookings { is_carried_out(booking, @tours) }
  claim every tour in @tours { is_booked(tour, @bookings) }
  // Every shift that the doctor is away for has cover.
  claim every booking in @bookings {
    every shift in @rota.value {
      if booking.takes_doctor_from(shift) { @covered.has(shift) }
    }
  }
  // No other shift has, and the cover is within what the post pays for.
  claim every shift in @covered {
    @rota.value.has(shift) and any booking in @bookings { booking.takes_doctor_from(shift) }
  }
  claim @covered.size <= @relief_limit
  // Nobody is on two trips at once, or has a date that they can't get to from an earlier one.
  claim are_apart(@tours)
  claim every one in @bookings {
    every other in @bookings { can_keep_both(one, other, @running.value) }
  }
  claim children_have_an_adult(@tours)
  // Nobody is online for one commitment during a date of another.
  claim every date in @online {
    can_go_online(date.party)
      and every booking in @bookings { not booking.interrupts(date) }
      and every other in @online { not date.clashes_with(other) }
  }

pub fn Diary.new(running: [Leg], rota: [Shift], relief_limit: Size) -> Diary {
  claim result.running.value == running and result.rota.value == rota
  claim result.relief_limit == relief_limit and result.bookings.is_empty()
  claim result.online.is_empty()

  Diary { running: Frozen.of(running), rota: Frozen.of(rota), relief_limit }
}

// The shifts that a booking would need cover for, and that don't have it yet.
pub fn Diary.uncovered(self, booking: Booking) -> List<Shift> {
  @rota.value.filter(shift => booking.takes_doctor_from(shift) and not @covered.has(shift))
}

pub fn Diary.relief_left(self) -> Int { @relief_limit - @covered.size }

// Whether a trip takes the doctor from no shift, or else relief was agreed and enough is left.
pub spec fn Diary.could_cover(self, booking: Booking, may_use_relief: Bool) -> Bool {
  needed = @rota.value.count(shift => @covered.has(shift) or booking.takes_doctor_from(shift))
  not @rota.value.any(shift => booking.takes_doctor_from(shift))
    or (may_use_relief and needed <= @relief_limit)
}

// Whether a trip changes a tour, while the younger children are on it or away at the same time.
pub spec fn Diary.could_part_children(self, booking: Booking) -> Bool {
  @bookings.any(other => booking.meets(other))
    and (booking.party.has(:children)
      or @bookings.any(
        other => other.party.has(:children) and other.trip.away().overlaps(booking.trip.away())
      ))
}

// Whether a trip is one that a planner would book, and clashes with nothing that's here.
pub spec fn Diary.has_time_for(self, booking: Booking) -> Bool {
  booking.is_possible(@running.value)
    and booking.is_snug(@running.value)
    and every other in @bookings { not booking.clashes_with(other, @running.value) }
    and every date in @online { not booking.interrupts(date) }
}

// Whether booking a trip would keep all the diary's rules.
pub spec fn Diary.has_room_for(self, booking: Booking) -> Bool {
  opaque

  @has_time_for(booking)
    and @covered.size + @uncovered(booking).size <= @relief_limit
    and (not @could_part_children(booking) or children_have_an_adult(@tours_with(booking)))
}

// Whether a trip needs no more relief, or else relief was agreed and enough is left.
pub spec fn Diary.has_cover_for(self, booking: Booking, may_use_relief: Bool) -> Bool {
  needed = @uncovered(booking).size
  needed == 0 or (may_use_relief and @covered.size + needed <= @relief_limit)
}

pub fn Diary.refusal(self, booking: Booking, may_use_relief: Bool) -> Refusal? {
  proved require booking.is_possible(@running.value) and booking.is_snug(@running.value)
  claim (result is none) == (@has_room_for(booking) and @has_cover_for(booking, may_use_relief))

  if @clash(booking) is some(clash) { return clash }
  if @parts_children(booking) is some(other) { return :no_adult(other) }

  shifts = @uncovered(booking)
  if shifts.is_empty() { return none }
  if not may_use_relief { return :on_duty }
  if shifts.size > @relief_left() { return :relief_used_up }
  none
}

pub fn Diary.clash(self, booking: Booking) -> Refusal? {
  proved require booking.is_possible(@running.value) and booking.is_snug(@running.value)
  claim (result is none) == @has_time_for(booking)

  met = @bookings.filter(other => booking.meets(other))
  if met.first_where(other => booking.coincides_with(other)) is some(other) {
    return :same_time(other)
  }

  if @online.first_where(date => booking.interrupts(date)) is some(date) {
    return :online_then(date)
  }

  if met.first_where(other => other.is_too_close_to(booking, @running.value)) is some(other) {
    return :too_soon_after(other)
  }

  :too_soon_before(try met.first_where(other => booking.is_too_close_to(other, @running.value)))
}

// If this trip would leave the younger children without an adult, another one that's to blame.
fn Diary.parts_children(self, booking: Booking) -> Booking? {
  proved require @has_time_for(booking)
  claim (result is none)
    == (not @could_part_children(booking) or children_have_an_adult(@tours_with(booking)))

  if not @bookings.any(other => booking.meets(other)) { return none }

  suspects = @bookings.filter(other => {
    if booking.party.has(:children) {
      booking.meets(other)
    } else {
      other.party.has(:children) and other.trip.away().overlaps(booking.trip.away())
    }
  })

  if suspects.is_empty() or are_children_accompanied(@tours_with(booking)) { return none }

  // It can take three trips to do it. Then the best to name is one that the children are on.
  suspects.min_by(
    other => (
      @go_together(booking, other),
      not other.party.has(:children),
      other.party == [:teenager],
    )
  )
}

// Whether the younger children would have an adult, if there were just these two trips.
fn Diary.go_together(self, booking: Booking, other: Booking) -> Bool {
  proved require @has_time_for(booking) and @bookings.has(other)

  pair = [booking, other]
  tours = Person.all.filter_map(person => {
    dates = pair.filter(it => it.party.has(person)).flat_map(it => it.engagements())
    proof dates_can_be_kept(self, booking, person, dates)
    if dates.is_empty() { none } else { tour_of(@running.value, person, dates) }
  })

  are_children_accompanied(tours)
}

// A traveller's tour for this booking, which takes in any of theirs that its trip overlaps.
fn Diary.tour_with(self, booking: Booking, person: Person) -> Tour {
  proved require @has_time_for(booking) and booking.party.has(person)
  claim result.person == person and is_joined(result, booking, @tours)
  claim result.is_possible(@running.value) and result.is_shortest(@running.value)
  claim @tours.any(tour => booking.joins(tour))
    or result.services() == booking.trip.outward + booking.trip.homeward

  joined = @tours.filter(tour => tour.person == person and booking.joins(tour))
  alone = booking.alone(person)
  proof alone_is_a_tour(alone, booking, @running.value)
  if joined.is_empty() { return alone }

  dates = joined.flat_map(it => it.engagements) + booking.engagements()
  prove every date: Engagement {
    dates.has(date)
      == (alone.engagements.has(date) or any other in joined { other.engagements.has(date) })
  }

  proof dates_can_be_kept(self, booking, person, dates)
  tour = tour_of(@running.value, person, dates)
  prove every date: Engagement { tour.engagements.has(date) == dates.has(date) }
  proof joining_adds_no_time(tour, alone, joined, @running.value)
  prove every other in joined {
    @tours.has(other) and other.person == person and booking.joins(other)
  }

  tour
}

fn Diary.tours_with(self, booking: Booking) -> List<Tour> {
  proved require @has_time_for(booking)
  claim are_apart(result) and is_carried_out(booking, result)
  claim every other in @bookings { is_carried_out(other, result) }
  claim every tour in result {
    tour.is_possible(@running.value) and tour.is_shortest(@running.value)
  }

  claim every tour in result { is_booked(tour, @bookings + [booking]) }
  claim if can_travel(booking.party) and not @could_part_children(booking) {
    children_have_an_adult(result)
  }

  joined = booking.party.map(person => @tour_with(booking, person))
  spec made = joined
  tours = @tours.filter(tour => not booking.joins(tour)) + joined
  proof tours_stay_apart(tours, made, booking, self)
  proof bookings_stay_carried_out(tours, made, booking, self)
  proof tours_stay_booked(tours, made, booking, self, @bookings + [booking])
  proof if can_travel(booking.party) and not @could_part_children(booking) {
    prove booking.trip.away().from < booking.trip.away().until
    children_stay_accompanied(tours, made, booking, self)
  }

  tours
}

pub fn Diary.book(edit self, booking: Booking) {
  proved require @has_room_for(booking)
  require can_travel(booking.party)
  claim @bookings == old @bookings + [booking] and @online == old @online
  claim every shift: Shift {
    @covered.has(shift)
      == (old @covered.has(shift) or (@rota.value.has(shift) and booking.takes_doctor_from(shift)))
  }

  claim @running == old @running and @rota == old @rota and @relief_limit == old @relief_limit

  proof leaves_time_for_all(self, booking)
  tours = @tours_with(booking)
  for shift in @uncovered(booking) { @covered.add(shift) }
  @tours = tours
  @bookings.push(booking)
}

// Whether none of a date's people has another commitment's date, kept or online, in its hours.
pub fn Diary.is_free_for(self, date: OnlineDate) -> Bool {
  not @bookings.any(it => it.interrupts(date)) and not @online.any(it => it.clashes_with(date))
}

pub fn Diary.book_online(edit self, date: OnlineDate) {
  proved require @is_free_for(date) and can_go_online(date.party)
  claim identical(self, Diary { ..old self, online: @online })
  claim @online == old @online + [date]

  @online.push(date)
}

pub spec fn Diary.occasions_kept(self) -> Int { @bookings.sum(booking => booking.occasions.size) }

// The tour on which someone keeps a date.
pub fn Diary.tour_for(self, person: Person, engagement: Engagement) -> read Tour? {
  @tours.first_where(it => it.person == person and it.engagements.has(engagement))
}

// The tour that has someone off the island at the midnight that ends this day.
pub fn Diary.tour_on(self, person: Person, night: Int) -> read Tour? {
  @tours.first_where(it => it.person == person and it.away().includes_night(night))
}

pub fn Diary.is_away(self, person: Person, night: Int) -> Bool {
  claim result == any tour in @tours {
    tour.person == person and tour.away().reaches_midnight(night)
  }

  @tour_on(person, night) is not none
}

// The nights on which someone isn't on the island at midnight.
pub fn Diary.nights_away(self, person: Person) -> Set<Int> {
  claim every night: Int {
    result.has(night) == any tour in @tours {
      tour.person == person and tour.away().reaches_midnight(night)
    }
  }

  Set.of(@tours.filter(tour => tour.person == person).flat_map(tour => tour.away().nights()))
}

// The harm that the rules are there to prevent, minute by minute: an island with no doctor.
pub proof fn the_island_always_has_a_doctor(diary: Diary, minute: Int) {
  spec is_away = any tour in diary.tours {
    tour.person == :doctor and tour.away().from <= minute < tour.away().until
  }

  claim every shift in diary.rota.value {
    if is_away and shift.span.from <= minute < shift.span.until { diary.covered.has(shift) }
  }

  prove if is_away {
    diary.bookings.any(it => it.party.has(:doctor) and it.trip.away().includes(minute))
  }
}

// Another harm: being told that you can get home, and missing the boat. The minutes are those that
// the timetables screen promises, written out so that a slip in the rules can't change them too.
pub proof fn nobody_misses_the_way_home(diary: Diary) {
  claim every tour in diary.tours {
    every engagement in tour.engagements {
      at_the_stop = engagement.occasion.until + 10
      notice = if tour.last().place == :port { 20 } else { 10 }
      at_the_stop + notice <= tour.homeward[0].departs
    }
  } by {
    dates_are_in_order(tour, diary.running.value)
  }
}

// The timetables screen's own minutes, for the harms below.
table minutes_on_board(mode: Mode) -> Int {
  :ferry => 65
  :bus   => 35
  :coach => 150
}

// Being late, or finding that the journey leads somewhere else.
pub proof fn nobody_is_late(diary: Diary) {
  claim every tour in diary.tours {
    (first, last) = (tour.outward[0], tour.outward[tour.outward.size - 1])
    at_the_door = last.departs + minutes_on_board(last.hop.mode) + 10
    first.hop.from() == :island
      and last.hop.to() == tour.first().place
      and every engagement in tour.engagements { at_the_door <= engagement.occasion.from }
  } by {
    dates_are_in_order(tour, diary.running.value)
  }
}

spec fn makes_every_change(legs: [Leg]) -> Bool {
  every i in 1..legs.size {
    at_the_stop = legs[i - 1].departs + minutes_on_board(legs[i - 1].hop.mode)
    notice = if legs[i].hop.mode == :ferry { 20 } else { 10 }
    legs[i - 1].hop.to() == legs[i].hop.from() and at_the_stop + notice <= legs[i].departs
  }
}

// Being stranded halfway, on the way out, on or home.
pub proof fn nobody_misses_a_change(diary: Diary) {
  claim every tour in diary.tours {
    makes_every_change(tour.outward)
      and makes_every_change(tour.homeward)
      and every legs in tour.between { makes_every_change(legs) }
  }
}

// Being expected at the next date with no way to get there, or at two at once.
pub proof fn nobody_is_in_two_places(diary: Diary) {
  claim every tour in diary.tours {
    every i, legs in tour.between {
      is_in_time(tour.engagements[i], legs, tour.engagements[i + 1])
    }
  } by {
    prove leads_on(tour.engagements[i], legs, tour.engagements[i + 1], diary.running.value)
  }

  claim every one in diary.bookings {
    every other in diary.bookings {
      if one.commitment_id != other.commitment_id and one.party.any(it => other.party.has(it)) {
        every first in one.occasions {
          every next in other.occasions { next.from < first.from or first.until + 10 <= next.from }
        }
      }
    }
  } by {
    prove can_keep_both(one, other, diary.running.value)
    prove one.leaves_time_for(other, diary.running.value)
  }
}

spec fn is_in_time(first: Engagement, legs: [Leg], next: Engagement) -> Bool {
  if legs.size == 0 {
    return first.place == next.place
      and (first.commitment_id == next.commitment_id
        or first.occasion.until + 10 <= next.occasion.from)
  }

  last = legs[legs.size - 1]
  legs[0].hop.from() == first.place
    and first.occasion.until + 10 + 10 <= legs[0].departs
    and last.hop.to() == next.place
    and last.departs + minutes_on_board(last.hop.mode) + 10 <= next.occasion.from
}

// The younger children being off the island, for any minute at all, with no adult in the same
// place.
pub proof fn the_children_never_travel_alone(diary: Diary, minute: Int) {
  claim every theirs in diary.tours {
    if theirs.person == :children and theirs.away().includes(minute) {
      any adults in diary.tours {
        (adults.person == :doctor or adults.person == :partner)
          and adults.away().includes(minute)
          and adults.services() == theirs.services()
      }
    }
  }
}

// The time away is what the nights and the cover go by, so it has to be the real one: from the
// ferry's leaving the island until the one home has crossed.
pub proof fn time_away_runs_from_ferry_to_ferry(diary: Diary) {
  claim every tour in diary.tours {
    (out, home) = (tour.outward[0], tour.homeward[tour.homeward.size - 1])
    out.hop == Hop { mode: :ferry, direction: :outward }
      and home.hop == Hop { mode: :ferry, direction: :homeward }
      and tour.away().from == out.departs
      and tour.away().until == home.departs + 65
  }
}
