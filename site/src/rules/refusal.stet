// Why a diary won't take a trip. Nothing here can change the diary.
import ./booking { Booking }
import ./diary { Diary, dates_can_be_kept }
import ./household { Person }
import ./tour { are_children_accompanied, children_have_an_adult, tour_of }
import ./unkept { Refusal }

pub fn refusal_of(diary: Diary, booking: Booking, may_use_relief: Bool) -> Refusal? {
  proved require booking.is_possible(diary.running.value) and booking.is_snug(diary.running.value)
  claim (result is none)
    == (diary.has_room_for(booking) and diary.has_cover_for(booking, may_use_relief))

  if clash_of(diary, booking) is some(clash) { return clash }
  if parts_children(diary, booking) is some(other) { return :no_adult(other) }

  shifts = diary.uncovered(booking)
  if shifts.is_empty() { return none }
  if not may_use_relief { return :on_duty }
  if shifts.size > diary.relief_left() { return :relief_used_up }
  none
}

pub fn clash_of(diary: Diary, booking: Booking) -> Refusal? {
  proved require booking.is_possible(diary.running.value) and booking.is_snug(diary.running.value)
  claim (result is none) == diary.has_time_for(booking)

  met = diary.bookings.filter(other => booking.meets(other))
  for other in met {
    if other.date_during(booking) is some(date) { return :same_time(date) }
  }

  if diary.online.first_where(it => booking.interrupts(it.date)) is some(online) {
    return :same_time(online.date)
  }

  if met.first_where(other => other.is_too_close_to(booking, diary.running.value)) is some(other) {
    return :too_soon_after(other)
  }

  :too_soon_before(
    try met.first_where(other => booking.is_too_close_to(other, diary.running.value))
  )
}

// If this trip would leave the younger children without an adult, another one that's to blame.
fn parts_children(diary: Diary, booking: Booking) -> Booking? {
  proved require diary.has_time_for(booking)
  claim (result is none)
    == (not diary.could_part_children(booking) or children_have_an_adult(diary.tours_with(booking)))

  if not diary.bookings.any(other => booking.meets(other)) { return none }

  suspects = diary.bookings.filter(other => {
    if booking.party.has(:children) {
      booking.meets(other)
    } else {
      other.party.has(:children) and other.trip.away().overlaps(booking.trip.away())
    }
  })

  if suspects.is_empty() or are_children_accompanied(diary.tours_with(booking)) { return none }

  suspects.min_by(other => excuses(diary, booking, other))
}

// What speaks against blaming another trip, with the weightiest first.
fn excuses(diary: Diary, booking: Booking, other: Booking) -> (Bool, Bool, Bool) {
  proved require diary.has_time_for(booking) and diary.bookings.has(other)

  // It can take three trips to part the children from their adult, and then all have this excuse.
  is_harmless_by_itself = go_together(diary, booking, other)
  is_without_children = not other.party.has(:children)

  // The teenager's own trip is a suspect if the teenager is on this one too. But it changes no
  // service that an adult or the younger children take, so it's the last that we'd name.
  is_just_the_teenager = other.party == [:teenager]

  (is_harmless_by_itself, is_without_children, is_just_the_teenager)
}

// Whether the younger children would have an adult, if there were just these two trips.
fn go_together(diary: Diary, booking: Booking, other: Booking) -> Bool {
  proved require diary.has_time_for(booking) and diary.bookings.has(other)

  pair = [booking, other]
  tours = Person.all.filter_map(person => {
    dates = pair.filter(it => it.party.has(person)).flat_map(it => it.dates())
    proof dates_can_be_kept(diary, booking, person, dates)
    if dates.is_empty() { none } else { tour_of(diary.running.value, person, dates) }
  })

  are_children_accompanied(tours)
}
