// A trip goes from the island to one place, and comes home again.
import ./clock { Span }
import ./journey { earliest, is_workable, latest }
import ./route { Destination, Leg, hops_home, hops_to }

// It takes this long to get from the stop to the door, and as long again to get back.
pub const walking_minutes = 10

// `stay` is the time that has to be spent at the place.
pub data Trip { place: Destination, stay: Span, outward: List<Leg>, homeward: List<Leg> }
  where outward.size > 0 and homeward.size > 0

pub fn Trip.arrives(self) -> Int { @outward[@outward.size - 1].arrives() }

// From the moment that the ferry leaves the island until the one home has berthed.
pub fn Trip.away(self) -> Span {
  Span { from: @outward[0].departs, until: @homeward[@homeward.size - 1].arrives() }
}

pub spec fn Trip.is_possible(self, running: [Leg]) -> Bool {
  is_workable(@outward, hops_to(@place), running)
    and is_workable(@homeward, hops_home(@place), running)
    and @arrives() + walking_minutes <= @stay.from
    and @stay.until + walking_minutes <= @homeward[0].boards()
}

// Whether no trip that's there as early leaves later, and none that stays as late is home sooner.
pub spec fn Trip.is_shortest(self, running: [Leg]) -> Bool {
  every rival: Trip {
    if rival.place == @place and rival.is_possible(running) {
      (@stay.from < rival.stay.from or rival.away().from <= @away().from)
        and (rival.stay.until < @stay.until or @away().until <= rival.away().until)
    }
  }
}

pub proof fn away_takes_in_the_stay(trip: Trip, running: [Leg]) {
  about trip.is_possible(running)
  claim if trip.is_possible(running) {
    trip.away().from < trip.stay.from and trip.stay.until < trip.away().until
  }
}

// Any other trip for this stay leaves at least as early and is home at least as late. So whatever
// rules this one out, such as a shift or a night away, rules out the others too.
pub fn shortest_trip(running: [Leg], place: Destination, stay: Span) -> Trip? {
  claim if result is some(trip) {
    trip.is_possible(running) and trip.place == place and trip.stay == stay
  }

  claim every rival: Trip {
    if rival.place == place and rival.stay == stay and rival.is_possible(running) {
      result is some(trip)
        and rival.away().from <= trip.away().from
        and trip.away().until <= rival.away().until
    }
  }

  claim if result is some(trip) { trip.is_shortest(running) }

  outward = try latest(running, hops_to(place), stay.from - walking_minutes)
  homeward = try earliest(running, hops_home(place), stay.until + walking_minutes)
  Trip { place, stay, outward, homeward }
}

// Whether every trip that these services allow for a stay is away on this night.
pub spec fn forces_night(legs: [Leg], place: Destination, stay: Span, night: Int) -> Bool {
  every trip: Trip {
    if trip.place == place and trip.stay == stay and trip.is_possible(legs) {
      trip.away().reaches_midnight(night)
    }
  }
}

// The timetables run for a week on each side of the month, which is longer than any stay or gale.
pub fn off_the_timetable() -> never { panic("there's no journey within the timetable") }
