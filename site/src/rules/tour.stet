// A tour is the whole of one person's trip: out from the island, on from each date to the next, and
// home after the last.
import ./clock { Span, day_of }
import ./date { Date }
import ./household { Person }
import ./journey { earliest, is_workable, latest }
import ./route { Hop, Leg, Place, hops_between, hops_home, hops_to }
import ./trip { off_the_timetable, walking_minutes }

part proofs/tour

// It takes this long to get from one commitment to another in the same place.
pub const changeover_minutes = 10

// Whether these legs get someone from one date to the next in time. The dates of one commitment
// need no gap, and its stays may even overlap.
pub spec fn leads_on(first: Date, legs: [Leg], next: Date, running: [Leg]) -> Bool {
  if first.place == next.place {
    is_same_stay = first.commitment_id == next.commitment_id
      and first.span.from <= next.span.from
      and first.span.until <= next.span.until
    return legs.size == 0
      and (is_same_stay or first.span.until + changeover_minutes <= next.span.from)
  }

  is_workable(legs, hops_between(first.place, next.place), running)
    and first.span.until + walking_minutes <= legs[0].boards()
    and legs[legs.size - 1].arrives() + walking_minutes <= next.span.from
}

pub spec fn can_go_on(first: Date, next: Date, running: [Leg]) -> Bool {
  any legs: List<Leg> { leads_on(first, legs, next, running) }
}

// Whether each date takes some time, and someone could go on from it to any that's no earlier.
pub spec fn can_keep_all(dates: [Date], running: [Leg]) -> Bool {
  every first in dates {
    first.span.from < first.span.until and every next in dates {
      next.span.from < first.span.from or can_go_on(first, next, running)
    }
  }
}

// The first buses and coaches from one date to the next, or none if there's too little time.
pub fn way_on(running: [Leg], first: Date, next: Date) -> List<Leg>? {
  claim if result is some(legs) { leads_on(first, legs, next, running) }
  claim every rival: List<Leg> {
    if leads_on(first, rival, next, running) {
      result is some(legs)
        and (legs.size == 0 or legs[legs.size - 1].arrives() <= rival[rival.size - 1].arrives())
    }
  }

  (ending, starting) = (first.span, next.span)
  if first.place == next.place {
    is_same_stay = first.commitment_id == next.commitment_id
      and ending.from <= starting.from
      and ending.until <= starting.until
    if is_same_stay or ending.until + changeover_minutes <= starting.from { return [] }
    return none
  }

  hops = hops_between(first.place, next.place)
  legs = try earliest(running, hops, ending.until + walking_minutes)
  if legs[legs.size - 1].arrives() + walking_minutes <= starting.from { legs } else { none }
}

// `between` has the legs from each date to the next, which are none within one place.
pub data Tour {
  person: Person,
  dates: List<Date>,
  outward: List<Leg>,
  between: List<List<Leg>>,
  homeward: List<Leg>,
} where outward.size > 0 and homeward.size > 0 and dates.size == between.size + 1

pub fn Tour.first(self) -> Date { @dates[0] }

pub fn Tour.last(self) -> Date { @dates[@between.size] }

// From the moment that the ferry leaves the island until the one home has berthed.
pub fn Tour.away(self) -> Span {
  Span { from: @outward[0].departs, until: @homeward[@homeward.size - 1].arrives() }
}

// Every service that's taken, in order.
pub spec fn Tour.services(self) -> [Leg] { @outward + @between.flat_map(legs => legs) + @homeward }

pub fn Tour.legs(self) -> List<Leg> {
  claim result == @services()

  @outward + @between.flat_map(legs => legs) + @homeward
}

// Where the person sleeps on one of the tour's nights.
pub fn Tour.bed(self, night: Int) -> Place {
  leg = @legs().last_where(leg => day_of(leg.departs) <= night) else return :island
  leg.hop.to()
}

pub spec fn Tour.is_possible(self, running: [Leg]) -> Bool {
  opaque

  is_workable(@outward, hops_to(@first().place), running)
    and @outward[@outward.size - 1].arrives() + walking_minutes <= @first().span.from
    and every date in @dates { date.span.from < date.span.until }
    and every i, legs in @between { leads_on(@dates[i], legs, @dates[i + 1], running) }
    and is_workable(@homeward, hops_home(@last().place), running)
    and @last().span.until + walking_minutes <= @homeward[0].boards()
}

// Whether no way to the first date leaves later, and none from the last is home sooner.
pub spec fn Tour.is_shortest(self, running: [Leg]) -> Bool {
  opaque

  every rival: List<Leg> {
    if is_workable(rival, hops_to(@first().place), running)
        and rival[rival.size - 1].arrives() + walking_minutes <= @first().span.from {
      rival[0].departs <= @away().from
    }
  }
    and every rival: List<Leg> {
      if is_workable(rival, hops_home(@last().place), running)
          and @last().span.until + walking_minutes <= rival[0].boards() {
        @away().until <= rival[rival.size - 1].arrives()
      }
    }
}

// The tour that keeps these dates, in whatever order they're given.
pub fn tour_of(running: [Leg], person: Person, dates: [Date]) -> Tour {
  require dates.size > 0
  proved require can_keep_all(dates, running)
  claim result.person == person and is_permutation(result.dates, dates)
  claim result.is_possible(running) and result.is_shortest(running)

  in_order = dates.sorted_by(it => it.span.from)
  (first, last) = (in_order[0], in_order[in_order.size - 1])
  outward = latest(running, hops_to(first.place), first.span.from - walking_minutes)
    else off_the_timetable()
  homeward = earliest(running, hops_home(last.place), last.span.until + walking_minutes)
    else off_the_timetable()
  between = List.filled_by(in_order.size - 1, i => {
    way_on(running, in_order[i], in_order[i + 1]) else never
  })

  Tour { person, dates: in_order, outward, between, homeward }
}

// Whether, on each of the younger children's tours, one adult takes all the same services.
pub spec fn children_have_an_adult(tours: [Tour]) -> Bool {
  opaque

  every theirs in tours {
    theirs.person != :children or any adults in tours {
      (adults.person == :doctor or adults.person == :partner)
        and adults.services() == theirs.services()
    }
  }
}

pub fn are_children_accompanied(tours: [Tour]) -> Bool {
  claim result == children_have_an_adult(tours)

  adults = tours.filter(tour => tour.person is :doctor | :partner).map(tour => tour.legs())
  tours.all(tour => tour.person != :children or adults.has(tour.legs()))
}

pub spec fn are_apart(tours: [Tour]) -> Bool {
  opaque

  every one in tours {
    every other in tours {
      one == other or one.person != other.person or not one.away().overlaps(other.away())
    }
  }
}
