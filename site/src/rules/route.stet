// The one way off the island: a ferry to Ardvane, a bus from there to Kinlorran, and a coach from
// there to Glasgow.
import json { Json }
import ./clock { Minute, Span }

// The places are in order along the route.
pub table Place | label: Str  | description: Str {
  island        | "Hallasay"  | "the island"
  port          | "Ardvane"   | "the ferry port"
  town          | "Kinlorran" | "the county town"
  city          | "Glasgow"   | "the city"
}

pub Place is Json

pub type Destination = Place where it != :island

// A passenger has to be at the pier or the stop `boarding` minutes before the departure.
pub table Mode | inner: Place | outer: Place | minutes: Int | boarding: Int {
  ferry        | :island      | :port        | 65           | 20
  bus          | :port        | :town        | 35           | 10
  coach        | :town        | :city        | 150          | 10
}

pub type Direction = outward | homeward

// One part of the route, in one direction.
pub data Hop { mode: Mode, direction: Direction }

pub fn Hop.from(self) -> Place {
  if @direction == :outward { @mode.inner } else { @mode.outer }
}

pub fn Hop.to(self) -> Place {
  if @direction == :outward { @mode.outer } else { @mode.inner }
}

// One sailing, or one run of the bus or the coach.
pub data Leg { hop: Hop, departs: Minute }

pub fn Leg.arrives(self) -> Int { @departs + @hop.mode.minutes }

// The last minute at which a passenger can turn up for it.
pub fn Leg.boards(self) -> Int { @departs - @hop.mode.boarding }

pub fn Leg.span(self) -> Span { Span { from: @departs, until: @arrives() } }

// Whether each hop begins where the one before it ended, all the way from `start` to `end`.
spec fn joins(hops: [Hop], start: Place, end: Place) -> Bool {
  hops.size > 0
    and hops[0].from() == start
    and hops[hops.size - 1].to() == end
    and every i in 1..hops.size { hops[i - 1].to() == hops[i].from() }
}

pub fn hops_to(place: Destination) -> List<Hop> {
  claim joins(result, :island, place)

  List.filled_by(Int(place), i => Hop { mode: Mode.all[i], direction: :outward })
}

pub fn hops_home(place: Destination) -> List<Hop> {
  claim joins(result, place, :island)

  List.filled_by(Int(place), i => Hop { mode: Mode.all[Int(place) - 1 - i], direction: :homeward })
}

// There are none from a place to itself.
pub fn hops_between(start: Place, end: Place) -> List<Hop> {
  claim if start == end { result.is_empty() } else { joins(result, start, end) }

  (from, to) = (Int(start), Int(end))
  if from <= to {
    List.filled_by(to - from, i => Hop { mode: Mode.all[from + i], direction: :outward })
  } else {
    List.filled_by(from - to, i => Hop { mode: Mode.all[from - 1 - i], direction: :homeward })
  }
}
