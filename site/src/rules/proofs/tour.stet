// Why going on never gets anyone further than a trip straight from home would. None of this runs.
part of tour

// Whether these legs get someone who's at one stop by `ready` to another by `due`.
spec fn is_way(
  legs: [Leg],
  start: Place,
  ready: Int,
  end: Place,
  due: Int,
  running: [Leg],
) -> Bool {
  if start == end { return legs.size == 0 and ready <= due }
  is_workable(legs, hops_between(start, end), running)
    and ready <= legs[0].boards()
    and legs[legs.size - 1].arrives() <= due
}

spec fn can_get(start: Place, ready: Int, end: Place, due: Int, running: [Leg]) -> Bool {
  opaque

  any legs: List<Leg> { is_way(legs, start, ready, end, due, running) }
}

proof fn by_way_of(legs: [Leg], start: Place, ready: Int, end: Place, due: Int, running: [Leg]) {
  require is_way(legs, start, ready, end, due, running)
  claim can_get(start, ready, end, due, running)
}

proof fn takes_time(legs: [Leg], hops: [Hop], running: [Leg]) {
  require is_workable(legs, hops, running) and legs.size <= 3
  claim every later in 0..legs.size {
    every earlier in 0..later { legs[earlier].arrives() <= legs[later].boards() }
  }
}

// There's only one route, so a way by some other place has a direct way within it.
proof fn splice(
  there: [Leg],
  onward: [Leg],
  start: Place,
  ready: Int,
  via: Place,
  midway: Int,
  end: Place,
  due: Int,
  running: [Leg],
) {
  require is_way(there, start, ready, via, midway, running)
  require is_way(onward, via, midway, end, due, running)
  claim can_get(start, ready, end, due, running)

  (a, b, c) = (Int(start), Int(via), Int(end))
  if a != b { takes_time(there, hops_between(start, via), running) }
  if b != c { takes_time(onward, hops_between(via, end), running) }
  prove there.size == (a - b).abs() and onward.size == (b - c).abs()
  prove ready <= midway <= due
  if a == c {
    by_way_of([], start, ready, end, due, running)
  } else if a == b {
    by_way_of(onward, start, ready, end, due, running)
  } else if b == c {
    by_way_of(there, start, ready, end, due, running)
  } else if a < b < c or c < b < a {
    prove is_workable(there + onward, hops_between(start, end), running)
    by_way_of(there + onward, start, ready, end, due, running)
  } else if a < c < b or b < c < a {
    prove is_workable(there[..(a - c).abs()], hops_between(start, end), running)
    by_way_of(there[..(a - c).abs()], start, ready, end, due, running)
  } else {
    prove is_workable(onward[(a - b).abs()..], hops_between(start, end), running)
    by_way_of(onward[(a - b).abs()..], start, ready, end, due, running)
  }
}

proof fn goes_through(
  start: Place,
  ready: Int,
  via: Place,
  arrived: Int,
  leaving: Int,
  end: Place,
  due: Int,
  running: [Leg],
) {
  require can_get(start, ready, via, arrived, running) and arrived <= leaving
  require can_get(via, leaving, end, due, running)
  claim can_get(start, ready, end, due, running)

  prove every there: List<Leg> {
    every onward: List<Leg> {
      if is_way(there, start, ready, via, arrived, running)
          and is_way(onward, via, leaving, end, due, running) {
        can_get(start, ready, end, due, running)
      }
    }
  } by {
    splice(there, onward, start, ready, via, leaving, end, due, running)
  }
}

// The times at which a tour's ferries get to the port and leave it.
spec fn Tour.lands(self) -> Int { @outward[0].arrives() }

spec fn Tour.sails(self) -> Int { @homeward[@homeward.size - 1].boards() }

proof fn reached_from_the_port(tour: Tour, at: Int, running: [Leg]) {
  require tour.is_possible(running) and 0 <= at < tour.dates.size

  spec date = tour.dates[at]
  claim can_get(:port, tour.lands(), date.place, date.span.from - 10, running)

  due = date.span.from - 10
  if at == 0 {
    by_way_of(tour.outward[1..], :port, tour.lands(), date.place, due, running)
  } else {
    (before, legs) = (tour.dates[at - 1], tour.between[at - 1])
    reached_from_the_port(tour, at - 1, running)
    arrived = before.span.from - 10
    goes_through(:port, tour.lands(), before.place, arrived, arrived, date.place, due, running)
  }
}

proof fn leaves_for_the_port(tour: Tour, at: Int, running: [Leg]) {
  require tour.is_possible(running) and 0 <= at < tour.dates.size

  spec date = tour.dates[at]
  claim can_get(date.place, date.span.until + 10, :port, tour.sails(), running)

  ready = date.span.until + 10
  if at == tour.between.size {
    by_way_of(
      tour.homeward[..tour.homeward.size - 1],
      date.place,
      ready,
      :port,
      tour.sails(),
      running,
    )
  } else {
    (legs, next) = (tour.between[at], tour.dates[at + 1])
    leaves_for_the_port(tour, at + 1, running)
    leaving = next.span.until + 10
    goes_through(date.place, ready, next.place, leaving, leaving, :port, tour.sails(), running)
  }
}

// A tour that keeps another's first date sets out no later, and likewise for its last.
pub proof fn is_away_as_long(tour: Tour, other: Tour, running: [Leg]) {
  require tour.is_possible(running) and other.is_shortest(running)
  claim if tour.dates.has(other.first()) { tour.away().from <= other.away().from }
  claim if tour.dates.has(other.last()) { other.away().until <= tour.away().until }

  if tour.dates.find(other.first()) is some(at) {
    (date, ferry) = (other.first(), tour.outward[0])
    due = date.span.from - 10
    reached_from_the_port(tour, at, running)
    by_way_of([ferry], :island, ferry.boards(), :port, tour.lands(), running)
    goes_through(
      :island,
      ferry.boards(),
      :port,
      tour.lands(),
      tour.lands(),
      date.place,
      due,
      running,
    )
    prove hops_between(:island, date.place) == hops_to(date.place)
  }

  if tour.dates.find(other.last()) is some(at) {
    (date, ferry) = (other.last(), tour.homeward[tour.homeward.size - 1])
    ready = date.span.until + 10
    leaves_for_the_port(tour, at, running)
    by_way_of([ferry], :port, tour.sails(), :island, ferry.arrives(), running)
    goes_through(
      date.place,
      ready,
      :port,
      tour.sails(),
      tour.sails(),
      :island,
      ferry.arrives(),
      running,
    )
    prove hops_between(date.place, :island) == hops_home(date.place)
    prove other.away().until <= tour.away().until
  }
}

// Whoever has time to go home between two dates would have time to go on.
pub proof fn could_go_on(earlier: Tour, first: Date, later: Tour, next: Date, running: [Leg]) {
  require earlier.is_possible(running) and earlier.dates.has(first)
  require later.is_possible(running) and later.dates.has(next)
  require earlier.away().until <= later.away().from
  claim can_go_on(first, next, running) and first.span.until < next.span.from

  (ready, due) = (first.span.until + 10, next.span.from - 10)
  leaves_for_the_port(earlier, earlier.dates.find(first) else 0, running)
  reached_from_the_port(later, later.dates.find(next) else 0, running)
  goes_through(first.place, ready, :port, earlier.sails(), later.lands(), next.place, due, running)
}

// A tour's dates begin in order, and end in order.
pub proof fn dates_are_in_order(tour: Tour, running: [Leg]) {
  require tour.is_possible(running)
  claim every date in tour.dates {
    tour.first().span.from <= date.span.from and date.span.until <= tour.last().span.until
  }

  claim tour.away().from < tour.away().until

  dates = tour.dates
  prove every i in 0..tour.between.size {
    dates[i].span.from <= dates[i + 1].span.from and dates[i].span.until <= dates[i + 1].span.until
  } by {
    prove leads_on(dates[i], tour.between[i], dates[i + 1], running)
  }

  prove every i in 0..dates.size { dates[0].span.from <= dates[i].span.from }
}
