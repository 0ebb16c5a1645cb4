// Finds a way along the route, one leg after another.
import ./route { Hop, Leg }

// Whether these legs all run, take these hops, and leave time to board at every change.
pub spec fn is_workable(legs: [Leg], hops: [Hop], running: [Leg]) -> Bool {
  legs.size == hops.size
    and every i in 0..legs.size { legs[i].hop == hops[i] and running.has(legs[i]) }
    and every i in 1..legs.size { legs[i - 1].arrives() <= legs[i].boards() }
}

// The journey that arrives soonest, for someone who can't set out before `ready`.
pub fn earliest(running: [Leg], hops: [Hop], ready: Int) -> List<Leg>? {
  require hops.size > 0
  claim if result is some(legs) {
    is_workable(legs, hops, running) and ready <= legs[0].boards()
  }

  claim every rival: List<Leg> {
    if is_workable(rival, hops, running) and ready <= rival[0].boards() {
      result is some(legs) and legs[legs.size - 1].arrives() <= rival[rival.size - 1].arrives()
    }
  }

  var legs = List<Leg>(), free_at = ready
  for at, hop in hops {
    // The legs so far are workable, and no rival has got this far any sooner.
    invariant is_workable(legs, hops[..at], running)
    invariant if at == 0 {
      free_at == ready
    } else {
      free_at == legs[at - 1].arrives() and ready <= legs[0].boards()
    }

    invariant every rival: List<Leg> {
      if at > 0 and is_workable(rival, hops, running) and ready <= rival[0].boards() {
        free_at <= rival[at - 1].arrives()
      }
    }

    leg = try first_after(running, hop, free_at)
    legs.push(leg)
    free_at = leg.arrives()
  }

  legs
}

// The journey that sets out last, for someone who has to arrive by `due`.
pub fn latest(running: [Leg], hops: [Hop], due: Int) -> List<Leg>? {
  require hops.size > 0
  claim if result is some(legs) {
    is_workable(legs, hops, running) and legs[legs.size - 1].arrives() <= due
  }

  claim every rival: List<Leg> {
    if is_workable(rival, hops, running) and rival[rival.size - 1].arrives() <= due {
      result is some(legs) and rival[0].departs <= legs[0].departs
    }
  }

  last = try last_before(running, hops[hops.size - 1], due)
  if hops.size == 1 { return [last] }

  // Any rival, without its last leg, is a rival to the earlier legs.
  prove every rival: List<Leg> {
    if is_workable(rival, hops, running) and rival[rival.size - 1].arrives() <= due {
      is_workable(rival[..rival.size - 1], hops[..hops.size - 1], running)
        and rival[..rival.size - 1][rival.size - 2].arrives() <= last.boards()
    }
  }

  earlier = try latest(running, hops[..hops.size - 1], last.boards())
  earlier + [last]
}

fn first_after(running: [Leg], hop: Hop, ready: Int) -> Leg? {
  claim if result is some(leg) {
    running.has(leg) and leg.hop == hop and ready <= leg.boards()
  }

  claim every other in running {
    if other.hop == hop and ready <= other.boards() {
      result is some(leg) and leg.departs <= other.departs
    }
  }

  running.filter(leg => leg.hop == hop and ready <= leg.boards()).min_by(leg => leg.departs)
}

fn last_before(running: [Leg], hop: Hop, due: Int) -> Leg? {
  claim if result is some(leg) { running.has(leg) and leg.hop == hop and leg.arrives() <= due }
  claim every other in running {
    if other.hop == hop and other.arrives() <= due {
      result is some(leg) and other.departs <= leg.departs
    }
  }

  running.filter(leg => leg.hop == hop and leg.arrives() <= due).max_by(leg => leg.departs)
}
