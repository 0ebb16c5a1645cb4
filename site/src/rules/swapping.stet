// Suggests which weekends on call to swap, and the nights and relief to go with them.
import ./commitment { Bend, Commitment, Terms }
import ./outlook { Outlook }
import ./rota { Weekend }
import ./trial { Bench, Trial, any_nights }

// The first is no swap at all, which the others are judged against.
const choices: List<List<Weekend>> = [[], [:first], [:third], [:first, :third]]

// What would be bent, beyond what's already agreed. `nights` is 0 if their limit stays as it is.
data Plan { weekends: List<Weekend> = [], adds_relief: Bool = false, nights: Size = 0 }

fn Plan.extras(self) -> List<Bend> {
  var bends = List<Bend>()
  if @adds_relief { bends.push(:relief) }
  if @nights > 0 { bends.push(:extra_nights(@nights)) }
  bends
}

fn Plan.bends_less_than(self, other: Plan) -> Bool {
  self != other
    and @weekends.all(it => other.weekends.has(it))
    and (other.adds_relief or not @adds_relief)
    and @nights <= other.nights
}

type Comparison { trials: Map<Plan, Trial> = Map() }

// The swap that gains the most dates, with the least else bent, if any swap gains one.
pub fn best_swap(outlook: Outlook, commitment: Commitment) -> Trial? {
  terms = commitment.terms(outlook.answers.household, :summer)
  swapped = outlook.answers.swapped()
  if not terms.party.has(:doctor) or swapped == Weekend.all { return none }

  // A swap changes what the commitments above keep, so each one needs a bench of its own.
  var comparison = Comparison {}
  for weekends in choices.filter(choice => not choice.any(it => swapped.has(it))) {
    comparison.add(weekends, Bench(outlook.answers, commitment, also_swapped: weekends), terms)
  }

  best = try comparison.best()
  Trial { ..comparison.of(best), bends: [Bend.swap(best.weekends)] + best.extras() }
}

// Every limit on nights is tried, since a long trip can take the relief that two short ones need.
fn Comparison.add(edit self, weekends: [Weekend], bench: Bench, terms: Terms) {
  for adds_relief in [false, true] {
    if adds_relief and terms.may_use_relief { continue }

    unlimited = Plan { weekends: copy weekends, adds_relief, nights: any_nights }
    most = bench.try_with(unlimited.extras()).extra_nights.max() else 0
    for nights in 0..=most {
      if 0 < nights <= terms.extra_nights { continue }

      plan = Plan { weekends: copy weekends, adds_relief, nights }
      @trials[plan] = bench.try_with(plan.extras())
    }
  }
}

// A plan with more nights than any of its trips can use goes just as one with fewer does.
fn Comparison.of(self, plan: Plan) -> read Trial {
  var tried = plan
  while not @trials.has(tried) { tried.nights -= 1 }
  @trials.get(tried) else never
}

fn Comparison.lost(self, plan: Plan) -> Int { @of(plan).lost }

fn Comparison.best(self) -> Plan? {
  plans = @trials.keys()
  worthwhile = plans.filter(plan => {
    not plan.weekends.is_empty()
      and plans.all(other => not other.bends_less_than(plan) or @improves_on(plan, other))
  })

  worthwhile.min_by(
    plan => (@lost(plan) + @incidental(plan), plan.extras().size, @of(plan).burden())
  )
}

// Whether a plan keeps more dates than one that bends less, or as many where the other is short of
// a weekend, and only makes up for that with relief.
fn Comparison.improves_on(self, plan: Plan, lesser: Plan) -> Bool {
  if @lost(plan) != @lost(lesser) { return @lost(plan) < @lost(lesser) }

  plan.extras() == lesser.extras()
    and @lost(Plan { ..plan, adds_relief: false }) < @lost(Plan { ..lesser, adds_relief: false })
}

// How many of the dates that a plan adds owe nothing to its swap. Those are no reason for an extra.
fn Comparison.incidental(self, plan: Plan) -> Int {
  (unbent, unswapped) = (Plan {}, Plan { ..plan, weekends: [] })
  @of(plan).kept.count(date => {
    not plan.weekends.any(it => it.span().overlaps(date.away))
      and @of(unswapped).keeps(date)
      and not @of(unbent).keeps(date)
  })
}
