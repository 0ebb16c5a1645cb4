// Suggests which weekends on call to swap, and the nights and relief to go with them.
import ./commitment { Bend, Commitment, Terms }
import ./outlook { Outlook }
import ./rota { Weekend }
import ./trial { Bench, Trial, any_nights }

// The first is no swap at all, which the others are judged against.
const choices: List<List<Weekend>> = [[], [:first], [:third], [:first, :third]]

// A swap and all that would be bent with it, beyond what's already agreed. `nights` is 0 if their
// limit stays as it is.
data Deal { weekends: List<Weekend> = [], adds_relief: Bool = false, nights: Size = 0 }

fn Deal.extras(self) -> List<Bend> {
  var bends = List<Bend>()
  if @adds_relief { bends.push(:relief) }
  if @nights > 0 { bends.push(:extra_nights(@nights)) }
  bends
}

fn Deal.bends_less_than(self, other: Deal) -> Bool {
  self != other
    and @weekends.all(it => other.weekends.has(it))
    and (other.adds_relief or not @adds_relief)
    and @nights <= other.nights
}

type Comparison { trials: Map<Deal, Trial> = Map() }

// The swap that gains the most dates, with the least else bent, if any swap gains one.
pub fn best_swap(outlook: Outlook, commitment: Commitment) -> Trial? {
  terms = commitment.terms_in_either_month(outlook.answers.household)
  swapped = outlook.answers.swapped()
  if not terms.party.has(:doctor) or swapped == Weekend.all { return none }

  // A swap changes what the commitments above keep, so each one needs a bench of its own.
  var comparison = Comparison {}
  for weekends in choices.filter(choice => not choice.any(it => swapped.has(it))) {
    comparison.add(weekends, Bench(outlook.answers, commitment, also_swapped: weekends), terms)
  }

  best = try comparison.best()
  Trial { ..comparison.of(best), bends: [Bend.swap(best.weekends)] + best.extras() }
}

// Every limit on nights is tried, since a long trip can take the relief that two short ones need.
fn Comparison.add(edit self, weekends: [Weekend], bench: Bench, terms: Terms) {
  for adds_relief in [false, true] {
    if adds_relief and terms.may_use_relief { continue }

    unlimited = Deal { weekends: copy weekends, adds_relief, nights: any_nights }
    most = bench.try_with(unlimited.extras()).extra_nights.max() else 0
    for nights in 0..=most {
      if 0 < nights <= terms.extra_nights { continue }

      deal = Deal { weekends: copy weekends, adds_relief, nights }
      @trials[deal] = bench.try_with(deal.extras())
    }
  }
}

// A deal with more nights than any of its trips can use goes just as one with fewer does.
fn Comparison.of(self, deal: Deal) -> read Trial {
  var tried = deal
  while not @trials.has(tried) { tried.nights -= 1 }
  @trials.get(tried) else never
}

fn Comparison.lost(self, deal: Deal) -> Int { @of(deal).lost }

fn Comparison.best(self) -> Deal? {
  deals = @trials.keys()
  worthwhile = deals.filter(deal => {
    not deal.weekends.is_empty()
      and deals.all(other => not other.bends_less_than(deal) or @improves_on(deal, other))
  })

  worthwhile.min_by(
    deal => (@lost(deal) + @incidental(deal), deal.extras().size, @of(deal).burden())
  )
}

// Whether a deal keeps more dates than one that bends less, or as many where the other is short of
// a weekend, and only makes up for that with relief.
fn Comparison.improves_on(self, deal: Deal, lesser: Deal) -> Bool {
  if @lost(deal) != @lost(lesser) { return @lost(deal) < @lost(lesser) }

  deal.extras() == lesser.extras()
    and @lost(Deal { ..deal, adds_relief: false }) < @lost(Deal { ..lesser, adds_relief: false })
}

// How many of the dates that a deal adds owe nothing to its swap. Those are no reason for an extra.
fn Comparison.incidental(self, deal: Deal) -> Int {
  (unbent, unswapped) = (Deal {}, Deal { ..deal, weekends: [] })
  @of(deal).kept.count(date => {
    not deal.weekends.any(it => it.span().overlaps(date.away))
      and @of(unswapped).keeps(date)
      and not @of(unbent).keeps(date)
  })
}
