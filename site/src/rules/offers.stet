// Works out what could bend, by trying each idea and keeping those that help.
import ./commitment { Bend, Commitment }
import ./household { can_go_online, can_travel }
import ./outlook { Outlook, score, tally }
import ./rescheduling { Fitting, easier_days, fitted_hours, without_unreachable_hours }
import ./season { Season }
import ./swapping { best_swap }
import ./trial { Bench, Trial, any_nights }

const most_ideas = 4

// Some bends, the commitment with them, and how both months would then go.
pub data Offer { bends: List<Bend>, commitment: Commitment, outlook: Outlook }

// The other commitments that an offer would squeeze out, such as by a clash or by taking relief.
pub fn Offer.harms(self, now: Outlook) -> List<Commitment> {
  // The applicant is warned of just those that would keep fewer dates or lose more, in either
  // month.
  claim every other in now.answers.current() {
    keeps_less = any season: Season {
      tally(@outlook.month(season), [other], :kept) < tally(now.month(season), [other], :kept)
        or tally(@outlook.month(season), [other], :lost) > tally(now.month(season), [other], :lost)
    }

    result.has(other) == (other.id != @commitment.id and keeps_less)
  }

  others = now.answers.current().filter(it => it.id != @commitment.id)
  others.filter(other => is_less_kept([other], @outlook, now))
}

fn is_less_kept(commitments: [Commitment], after: Outlook, before: Outlook) -> Bool {
  Season.all.any(season => {
    (then, now) =
      (score(after.month(season), commitments), score(before.month(season), commitments))
    then.kept < now.kept or then.lost > now.lost
  })
}

// A commitment's relief shifts in one month, as the ledger counts them.
pub data ReliefRise { season: Season, before: Int, after: Int }

// The months in which another commitment would take more relief.
pub fn Offer.relief_rises(self, now: Outlook, id: Int) -> List<ReliefRise> {
  claim every rise: ReliefRise {
    result.has(rise)
      == (id != @commitment.id
        and rise.before == now.month(rise.season).relief_for(id)
        and rise.after == @outlook.month(rise.season).relief_for(id)
        and rise.before < rise.after)
  }

  if id == @commitment.id { return [] }
  both = Season.all.map(season => ReliefRise {
    season,
    before: now.month(season).relief_for(id),
    after: @outlook.month(season).relief_for(id),
  })

  both.filter(it => it.before < it.after)
}

// The commitments that fail somewhere, and that the applicant hasn't finished with.
pub fn unsettled(outlook: Outlook) -> List<Commitment> {
  outlook.answers.current().filter(it => outlook.lost([it]) > 0 and not it.bends.has(:let_go))
}

// The most helpful come first, and the last is always to let it go.
pub fn offers(outlook: Outlook, commitment: Commitment) -> List<Offer> {
  lost_now = outlook.lost([commitment])
  var chosen = helpful(trials(outlook, commitment), lost_now)
  if best_swap(outlook, commitment) is some(swap) { chosen.push(swap) }
  var ideas =
    chosen.sorted_by(rank).map(trial => without_unreachable_hours(outlook, commitment, trial.bends))

  party = commitment.terms_in_either_month(outlook.answers.household).party
  if can_go_online(party) { ideas.push([:online]) }
  ideas.push([:let_go])

  all = ideas.map(bends => {
    var answers = copy outlook.answers
    answers.bend(commitment.id, bends)
    Offer { bends, commitment: commitment.bent(bends), outlook: Outlook(answers) }
  })

  // Going online doesn't help a date whose hours are taken. Nor may an idea that has just lost its
  // unreachable hours, if those would have let a date go online.
  all.filter(
    offer => offer.bends == [Bend.let_go] or offer.outlook.lost([offer.commitment]) < lost_now
  )
}

// Each change of plan is tried by itself, with relief, with more nights away, and with both.
fn trials(outlook: Outlook, commitment: Commitment) -> List<Trial> {
  bench = Bench(outlook.answers, commitment)
  terms = commitment.terms_in_either_month(outlook.answers.household)
  var plans = changes(outlook, commitment)
  if terms.party.has(:doctor) {
    if not terms.may_use_relief { plans.append(plans.map(plan => plan + [Bend.relief])) }
    if can_travel(terms.party.filter(person => person != :doctor)) { plans.push([:without_doctor]) }
  }

  plans.flat_map(plan => [bench.try_with(plan)] + with_more_nights(bench, plan, terms.extra_nights))
}

// The first is no change at all. A school won't change its days or hours for one pupil.
fn changes(outlook: Outlook, commitment: Commitment) -> List<List<Bend>> {
  var plans = [List<Bend>()].list()
  if commitment.topic == :school { return plans }
  for fitting in Fitting.all {
    plans.push_unique(fitted_hours(outlook, commitment, fitting))
  }

  if easier_days(outlook.answers, commitment) is some(move) { plans.push([move]) }
  plans
}

// Tries the fewest nights that would add a trip, and the most that any trip needs.
fn with_more_nights(bench: Bench, plan: [Bend], limit: Int) -> List<Trial> {
  needed =
    bench.try_with(plan + [Bend.extra_nights(any_nights)]).extra_nights.filter(it => it > limit)
  var limits = List<Size>()
  for nights in [needed.min(), needed.max()].filter_map(it => it) { limits.push_unique(nights) }
  limits.map(nights => bench.try_with(plan + [Bend.extra_nights(nights)]))
}

fn rank(trial: Trial) -> (Int, Int, Int, Int) {
  (trial.lost, kinds(trial).size, trial.online, trial.burden())
}

fn helpful(trials: [Trial], lost_now: Int) -> List<Trial> {
  better = trials.filter(trial => trial.lost < lost_now)
  var chosen = List<Trial>()
  for trial in better.sorted_by(rank) {
    if not chosen.any(earlier => makes_pointless(earlier, trial)) { chosen.push(trial) }
  }

  chosen[..min(chosen.size, most_ideas)]
}

// A trial is pointless if it bends all that a better one does. But a lower limit on nights is a
// real choice, so that's offered too.
fn makes_pointless(better: Trial, other: Trial) -> Bool {
  if other.bends is [:extra_nights(_)] and better.lost < other.lost { return false }
  kinds(other).has_all(kinds(better))
}

fn kinds(trial: Trial) -> Set<Text> { Set.of(trial.bends.map(bend => bend.name)) }
