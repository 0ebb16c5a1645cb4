// Thinks of what could bend for a commitment. An idea is some bends that would be agreed together,
// and offers.stet decides which ideas are offered.
import ./commitment { Bend, Commitment }
import ./household { can_go_online, can_travel }
import ./outlook { Outlook }
import ./rescheduling { Fitting, easier_days, fitted_hours, without_unreachable_hours }
import ./swapping { best_swap }
import ./trial { Bench, Trial, any_nights }

const shortlist_size = 4

// They're in the order that they'd be offered in.
pub fn ideas_for(outlook: Outlook, commitment: Commitment) -> List<List<Bend>> {
  ways_to_go(outlook, commitment) + ways_not_to_go(outlook, commitment)
}

// The most helpful come first. A swap doesn't take up a place on the shortlist.
fn ways_to_go(outlook: Outlook, commitment: Commitment) -> List<List<Bend>> {
  var best = shortlist(trials(outlook, commitment), outlook.lost([commitment]))
  if best_swap(outlook, commitment) is some(swap) { best.push(swap) }
  best.sorted_by(rank).map(trial => without_unreachable_hours(outlook, commitment, trial.bends))
}

fn ways_not_to_go(outlook: Outlook, commitment: Commitment) -> List<List<Bend>> {
  party = commitment.terms_in_either_month(outlook.answers.household).party
  if can_go_online(party) { [[:online], [:let_go]] } else { [[:let_go]] }
}

// Each change of days or hours is tried by itself, with relief, with more nights away, and with
// both.
fn trials(outlook: Outlook, commitment: Commitment) -> List<Trial> {
  bench = Bench(outlook.answers, commitment)
  terms = commitment.terms_in_either_month(outlook.answers.household)
  var ideas = changes(outlook, commitment)
  if terms.party.has(:doctor) {
    if not terms.may_use_relief { ideas.append(ideas.map(idea => idea + [Bend.relief])) }
    if can_travel(terms.party.filter(person => person != :doctor)) { ideas.push([:without_doctor]) }
  }

  ideas.flat_map(idea => [bench.try_with(idea)] + with_more_nights(bench, idea, terms.extra_nights))
}

// The first is no change at all. A school won't change its days or hours for one pupil.
fn changes(outlook: Outlook, commitment: Commitment) -> List<List<Bend>> {
  var ideas = [List<Bend>()].list()
  if commitment.topic == :school { return ideas }
  for fitting in Fitting.all {
    ideas.push_unique(fitted_hours(outlook, commitment, fitting))
  }

  if easier_days(outlook.answers, commitment) is some(move) { ideas.push([move]) }
  ideas
}

// Tries the fewest nights that would add a trip, and the most that any trip needs.
fn with_more_nights(bench: Bench, idea: [Bend], limit: Int) -> List<Trial> {
  needed =
    bench.try_with(idea + [Bend.extra_nights(any_nights)]).extra_nights.filter(it => it > limit)
  var limits = List<Size>()
  for nights in [needed.min(), needed.max()].filter_map(it => it) { limits.push_unique(nights) }
  limits.map(nights => bench.try_with(idea + [Bend.extra_nights(nights)]))
}

fn rank(trial: Trial) -> (Int, Int, Int, Int) {
  (trial.lost, kinds(trial).size, trial.online, trial.burden())
}

// Planning the whole household is slow, so only the best few that gain a date go on to that.
fn shortlist(trials: [Trial], lost_now: Int) -> List<Trial> {
  better = trials.filter(trial => trial.lost < lost_now)
  var chosen = List<Trial>()
  for trial in better.sorted_by(rank) {
    if not chosen.any(earlier => makes_pointless(earlier, trial)) { chosen.push(trial) }
  }

  chosen[..min(chosen.size, shortlist_size)]
}

// A trial is pointless if it bends all that a better one does. But a lower limit on nights is a
// real choice, so that's offered too.
fn makes_pointless(better: Trial, other: Trial) -> Bool {
  if other.bends is [:extra_nights(_)] and better.lost < other.lost { return false }
  kinds(other).has_all(kinds(better))
}

fn kinds(trial: Trial) -> Set<Text> { Set.of(trial.bends.map(bend => bend.name)) }
