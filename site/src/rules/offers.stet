// What's offered for a commitment that loses dates, and what each offer would do to the others.
import ./commitment { Bend, Commitment }
import ./ideas { ideas_for }
import ./outlook { Outlook, score, tally }
import ./season { Season }

// The commitments that the page still has to ask about.
pub fn unsettled(outlook: Outlook) -> List<Commitment> {
  outlook.answers.current().filter(it => dates_in_question(outlook, it) > 0)
}

// The dates that a commitment loses, unless the applicant has agreed to miss them.
fn dates_in_question(outlook: Outlook, commitment: Commitment) -> Int {
  if commitment.bends.has(:let_go) { 0 } else { outlook.lost([commitment]) }
}

// Some bends, the commitment with them, and how both months would then go.
pub data Offer { bends: List<Bend>, commitment: Commitment, outlook: Outlook }

fn Offer.new(now: Outlook, commitment: Commitment, bends: [Bend]) -> Offer {
  var answers = copy now.answers
  answers.bend(commitment.id, bends)
  Offer { bends, commitment: commitment.bent(bends), outlook: Outlook(answers) }
}

// Every idea is judged in the same way: the whole household is planned with it, and it's offered if
// that leaves fewer dates in question. Letting go always does, since it leaves none.
pub fn offers(now: Outlook, commitment: Commitment) -> List<Offer> {
  in_question = dates_in_question(now, commitment)
  ideas_for(now, commitment)
    .map(bends => Offer(now, commitment, bends))
    .filter(offer => dates_in_question(offer.outlook, offer.commitment) < in_question)
}

// What an offer would cost another commitment, which may be nothing.
pub data SideEffect { commitment: Commitment, keeps_less: Bool, relief_rises: List<ReliefRise> }

// A commitment's relief shifts in one month, as the ledger counts them.
pub data ReliefRise { season: Season, before: Int, after: Int }

// There's one for each other commitment that's tried, in the applicant's order.
pub fn Offer.side_effects(self, now: Outlook) -> List<SideEffect> {
  claim result.map(it => it.commitment)
    == now.answers.current().filter(it => it.id != @commitment.id)

  // It keeps less just if it would keep fewer dates or lose more, in either month.
  claim every effect in result {
    other = effect.commitment
    effect.keeps_less == any season: Season {
      tally(@outlook.month(season), [other], :kept) < tally(now.month(season), [other], :kept)
        or tally(@outlook.month(season), [other], :lost) > tally(now.month(season), [other], :lost)
    }
  }

  // Its rises are just the months in which it would take more relief.
  claim every effect in result {
    every rise: ReliefRise {
      effect.relief_rises.has(rise)
        == (rise.before == now.month(rise.season).relief_for(effect.commitment.id)
          and rise.after == @outlook.month(rise.season).relief_for(effect.commitment.id)
          and rise.before < rise.after)
    }
  }

  others = now.answers.current().filter(it => it.id != @commitment.id)
  others.map(other => SideEffect {
    commitment: other,
    keeps_less: is_less_kept([other], now, @outlook),
    relief_rises: relief_rises(other, now, @outlook),
  })
}

fn is_less_kept(commitments: [Commitment], before: Outlook, after: Outlook) -> Bool {
  Season.all.any(season => {
    (now, then) =
      (score(before.month(season), commitments), score(after.month(season), commitments))
    then.kept < now.kept or then.lost > now.lost
  })
}

fn relief_rises(commitment: Commitment, before: Outlook, after: Outlook) -> List<ReliefRise> {
  both = Season.all.map(season => ReliefRise {
    season,
    before: before.month(season).relief_for(commitment.id),
    after: after.month(season).relief_for(commitment.id),
  })

  both.filter(it => it.before < it.after)
}
