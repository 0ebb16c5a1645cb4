// What becomes of each commitment in the two months.
import ./answers { Answers }
import ./clock { Span }
import ./commitment { Commitment }
import ./household { can_go_online }
import ./month { Month, plan_month }
import ./planner { Attempt }
import ./season { Season }

pub table Fate | label: Str {
  kept         | "kept"
  online       | "done online"
  lost         | "can't be kept"
}

// One occasion, with the trip that keeps it or the one that it would have taken.
pub data Outcome { occasion: Span, fate: Fate, attempt: Attempt }

// A commitment's occasions, in order.
pub fn outcomes(month: Month, commitment: Commitment) -> List<Outcome> {
  // An occasion is only called kept if a trip in the diary is there for it.
  claim every outcome in result {
    if outcome.fate == :kept {
      month.diary.bookings.has(outcome.attempt.booking)
        and outcome.attempt.booking.occasions.has(outcome.occasion)
        and outcome.attempt.booking.is_possible(month.diary.running.value)
    }
  }

  kept = month.bookings_for(commitment.id).flat_map(booking => {
    attempt = Attempt { booking, is_too_long: false, refusal: none }
    booking.occasions.map(occasion => Outcome { occasion, fate: :kept, attempt })
  })

  missed = month.misses_for(commitment.id).map(miss => {
    is_online = commitment.bends.has(:online) and can_go_online(miss.attempt.booking.party)
    Outcome {
      occasion: miss.occasion,
      fate: if is_online { :online } else { :lost },
      attempt: miss.attempt,
    }
  })

  (kept + missed).sorted_by(outcome => outcome.occasion.from)
}

pub data Score { kept: Int, online: Int, lost: Int }

pub fn Score.total(self) -> Int { @kept + @online + @lost }

pub fn score(month: Month, commitments: [Commitment]) -> Score {
  fates = commitments.flat_map(commitment => outcomes(month, commitment).map(it => it.fate))
  Score {
    kept: fates.count(fate => fate == :kept),
    online: fates.count(fate => fate == :online),
    lost: fates.count(fate => fate == :lost),
  }
}

// Both months, and the answers that they come from.
pub data Outlook { answers: Answers, months: List<Month> }

pub fn Outlook.new(answers: Answers) -> Outlook {
  Outlook { answers, months: Season.all.map(season => plan_month(answers, season)) }
}

pub fn Outlook.month(self, season: Season) -> read Month { @months[Int(season)] }

// How many occasions of these commitments can't be kept, in the two months together.
pub fn Outlook.lost(self, commitments: [Commitment]) -> Int {
  @months.sum(month => score(month, commitments).lost)
}
