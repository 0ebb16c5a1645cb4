// Tries one commitment with different bends, without planning the whole household each time.
import ./answers { Answers }
import ./commitment { Bend, Commitment }
import ./household { Household }
import ./month { Month, plan_with_swaps }
import ./planner { keep }
import ./season { Season }

// More nights than any trip can take.
pub const any_nights = 99

// `before` has only the commitments that come ahead of this one, since the rest can affect it
// only by their swaps.
pub type Bench { commitment: Commitment, household: Household, before: List<Month> }

pub fn Bench.new(answers: Answers, commitment: Commitment) -> Bench {
  position =
    answers.commitments.find_where(it => it.id == commitment.id) else panic("it isn't saved")
  ahead = Answers { ..answers, commitments: answers.commitments[..position] }
  Bench {
    commitment,
    household: answers.household,
    before: Season.all.map(season => plan_with_swaps(ahead, season, answers.swapped())),
  }
}

// The totals are for both months. `extra_nights` has a number for each trip.
pub data Trial { bends: List<Bend>, missed: Int = 0, relief: Int = 0, extra_nights: List<Int> = [] }

pub fn Trial.burden(self) -> Int { @relief + @extra_nights.sum() }

pub fn Bench.try_with(self, bends: [Bend]) -> Trial {
  var trial = Trial { bends }
  for month in @before {
    terms = @commitment.bent(bends).terms(@household, month.season)
    var diary = copy month.diary
    trial.missed += keep(edit diary, terms, terms.schedule.occasions()).size
    trial.relief += diary.covered.size - month.diary.covered.size
    trial.extra_nights.append(
      diary.bookings[month.diary.bookings.size..].map(it => it.extra_nights(month.diary.bookings))
    )
  }

  trial
}
