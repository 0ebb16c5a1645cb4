// Tries one commitment with different bends, without planning the whole household each time.
import ./answers { Answers }
import ./clock { Span }
import ./commitment { Bend, Commitment }
import ./household { Household }
import ./month { Month, plan_with_swaps }
import ./planner { settle }
import ./rota { Weekend }
import ./season { Season }

// More nights than any trip can take.
pub const any_nights = 99

// `before` has only the commitments that come ahead of this one, since the rest can affect it
// only by their swaps.
pub type Bench { commitment: Commitment, household: Household, before: List<Month> }

pub fn Bench.new(answers: Answers, commitment: Commitment, also_swapped: [Weekend] = []) -> Bench {
  position =
    answers.commitments.find_where(it => it.id == commitment.id) else panic("it isn't saved")
  ahead = Answers { ..answers, commitments: answers.commitments[..position] }
  swapped = answers.swapped() + also_swapped
  Bench {
    commitment,
    household: answers.household,
    before: Season.all.map(season => plan_with_swaps(ahead, season, swapped)),
  }
}

// `away` is the time that its trip takes.
pub data KeptDate { season: Season, span: Span, away: Span }

// The totals are for both months. `extra_nights` has a number for each trip.
pub data Trial {
  bends: List<Bend>,
  lost: Int = 0,
  online: Int = 0,
  relief: Int = 0,
  extra_nights: List<Int> = [],
  kept: List<KeptDate> = [],
}

pub fn Trial.burden(self) -> Int { @relief + @extra_nights.sum() }

pub fn Trial.keeps(self, date: KeptDate) -> Bool {
  @kept.any(it => it.season == date.season and it.span == date.span)
}

pub fn Bench.try_with(self, bends: [Bend]) -> Trial {
  // The rota was settled when the bench was made.
  require not bends.any(bend => bend is :swap(_))

  // Going online is an offer of its own, so no other gets the credit for making that possible.
  is_online = @commitment.terms_in_either_month(@household).goes_online()
  var trial = Trial { bends }
  for month in @before {
    var terms = @commitment.bent(bends).terms(@household, month.season)
    terms.may_go_online = is_online
    var diary = copy month.diary
    settle(edit diary, terms)
    trial.lost += diary.lost.size - month.diary.lost.size
    trial.online += diary.online.size - month.diary.online.size
    trial.relief += diary.covered.size - month.diary.covered.size
    for booking in diary.bookings[month.diary.bookings.size..] {
      trial.extra_nights.push(booking.extra_nights(month.diary.bookings))
      for span in booking.spans {
        trial.kept.push(KeptDate { season: month.season, span, away: booking.trip.away() })
      }
    }
  }

  trial
}
