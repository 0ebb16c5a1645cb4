// Everything that the applicant has told us.
import json { Json }
import ./commitment { Commitment }
import ./household { Household }
import ./season { Weather }

pub const usual_relief = 4
pub const max_relief = 12

pub type ReliefShifts = Int where 0 <= it <= max_relief

// Where two commitments clash or compete for relief, the one that's listed first is kept.
pub data Answers is Json {
  household: Household = Household {},
  commitments: List<Commitment> = [],
  weather: Weather = :ordinary,
  relief_limit: ReliefShifts = usual_relief,
}

// The commitments that someone in the household is there to keep.
pub fn Answers.current(self) -> List<Commitment> {
  @commitments.filter(commitment => commitment.applies_to(@household))
}
