// One time that a commitment comes round.
import ./clock { Span }
import ./household { Person }
import ./route { Destination }

// One date of a commitment.
pub data Engagement { commitment_id: Int, place: Destination, occasion: Span }

// It takes up its hours and no more, wherever its people are.
pub data OnlineDate { commitment_id: Int, party: List<Person>, occasion: Span }

pub fn OnlineDate.clashes_with(self, other: OnlineDate) -> Bool {
  @occasion.overlaps(other.occasion)
    and @commitment_id != other.commitment_id
    and @party.any(person => other.party.has(person))
}
