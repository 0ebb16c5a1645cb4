// A date is one time that a commitment comes round, whatever becomes of it.
import ./clock { Span }
import ./household { Person }
import ./route { Destination }

// A commitment's dates differ only in their spans, so code that's about one commitment has just
// those.
pub data Date { commitment_id: Int, party: List<Person>, place: Destination, span: Span }

// Whether someone would be needed for both at the same time.
pub fn Date.clashes_with(self, other: Date) -> Bool {
  @span.overlaps(other.span)
    and @commitment_id != other.commitment_id
    and @party.any(person => other.party.has(person))
}
