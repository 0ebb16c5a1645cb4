// Everything that the applicant has told us.
import json { Json }
import ./commitment { Bend, Commitment }
import ./household { Household }
import ./rota { Weekend }
import ./season { Weather }

pub const usual_relief = 4
pub const max_relief = 12

pub type ReliefShifts = Int where 0 <= it <= max_relief

// Where two commitments clash or compete for relief, the one that's listed first is kept.
pub data Answers is Json {
  household: Household = Household {},
  commitments: List<Commitment> = [],
  weather: Weather = :ordinary,
  relief_limit: ReliefShifts = usual_relief,
  next_id: Int = 1,
}

// A trip names its commitment by id, so two with one id would be credited with each other's dates.
// This isn't a claim on the type, as that would make saved answers that break it unreadable.
pub spec fn Answers.is_numbered(self) -> Bool {
  @commitments.all_distinct(it => it.id) and @commitments.all(it => it.id < @next_id)
}

// The commitments that someone in the household is there to keep.
pub fn Answers.current(self) -> List<Commitment> {
  claim every commitment: Commitment {
    result.has(commitment) == (@commitments.has(commitment) and commitment.applies_to(@household))
  }

  claim if @is_numbered() { result.all_distinct(it => it.id) }

  @commitments.filter(commitment => commitment.applies_to(@household))
}

// Whether a commitment that's being tried has a swap that names this weekend.
pub spec fn Answers.has_agreed_to_swap(self, weekend: Weekend) -> Bool {
  any commitment in @commitments {
    commitment.applies_to(@household)
      and any bend in commitment.bends { bend is :swap(named) and named.has(weekend) }
  }
}

// A swap is agreed for one commitment, but changes the rota for all of them.
pub fn Answers.swapped(self) -> List<Weekend> {
  claim every weekend: Weekend { result.has(weekend) == @has_agreed_to_swap(weekend) }
  claim result.all_distinct(weekend => weekend)

  Weekend.all.filter(weekend => {
    @commitments.any(it => it.swaps(weekend) and it.applies_to(@household))
  })
}

// Older saved answers can have a move to just where a commitment was asked for.
pub fn Answers.without_moves_back(self) -> Answers {
  claim if @is_numbered() { result.is_numbered() }

  Answers { ..self, commitments: @commitments.map(it => it.without_moves_back()) }
}

pub fn Answers.unaccompanied(self) -> List<Commitment> {
  @commitments.filter(commitment => commitment.is_unaccompanied(@household))
}

pub fn Answers.find(self, id: Int) -> read Commitment? {
  @commitments.first_where(it => it.id == id)
}

pub fn Answers.title_of(self, id: Int) -> Text {
  @find(id)?.title else panic("a trip is for a commitment that isn't there")
}

pub fn Answers.add(edit self, commitment: Commitment) {
  claim if old @is_numbered() { @is_numbered() }

  @commitments.push(Commitment { ..commitment, id: @next_id })
  @next_id += 1
}

// Returns the commitment, or none if it had already gone.
pub fn Answers.remove(edit self, id: Int) -> Commitment? {
  claim if old @is_numbered() { @is_numbered() }
  claim every commitment in old @commitments { commitment.id == id or @commitments.has(commitment) }

  position = try @commitments.find_where(it => it.id == id)
  @commitments.remove(position)
}

// Undoes a removal. `ahead` has the ids of the commitments that came before this one. If the
// interview has been started again, its id may not be free, and it's added as a new one.
pub fn Answers.put_back(edit self, removed: Commitment, ahead: [Int]) {
  claim if old @is_numbered() { @is_numbered() }
  claim every commitment in old @commitments { @commitments.has(commitment) }

  if removed.id >= @next_id or @find(removed.id) is not none { return @add(removed) }
  last_ahead = @commitments.find_last_where(it => ahead.has(it.id))
  @commitments.insert(last_ahead.map(position => position + 1) else 0, removed)
}

// Saves a form that was opened on `original`, and returns the commitment as it's saved. If another
// tab has since changed or removed the original, this is added as a new one, so neither is lost.
pub fn Answers.save(edit self, original: Commitment, changed: Commitment) -> Commitment {
  require changed.id == original.id
  claim if old @is_numbered() { @is_numbered() }
  claim @commitments.has(result)
  claim result == Commitment { ..changed, id: result.id, bends: result.bends }
  claim every commitment in old @commitments {
    @commitments.has(commitment) or Commitment { ..commitment, bends: original.bends } == original
  }

  // Bends are answers to one question, so they outlast a change of name and nothing else.
  spec is_same_question =
    Commitment { ..original, title: changed.title, bends: changed.bends } == changed
  claim is_same_question or result.bends.is_empty()
  claim every commitment in old @commitments {
    if is_same_question and old @is_numbered() and commitment.id == result.id {
      result.bends == commitment.bends
    }
  }

  is_only_renamed = Commitment { ..original.unbent(), title: changed.title } == changed.unbent()
  bends = if is_only_renamed { @bends_of(original) } else { [] }
  position = @position_of(original) else {
    @add(Commitment { ..changed, bends })
    return @commitments[@commitments.size - 1]
  }

  @commitments[position] = Commitment { ..changed, bends }
  @commitments[position]
}

// Where a form's commitment is, unless more than its bends have changed since the form opened.
fn Answers.position_of(self, original: Commitment) -> Size? {
  @commitments.find_where(it => it.unbent() == original.unbent())
}

// The bends of a form's commitment, which another tab may have agreed since the form opened.
pub fn Answers.bends_of(self, original: Commitment) -> List<Bend> {
  if @position_of(original) is some(position) {
    @commitments[position].bends
  } else {
    original.bends
  }
}

// What saving would give, and the commitment as it would be saved.
pub fn Answers.after_saving(
  self,
  original: Commitment,
  changed: Commitment,
) -> (Answers, Commitment) {
  var answers = self
  saved = answers.save(original, changed)
  (answers, saved)
}

pub fn Answers.bend(edit self, id: Int, bends: [Bend]) {
  claim if old @is_numbered() { @is_numbered() }

  // What's agreed for one commitment is never taken as agreed for another.
  claim @commitments == (old @commitments).map(it => if it.id == id { it.bent(bends) } else { it })

  for edit commitment in @commitments {
    if commitment.id == id { commitment = commitment.bent(bends) }
  }
}

pub fn Answers.unbend(edit self, id: Int, bend: Bend) {
  claim if old @is_numbered() { @is_numbered() }
  claim every commitment in @commitments {
    if commitment.id == id {
      not commitment.bends.has(bend)
    } else {
      (old @commitments).has(commitment)
    }
  }

  for edit commitment in @commitments {
    if commitment.id == id { commitment.bends.retain(other => other != bend) }
  }
}
