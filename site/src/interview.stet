// The applicant's answers, which are saved in the browser. Only the functions here change them.
import router
import storage
import extra/sortable
import widgets/dialog
import widgets/toasts
import ./rules/answers { Answers, ReliefShifts }
import ./rules/commitment { Bend, Commitment, unsaved_id }
import ./rules/example { example }
import ./rules/household { Household }
import ./rules/outlook { Outlook }
import ./rules/season { Weather }

live saved = storage.slot("answers", Answers {})

pub live answers = @saved.value.without_moves_back()
pub live outlook = Outlook(@answers)

// Trying another winter or more relief on the example doesn't make it the applicant's own.
pub live is_example = @answers
  == Answers { ..example(), weather: @answers.weather, relief_limit: @answers.relief_limit }

// The proofs about a month count on `Answers.is_numbered`. Its own methods are proved to keep
// that, and these cover dragging, the example and starting again.
tested claim Set.of(@answers.commitments.map(it => it.id)).size == @answers.commitments.size
tested claim @answers.commitments.all(it => it.id < @answers.next_id)

pub fn set_household(household: Household) { @saved.change(it => it.household = household) }

pub fn save(original: Commitment, changed: Commitment) {
  id = @saved.change(it => it.save(original, changed)).id
  if original.id != unsaved_id and id != original.id {
    toasts.show("Another tab has changed your answers, so this was saved as a new one.")
  }
}

// The commitments' ids in order, with removed ones still in their places, so that several removals
// can be undone in any order.
var places = List<Int>()

pub action remove(id: Int) {
  overlap if running

  ahead = ids_ahead_of(id)
  commitment = @saved.change(it => it.remove(id)) else return
  if await toasts.show_with_button("Removed “{commitment.title}”.", "Undo") {
    @saved.change(it => it.put_back(commitment, ahead))
  }
}

fn ids_ahead_of(id: Int) -> List<Int> {
  ids = @answers.commitments.map(it => it.id)
  for listed in ids { @places.push_unique(listed) }

  is_reordered = @places.filter(it => ids.has(it)) != ids
  if is_reordered { @places = ids }
  @places[..(@places.find(id) else 0)]
}

pub fn agree(id: Int, bends: [Bend]) { @saved.change(it => it.bend(id, bends)) }

pub fn take_back(id: Int, bend: Bend) { @saved.change(it => it.unbend(id, bend)) }

pub fn set_weather(weather: Weather) { @saved.change(it => it.weather = weather) }

pub fn set_relief_limit(shifts: ReliefShifts) { @saved.change(it => it.relief_limit = shifts) }

pub fn reorder(move: sortable.Move<Int>) {
  @saved.change(it => move.apply(edit it.commitments, commitment => commitment.id))
}

pub action show_example() {
  skip if running

  if not await may_replace("Replace your answers with the example?", "Replace them") { return }
  @saved.set(example())
  router.push("/verdict")
}

pub action start_again() {
  skip if running

  if not await may_replace("Clear your answers and start again?", "Clear them") { return }
  @saved.set(Answers {})
  router.push("/household")
}

// There's no need to ask if the person hasn't given any answers of their own.
fn may_replace(question: Str, accept: Str) -> Bool {
  if @answers == Answers {} or @is_example { return true }
  await dialog.confirm(question, accept: accept, is_destructive: true)
}
