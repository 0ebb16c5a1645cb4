// What becomes of each commitment in the two months.
import ./answers { Answers }
import ./booking { Booking }
import ./commitment { Commitment }
import ./date { Date }
import ./diary { Diary }
import ./household { Person }
import ./month { Month, plan_month }
import ./season { Season }
import ./settling { trips_of, unkept_of }
import ./tour { Tour }
import ./unkept { Attempt, Unkept }

pub table Fate | label: Str {
  kept         | "kept"
  online       | "done online"
  lost         | "can't be kept"
}

// What became of a date. If it isn't kept, `attempt` says why not.
pub data Outcome { date: Date, fate: Fate, attempt: Attempt? = none }
  where (fate == :kept) == (attempt is none)

// Whether the diary has this date where its fate says.
pub spec fn Outcome.is_in(self, diary: Diary) -> Bool {
  attempt = @attempt else return any booking in diary.bookings {
    booking.is_for(@date) and booking.is_possible(diary.running.value)
  }

  unkept = Unkept { date: @date, attempt }
  if @fate == :online { diary.online.has(unkept) } else { diary.lost.has(unkept) }
}

// A commitment's dates in order, each with the fate that the diary gives it.
pub fn outcomes(month: Month, commitment: Commitment) -> List<Outcome> {
  claim every outcome in result {
    outcome.date.commitment_id == commitment.id and outcome.is_in(month.diary)
  }

  claim every i in 1..result.size { result[i - 1].date.span.from <= result[i].date.span.from }

  // None of its dates is left out, or listed twice.
  spec own_trips = trips_of(month.diary.bookings, commitment.id)
  spec own_online = unkept_of(month.diary.online, commitment.id)
  spec own_lost = unkept_of(month.diary.lost, commitment.id)
  claim is_permutation(
    result.map(it => it.date.span),
    own_trips.flat_map(it => it.spans) + (own_online + own_lost).map(it => it.date.span),
  )
  claim every it in own_online { result.has(outcome_of(it, :online)) }
  claim every it in own_lost { result.has(outcome_of(it, :lost)) }

  (diary, id) = (month.diary, commitment.id)
  kept = kept_outcomes(month.bookings_for(id))
  online = diary.online.filter(it => it.date.commitment_id == id).map(it => outcome_of(it, :online))
  lost = diary.lost.filter(it => it.date.commitment_id == id).map(it => outcome_of(it, :lost))
  prove (online + lost).map(it => it.date.span) == (own_online + own_lost).map(it => it.date.span)
  (kept + online + lost).sorted_by(outcome => outcome.date.span.from)
}

fn kept_outcomes(bookings: [Booking]) -> List<Outcome> {
  claim result.map(it => it.date.span) == bookings.flat_map(it => it.spans)
  claim every outcome in result {
    outcome.fate == :kept and any booking in bookings { booking.is_for(outcome.date) }
  }

  var kept = List<Outcome>()
  for booking in bookings {
    kept.append(booking.spans.map(span => Outcome { date: booking.date(span), fate: :kept }))
  }

  kept
}

fn outcome_of(unkept: Unkept, fate: Fate) -> Outcome {
  proved require fate != :kept

  Outcome { date: unkept.date, fate, attempt: unkept.attempt }
}

// People who take the same services to the same dates, and the tour of the first of them.
pub data Group { party: List<Person>, tour: Tour }

// The whole trips of a date's travellers. If it isn't kept, that's the trip that it would make
// alone.
pub fn groups(month: Month, outcome: Outcome) -> List<Group> {
  var found = List<Group>()
  for person in outcome.date.party {
    tour = if outcome.attempt is some(attempt) {
      attempt.booking.alone(person)
    } else {
      month.diary.tour_for(person, outcome.date) else panic("a kept date has no tour")
    }

    if found.find_where(group => group.tour.dates == tour.dates) is some(position) {
      found[position].party.push(person)
    } else {
      found.push(Group { party: [person], tour })
    }
  }

  found
}

pub data Score { kept: Int, online: Int, lost: Int }

pub fn Score.total(self) -> Int { @kept + @online + @lost }

pub spec fn tally(month: Month, commitments: [Commitment], fate: Fate) -> Int {
  commitments.sum(commitment => outcomes(month, commitment).count(it => it.fate == fate))
}

pub fn score(month: Month, commitments: [Commitment]) -> Score {
  claim result.kept == tally(month, commitments, :kept)
  claim result.online == tally(month, commitments, :online)
  claim result.lost == tally(month, commitments, :lost)

  fates = commitments.flat_map(commitment => outcomes(month, commitment).map(it => it.fate))
  Score {
    kept: fates.count(fate => fate == :kept),
    online: fates.count(fate => fate == :online),
    lost: fates.count(fate => fate == :lost),
  }
}

// Both months, and the answers that they come from.
pub type Outlook { pub readonly answers: Answers, pub readonly months: List<Month> }
  claim @months.size == 2
  claim @months[0].is_plan_for(@answers, :summer, @answers.swapped())
    and @months[1].is_plan_for(@answers, :winter, @answers.swapped())

pub fn Outlook.new(answers: Answers) -> Outlook {
  claim result.answers == answers

  Outlook { answers, months: [plan_month(answers, :summer), plan_month(answers, :winter)] }
}

pub fn Outlook.month(self, season: Season) -> read Month { @months[Int(season)] }

// How many dates of these commitments can't be kept, in the two months together.
pub fn Outlook.lost(self, commitments: [Commitment]) -> Int {
  @months.sum(month => score(month, commitments).lost)
}
