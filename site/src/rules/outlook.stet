// What becomes of each commitment in the two months.
import ./answers { Answers }
import ./booking { Booking }
import ./clock { Span }
import ./commitment { Commitment }
import ./household { Person }
import ./month { Month, misses_of, plan_month, trips_of }
import ./planner { Attempt, Miss }
import ./season { Season }
import ./tour { Tour }

pub table Fate | label: Str {
  kept         | "kept"
  online       | "done online"
  lost         | "can't be kept"
}

// One date, with the trip that keeps it or the one that it would have taken.
pub data Outcome { span: Span, fate: Fate, attempt: Attempt }

// A commitment's dates, in order.
pub fn outcomes(month: Month, commitment: Commitment) -> List<Outcome> {
  // A date is only called kept if a trip in the diary is there for it.
  claim every outcome in result {
    if outcome.fate == :kept {
      month.diary.bookings.has(outcome.attempt.booking)
        and outcome.attempt.booking.spans.has(outcome.span)
        and outcome.attempt.booking.is_possible(month.diary.running.value)
    }
  }

  // The outcomes are the month's trips and misses for this commitment, all of them and no others.
  spec own_trips = trips_of(month.diary.bookings, commitment.id)
  spec own_misses = misses_of(month.misses, commitment.id)
  claim is_permutation(
    result.map(it => it.span),
    own_trips.flat_map(it => it.spans) + own_misses.map(it => it.span),
  )
  claim every i in 1..result.size { result[i - 1].span.from <= result[i].span.from }
  claim every outcome in result {
    if outcome.fate == :kept {
      own_trips.has(outcome.attempt.booking)
    } else {
      own_misses.any(miss => miss.span == outcome.span and miss.attempt == outcome.attempt)
    }
  }

  claim every miss in own_misses {
    result.any(it => it.fate != :kept and it.span == miss.span and it.attempt == miss.attempt)
  }

  // A miss is done online only if that was agreed, and never by the doctor or the younger children.
  claim every outcome in result {
    party = outcome.attempt.booking.party
    can_call = commitment.bends.has(:online) and not party.has(:doctor) and not party.has(:children)
    outcome.fate != :online or can_call
  }

  // It's done online just when the diary has set its hours aside.
  claim every outcome in result {
    date = Miss { span: outcome.span, attempt: outcome.attempt }.online()
    outcome.fate == :kept
      or (outcome.fate == :online)
        == (commitment.bends.has(:online) and month.diary.online.has(date))
  }

  kept = kept_by(month.bookings_for(commitment.id))
  missed = month.misses_for(commitment.id).map(miss => {
    is_online = commitment.bends.has(:online) and month.diary.online.has(miss.online())
    Outcome {
      span: miss.span,
      fate: if is_online { :online } else { :lost },
      attempt: miss.attempt,
    }
  })

  prove missed.map(it => it.span) == own_misses.map(it => it.span)
  spec all = kept + missed
  in_order = (kept + missed).sorted_by(outcome => outcome.span.from)
  prove every outcome in in_order { all.has(outcome) }
  in_order
}

fn kept_by(bookings: [Booking]) -> List<Outcome> {
  claim result.map(it => it.span) == bookings.flat_map(it => it.spans)
  claim every outcome in result {
    outcome.fate == :kept
      and bookings.has(outcome.attempt.booking)
      and outcome.attempt.booking.spans.has(outcome.span)
  }

  var kept = List<Outcome>()
  for booking in bookings {
    attempt = Attempt { booking, is_too_long: false, refusal: none }
    kept.append(booking.spans.map(span => Outcome { span, fate: :kept, attempt }))
  }

  kept
}

// People who take the same services to the same dates, and the tour of the first of them.
pub data Group { party: List<Person>, tour: Tour }

// The whole trips of a date's travellers. If it isn't kept, that's the trip that it would make
// alone.
pub fn groups(month: Month, outcome: Outcome) -> List<Group> {
  booking = outcome.attempt.booking
  var found = List<Group>()
  for person in booking.party {
    tour = if outcome.fate == :kept {
      month.diary.tour_for(person, booking.date(outcome.span)) else panic("a kept date has no tour")
    } else {
      booking.alone(person)
    }

    if found.find_where(group => group.tour.dates == tour.dates) is some(position) {
      found[position].party.push(person)
    } else {
      found.push(Group { party: [person], tour })
    }
  }

  found
}

pub data Score { kept: Int, online: Int, lost: Int }

pub fn Score.total(self) -> Int { @kept + @online + @lost }

pub spec fn tally(month: Month, commitments: [Commitment], fate: Fate) -> Int {
  commitments.sum(commitment => outcomes(month, commitment).count(it => it.fate == fate))
}

pub fn score(month: Month, commitments: [Commitment]) -> Score {
  claim result.kept == tally(month, commitments, :kept)
  claim result.online == tally(month, commitments, :online)
  claim result.lost == tally(month, commitments, :lost)

  fates = commitments.flat_map(commitment => outcomes(month, commitment).map(it => it.fate))
  Score {
    kept: fates.count(fate => fate == :kept),
    online: fates.count(fate => fate == :online),
    lost: fates.count(fate => fate == :lost),
  }
}

// Both months, and the answers that they come from.
pub type Outlook { pub readonly answers: Answers, pub readonly months: List<Month> }
  claim @months.size == 2
  claim @months[0].is_plan_for(@answers, :summer, @answers.swapped())
    and @months[1].is_plan_for(@answers, :winter, @answers.swapped())

pub fn Outlook.new(answers: Answers) -> Outlook {
  claim result.answers == answers

  Outlook { answers, months: [plan_month(answers, :summer), plan_month(answers, :winter)] }
}

pub fn Outlook.month(self, season: Season) -> read Month { @months[Int(season)] }

// How many dates of these commitments can't be kept, in the two months together.
pub fn Outlook.lost(self, commitments: [Commitment]) -> Int {
  @months.sum(month => score(month, commitments).lost)
}
