// Puts a bend into words.
import unicode
import ../rules/clock { time_text }
import ../rules/commitment { Bend, Commitment }
import ./commitments { weekdays_text }
import ./lists { capitalized, listed }

// For an offer, the commitment is as it stands before agreeing.
pub fn bend_text(bend: Bend, commitment: Commitment) -> Text {
  match bend {
    :extra_nights(limit) =>
      "stay over for up to {limit.with_noun("extra night", "extra nights")} a trip"
    :relief => "book a relief doctor"
    :hours(season, from, until) => {
      "in {season.month}, be there by {time_text(from)} and leave at {time_text(until)}"
    }
    :days(weekdays, weeks) => {
      verb = if commitment.is_move_back(bend) { "move it back" } else { "move it" }
      move = "{verb} to {weekdays_text(weekdays)}"
      is_in_other_weeks = commitment.bends.any(it => it is :days(_, now) and now != weeks)
      if weeks == commitment.schedule.weeks and not is_in_other_weeks { return move }
      "{move} in the {unicode.lower(weeks.label)}"
    }
    :without_doctor => "let the others go without you"
    :online => "do it online when the trip can't be made"
    :let_go => "miss it when it can't be kept"
    :swap(weekends) => {
      noun = if weekends.size == 1 { "weekend" } else { "weekends" }
      "swap the {listed(weekends.map(it => "{it.name}"))} {noun} with the other doctor"
    }
  }
}

pub fn bends_text(bends: [Bend], commitment: Commitment) -> Text {
  capitalized(bends.map(bend => bend_text(bend, commitment)).join(", and "))
}
