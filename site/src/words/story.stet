// Describes a month in a few sentences.
import ../rules/answers { Answers }
import ../rules/clock { day_of }
import ../rules/commitment { Commitment }
import ../rules/month { Month }
import ../rules/nights { nights_away, sitter_nights }
import ../rules/outlook { outcomes, score }
import ../rules/rota { Weekend }
import ../rules/season { Season }
import ./commitments { party_text }
import ./lists { capitalized, listed }
import ./reasons { reason }

pub fn story(month: Month, answers: Answers) -> Text {
  [sailings(month), keeping(month, answers), sleeping(month, answers), sitting(month, answers)]
    .filter(sentence => not sentence.is_empty())
    .join(" ")
}

fn sailings(month: Month) -> Text {
  cancelled = month.timetable.cancelled().size
  if cancelled == 0 {
    "Every boat sails."
  } else {
    "The days are short, and gales cancel {cancelled} sailings."
  }
}

fn keeping(month: Month, answers: Answers) -> Text {
  tally = score(month, answers.current())
  dates = "{tally.total().with_noun("date", "dates")} on the mainland"
  if tally.total() == 0 { return "" }
  if tally.kept == tally.total() { return "You'd keep every date on the mainland." }

  var parts: List<Text> = ["keep {tally.kept}"]
  if tally.online > 0 { parts.push("do {tally.online} online") }
  if tally.lost > 0 { parts.push("miss {tally.lost}") }
  "Of {dates}, you'd {listed(parts)}."
}

fn sleeping(month: Month, answers: Answers) -> Text {
  people = answers.household.people()
  most = people.map(person => nights_away(month, person).size).max() else 0
  if most == 0 { return "Every night is spent at home." }

  who = party_text(people.filter(person => nights_away(month, person).size == most))
  "{capitalized(who)} would sleep off the island for {most.with_noun("night", "nights")}."
}

fn sitting(month: Month, answers: Answers) -> Text {
  nights = sitter_nights(month, answers.household).size
  if nights == 0 { return "" }
  "On {nights.with_noun("night", "nights")} the younger children would need a sitter, with every adult away or on call."
}

pub fn swap_text(season: Season, weekend: Weekend) -> Text {
  saturday = weekend.saturday()
  "You swap the weekend of {season.day_and_month(saturday)} for that of {season.day_and_month(saturday + 7)}."
}

// Such as "2, 3 and 9 February". The days are all in the sample month.
pub fn days_text(season: Season, days: [Int]) -> Text {
  "{listed(days.map(day => "{season.day_number(day)}"))} {season.month}"
}

// The days on which a commitment can't be kept, under each reason.
pub fn losses(month: Month, commitment: Commitment, answers: Answers) -> Map<Text, List<Int>> {
  var days = Map<Text, List<Int>>()
  for outcome in outcomes(month, commitment).filter(it => it.fate == :lost) {
    days.get_or_insert(reason(outcome, month, answers), []).push(day_of(outcome.date.span.from))
  }

  days
}
