// Says how much of something can be kept.
import ../rules/commitment { Commitment }
import ../rules/month { Month }
import ../rules/outlook { Score, score }

pub fn score_text(tally: Score) -> Text {
  kept = "{tally.kept} of {tally.total()} kept"
  if tally.online == 0 { kept } else { "{kept}, {tally.online} online" }
}

// Such as "8 of 8 kept, 12 nights away, 1 relief shift".
pub fn cost_text(month: Month, commitment: Commitment) -> Text {
  (nights, relief) = (month.nights_for(commitment.id), month.relief_for(commitment.id))
  var text = score_text(score(month, [commitment]))
  if nights > 0 { text.add(", {nights.with_noun("night", "nights")} away") }
  if relief > 0 {
    text.add(", {relief.with_noun("relief shift", "relief shifts")}")
  }

  text
}
