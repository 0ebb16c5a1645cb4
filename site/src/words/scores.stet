// Says how much of something can be kept.
import ../rules/commitment { Commitment }
import ../rules/month { Month }
import ../rules/offers { ReliefRise }
import ../rules/outlook { Score, score }

pub fn score_text(tally: Score) -> Text {
  kept = "{tally.kept} of {tally.total()} kept"
  if tally.online == 0 { kept } else { "{kept}, {tally.online} online" }
}

// Such as "8 of 8 kept, 12 nights away, 1 relief shift".
pub fn cost_text(month: Month, commitment: Commitment) -> Text {
  (nights, relief) = (month.nights_for(commitment.id), month.relief_for(commitment.id))
  var text = score_text(score(month, [commitment]))
  if nights > 0 { text.add(", {nights.with_noun("night", "nights")} away") }
  if relief > 0 {
    text.add(", {relief.with_noun("relief shift", "relief shifts")}")
  }

  text
}

// Such as "from 0 relief shifts to 3 in June, and from 1 to 4 in February".
pub fn rises_text(rises: [ReliefRise]) -> Text {
  var parts = List<Text>()
  for i, rise in rises {
    before = if i == 0 {
      rise.before.with_noun("relief shift", "relief shifts")
    } else {
      "{rise.before}"
    }

    parts.push("from {before} to {rise.after} in {rise.season.month}")
  }

  parts.join(", and ")
}

expect rises_text([ReliefRise { season: :winter, before: 1, after: 4 }])
  == "from 1 relief shift to 4 in February"
