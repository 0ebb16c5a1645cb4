// Says how much of something can be kept.
import ../rules/outlook { Score }

pub fn score_text(score: Score) -> Text {
  kept = "{score.kept} of {score.total()} kept"
  if score.online == 0 { kept } else { "{kept}, {score.online} online" }
}
