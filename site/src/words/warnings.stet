// Warns of what an offer would cost the other commitments.
import ../rules/offers { ReliefRise, SideEffect }
import ./lists { listed }

// One sentence names all those that would keep less, and each that would take more relief has its
// own.
pub fn warnings(effects: [SideEffect]) -> List<Text> {
  var sentences = List<Text>()
  keeping_less = effects.filter(it => it.keeps_less).map(it => "“{it.commitment.title}”")
  if not keeping_less.is_empty() { sentences.push("You'd keep less of {listed(keeping_less)}.") }
  for effect in effects.filter(it => not it.relief_rises.is_empty()) {
    sentences.push("“{effect.commitment.title}” would go {rises_text(effect.relief_rises)}.")
  }

  sentences
}

// Such as "from 0 relief shifts to 3 in June, and from 1 to 4 in February".
fn rises_text(rises: [ReliefRise]) -> Text {
  var parts = List<Text>()
  for i, rise in rises {
    before = if i == 0 {
      rise.before.with_noun("relief shift", "relief shifts")
    } else {
      "{rise.before}"
    }

    parts.push("from {before} to {rise.after} in {rise.season.month}")
  }

  parts.join(", and ")
}

expect rises_text([ReliefRise { season: :winter, before: 1, after: 4 }])
  == "from 1 relief shift to 4 in February"
