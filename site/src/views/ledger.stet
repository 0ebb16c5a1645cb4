// Every commitment on one sheet, with what was bent for it.
import fields { Fields }
import ../interview
import ../words/bends { bends_text }
import ../words/scores { cost_text }
import ./tables { PlainTable }

data Line { id: Int, title: Text, bends: Text, summer: Text, winter: Text }
pub Line is Fields

pub view Ledger() {
  live lines = interview.answers.current().map(commitment => Line {
    id: commitment.id,
    title: commitment.title,
    bends: if commitment.bends.is_empty() {
      "Nothing"
    } else {
      bends_text(commitment.bends, commitment)
    },
    summer: cost_text(interview.outlook.month(:summer), commitment),
    winter: cost_text(interview.outlook.month(:winter), commitment),
  })

  if @lines.is_empty() { return }

  <section class="panel" id="ledger">
    <h2>"What you'd be agreeing to"</h2>
    <PlainTable
      label="Commitments"
      rows={@lines}
      id_of={line => "{line.id}"}
      headings={[
        ("title", "Commitment"), ("bends", "What bends"), ("summer", "June"),
        ("winter", "February"),
      ]}
    />
  </section>
}
