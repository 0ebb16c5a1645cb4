// The three questions that gather commitments.
import icons { Icon }
import ../interview
import ../rules/commitment { Commitment, Topic }
import ../rules/samples
import ../words/commitments { weekdays_text }
import ./commitment_card { CommitmentCard }
import ./commitment_form { CommitmentForm }
import ./frame { Frame, Question, StepLinks }

view WorkStep() at "/work" in Frame {
  <main class="page slim">
    <Question step={:work} title="Where does your partner have to turn up for work?">
      "Only the days that have to be in person count. If it could all be done from the island, go "
      "straight on."
    </Question>
    <Commitments topic={:work} missing="You haven't said that a partner is coming."/>
    <StepLinks step={:work}/>
  </main>
}

view SchoolStep() at "/school" in Frame {
  <main class="page slim">
    <Question step={:school} title="What about school?">
      "Younger children walk to the island's primary. A teenager has to be at Kinlorran High by "
      "08:50, unless you'd teach them at home."
    </Question>
    <Commitments topic={:school} missing="You haven't said that a teenager is coming."/>
    <StepLinks step={:school}/>
  </main>
}

view VisitsStep() at "/visits" in Frame {
  <main class="page slim">
    <Question step={:visits} title="What else takes you to the mainland?">
      "Think of parents, appointments, clubs and your own training: whatever you'd be sorry to give up."
    </Question>
    <Commitments topic={:visits}/>
    <StepLinks step={:visits}/>
  </main>
}

view Commitments(topic: Topic, missing: Str = "") {
  var editing: Commitment? = none
  live household = interview.answers.household
  live listed = (interview.answers.current() + interview.answers.unaccompanied()).filter(
    it => it.topic == topic
  )

  if not topic.applies_to(@household) {
    <p class="panel">
      <span>"{missing} " <a href="/household">"Change who's coming"</a> ", or go on."</span>
    </p>
    return
  }

  if not @listed.is_empty() {
    <ul class="bare-list">
      for commitment in @listed {
        <CommitmentCard commitment={commitment} on.change={@editing = commitment}/>
      }
    </ul>
  }
  <section class="stack">
    <h2 class="eyebrow">
      if @listed.is_empty() { "Start from the nearest" } else { "Add another" }
    </h2>
    <div class="starters">
      for sample in samples.suggested(topic, @household) key sample.title {
        <button class="plain" aria-label="Add {sample.title}" on.click={@editing = sample}>
          <Icon name={icons.plus}/>
          <strong>{sample.title}</strong>
          <small>"{sample.place.label}, {weekdays_text(sample.schedule.weekdays)}"</small>
        </button>
      }
      <button
        class="plain"
        aria-label="Add something else"
        on.click={@editing = samples.blank(topic)}
      >
        <Icon name={icons.plus}/>
        <strong>"Something else"</strong>
        <small>"Your own place, days and times"</small>
      </button>
    </div>
  </section>
  if @editing is some(original) {
    <CommitmentForm key={original.id} original={original} on.close={@editing = none}/>
  }
}
