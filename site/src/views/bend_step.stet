// Takes each commitment that fails in turn, shows why, and asks what could bend.
import ../interview
import ../rules/clock { day_of }
import ../rules/commitment { Bend, Commitment }
import ../rules/offers { Offer, offers, unsettled }
import ../rules/outlook { groups, outcomes }
import ../words/bends { bends_text }
import ../words/commitments { summary }
import ../words/scores { cost_text }
import ../words/times { day_text }
import ../words/warnings { warnings }
import ./agreed { AgreedBends }
import ./assumptions { Assumptions, Priorities }
import ./frame { Frame, Question, StepLinks }
import ./marks { SeasonName }
import ./trip_chart { TripChart }
import ./trip_details { Finding }
import ./unaccompanied { Unaccompanied }

view BendStep() at "/bend" in Frame {
  live waiting = unsettled(interview.outlook)

  <main class="page">
    <div id="question" tabindex="-1">
      <Question step={:bend} title="What could bend?">
        match @waiting.size {
          0 => "There's nothing left to ask."
          1 => "One commitment doesn't fit the island yet."
          else => "{@waiting.size} commitments don't fit the island yet. We'll take them one at a time."
        }
      </Question>
    </div>
    <div class="with-aside">
      <div class="stack">
        if @waiting.first() is some(commitment) {
          <Dilemma key={commitment.id} commitment={commitment}/>
        } else {
          <Settled/>
        }
        <StepLinks step={:bend}/>
      </div>
      <aside class="stack">
        <AgreedSoFar/>
        <section class="panel"><h2>"What if…"</h2><Assumptions/></section>
        <Priorities/>
      </aside>
    </div>
  </main>
}

view Dilemma(commitment: Commitment) {
  var chosen: List<Bend> = []
  live choices = offers(interview.outlook, commitment)
  live has_chosen = @choices.any(offer => offer.bends == @chosen)

  fn agree() {
    if not @has_chosen { return }
    interview.agree(commitment.id, replace(edit @chosen, []))
    Window.focus("question")
    Window.scroll_to("question")
  }

  <form class="panel dilemma" on.submit={agree()}>
    <hgroup>
      <h2>{commitment.title}</h2>
      <p>{summary(commitment, interview.answers.household)}</p>
    </hgroup>
    <FirstFailure commitment={commitment}/>
    <fieldset>
      <legend>"Which of these could you live with?"</legend>
      for offer in @choices key bends_text(offer.bends, commitment) {
        <Choice
          offer={offer}
          commitment={commitment}
          is_chosen={offer.bends == @chosen}
          on.choose={@chosen = offer.bends}
        />
      }
    </fieldset>
    <div class="row">
      <button class="primary" disabled={not @has_chosen}>"Agree to this"</button>
    </div>
  </form>
}

view FirstFailure(commitment: Commitment) {
  month = interview.outlook.months.first_where(
    it => outcomes(it, commitment).any(date => date.fate == :lost)
  ) else return
  outcome = outcomes(month, commitment).first_where(it => it.fate == :lost) else return

  <p class="eyebrow">"Take {day_text(month.season, day_of(outcome.date.span.from))}"</p>
  <Finding outcome={outcome} month={month} answers={interview.answers}/>
  <TripChart month={month} group={groups(month, outcome)[0]} is_made={false}/>
}

view Choice(offer: Offer, commitment: Commitment, is_chosen: Bool, on.choose) {
  live harms = warnings(offer.side_effects(interview.outlook))

  <label class="choice">
    <input type="radio" name="offer" checked={is_chosen} on.change={on.choose()}/>
    <span class="words">
      <strong>{bends_text(offer.bends, commitment)}</strong>
      for month in offer.outlook.months key month.season {
        <small class="effect">
          <SeasonName season={month.season}/>
          <span class="cost">{cost_text(month, offer.commitment)}</span>
        </small>
      }
      for i, warning in @harms key i {
        <span class="danger harm">{warning}</span>
      }
    </span>
  </label>
}

view Settled() {
  live current = interview.answers.current()

  <p class="panel settled">
    if not interview.answers.unaccompanied().is_empty() {
      <Unaccompanied/>
    } else if @current.is_empty() {
      "You haven't told us of anything on the mainland, so nothing has to bend."
    } else if interview.outlook.lost(@current) == 0 {
      "Every commitment now has a way through, in June and in February."
    } else {
      "You've bent what you can. The verdict lists what's left that can't be kept."
    }
  </p>
}

view AgreedSoFar() {
  live bent = interview.answers.current().filter(it => not it.bends.is_empty())

  if @bent.is_empty() { return }

  <section class="panel">
    <h2>"Agreed so far"</h2>
    for commitment in @bent {
      <div class="agreement"><h3>{commitment.title}</h3><AgreedBends commitment={commitment}/></div>
    }
  </section>
}
