// The first screen, which says what the post is.
import icons { Icon }
import ../interview
import ../rules/answers { Answers, usual_relief }
import ../rules/route { Mode, Place }
import ../words/times { duration_text }
import ./frame { Frame }
import ./scene { Scene }

view Welcome() at "/" in Frame {
  <title>"Could We Live There"</title>
  <main>
    <div class="hero">
      <div class="pitch">
        <p class="eyebrow">"GP wanted · Isle of Hallasay"</p>
        <h1>"You could do the job. " <br/> "Could you all live there?"</h1>
        <p class="lede">
          "Tell us what ties your household to the mainland. We'll try each thing against the ferry, "
          "the rota and the gales, and show you a June and a February of the life you'd have."
        </p>
        <div class="row">
          if interview.is_example {
            <button class="primary" on.click={interview.start_again()}>
              "Begin the interview"
            </button>
          } else {
            <a class="button primary" href="/household">
              if interview.answers == Answers {} { "Begin the interview" } else { "Carry on" }
            </a>
          }
          <button on.click={interview.show_example()}>"See an example"</button>
        </div>
      </div>
      <Scene/>
    </div>
    <div class="page">
      <Route/>
      <div class="columns">
        <Fact icon={icons.stethoscope} title="You'd be one of two doctors">
          "Surgery is Monday to Thursday. You're on call on Monday and Wednesday nights, and every "
          "other weekend. Weekends can be swapped with the other doctor."
        </Fact>
        <Fact icon={icons.life_buoy} title="Leaving on duty takes cover">
          "The post pays a relief doctor for {usual_relief} shifts a month. Without one, you stay on "
          "the island."
        </Fact>
        <Fact icon={icons.wind} title="February isn't June">
          "In winter the first boat is later, the last is earlier, and in a gale there's none at all."
        </Fact>
      </div>
      <p class="muted">
        "Hallasay and " <a href="/timetables">"its timetables"</a>
        " are made up. Your answers stay in this browser."
      </p>
    </div>
  </main>
}

view Route() {
  <ol class="route" aria-label="The way to the mainland">
    for i, place in Place.all key place {
      <li>
        <strong>{place.label}</strong>
        <span class="muted">{place.description}</span>
        if Mode.all.get(i) is some(mode) {
          <small>"{mode.name}, {duration_text(mode.minutes)}"</small>
        }
      </li>
    }
  </ol>
}

view Fact(icon: icons.Drawing, title: Str, children: view()) {
  <section class="panel fact">
    <Icon name={icon}/>
    <h2>{title}</h2>
    <p class="muted">children()</p>
  </section>
}
