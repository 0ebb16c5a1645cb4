// What's around every screen, and around each question.
import icons { Icon }
import router
import widgets/dialog
import widgets/toasts
import widgets/tooltips
import ../interview
import ../steps { Step }
import ./trip_details { TripDialog }

pub view Frame(children: view()) {
  <div class="shell">
    <header>
      <a class="brand" href="/"><Icon name={icons.ship}/>"Could We Live There"</a>
      <nav aria-label="The interview">
        for step in Step.all {
          <a href={step.address} aria-current={if router.segments() == [step.name] { "page" }}>
            <Icon name={step.icon}/>
            {step.label}
          </a>
        }
      </nav>
    </header>
    children()
    <TripDialog/>
    <tooltips.Tooltips/>
    <dialog.ConfirmDialog/>
    <toasts.ToastList/>
  </div>
}

pub view Question(step: Step, title: Str, children: view()) {
  <title>"{step.label} · Could We Live There"</title>
  <header class="stack">
    <p class="eyebrow">"Step {Int(step) + 1} of {Step.all.size} · {step.label}"</p>
    <h1>{title}</h1>
    <p class="lede">children()</p>
  </header>
}

// Goes back or on, past any question that isn't for this household.
pub view StepLinks(step: Step) {
  live asked = Step.all.filter(it => it.is_asked_of(interview.answers.household))

  <nav class="row" aria-label="Back and next">
    if @asked.last_where(it => Int(it) < Int(step)) is some(previous) {
      <a class="button ghost" href={previous.address}><Icon name={icons.arrow_left}/>"Back"</a>
    }
    if @asked.first_where(it => Int(it) > Int(step)) is some(next) {
      <a class="button primary end" href={next.address}>
        "Next: {next.lead_in}"
        <Icon name={icons.arrow_right}/>
      </a>
    }
  </nav>
}
