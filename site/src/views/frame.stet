// What's around every screen, and around each question.
import icons { Icon }
import router
import ../steps { Step }

pub view Frame(children: view()) {
  <div class="shell">
    <header>
      <a class="brand" href="/"><Icon name={icons.ship}/>"Could We Live There"</a>
      <nav aria-label="The interview">
        for step in Step.all {
          <a href={step.address} aria-current={if router.segments() == [step.name] { "page" }}>
            <Icon name={step.icon}/>
            {step.label}
          </a>
        }
      </nav>
    </header>
    children()
  </div>
}

pub view Question(step: Step, title: Str, children: view()) {
  <title>"{step.label} · Could We Live There"</title>
  <header class="stack">
    <p class="eyebrow">"Step {Int(step) + 1} of {Step.all.size} · {step.label}"</p>
    <h1>{title}</h1>
    <p class="lede">children()</p>
  </header>
}
