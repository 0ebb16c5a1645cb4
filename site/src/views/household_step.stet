// The first question, whose answer decides which of the others are asked.
import icons { Icon }
import ../interview
import ../rules/household { Household }
import ./frame { Frame, Question, StepLinks }

view HouseholdStep() at "/household" in Frame {
  live home = interview.answers.household

  <main class="page slim">
    <Question step={:household} title="Who would come with you?">
      "Tick everyone who'd live on Hallasay. If you'd come alone, leave them all blank."
    </Question>
    <div class="stack">
      <Member
        icon={icons.heart}
        title="A partner"
        is_coming={@home.has_partner}
        on.change={interview.set_household(Household { ..@home, has_partner: value })}
      >
        "There's little work on the island, so many keep a job on the mainland."
      </Member>
      <Member
        icon={icons.graduation_cap}
        title="A teenager"
        is_coming={@home.has_teenager}
        on.change={interview.set_household(Household { ..@home, has_teenager: value })}
      >
        "The nearest high school is in Kinlorran, a ferry and a bus away."
      </Member>
      <Member
        icon={icons.baby}
        title="Younger children"
        is_coming={@home.has_children}
        on.change={interview.set_household(Household { ..@home, has_children: value })}
      >
        "The island has a primary school. Someone has to be with them when you're called out."
      </Member>
    </div>
    <StepLinks step={:household}/>
  </main>
}

view Member(icon: icons.Drawing, title: Str, is_coming: Bool, on.change: Bool, children: view()) {
  <label class="choice">
    <input type="checkbox" aria-label={title} checked={is_coming} on.change={on.change(checked)}/>
    <span class="words"><strong>{title}</strong><small>children()</small></span>
    <Icon name={icon}/>
  </label>
}
