// One month of the verdict.
import ../interview
import ../rules/household { Person }
import ../rules/month { Month }
import ../rules/nights { Cause, nights_away, nights_with_anyone_away }
import ../rules/outlook { score }
import ../words/story { days_text, losses, story, swap_text }
import ../words/times { day_text }
import ../words/trips { causes_text }
import ./calendar { Calendar }
import ./marks { SeasonName }

pub view MonthReport(month: Month) {
  live tally = score(month, interview.answers.current())

  <article class="panel report {month.season.name}" id={month.season.name}>
    <div class="part">
      <h2><SeasonName season={month.season}/></h2>
      <p class="story">{story(month, interview.answers)}</p>
    </div>
    <dl class="figures">
      <div><dt>"Nights with someone away"</dt><dd>"{nights_with_anyone_away(month)}"</dd></div>
      <div><dt>"Relief shifts needed"</dt><dd>"{month.relief().size}"</dd></div>
      <div>
        <dt>"Dates that can't be kept"</dt><dd class.danger={@tally.lost > 0}>"{@tally.lost}"</dd>
      </div>
    </dl>
    <Calendar month={month}/>
    <section class="part">
      <h3>"Nights away"</h3>
      for person in interview.answers.household.people() {
        <NightsAway month={month} person={person}/>
      }
    </section>
    <section class="part"><h3>"Relief cover"</h3><Relief month={month}/></section>
    <section class="part">
      <h3>"What can't be kept"</h3>
      if @tally.lost == 0 {
        <p class="muted">"Nothing is missed."</p>
      } else {
        <Losses month={month}/>
      }
    </section>
  </article>
}

view NightsAway(month: Month, person: Person) {
  live nights = nights_away(month, person)

  <div class="sleeper">
    <span>{person.label}</span>
    <span class="beads" aria-hidden="true">
      for cause in Cause.all {
        for night in @nights if night.cause == cause key night.day {
          <i class="bead" data-cause={cause.name}></i>
        }
      }
    </span>
    <b>"{@nights.size}"</b>
    if not @nights.is_empty() { <small class="muted">{causes_text(@nights)}</small> }
  </div>
}

view Relief(month: Month) {
  live swapped = interview.answers.swapped()

  if month.relief().is_empty() {
    <p class="muted no-relief">
      if @swapped.is_empty() { "You'd work every shift yourself." } else { "No relief is needed." }
    </p>
  }
  <ul class="shifts">
    for shift in month.relief() key shift.span.from {
      <li><b>"{day_text(month.season, shift.day)}: "</b>{shift.duty.label}</li>
    }
    for weekend in @swapped {
      <li>{swap_text(month.season, weekend)}</li>
    }
  </ul>
}

view Losses(month: Month) {
  <ul class="losses">
    for commitment in interview.answers.current() {
      for why, days in losses(month, commitment, interview.answers) {
        <li>
          <i class="mark" data-fate="lost"></i>
          <p>
            <b>"{commitment.title}, {days_text(month.season, days)}. "</b>
            <span class="muted">{why}</span>
          </p>
        </li>
      }
    }
  </ul>
}
