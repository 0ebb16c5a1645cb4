// Everything about one occasion: whether it's kept, and the trip that it takes or would take.
import icons { Icon }
import router
import widgets/dialog
import ../interview
import ../rules/answers { Answers }
import ../rules/clock { day_of, time_text }
import ../rules/month { Month }
import ../rules/nights { nights_of }
import ../rules/outlook { Outcome, outcomes }
import ../rules/route { Leg, Mode }
import ../rules/season { Season }
import ../words/lists { capitalized, listed }
import ../words/reasons { reason, shift_text }
import ../words/times { day_text, moment_text }
import ../words/trips { beds_text, nights_text }
import ./trip_chart { TripChart }

// Which occasion is open. It's looked up afresh, since another tab may change the answers.
data Opened { season: Season, commitment_id: Int, position: Int }

var opened: Opened? = none

// The dialog belongs to the screen that opened it, so Back closes it.
task close_on_leaving {
  restart on router.url

  @opened = none
}

pub fn open(season: Season, commitment_id: Int, position: Int) {
  @opened = Opened { season, commitment_id, position }
}

pub view TripDialog() {
  Opened { season, commitment_id, position } = @opened else return
  commitment = interview.answers.find(commitment_id) else return
  month = interview.outlook.month(season)
  all = outcomes(month, commitment)
  outcome = all.get(position) else return

  <dialog.Dialog class="trip-dialog" aria-label={commitment.title} on.close={@opened = none}>
    <header>
      <div>
        <p class="eyebrow">{day_text(season, day_of(outcome.occasion.from))}</p>
        <h2>{commitment.title}</h2>
      </div>
      if all.size > 1 {
        <button
          class="ghost icon"
          aria-label="Earlier"
          on.click={open(season, commitment_id, (position - 1).floor_mod(all.size))}
        >
          <Icon name={icons.chevron_left}/>
        </button>
        <span class="muted">"{position + 1} of {all.size}"</span>
        <button
          class="ghost icon"
          aria-label="Later"
          on.click={open(season, commitment_id, (position + 1) % all.size)}
        >
          <Icon name={icons.chevron_right}/>
        </button>
      }
      <button class="ghost icon" aria-label="Close" on.click={@opened = none}>
        <Icon name={icons.x}/>
      </button>
    </header>
    <div class="stack">
      <Finding outcome={outcome} month={month} answers={interview.answers}/>
      <TripChart month={month} booking={outcome.attempt.booking} is_made={outcome.fate == :kept}/>
      <Itinerary outcome={outcome} month={month}/>
    </div>
  </dialog.Dialog>
}

pub view Finding(outcome: Outcome, month: Month, answers: Answers) {
  <p class="finding">
    <i class="mark" data-fate={outcome.fate.name}></i>
    <span>
      <strong>"{capitalized(outcome.fate.label)}. "</strong>{reason(outcome, month, answers)}
    </span>
  </p>
}

view Itinerary(outcome: Outcome, month: Month) {
  booking = outcome.attempt.booking
  nights = nights_of(booking.alone(booking.party[0]), month.timetable.printed)
  relief = month.relief().filter(shift => booking.takes_doctor_from(shift))

  <div class="itinerary">
    <Journey title="There" legs={booking.trip.outward}/>
    <Journey title="Home" legs={booking.trip.homeward}/>
  </div>
  <p class="nights">
    <strong>"{nights_text(nights)}. "</strong>
    if not nights.is_empty() { "{beds_text(nights)}." }
  </p>
  if outcome.fate == :kept and not relief.is_empty() {
    <p class="cover">"A relief doctor takes {listed(relief.map(shift_text))}."</p>
  }
}

table icon_for(mode: Mode) -> icons.Drawing {
  :ferry => icons.ship
  :bus   => icons.bus_front
  :coach => icons.bus
}

view Journey(title: Str, legs: [Leg]) {
  <section>
    <h3>{title}</h3>
    <ol>
      for leg in legs key leg.departs {
        <li class="leg">
          <Icon name={icon_for(leg.hop.mode)}/>
          <b>"{moment_text(leg.departs)} "</b>
          <span>
            "{leg.hop.mode.name} to {leg.hop.to().label}, in at {time_text(leg.arrives())}"
          </span>
        </li>
      }
    </ol>
  </section>
}
