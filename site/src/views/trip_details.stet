// Everything about one date: whether it's kept, and its travellers' whole trips.
import icons { Icon }
import router
import widgets/dialog
import ../interview
import ../rules/answers { Answers }
import ../rules/booking { Booking }
import ../rules/clock { day_of, time_text }
import ../rules/date { Date }
import ../rules/month { Month }
import ../rules/nights { nights_of }
import ../rules/outlook { Group, Outcome, groups, outcomes }
import ../rules/route { Leg, Mode }
import ../rules/season { Season }
import ../words/commitments { party_text }
import ../words/lists { capitalized, listed }
import ../words/reasons { reason, shift_text }
import ../words/times { day_text, moment_text, span_text }
import ../words/trips { beds_text, nights_text }
import ./trip_chart { TripChart }

// Which date is open. It's looked up afresh, since another tab may change the answers.
data Opened { season: Season, commitment_id: Int, position: Int }

var opened: Opened? = none

// The dialog belongs to the screen that opened it, so Back closes it.
task close_on_leaving {
  restart on router.url

  @opened = none
}

pub fn open(season: Season, commitment_id: Int, position: Int) {
  @opened = Opened { season, commitment_id, position }
}

pub fn open_date(season: Season, date: Date) {
  commitment = interview.answers.find(date.commitment_id) else return
  all = outcomes(interview.outlook.month(season), commitment)
  open(season, commitment.id, all.find_where(it => it.date.span == date.span) else return)
}

pub view TripDialog() {
  Opened { season, commitment_id, position } = @opened else return
  commitment = interview.answers.find(commitment_id) else return
  month = interview.outlook.month(season)
  all = outcomes(month, commitment)
  outcome = all.get(position) else return

  <dialog.Dialog class="trip-dialog" aria-label={commitment.title} on.close={@opened = none}>
    <header>
      <div id="opened-date" tabindex="-1">
        <p class="eyebrow">{day_text(season, day_of(outcome.date.span.from))}</p>
        <h2>{commitment.title}</h2>
      </div>
      if all.size > 1 {
        <button
          class="ghost icon"
          aria-label="Earlier"
          on.click={open(season, commitment_id, (position - 1).floor_mod(all.size))}
        >
          <Icon name={icons.chevron_left}/>
        </button>
        <span class="muted">"{position + 1} of {all.size}"</span>
        <button
          class="ghost icon"
          aria-label="Later"
          on.click={open(season, commitment_id, (position + 1) % all.size)}
        >
          <Icon name={icons.chevron_right}/>
        </button>
      }
      <button class="ghost icon" aria-label="Close" on.click={@opened = none}>
        <Icon name={icons.x}/>
      </button>
    </header>
    <div class="stack">
      <Finding outcome={outcome} month={month} answers={interview.answers}/>
      for group in groups(month, outcome) key group.tour.person {
        <Itinerary outcome={outcome} group={group} month={month}/>
      }
    </div>
  </dialog.Dialog>
}

pub view Finding(outcome: Outcome, month: Month, answers: Answers) {
  <p class="finding">
    <i class="mark" data-fate={outcome.fate.name}></i>
    <span>
      <strong>"{capitalized(outcome.fate.label)}. "</strong>{reason(outcome, month, answers)}
    </span>
  </p>
}

view Itinerary(outcome: Outcome, group: Group, month: Month) {
  (tour, is_made) = (group.tour, outcome.fate == :kept)
  nights = nights_of(tour, month.timetable.printed)
  relief = month.relief().filter(shift => shift.span.overlaps(tour.away()))

  <section class="stack tour">
    <h3>
      {capitalized(party_text(group.party))}
      if not is_made { <span class="muted">", on a trip for this alone"</span> }
    </h3>
    <TripChart month={month} group={group} is_made={is_made}/>
    <div class="itinerary">
      <h4>"There"</h4>
      <ol><Legs legs={tour.outward}/></ol>
      <h4>"While away"</h4>
      <ol>
        for i, date in tour.dates key date.span.from {
          if i > 0 { <Legs legs={tour.between[i - 1]}/> }
          <DateLine season={month.season} date={date} is_opened={date == outcome.date}/>
        }
      </ol>
      <h4>"Home"</h4>
      <ol><Legs legs={tour.homeward}/></ol>
    </div>
    <p class="nights">
      <strong>"{nights_text(nights)}. "</strong>
      if not nights.is_empty() { "{beds_text(nights, month.season)}." }
    </p>
    if outcome.attempt is some(attempt) {
      <SharedNights booking={attempt.booking} month={month}/>
    }
    if is_made and group.party.has(:doctor) and not relief.is_empty() {
      <p class="cover">"A relief doctor takes {listed(relief.map(shift_text))}."</p>
    }
  </section>
}

// This explains why a reason can count fewer nights than the trip has.
view SharedNights(booking: Booking, month: Month) {
  own = booking.own_nights(month.above(booking.commitment_id))
  shared = booking.trip.away().nights().size - own.size

  if shared == 0 { return }

  <p class="muted shared">"Commitments above this one already take {shared} of these nights."</p>
}

view DateLine(season: Season, date: Date, is_opened: Bool) {
  title = interview.answers.title_of(date.commitment_id)

  // The list can be long, so this also brings the dialog's heading back into view.
  fn show() {
    open_date(season, date)
    Window.focus("opened-date")
  }

  <li class="date" aria-current={if is_opened { "date" } else { none }}>
    <Icon name={icons.map_pin}/>
    <div>
      if is_opened {
        <b>{title}</b>
      } else {
        <button
          class="link"
          aria-label="Open {title}, {day_text(season, day_of(date.span.from))}"
          on.click={show()}
        >
          {title}
        </button>
      }
      " in {date.place.label} "
      <small class="muted">{span_text(season, date.span)}</small>
    </div>
  </li>
}

table icon_for(mode: Mode) -> icons.Drawing {
  :ferry => icons.ship
  :bus   => icons.bus_front
  :coach => icons.bus
}

view Legs(legs: [Leg]) {
  for leg in legs key leg.departs {
    <li class="leg">
      <Icon name={icon_for(leg.hop.mode)}/>
      <b>"{moment_text(leg.departs)} "</b>
      <span>"{leg.hop.mode.name} to {leg.hop.to().label}, in at {time_text(leg.arrives())}"</span>
    </li>
  }
}
