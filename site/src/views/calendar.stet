// A month drawn week by week, with a lane for each person and time running across.
import ../interview
import ../rules/clock { Span, Weekday, day_of, minute_of, weeks_a_month }
import ../rules/household { Person }
import ../rules/month { Month }
import ../rules/nights { Cause, nights_away }
import ../rules/outlook { outcomes }
import ../rules/tour { Tour }
import ../words/lists { listed }
import ../words/times { day_text }
import ./trip_details

table lane_name(person: Person) -> Str {
  :doctor   => "You"
  :partner  => "Partner"
  :teenager => "Teen"
  :children => "Children"
}

pub view Calendar(month: Month) {
  <div class="calendar" role="group" aria-label="Calendar for {month.season.month}">
    <p class="muted hint">"Press a trip or a miss to see its journey."</p>
    <div class="days weekdays" aria-hidden="true">
      for weekday in Weekday.all { <span>{weekday.short}</span> }
    </div>
    for week in -1..=weeks_a_month { <Week month={month} week={week}/> }
    <Key/>
  </div>
}

fn is_in_month(week: Int) -> Bool { 0 <= week < weeks_a_month }

// The weeks before and after the month only have lanes for people whose trips run into them.
fn has_lane(month: Month, week: Int, person: Person) -> Bool {
  is_in_month(week) or month.diary.tours.any(tour => {
    tour.person == person and tour.away().overlaps(span_of(week))
  })
}

fn span_of(week: Int) -> Span {
  Span { from: minute_of(7 * week, 0), until: minute_of(7 * week + 7, 0) }
}

// How far across a week a minute is, as a percentage.
fn across(week: Span, minute: Int) -> F64 {
  100.0 * F64(minute.clamp(week.from, week.until) - week.from) / F64(week.until - week.from)
}

fn width(week: Span, span: Span) -> F64 { across(week, span.until) - across(week, span.from) }

view Week(month: Month, week: Int) {
  span = span_of(week)
  people = interview.answers.household.people().filter(person => has_lane(month, week, person))

  if people.is_empty() { return }

  <div class="week" data-week={week} class.outside={not is_in_month(week)}>
    <div class="days" aria-hidden="true">
      for day in 7 * week..7 * week + 7 { <span>"{month.season.day_number(day)}"</span> }
    </div>
    <div class="gales">
      for gale in month.timetable.gales if gale.overlaps(span) key gale.from {
        <Block kind="gale" week={span} span={gale}/>
      }
    </div>
    for person in people {
      <span class="name">{lane_name(person)}</span>
      <div class="lane" data-person={person.name}>
        if person == :doctor { <Shifts month={month} week={span}/> }
        <Trips month={month} week={span} person={person}/>
        <Misses month={month} week={span} person={person}/>
        for night in nights_away(month, person) if night.day.floor_div(7) == week key night.day {
          <i
            class="bead"
            data-cause={night.cause.name}
            style.left="{across(span, minute_of(night.day + 1, 0))}%"
          ></i>
        }
      </div>
    }
  </div>
}

view Block(kind: Literal, week: Span, span: Span) {
  <i
    class="block {kind}"
    style.left="{across(week, span.from)}%"
    style.width="{width(week, span)}%"
  ></i>
}

view Shifts(month: Month, week: Span) {
  for shift in month.diary.rota.value if shift.span.overlaps(week) key shift.span.from {
    kind: Literal = if month.diary.covered.has(shift) {
      "relief"
    } else if shift.is_on_call() {
      "duty"
    } else {
      "surgery"
    }
    <Block kind={kind} week={week} span={shift.span}/>
  }
}

fn titles(tour: Tour) -> Text {
  ids = Set.of(tour.engagements.map(it => it.commitment_id)).keys()
  listed(ids.map(id => interview.answers.title_of(id)))
}

// A bar opens the trip's first date, where all its dates are listed.
view Trips(month: Month, week: Span, person: Person) {
  tours = month.diary.tours.filter(tour => tour.person == person and tour.away().overlaps(week))

  for tour in tours.sorted_by(it => it.away().from) key tour.away().from {
    away = tour.away()
    label = "{titles(tour)}, {day_text(month.season, day_of(tour.first().occasion.from))}"
    <button
      class="plain trip"
      class.from-last-week={away.from < week.from}
      class.into-next-week={away.until > week.until}
      style.left="{across(week, away.from)}%"
      style.width="{width(week, away)}%"
      aria-label="{person.label}: {label}"
      data-tip={label}
      on.click={trip_details.open_date(month.season, tour.first())}
    ></button>
  }
}

view Misses(month: Month, week: Span, person: Person) {
  for commitment in interview.answers.current() {
    for position, outcome in outcomes(month, commitment) key position {
      if outcome.fate == :kept or not outcome.attempt.booking.party.has(person) { continue }
      if not week.includes(outcome.occasion.from) { continue }

      label = "{commitment.title}, {day_text(month.season, day_of(outcome.occasion.from))}"
      <button
        class="plain miss"
        style.left="{across(week, outcome.occasion.from)}%"
        aria-label="{person.label}: {label}, {outcome.fate.label}"
        data-tip="{label}: {outcome.fate.label}"
        on.click={trip_details.open(month.season, commitment.id, position)}
      >
        <i class="mark" data-fate={outcome.fate.name}></i>
      </button>
    }
  }
}

view Key() {
  <p class="legend">
    <span><i class="key trip"></i>"Off the island"</span>
    <span><i class="key surgery"></i>"Surgery"</span>
    <span><i class="key duty"></i>"On call"</span>
    <span><i class="key relief"></i>"Relief"</span>
    <span><i class="key gale"></i>"Gale"</span>
    <span><i class="mark" data-fate="online"></i>"Online"</span>
    <span><i class="mark" data-fate="lost"></i>"Missed"</span>
    for cause in Cause.all {
      <span><i class="bead" data-cause={cause.name}></i>"Night {cause.label}"</span>
    }
  </p>
}
