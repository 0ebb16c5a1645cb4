// A month drawn week by week, with a lane for each person and time running across.
import ../interview
import ../rules/clock { Span, Weekday, day_of, minute_of, weeks_a_month }
import ../rules/commitment { Commitment }
import ../rules/household { Person }
import ../rules/month { Month }
import ../rules/nights { Cause, nights_away }
import ../rules/outlook { Fate, outcomes }
import ../rules/season { Season }
import ../rules/tour { Tour }
import ../words/lists { listed }
import ../words/times { day_text }
import ./stacking { rows_for }
import ./trip_details

table lane_name(person: Person) -> Str {
  :doctor   => "You"
  :partner  => "Partner"
  :teenager => "Teen"
  :children => "Children"
}

// A date that's lost or done online, in the lane of one of its people.
data Mark {
  commitment_id: Int,
  position: Int,
  title: Text,
  person: Person,
  begins: Int,
  fate: Fate,
}

// A mark's button is never wider than this much of a week, which is about its full size on a phone.
const mark_minutes = 16 * 60

// It starts a little early, so that the mark in its middle is near the date's beginning.
fn Mark.room(self, week: Span) -> Span {
  from = max(@begins - 2 * 60, week.from)
  Span { from, until: from + mark_minutes }
}

fn marks_in(month: Month, commitments: [Commitment]) -> List<Mark> {
  var marks = List<Mark>()
  for commitment in commitments {
    for position, outcome in outcomes(month, commitment) {
      if outcome.fate == :kept { continue }

      for person in outcome.date.party {
        marks.push(Mark {
          commitment_id: commitment.id,
          position,
          title: commitment.title,
          person,
          begins: outcome.date.span.from,
          fate: outcome.fate,
        })
      }
    }
  }

  marks
}

pub view Calendar(month: Month) {
  live marks = marks_in(month, interview.answers.current())

  <div class="calendar" role="group" aria-label="Calendar for {month.season.month}">
    <p class="muted hint">"Press a trip or a miss to see its journey."</p>
    <div class="days weekdays" aria-hidden="true">
      for weekday in Weekday.all { <span>{weekday.short}</span> }
    </div>
    for week in -1..=weeks_a_month { <Week month={month} week={week} marks={@marks}/> }
    <Key/>
  </div>
}

fn is_in_month(week: Int) -> Bool { 0 <= week < weeks_a_month }

// The weeks before and after the month only have lanes for people whose trips run into them.
fn has_lane(month: Month, week: Int, person: Person) -> Bool {
  is_in_month(week) or month.diary.tours.any(tour => {
    tour.person == person and tour.away().overlaps(span_of(week))
  })
}

fn span_of(week: Int) -> Span {
  Span { from: minute_of(7 * week, 0), until: minute_of(7 * week + 7, 0) }
}

// How far across a week a minute is, as a percentage.
fn across(week: Span, minute: Int) -> F64 {
  100.0 * F64(minute.clamp(week.from, week.until) - week.from) / F64(week.until - week.from)
}

fn width(week: Span, span: Span) -> F64 { across(week, span.until) - across(week, span.from) }

view Week(month: Month, week: Int, marks: [Mark]) {
  span = span_of(week)
  people = interview.answers.household.people().filter(person => has_lane(month, week, person))

  if people.is_empty() { return }

  <div class="week" data-week={week} class.outside={not is_in_month(week)}>
    <div class="days" aria-hidden="true">
      for day in 7 * week..7 * week + 7 { <span>"{month.season.day_number(day)}"</span> }
    </div>
    <div class="gales">
      for gale in month.timetable.gales if gale.overlaps(span) key gale.from {
        <Block kind="gale" week={span} span={gale}/>
      }
    </div>
    for person in people {
      <span class="name">{lane_name(person)}</span>
      <Lane month={month} week={week} person={person} marks={marks}/>
    }
  </div>
}

view Lane(month: Month, week: Int, person: Person, marks: [Mark]) {
  span = span_of(week)
  tours = month.diary.tours.filter(tour => tour.person == person and tour.away().overlaps(span))
  own = marks.filter(mark => mark.person == person and span.includes(mark.begins))
  rows = rows_for(tours.map(tour => tour.away()), own.map(mark => mark.room(span)))

  <div
    class="lane"
    data-person={person.name}
    style.height="calc({(rows.max() else 0) + 1} * var(--row))"
  >
    if person == :doctor { <Shifts month={month} week={span}/> }
    <Trips month={month} week={span} tours={tours}/>
    for i, mark in own key (mark.commitment_id, mark.position) {
      <MarkButton season={month.season} week={span} mark={mark} row={rows[i]}/>
    }
    for night in nights_away(month, person) if night.day.floor_div(7) == week key night.day {
      <i
        class="bead"
        data-cause={night.cause.name}
        style.left="{across(span, minute_of(night.day + 1, 0))}%"
      ></i>
    }
  </div>
}

view Block(kind: Literal, week: Span, span: Span) {
  <i
    class="block {kind}"
    style.left="{across(week, span.from)}%"
    style.width="{width(week, span)}%"
  ></i>
}

view Shifts(month: Month, week: Span) {
  for shift in month.diary.rota.value if shift.span.overlaps(week) key shift.span.from {
    kind: Literal = if month.diary.covered.has(shift) {
      "relief"
    } else if shift.is_on_call() {
      "duty"
    } else {
      "surgery"
    }
    <Block kind={kind} week={week} span={shift.span}/>
  }
}

fn titles(tour: Tour) -> Text {
  ids = Set.of(tour.dates.map(it => it.commitment_id)).keys()
  listed(ids.map(id => interview.answers.title_of(id)))
}

// A bar opens the trip's first date, where all its dates are listed.
view Trips(month: Month, week: Span, tours: [Tour]) {
  for tour in tours.sorted_by(it => it.away().from) key tour.away().from {
    away = tour.away()
    label = "{titles(tour)}, {day_text(month.season, day_of(tour.first().span.from))}"
    <button
      class="plain trip"
      class.from-last-week={away.from < week.from}
      class.into-next-week={away.until > week.until}
      style.left="{across(week, away.from)}%"
      style.width="{width(week, away)}%"
      aria-label="{tour.person.label}: {label}"
      data-tip={label}
      on.click={trip_details.open_date(month.season, tour.first())}
    ></button>
  }
}

view MarkButton(season: Season, week: Span, mark: Mark, row: Int) {
  label = "{mark.title}, {day_text(season, day_of(mark.begins))}"

  <button
    class="plain miss"
    style.top="calc({row} * var(--row))"
    style.left="{across(week, mark.room(week).from)}%"
    style.max-width="{100.0 * F64(mark_minutes) / F64(week.until - week.from)}%"
    aria-label="{mark.person.label}: {label}, {mark.fate.label}"
    data-tip="{label}: {mark.fate.label}"
    on.click={trip_details.open(season, mark.commitment_id, mark.position)}
  >
    <i class="mark" data-fate={mark.fate.name}></i>
  </button>
}

view Key() {
  <p class="legend">
    <span><i class="key trip"></i>"Off the island"</span>
    <span><i class="key surgery"></i>"Surgery"</span>
    <span><i class="key duty"></i>"On call"</span>
    <span><i class="key relief"></i>"Relief"</span>
    <span><i class="key gale"></i>"Gale"</span>
    <span><i class="mark" data-fate="online"></i>"Online"</span>
    <span><i class="mark" data-fate="lost"></i>"Missed"</span>
    for cause in Cause.all {
      <span><i class="bead" data-cause={cause.name}></i>"Night {cause.label}"</span>
    }
  </p>
}
