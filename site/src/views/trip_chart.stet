// A trip drawn as railway planners draw one: time runs across, the route runs down, and each
// service is a sloping line. The drawing's x is in minutes, so nothing has to be scaled.
import ../rules/clock { Span, day_of, minute_of, time, weekday_of }
import ../rules/month { Month }
import ../rules/outlook { Group }
import ../rules/route { Leg, Place }
import ../rules/tour { Tour }
import ../words/times { away_text }

const row_height = 10

// A phone has room to label this many days.
const most_labels = 8

fn y_of(place: Place) -> Int { Int(place) * row_height + row_height / 2 }

pub view TripChart(month: Month, group: Group, is_made: Bool) {
  tour = group.tour
  (first, last) = (day_of(tour.away().from), day_of(tour.away().until))
  window = Span { from: minute_of(first, 0), until: minute_of(last + 1, 0) }
  furthest = tour.dates.map(it => it.place).max_by(place => Int(place)) else never
  places = Place.all[..Int(furthest) + 1]
  days_a_label = (last - first + 1).ceil_div(most_labels)
  height = places.size * row_height

  <figure class.unmade={not is_made} class.long={last - first > 3}>
    <div class="places" aria-hidden="true">
      for place in places { <span>{place.label}</span> }
    </div>
    <svg
      viewBox="{window.from} 0 {window.until - window.from} {height}"
      preserveAspectRatio="none"
      style.height="{places.size * 3}rem"
      role="img"
      aria-label="A chart of the trip among the other services"
    >
      for day in first - 1..=last {
        night = Span {
          from: minute_of(day, time("22:00")),
          until: minute_of(day + 1, time("06:00")),
        }
        <Band kind="night" span={night} top={0} height={height}/>
      }
      for gale in month.timetable.gales if gale.overlaps(window) key gale.from {
        <Band kind="gale" span={gale} top={y_of(:island)} height={row_height}/>
      }
      if group.party.has(:doctor) {
        for shift in month.diary.rota.value if shift.span.overlaps(window) key shift.span.from {
          kind: Literal = if month.diary.covered.has(shift) { "relief" } else { "duty" }
          <Band kind={kind} span={shift.span} top={1} height={2}/>
        }
      }
      for place in places {
        <path class="stop" d="M{window.from} {y_of(place)}H{window.until}"/>
      }
      <path class="service" d={lines(month.timetable.running, window, furthest)}/>
      <path class="cancelled" d={lines(month.timetable.cancelled(), window, furthest)}/>
      for date in tour.dates key date.span.from {
        <Band kind="date-span" span={date.span} top={y_of(date.place) - 2} height={4}/>
      }
      <polyline class="journey" points={corners(tour)}/>
    </svg>
    <div class="days" aria-hidden="true">
      for day in first..=last {
        <span>
          if (day - first) % days_a_label == 0 {
            "{weekday_of(day).short} " <b>"{month.season.day_number(day)}"</b>
          }
        </span>
      }
    </div>
    <figcaption class="legend">
      <span>
        <i class="key journey"></i>
        "{if is_made { "Away" } else { "Would be away" }} {away_text(month.season, tour.away())}"
      </span>
      <span><i class="key date-span"></i>"Has to be there"</span>
      <span><i class="key service"></i>"Other services"</span>
      if month.timetable.gales.any(gale => gale.overlaps(window)) {
        <span><i class="key gale"></i>"Gale"</span>
      }
      if group.party.has(:doctor) {
        <span><i class="key duty"></i>"On duty"</span>
        <span><i class="key relief"></i>"Relief"</span>
      }
    </figcaption>
  </figure>
}

view Band(kind: Literal, span: Span, top: Int, height: Int) {
  <rect class={kind} x={span.from} y={top} width={span.until - span.from} height={height}/>
}

fn ends(leg: Leg) -> Text {
  "{leg.departs},{y_of(leg.hop.from())} {leg.arrives()},{y_of(leg.hop.to())}"
}

fn corners(tour: Tour) -> Text { tour.legs().map(ends).join(" ") }

fn lines(legs: [Leg], window: Span, furthest: Place) -> Text {
  shown =
    legs.filter(leg => window.includes(leg.departs) and Int(leg.hop.mode.outer) <= Int(furthest))
  shown.map(leg => "M{ends(leg)}").join("")
}
