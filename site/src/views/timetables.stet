// The made-up timetables, so that anyone can check our working.
import fields { Fields }
import widgets/tabs
import ../interview
import ../rules/clock { day_of, days_a_month, time_text }
import ../rules/route { Direction, Leg, Mode }
import ../rules/season { Season }
import ../rules/services { services }
import ../rules/timetable { Timetable }
import ../rules/trip { walking_minutes }
import ../words/times { day_text, duration_text }
import ./frame { Frame }
import ./tables { PlainTable }

data Departures { days: Text, outward: Text, homeward: Text }
pub Departures is Fields

view Timetables(edit season: Season = :summer) at "/timetables" in Frame {
  <title>"Timetables · Could We Live There"</title>
  <main class="page slim">
    <header class="stack">
      <p class="eyebrow">"Made up, but strictly kept to"</p>
      <h1>"The timetables"</h1>
      <p class="lede">
        "Nothing waits for a connection. We allow {walking_minutes} minutes to walk from the last "
        "stop to the door, and {walking_minutes} to walk back, in Ardvane, Kinlorran and Glasgow "
        "alike. The boarding time comes on top, and reaching the stop just at boarding time is "
        "soon enough."
      </p>
    </header>
    <tabs.Tabs
      id="seasons"
      aria-label="Season"
      items={Season.all}
      selected={@season}
      on.select={@season = value}
    >
      view label(choice) { {choice.label} }
    </tabs.Tabs>
    <tabs.Panel id="seasons" class="stack">
      for mode in Mode.all { <Service season={@season} mode={mode}/> }
      if @season == :winter { <Cancellations/> }
    </tabs.Panel>
  </main>
}

view Service(season: Season, mode: Mode) {
  live rows = services(season).filter(row => row.mode == mode).map(row => Departures {
    days: row.days.label,
    outward: row.outward.replace(" ", ", "),
    homeward: row.homeward.replace(" ", ", "),
  })

  <section class="panel" id={mode.name}>
    <h2>"The {mode.name}"</h2>
    <p class="muted">
      "It takes {duration_text(mode.minutes)}. Be there {mode.boarding} minutes before it leaves."
    </p>
    <PlainTable
      label="The {mode.name}"
      rows={@rows}
      id_of={row => row.days}
      headings={[
        ("days", "Days"),
        ("outward", "From {mode.inner.label}"),
        ("homeward", "From {mode.outer.label}"),
      ]}
    />
  </section>
}

view Cancellations() {
  live weather = interview.answers.weather
  live rows = cancellations(Timetable(:winter, @weather))

  <section class="panel" id="cancellations">
    <h2>"Cancelled in February"</h2>
    <p class="muted">"These are the sailings that gales stop in {@weather.phrase}."</p>
    <PlainTable
      label="Cancelled sailings"
      rows={@rows}
      id_of={row => row.days}
      headings={[("days", "Day"), ("outward", "From Hallasay"), ("homeward", "From Ardvane")]}
    />
  </section>
}

fn cancellations(timetable: Timetable) -> List<Departures> {
  var rows = List<Departures>()
  for day in 0..days_a_month {
    legs = timetable.cancelled().filter(leg => day_of(leg.departs) == day)
    if legs.is_empty() { continue }
    rows.push(Departures {
      days: day_text(:winter, day),
      outward: departure_times(legs, :outward),
      homeward: departure_times(legs, :homeward),
    })
  }

  rows
}

fn departure_times(legs: [Leg], direction: Direction) -> Text {
  legs.filter(leg => leg.hop.direction == direction).map(leg => time_text(leg.departs)).join(", ")
}
