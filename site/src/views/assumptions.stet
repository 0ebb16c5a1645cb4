// What the answer rests on, besides the commitments: the weather, the relief and what comes first.
import extra/sortable { Sortable }
import ../interview
import ../rules/answers { ReliefShifts, max_relief, usual_relief }
import ../rules/season { Weather }

pub view Assumptions() {
  live limit = Int(interview.answers.relief_limit)
  live cancelled = interview.outlook.month(:winter).timetable.cancelled().size

  <div class="assumptions">
    <div class="setting">
      <span id="weather-label">"The winter is"</span>
      <div class="segmented" role="group" aria-labelledby="weather-label">
        for weather in Weather.all if weather != :calm {
          <button
            aria-pressed={weather == interview.answers.weather}
            on.click={interview.set_weather(weather)}
          >
            {weather.label}
          </button>
        }
      </div>
      <small class="muted">
        <a href="/timetables?season=winter">"{@cancelled} sailings"</a>
        " are cancelled in February."
      </small>
    </div>
    <label class="setting">
      <span>"Relief covers " <b>{@limit.with_noun("shift", "shifts")}</b> " a month"</span>
      <input
        type="range"
        aria-label="Relief shifts a month"
        min="0"
        max={max_relief}
        value={@limit}
        on.input={interview.set_relief_limit(ReliefShifts.of(value) else return)}
      />
      <small class="muted">"The post offers {usual_relief}. You'd have to ask for more."</small>
    </label>
  </div>
}

pub view Priorities() {
  live current = interview.answers.current()

  if @current.size < 2 { return }

  <section class="panel">
    <h2>"What comes first"</h2>
    <p class="muted hint">
      "When two clash, or want the same relief, the higher one wins. Drag to change the order."
    </p>
    <Sortable
      items={@current}
      id={commitment => commitment.id}
      name={commitment => commitment.title}
      label="Commitments, most important first"
      on.move={interview.reorder(value)}
    >
      view row(commitment) { <span class="priority">{commitment.title}</span> }
    </Sortable>
  </section>
}
