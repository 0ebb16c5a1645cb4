// Adds or changes a commitment, and tries it while it's being filled in.
import widgets/dialog
import ../interview
import ../rules/clock { Weekday }
import ../rules/commitment { Commitment, unsaved_id }
import ../rules/entry { Entry }
import ../rules/outlook { Outlook }
import ../rules/route { Place }
import ../rules/schedule { Weeks, max_stay_nights }
import ./marks { Marks }

pub view CommitmentForm(original: Commitment, on.close) {
  var entry = Entry.of(original)
  live reading = @entry.read(original, interview.answers.household)
  live heading = if original.id == unsaved_id { "Add a commitment" } else { "Change a commitment" }

  fn save() {
    :ready(commitment) = @reading else return
    interview.save(original, commitment)
    on.close()
  }

  <dialog.AlertDialog aria-label={@heading} class="commitment-form" on.close={on.close()}>
    <form on.submit={save()}>
      <h2>{@heading}</h2>
      <label>"What is it?" <input value={edit @entry.title} maxlength="60" autofocus/></label>
      if original.topic.traveller is none { <Party entry={edit @entry}/> }
      <div class="fields">
        <label>
          "Where?"
          <select value={edit @entry.place}>
            for place in Place.all if place != :island {
              <option value={place.name}>"{place.label}, {place.description}"</option>
            }
          </select>
        </label>
        <label>
          "How often?"
          <select value={edit @entry.weeks}>
            for weeks in Weeks.all { <option value={weeks.name}>{weeks.label}</option> }
          </select>
        </label>
      </div>
      <Weekdays entry={edit @entry}/>
      <Hours entry={edit @entry}/>
      <div class="preview" role="status">
        match @reading {
          :ready(commitment) => <Preview original={original} changed={commitment}/>
          :unfinished(problem) => <p class="danger problem">{problem.message}</p>
        }
      </div>
      if not interview.answers.bends_of(original).is_empty() {
        <p class="muted">"Changing more than its name takes back what you agreed to bend."</p>
      }
      <footer>
        <button type="button" on.click={on.close()}>"Cancel"</button>
        <button class="primary" disabled={@reading is :unfinished(_)}>"Save"</button>
      </footer>
    </form>
  </dialog.AlertDialog>
}

view Party(edit entry: Entry) {
  <fieldset>
    <legend>"Who has to go?"</legend>
    <div class="chips">
      for person in interview.answers.household.people() {
        <label>
          <input
            type="checkbox"
            checked={@entry.party.has(person)}
            on.change={tick(edit @entry.party, person, checked)}
          />
          {person.label}
        </label>
      }
    </div>
  </fieldset>
}

view Weekdays(edit entry: Entry) {
  <fieldset>
    <legend>
      if @entry.nights == 0 { "On which days?" } else { "Starting on which days?" }
    </legend>
    <div class="chips">
      for day in Weekday.all {
        <label>
          <input
            type="checkbox"
            aria-label={day.label}
            checked={@entry.weekdays.has(day)}
            on.change={tick(edit @entry.weekdays, day, checked)}
          />
          {day.short}
        </label>
      }
    </div>
  </fieldset>
}

view Hours(edit entry: Entry) {
  <div class="fields">
    <label>"Be there by" <input type="time" value={edit @entry.from}/></label>
    <label>"Free to leave at" <input type="time" value={edit @entry.until}/></label>
    <label>
      "Ending"
      <select value={edit @entry.nights}>
        <option value="0">"The same day"</option>
        <option value="1">"The next day"</option>
        for nights in 2..=max_stay_nights {
          <option value="{nights}">"{nights} days later"</option>
        }
      </select>
    </label>
  </div>
}

view Preview(original: Commitment, changed: Commitment) {
  (answers, saved) = interview.answers.after_saving(original, changed)

  for month in Outlook(answers).months key month.season {
    <Marks month={month} commitment={saved}/>
  }
}

fn tick<T: Equal + Copy + Owned>(edit ticked: List<T>, item: T, is_ticked: Bool) {
  if is_ticked { ticked.push_unique(item) } else { ticked.retain(other => other != item) }
}
