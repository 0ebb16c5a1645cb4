// A commitment, and how it fares in each month.
import icons { Icon }
import ../interview
import ../rules/commitment { Commitment }
import ../rules/entry { Problem }
import ../rules/month { Month }
import ../rules/outlook { outcomes }
import ../words/commitments { summary }
import ../words/reasons { reason }
import ./agreed { AgreedBends }
import ./marks { Marks }
import ./trip_details

pub view CommitmentCard(commitment: Commitment, on.change) {
  <li class="panel commitment">
    <header>
      <div>
        <h2>{commitment.title}</h2>
        <p class="muted summary">{summary(commitment, interview.answers.household)}</p>
      </div>
      <button class="ghost icon" aria-label="Change {commitment.title}" on.click={on.change()}>
        <Icon name={icons.pencil}/>
      </button>
      <button
        class="ghost icon"
        aria-label="Remove {commitment.title}"
        on.click={interview.remove(commitment.id)}
      >
        <Icon name={icons.trash_2}/>
      </button>
    </header>
    <AgreedBends commitment={commitment}/>
    if commitment.is_unaccompanied(interview.answers.household) {
      <p class="danger problem">{Problem.no_adult.message}</p>
    } else {
      for month in interview.outlook.months key month.season {
        <MonthRow month={month} commitment={commitment}/>
      }
    }
  </li>
}

// It opens at the first date that can't be kept, if there is one.
view MonthRow(month: Month, commitment: Commitment) {
  live all = outcomes(month, commitment)
  live first_lost = @all.find_where(outcome => outcome.fate == :lost)

  <div class="month">
    <div class="line">
      <Marks month={month} commitment={commitment}/>
      <button
        class="small"
        aria-label="Journeys for {commitment.title} in {month.season.month}"
        on.click={trip_details.open(month.season, commitment.id, @first_lost else 0)}
      >
        "Journeys"
      </button>
    </div>
    if @first_lost is some(position) {
      <p class="reason">{reason(@all[position], month, interview.answers)}</p>
    }
  </div>
}
