// A commitment, and how it fares in each month.
import icons { Icon }
import ../interview
import ../rules/commitment { Commitment }
import ../rules/outlook { outcomes }
import ../words/commitments { summary }
import ../words/reasons { reason }
import ./marks { Marks }

pub view CommitmentCard(commitment: Commitment, on.change) {
  <li class="panel commitment">
    <header>
      <div>
        <h2>{commitment.title}</h2>
        <p class="muted summary">{summary(commitment, interview.answers.household)}</p>
      </div>
      <button class="ghost icon" aria-label="Change {commitment.title}" on.click={on.change()}>
        <Icon name={icons.pencil}/>
      </button>
      <button
        class="ghost icon"
        aria-label="Remove {commitment.title}"
        on.click={interview.remove(commitment.id)}
      >
        <Icon name={icons.trash_2}/>
      </button>
    </header>
    for month in interview.outlook.months key month.season {
      <div class="month">
        <Marks month={month} commitment={commitment}/>
        if outcomes(month, commitment).first_where(it => it.fate == :lost) is some(lost) {
          <p class="reason">{reason(lost, month, interview.answers)}</p>
        }
      </div>
    }
  </li>
}
