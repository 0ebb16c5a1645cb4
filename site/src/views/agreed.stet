// What has been agreed for a commitment, with a way to take each part back.
import icons { Icon }
import ../interview
import ../rules/commitment { Commitment }
import ../words/bends { bends_text }

pub view AgreedBends(commitment: Commitment) {
  if commitment.bends.is_empty() { return }

  <ul>
    for bend in commitment.bends key bends_text([bend], commitment) {
      text = bends_text([bend], commitment)
      <li class="agreed">
        <Icon name={icons.spline}/>
        <span>{text}</span>
        <button
          class="link"
          aria-label="Take back for {commitment.title}: {text}"
          on.click={interview.take_back(commitment.id, bend)}
        >
          "Take back"
        </button>
      </li>
    }
  </ul>
}
