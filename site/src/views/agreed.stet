// What has been agreed for a commitment, with a way to take each part back.
import icons { Icon }
import ../interview
import ../rules/commitment { Commitment }
import ../words/bends { bends_text }

pub view AgreedBends(commitment: Commitment) {
  if commitment.bends.is_empty() { return }

  texts = commitment.bends.map(bend => bends_text([bend], commitment))

  <ul>
    // Saved answers that were edited by hand can repeat a bend, so the key counts the repeats.
    for i, text in texts key (text, texts[..i].count(earlier => earlier == text)) {
      <li class="agreed">
        <Icon name={icons.spline}/>
        <span>{text}</span>
        <button
          class="link"
          aria-label="Take back for {commitment.title}: {text}"
          on.click={interview.take_back(commitment.id, commitment.bends[i])}
        >
          "Take back"
        </button>
      </li>
    }
  </ul>
}
