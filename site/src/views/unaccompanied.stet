// Names the visits that can't be tried until the younger children have an adult to go with.
import ../interview
import ../words/lists { listed }

pub view Unaccompanied() {
  live titles = interview.answers.unaccompanied().map(it => "“{it.title}”")

  if @titles.is_empty() { return }

  <span class="unaccompanied">
    "{listed(@titles)} {if @titles.size == 1 { "hasn't" } else { "haven't" }} been tried, since no "
    "adult who's coming would take the younger children. "
    <a href="/visits">"Say who would"</a>
    ". "
  </span>
}
