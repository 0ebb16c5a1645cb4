// An interview for doctors who are thinking of taking a post on the island of Hallasay.
import calls { CallError }
import ./views/bend_step
import ./views/frame { Frame }
import ./views/household_step
import ./views/timetables
import ./views/topic_steps
import ./views/verdict_step
import ./views/welcome

view NotFound(error: CallError) at else in Frame {
  <title>"Not found · Could We Live There"</title>
  <main class="page slim">
    <h1>"No boat calls here"</h1>
    <p class="lede">"{error.message} " <a href="/">"Go back to the start"</a></p>
  </main>
}
