// The last screen, which describes both months.
import ../interview
import ../rules/offers { unsettled }
import ../rules/verdict { verdict }
import ./assumptions { Assumptions }
import ./frame { Frame, Question }
import ./month_report { MonthReport }

view VerdictStep() at "/verdict" in Frame {
  live waiting = unsettled(interview.outlook).size

  <main class="page">
    <Question step={:verdict} title={verdict(interview.outlook).headline}>
      if interview.answers.current().is_empty() {
        "At least, nothing that you've told us. " <a href="/household">"Answer the questions"</a>
        " to see your own June and February."
      } else if @waiting > 0 {
        "That's before any more bending. "
        <a href="/bend">
          "See what could bend for {@waiting.with_noun("commitment", "commitments")}"
        </a>
        "."
      } else {
        "Here are four weeks of June on Hallasay, and four of February."
      }
    </Question>
    <section class="panel what-if" aria-label="What if"><Assumptions/></section>
    <div class="months">
      for month in interview.outlook.months key month.season { <MonthReport month={month}/> }
    </div>
  </main>
}
