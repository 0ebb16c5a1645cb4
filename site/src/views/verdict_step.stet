// The last screen, which describes both months.
import icons { Icon }
import ../interview
import ../rules/answers { usual_relief }
import ../rules/offers { unsettled }
import ../rules/verdict { verdict }
import ./assumptions { Assumptions }
import ./frame { Frame, Question }
import ./ledger { Ledger }
import ./month_report { MonthReport }
import ./unaccompanied { Unaccompanied }

view VerdictStep() at "/verdict" in Frame {
  <main class="page">
    if interview.is_example {
      <p class="example">
        "This is an example household. "
        <button class="link" on.click={interview.start_again()}>"Start with your own"</button>
      </p>
    }
    <Question step={:verdict} title={verdict(interview.outlook).headline}><Provisos/></Question>
    <section class="panel what-if" aria-label="What if"><Assumptions/></section>
    <div class="months">
      for month in interview.outlook.months key month.season { <MonthReport month={month}/> }
    </div>
    <Ledger/>
    <SmallPrint/>
    <div class="row actions">
      <button class="primary" on.click={Window.print()}>
        <Icon name={icons.printer}/>"Print this"
      </button>
      <button class="ghost" on.click={interview.start_again()}>"Start again"</button>
    </div>
  </main>
}

view Provisos() {
  live waiting = unsettled(interview.outlook).size
  live relief = interview.outlook.months.map(month => month.relief().size).max() else 0

  if verdict(interview.outlook) == :no_ties {
    "At least, nothing that you've told us. " <a href="/household">"Answer the questions"</a>
    " to see your own June and February."
    return
  }

  <Unaccompanied/>
  "Here are four weeks of June on Hallasay, and four of February in {interview.answers.weather.phrase}. "
  if @relief > usual_relief {
    <strong>
      "It takes {@relief} relief shifts a month, and the post only offers {usual_relief}. "
    </strong>
  }
  if @waiting > 0 {
    <a href="/bend">"See what could bend for {@waiting.with_noun("commitment", "commitments")}"</a>
    "."
  }
}

view SmallPrint() {
  <section class="small-print">
    <h2>"How this was worked out"</h2>
    <p>
      "Each trip is the shortest that " <a href="/timetables">"the timetables"</a>
      " allow without a car. Anyone who can't get home between two dates goes on from one to the next, "
      "with 10 minutes between commitments in the same place, and one adult takes all the same services "
      "as the younger children. We assume that gales are forecast in time to leave early or stay at "
      "home, and that a relief doctor can always be found. A night away is one when someone isn't on "
      "the island at midnight, and a trip's nights all count, even if it runs over the edge of the month. "
      "A commitment's nights, and its extra nights, leave out any on which all its travellers are "
      "already away for commitments above it."
    </p>
  </section>
}
