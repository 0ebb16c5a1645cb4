// A month of one commitment at a glance, with a mark for each date.
import icons { Icon }
import ../rules/commitment { Commitment }
import ../rules/month { Month }
import ../rules/outlook { outcomes, score }
import ../rules/season { Season }
import ../words/scores { score_text }

pub view SeasonName(season: Season) {
  <span class="season-name {season.name}">
    <Icon name={if season == :summer { icons.sun } else { icons.snowflake }}/>
    {season.month}
  </span>
}

pub view Marks(month: Month, commitment: Commitment) {
  <span class="tally">
    <SeasonName season={month.season}/>
    <span class="marks" aria-hidden="true">
      for i, outcome in outcomes(month, commitment) key i {
        <i class="mark" data-fate={outcome.fate.name}></i>
      }
    </span>
    <span class="score">{score_text(score(month, [commitment]))}</span>
  </span>
}
