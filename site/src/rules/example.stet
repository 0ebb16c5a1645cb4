// A household that has been through the interview, for someone who wants to see a verdict first.
import ./answers { Answers }
import ./clock { time }
import ./household { Household }
import ./samples

pub fn example() -> Answers {
  household = Household { has_partner: true, has_teenager: true, has_children: true }
  var answers = Answers { household }
  answers.add(samples.high_school.bent([:extra_nights(7)]))
  answers.add(samples.office.bent([:hours(:winter, time("10:25"), time("13:55")), :online]))
  answers.add(samples.parents.bent([:relief, :extra_nights(2)]))
  answers.add(samples.training.bent([:relief, :extra_nights(1)]))
  answers.add(samples.clinic.bent([:let_go]))
  answers.add(samples.swimming)
  answers
}
