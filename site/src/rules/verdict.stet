// The answer to the page's question.
import ./outlook { Outlook, score }

pub table Verdict | headline: Str {
  no_ties         | "Nothing ties you to the mainland."
  yes             | "Yes, just as you live now."
  yes_with_bends  | "Yes, if you bend as you've said."
  only_in_summer  | "In summer, yes. Winter would cost you."
  no              | "Not without giving something up."
  unaccompanied   | "That depends on who takes the children."
}

pub fn verdict(outlook: Outlook) -> Verdict {
  spec listed = outlook.answers.current()
  spec lost_in_summer = score(outlook.month(:summer), listed).lost
  spec lost_in_winter = score(outlook.month(:winter), listed).lost

  // Nobody is told yes while something can't be kept.
  claim if result is :yes | :yes_with_bends { lost_in_summer == 0 and lost_in_winter == 0 }
  claim if result == :only_in_summer { lost_in_summer == 0 }

  // Nor is anyone told that they'd lose or bend something when they wouldn't, or the other way
  // about.
  spec is_bent = listed.any(it => it.bends.any(bend => bend != :let_go))
  claim match result {
    :no_ties => listed.is_empty()
    :yes => not listed.is_empty() and not is_bent
    :yes_with_bends => is_bent
    :only_in_summer => lost_in_winter > 0
    :no => lost_in_summer > 0
    :unaccompanied => any commitment in outlook.answers.commitments {
      commitment.sends(:children, outlook.answers.household) and not listed.has(commitment)
    }
  }

  if not outlook.answers.unaccompanied().is_empty() { return :unaccompanied }

  commitments = outlook.answers.current()
  if commitments.is_empty() { return :no_ties }
  if score(outlook.month(:summer), commitments).lost > 0 { return :no }
  if score(outlook.month(:winter), commitments).lost > 0 { return :only_in_summer }
  if commitments.any(it => it.bends.any(bend => bend != :let_go)) { :yes_with_bends } else { :yes }
}
