// The applicant's answers, which are saved in the browser. Only the functions here change them.
import storage
import ./rules/answers { Answers }
import ./rules/household { Household }

live saved = storage.slot("answers", Answers {})

pub live answers = @saved.value

pub fn set_household(household: Household) { @saved.change(it => it.household = household) }
