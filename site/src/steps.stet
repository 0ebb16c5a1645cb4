// The interview's steps, in order.
import icons
import ./rules/commitment { Topic }
import ./rules/household { Household }

pub table Step | label: Str  | lead_in: Str          | address: Href | topic: Topic? | icon: icons.Drawing {
  household    | "Household" | "who's coming"        | "/household"  | none          | icons.house
  work         | "Work"      | "your partner's work" | "/work"       | :work         | icons.briefcase
  school       | "School"    | "schooling"           | "/school"     | :school       | icons.graduation_cap
  visits       | "Visits"    | "regular visits"      | "/visits"     | :visits       | icons.map_pin
  bend         | "Bend"      | "what could bend"     | "/bend"       | none          | icons.spline
  verdict      | "Verdict"   | "the verdict"         | "/verdict"    | none          | icons.scale
}

pub fn Step.is_asked_of(self, household: Household) -> Bool {
  topic = @topic else return true
  topic.applies_to(household)
}
