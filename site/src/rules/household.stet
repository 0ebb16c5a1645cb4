// Who would be moving to the island.
import json { Json }

// The younger children go everywhere together, and so do the teenagers.
pub table Person | label: Str         | object: Str {
  doctor         | "You"              | "you"
  partner        | "Your partner"     | "your partner"
  teenager       | "Your teenager"    | "your teenager"
  children       | "Younger children" | "the younger children"
}

pub Person is Json

pub data Household is Json {
  has_partner: Bool = false,
  has_teenager: Bool = false,
  has_children: Bool = false,
}

pub fn Household.includes(self, person: Person) -> Bool {
  match person {
    :doctor => true
    :partner => @has_partner
    :teenager => @has_teenager
    :children => @has_children
  }
}

pub fn Household.people(self) -> List<Person> { Person.all.filter(person => @includes(person)) }

// The younger children only travel with an adult.
pub fn can_travel(party: [Person]) -> Bool {
  has_adult = party.has(:doctor) or party.has(:partner)
  not party.is_empty() and (has_adult or not party.has(:children))
}

// The doctor would still need cover to be online, and the younger children can't join a call.
pub fn can_go_online(party: [Person]) -> Bool {
  not party.has(:doctor) and not party.has(:children)
}
