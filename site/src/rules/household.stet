// Who would be moving to the island.
import json { Json }

// The younger children go everywhere together, and so do the teenagers.
pub table Person | label: Str         | object: Str {
  doctor         | "You"              | "you"
  partner        | "Your partner"     | "your partner"
  teenager       | "Your teenager"    | "your teenager"
  children       | "Younger children" | "the younger children"
}

pub Person is Json
