// The interview's steps, in order.
import icons

pub table Step | label: Str  | address: Href | icon: icons.Drawing {
  household    | "Household" | "/household"  | icons.house
}
