// A date that no trip keeps, and why not.
import ./booking { Booking }
import ./date { Date }

// The diary files it as either online or lost.
pub data Unkept { date: Date, attempt: Attempt }

// The shortest trip that would keep some dates, and whatever stands in its way.
pub data Attempt { booking: Booking, is_too_long: Bool, refusal: Refusal? }

pub fn Attempt.works(self) -> Bool { not @is_too_long and @refusal is none }

// It doesn't say which shifts lack cover or how much is left, since later trips change both.
pub type Refusal =
  | same_time(Date)
  | too_soon_after(Booking)
  | too_soon_before(Booking)
  | no_adult(Booking)
  | on_duty
  | relief_used_up
