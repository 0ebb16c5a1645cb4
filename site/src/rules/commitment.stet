// Something on the mainland that the household would have to keep up, and how it may bend.
import json { Json }
import ./clock { Span, TimeOfDay, Weekday }
import ./date { Date }
import ./household { Household, Person, can_go_online, can_travel }
import ./rota { Weekend }
import ./route { Destination }
import ./schedule { Schedule, Weeks }
import ./season { Season }

// Work is the partner's and school is the teenager's, but anyone can go on a visit.
pub table Topic | traveller: Person? {
  work          | :partner
  school        | :teenager
  visits        | none
}

pub Topic is Json

pub fn Topic.applies_to(self, household: Household) -> Bool {
  household.includes(@traveller else :doctor)
}

pub type Bend =
  | extra_nights(limit: Size)
  | relief
  | hours(season: Season, from: TimeOfDay, until: TimeOfDay)
  | days(weekdays: List<Weekday>, weeks: Weeks)
  | without_doctor
  | online
  | let_go
  | swap(weekends: List<Weekend>)

pub Bend is Json

// The id of a commitment that hasn't been saved.
pub const unsaved_id = 0

// The bends are kept apart from what was first asked for, so that each can be taken back.
pub data Commitment is Json {
  key id: Int,
  topic: Topic,
  title: Text,
  party: List<Person>,
  place: Destination,
  schedule: Schedule,
  bends: List<Bend> = [],
}

// What a commitment asks for in one season, once it has been bent.
pub data Terms {
  commitment_id: Int,
  party: List<Person>,
  place: Destination,
  schedule: Schedule,
  extra_nights: Size = 0,
  may_use_relief: Bool = false,
  may_go_online: Bool = false,
}

pub fn Terms.date(self, span: Span) -> Date {
  Date { commitment_id: @commitment_id, party: @party, place: @place, span }
}

pub fn Terms.goes_online(self) -> Bool { @may_go_online and can_go_online(@party) }

// Everyone who's named and has come to the island goes. The doctor stays behind only if that was
// agreed, and the partner goes, or else the teenager does without the younger children.
pub spec fn Commitment.sends(self, person: Person, household: Household) -> Bool {
  has_partner = @party.has(:partner) and household.has_partner
  has_teenager = @party.has(:teenager) and household.has_teenager
  has_children = @party.has(:children) and household.has_children
  can_stay = @bends.has(:without_doctor) and (has_partner or (has_teenager and not has_children))
  match person {
    :doctor => @party.has(:doctor) and not can_stay
    :partner => has_partner
    :teenager => has_teenager
    :children => has_children
  }
}

// The last limit that was agreed. Until there is one, a trip may take no extra nights.
pub spec fn nights_agreed(bends: [Bend]) -> Int {
  last = bends.last() else return 0
  if last is :extra_nights(limit) { limit } else { nights_agreed(bends[..bends.size - 1]) }
}

// The last hours that were agreed for this season, or else those that were asked for.
pub spec fn hours_agreed(asked: Schedule, bends: [Bend], season: Season) -> (Int, Int) {
  last = bends.last() else return (asked.from, asked.until)
  match last {
    :hours(its, from, until) if its == season and (asked.nights > 0 or from < until) =>
      (from, until)
    else => hours_agreed(asked, bends[..bends.size - 1], season)
  }
}

// The last days that were agreed, or else those that were asked for.
pub spec fn days_agreed(asked: Schedule, bends: [Bend]) -> (List<Weekday>, Weeks) {
  last = bends.last() else return (asked.weekdays, asked.weeks)
  match last {
    :days(weekdays, weeks) if weekdays.size > 0 => (weekdays, weeks)
    else => days_agreed(asked, bends[..bends.size - 1])
  }
}

// Nothing bends unless the applicant has agreed, and all that they've agreed to does.
pub spec fn Terms.follow(self, asked: Commitment, household: Household, season: Season) -> Bool {
  @commitment_id == asked.id
    and @place == asked.place
    and every person: Person { @party.has(person) == asked.sends(person, household) }
    and @may_use_relief == asked.bends.has(:relief)
    and @may_go_online == asked.bends.has(:online)
    and @extra_nights == nights_agreed(asked.bends)
    and @schedule.nights == asked.schedule.nights
    and (Int(@schedule.from), Int(@schedule.until))
      == hours_agreed(asked.schedule, asked.bends, season)
    and (@schedule.weekdays, @schedule.weeks) == days_agreed(asked.schedule, asked.bends)
}

pub fn Commitment.terms(self, household: Household, season: Season) -> Terms {
  claim result.follow(self, household, season)

  party = household.people().filter(person => @party.has(person))
  var terms = Terms { commitment_id: @id, party, place: @place, schedule: @schedule }
  for at, bend in @bends {
    invariant terms.follow(Commitment { ..self, bends: @bends[..at] }, household, season)

    terms.bend(bend, season)
  }

  terms
}

// For code that doesn't look at the hours, which are the only terms that differ between the months.
pub fn Commitment.terms_in_either_month(self, household: Household) -> Terms {
  claim every season: Season { result.differ_only_in_hours(@terms(household, season)) }

  @terms(household, :summer)
}

pub spec fn Terms.differ_only_in_hours(self, other: Terms) -> Bool {
  self == Terms { ..other, party: @party, schedule: @schedule }
    and every person: Person { @party.has(person) == other.party.has(person) }
    and (@schedule.weekdays, @schedule.weeks, @schedule.nights)
      == (other.schedule.weekdays, other.schedule.weeks, other.schedule.nights)
}

// A bend that makes no sense is passed over. That can happen if the household has changed since.
fn Terms.bend(edit self, bend: Bend, season: Season) {
  match bend {
    :extra_nights(limit) => @extra_nights = limit
    :relief => @may_use_relief = true
    :hours(its_season, from, until) => {
      if its_season == season and (@schedule.nights > 0 or from < until) {
        @schedule = Schedule { ..@schedule, from, until }
      }
    }
    :days(weekdays, weeks) => {
      if weekdays.size > 0 { @schedule = Schedule { ..@schedule, weekdays, weeks } }
    }
    :without_doctor => {
      others = @party.filter(person => person != :doctor)
      if can_travel(others) { @party = others }
    }
    :online => @may_go_online = true
    :let_go | :swap(_) => {}
  }
}

// A commitment is set aside, and not deleted, while there's nobody in the household to keep it.
pub fn Commitment.applies_to(self, household: Household) -> Bool {
  spec has_adult = @sends(:doctor, household) or @sends(:partner, household)
  claim result == (has_adult or (@sends(:teenager, household) and not @sends(:children, household)))

  can_travel(@party.filter(person => household.includes(person)))
}

// Someone who's named is coming but can't go. That only happens to the younger children, when the
// adult who'd have taken them isn't coming.
pub fn Commitment.is_unaccompanied(self, household: Household) -> Bool {
  @party.any(person => household.includes(person)) and not @applies_to(household)
}

pub fn Commitment.swaps(self, weekend: Weekend) -> Bool {
  @bends.any(bend => bend is :swap(weekends) and weekends.has(weekend))
}

// Whether a bend would put it on just the days and weeks that were first asked for.
pub fn Commitment.is_move_back(self, bend: Bend) -> Bool {
  :days(weekdays, weeks) = bend else return false
  weeks == @schedule.weeks
    and Weekday.all.all(day => weekdays.has(day) == @schedule.weekdays.has(day))
}

// Adds these bends, each in place of any that it overrules. A move back only ends the earlier move.
pub fn Commitment.bent(self, bends: [Bend]) -> Commitment {
  claim result == Commitment { ..self, bends: result.bends }
  claim every bend in bends { result.bends.has(bend) or @is_move_back(bend) }
  claim every bend in result.bends { bends.has(bend) or @bends.has(bend) }

  // A commitment that's where it was asked for never shows a move.
  claim every bend in result.bends { not @is_move_back(bend) }
  claim if bends is [move] and @is_move_back(move) {
    every bend in @bends { result.bends.has(bend) == (bend is not :days(_, _)) }
  }

  kept = @bends.filter(earlier => not bends.any(bend => bend.overrules(earlier)))
  Commitment { ..copy self, bends: kept + bends }.without_moves_back()
}

pub fn Commitment.without_moves_back(self) -> Commitment {
  Commitment { ..self, bends: @bends.filter(bend => not @is_move_back(bend)) }
}

pub fn Commitment.unbent(self) -> Commitment { Commitment { ..self, bends: [] } }

fn Bend.overrules(self, earlier: Bend) -> Bool {
  match (self, earlier) {
    (:extra_nights(_), :extra_nights(_)) | (:days(_, _), :days(_, _)) => true
    (:hours(season, _, _), :hours(its_season, _, _)) => season == its_season
    else => self == earlier
  }
}
