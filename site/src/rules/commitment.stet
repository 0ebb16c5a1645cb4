// Something on the mainland that the household would have to keep up, and how it may bend.
import json { Json }
import ./clock { TimeOfDay, Weekday }
import ./household { Household, Person, can_travel }
import ./route { Destination }
import ./schedule { Schedule, Weeks }
import ./season { Season }

// Work is the partner's and school is the teenager's, but anyone can go on a visit.
pub table Topic | traveller: Person? {
  work          | :partner
  school        | :teenager
  visits        | none
}

pub Topic is Json

pub fn Topic.applies_to(self, household: Household) -> Bool {
  household.includes(@traveller else :doctor)
}

pub type Bend =
  | extra_nights(limit: Size)
  | relief
  | hours(season: Season, from: TimeOfDay, until: TimeOfDay)
  | days(weekdays: List<Weekday>, weeks: Weeks)
  | without_doctor
  | online
  | let_go

pub Bend is Json

// The id of a commitment that hasn't been saved.
pub const unsaved_id = 0

// The bends are kept apart from what was first asked for, so that each can be taken back.
pub data Commitment is Json {
  key id: Int,
  topic: Topic,
  title: Text,
  party: List<Person>,
  place: Destination,
  schedule: Schedule,
  bends: List<Bend> = [],
}

// What a commitment asks for in one season, once it has been bent.
pub data Terms {
  commitment_id: Int,
  party: List<Person>,
  place: Destination,
  schedule: Schedule,
  extra_nights: Size = 0,
  may_use_relief: Bool = false,
}

pub fn Commitment.terms(self, household: Household, season: Season) -> Terms {
  party = household.people().filter(person => @party.has(person))
  var terms = Terms { commitment_id: @id, party, place: @place, schedule: @schedule }
  for bend in @bends { terms.bend(bend, season) }
  terms
}

// A bend that makes no sense is passed over. That can happen if the household has changed since.
fn Terms.bend(edit self, bend: Bend, season: Season) {
  match bend {
    :extra_nights(limit) => @extra_nights = limit
    :relief => @may_use_relief = true
    :hours(its_season, from, until) => {
      if its_season == season and (@schedule.nights > 0 or from < until) {
        @schedule = Schedule { ..@schedule, from, until }
      }
    }
    :days(weekdays, weeks) => {
      if weekdays.size > 0 { @schedule = Schedule { ..@schedule, weekdays, weeks } }
    }
    :without_doctor => {
      others = @party.filter(person => person != :doctor)
      if can_travel(others) { @party = others }
    }
    :online | :let_go => {}
  }
}

// A commitment is set aside, and not deleted, while there's nobody in the household to keep it.
pub fn Commitment.applies_to(self, household: Household) -> Bool {
  can_travel(@party.filter(person => household.includes(person)))
}

// Adds these bends, each in place of any that it overrules.
pub fn Commitment.bent(self, bends: [Bend]) -> Commitment {
  kept = @bends.filter(earlier => not bends.any(bend => bend.overrules(earlier)))
  Commitment { ..copy self, bends: kept + bends }
}

fn Bend.overrules(self, earlier: Bend) -> Bool {
  match (self, earlier) {
    (:extra_nights(_), :extra_nights(_)) | (:days(_, _), :days(_, _)) => true
    (:hours(season, _, _), :hours(its_season, _, _)) => season == its_season
    else => self == earlier
  }
}
