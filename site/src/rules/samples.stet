// Common commitments, which someone can start from and change.
import ./clock { Weekday, time }
import ./commitment { Commitment, Topic, unsaved_id }
import ./household { Household }
import ./schedule { Schedule, StayNights, Weeks }

fn on(
  weekdays: [Weekday],
  weeks: Weeks,
  from: Str,
  until: Str,
  nights: StayNights = 0,
) -> Schedule {
  Schedule { weekdays, weeks, from: time(from), until: time(until), nights }
}

pub const office = Commitment {
  id: 1,
  topic: :work,
  title: "Office days",
  party: [:partner],
  place: :town,
  schedule: on([:tuesday, :wednesday], :all_four, "09:00", "15:30"),
}

pub const head_office = Commitment {
  id: 2,
  topic: :work,
  title: "Head office meeting",
  party: [:partner],
  place: :city,
  schedule: on([:thursday], :only_third, "10:00", "16:00"),
}

pub const harbour_shifts = Commitment {
  id: 3,
  topic: :work,
  title: "Shifts at the port",
  party: [:partner],
  place: :port,
  schedule: on([:monday, :wednesday, :friday], :all_four, "10:00", "15:00"),
}

pub const high_school = Commitment {
  id: 4,
  topic: :school,
  title: "High school",
  party: [:teenager],
  place: :town,
  schedule: on([:monday, :tuesday, :wednesday, :thursday, :friday], :all_four, "08:50", "15:35"),
}

pub const football = Commitment {
  id: 5,
  topic: :school,
  title: "Saturday football",
  party: [:teenager],
  place: :port,
  schedule: on([:saturday], :first_and_third, "10:30", "13:30"),
}

pub const parents = Commitment {
  id: 6,
  topic: :visits,
  title: "Weekend with parents",
  party: [:doctor, :partner, :children],
  place: :city,
  schedule: on([:saturday], :only_second, "12:00", "12:00", nights: 1),
}

pub const clinic = Commitment {
  id: 7,
  topic: :visits,
  title: "Hospital appointment",
  party: [:partner],
  place: :town,
  schedule: on([:monday], :only_fourth, "09:30", "11:00"),
}

pub const training = Commitment {
  id: 8,
  topic: :visits,
  title: "Training day",
  party: [:doctor],
  place: :town,
  schedule: on([:thursday], :only_third, "10:30", "14:00"),
}

pub const swimming = Commitment {
  id: 9,
  topic: :visits,
  title: "Swimming lessons",
  party: [:partner, :children],
  place: :port,
  schedule: on([:saturday], :first_and_third, "11:00", "12:00"),
}

const all = [
  office,
  head_office,
  harbour_shifts,
  high_school,
  football,
  parents,
  clinic,
  training,
  swimming,
]

// The samples on a topic, for the people that this household has. Without a partner, the doctor
// makes the partner's visits.
pub fn suggested(topic: Topic, household: Household) -> List<Commitment> {
  suitable = all.filter(it => it.topic == topic and (it != swimming or household.has_children))
  suitable.map(sample => {
    needs_adult = sample.party.has(:partner) and not household.has_partner
    party = household.people().filter(person => {
      sample.party.has(person) or (person == :doctor and needs_adult)
    })

    Commitment { ..sample, id: unsaved_id, party }
  })
}

pub fn blank(topic: Topic) -> Commitment {
  Commitment {
    id: unsaved_id,
    topic,
    title: "",
    party: [topic.traveller else :doctor],
    place: :town,
    schedule: on([:friday], :all_four, "11:00", "13:00"),
  }
}
