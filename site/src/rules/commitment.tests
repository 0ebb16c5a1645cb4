import ./clock { day_of, time }
import ./samples

const family = Household { has_partner: true, has_children: true }

fn days_of_month(schedule: Schedule) -> List<Int> {
  schedule.spans().map(it => day_of(it.from) + 1)
}

test "a schedule falls on its weekdays, in its weeks" {
  expect days_of_month(samples.office.schedule) == [2, 3, 9, 10, 16, 17, 23, 24]
  expect days_of_month(samples.swimming.schedule) == [6, 20]
  expect days_of_month(samples.clinic.schedule) == [22]
  expect samples.parents.schedule.spans().flat_map(it => it.nights()) == [12]
}

test "new hours hold in their own season only" {
  bent = samples.office.bent([:hours(:winter, time("10:25"), time("14:05"))])
  expect bent.terms(family, :winter).schedule.from == time("10:25")
  expect bent.terms(family, :summer).schedule == samples.office.schedule
}

test "a bend replaces an earlier one of its kind, and leaves the others" {
  bent = samples.parents.bent([:extra_nights(1), :relief]).bent([:extra_nights(3)]).bent([:relief])
  expect bent.bends == [Bend.extra_nights(3), :relief]
}

test "the younger children are never sent on their own" {
  bent = samples.parents.bent([:without_doctor])
  single = Household { has_children: true }
  expect bent.terms(family, :summer).party == [Person.partner, :children]
  expect bent.terms(single, :summer).party == [Person.doctor, :children]
  expect samples.swimming.applies_to(family) and not samples.swimming.applies_to(single)
}
