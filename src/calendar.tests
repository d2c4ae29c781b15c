import ./helpers { date, tokyo }

// March 2027 has five Wednesdays: the 3rd, 10th, 17th, 24th and 31st.
fn wednesdays(weeks: Weeks = [2, 4]) -> Schedule {
  Schedule {
    regular_days: [RegularDay { weekday: :wednesday, weeks }],
    cutoff: TimeOfDay { hour: 8, minute: 0, second: 0, ms: 0 },
    last_date: date("2028-03-31"),
  }
}

test "a fifth Wednesday doesn't shift the second and fourth" {
  expect wednesdays().next_collection(tokyo("2027-03-01T12:00:00")) == date("2027-03-10")
  expect wednesdays().next_collection(tokyo("2027-03-11T12:00:00")) == date("2027-03-24")
  expect wednesdays().next_collection(tokyo("2027-03-25T12:00:00")) == date("2027-04-14")
}

test "a month that begins on Wednesday has its second on the 8th" {
  expect wednesdays().next_collection(tokyo("2027-08-31T12:00:00")) == date("2027-09-08")
}

test "a fifth Wednesday's collection waits for a month that has one" {
  expect wednesdays([5]).next_collection(tokyo("2027-04-01T12:00:00")) == date("2027-06-30")
}

test "today's collection is offered until its cutoff, and not at it" {
  early = each("00:00:00", "07:59:59.999999")
  late = each("08:00:00", "08:59:59", "09:00:00", "23:59:59")
  expect wednesdays().next_collection(tokyo("2027-03-10T{early}")) == date("2027-03-10")
  expect wednesdays().next_collection(tokyo("2027-03-10T{late}")) == date("2027-03-24")
}

test "nothing is offered after the calendar's last date" {
  schedule = Schedule { ..wednesdays(), last_date: date("2027-03-10") }
  expect schedule.next_collection(tokyo("2027-03-10T07:00:00")) == date("2027-03-10")
  expect schedule.next_collection(tokyo("2027-03-10T08:00:00")) is none
  expect schedule.next_collection(tokyo("9999-12-31T23:00:00")) is none
}

fn closed(from: Str, through: Str) -> Change {
  :closed(Closure { from: date(from), through: date(through) })
}

fn moved(from: Str, to: Str) -> Change { :moved(Move { from: date(from), to: date(to) }) }

fn next_after_noon(today: Str, changes: List<Change>) -> Date? {
  Schedule { ..wednesdays(), changes }.next_collection(tokyo("{today}T12:00:00"))
}

test "a closure covers both of its ends, and shifts nothing" {
  closure = each(closed("2027-03-01", "2027-03-10"), closed("2027-03-10", "2027-03-23"))
  expect next_after_noon("2027-03-01", [closure]) == date("2027-03-24")
  expect next_after_noon("2027-03-01", [closed("2027-03-03", "2027-03-03")]) == date("2027-03-10")
}

test "a collection can be moved later or earlier" {
  later = moved("2027-03-10", "2027-03-12")
  expect next_after_noon(each("2027-03-01", "2027-03-11"), [later]) == date("2027-03-12")

  earlier = moved("2027-03-10", "2027-03-08")
  expect next_after_noon("2027-03-01", [earlier]) == date("2027-03-08")
  expect next_after_noon("2027-03-09", [earlier]) == date("2027-03-24")
}

test "moving a day that had no collection adds none" {
  expect next_after_noon("2027-03-01", [moved("2027-03-03", "2027-03-04")]) == date("2027-03-10")
}

test "when each day slips by one, a collection moves only once" {
  slips: List<Change> = [moved("2027-03-10", "2027-03-11"), moved("2027-03-11", "2027-03-12")]
  expect next_after_noon("2027-03-01", slips) == date("2027-03-11")
  expect next_after_noon("2027-03-11", slips) == date("2027-03-24")
}

test "a closure cancels a collection that was added or moved to it" {
  added = each(Change.extra(date("2027-03-05")), moved("2027-03-24", "2027-03-05"))
  expect next_after_noon("2027-03-01", [added]) == date("2027-03-05")
  expect next_after_noon("2027-03-01", [closed("2027-03-05", "2027-03-05"), added])
    == date("2027-03-10")
}

test "a change explains the date only while the collection that it took away could be caught" {
  change = each(closed("2027-03-09", "2027-03-20"), moved("2027-03-10", "2027-03-08"))
  schedule = Schedule { ..wednesdays(), changes: [change] }
  expect schedule.is_explained_by(change, date("2027-03-24"), tokyo("2027-03-10T07:00:00"))
  expect not schedule.is_explained_by(change, date("2027-03-24"), tokyo("2027-03-10T08:00:00"))
}
