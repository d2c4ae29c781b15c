import ./helpers { date, tokyo }

// March 2027 has five Wednesdays: the 3rd, 10th, 17th, 24th and 31st.
fn wednesdays(weeks: Weeks = [2, 4]) -> Schedule {
  Schedule {
    regular_days: [RegularDay { weekday: :wednesday, weeks }],
    cutoff: TimeOfDay { hour: 8, minute: 0, second: 0, ms: 0 },
    last_date: date("2028-03-31"),
  }
}

test "a fifth Wednesday doesn't shift the second and fourth" {
  expect wednesdays().next_collection(tokyo("2027-03-01T12:00:00")) == date("2027-03-10")
  expect wednesdays().next_collection(tokyo("2027-03-11T12:00:00")) == date("2027-03-24")
  expect wednesdays().next_collection(tokyo("2027-03-25T12:00:00")) == date("2027-04-14")
}

test "a month that begins on Wednesday has its second on the 8th" {
  expect wednesdays().next_collection(tokyo("2027-08-31T12:00:00")) == date("2027-09-08")
}

test "a fifth Wednesday's collection waits for a month that has one" {
  expect wednesdays([5]).next_collection(tokyo("2027-04-01T12:00:00")) == date("2027-06-30")
}

test "today's collection is offered until its cutoff, and not at it" {
  early = each("00:00:00", "07:59:59.999999")
  late = each("08:00:00", "08:59:59", "09:00:00", "23:59:59")
  expect wednesdays().next_collection(tokyo("2027-03-10T{early}")) == date("2027-03-10")
  expect wednesdays().next_collection(tokyo("2027-03-10T{late}")) == date("2027-03-24")
}

test "nothing is offered after the calendar's last date" {
  schedule = Schedule { ..wednesdays(), last_date: date("2027-03-10") }
  expect schedule.next_collection(tokyo("2027-03-10T07:00:00")) == date("2027-03-10")
  expect schedule.next_collection(tokyo("2027-03-10T08:00:00")) is none
  expect schedule.next_collection(tokyo("9999-12-31T23:00:00")) is none
}
