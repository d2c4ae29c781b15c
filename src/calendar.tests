import ./helpers { closed, date, moved, tokyo }

// March 2027 has five Wednesdays: the 3rd, 10th, 17th, 24th and 31st.
fn wednesdays(weeks: Weeks = [2, 4]) -> Schedule {
  Schedule {
    regular_days: [RegularDay { weekday: :wednesday, weeks }],
    cutoff: TimeOfDay { hour: 8, minute: 0, second: 0, ms: 0 },
    last_date: date("2028-03-31"),
  }
}

fn Schedule.next_date(self, now: Moment, from: Date? = none) -> Date? {
  @next_collection(now, from)?.date
}

test "a fifth Wednesday doesn't shift the second and fourth" {
  expect wednesdays().next_date(tokyo("2027-03-01T12:00:00")) == date("2027-03-10")
  expect wednesdays().next_date(tokyo("2027-03-11T12:00:00")) == date("2027-03-24")
  expect wednesdays().next_date(tokyo("2027-03-25T12:00:00")) == date("2027-04-14")
}

test "a month that begins on Wednesday has its second on the 8th" {
  expect wednesdays().next_date(tokyo("2027-08-31T12:00:00")) == date("2027-09-08")
}

test "a fifth Wednesday's collection waits for a month that has one" {
  expect wednesdays([5]).next_date(tokyo("2027-04-01T12:00:00")) == date("2027-06-30")
}

test "today's collection is offered until its cutoff, and not at it" {
  early = each("00:00:00", "07:59:59.999999")
  late = each("08:00:00", "08:59:59", "09:00:00", "23:59:59")
  expect wednesdays().next_date(tokyo("2027-03-10T{early}")) == date("2027-03-10")
  expect wednesdays().next_date(tokyo("2027-03-10T{late}")) == date("2027-03-24")
}

test "nothing is offered after the calendar's last date" {
  schedule = Schedule { ..wednesdays(), last_date: date("2027-03-10") }
  expect schedule.next_date(tokyo("2027-03-10T07:00:00")) == date("2027-03-10")
  expect schedule.next_date(tokyo("2027-03-10T08:00:00")) is none
  expect schedule.next_date(tokyo("9999-12-31T23:00:00")) is none
}

fn next_after_noon(today: Str, changes: List<Change>) -> Date? {
  Schedule { ..wednesdays(), changes }.next_date(tokyo("{today}T12:00:00"))
}

test "a closure covers both of its ends, and shifts nothing" {
  closure = each(closed("2027-03-01", "2027-03-10"), closed("2027-03-10", "2027-03-23"))
  expect next_after_noon("2027-03-01", [closure]) == date("2027-03-24")
  expect next_after_noon("2027-03-01", [closed("2027-03-03", "2027-03-03")]) == date("2027-03-10")
}

test "a collection can be moved later or earlier" {
  later = moved("2027-03-10", "2027-03-12")
  expect next_after_noon(each("2027-03-01", "2027-03-11"), [later]) == date("2027-03-12")

  earlier = moved("2027-03-10", "2027-03-08")
  expect next_after_noon("2027-03-01", [earlier]) == date("2027-03-08")
  expect next_after_noon("2027-03-09", [earlier]) == date("2027-03-24")
}

test "moving a day that had no collection adds none" {
  expect next_after_noon("2027-03-01", [moved("2027-03-03", "2027-03-04")]) == date("2027-03-10")
}

test "when each day slips by one, a collection moves only once" {
  slips: List<Change> = [moved("2027-03-10", "2027-03-11"), moved("2027-03-11", "2027-03-12")]
  expect next_after_noon("2027-03-01", slips) == date("2027-03-11")
  expect next_after_noon("2027-03-11", slips) == date("2027-03-24")
}

test "a closure cancels a collection that was added or moved to it" {
  added = each(Change.extra(date("2027-03-05")), moved("2027-03-24", "2027-03-05"))
  expect next_after_noon("2027-03-01", [added]) == date("2027-03-05")
  expect next_after_noon("2027-03-01", [closed("2027-03-05", "2027-03-05"), added])
    == date("2027-03-10")
}

test "a change explains the date only while the collection that it took away could be caught" {
  change = each(closed("2027-03-09", "2027-03-20"), moved("2027-03-10", "2027-03-08"))
  schedule = Schedule { ..wednesdays(), changes: [change] }
  (time_of_day, is_named) = each(("07:00:00", true), ("08:00:00", false))
  next = try schedule.next_collection(tokyo("2027-03-10T{time_of_day}"))
  expect next.date == date("2027-03-24") and schedule.is_explained_by(change, next) == is_named
}

test "a collection on the resident's first day home is offered, and none before it" {
  now = tokyo("2027-03-01T12:00:00")
  expect wednesdays().next_date(now, date("2027-03-10")) == date("2027-03-10")
  expect wednesdays().next_date(now, date("2027-03-11")) == date("2027-03-24")
  expect wednesdays().next_date(now, date(each("2028-03-23", "9999-12-31"))) is none
}

test "being home earlier doesn't bring back a collection whose cutoff has passed" {
  from = date(each("0000-01-01", "2027-03-09", "2027-03-10"))
  expect wednesdays().next_date(tokyo("2027-03-10T08:00:00"), from) == date("2027-03-24")
}

test "a move to before the resident is home is named only if they were home for the old day" {
  move = moved("2027-03-10", "2027-03-08")
  schedule = Schedule { ..wednesdays(), changes: [move] }
  now = tokyo("2027-03-01T12:00:00")
  (from, is_named) = each(("2027-03-09", true), ("2027-03-10", true), ("2027-03-11", false))
  next = try schedule.next_collection(now, date(from))
  expect next.date == date("2027-03-24") and schedule.is_explained_by(move, next) == is_named
}

// A position in three weeks that begin on Monday, February 21, 2028. They're few enough for changes
// to overlap, and include a month's end, whose leap day is a fifth Tuesday.
type Square = Int where 0 <= it <= 20
type Mark = closed(Square, Square) | moved(Square, Square) | extra(Square)

const week_of_square: List<Int> = [3, 4, 4, 4, 4, 4, 4, 4, 5, 1, 1, 1, 1, 1, 1, 1, 2, 2, 2, 2, 2]

fn date_of(square: Square) -> Date {
  date("2028-02-21").plus_days(square) else panic("not a date")
}

fn Mark.change(self) -> Change {
  match self {
    :closed(a, b) => :closed(Closure { from: date_of(min(a, b)), through: date_of(max(a, b)) })
    :moved(from, to) => :moved(Move { from: date_of(from), to: date_of(to) })
    :extra(square) => :extra(date_of(square))
  }
}

// Rings the regular days on a wall calendar, and then rubs out and adds rings for the changes.
fn ringed_squares(days: [RegularDay], marks: [Mark]) -> List<Bool> {
  regular = List.filled_by(21, square => {
    days.any(day => Int(day.weekday) == square % 7 and day.weeks.has(week_of_square[square]))
  })

  var ringed = copy regular
  for mark in marks {
    if mark is :moved(from, _) { ringed[from] = false }
  }

  for mark in marks {
    if mark is :moved(from, to) and regular[from] { ringed[to] = true }
    if mark is :extra(square) { ringed[square] = true }
  }

  for mark in marks {
    if mark is :closed(a, b) {
      for square in min(a, b)..=max(a, b) { ringed[square] = false }
    }
  }

  ringed
}

fn marked_schedule(regular_days: [RegularDay], marks: [Mark]) -> Schedule {
  changes = marks.map(mark => mark.change())
  Schedule { ..wednesdays(), regular_days, changes, last_date: date_of(20) }
}

test "any changes give the dates on a wall calendar" (days: List<RegularDay>, marks: List<Mark>) {
  schedule = marked_schedule(days, marks)
  var next: Date? = none
  for square, is_ringed in reverse ringed_squares(days, marks) {
    expect schedule.next_date(tokyo("{date_of(square)}T08:00:00")) == next
    if is_ringed { next = date_of(square) }
    expect schedule.next_date(tokyo("{date_of(square)}T07:59:59")) == next
  }
}

test "a change explains the date if the date would be another without it" (
  days: List<RegularDay>,
  marks: List<Mark>,
) {
  schedule = marked_schedule(days, marks)
  for today in 0..=20 {
    now = tokyo("{date_of(today)}T07:00:00")
    next = schedule.next_collection(now) else return
    for at, change in schedule.changes {
      var without = copy schedule
      without.changes.remove(at)
      if without.next_date(now) != next.date { expect schedule.is_explained_by(change, next) }
    }
  }
}

// Whether the mark adds or rubs out a ring from `first` through `last`. It may need one of the
// other marks to do so, as a closure needs an extra day to cancel.
fn Mark.alters(self, days: [RegularDay], others: [Mark], first: Square, last: Square) -> Bool {
  companies: List<List<Mark>> = [[]] + others.map(other => [other])
  companies.any(company => {
    ringed_squares(days, company)[first..last + 1]
      != ringed_squares(days, company + [self])[first..last + 1]
  })
}

test "a change explains the date only if it adds or takes away a collection by then" (
  days: List<RegularDay>,
  marks: List<Mark>,
  today: Square,
) {
  schedule = marked_schedule(days, marks)
  wait = ringed_squares(days, marks)[today..].find(true) else return
  next = today + wait
  offered = try schedule.next_collection(tokyo("{date_of(today)}T07:00:00"))
  expect offered.date == date_of(next)
  for at, mark in marks {
    if schedule.is_explained_by(mark.change(), offered) {
      expect mark.alters(days, marks[..at] + marks[at + 1..], today, next)
    }
  }
}

fn o_clock(hour: Int) -> TimeOfDay { TimeOfDay.of(hour, 0, 0) else panic("not an hour") }

fn booked_wednesdays(changes: List<Change> = []) -> Schedule {
  open: Weekdays = [:monday, :tuesday, :wednesday, :thursday, :friday]
  Schedule { ..wednesdays(), changes, booking: Booking { notice: 3, until: o_clock(19), open } }
}

test "a pickup is offered until its deadline, which is counted back in office days" {
  schedule = booked_wednesdays()
  expect schedule.deadline_for(date("2027-03-10")) == tokyo("2027-03-05T19:00:00")
  expect schedule.next_date(tokyo("2027-03-05T18:59:59.999999")) == date("2027-03-10")
  expect schedule.next_date(tokyo("2027-03-05T19:00:00")) == date("2027-03-24")
  expect wednesdays().deadline_for(date("2027-03-10")) is none
}

test "a closure that only shifts a deadline isn't named, even if the pickup is missed for it" {
  closure = closed("2027-03-08", "2027-03-08")
  schedule = booked_wednesdays([closure])
  now = tokyo("2027-03-05T12:00:00")
  expect schedule.deadline_for(date("2027-03-10")) == tokyo("2027-03-04T19:00:00")
  next = try schedule.next_collection(now)
  expect next.date == date("2027-03-24") and not schedule.is_explained_by(closure, next)
}

test "moves and extra days don't open or shut the office" {
  change = each(moved("2027-03-10", "2027-03-06"), Change.extra(date("2027-03-07")))
  schedule = booked_wednesdays([change])
  expect schedule.deadline_for(date("2027-03-08")) == tokyo("2027-03-03T19:00:00")
  expect schedule.deadline_for(date("2027-03-11")) == tokyo("2027-03-08T19:00:00")
}

test "the longest notice, at an office that opens once a week, takes thirty weeks" {
  booking = Booking { notice: 30, until: o_clock(0), open: [:wednesday, :wednesday] }
  schedule = Schedule { ..wednesdays(), booking }
  expect schedule.deadline_for(date("2027-10-13")) == tokyo("2027-03-17T00:00:00")
  expect schedule.next_date(tokyo("2027-03-16T23:59:59")) == date("2027-10-13")
  expect schedule.next_date(tokyo("2027-03-17T00:00:00")) == date("2027-10-27")
}

test "counting office days stops at the first and the last of all dates" {
  schedule = Schedule { ..booked_wednesdays(), last_date: date("9999-12-31") }
  expect schedule.deadline_for(date("0000-01-02")) is none
  expect schedule.next_date(tokyo("9999-12-30T12:00:00")) is none
}

// Lists the office's days before a square on the wall calendar, and counts from the end.
fn deadline_on_wall(booking: Booking, marks: [Mark], pickup: Square) -> Moment? {
  var office = List<Square>()
  for square in 0..pickup {
    is_shut = marks.any(mark => mark is :closed(a, b) and min(a, b) <= square <= max(a, b))
    if booking.open.any(day => Int(day) == square % 7) and not is_shut { office.push(square) }
  }

  date_of(try office.get(office.size - booking.notice)).at(booking.until) - 9h
}

// A longer one would seldom fit on the wall calendar.
type ShortNotice = Int where 1 <= it <= 4

// Whether the mark put a ring on `next`, or rubbed one out from one of the `earlier` squares.
fn Mark.explains(self, days: [RegularDay], marks: [Mark], earlier: [Int], next: Square) -> Bool {
  regular = ringed_squares(days, [])
  planned = ringed_squares(days, marks.filter(mark => mark is not :closed(_, _)))
  is_usual = regular[next]
    and not marks.any(mark => mark is :moved(from, to) and from == next and to != next)
  match self {
    :closed(a, b) => earlier.any(square => planned[square] and min(a, b) <= square <= max(a, b))
    :moved(from, to) =>
      regular[from] and ((to == next and not is_usual) or (earlier.has(from) and to != from))
    :extra(square) => square == next and not is_usual
  }
}

test "any booking gives the pickups, deadlines and holidays on a wall calendar" (
  days: List<RegularDay>,
  marks: List<Mark>,
  notice: ShortNotice,
  until: TimeOfDay,
  open: Weekdays,
) {
  booking = Booking { notice, until, open }
  schedule = Schedule { ..marked_schedule(days, marks), booking }
  deadlines = List.filled_by(21, square => deadline_on_wall(booking, marks, square))
  ringed = ringed_squares(days, marks)
  closings = List.filled_by(21, today => date_of(today).at(until) - 9h)
  for now in closings + closings.map(closing => closing - 1us) {
    in_time = List
      .filled_by(21, square => square)
      .filter(square => deadlines[square] is some(deadline) and now < deadline)
    first = in_time.first_where(square => ringed[square])
    offered = schedule.next_collection(now)
    expect offered?.date == first.map(square => date_of(square))
    next = first else continue
    expect schedule.deadline_for(date_of(next)) == deadlines[next]

    earlier = in_time.filter(square => square < next)
    for mark in marks {
      expect schedule.is_explained_by(mark.change(), try offered)
        == mark.explains(days, marks, earlier, next)
    }
  }
}

test "any day home gives the collection and holidays on a wall calendar, booked or not" (
  days: List<RegularDay>,
  marks: List<Mark>,
  office: (ShortNotice, Weekdays)?,
  today: Square,
) {
  booking = office.map(((notice, open)) => Booking { notice, until: o_clock(19), open })
  schedule = Schedule { ..marked_schedule(days, marks), booking }
  now = tokyo("{date_of(today)}T12:00:00")
  ringed = ringed_squares(days, marks)
  in_time = List.filled_by(21, square => square).filter(square => {
    terms = booking else return today < square
    deadline_on_wall(terms, marks, square) is some(deadline) and now < deadline
  })

  for home in 0..=20 {
    usable = in_time.filter(square => home <= square)
    first = usable.first_where(square => ringed[square])
    offered = schedule.next_collection(now, date_of(home))
    expect offered?.date == first.map(square => date_of(square))
    next = first else continue
    earlier = usable.filter(square => square < next)
    for mark in marks {
      expect schedule.is_explained_by(mark.change(), try offered)
        == mark.explains(days, marks, earlier, next)
    }
  }
}
