// Why counting office days forward from now agrees with counting them back from a pickup.
part of calendar

// How many dates come before this one. The first of all is in the year 0.
spec fn days_before(date: Date) -> Int { date.day_number() - first_day }

const first_day = -719_528

// How many office days before this day's number have an `until` that hasn't passed.
spec fn Booking.chances(self, changes: [Change], day: Int, now: Moment) -> Int {
  decreases day - first_day

  claim result >= 0

  previous = time.DayNumber.of(day - 1) else return 0
  date = Date.from_day_number(previous)
  if date.at(@until) - 9h <= now { return 0 }
  @chances(changes, previous, now) + if @opens_on(changes, date) { 1 } else { 0 }
}

proof fn chances_decide(booking: Booking, changes: [Change], date: Date, count: Int, now: Moment) {
  require count >= 1
  decreases days_before(date)

  claim (booking.count_back(changes, date, count) is some(day) and now < day.at(booking.until) - 9h)
    == (booking.chances(changes, date.day_number(), now) >= count)

  if date.plus_days(-1) is some(day) {
    left = if booking.opens_on(changes, day) { count - 1 } else { count }
    if left >= 1 { chances_decide(booking, changes, day, left, now) }
  }
}

proof fn chances_grow(
  booking: Booking,
  changes: [Change],
  day: time.DayNumber,
  later: time.DayNumber,
  now: Moment,
) {
  decreases later - day

  claim if day <= later {
    booking.chances(changes, day, now) <= booking.chances(changes, later, now)
  }

  if day < later { chances_grow(booking, changes, day, later - 1, now) }
}
