// When one kind of trash is collected in one place. Dates and times of day are Tokyo's.
part proofs/calendar

import json { Json }
import time { Date, TimeOfDay, Timestamp }

// Japan has no daylight saving time.
const utc_offset_hours = 9
const utc_offset_minutes = utc_offset_hours * 60

pub type Weekday = monday | tuesday | wednesday | thursday | friday | saturday | sunday

// 2 stands for the month's second Wednesday, say, whichever row of a calendar that's in.
pub type Week = Int where 1 <= it <= 5
pub type Weeks = List<Week> where not it.is_empty(), "can't be empty"

pub data RegularDay is Json { weekday: Weekday, weeks: Weeks = [1, 2, 3, 4, 5] }

pub data Closure { from: Date, through: Date } where from <= through, "can't end before it begins"

// It moves only the regular collection of `from`, so a whole week's can each slip by a day.
pub data Move { from: Date, to: Date }

pub type Change = closed(Closure) | moved(Move) | extra(Date)

pub type Notice = Int where 1 <= it <= 30
pub type Weekdays = List<Weekday> where not it.is_empty(), "can't be empty"

// A pickup has to be booked by `until`, `notice` office days before its date.
pub data Booking { notice: Notice, until: TimeOfDay, open: Weekdays }

pub data Schedule {
  regular_days: List<RegularDay>,
  changes: List<Change> = [],
  cutoff: TimeOfDay,
  booking: Booking? = none,
  last_date: Date,  // Later holidays aren't known, so no later date is offered.
}

// The number that Date.weekday gives this day. It goes by the name, and not by the order above.
pub spec fn Weekday.number(self) -> Int {
  match self {
    :monday => 1
    :tuesday => 2
    :wednesday => 3
    :thursday => 4
    :friday => 5
    :saturday => 6
    :sunday => 7
  }
}

pub fn weekday_of(date: Date) -> Weekday {
  claim result.number() == date.weekday()

  Weekday.all[date.weekday() - 1]
}

// How many of the month's days, up to and including `day`, fall on the same weekday as `date`.
spec fn same_weekdays(date: Date, day: Int) -> Int {
  if day <= 0 { return 0 }
  same_weekdays(date, day - 1) + if date.with_day(day).weekday() == date.weekday() { 1 } else { 0 }
}

proof fn weekdays_repeat(date: Date, day: Int) {
  require 0 <= day <= date.day

  claim same_weekdays(date, day) == (day + 6 - (date.day - 1) % 7) / 7

  if day > 0 { weekdays_repeat(date, day - 1) }
}

fn week_of(date: Date) -> Week {
  claim result == same_weekdays(date, date.day)

  proof weekdays_repeat(date, date.day)
  (date.day - 1) / 7 + 1
}

// Whether the date is one of these days, counting weeks within its month.
pub spec fn falls_on(days: [RegularDay], date: Date) -> Bool {
  any day in days {
    day.weekday.number() == date.weekday()
      and any week in day.weeks { week == same_weekdays(date, date.day) }
  }
}

pub fn is_one_of(days: [RegularDay], date: Date) -> Bool {
  claim result == falls_on(days, date)

  days.any(day => day.weekday == weekday_of(date) and day.weeks.has(week_of(date)))
}

fn Schedule.is_regular(self, date: Date) -> Bool { is_one_of(@regular_days, date) }

fn Change.closes(self, date: Date) -> Bool {
  self is :closed(closure) and closure.from <= date <= closure.through
}

fn Change.moves_away(self, date: Date) -> Bool {
  self is :moved(move) and move.from == date and move.to != date
}

fn Schedule.adds(self, change: Change, date: Date) -> Bool {
  match change {
    :closed(_) => false
    :moved(move) => move.to == date and @is_regular(move.from)
    :extra(extra) => extra == date
  }
}

fn Schedule.stays_regular(self, date: Date) -> Bool {
  @is_regular(date) and not @changes.any(change => change.moves_away(date))
}

// Whether the date would have a collection if nothing were closed.
fn Schedule.is_planned(self, date: Date) -> Bool {
  @changes.any(change => @adds(change, date)) or @stays_regular(date)
}

fn Schedule.collects_on(self, date: Date) -> Bool {
  // These say which days the changes add and take away, without the helpers that the code uses.
  spec is_closed = any change in @changes {
    change is :closed(closure) and closure.from <= date <= closure.through
  }

  spec is_extra = any change in @changes { change is :extra(extra) and extra == date }
  spec is_moved_to = any change in @changes {
    change is :moved(move) and move.to == date and @is_regular(move.from)
  }

  spec is_moved_from = any change in @changes { change is :moved(move) and move.from == date }

  // Nobody is sent to the curb on a closed day, whatever other changes say.
  claim result
    == (not is_closed and (is_extra or is_moved_to or (@is_regular(date) and not is_moved_from)))

  @is_planned(date) and not @changes.any(change => change.closes(date))
}

fn in_tokyo(date: Date, time_of_day: TimeOfDay) -> Moment {
  date.at(time_of_day) - 1h * utc_offset_hours
}

// Writes a moment as Tokyo's clocks show it, such as 2027-01-13T08:00:00+09:00.
pub fn tokyo_timestamp(moment: Moment) -> Text {
  claim if time.min_millis <= moment.ms() <= time.max_millis { time.parse(result) == moment }

  timestamp = Timestamp.of(moment)
  spec seconds = timestamp.to_parts().0
  spec nanos = timestamp.to_parts().1

  // The digits after the point read back as the nanoseconds,
  proof time.fraction_digits_give_nanos(nanos)

  // and the whole text reads back as the seconds and those digits, whatever its offset.
  spec fraction = time.without_trailing_zeros(zero_padded(nanos, 9))
  proof time.timestamp_round_trip(seconds, fraction, utc_offset_minutes)
  timestamp.format_with_offset(utc_offset_minutes)
}

// From this moment on, it's too late to put trash out for the date's collection.
pub fn Schedule.cutoff_on(self, date: Date) -> Moment {
  // Tokyo's clocks show what UTC's will nine hours later.
  claim result + 9h == date.at(@cutoff)

  in_tokyo(date, @cutoff)
}

spec fn Booking.opens_on(self, changes: [Change], date: Date) -> Bool {
  opaque
  (any weekday in @open { weekday.number() == date.weekday() }) and not any change in changes {
    change is :closed(closure) and closure.from <= date <= closure.through
  }
}

// The day that's reached by counting back this many office days, not counting the date itself.
spec fn Booking.count_back(self, changes: [Change], date: Date, count: Int) -> Date? {
  decreases days_before(date)

  claim if result is some(day) { count <= 0 or day.day_number() < date.day_number() }

  if count <= 0 { return date }
  day = try date.plus_days(-1)
  @count_back(changes, day, if @opens_on(changes, day) { count - 1 } else { count })
}

pub spec fn Booking.deadline(self, changes: [Change], date: Date) -> Moment? {
  day = try @count_back(changes, date, @notice)
  day.at(@until) - 9h
}

pub spec fn Booking.can_book(self, changes: [Change], date: Date, now: Moment) -> Bool {
  @deadline(changes, date) is some(deadline) and now < deadline
}

fn Booking.is_office_day(self, changes: [Change], date: Date) -> Bool {
  claim result == @opens_on(changes, date)

  @open.has(weekday_of(date)) and not changes.any(change => change.closes(date))
}

// From this moment on, it's too late to book the date's pickup. It's none if there's nothing to
// book, or if too few office days come before the date.
pub fn Schedule.deadline_for(self, date: Date) -> Moment? {
  claim never panics
  claim terminates
  claim result == if @booking is some(booking) { booking.deadline(@changes, date) } else { none }

  // Nobody is told that they can still book once their trash should be out.
  claim if result is some(deadline) { deadline < @cutoff_on(date) }

  booking = try @booking
  var day = date, left: Int = booking.notice
  while left > 0 {
    decreases days_before(day)
    invariant booking.count_back(@changes, day, left)
      == booking.count_back(@changes, date, booking.notice)

    day = try day.plus_days(-1)
    if booking.is_office_day(@changes, day) { left -= 1 }
  }

  in_tokyo(day, booking.until)
}

// Returns the first date through `last` that a pickup could still be booked for. This counts
// forward once, since counting back from each date would cross a closure many times.
fn Booking.first_bookable(self, changes: [Change], now: Moment, last: Date) -> Date? {
  claim every date: Date {
    if date <= last {
      @can_book(changes, date, now) == (result is some(first) and first <= date)
    }
  } by {
    chances_decide(self, changes, date, @notice, now)
    if result is some(first) {
      chances_grow(self, changes, first.day_number(), date.day_number(), now)
    }
  }

  var left: Int = @notice
  for day in time.date(now).day_number()..last.day_number() + 1 {
    invariant left >= 0 and left == @notice - @chances(changes, day, now)
    invariant every other: Date {
      if other.day_number() < day { @chances(changes, other.day_number(), now) < @notice }
    }

    date = Date.from_day_number(day)
    if left == 0 { return date }
    if @is_office_day(changes, date) and now < in_tokyo(date, @until) { left -= 1 }
  }

  none
}

// Returns the calendar's first date whose cutoff hasn't passed.
fn Schedule.first_before_cutoff(self, now: Moment) -> Date? {
  claim every date: Date {
    if date <= @last_date {
      (now < @cutoff_on(date)) == (result is some(first) and first <= date)
    }
  }

  // The date in UTC is today or yesterday in Tokyo, so it's early enough to start from.
  for day in time.date(now).day_number()..@last_date.day_number() + 1 {
    invariant every other: Date {
      if now < @cutoff_on(other) { day <= other.day_number() }
    }

    date = Date.from_day_number(day)
    if now < @cutoff_on(date) { return date }
  }

  none
}

spec fn Schedule.is_in_time_for(self, date: Date, now: Moment) -> Bool {
  now < @cutoff_on(date)
    and if @booking is some(booking) { booking.can_book(@changes, date, now) } else { true }
}

// Returns the calendar's first date that it isn't too late for, whether or not it has a collection.
fn Schedule.first_in_time(self, now: Moment) -> Date? {
  claim every date: Date {
    if date <= @last_date {
      @is_in_time_for(date, now) == (result is some(first) and first <= date)
    }
  }

  // A deadline is on an earlier day than its pickup, so it passes before the cutoff does.
  if @booking is some(booking) { return booking.first_bookable(@changes, now, @last_date) }
  @first_before_cutoff(now)
}

// Whether a resident who's home `from` that day is home on this date. With no day, they always are.
pub spec fn is_home(from: Date?, date: Date) -> Bool {
  if from is some(home) { home <= date } else { true }
}

// Returns the first date that the resident is in time for and home for. It may be past the
// calendar's end.
fn Schedule.earliest_date(self, now: Moment, from: Date?) -> Date? {
  claim every date: Date {
    if date <= @last_date {
      (@is_in_time_for(date, now) and is_home(from, date))
        == (result is some(first) and first <= date)
    }
  }

  in_time = try @first_in_time(now)
  if from is some(home) and in_time < home { home } else { in_time }
}

pub spec fn Schedule.can_catch(self, date: Date, now: Moment) -> Bool {
  @collects_on(date) and @is_in_time_for(date, now) and date <= @last_date
}

// The collection that a resident is offered.
pub type NextCollection {
  pub readonly date: Date,
  earliest: Date,  // the first date that they could have used, had it had a collection
}

pub fn Schedule.next_collection(self, now: Moment, from: Date? = none) -> NextCollection? {
  claim if result is some(next) { @can_catch(next.date, now) and is_home(from, next.date) }

  // No collection that could still be caught is skipped, once the resident is home.
  claim every other: Date {
    if @can_catch(other, now) and is_home(from, other) {
      result is some(next) and next.date <= other
    }
  }

  earliest = try @earliest_date(now, from)
  for day in earliest.day_number()..@last_date.day_number() + 1 {
    invariant every other: Date {
      if @can_catch(other, now) and is_home(from, other) { day <= other.day_number() }
    }

    date = Date.from_day_number(day)
    if @collects_on(date) { return NextCollection { date, earliest } }
  }

  none
}

// Whether `change` is a reason for the next collection's date: it put one there, or took away an
// earlier one that the resident could have used.
pub fn Schedule.is_explained_by(self, change: Change, next: NextCollection) -> Bool {
  if @adds(change, next.date) and not @stays_regular(next.date) { return true }
  next.earliest.through(next.date).any(date => {
    is_lost =
      (change.closes(date) and @is_planned(date)) or (change.moves_away(date) and @is_regular(date))
    is_lost and date < next.date
  })
}
