// Gathers what a checked file says about one category's collections in one area.
import time { Date }
import ./calendar { Schedule }
import ./promises
import ./rules_file { RulesFile }

// Returns none for a category that has no rounds.
pub fn for_category(file: RulesFile, area_id: Str, category_id: Str) -> Schedule? {
  claim every date: Date, now: Moment {
    (result is some(schedule) and schedule.can_catch(date, now))
      == promises.can_catch(file, area_id, category_id, date, now)
  }

  claim if result is some(schedule) {
    every date: Date {
      promises.cutoff(file, area_id, category_id, date) == schedule.cutoff_on(date)
        and promises.deadline(file, area_id, category_id, date) == schedule.deadline_for(date)
    }
  }

  area = file.areas[area_id]
  round = try area.rounds.get(category_id)
  Schedule {
    regular_days: round.days,
    changes: file.holidays_for(area_id, category_id).map(holiday => holiday.change),
    cutoff: round.cutoff else area.cutoff,
    booking: file.categories[category_id].booking,
    last_date: file.calendar_ends,
  }
}
