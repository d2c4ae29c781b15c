// What the rules in NOTES.md ask of a reply, in terms of the rules file itself. It's only for
// claims, and calls none of the code that works out a reply, so that one slip can't change both.
import time { Date }
import ./calendar
import ./protocol { Collection }
import ./rules_file { Ids, RulesFile }

pub spec fn is_for(limit: Ids?, id: Str) -> Bool {
  limit is none or (limit is some(ids) and ids.has(id))
}

// Whether the file has the category collected in the area on this date.
pub spec fn is_collected(file: RulesFile, area_id: Str, category_id: Str, date: Date) -> Bool {
  area = file.areas.get(area_id) else return false
  round = area.rounds.get(category_id) else return false
  holidays = file.holidays.filter(
    holiday => is_for(holiday.areas, area_id) and is_for(holiday.categories, category_id)
  )
  is_closed = any holiday in holidays {
    holiday.change is :closed(closure) and closure.from <= date <= closure.through
  }

  is_extra = any holiday in holidays { holiday.change is :extra(extra) and extra == date }
  is_moved_to = any holiday in holidays {
    holiday.change is :moved(move) and move.to == date and calendar.falls_on(round.days, move.from)
  }

  is_moved_from = any holiday in holidays { holiday.change is :moved(move) and move.from == date }

  date <= file.calendar_ends
    and not is_closed
    and (is_extra or is_moved_to or (calendar.falls_on(round.days, date) and not is_moved_from))
}

// The round's cutoff on this date, or else the area's. Tokyo is nine hours ahead of UTC.
pub spec fn cutoff(file: RulesFile, area_id: Str, category_id: Str, date: Date) -> Moment? {
  area = try file.areas.get(area_id)
  round = try area.rounds.get(category_id)
  date.at(round.cutoff else area.cutoff) - 9h
}

pub spec fn can_catch(
  file: RulesFile,
  area_id: Str,
  category_id: Str,
  date: Date,
  now: Moment,
) -> Bool {
  is_collected(file, area_id, category_id, date)
    and cutoff(file, area_id, category_id, date) is some(moment)
    and now < moment
}

// Rules 1 to 3: `offered` is the first collection that can be caught, and is none only if none can.
pub spec fn is_next_collection(
  file: RulesFile,
  area_id: Str,
  category_id: Str,
  now: Moment,
  offered: Collection?,
) -> Bool {
  collection = offered
    else return every date: Date { not can_catch(file, area_id, category_id, date, now) }

  can_catch(file, area_id, category_id, collection.date, now)
    and (every date: Date {
      if can_catch(file, area_id, category_id, date, now) { collection.date <= date }
    })
    and Int(collection.weekday) + 1 == collection.date.weekday()
    // Tokyo's year 0 begins before the earliest timestamp.
    and (collection.date.year == 0
      or time.parse(collection.put_out_by) == cutoff(file, area_id, category_id, collection.date))
}
