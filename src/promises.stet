// What the rules in NOTES.md ask of a reply, in terms of the rules file itself. It's only for
// claims, and calls none of the code that works out a reply, so that one slip can't change both.
import time { Date }
import unicode
import ./calendar
import ./details { Detail, Value }
import ./protocol { Answer, Assumption, Collection, Fee, Named, Reply }
import ./rules_file { Ids, OptionsByDetail, RulesFile, Step }
import ./sorting { Case }
import ./stickers { Yen }

pub spec fn is_for(limit: Ids?, id: Str) -> Bool {
  limit is none or (limit is some(ids) and ids.has(id))
}

// Whether the file has the category collected in the area on this date.
pub spec fn is_collected(file: RulesFile, area_id: Str, category_id: Str, date: Date) -> Bool {
  area = file.areas.get(area_id) else return false
  round = area.rounds.get(category_id) else return false
  holidays = file.holidays.filter(
    holiday => is_for(holiday.areas, area_id) and is_for(holiday.categories, category_id)
  )
  is_closed = any holiday in holidays {
    holiday.change is :closed(closure) and closure.from <= date <= closure.through
  }

  is_extra = any holiday in holidays { holiday.change is :extra(extra) and extra == date }
  is_moved_to = any holiday in holidays {
    holiday.change is :moved(move) and move.to == date and calendar.falls_on(round.days, move.from)
  }

  is_moved_from = any holiday in holidays { holiday.change is :moved(move) and move.from == date }

  date <= file.calendar_ends
    and not is_closed
    and (is_extra or is_moved_to or (calendar.falls_on(round.days, date) and not is_moved_from))
}

// The round's cutoff on this date, or else the area's. Tokyo is nine hours ahead of UTC.
pub spec fn cutoff(file: RulesFile, area_id: Str, category_id: Str, date: Date) -> Moment? {
  area = try file.areas.get(area_id)
  round = try area.rounds.get(category_id)
  date.at(round.cutoff else area.cutoff) - 9h
}

pub spec fn needs_booking(file: RulesFile, category_id: Str) -> Bool {
  file.categories.get(category_id) is some(category) and category.booking is not none
}

// When a pickup on this date has to be booked by, going by the holidays for its area and category.
pub spec fn deadline(file: RulesFile, area_id: Str, category_id: Str, date: Date) -> Moment? {
  category = try file.categories.get(category_id)
  booking = try category.booking
  holidays = file.holidays.filter(
    holiday => is_for(holiday.areas, area_id) and is_for(holiday.categories, category_id)
  )
  booking.deadline(holidays.map(holiday => holiday.change), date)
}

pub spec fn can_catch(
  file: RulesFile,
  area_id: Str,
  category_id: Str,
  date: Date,
  now: Moment,
) -> Bool {
  is_collected(file, area_id, category_id, date)
    and cutoff(file, area_id, category_id, date) is some(moment)
    and now < moment
    and (not needs_booking(file, category_id)
      or (deadline(file, area_id, category_id, date) is some(last_moment) and now < last_moment))
}

// Whether the date is before the day that the resident asked for, if they asked for one.
pub spec fn is_away(from: Date?, date: Date) -> Bool { from is some(home) and date < home }

// Whether a collection has a `book_by` just if it has a deadline, and that's the deadline.
pub spec fn has_its_deadline(
  file: RulesFile,
  area_id: Str,
  category_id: Str,
  collection: Collection,
) -> Bool {
  moment =
    deadline(file, area_id, category_id, collection.date) else return collection.book_by is none
  collection.book_by is some(text) and (moment.ms() < time.min_millis or time.parse(text) == moment)
}

// Rules 1 to 3: `offered` is the first collection that can be caught, on or after any `from`,
// or none if there's no such collection.
pub spec fn is_next_collection(
  file: RulesFile,
  area_id: Str,
  category_id: Str,
  now: Moment,
  from: Date?,
  offered: Collection?,
) -> Bool {
  opaque
  collection = offered else return every date: Date {
    not can_catch(file, area_id, category_id, date, now) or is_away(from, date)
  }

  can_catch(file, area_id, category_id, collection.date, now)
    and not is_away(from, collection.date)
    and (every date: Date {
      if can_catch(file, area_id, category_id, date, now) and not is_away(from, date) {
        collection.date <= date
      }
    })
    and collection.weekday.number() == collection.date.weekday()
    and has_its_deadline(file, area_id, category_id, collection)
    // Tokyo's year 0 begins before the earliest timestamp.
    and (collection.date.year == 0
      or time.parse(collection.put_out_by) == cutoff(file, area_id, category_id, collection.date))
}

// The id of the option that a case has for this detail.
pub spec fn option_in(file: RulesFile, case: Case, detail_id: Str) -> Text? {
  detail = try file.details.get(detail_id)
  position = try file.details.keys().find(detail_id)
  detail.options.keys().get(try case.get(position))
}

pub spec fn holds(file: RulesFile, when: OptionsByDetail, case: Case) -> Bool {
  opaque
  every id, options in when {
    option_in(file, case, id) is some(option) and options.has(option)
  }
}

// The category of the first rule that matches, or else the file's `otherwise`.
pub spec fn category_of(file: RulesFile, area_id: Str, item_id: Str, case: Case) -> Text {
  opaque

  claim if file.defines_its_categories() { file.categories.has(result) }

  rules = file.rules.filter(rule => is_for(rule.areas, area_id) and is_for(rule.items, item_id))
  at = rules.find_where(rule => holds(file, rule.when, case)) else return file.otherwise
  rules[at].category
}

pub spec fn concerns(step: Step, area_id: Str, item_id: Str) -> Bool {
  is_for(step.areas, area_id) and is_for(step.items, item_id)
}

pub spec fn needs_step(
  file: RulesFile,
  area_id: Str,
  item_id: Str,
  case: Case,
  step: Step,
) -> Bool {
  opaque
  concerns(step, area_id, item_id)
    and is_for(step.categories, category_of(file, area_id, item_id, case))
    and holds(file, step.when, case)
}

// The amount of the first fee that matches, if any does.
pub spec fn fee_of(file: RulesFile, area_id: Str, item_id: Str, case: Case) -> Yen? {
  opaque
  category_id = category_of(file, area_id, item_id, case)
  fees = file.fees.filter(fee => is_for(fee.areas, area_id) and is_for(fee.items, item_id))
  at = try fees.find_where(
    fee => is_for(fee.categories, category_id) and holds(file, fee.when, case)
  )
  fees[at].yen
}

// Rule 8: the stickers are the file's, by their own names, and add up to the fee exactly.
pub spec fn is_paid_exactly(file: RulesFile, language: Str, fee: Fee) -> Bool {
  opaque
  (every each in fee.stickers {
    each.count > 0
      and file.stickers.get(each.id) is some(kind)
      and kind.name.get(language) == each.name
  }) and fee.stickers.sum(each => each.count * (file.stickers.get(each.id)?.yen else 0)) == fee.yen
}

// Whether what a display sent is this option. A measurement is the first option that it fits.
pub spec fn means(detail: Detail, value: Value, option_id: Str) -> Bool {
  position = detail.options.keys().find(option_id) else return false
  match value {
    :option(id) => id == option_id
    :measured(amount) => {
      options = detail.options.values()
      (any option in options { option.up_to is not none })
        and (every at in 0..position { options[at].up_to is some(limit) and limit < amount })
        and amount <= (options[position].up_to else amount)
    }
  }
}

// Whether the item may have this option, if the resident hasn't said. This is taken on trust.
pub spec fn is_trusted(file: RulesFile, item_id: Str, detail_id: Str, option_id: Str) -> Bool {
  item = file.items.get(item_id) else return false
  detail = file.details.get(detail_id) else return false
  if item.details.get(detail_id) is some(listed) { return listed.has(option_id) }
  if detail.usually is some(usual) { option_id == usual } else { true }
}

// Whether the item could still be this case, given the details that the display sent.
pub spec fn could_be(file: RulesFile, item_id: Str, known: Map<Text, Value>, case: Case) -> Bool {
  opaque
  case.size == file.details.size and every id, detail in file.details {
    option_in(file, case, id) is some(option)
      and if known.get(id) is some(value) {
        means(detail, value, option)
      } else {
        is_trusted(file, item_id, id, option)
      }
  }
}

// Whether each detail that the display sent is one of the file's, with one of its options.
pub spec fn are_understood(file: RulesFile, known: Map<Text, Value>) -> Bool {
  every id, value in known {
    file.details.get(id) is some(detail)
      and any option in detail.options.keys() { means(detail, value, option) }
  }
}

// Whether one of the steps that the case needs has this text.
pub spec fn is_told(
  file: RulesFile,
  area_id: Str,
  item_id: Str,
  language: Str,
  case: Case,
  text: Str,
) -> Bool {
  any step in file.steps {
    needs_step(file, area_id, item_id, case, step) and step.text.get(language) == text
  }
}

// Rule 5: whatever the item could still be, the file gives it this category and just these steps.
pub spec fn is_no_guess(
  file: RulesFile,
  area_id: Str,
  language: Str,
  known: Map<Text, Value>,
  answer: Answer,
) -> Bool {
  every case: Case {
    if could_be(file, answer.item.id, known, case) {
      answer.category.id == category_of(file, area_id, answer.item.id, case) and every text: Text {
        answer.steps.has(text) == is_told(file, area_id, answer.item.id, language, case, text)
      }
    }
  }
}

// Rule 5: whatever the item could still be, the file gives it this fee, or else none.
pub spec fn has_right_fee(
  file: RulesFile,
  area_id: Str,
  known: Map<Text, Value>,
  answer: Answer,
) -> Bool {
  every case: Case {
    if could_be(file, answer.item.id, known, case) {
      answer.fee?.yen == fee_of(file, area_id, answer.item.id, case)
    }
  }
}

// Whether the file gives two cases different categories or fees, or steps that read differently.
pub spec fn are_told_apart(
  file: RulesFile,
  area_id: Str,
  item_id: Str,
  language: Str,
  one: Case,
  other: Case,
) -> Bool {
  opaque
  category_of(file, area_id, item_id, one) != category_of(file, area_id, item_id, other)
    or fee_of(file, area_id, item_id, one) != fee_of(file, area_id, item_id, other)
    or any text: Text {
      is_told(file, area_id, item_id, language, one, text)
        != is_told(file, area_id, item_id, language, other, text)
    }
}

pub spec fn differ_only_in(file: RulesFile, detail_id: Str, one: Case, other: Case) -> Bool {
  opaque
  every id, _ in file.details {
    id == detail_id or option_in(file, one, id) == option_in(file, other, id)
  }
}

// Rule 4: the item could be either of two things that differ in this detail alone, and have
// different results.
pub spec fn is_worth_asking(
  file: RulesFile,
  area_id: Str,
  item_id: Str,
  language: Str,
  known: Map<Text, Value>,
  detail_id: Str,
) -> Bool {
  opaque
  any one: Case, other: Case {
    could_be(file, item_id, known, one)
      and could_be(file, item_id, known, other)
      and differ_only_in(file, detail_id, one, other)
      and are_told_apart(file, area_id, item_id, language, one, other)
  }
}

// Whether an answer has its own category's name and method, and says no step twice.
pub spec fn is_answer_as_written(file: RulesFile, language: Str, answer: Answer) -> Bool {
  category = file.categories.get(answer.category.id) else return false
  category.name.get(language) == answer.category.name
    and category.method == answer.method
    and answer.steps.all_distinct(step => step)
}

pub spec fn is_item(file: RulesFile, item_id: Str, language: Str, named: Named) -> Bool {
  named.id == item_id
    and file.items.get(item_id) is some(item)
    and item.name.get(language) == named.name
}

// Whether these are the detail's own words, and all of its options.
pub spec fn is_detail_as_written(
  file: RulesFile,
  language: Str,
  detail_id: Str,
  text: Str,
  options: [Named],
) -> Bool {
  detail = file.details.get(detail_id) else return false
  detail.question.get(language) == text
    and options.size == detail.options.size
    and every at, entry in detail.options.entry_list() {
      options[at].id == entry.key and entry.value.name.get(language) == options[at].name
    }
}

// Whether the detail wasn't sent, and an option that was ruled out on trust would, by itself,
// change the result for something that the item could be.
pub spec fn is_worth_telling(
  file: RulesFile,
  area_id: Str,
  item_id: Str,
  language: Str,
  known: Map<Text, Value>,
  detail_id: Str,
) -> Bool {
  opaque
  not known.has(detail_id) and any one: Case, other: Case {
    could_be(file, item_id, known, one)
      and differ_only_in(file, detail_id, one, other)
      and option_in(file, other, detail_id) is some(option)
      and not is_trusted(file, item_id, detail_id, option)
      and are_told_apart(file, area_id, item_id, language, one, other)
  }
}

// Whether an assumption has its own detail's words and options, and takes just those trusted.
pub spec fn is_assumption_as_written(
  file: RulesFile,
  item_id: Str,
  language: Str,
  assumption: Assumption,
) -> Bool {
  opaque
  is_detail_as_written(file, language, assumption.detail, assumption.text, assumption.options)
    and every id: Text {
      assumption.taken.has(id)
        == (file.details.get(assumption.detail) is some(detail)
          and detail.options.has(id)
          and is_trusted(file, item_id, assumption.detail, id))
    }
}

// Rule 7: these are all the assumptions that could by themselves change the answer, and no other.
pub spec fn are_the_assumptions(
  file: RulesFile,
  area_id: Str,
  item_id: Str,
  language: Str,
  known: Map<Text, Value>,
  assumed: [Assumption],
) -> Bool {
  opaque
  (every each in assumed { is_assumption_as_written(file, item_id, language, each) })
    and every id, _ in file.details {
      (any each in assumed { each.detail == id })
        == is_worth_telling(file, area_id, item_id, language, known, id)
    }
}

// Rule 9: the replies are the same, apart from an answer's collection.
pub spec fn differ_only_in_collection(one: Reply, other: Reply) -> Bool {
  if one is :answer(a) and other is :answer(b) {
    Answer { ..a, collection: none } == Answer { ..b, collection: none }
  } else {
    one == other
  }
}

// Whether there's anything to see in the text.
pub spec fn is_visible(text: Str) -> Bool {
  opaque
  any c in text.char_list() { not c.is_space() and not unicode.is_default_ignorable(c) }
}

pub spec fn is_detail_visible(text: Str, options: [Named]) -> Bool {
  is_visible(text) and every option in options { is_visible(option.name) }
}

pub spec fn is_answer_visible(answer: Answer) -> Bool {
  opaque
  is_visible(answer.category.name)
    and (every step in answer.steps { is_visible(step) })
    and (if answer.collection is some(collection) {
      every name in collection.holidays { is_visible(name) }
    } else {
      true
    })
    and (if answer.fee is some(fee) {
      every each in fee.stickers { is_visible(each.name) }
    } else {
      true
    })
    and every each in answer.assumed { is_detail_visible(each.text, each.options) }
}

// Rule 11, but for the names of items: no step, question or name in the reply is blank.
pub spec fn shows_no_blank(reply: Reply) -> Bool {
  match reply {
    :answer(answer) => is_answer_visible(answer)
    :question(question) => is_detail_visible(question.text, question.options)
    :unknown_item(_) | :pad(_) | :error(_) => true
  }
}

// Whether the reply is right for a resident of this area who has this item, and has sent `known`.
pub spec fn keeps_rules(
  file: RulesFile,
  area_id: Str,
  item_id: Str,
  language: Str,
  known: Map<Text, Value>,
  now: Moment,
  from: Date?,
  reply: Reply,
) -> Bool {
  if not are_understood(file, known) { return reply is :error(_) }
  match reply {
    :answer(answer) => is_item(file, item_id, language, answer.item)
      and is_answer_as_written(file, language, answer)
      and (any case: Case { could_be(file, item_id, known, case) })
      and is_no_guess(file, area_id, language, known, answer)
      and has_right_fee(file, area_id, known, answer)
      and (if answer.fee is some(fee) { is_paid_exactly(file, language, fee) } else { true })
      and are_the_assumptions(file, area_id, item_id, language, known, answer.assumed)
      and is_next_collection(file, area_id, answer.category.id, now, from, answer.collection)
    :question(question) => is_item(file, item_id, language, question.item)
      and is_worth_asking(file, area_id, item_id, language, known, question.detail)
      and is_detail_as_written(file, language, question.detail, question.text, question.options)
      and not known.has(question.detail)  // So the questions come to an end.
    :unknown_item(_) | :pad(_) | :error(_) => false
  }
}
