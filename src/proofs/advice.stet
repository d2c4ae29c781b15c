// Lemmas that restate what's proved of a sorter in terms of the rules file.
part of advice

// An instruction is the first step with its text, so no other instruction can bring that text in.
proof fn instruction_is_told(inquiry: Inquiry, case: Case, outcome: Outcome, at: Size, text: Text) {
  require inquiry.is_outcome_of(case, outcome)
  require sorters.is_first_alike(inquiry.book.file, at, inquiry.language),
    sorters.step_text(inquiry.book.file, at, inquiry.language) == text

  claim outcome.instructions.has(at) == promises.is_told(
    inquiry.book.file, inquiry.area_id, inquiry.item_id, inquiry.language, case, text,
  )
}

proof fn different_outcomes_read_differently(
  inquiry: Inquiry,
  one: Case,
  other: Case,
  a: Outcome,
  b: Outcome,
) {
  require inquiry.is_outcome_of(one, a), inquiry.is_outcome_of(other, b), a != b

  claim promises.are_told_apart(
    inquiry.book.file, inquiry.area_id, inquiry.item_id, inquiry.language, one, other,
  )

  odd = a.instructions.first_where(at => not b.instructions.has(at))
    else b.instructions.first_where(at => not a.instructions.has(at))
  if odd is some(at) {
    if sorters.step_text(inquiry.book.file, at, inquiry.language) is some(text) {
      instruction_is_told(inquiry, one, a, at, text)    // Just one case is told this text,
      instruction_is_told(inquiry, other, b, at, text)  // since just one has its instruction.
    }
  } else {
    same_members_sorted(a.instructions, b.instructions, (x, y) => x < y)
  }
}

// What a display sends leaves a detail with one option.
proof fn what_is_sent_is_settled(
  inquiry: Inquiry,
  known: Map<Text, Value>,
  one: Case,
  other: Case,
  detail: Size,
  id: Str,
) {
  require inquiry.book.file.details.keys().get(detail) == id
  require promises.could_be(inquiry.book.file, inquiry.item_id, known, one)
  require promises.could_be(inquiry.book.file, inquiry.item_id, known, other)
  require one.size == other.size, every at in 0..one.size { at == detail or one[at] == other[at] }

  claim promises.differ_only_in(inquiry.book.file, id, one, other)
  claim if known.has(id) { one == other }
}

proof fn matters_to_the_resident(
  inquiry: Inquiry,
  known: Map<Text, Value>,
  sorter: Sorter,
  possible: [Options],
  detail: Size,
  id: Str,
) {
  require inquiry.book.file.details.keys().get(detail) == id
  require questions.matters(sorter, possible, detail)
  require every case: Case {
    if questions.is_possible(case, possible) {
      promises.could_be(inquiry.book.file, inquiry.item_id, known, case)
        and inquiry.is_outcome_of(case, sorter.outcome(case))
    }
  }

  claim promises.is_worth_asking(
    inquiry.book.file, inquiry.area_id, inquiry.item_id, inquiry.language, known, id,
  )
  claim not known.has(id)

  prove every one: Case, other: Case {
    if questions.is_possible(one, possible)
        and questions.is_possible(other, possible)
        and (every at in 0..one.size { at == detail or one[at] == other[at] })
        and sorter.outcome(one) != sorter.outcome(other) {
      not known.has(id)
        and promises.differ_only_in(inquiry.book.file, id, one, other)
        and promises.are_told_apart(
          inquiry.book.file, inquiry.area_id, inquiry.item_id, inquiry.language, one, other,
        )
    }
  } by {
    what_is_sent_is_settled(inquiry, known, one, other, detail, id)
    different_outcomes_read_differently(
      inquiry,
      one,
      other,
      sorter.outcome(one),
      sorter.outcome(other),
    )
  }
}

// Whether these are just the detail's options that are taken on trust.
spec fn Inquiry.are_trusted(self, detail_id: Str, options: Options) -> Bool {
  detail = @book.file.details.get(detail_id) else return false
  every at: Size {
    options.has(at)
      == (detail.options.keys().get(at) is some(id)
        and promises.is_trusted(@book.file, @item_id, detail_id, id))
  }
}

// Whether `possible` is what the item could be, and the sorter sorts it as the file does.
spec fn Inquiry.is_modeled_by(
  self,
  known: Map<Text, Value>,
  sorter: Sorter,
  possible: [Options],
) -> Bool {
  possible.size == @book.file.details.size
    and (every case: Case {
      questions.is_possible(case, possible) == promises.could_be(@book.file, @item_id, known, case)
    })
    and (every place, id in @book.file.details.keys() {
      known.has(id) or @are_trusted(id, possible[place])
    })
    and every case: Case { @is_outcome_of(case, sorter.outcome(case)) }
}

// The file only sees which options a case has.
proof fn same_options_read_alike(inquiry: Inquiry, one: Case, other: Case) {
  require every id: Text {
    promises.option_in(inquiry.book.file, one, id)
      == promises.option_in(inquiry.book.file, other, id)
  }

  claim not promises.are_told_apart(
    inquiry.book.file, inquiry.area_id, inquiry.item_id, inquiry.language, one, other,
  )

  file = inquiry.book.file

  // The same rules, steps and fees match both.
  prove every rule in file.rules {
    promises.holds(file, rule.when, one) == promises.holds(file, rule.when, other)
  }

  prove every step in file.steps {
    promises.holds(file, step.when, one) == promises.holds(file, step.when, other)
  }

  prove every fee in file.fees {
    promises.holds(file, fee.when, one) == promises.holds(file, fee.when, other)
  }

  prove promises.category_of(file, inquiry.area_id, inquiry.item_id, one)
    == promises.category_of(file, inquiry.area_id, inquiry.item_id, other)
}

proof fn same_outcome_reads_alike(inquiry: Inquiry, one: Case, other: Case, outcome: Outcome) {
  require inquiry.is_outcome_of(one, outcome), inquiry.is_outcome_of(other, outcome)

  claim not promises.are_told_apart(
    inquiry.book.file, inquiry.area_id, inquiry.item_id, inquiry.language, one, other,
  )

  prove every step in inquiry.book.file.steps {
    if step.text.get(inquiry.language) is some(text) {
      sorters.has_first_alike(inquiry.book.file, text, inquiry.language)
    }
  }
}

proof fn what_overturns_is_worth_telling(
  inquiry: Inquiry,
  known: Map<Text, Value>,
  sorter: Sorter,
  possible: [Options],
  detail: Size,
  id: Str,
  one: Case,
  option: Size,
) {
  require inquiry.book.file.details.keys().get(detail) == id, not known.has(id)
  require inquiry.is_modeled_by(known, sorter, possible)
  require questions.is_possible(one, possible), not possible[detail].has(option)
  require option < inquiry.book.file.details[id].options.size
  require sorter.outcome(questions.with_option(one, detail, option)) != sorter.outcome(one)

  claim promises.is_worth_telling(
    inquiry.book.file, inquiry.area_id, inquiry.item_id, inquiry.language, known, id,
  )

  file = inquiry.book.file
  other = questions.with_option(one, detail, option)
  prove promises.could_be(file, inquiry.item_id, known, one)
  prove promises.differ_only_in(file, id, one, other)
  prove promises.option_in(file, other, id) is some(option_id)
    and not promises.is_trusted(file, inquiry.item_id, id, option_id)
  different_outcomes_read_differently(
    inquiry,
    one,
    other,
    sorter.outcome(one),
    sorter.outcome(other),
  )
}

proof fn what_is_worth_telling_overturns(
  inquiry: Inquiry,
  known: Map<Text, Value>,
  sorter: Sorter,
  possible: [Options],
  detail: Size,
  id: Str,
  one: Case,
  other: Case,
) {
  require inquiry.book.file.details.keys().get(detail) == id
  require inquiry.is_modeled_by(known, sorter, possible)
  require questions.is_possible(one, possible),
    promises.differ_only_in(inquiry.book.file, id, one, other)
  require promises.option_in(inquiry.book.file, other, id) is not none
  require promises.are_told_apart(
    inquiry.book.file, inquiry.area_id, inquiry.item_id, inquiry.language, one, other,
  )

  claim other.get(detail) is some(option)
    and option < inquiry.book.file.details[id].options.size
    and questions.overturns(sorter, possible, detail, option)

  changed = questions.with_option(one, detail, other[detail])
  same_options_read_alike(inquiry, changed, other)
  if sorter.outcome(changed) == sorter.outcome(one) {
    same_outcome_reads_alike(inquiry, one, changed, sorter.outcome(one))
  }
}

proof fn overturning_is_worth_telling(
  inquiry: Inquiry,
  known: Map<Text, Value>,
  sorter: Sorter,
  possible: [Options],
  detail: Size,
  id: Str,
) {
  require inquiry.book.file.details.keys().get(detail) == id, not known.has(id)
  require inquiry.is_modeled_by(known, sorter, possible)
  require every one: Case, other: Case {
    if questions.is_possible(one, possible) and questions.is_possible(other, possible) {
      sorter.outcome(one) == sorter.outcome(other)
    }
  }

  spec is_worth_telling = promises.is_worth_telling(
    inquiry.book.file, inquiry.area_id, inquiry.item_id, inquiry.language, known, id,
  )
  spec count = inquiry.book.file.details[id].options.size
  claim is_worth_telling
    == any option in 0..count { questions.overturns(sorter, possible, detail, option) }

  file = inquiry.book.file
  prove every one: Case, option: Size {
    if questions.is_possible(one, possible)
        and option < count
        and sorter.outcome(questions.with_option(one, detail, option)) != sorter.outcome(one) {
      is_worth_telling
    }
  } by {
    what_overturns_is_worth_telling(inquiry, known, sorter, possible, detail, id, one, option)
  }

  prove every one: Case, other: Case {
    if promises.could_be(file, inquiry.item_id, known, one)
        and promises.differ_only_in(file, id, one, other)
        and promises.option_in(file, other, id) is not none
        and promises.are_told_apart(
          file, inquiry.area_id, inquiry.item_id, inquiry.language, one, other,
        ) {
      any option in 0..count { questions.overturns(sorter, possible, detail, option) }
    }
  } by {
    what_is_worth_telling_overturns(inquiry, known, sorter, possible, detail, id, one, other)
  }
}
