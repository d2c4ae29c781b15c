// Lemmas that restate what's proved of a sorter in terms of the rules file.
part of advice

// An instruction is the first step with its text, so no other instruction can bring that text in.
proof fn instruction_is_told(inquiry: Inquiry, case: Case, outcome: Outcome, at: Size, text: Text) {
  require inquiry.is_outcome_of(case, outcome)
  require inquiry.book.is_first_alike(at, inquiry.language),
    inquiry.book.step_text(at, inquiry.language) == text

  claim outcome.instructions.has(at) == promises.is_told(
    inquiry.book.file, inquiry.area_id, inquiry.item_id, inquiry.language, case, text,
  )
}

proof fn different_outcomes_read_differently(
  inquiry: Inquiry,
  one: Case,
  other: Case,
  a: Outcome,
  b: Outcome,
) {
  require inquiry.is_outcome_of(one, a), inquiry.is_outcome_of(other, b), a != b

  claim promises.are_told_apart(
    inquiry.book.file, inquiry.area_id, inquiry.item_id, inquiry.language, one, other,
  )

  odd = a.instructions.first_where(at => not b.instructions.has(at))
    else b.instructions.first_where(at => not a.instructions.has(at))
  if odd is some(at) {
    if inquiry.book.step_text(at, inquiry.language) is some(text) {
      instruction_is_told(inquiry, one, a, at, text)    // Just one case is told this text,
      instruction_is_told(inquiry, other, b, at, text)  // since just one has its instruction.
    }
  } else {
    same_members_sorted(a.instructions, b.instructions, (x, y) => x < y)
  }
}

// What a display sends leaves a detail with one option.
proof fn what_is_sent_is_settled(
  inquiry: Inquiry,
  known: Map<Text, Value>,
  one: Case,
  other: Case,
  detail: Size,
  id: Str,
) {
  require inquiry.book.file.details.keys().get(detail) == id
  require promises.could_be(inquiry.book.file, inquiry.item_id, known, one)
  require promises.could_be(inquiry.book.file, inquiry.item_id, known, other)
  require one.size == other.size, every at in 0..one.size { at == detail or one[at] == other[at] }

  claim promises.differ_only_in(inquiry.book.file, id, one, other)
  claim if known.has(id) { one == other }
}

proof fn matters_to_the_resident(
  inquiry: Inquiry,
  known: Map<Text, Value>,
  sorter: Sorter,
  possible: [Options],
  detail: Size,
  id: Str,
) {
  require inquiry.book.file.details.keys().get(detail) == id
  require questions.matters(sorter, possible, detail)
  require every case: Case {
    if questions.is_possible(case, possible) {
      promises.could_be(inquiry.book.file, inquiry.item_id, known, case)
        and inquiry.is_outcome_of(case, sorter.outcome(case))
    }
  }

  claim promises.is_worth_asking(
    inquiry.book.file, inquiry.area_id, inquiry.item_id, inquiry.language, known, id,
  )
  claim not known.has(id)

  prove every one: Case, other: Case {
    if questions.is_possible(one, possible)
        and questions.is_possible(other, possible)
        and (every at in 0..one.size { at == detail or one[at] == other[at] })
        and sorter.outcome(one) != sorter.outcome(other) {
      not known.has(id)
        and promises.differ_only_in(inquiry.book.file, id, one, other)
        and promises.are_told_apart(
          inquiry.book.file, inquiry.area_id, inquiry.item_id, inquiry.language, one, other,
        )
    }
  } by {
    what_is_sent_is_settled(inquiry, known, one, other, detail, id)
    different_outcomes_read_differently(
      inquiry,
      one,
      other,
      sorter.outcome(one),
      sorter.outcome(other),
    )
  }
}
