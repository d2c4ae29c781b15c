// Decides whether enough is known to sort an item, and if not, what to ask. It does so by sorting
// every case that the item could still turn out to be.
import ./sorting { Case, Outcome, Sorter }

// The options of one detail that haven't been ruled out.
pub type Options = List<Size> where not it.is_empty()

pub type Decision = settled(Outcome) | ask(detail: Size)

// The part of an outcome that a question is meant to settle.
type Goal = category | all_but_fee | everything

pub spec fn is_possible(case: [Size], possible: [Options]) -> Bool {
  case.size == possible.size and every detail in 0..case.size { possible[detail].has(case[detail]) }
}

// Whether two items that differ in nothing but this detail could be treated differently.
pub spec fn matters(sorter: Sorter, possible: [Options], detail: Int) -> Bool {
  any one: Case, other: Case {
    is_possible(one, possible)
      and is_possible(other, possible)
      and (every at in 0..one.size { at == detail or one[at] == other[at] })
      and sorter.outcome(one) != sorter.outcome(other)
  }
}

// Whether the detail could always be taken to be its first option, with no change to the outcome.
spec fn can_assume(sorter: Sorter, possible: [Options], detail: Int) -> Bool {
  every case: Case {
    if is_possible(case, possible) and 0 <= detail < case.size {
      sorter.outcome(case) == sorter.outcome(with_option(case, detail, possible[detail][0]))
    }
  }
}

fn all_cases(possible: [Options]) -> List<Case> {
  claim terminates
  claim every case in result { is_possible(case, possible) }
  claim every case: Case {
    if is_possible(case, possible) { result.has(case) }
  }

  options = possible.last() else return [[]]
  last = possible.size - 1

  // allow(deep-input): there is one level for each detail in the rules file, whatever is requested.
  shorter = all_cases(possible[..last])
  cases = shorter.flat_map(case => options.map(option => case + [option]))
  prove every case: Case {
    if is_possible(case, possible) { cases.has(case) }
  } by {
    prove shorter.has(case[..last])
    prove case == case[..last] + [case[last]]
  }

  cases
}

pub fn with_option(take case: Case, detail: Size, option: Size) -> Case {
  case[detail] = option
  case
}

fn Goal.outcome(self, sorter: Sorter, case: Case) -> Outcome {
  match self {
    :category => Outcome { category: sorter.category(case), instructions: [] }
    :all_but_fee => Outcome { ..sorter.outcome(case), fee: none }
    :everything => sorter.outcome(case)
  }
}

// Whether changing this detail alone ever changes the outcome.
fn Goal.depends_on(self, sorter: Sorter, possible: [Options], detail: Size) -> Bool {
  require detail < possible.size

  claim if result { matters(sorter, possible, detail) }
  claim if not result and self is :everything { can_assume(sorter, possible, detail) }

  if possible[detail].size == 1 { return false }
  for case in all_cases(possible) {
    other = with_option(case, detail, possible[detail][0])
    if @outcome(sorter, case) != @outcome(sorter, other) { return true }
  }

  false
}

// Measures the doubt that would be left after asking about a detail: first the number of cases that
// would still be unsettled, and then the number of outcomes left open, summed over all the cases.
fn Goal.doubt_after(self, sorter: Sorter, cases: [Case], detail: Size) -> (Int, Int) {
  var unsettled = 0, left_open = 0
  for _, alike in cases.group_by(case => case[detail]) {
    outcomes = Set.of(alike.map(case => @outcome(sorter, case)))
    if outcomes.size > 1 { unsettled += alike.size }
    left_open += alike.size * outcomes.size
  }

  (unsettled, left_open)
}

fn Goal.best_question(self, sorter: Sorter, possible: [Options]) -> Size? {
  claim if result is some(detail) { matters(sorter, possible, detail) }
  claim if result is none and self is :everything {
    every detail in 0..possible.size { can_assume(sorter, possible, detail) }
  }

  var relevant = List<Size>()
  for detail in 0..possible.size {
    invariant if relevant.is_empty() and self is :everything {
      every each in 0..detail { can_assume(sorter, possible, each) }
    }

    if @depends_on(sorter, possible, detail) { relevant.push(detail) }
  }

  cases = all_cases(possible)
  relevant.min_by(detail => @doubt_after(sorter, cases, detail))
}

// If no detail matters by itself, they don't matter together, since any case can be turned into the
// first by changing one detail at a time. Here only those before `left` remain to be changed.
proof fn sorts_like_first(
  sorter: Sorter,
  possible: [Options],
  first: Case,
  case: Case,
  left: Size,
) {
  require every detail in 0..possible.size { can_assume(sorter, possible, detail) }
  require first.size == possible.size, every at in 0..first.size { first[at] == possible[at][0] }
  require is_possible(case, possible), left <= case.size
  require every at in left..case.size { case[at] == first[at] }

  claim sorter.outcome(case) == sorter.outcome(first)

  if left > 0 {
    sorts_like_first(
      sorter,
      possible,
      first,
      with_option(case, left - 1, first[left - 1]),
      left - 1,
    )
  }
}

// `possible` has an entry for each detail. Questions about the category come before those that only
// change the steps, and those that only change the fee come last.
pub fn decide(sorter: Sorter, possible: [Options]) -> Decision {
  // An answer is never a guess.
  claim if result is :settled(outcome) {
    every case: Case {
      if is_possible(case, possible) { sorter.outcome(case) == outcome }
    }
  }

  claim any case: Case { is_possible(case, possible) }
  claim if result is :ask(detail) { matters(sorter, possible, detail) }

  if Goal.category.best_question(sorter, possible) is some(detail) { return :ask(detail) }

  // With no fees, the next goal is the same as this one.
  if not sorter.fees.is_empty()
      and Goal.all_but_fee.best_question(sorter, possible) is some(detail) {
    return :ask(detail)
  }

  if Goal.everything.best_question(sorter, possible) is some(detail) { return :ask(detail) }

  first = possible.map(options => options[0])
  prove every case: Case {
    if is_possible(case, possible) { sorter.outcome(case) == sorter.outcome(first) }
  } by {
    sorts_like_first(sorter, possible, first, case, case.size)
  }

  :settled(sorter.outcome(first))
}

// Whether the item could be something that would be treated differently, if this detail alone were
// that option.
pub spec fn overturns(sorter: Sorter, possible: [Options], detail: Size, option: Size) -> Bool {
  any case: Case {
    is_possible(case, possible)
      and detail < case.size
      and sorter.outcome(with_option(case, detail, option)) != sorter.outcome(case)
  }
}

proof fn alike_option_overturns_nothing(
  sorter: Sorter,
  possible: [Options],
  settled: Outcome,
  detail: Size,
  option: Size,
  alike: Size,
) {
  require every case: Case {
    if is_possible(case, possible) { sorter.outcome(case) == settled }
  }

  require detail < possible.size,
    possible[detail].has(alike),
    not sorter.tells_apart(detail, option, alike)

  claim not overturns(sorter, possible, detail, option)

  prove every case: Case {
    if is_possible(case, possible) { sorter.outcome(with_option(case, detail, option)) == settled }
  } by {
    prove is_possible(with_option(case, detail, alike), possible)
  }
}

// Returns the details that have a ruled-out option which could, by itself, change a settled
// outcome. `option_counts` says how many options each detail has in all.
pub fn relied_on(
  sorter: Sorter,
  possible: [Options],
  settled: Outcome,
  option_counts: [Size],
) -> List<Size> {
  require option_counts.size == possible.size
  proved require every case: Case {
    if is_possible(case, possible) { sorter.outcome(case) == settled }
  }

  claim every detail: Size {
    result.has(detail)
      == (detail < possible.size
        and any option in 0..option_counts[detail] { overturns(sorter, possible, detail, option) })
  }

  cases = all_cases(possible)
  var details = List<Size>()
  for detail, options in possible {
    invariant every done: Size {
      details.has(done)
        == (done < detail
          and any option in 0..option_counts[done] { overturns(sorter, possible, done, option) })
    }

    for option in 0..option_counts[detail] {
      invariant every tried in 0..option { not overturns(sorter, possible, detail, tried) }

      // This saves sorting every case again, for an option that's treated like a possible one.
      if not options.all(other => sorter.tells_apart(detail, option, other)) {
        prove not overturns(sorter, possible, detail, option) by {
          if options.first_where(other => not sorter.tells_apart(detail, option, other))
              is some(alike) {
            alike_option_overturns_nothing(sorter, possible, settled, detail, option, alike)
          }
        }

        continue
      }

      if cases.any(case => sorter.outcome(with_option(case, detail, option)) != settled) {
        prove overturns(sorter, possible, detail, option)
        details.push(detail)
        break
      }
    }
  }

  details
}
