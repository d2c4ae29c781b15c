// Sorts an item about which everything is known.
import ./stickers { Yen }

// For each detail, such as material or size, the position of the option that's true of the item.
pub type Case = List<Size>

// Holds if the detail is any one of these options.
pub data Condition { detail: Size, options: List<Size> }

pub data Rule { conditions: List<Condition>, category: Text }

// Steps that say the same thing have the same `instruction`.
pub data Step { conditions: List<Condition>, categories: List<Text>, instruction: Size }

pub data Fee { conditions: List<Condition>, categories: List<Text>, yen: Yen }

// The rules for one item in one area.
pub data Sorter { rules: List<Rule>, otherwise: Text, steps: List<Step> = [], fees: List<Fee> = [] }

// All that the details decide. The date follows from the category.
pub data Outcome { category: Text, instructions: List<Size>, fee: Yen? = none }

pub fn meets(case: Case, conditions: [Condition]) -> Bool {
  conditions.all(
    condition => case.get(condition.detail) is some(option) and condition.options.has(option)
  )
}

// The first rule that matches wins.
pub fn Sorter.category(self, case: Case) -> Str {
  rule = @rules.first_where(each => meets(case, each.conditions)) else return @otherwise
  rule.category
}

pub spec fn gives(steps: [Step], case: Case, category: Str, instruction: Size) -> Bool {
  any step in steps {
    step.instruction == instruction
      and step.categories.has(category)
      and meets(case, step.conditions)
  }
}

fn Sorter.instructions(self, case: Case, category: Str) -> List<Size> {
  claim every each: Size { result.has(each) == gives(@steps, case, category, each) }
  claim result.strictly_sorted((a, b) => a < b)

  var instructions = List<Size>()
  for step in @steps {
    invariant instructions.all_distinct(each => each)

    if step.categories.has(category) and meets(case, step.conditions) {
      instructions.push_unique(step.instruction)
    }
  }

  instructions.sorted()
}

// The first fee that matches wins.
fn Sorter.fee(self, case: Case, category: Str) -> Yen? {
  @fees.first_where(fee => fee.categories.has(category) and meets(case, fee.conditions))?.yen
}

pub fn Sorter.outcome(self, case: Case) -> Outcome {
  category = @category(case)
  Outcome { category, instructions: @instructions(case, category), fee: @fee(case, category) }
}

proof fn same_conditions_same_outcome(sorter: Sorter, a: Case, b: Case) {
  require every rule in sorter.rules { meets(a, rule.conditions) == meets(b, rule.conditions) }
  require every step in sorter.steps { meets(a, step.conditions) == meets(b, step.conditions) }
  require every fee in sorter.fees { meets(a, fee.conditions) == meets(b, fee.conditions) }

  claim sorter.outcome(a) == sorter.outcome(b)

  same_members_sorted(
    sorter.outcome(a).instructions,
    sorter.outcome(b).instructions,
    (x, y) => x < y,
  )
}

// Whether two cases are alike, except that this detail is `one` in the first and `other` in the
// second.
pub spec fn swaps(a: Case, b: Case, detail: Size, one: Size, other: Size) -> Bool {
  a.size == b.size
    and a.get(detail) == one
    and b.get(detail) == other
    and every at in 0..a.size { at == detail or a[at] == b[at] }
}

fn separates(conditions: [Condition], detail: Size, one: Size, other: Size) -> Bool {
  claim every a: Case, b: Case {
    if not result and swaps(a, b, detail, one, other) {
      meets(a, conditions) == meets(b, conditions)
    }
  }

  conditions.any(each => each.detail == detail and each.options.has(one) != each.options.has(other))
}

// Whether any rule, step or fee names just one of these two options of the detail.
pub fn Sorter.tells_apart(self, detail: Size, one: Size, other: Size) -> Bool {
  claim every a: Case, b: Case {
    if not result and swaps(a, b, detail, one, other) { @outcome(a) == @outcome(b) }
  } by {
    same_conditions_same_outcome(self, a, b)
  }

  @rules.any(rule => separates(rule.conditions, detail, one, other))
    or @steps.any(step => separates(step.conditions, detail, one, other))
    or @fees.any(fee => separates(fee.conditions, detail, one, other))
}
