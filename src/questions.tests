import ./sorting { Condition, Fee, Rule, Step }

const material = 0
const size = 1
const is_wet = 2

fn when(detail: Size, option: Size) -> Condition { Condition { detail, options: [option] } }

const furniture = Sorter {
  rules: [
    Rule { conditions: [when(size, 1)], category: "bulky" },
    Rule { conditions: [when(material, 1)], category: "unburnable" },
    Rule { conditions: [when(material, 2)], category: "plastic" },
  ],
  otherwise: "burnable",
  steps: [Step { conditions: [when(is_wet, 1)], categories: ["burnable"], instruction: 0 }],
}

test "the question that's likeliest to settle the category comes first" {
  expect decide(furniture, [[0, 1, 2], [0, 1], [0, 1]]) == :ask(size)
  expect decide(furniture, [[0, 1, 2], [0], [0, 1]]) == :ask(material)
}

test "nothing is asked once the other details can't matter" {
  expect decide(furniture, [[0, 1, 2], [1], [0, 1]])
    == :settled(Outcome { category: "bulky", instructions: [] })
}

test "a detail that changes only the steps is still asked about" {
  expect decide(furniture, [[0], [0], [0, 1]]) == :ask(is_wet)
}

test "a detail that changes only the fee is asked about after the category and the steps" {
  sorter = Sorter {
    ..furniture,
    rules: [Rule { conditions: [when(size, 1)], category: "bulky" }],
    fees: [Fee { conditions: [when(material, 1)], categories: ["burnable"], yen: 200 }],
  }

  expect decide(sorter, [[0, 1], [0, 1], [0, 1]]) == :ask(size)
  expect decide(sorter, [[0, 1], [0], [0, 1]]) == :ask(is_wet)
  expect decide(sorter, [[0, 1], [0], [0]]) == :ask(material)
  expect decide(sorter, [[1], [0], [0]])
    == :settled(Outcome { category: "burnable", instructions: [], fee: 200 })
}

test "nothing is asked when different rules lead to the same outcome" {
  sorter = Sorter {
    rules: [Rule { conditions: [when(material, 1)], category: "burnable" }],
    otherwise: "burnable",
  }

  expect decide(sorter, [[0, 1]]) is :settled(_)
}

test "when no one answer narrows the category, a question that matters is still asked" {
  sorter = Sorter {
    rules: [
      Rule { conditions: [when(size, 0), when(is_wet, 0)], category: "alike" },
      Rule { conditions: [when(size, 1), when(is_wet, 1)], category: "alike" },
    ],
    otherwise: "unlike",
  }

  expect decide(sorter, [[0, 1], [0, 1], [0, 1]]) == :ask(size)
}

test "of two questions that can't settle it, the one that leaves fewer categories is asked" {
  var rules = List<Rule>()
  for kind in 0..2 {
    for band in 0..3 {
      rules.push(Rule {
        conditions: [when(material, kind), when(size, band)],
        category: "{kind}-{band}",
      })
    }
  }

  expect decide(Sorter { rules, otherwise: "" }, [[0, 1], [0, 1, 2]]) == :ask(size)
}

type Few = Int where 0 <= it <= 2

fn drawn_sorter(rules: [(List<(Few, Few)>, Few)], steps: [(Few, Few)]) -> Sorter {
  Sorter {
    rules: rules.map(((tests, category)) => Rule {
      conditions: tests.map(((detail, option)) => when(detail, option)),
      category: "{category}",
    }),
    otherwise: "0",
    steps: steps.map(((detail, option)) => Step {
      conditions: [when(detail, option)],
      categories: ["0", "1"],
      instruction: detail,
    }),
  }
}

test "a resident who answers truly gets their item's outcome, and is asked nothing twice" (
  rules: List<(List<(Few, Few)>, Few)>,
  steps: List<(Few, Few)>,
  item: [Few; 3],
) {
  sorter = drawn_sorter(rules, steps)
  var possible: List<Options> = [[0, 1, 2], [0, 1, 2], [0, 1, 2]]
  while decide(sorter, possible) is :ask(detail) {
    expect possible[detail].size > 1
    possible[detail] = [item[detail]]
  }

  expect decide(sorter, possible) == :settled(sorter.outcome([item[0], item[1], item[2]]))
}

test "the question settles the most cases, then leaves the fewest categories, then comes first" (
  rules: List<(List<(Few, Few)>, Few)>,
  steps: List<(Few, Few)>,
) {
  sorter = drawn_sorter(rules, steps)
  var cases = List<Case>()
  for a in 0..3 {
    for b in 0..2 {
      for c in 0..3 { cases.push([a, b, c]) }
    }
  }

  var scores = List<(Int, Int, Size)>()
  for detail in 0..3 {
    var settled = 0, left_open = 0, can_matter = false
    for case in cases {
      var categories = Set<Text>()
      for other in cases {
        if other[detail] == case[detail] { categories.add(sorter.category(other)) }
        if [0, 1, 2].all(at => at == detail or other[at] == case[at])
            and sorter.category(other) != sorter.category(case) {
          can_matter = true
        }
      }

      if categories.size == 1 { settled += 1 }
      left_open += categories.size
    }

    if can_matter { scores.push((-settled, left_open, detail)) }
  }

  if scores.min() is some((_, _, best)) {
    expect decide(sorter, [[0, 1, 2], [0, 1], [0, 1, 2]]) == :ask(best)
  }
}

test "the best question about fees is the one that would be best if they were categories" (
  rules: List<(List<(Few, Few)>, Few)>,
) {
  by_category = drawn_sorter(rules + [([], 0)], [])
  fees = by_category.rules.map(rule => Fee {
    conditions: rule.conditions,
    categories: ["bulky"],
    yen: 100 + (rule.category.to_int() else panic("not a number")),
  })

  by_fee = Sorter { rules: [], otherwise: "bulky", fees }
  possible: List<Options> = [[0, 1, 2], [0, 1], [0, 1, 2]]
  match decide(by_category, possible) {
    :ask(detail) => expect decide(by_fee, possible) == :ask(detail)
    :settled(_) => expect decide(by_fee, possible) is :settled(_)
  }
}
