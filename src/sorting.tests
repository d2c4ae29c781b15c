// A case is a material (paper, metal or glass) and a size (small or large).
const metal_or_glass = Condition { detail: 0, options: [1, 2] }
const glass = Condition { detail: 0, options: [2] }
const large = Condition { detail: 1, options: [1] }

const sorter = Sorter {
  rules: [
    Rule { conditions: [large], category: "bulky" },
    Rule { conditions: [metal_or_glass], category: "unburnable" },
  ],
  otherwise: "burnable",
  steps: [
    Step { conditions: [glass], categories: ["unburnable"], instruction: 0 },
    Step { conditions: [], categories: ["bulky"], instruction: 1 },
    Step { conditions: [glass, large], categories: ["bulky"], instruction: 0 },
    Step { conditions: [large], categories: ["bulky"], instruction: 1 },
  ],
  fees: [
    Fee { conditions: [glass], categories: ["bulky"], yen: 900 },
    Fee { conditions: [], categories: ["bulky", "burnable"], yen: 400 },
  ],
}

test "the first rule that matches gives the category" {
  expect sorter.category([1, 1]) == "bulky"
  expect sorter.category([1, 0]) == "unburnable"
  expect sorter.category([0, 0]) == "burnable"
}

test "each instruction that applies is given once, and always in the same order" {
  expect sorter.outcome([1, 0]).instructions == []
  expect sorter.outcome([2, 0]).instructions == [0]
  expect sorter.outcome([1, 1]).instructions == [1]
  expect sorter.outcome([2, 1]).instructions == [0, 1]
}

test "the first fee that matches the details and the category is charged" {
  expect sorter.outcome([2, 1]).fee == 900
  expect sorter.outcome([1, 1]).fee == 400
  expect sorter.outcome([0, 0]).fee == 400
  expect sorter.outcome([2, 0]).fee is none
}
