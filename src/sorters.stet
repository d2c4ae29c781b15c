// Turns a checked file's rules, steps and fees into a Sorter, which has positions in place of ids.
part proofs/sorters

import ./promises
import ./questions { Options }
import ./rules_file { OptionsByDetail, RulesFile, Scope }
import ./sorting { Case, Condition, Sorter }

// Returns where the entry with a checked id comes in the file.
fn position<T>(entries: Map<Text, T>, id: Str) -> Size {
  entries.keys().find(id) else panic("the file's ids were checked")
}

pub fn option_positions(file: RulesFile, detail_id: Str, ids: [Text]) -> Options {
  claim file.details.has(detail_id)
  claim every at: Size {
    result.has(at) == (file.details[detail_id].options.keys().get(at) is some(id) and ids.has(id))
  }

  Set.of(ids.map(id => position(file.details[detail_id].options, id))).keys()
}

fn conditions(file: RulesFile, when: OptionsByDetail) -> List<Condition> {
  claim every case: Case {
    sorting.meets(case, result) == promises.holds(file, when, case)
  }

  when.map((id, options) => Condition {
    detail: position(file.details, id),
    options: option_positions(file, id, options),
  })
}

fn categories_in(file: RulesFile, scope: Scope) -> List<Text> {
  scope.categories else file.categories.keys()
}

// Returns the position of the file's first step that reads the same as this one. Each of a sorter's
// instructions is such a position, so nobody is asked to choose between steps that read the same.
fn first_alike(file: RulesFile, at: Size, language: Str) -> Size {
  claim result <= at < file.steps.size and is_first_alike(file, result, language)
  claim file.steps[result].text.get(language) == file.steps[at].text.get(language)

  text = file.steps[at].text[language]
  file.steps[..at].find_where(earlier => earlier.text[language] == text) else at
}

fn sorting_step(file: RulesFile, at: Size, language: Str) -> sorting.Step {
  claim stands_for(file, result, at, language)

  step = file.steps[at]
  sorting.Step {
    conditions: conditions(file, step.when),
    categories: categories_in(file, step.scope()),
    instruction: first_alike(file, at, language),
  }
}

fn sorting_steps(file: RulesFile, area_id: Str, item_id: Str, language: Str) -> List<sorting.Step> {
  proved require file.defines_its_categories()

  claim every case: Case, instruction: Size {
    sorting.gives(result, case, promises.category_of(file, area_id, item_id, case), instruction)
      == needs(file, area_id, item_id, language, case, instruction)
  }

  var steps = List<sorting.Step>()
  for at, step in file.steps {
    invariant every made in steps {
      any done in 0..at {
        promises.concerns(file.steps[done], area_id, item_id)
          and stands_for(file, made, done, language)
      }
    }

    invariant every done in 0..at {
      if promises.concerns(file.steps[done], area_id, item_id) {
        any made in steps { stands_for(file, made, done, language) }
      }
    }

    if step.scope().is_for(area_id, item_id) { steps.push(sorting_step(file, at, language)) }
  }

  steps
}

fn sorting_fees(file: RulesFile, area_id: Str, item_id: Str) -> List<sorting.Fee> {
  file.fees.filter(fee => fee.scope().is_for(area_id, item_id)).map(fee => sorting.Fee {
    conditions: conditions(file, fee.when),
    categories: categories_in(file, fee.scope()),
    yen: fee.yen,
  })
}

pub fn for_item(file: RulesFile, area_id: Str, item_id: Str, language: Str) -> Sorter {
  proved require file.defines_its_categories()

  claim every case: Case {
    result.category(case) == promises.category_of(file, area_id, item_id, case)
  }

  claim every case: Case, instruction: Size {
    result.outcome(case).instructions.has(instruction)
      == needs(file, area_id, item_id, language, case, instruction)
  }

  claim every case: Case {
    result.outcome(case).fee == promises.fee_of(file, area_id, item_id, case)
  }

  rules = file.rules
    .filter(rule => rule.scope().is_for(area_id, item_id))
    .map(rule => sorting.Rule { conditions: conditions(file, rule.when), category: rule.category })
  Sorter {
    rules,
    otherwise: file.otherwise,
    steps: sorting_steps(file, area_id, item_id, language),
    fees: sorting_fees(file, area_id, item_id),
  }
}
