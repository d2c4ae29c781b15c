// How a sorter's instructions stand for the file's steps.
part of sorters

pub spec fn step_text(file: RulesFile, at: Int, language: Str) -> Text? {
  step = try file.steps.get(at)
  step.text.get(language)
}

pub spec fn is_first_alike(file: RulesFile, at: Int, language: Str) -> Bool {
  step_text(file, at, language) is not none and every earlier in 0..at {
    step_text(file, earlier, language) != step_text(file, at, language)
  }
}

pub spec fn has_first_alike(file: RulesFile, text: Str, language: Str) -> Bool {
  any at: Size {
    is_first_alike(file, at, language) and step_text(file, at, language) == text
  }
}

pub proof fn some_step_is_first(file: RulesFile, text: Str, language: Str) {
  require any step in file.steps { step.text.get(language) == text }

  claim has_first_alike(file, text, language)
}

// Whether the instruction stands for one of the steps that this case needs.
pub spec fn needs(
  file: RulesFile,
  area_id: Str,
  item_id: Str,
  language: Str,
  case: Case,
  instruction: Size,
) -> Bool {
  is_first_alike(file, instruction, language) and any step in file.steps {
    promises.needs_step(file, area_id, item_id, case, step)
      and step.text.get(language) == step_text(file, instruction, language)
  }
}

// Whether `step` says what the file's step at this position does, and in the same cases.
spec fn stands_for(file: RulesFile, step: sorting.Step, at: Int, language: Str) -> Bool {
  opaque
  written = file.steps.get(at) else return false
  is_first_alike(file, step.instruction, language)
    and step_text(file, step.instruction, language) == written.text.get(language)
    and (every case: Case {
      sorting.meets(case, step.conditions) == promises.holds(file, written.when, case)
    })
    and every id, _ in file.categories {
      step.categories.has(id) == promises.is_for(written.categories, id)
    }
}
