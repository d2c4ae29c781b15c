// Compares whole conversations, on generated rules, with a slow reading of the file.
import json
import ./advice { advise }
import ./asking { answer_in, friday_noon, nth, request_for }
import ./helpers { book_from, sample_file }
import ./protocol { Request }
import ./rulebook { Rulebook }
import ./rules_file { Ids, OptionsByDetail, RulesFile }
import ./stickers { Yen }

// These choose among the sample's entries by number, and wrap around.
data DrawnEntry { is_for_one_item: Bool, area: u8?, when: List<(u8, u8)>, choice: u8 }

fn only<T>(entries: Map<Text, T>, number: u8?) -> Ids? { [nth(entries, try number)] }

fn DrawnEntry.items(self) -> Ids? {
  if @is_for_one_item { ["toy"] } else { none }
}

fn DrawnEntry.options(self, file: RulesFile) -> OptionsByDetail {
  var when: OptionsByDetail = Map()
  for (detail, option) in @when {
    id = nth(file.details, detail)
    option_id = nth(file.details[id].options, option)
    when[id] = if when.get(id) is some(ids) { ids + [option_id] } else { [option_id] }
  }

  when
}

// The sample, with more entries before its own. Some steps are alike in one language only.
fn sample_plus(rules: [DrawnEntry], steps: [DrawnEntry], fees: [(DrawnEntry, u8?)]) -> Rulebook {
  var file = sample_file()
  for rule in rules {
    file.rules.insert(0, rules_file.Rule {
      items: rule.items(),
      areas: only(file.areas, rule.area),
      when: rule.options(file),
      category: nth(file.categories, rule.choice),
    })
  }

  for step in steps {
    file.steps.insert(0, rules_file.Step {
      items: step.items(),
      areas: only(file.areas, step.area),
      categories: none,
      when: step.options(file),
      text: Map.of_pairs([("ja", "手順{step.choice % 2}"), ("en", "Step {step.choice % 3}")]),
    })
  }

  for (fee, category) in fees {
    file.fees.insert(0, rules_file.Fee {
      items: fee.items(),
      areas: only(file.areas, fee.area),
      categories: only(file.categories, category),
      when: fee.options(file),
      yen: 400 + 100 * Int(fee.choice % 3),
    })
  }

  book_from(json.encode(file))
}

// Reads the category, the steps and the fee off the file, for an item whose every detail is known.
fn by_hand(
  file: RulesFile,
  area: Str,
  item: Str,
  truth: Map<Text, Text>,
  language: Str,
) -> (Text, List<Text>, Yen?) {
  var category = copy file.otherwise, steps = Set<Text>()
  for rule in reverse file.rules {
    if allows(rule.areas, area)
        and allows(rule.items, item)
        and rule.when.all((id, ids) => ids.has(truth[id])) {
      category = rule.category
    }
  }

  for step in file.steps {
    if allows(step.areas, area)
        and allows(step.items, item)
        and allows(step.categories, category)
        and step.when.all((id, ids) => ids.has(truth[id])) {
      steps.add(step.text[language])
    }
  }

  var yen: Yen? = none
  for fee in reverse file.fees {
    if allows(fee.areas, area)
        and allows(fee.items, item)
        and allows(fee.categories, category)
        and fee.when.all((id, ids) => ids.has(truth[id])) {
      yen = fee.yen
    }
  }

  in_order = Set.of(file.steps.map(step => step.text[language])).keys()
  (category, in_order.filter(text => steps.has(text)), yen)
}

fn allows(limit: Ids?, id: Str) -> Bool { limit?.has(id) else true }

// How many details the sample has. An array's size can't be read from the file.
const detail_count = 7

expect sample_file().details.size == detail_count

// The claims say nothing about a call that panics, so this also shows that a reply comes.
test "a resident who answers truly is told what the file says of their item" (
  rules: List<DrawnEntry>,
  steps: List<DrawnEntry>,
  fees: List<(DrawnEntry, u8?)>,
  options: [u8; detail_count],
) {
  book = sample_plus(rules, steps, fees)
  truth = Map.of(List.filled_by(detail_count, at => at), at => {
    id = nth(book.file.details, at)
    (id, nth(book.file.details[id].options, options[at]))
  })

  for (area, language) in [("east", "ja"), ("west", "en")] {
    for item in ["toy", "knife"] {
      var request = Request {
        ..request_for(item, block: book.file.areas[area].blocks[0]),
        language,
      }

      // They speak up only where what's taken on trust isn't true.
      for id, option in truth {
        is_trusted = book.file.items[item].details.get(id)?.has(option)
          else ((book.file.details[id].usually else option) == option)
        if not is_trusted { request.details[id] = :option(option) }
      }

      while advise(book, request, friday_noon) is :question(question) {
        expect not request.details.has(question.detail)
        request.details[question.detail] = :option(truth[question.detail])
      }

      answer = answer_in(advise(book, request, friday_noon))
      expect (answer.category.id, answer.steps, answer.fee?.yen)
        == by_hand(book.file, area, item, truth, language)
      is_bulky = answer.category.id == "bulky"
      expect (answer.collection is not none) == (answer.method is :curbside or is_bulky)
      expect (answer.collection?.book_by is not none) == is_bulky
    }
  }
}
