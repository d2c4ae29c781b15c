// The association's rules, once they've been checked, and the lookups that a request needs.
import time { Date }
import ./block_index { BlockIndex }
import ./calendar { Schedule }
import ./item_index { ItemIndex }
import ./promises
import ./questions { Options }
import ./rules_file { Mistake, OptionsByDetail, RulesFile, covers }
import ./sorting { Case, Condition, Sorter }
import ./stickers { Shop }

// A request sorts every case that its item could be, so this bounds the work that it takes.
const max_cases = 4096

// Each id in `file` refers to something, and each wording has every language.
pub type Rulebook {
  pub readonly file: RulesFile,
  pub readonly shop: Shop,
  items: ItemIndex,
  blocks: BlockIndex,
}
  claim @file.defines_its_categories()
  claim @file.has_no_blank_wording()
  claim @shop.prices == @file.stickers.values().map(sticker => sticker.yen)
  claim @items.indexes(@file)
  claim @blocks.indexes(@file)

fn shop_for(file: RulesFile) -> Shop {
  prices = file.stickers.values().map(sticker => sticker.yen)
  shop = Shop(prices, file.fees.map(fee => Size(fee.yen)).max() else 0)
  for at, fee in file.fees {
    if not shop.can_make(fee.yen) {
      fail Mistake { message: "fee {at + 1}: the stickers can't add up to {fee.yen} yen" }
    }
  }

  shop
}

fn Rulebook.check_cases(self, item_id: Str) {
  var cases = 1
  for options in @possible_options(item_id) {
    cases *= options.size
    if cases > max_cases {
      fail Mistake { message: "item {item_id}: its details have over {max_cases} combinations" }
    }
  }
}

pub fn Rulebook.new(take file: RulesFile) -> Rulebook {
  file.check()
  book = Rulebook { items: ItemIndex(file), blocks: BlockIndex(file), shop: shop_for(file), file }

  for id, _ in book.file.items { book.check_cases(id) }
  book
}

// Returns the id of the item that has this name.
pub fn Rulebook.find_item(self, name: Str) -> Text? {
  claim every id: Text { (result == id) == item_index.is_name_of(@file, name, id) }

  // A name that's typed as the file has it finds its own item, whatever else sounds like it.
  claim every id, item in @file.items {
    if name == id or item.also.has(name) or any _, each in item.name { each == name } {
      result == id
    }
  }

  @items.find(name)
}

// Returns the ids of the items to offer for a name that finds none. The last is for anything else.
pub fn Rulebook.suggest_items(self, name: Str) -> List<Text> {
  closest = @items.closest(name)
  unlisted = @file.unlisted_item else return closest
  closest.filter(id => id != unlisted) + [unlisted]
}

// Returns the id of the area that this block is in.
pub fn Rulebook.find_area(self, block: Str) -> Text? {
  claim every id: Text { (result == id) == block_index.is_block_of(@file, block, id) }

  // A block that's typed as the file has it finds its own area.
  claim every id, area in @file.areas {
    if area.blocks.has(block) { result == id }
  }

  proof block_index.every_block_is_indexed(@blocks, @file)
  @blocks.find_area(block)
}

// Returns where the entry with a checked id comes in the file.
fn position<T>(entries: Map<Text, T>, id: Str) -> Size {
  entries.keys().find(id) else panic("the file's ids were checked")
}

fn Rulebook.option_positions(self, detail_id: Str, ids: [Text]) -> Options {
  claim @file.details.has(detail_id)
  claim every at: Size {
    result.has(at) == (@file.details[detail_id].options.keys().get(at) is some(id) and ids.has(id))
  }

  Set.of(ids.map(id => position(@file.details[detail_id].options, id))).keys()
}

fn Rulebook.presumed_options(self, item_id: Str, detail_id: Str) -> Options {
  claim @file.details.has(detail_id)
  claim every at: Size {
    result.has(at)
      == (@file.details[detail_id].options.keys().get(at) is some(id)
        and promises.is_presumed(@file, item_id, detail_id, id))
  }

  detail = @file.details[detail_id]
  if @file.items[item_id].details.get(detail_id) is some(listed) {
    return @option_positions(detail_id, listed)
  }

  if detail.usually is some(usual) { return @option_positions(detail_id, [usual]) }
  @option_positions(detail_id, detail.options.keys())
}

// Returns what each detail may be, going by the item's entry alone.
pub fn Rulebook.possible_options(self, item_id: Str) -> List<Options> {
  claim result.size == @file.details.size
  claim every place, detail_id in @file.details.keys() {
    every at: Size {
      result[place].has(at)
        == (@file.details[detail_id].options.keys().get(at) is some(id)
          and promises.is_presumed(@file, item_id, detail_id, id))
    }
  }

  @file.details.map((id, _) => @presumed_options(item_id, id))
}

fn Rulebook.conditions(self, when: OptionsByDetail) -> List<Condition> {
  claim every case: Case {
    sorting.meets(case, result) == promises.holds(@file, when, case)
  }

  when.map((id, options) => Condition {
    detail: position(@file.details, id),
    options: @option_positions(id, options),
  })
}

// Returns the position of the file's first step that reads the same as this one. Each of a sorter's
// instructions is such a position, so nobody is asked to choose between steps that read the same.
fn Rulebook.first_alike(self, at: Size, language: Str) -> Size {
  claim result <= at < @file.steps.size and @is_first_alike(result, language)
  claim @file.steps[result].text.get(language) == @file.steps[at].text.get(language)

  text = @file.steps[at].text[language]
  @file.steps[..at].find_where(earlier => earlier.text[language] == text) else at
}

pub spec fn Rulebook.step_text(self, at: Int, language: Str) -> Text? {
  step = try @file.steps.get(at)
  step.text.get(language)
}

pub spec fn Rulebook.is_first_alike(self, at: Int, language: Str) -> Bool {
  @step_text(at, language) is not none
    and every earlier in 0..at { @step_text(earlier, language) != @step_text(at, language) }
}

pub spec fn Rulebook.has_first_alike(self, text: Str, language: Str) -> Bool {
  any at: Size {
    @is_first_alike(at, language) and @step_text(at, language) == text
  }
}

pub proof fn some_step_is_first(book: Rulebook, text: Str, language: Str) {
  require any step in book.file.steps { step.text.get(language) == text }

  claim book.has_first_alike(text, language)
}

// Whether the instruction stands for one of the steps that this case needs.
pub spec fn Rulebook.needs(
  self,
  area_id: Str,
  item_id: Str,
  language: Str,
  case: Case,
  instruction: Size,
) -> Bool {
  @is_first_alike(instruction, language) and any step in @file.steps {
    promises.needs_step(@file, area_id, item_id, case, step)
      and step.text.get(language) == @step_text(instruction, language)
  }
}

// Whether `step` says what the file's step at this position does, and in the same cases.
spec fn Rulebook.stands_for(self, step: sorting.Step, at: Int, language: Str) -> Bool {
  opaque
  written = @file.steps.get(at) else return false
  @is_first_alike(step.instruction, language)
    and @step_text(step.instruction, language) == written.text.get(language)
    and (every case: Case {
      sorting.meets(case, step.conditions) == promises.holds(@file, written.when, case)
    })
    and every id, _ in @file.categories {
      step.categories.has(id) == promises.is_for(written.categories, id)
    }
}

fn Rulebook.sorting_step(self, at: Size, language: Str) -> sorting.Step {
  claim @stands_for(result, at, language)

  step = @file.steps[at]
  sorting.Step {
    conditions: @conditions(step.when),
    categories: @file.categories.keys().filter(id => covers(step.categories, id)),
    instruction: @first_alike(at, language),
  }
}

fn Rulebook.sorting_steps(self, area_id: Str, item_id: Str, language: Str) -> List<sorting.Step> {
  claim every case: Case, instruction: Size {
    sorting.gives(result, case, promises.category_of(@file, area_id, item_id, case), instruction)
      == @needs(area_id, item_id, language, case, instruction)
  }

  var steps = List<sorting.Step>()
  for at, step in @file.steps {
    invariant every made in steps {
      any done in 0..at {
        promises.concerns(@file.steps[done], area_id, item_id) and @stands_for(made, done, language)
      }
    }

    invariant every done in 0..at {
      if promises.concerns(@file.steps[done], area_id, item_id) {
        any made in steps { @stands_for(made, done, language) }
      }
    }

    if covers(step.areas, area_id) and covers(step.items, item_id) {
      steps.push(@sorting_step(at, language))
    }
  }

  steps
}

fn Rulebook.sorting_fees(self, area_id: Str, item_id: Str) -> List<sorting.Fee> {
  @file.fees
    .filter(fee => covers(fee.areas, area_id) and covers(fee.items, item_id))
    .map(fee => sorting.Fee {
      conditions: @conditions(fee.when),
      categories: fee.categories else @file.categories.keys(),
      yen: fee.yen,
    })
}

pub fn Rulebook.sorter(self, area_id: Str, item_id: Str, language: Str) -> Sorter {
  claim every case: Case {
    result.category(case) == promises.category_of(@file, area_id, item_id, case)
  }

  claim every case: Case, instruction: Size {
    result.outcome(case).instructions.has(instruction)
      == @needs(area_id, item_id, language, case, instruction)
  }

  claim every case: Case {
    result.outcome(case).fee == promises.fee_of(@file, area_id, item_id, case)
  }

  rules = @file.rules
    .filter(rule => covers(rule.areas, area_id) and covers(rule.items, item_id))
    .map(rule => sorting.Rule { conditions: @conditions(rule.when), category: rule.category })
  Sorter {
    rules,
    otherwise: @file.otherwise,
    steps: @sorting_steps(area_id, item_id, language),
    fees: @sorting_fees(area_id, item_id),
  }
}

// Returns none for a category that has no rounds.
pub fn Rulebook.schedule(self, area_id: Str, category_id: Str) -> Schedule? {
  claim every date: Date, now: Moment {
    (result is some(schedule) and schedule.can_catch(date, now))
      == promises.can_catch(@file, area_id, category_id, date, now)
  }

  claim if result is some(schedule) {
    every date: Date {
      promises.cutoff(@file, area_id, category_id, date) == schedule.cutoff_on(date)
        and promises.deadline(@file, area_id, category_id, date) == schedule.deadline_for(date)
    }
  }

  area = @file.areas[area_id]
  round = try area.rounds.get(category_id)
  Schedule {
    regular_days: round.days,
    changes: @file.holidays_for(area_id, category_id).map(holiday => holiday.change),
    cutoff: round.cutoff else area.cutoff,
    booking: @file.categories[category_id].booking,
    last_date: @file.calendar_ends,
  }
}
