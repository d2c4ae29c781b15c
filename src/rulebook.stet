// The association's rules, once they've been checked, and the lookups that a request needs.
import ./calendar { Schedule }
import ./names
import ./rules_file { Mistake, RulesFile }

// Each id in `file` refers to something, and each wording has every language.
pub type Rulebook {
  pub readonly file: RulesFile,
  items_by_key: Map<Text, Text>,
  areas_by_key: Map<Text, Text>,
}

fn index_items(file: RulesFile) -> Map<Text, Text> {
  var index = Map<Text, Text>()
  for id, item in file.items {
    for name in item.name.values() + item.also + [id] {
      key = names.item_key(name, file.readings)
      if key.is_empty() { fail Mistake { message: "item {id}: a name is blank" } }
      owner = index.get_or_insert(key, id)
      if owner != id {
        fail Mistake { message: "item {id}: {name} is also a name of {owner}" }
      }
    }
  }

  index
}

fn index_blocks(file: RulesFile) -> Map<Text, Text> {
  var index = Map<Text, Text>()
  for id, area in file.areas {
    for block in area.blocks {
      key = names.block_key(block)
      if key.is_empty() { fail Mistake { message: "area {id}: a block is blank" } }
      if index.has(key) {
        fail Mistake { message: "area {id}: block {block} is listed twice" }
      }

      index[key] = id
    }
  }

  index
}

pub fn Rulebook.new(take file: RulesFile) -> Rulebook {
  file.check()
  Rulebook { items_by_key: index_items(file), areas_by_key: index_blocks(file), file }
}

// Returns the id of the item that has this name.
pub fn Rulebook.find_item(self, name: Str) -> Text? {
  @items_by_key.get(names.item_key(name, @file.readings))
}

// Returns the id of the area that this block is in.
pub fn Rulebook.find_area(self, block: Str) -> Text? { @areas_by_key.get(names.block_key(block)) }

// Returns none for a category that isn't collected at the curb.
pub fn Rulebook.schedule(self, area_id: Str, category_id: Str) -> Schedule? {
  area = @file.areas[area_id]
  round = try area.rounds.get(category_id)
  Schedule {
    regular_days: round.days,
    changes: @file.holidays_for(area_id, category_id).map(holiday => holiday.change),
    cutoff: round.cutoff else area.cutoff,
    last_date: @file.calendar_ends,
  }
}

// Chooses the language for a tag such as en-US. The file's first is for all other readers.
pub fn Rulebook.language_for(self, tag: Text?) -> Text {
  wanted = tag else return @file.languages[0]
  @file.languages.first_where(language => language.equals_no_case_ascii(wanted))
    else @file.languages.first_where(language => language.equals_no_case_ascii(wanted.cut('-').0))
    else @file.languages[0]
}
