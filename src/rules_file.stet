// The file in which the association writes its rules, and the mistakes that it's checked for.
import json { Json }
import time { Date, TimeOfDay }
import ./calendar { RegularDay }
import ./names { Readings }

// The same thing said in each of the file's languages, by the language's code.
pub type Wording = Map<Text, Text>

pub type Languages = List<Text> where not it.is_empty(), "can't be empty"

// Only trash that's collected at the curb has a date.
pub type Method = curbside | booking | drop_off

pub data Category { name: Wording, method: Method = :curbside }

pub data Item {
  name: Wording,
  also: List<Text> = [],  // other names, in any language
  category: Text,
}

// When one category is collected in one area. Its cutoff is the area's unless it has its own.
pub data Round { days: List<RegularDay>, cutoff: TimeOfDay? }

// Blocks that share a calendar. `rounds` has an entry for each curbside category.
pub data Area { blocks: List<Text>, cutoff: TimeOfDay, rounds: Map<Text, Round> }

// Each Map's keys are ids, by which the rest of the file refers to its entries.
pub data RulesFile is Json {
  languages: Languages,
  readings: Readings = Map(),
  categories: Map<Text, Category>,
  items: Map<Text, Item>,
  areas: Map<Text, Area>,
  calendar_ends: Date,
}

pub data Mistake { message: LogLine }

fn check_id<T>(place: LogLine, id: Str, kind: LogLine, entries: Map<Text, T>) {
  if not entries.has(id) { fail Mistake { message: "{place}: there's no {kind} {id}" } }
}

fn RulesFile.check_wording(self, place: LogLine, wording: Wording) {
  if @languages.first_where(language => not wording.has(language)) is some(missing) {
    fail Mistake { message: "{place}: needs a translation for {missing}" }
  }
}

fn RulesFile.check_item(self, place: LogLine, item: Item) {
  @check_wording(place, item.name)
  check_id(place, item.category, "category", @categories)
}

fn RulesFile.check_area(self, place: LogLine, area: Area) {
  for id, round in area.rounds {
    check_id(place, id, "category", @categories)
    if round.days.is_empty() { fail Mistake { message: "{place}: {id} has no days" } }
    if @categories[id].method is not :curbside {
      fail Mistake { message: "{place}: {id} isn't collected at the curb" }
    }
  }

  for id, category in @categories {
    if category.method is :curbside and not area.rounds.has(id) {
      fail Mistake { message: "{place}: needs a round for {id}" }
    }
  }
}

// Fails with the first Mistake that it finds.
pub fn RulesFile.check(self) {
  if @readings.has("") { fail Mistake { message: "readings: a kanji is empty" } }
  for id, category in @categories { @check_wording("category {id}", category.name) }
  for id, item in @items { @check_item("item {id}", item) }
  for id, area in @areas { @check_area("area {id}", area) }
}
