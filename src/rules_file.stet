// The file in which the association writes its rules, and the mistakes that it's checked for.
import json { Json }
import time { Date, TimeOfDay }
import ./calendar { Booking, Change, RegularDay }
import ./details { Detail }
import ./names { Readings }
import ./promises
import ./stickers { Yen }

const max_sticker_kinds = 5

// The same thing said in each of the file's languages, by the language's code.
pub type Wording = Map<Text, Text>

pub type Languages = List<Text> where not it.is_empty(), "can't be empty"

pub type Method = curbside | booking | drop_off

pub data Category { name: Wording, method: Method = :curbside, booking: Booking? }

// Only a category that has rounds has a date.
fn Category.has_rounds(self) -> Bool { @method is :curbside or @booking is not none }

pub type OptionsByDetail = Map<Text, Ids>

pub data Item {
  name: Wording,
  also: List<Text> = [],             // other names, in any language
  details: OptionsByDetail = Map(),  // what it may be, unless the display says otherwise
}

pub data Rule { items: Ids?, areas: Ids?, when: OptionsByDetail = Map(), category: Text }

pub data Step {
  items: Ids?,
  areas: Ids?,
  categories: Ids?,
  when: OptionsByDetail = Map(),
  text: Wording,
}

pub data Fee { items: Ids?, areas: Ids?, categories: Ids?, when: OptionsByDetail = Map(), yen: Yen }

pub data Sticker { name: Wording, yen: Yen }

// When one category is collected in one area. Its cutoff is the area's unless it has its own.
pub data Round { days: List<RegularDay>, cutoff: TimeOfDay? }

// Blocks that share a calendar. `rounds` has an entry for each category that has a date.
pub data Area { blocks: List<Text>, cutoff: TimeOfDay, rounds: Map<Text, Round> }

// An optional list of ids limits an entry to those. If it's left out, the entry is for them all.
pub type Ids = List<Text> where not it.is_empty(), "can't be empty"

fn covers(limit: [Text]?, id: Str) -> Bool {
  if limit is some(ids) { ids.has(id) } else { true }
}

// What a rule, a step or a fee is limited to.
pub data Scope { items: [Text]?, areas: [Text]?, categories: [Text]?, when: read OptionsByDetail }

pub fn Rule.scope(self) -> Scope {
  Scope { items: @items, areas: @areas, categories: none, when: @when }
}

pub fn Step.scope(self) -> Scope {
  Scope { items: @items, areas: @areas, categories: @categories, when: @when }
}

pub fn Fee.scope(self) -> Scope {
  Scope { items: @items, areas: @areas, categories: @categories, when: @when }
}

pub fn Scope.is_for(self, area_id: Str, item_id: Str) -> Bool {
  covers(@areas, area_id) and covers(@items, item_id)
}

pub data Holiday { name: Wording, areas: Ids?, categories: Ids?, change: Change }

fn Holiday.is_for(self, area_id: Str, category_id: Str) -> Bool {
  covers(@areas, area_id) and covers(@categories, category_id)
}

// Each Map's keys are ids, by which the rest of the file refers to its entries.
pub data RulesFile is Json {
  languages: Languages,
  readings: Readings = Map(),
  categories: Map<Text, Category>,
  details: Map<Text, Detail>,
  items: Map<Text, Item>,
  unlisted_item: Text?,  // an item that stands for anything that has no entry of its own
  rules: List<Rule>,
  otherwise: Text,  // the category if no rule matches
  steps: List<Step> = [],
  fees: List<Fee> = [],
  stickers: Map<Text, Sticker> = Map(),
  areas: Map<Text, Area>,
  holidays: List<Holiday> = [],
  calendar_ends: Date,
}

pub fn RulesFile.holidays_for(self, area_id: Str, category_id: Str) -> List<Holiday> {
  @holidays.filter(holiday => holiday.is_for(area_id, category_id))
}

pub data Mistake { message: LogLine }

fn check_id<T>(place: LogLine, id: Str, kind: LogLine, entries: Map<Text, T>) {
  if not entries.has(id) { fail Mistake { message: "{place}: there's no {kind} {id}" } }
}

fn check_ids<T>(place: LogLine, limit: [Text]?, kind: LogLine, entries: Map<Text, T>) {
  ids = limit else return
  for id in ids { check_id(place, id, kind, entries) }
}

// A text can be blank in two ways. One that's only shown, such as a step, needs something that can
// be seen, and ・ will do.
fn shows_nothing(text: Str) -> Bool { text.char_list().all(names.is_invisible) }

// A name or a reading is matched against what's typed, where punctuation doesn't count. So it needs
// more than that, or an item called ・ would be found by typing nothing.
fn spells_nothing(text: Str) -> Bool { names.plain_spelling(text).is_empty() }

// Returns the plain spelling of one of an item's names, and fails if it spells nothing. The index
// of names calls this, after all the other checks here, so that each name is only spelled once.
pub fn checked_spelling(item_id: Str, name: Str) -> Text {
  spelling = names.plain_spelling(name)
  if spelling.is_empty() { fail Mistake { message: "item {item_id}: a name is blank" } }
  spelling
}

fn check_reading(kanji: Str, kana: Str) {
  if spells_nothing(kanji) { fail Mistake { message: "readings: {kana} has no kanji" } }
  if spells_nothing(kana) { fail Mistake { message: "readings: {kanji} has no kana" } }
}

// Whether there's something to see in each of the file's languages.
spec fn RulesFile.is_worded(self, wording: Wording) -> Bool {
  every language in @languages {
    wording.get(language) is some(text) and promises.is_visible(text)
  }
}

spec fn RulesFile.is_detail_worded(self, detail: Detail) -> Bool {
  @is_worded(detail.question) and every _, option in detail.options { @is_worded(option.name) }
}

// Fails for the first of the file's languages that has no text, or one that's as bad as none.
fn RulesFile.check_translated(self, place: LogLine, wording: Wording, is_as_bad: fn(Str) -> Bool) {
  for language in @languages {
    if wording.get(language) is some(text) and not is_as_bad(text) { continue }
    fail Mistake { message: "{place}: needs a translation for {language}" }
  }
}

fn RulesFile.check_wording(self, place: LogLine, wording: Wording) {
  claim succeeds == @is_worded(wording)

  @check_translated(place, wording, text => shows_nothing(text))
}

fn RulesFile.check_category(self, place: LogLine, category: Category) {
  claim if succeeds { @is_worded(category.name) }

  @check_wording(place, category.name)
  if category.booking is not none and category.method is not :booking {
    fail Mistake { message: "{place}: has a booking, but its method isn't booking" }
  }
}

fn RulesFile.check_detail(self, place: LogLine, detail: Detail) {
  claim if succeeds { @is_detail_worded(detail) }

  @check_wording(place, detail.question)
  for id, option in detail.options { @check_wording("{place}, option {id}", option.name) }
  if detail.options.is_empty() { fail Mistake { message: "{place}: has no options" } }
  if detail.usually is some(id) { check_id(place, id, "option", detail.options) }
  if detail.is_measured() and not detail.has_rising_limits() {
    fail Mistake { message: "{place}: up_to must rise, and be on every option but the last" }
  }
}

fn RulesFile.check_options(self, place: LogLine, options: OptionsByDetail) {
  for detail_id, ids in options {
    check_id(place, detail_id, "detail", @details)
    check_ids(place, ids, "option", @details[detail_id].options)
  }
}

fn RulesFile.check_item(self, place: LogLine, item: Item) {
  @check_translated(place, item.name, _ => false)  // A blank name is for `checked_spelling`.
  @check_options(place, item.details)
}

fn RulesFile.check_scope(self, place: LogLine, scope: Scope) {
  check_ids(place, scope.items, "item", @items)
  check_ids(place, scope.areas, "area", @areas)
  check_ids(place, scope.categories, "category", @categories)
  @check_options(place, scope.when)
}

fn RulesFile.check_rule(self, place: LogLine, rule: Rule) {
  @check_scope(place, rule.scope())
  check_id(place, rule.category, "category", @categories)
}

fn RulesFile.check_step(self, place: LogLine, step: Step) {
  claim if succeeds { @is_worded(step.text) }

  @check_scope(place, step.scope())
  @check_wording(place, step.text)
}

fn RulesFile.check_stickers(self) {
  claim if succeeds {
    every _, sticker in @stickers { @is_worded(sticker.name) }
  }

  for id, sticker in @stickers { @check_wording("sticker {id}", sticker.name) }
  if @stickers.keys().get(max_sticker_kinds) is some(id) {
    fail Mistake {
      message: "sticker {id}: there can only be {max_sticker_kinds} kinds of stickers",
    }
  }
}

fn RulesFile.check_area(self, place: LogLine, area: Area) {
  for id, round in area.rounds {
    check_id(place, id, "category", @categories)
    if round.days.is_empty() { fail Mistake { message: "{place}: {id} has no days" } }
    if not @categories[id].has_rounds() {
      fail Mistake { message: "{place}: {id} isn't collected at the curb" }
    }
  }

  for id, category in @categories {
    if category.has_rounds() and not area.rounds.has(id) {
      fail Mistake { message: "{place}: needs a round for {id}" }
    }
  }
}

fn RulesFile.check_holiday(self, place: LogLine, holiday: Holiday) {
  claim if succeeds { @is_worded(holiday.name) }

  @check_wording(place, holiday.name)
  check_ids(place, holiday.areas, "area", @areas)
  check_ids(place, holiday.categories, "category", @categories)
}

// A collection that was moved twice would be offered on both of its new days.
fn RulesFile.check_none_moved_twice(self, area_id: Str, category_id: Str, round: Round) {
  var moved = Set<Date>()
  for holiday in @holidays_for(area_id, category_id) {
    :moved(move) = holiday.change else continue
    if calendar.is_one_of(round.days, move.from) and not moved.add(move.from) {
      fail Mistake { message: "area {area_id}: {category_id} is moved twice from {move.from}" }
    }
  }
}

// A move with nothing to move is mistyped, and leaves the collection that was meant where it was.
fn RulesFile.check_has_collection_to_move(self, place: LogLine, holiday: Holiday) {
  :moved(move) = holiday.change else return
  for area_id, area in @areas {
    for category_id, round in area.rounds {
      if holiday.is_for(area_id, category_id) and calendar.is_one_of(round.days, move.from) {
        return
      }
    }
  }

  fail Mistake { message: "{place}: there's no regular collection to move from {move.from}" }
}

pub spec fn RulesFile.defines_its_categories(self) -> Bool {
  @categories.has(@otherwise) and every rule in @rules { @categories.has(rule.category) }
}

pub spec fn RulesFile.has_no_blank_wording(self) -> Bool {
  (every _, category in @categories { @is_worded(category.name) })
    and (every _, detail in @details { @is_detail_worded(detail) })
    and (every step in @steps { @is_worded(step.text) })
    and (every _, sticker in @stickers { @is_worded(sticker.name) })
    and every holiday in @holidays { @is_worded(holiday.name) }
}

// Fails with the first Mistake that it finds.
pub fn RulesFile.check(self) {
  claim if succeeds { @defines_its_categories() }
  claim if succeeds { @has_no_blank_wording() }

  for kanji, kana in @readings { check_reading(kanji, kana) }
  for id, category in @categories { @check_category("category {id}", category) }
  for id, detail in @details { @check_detail("detail {id}", detail) }
  for id, item in @items { @check_item("item {id}", item) }
  if @unlisted_item is some(id) { check_id("unlisted_item", id, "item", @items) }
  for at, rule in @rules { @check_rule("rule {at + 1}", rule) }
  check_id("otherwise", @otherwise, "category", @categories)
  for at, step in @steps { @check_step("step {at + 1}", step) }
  for at, fee in @fees { @check_scope("fee {at + 1}", fee.scope()) }
  @check_stickers()
  for at, holiday in @holidays { @check_holiday("holiday {at + 1}", holiday) }
  for id, area in @areas {
    @check_area("area {id}", area)
    for category_id, round in area.rounds { @check_none_moved_twice(id, category_id, round) }
  }

  for at, holiday in @holidays { @check_has_collection_to_move("holiday {at + 1}", holiday) }
}
