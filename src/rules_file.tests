import unicode
import ./helpers {
  complaint, date, holiday, moved, sample_file, sample_rules, sample_with_holidays, stickers_of,
  tokyo,
}
import ./rulebook { Rulebook }
import ./schedules

test "an area has days for each curbside category, and for no other without a booking" {
  expect complaint(`[{"weekday": "saturday"}]`, "[]") == "area east: pet has no days"
  expect complaint(`"pet": {"days"`, `"pets": {"days"`) == "area east: there's no category pets"
  expect complaint(`"pet": {"name"`, `"pet": {"method": "booking", "name"`)
    == "area east: pet isn't collected at the curb"
  expect complaint(`"pet": {"name"`, `"oil": {"name": {"ja": "油", "en": "Oil"}}, "pet": {"name"`)
    == "area east: needs a round for oil"
}

test "a category with a booking needs that method, and a round in every area" {
  booking = `"booking": {"notice": 1, "until": "17:00", "open": ["monday"]}, `
  id = each("drop-box", "burnable")
  start = `"` + id + `": {`
  expect complaint(start + `"name"`, start + booking + `"name"`)
    == "category {id}: has a booking, but its method isn't booking"

  var file = sample_file()
  file.areas["west"].rounds.retain((category, _) => category != "bulky")
  expect file.check() fails Mistake { message: "area west: needs a round for bulky" }
}

test "a booking needs 1 to 30 days' notice, and a day when the office is open" {
  expect complaint(`"notice": 3`, each(`"notice": 1`, `"notice": 30`)) == ""
  expect complaint(`"notice": 3`, each(`"notice": 0`, `"notice": 31`))
    == `"categories.*.booking.notice, line 17": must be 1 to 30`

  // The reader finds a list's fault once it has passed the list, and the line break after it.
  expect complaint(`["monday", "tuesday", "wednesday", "thursday", "friday", "saturday"]`, "[]")
    == `"categories.*.booking.open, line 20": can't be empty`
}

test "a holiday that can't be meant is refused" {
  expect complaint(`["east"]`, `["north"]`) == "holiday 1: there's no area north"
  expect complaint("2028-01-03", "2027-01-03").contains("can't end before it begins")

  typhoon = holiday("Typhoon", moved("2027-09-18", "2027-09-21"))
  expect Rulebook(sample_with_holidays([typhoon])) fails Mistake {
    message: "area east: pet is moved twice from 2027-09-18",
  }
}

test "a second move is refused for the collection that the first one takes too" {
  limits: List<Ids?> = [none, ["pet"]]
  typhoon = holiday("Typhoon", moved("2027-09-18", "2027-09-25"), categories: each(limits))
  file = sample_with_holidays([typhoon])
  expect file.check() fails Mistake { message: "area east: pet is moved twice from 2027-09-18" }
}

test "a move is refused unless it has a collection to move" {
  expect complaint("2027-09-18", "2027-09-19")
    == "holiday 1: there's no regular collection to move from 2027-09-19"
  expect complaint(`["east"]`, `["east"], "categories": ["burnable"]`)
    == "holiday 1: there's no regular collection to move from 2027-09-18"
  expect complaint(`["east"]`, `["east"], "categories": ["burnable", "pet"]`) == ""
}

// The areas and the categories that a holiday is for.
data Reach { areas: Ids?, categories: Ids? }

fn each_reach() -> Reach {
  area_limits: List<Ids?> = [none, ["east"], ["west"]]
  category_limits: List<Ids?> = [none, ["unburnable"], ["bulky"], ["plastic", "pet"]]
  Reach { areas: each(area_limits), categories: each(category_limits) }
}

// The sample has no holiday of its own in March 2027.
fn days_of_march(last_day: Int) -> List<Date> {
  List.filled_by(last_day, at => date("2027-03-{(at + 1).zero_pad(2)}"))
}

fn Reach.move_from(self, from: Date) -> Holiday {
  holiday("Roadworks", moved("{from}", "2027-04-01"), @areas, @categories)
}

// Returns the collections that someone would have been offered on this day, as a mistake names
// them.
fn Reach.collections_on(self, day: Date, file: RulesFile) -> Set<Text> {
  // A pickup is only offered some days ahead.
  times = [tokyo("{day}T00:00:00"), tokyo("{day}T00:00:00") - 24h * 7]
  var collections = Set<Text>()
  for area in @areas else file.areas.keys() {
    for id in @categories else file.categories.keys() {
      schedule = schedules.for_category(file, area, id) else continue
      if times.any(now => schedule.next_collection(now)?.date == day) {
        collections.add("area {area}: {id}")
      }
    }
  }

  collections
}

test "a move is accepted just if someone that it covers would have been offered its day" {
  sample = sample_file()
  reach = each_reach()
  for from in days_of_march(31) {
    file = sample_with_holidays([reach.move_from(from)])
    if reach.collections_on(from, sample).is_empty() {
      expect file.check() fails Mistake { .. }
    } else {
      file.check()
    }
  }
}

test "two moves are refused just if they take the same collection, which is named" {
  sample = sample_file()
  reaches = [each_reach(), each_reach()]
  for from in days_of_march(14) {
    file = sample_with_holidays(reaches.map(reach => reach.move_from(from)))
    taken = reaches.map(reach => reach.collections_on(from, sample))
    twice = taken[0].intersection(taken[1])
    if not twice.is_empty() {
      expect file.check() fails Mistake { message }
        and twice.any(each => "{message}" == "{each} is moved twice from {from}")
    } else if taken.any(collections => collections.is_empty()) {
      expect file.check() fails Mistake { message }
        and "{message}".ends_with("there's no regular collection to move from {from}")
    } else {
      file.check()
    }
  }
}

test "a closure or an extra day that changes nothing is accepted" {
  expect complaint(`"2027-12-31", "through": "2028-01-03"`, `"2028-01-02", "through": "2028-01-02"`)
    == ""
  expect complaint("2027-12-30", "2027-12-28") == ""
}

test "a rule or an item can only name what the file defines" {
  expect complaint(`["television"`, `["radio"`) == "rule 1: there's no item radio"
  expect complaint(`["built-in"]`, `["solar"]`) == "rule 3: there's no option solar"
  expect complaint(`"size": ["small"]`, `"age": ["old"]`) == "item can: there's no detail age"
  expect complaint(`"usually": "no"`, `"usually": "nay"`)
    == "detail rechargeable: there's no option nay"
  expect complaint(`"otherwise": "burnable"`, `"otherwise": "x"`)
    == "otherwise: there's no category x"
}

test "a detail with no options is refused" {
  no_options = `"age": {"question": {"ja": "?", "en": "?"}, "options": {}}, `
  expect complaint(`"size": {`, no_options + `"size": {`) == "detail age: has no options"
}

test "the sizes have to cover every measurement, in order" {
  ending = each(`, "up_to": 99`, `, "up_to": 30}, "huge": {"name": {"ja": "特大", "en": "Huge"}`)
  expect complaint(`"Over 30 cm"}`, `"Over 30 cm"}` + ending)
    .starts_with("detail size: up_to must rise")
}

expect complaint(`["bulky"]`, `["big"]`) == "step 14: there's no category big"

test "a fee can only name what the file defines" {
  expect complaint(`["chair", "frying-pan"`, `["sofa", "frying-pan"`)
    == "fee 1: there's no item sofa"
  expect complaint(`["long"]`, `["huge"]`) == "fee 4: there's no option huge"
}

test "a fee or a sticker costs a whole number of yen, from 1 to 100,000" {
  expect complaint(`"yen": 2300`, `"yen": 100000`) == ""
    and complaint(`"yen": 200`, `"yen": 1`) == ""
  wrong = `"yen": ` + each("0", "-200", "100001", "200.5")
  expect complaint(`"yen": 2300`, wrong).starts_with(`"fees[3].yen": `)
  expect complaint(`"yen": 200`, wrong).starts_with(`"stickers.*.yen, line `)
}

test "a sixth kind of sticker is refused" {
  var file = sample_file()
  file.stickers = stickers_of([1, 2, 3, 4, 5])
  expect Rulebook(file) succeeds
  file.stickers = stickers_of([1, 2, 3, 4, 5, 6])
  expect Rulebook(file) fails Mistake {
    message: "sticker 6: there can only be 5 kinds of stickers",
  }
}

// Whether the sample is refused whichever one `right` in it is changed to `wrong`.
fn is_refused_everywhere(right: Str, wrong: Str) -> Bool {
  pieces = sample_rules.utf8_lossy().split_text(right).map(piece => "{piece}")
  expect pieces.size > 1
  for at in 1..pieces.size {
    file =
      json.decode_strict<RulesFile>(pieces[..at].join(right) + wrong + pieces[at..].join(right))
    _ = Rulebook(file) catch _ { continue }
    return false
  }

  true
}

// Either would make a request panic, or a rule silently match nothing.
test "a missing translation or a misspelled id is refused wherever it is" {
  expect is_refused_everywhere(`"en":`, `"fr":`)
  for field in [
    "items", "areas", "categories", "size", "material", "battery", "condition", "span", "fuel",
  ] {
    start = `"` + field + `": [`
    expect is_refused_everywhere(start, start + `"x", `)
  }

  for field in ["category", "usually", "unlisted_item"] {
    start = `"` + field + `": "`
    expect is_refused_everywhere(start, start + "x")
  }

  expect is_refused_everywhere(`"when": {`, `"when": {"x": ["y"], `)
  expect is_refused_everywhere(`"when": {`, `"areas": ["x"], "when": {`)
}

// The rest are about texts that are missing or blank.

test "a blank name or a missing translation is refused" {
  expect complaint("残飯", "・") == "item food-scraps: a name is blank"
  expect complaint(`, "en": "Burnable"`, "") == "category burnable: needs a translation for en"
}

test "a blank translation is refused as a missing one is" {
  expect complaint("Use it up, and don't puncture it.", each("", " ", "\u{3000}"))
    == "step 4: needs a translation for en"
  expect complaint("いちばん長い辺は何cmですか？", "") == "detail size: needs a translation for ja"
  expect complaint("30 cm or less", "") == "detail size, option small: needs a translation for en"
  expect complaint("PET bottles", "") == "category pet: needs a translation for en"
  expect complaint("A sticker", "") == "sticker a: needs a translation for en"
  expect complaint("Autumn festival", "") == "holiday 1: needs a translation for en"
}

expect complaint("frying pan", each("", " ", "\u{3000}")) == "item frying-pan: a name is blank"

test "a name's missing translation is named before a later mistake, and a blank name after it" {
  var file = sample_file()
  file.otherwise = "x"
  file.items["toy"].name["ja"] = ""
  expect Rulebook(file) fails Mistake { message: "otherwise: there's no category x" }
  file.items["toy"].name.retain((language, _) => language != "en")
  expect Rulebook(file) fails Mistake { message: "item toy: needs a translation for en" }
}

test "a blank text is refused wherever it is" {
  start = `"` + each("ja", "en") + `": `
  blank = each(`""`, `" \u3000"`)

  // The text that was there moves to a language that the file doesn't list.
  expect is_refused_everywhere(start, start + blank + `, "fr": `)
}

test "a text is refused just if nothing in it can be seen" {
  all = List.filled_by(0xe1000, code => Char.of(u32(code))).filter_map(c => c)
  blanks = all.filter(c => c.is_space() or unicode.is_default_ignorable(c))
  blank = blanks.map(c => "{c}").join("")
  var file = sample_file()
  file.steps[3].text["fr"] = ""  // Nobody is shown this.
  for seen in ["?", "・", "ー", "a"] {
    file.steps[3].text["en"] = blank + seen + blank
    file.check()
  }

  file.steps[3].text["en"] = blank
  expect file.check() fails Mistake { message: "step 4: needs a translation for en" }

  file = sample_file()
  file.items["toy"].name["en"] = blank
  expect Rulebook(file) fails Mistake { message: "item toy: a name is blank" }
}

test "a reading whose kanji or kana were left out is refused" {
  expect complaint(`"壜"`, `""`) == `readings: "びん" has no kanji`
  expect complaint(`"壜": "びん"`, `"紙": ""`) == `readings: "紙" has no kana`
}

test "a reading is accepted just if both of its sides count for something in a name" (c: Char) {
  var file = sample_file()
  side = "{c}".repeat(each(0..3))
  file.readings = Map.of_pairs([each((side, "かみ"), ("紙", side))])
  if names.item_key(side, names.Dictionary(Map())).is_empty() {
    expect file.check() fails Mistake { .. }
  } else {
    file.check()
  }
}
