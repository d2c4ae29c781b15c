import json
import time { Date }
import ./rulebook { Rulebook }
import ./rules_file { Item, RulesFile, Sticker }
import ./stickers { Yen }

pub const sample_rules: [u8] = embed "../sample-rules.json"

pub fn book_from(rules: [u8]) -> Rulebook {
  Rulebook(json.decode_strict<RulesFile>(rules)) catch _ { panic("the rules have a mistake") }
}

pub fn sample_book() -> Rulebook { book_from(sample_rules) }

// Returns the sample rules, with one piece of their text replaced.
pub fn sample_with(before: Str, after: Str) -> List<u8> {
  require sample_rules.contains(before)

  sample_rules.replace(before, after)
}

pub fn date(text: Str) -> Date { Date.parse(text) else panic("not a date") }

// Reads a time in Tokyo, such as "2027-03-10T07:59:59".
pub fn tokyo(text: Str) -> Moment { time.parse("{text}+09:00") else panic("not a time") }

// Returns the sample rules with more items, each an id and its names. 紙 and 髪 are both read かみ.
pub fn sample_with_items(items: [(Text, List<Text>)]) -> RulesFile {
  var file = copy sample_book().file
  for kanji in ["紙", "髪"] { file.readings[kanji] = "かみ" }
  for (id, names) in items {
    file.items[id] = Item { name: Map.of_pairs([("ja", names[0]), ("en", id)]), also: names[1..] }
  }

  file
}

// Returns stickers of these prices, each with its price as its id and name.
pub fn stickers_of(prices: [Yen]) -> Map<Text, Sticker> {
  Map.of(prices, yen => {
    id = "{yen}"
    (id, Sticker { name: Map.of_pairs([("ja", id), ("en", id)]), yen })
  })
}
