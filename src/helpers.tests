import json
import time { Date }
import unicode
import ./calendar { Change, Closure, Move }
import ./rulebook { Rulebook }
import ./rules_file { Holiday, Ids, Item, RulesFile, Sticker }
import ./stickers { Yen }

pub const sample_rules: [u8] = embed "../sample-rules.json"

pub fn book_from(rules: [u8]) -> Rulebook {
  Rulebook(json.decode_strict<RulesFile>(rules)) catch _ { panic("the rules have a mistake") }
}

pub fn sample_file() -> RulesFile { json.decode_strict<RulesFile>(sample_rules) }

pub fn sample_book() -> Rulebook { book_from(sample_rules) }

// Returns the sample rules, with one piece of their text replaced.
pub fn sample_with(before: Str, after: Str) -> List<u8> {
  require sample_rules.contains(before)

  sample_rules.replace(before, after)
}

// Returns what's said about the sample rules once one piece of their text is replaced.
pub fn complaint(right: Str, wrong: Str) -> Text {
  file = json.decode_strict<RulesFile>(sample_with(right, wrong)) catch e { return "{e}" }
  _ = Rulebook(file) catch mistake { return "{mistake.message}" }
  ""
}

pub fn date(text: Str) -> Date { Date.parse(text) else panic("not a date") }

// Reads a time in Tokyo, such as "2027-03-10T07:59:59".
pub fn tokyo(text: Str) -> Moment { time.parse("{text}+09:00") else panic("not a time") }

// Returns the sample rules with more items, each an id and its names. 紙 and 髪 are both read かみ.
pub fn sample_with_items(items: [(Text, List<Text>)]) -> RulesFile {
  var file = sample_file()
  for kanji in ["紙", "髪"] { file.readings[kanji] = "かみ" }
  for (id, names) in items {
    file.items[id] = Item { name: Map.of_pairs([("ja", names[0]), ("en", id)]), also: names[1..] }
  }

  file
}

// Returns stickers of these prices, each with its price as its id and name.
pub fn stickers_of(prices: [Yen]) -> Map<Text, Sticker> {
  Map.of(prices, yen => {
    id = "{yen}"
    (id, Sticker { name: Map.of_pairs([("ja", id), ("en", id)]), yen })
  })
}

pub fn closed(from: Str, through: Str) -> Change {
  :closed(Closure { from: date(from), through: date(through) })
}

pub fn moved(from: Str, to: Str) -> Change { :moved(Move { from: date(from), to: date(to) }) }

// Returns a holiday that has the same name in both of the sample's languages.
pub fn holiday(name: Str, change: Change, areas: Ids? = none, categories: Ids? = none) -> Holiday {
  Holiday { name: Map.of_pairs([("ja", name), ("en", name)]), areas, categories, change }
}

// Returns the sample rules, with more holidays after its own.
pub fn sample_with_holidays(holidays: [Holiday]) -> RulesFile {
  var file = sample_file()
  file.holidays.extend(holidays)
  file
}

// Returns all the spaces, punctuation and symbols, but for the voicing marks and those that stand
// for letters or numbers, such as ㎝.
pub fn all_gaps() -> List<Char> {
  List.filled_by(0x20000, code => Char.of(u32(code))).filter_map(c => c).filter(c => {
    (c.is_space() or unicode.is_punctuation_or_symbol(c))
      and c is not '゛' | '゜'
      and unicode.nfkc("{c}")
        .char_list()
        .all(part => unicode.category(part).label[0] is not 'L' | 'N')
  })
}
