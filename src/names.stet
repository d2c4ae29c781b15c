// Reduces the ways of typing a name to a plain spelling and a key, which are only for comparing.
import unicode

// How kanji are read, such as かん for 缶, so that either may be typed.
pub type Readings = Map<Text, Text>

// These are applied in order, to hiragana.
const same_sounds: List<(Text, Text)> = [
  ("ぁ", "あ"),
  ("ぃ", "い"),
  ("ぅ", "う"),
  ("ぇ", "え"),
  ("ぉ", "お"),
  ("ゕ", "か"),
  ("ゖ", "け"),
  ("ゃ", "や"),
  ("ゅ", "ゆ"),
  ("ょ", "よ"),
  ("っ", "つ"),
  ("ゎ", "わ"),
  ("ゔあ", "ば"),
  ("ゔい", "び"),
  ("ゔえ", "べ"),
  ("ゔお", "ぼ"),
  ("ゔ", "ぶ"),
  ("ぢ", "じ"),
  ("づ", "ず"),
]

// The kana that end in each vowel, and those that make it long by following it.
table Vowel | kana: Str                        | lengthened_by: Str {
  a         | "あかがさざただなはばぱまやらわ" | "あ"
  i         | "いきぎしじちにひびぴみり"       | "い"
  u         | "うくぐすずつぬふぶぷむゆる"     | "う"
  e         | "えけげせぜてでねへべぺめれ"     | "えい"
  o         | "おこごそぞとどのほぼぽもよろ"   | "おう"
}

fn to_hiragana(c: Char) -> Char {
  if c is not 'ァ'..='ヶ' { return c }
  Char.of(u32(Int(c) - 0x60)) else panic("each katakana has a hiragana")
}

// A dash after anything else, even ん, is only punctuation.
fn can_be_long(c: Char) -> Bool { to_hiragana(c) is 'ぁ'..='わ' | 'ゔ'..='ゖ' }

// These are often typed in place of one another.
fn is_dash(c: Char) -> Bool { c is 'ー' | '-' | '\u{2010}'..='\u{2015}' | '−' | '~' | '〜' }

fn is_mark(c: Char) -> Bool { is_dash(c) or unicode.is_punctuation_or_symbol(c) }

pub fn is_invisible(c: Char) -> Bool { c.is_space() or unicode.is_default_ignorable(c) }

// Whether this is punctuation, such as ´, that NFKC would turn into a combining accent.
fn is_lone_accent(c: Char) -> Bool {
  is_mark(c)
    and unicode.nfkc("{c}")
      .char_list()
      .any(part => unicode.category(part) is :nonspacing_mark | :spacing_mark)
}

// Evens out width and case. A voicing mark that was typed by itself joins the kana before it, but
// an accent by itself is taken for an apostrophe.
fn fold(text: Str) -> Text {
  var meant = ""
  for c in text.chars {
    meant.push_char(match c {
      '゛' => '\u{3099}'
      '゜' => '\u{309a}'
      else => if is_lone_accent(c) { '\'' } else { c }
    })
  }

  unicode.name_key(unicode.nfkc(meant))
}

fn lengthens(before: Str, c: Char) -> Bool {
  previous = before.last_bytes("あ".size)
  previous.size == "あ".size
    and Vowel.all.any(
      vowel => vowel.kana.contains(previous) and (c == 'ー' or vowel.lengthened_by.contains("{c}"))
    )
}

// Evens out the ways of typing a decimal point, a fraction's slash or a range's dash.
fn plain_mark(mark: Char) -> Char {
  match mark {
    ',' | '、' | '。' => '.'
    '\u{2044}' => '/'
    else => if is_dash(mark) { '-' } else { mark }
  }
}

// Evens out the ways of writing a text, but for its kanji and its long vowels. Punctuation is kept
// only between digits, so that 1.8L isn't 18L.
pub fn plain_spelling(text: Str) -> Text {
  var plain = "", previous: Char = ' ', marks = ""
  for c in fold(text).chars {
    if is_dash(c) and can_be_long(previous) {
      if not plain.ends_with("ー") { plain.add("ー") }
    } else if is_mark(c) {
      marks.push_char(plain_mark(c))
    } else if unicode.compose_chars(previous, c) is some(joined) and not plain.ends_with("ー") {
      // A gap had kept this voicing mark or accent from its letter.
      _ = plain.pop()
      plain.push_char(to_hiragana(joined))
      previous = joined
    } else if not is_invisible(c) {
      if previous.is_digit() and c.is_digit() { plain.add(marks) }
      plain.push_char(to_hiragana(c))
      previous = c
      marks.clear()
    }
  }

  for (variant, usual) in same_sounds { plain = plain.replace(variant, usual) }
  plain
}

// Whether the text has nothing that counts in a name.
pub fn is_blank(text: Str) -> Bool { plain_spelling(text).is_empty() }

// Returns a plain spelling with each way of writing each of its long vowels. Each one doubles or
// triples the list, so this is for the file's readings, and never for what a resident types.
fn long_vowel_variants(plain: Str) -> List<Text> {
  var variants: List<Text> = [""], marked = ""
  for c in plain.chars {
    is_long = lengthens(marked, c)
    ways: List<Char> = if is_long {
      "ーあいうえお".char_list().filter(way => lengthens(marked, way))
    } else {
      [c]
    }

    variants = variants.flat_map(start => ways.map(way => "{start}{way}"))
    marked.push_char(ways[0])
  }

  variants
}

// Readings in their plain spelling, in the order that they're applied.
pub type Dictionary { entries: List<(Text, Text)> }

pub fn Dictionary.new(readings: Readings) -> Dictionary {
  var entries = List<(Text, Text)>()
  for kanji, kana in readings {
    sounds = plain_spelling(kana)
    for variant in long_vowel_variants(plain_spelling(kanji)) { entries.push((variant, sounds)) }
  }

  // Longer spellings go first, so that the reading of 空 doesn't spoil that of 空き.
  Dictionary { entries: entries.sorted_by(((kanji, _)) => -kanji.size) }
}

// Names that sound alike have the same key. A long vowel counts inside a word, so that ビール
// (beer) isn't ビル (building), but not at its end, where コンピューター and コンピュータ are both
// usual.
pub fn item_key(name: Str, dictionary: Dictionary) -> Text {
  // A reading may end in the long vowel that was left off.
  var sounds = plain_spelling(name) + "ー"
  for (kanji, kana) in dictionary.entries { sounds = sounds.replace(kanji, kana) }

  var key = ""
  for c in sounds.chars {
    if lengthens(key, c) { key.add("ー") } else if c != 'ー' { key.push_char(c) }
  }

  key.trim_suffix("ー")
}

const chome_words: List<Text> = ["丁目", "chome", "chōme"]
const ban_words: List<Text> = ["番地", "番", "banchi", "ban"]

const kanji_digits: List<Char> = "〇一二三四五六七八九".char_list()

type AddressPart = number | word | gap

fn address_part(c: Char) -> AddressPart {
  if c.is_digit() or c == '十' or kanji_digits.has(c) { return :number }
  if is_mark(c) or c.is_space() { :gap } else { :word }
}

// Writes a number such as 二十三 or 03 in plain digits.
fn plain_digits(number: [Char]) -> Text {
  var digits = ""
  for at, c in number {
    if c == '十' {
      if at == 0 { digits.add("1") }
      if at == number.size - 1 { digits.add("0") }
    } else if kanji_digits.find(c) is some(digit) {
      digits.add_int(digit)
    } else {
      digits.push_char(c)
    }
  }

  if digits.to_int() is some(value) { "{value}" } else { digits }
}

// Whether a gap is just spaces or just one dash, which leave a number joined to its chome.
fn is_joining(gap: [Char]) -> Bool {
  if gap.all(c => c.is_space()) { return true }
  gap is [c] and (is_dash(c) or c == '⁓' or unicode.category(c) is :dash_punctuation)
}

// Stands for any other gap.
const separator = ","

// Splits an address into its words, its separators and its numbers, which are in plain digits.
fn address_parts(address: Str) -> List<Text> {
  var parts = List<Text>()

  // What can't be seen is no gap, or it would turn 12 into 1-2.
  chars = fold(address).char_list().filter(c => not unicode.is_default_ignorable(c))
  for run in chars.chunks_by(c => address_part(c)) {
    match address_part(run[0]) {
      :number => parts.push(plain_digits(run))
      :word => parts.push(run.map(c => "{c}").join(""))
      :gap => if not is_joining(run) { parts.push(separator) }
    }
  }

  parts
}

fn is_number(text: Str) -> Bool { text[0].is_digit() }

// A block as it was written. The key leaves out whether its last number was called a chome or a
// ban, so that a bare 2 can be either 2丁目 or 2番.
pub data Block { key: Text, is_chome: Bool, is_ban: Bool }

// 一丁目2番 and 1-chome 2 both have the key 1-2. Numbers are kept apart, so that 1-12 isn't 11-2. A
// word is kept if it shows that the numbers may not be a chome and then a ban, so that none of
// "2-ban 1-chome", "2 (chome 1)" and 2番1 (block 2, house 1) is 2-1.
pub fn Block.new(text: Str) -> Block {
  parts = address_parts(text)
  last_number = parts.find_last_where(is_number) else 0
  var kept = List<Text>(), has_chome = false, is_chome = false, is_ban = false
  for at, each in parts {
    is_after_numbers = at > last_number
    follows_number = kept.last_items(1).any(is_number)
    if chome_words.has(each) {
      is_cut_off = follows_number and not is_number(parts[at - 1])
      comes_last = is_after_numbers and kept.last_items(2).count(is_number) == 2
      if has_chome or is_cut_off or comes_last {
        kept.push("chome")
      } else {
        // One that follows no number is the next number's, as in "chome 2".
        is_chome = is_after_numbers or not (follows_number or parts[at..last_number].any(is_number))
      }

      has_chome = true
    } else if ban_words.has(each) {
      comes_first = not follows_number or not (has_chome or is_after_numbers)
      if comes_first { kept.push("ban") } else { is_ban = is_after_numbers }
    } else if each != separator and each is not "の" | "ノ" {
      kept.push(each)
    }
  }

  Block { key: kept.join("-"), is_chome, is_ban }
}

fn Block.is_bare(self) -> Bool { not @is_chome and not @is_ban }

// Whether the two can be one block. Every chome has a 2番, so that isn't 2丁目.
pub fn Block.matches(self, other: Block) -> Bool {
  self == other or (@key == other.key and (@is_bare() or other.is_bare()))
}
