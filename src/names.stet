// Reduces the ways of typing a name to a plain spelling and a key, which are only for comparing.
import unicode

// How kanji are read, such as かん for 缶, so that either may be typed.
pub type Readings = Map<Text, Text>

// These are applied in order, to hiragana.
const same_sounds: List<(Text, Text)> = [
  ("ぁ", "あ"),
  ("ぃ", "い"),
  ("ぅ", "う"),
  ("ぇ", "え"),
  ("ぉ", "お"),
  ("ゕ", "か"),
  ("ゖ", "け"),
  ("ゃ", "や"),
  ("ゅ", "ゆ"),
  ("ょ", "よ"),
  ("っ", "つ"),
  ("ゎ", "わ"),
  ("ゔあ", "ば"),
  ("ゔい", "び"),
  ("ゔえ", "べ"),
  ("ゔお", "ぼ"),
  ("ゔ", "ぶ"),
  ("ぢ", "じ"),
  ("づ", "ず"),
]

// The kana that end in each vowel, and those that make it long by following it.
table Vowel | kana: Str                        | lengthened_by: Str {
  a         | "あかがさざただなはばぱまやらわ" | "あ"
  i         | "いきぎしじちにひびぴみり"       | "い"
  u         | "うくぐすずつぬふぶぷむゆる"     | "う"
  e         | "えけげせぜてでねへべぺめれ"     | "えい"
  o         | "おこごそぞとどのほぼぽもよろ"   | "おう"
}

fn to_hiragana(c: Char) -> Char {
  if c is not 'ァ'..='ヶ' { return c }
  Char.of(u32(Int(c) - 0x60)) else panic("each katakana has a hiragana")
}

// A dash after anything else, even ん, is only punctuation.
fn can_be_long(c: Char) -> Bool { to_hiragana(c) is 'ぁ'..='わ' | 'ゔ'..='ゖ' }

// These are often typed in place of one another.
pub fn is_dash(c: Char) -> Bool { c is 'ー' | '-' | '\u{2010}'..='\u{2015}' | '−' | '~' | '〜' }

pub fn is_mark(c: Char) -> Bool { is_dash(c) or unicode.is_punctuation_or_symbol(c) }

pub fn is_invisible(c: Char) -> Bool { c.is_space() or unicode.is_default_ignorable(c) }

// Whether this is punctuation, such as ´, that NFKC would turn into a combining accent.
fn is_lone_accent(c: Char) -> Bool {
  is_mark(c)
    and unicode.nfkc("{c}")
      .char_list()
      .any(part => unicode.category(part) is :nonspacing_mark | :spacing_mark)
}

// Evens out width and case. A voicing mark that was typed by itself joins the kana before it, but
// an accent by itself is taken for an apostrophe.
pub fn fold(text: Str) -> Text {
  var meant = ""
  for c in text.chars {
    meant.push_char(match c {
      '゛' => '\u{3099}'
      '゜' => '\u{309a}'
      else => if is_lone_accent(c) { '\'' } else { c }
    })
  }

  unicode.name_key(unicode.nfkc(meant))
}

fn lengthens(before: Str, c: Char) -> Bool {
  previous = before.last_bytes("あ".size)
  previous.size == "あ".size
    and Vowel.all.any(
      vowel => vowel.kana.contains(previous) and (c == 'ー' or vowel.lengthened_by.contains("{c}"))
    )
}

// Evens out the ways of typing a decimal point, a fraction's slash or a range's dash.
fn plain_mark(mark: Char) -> Char {
  match mark {
    ',' | '、' | '。' => '.'
    '\u{2044}' => '/'
    else => if is_dash(mark) { '-' } else { mark }
  }
}

// Evens out the ways of writing a text, but for its kanji and its long vowels. Punctuation is kept
// only between digits, so that 1.8L isn't 18L.
pub fn plain_spelling(text: Str) -> Text {
  var plain = "", previous: Char = ' ', marks = ""
  for c in fold(text).chars {
    if is_dash(c) and can_be_long(previous) {
      if not plain.ends_with("ー") { plain.add("ー") }
    } else if is_mark(c) {
      marks.push_char(plain_mark(c))
    } else if unicode.compose_chars(previous, c) is some(joined) and not plain.ends_with("ー") {
      // A gap had kept this voicing mark or accent from its letter.
      _ = plain.pop()
      plain.push_char(to_hiragana(joined))
      previous = joined
    } else if not is_invisible(c) {
      if previous.is_digit() and c.is_digit() { plain.add(marks) }
      plain.push_char(to_hiragana(c))
      previous = c
      marks.clear()
    }
  }

  for (variant, usual) in same_sounds { plain = plain.replace(variant, usual) }
  plain
}

// Returns a plain spelling with each way of writing each of its long vowels. Each one doubles or
// triples the list, so this is for the file's readings, and never for what a resident types.
fn long_vowel_variants(plain: Str) -> List<Text> {
  var variants: List<Text> = [""], marked = ""
  for c in plain.chars {
    is_long = lengthens(marked, c)
    ways: List<Char> = if is_long {
      "ーあいうえお".char_list().filter(way => lengthens(marked, way))
    } else {
      [c]
    }

    variants = variants.flat_map(start => ways.map(way => "{start}{way}"))
    marked.push_char(ways[0])
  }

  variants
}

// Readings in their plain spelling, in the order that they're applied.
pub type Dictionary { entries: List<(Text, Text)> }

pub fn Dictionary.new(readings: Readings) -> Dictionary {
  var entries = List<(Text, Text)>()
  for kanji, kana in readings {
    sounds = plain_spelling(kana)
    for variant in long_vowel_variants(plain_spelling(kanji)) { entries.push((variant, sounds)) }
  }

  // Longer spellings go first, so that the reading of 空 doesn't spoil that of 空き.
  Dictionary { entries: entries.sorted_by(((kanji, _)) => -kanji.size) }
}

// Names that sound alike have the same key. A long vowel counts inside a word, so that ビール
// (beer) isn't ビル (building), but not at its end, where コンピューター and コンピュータ are both
// usual.
pub fn item_key(name: Str, dictionary: Dictionary) -> Text {
  // A reading may end in the long vowel that was left off.
  var sounds = plain_spelling(name) + "ー"
  for (kanji, kana) in dictionary.entries { sounds = sounds.replace(kanji, kana) }

  var key = ""
  for c in sounds.chars {
    if lengthens(key, c) { key.add("ー") } else if c != 'ー' { key.push_char(c) }
  }

  key.trim_suffix("ー")
}
