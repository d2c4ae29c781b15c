// Reduces the ways of typing a name to one key, which is only used for comparing.
import unicode

// How kanji are read, such as かん for 缶, so that either may be typed.
pub type Readings = Map<Text, Text>

// These are applied in order, to hiragana.
const same_sounds: List<(Text, Text)> = [
  ("ぁ", "あ"),
  ("ぃ", "い"),
  ("ぅ", "う"),
  ("ぇ", "え"),
  ("ぉ", "お"),
  ("ゃ", "や"),
  ("ゅ", "ゆ"),
  ("ょ", "よ"),
  ("っ", "つ"),
  ("ゎ", "わ"),
  ("ゔあ", "ば"),
  ("ゔい", "び"),
  ("ゔえ", "べ"),
  ("ゔお", "ぼ"),
  ("ゔ", "ぶ"),
  ("ぢ", "じ"),
  ("づ", "ず"),
]

// The kana that end in each vowel, and those that make it long by following it.
table Vowel | kana: Str                        | lengthened_by: Str {
  a         | "あかがさざただなはばぱまやらわ" | "あ"
  i         | "いきぎしじちにひびぴみり"       | "い"
  u         | "うくぐすずつぬふぶぷむゆる"     | "う"
  e         | "えけげせぜてでねへべぺめれ"     | "えい"
  o         | "おこごそぞとどのほぼぽもよろ"   | "おう"
}

fn to_hiragana(c: Char) -> Char {
  if c is not 'ァ'..='ヶ' { return c }
  Char.of(u32(Int(c) - 0x60)) else panic("each katakana has a hiragana")
}

// These are often typed in place of one another.
fn is_dash(c: Char) -> Bool { c is 'ー' | '-' | '\u{2010}'..='\u{2015}' | '−' | '~' | '〜' }

fn is_ignored(c: Char) -> Bool {
  c.is_space() or unicode.is_punctuation_or_symbol(c) or unicode.is_default_ignorable(c)
}

// Evens out width and case. A voicing mark that was typed by itself joins the kana before it.
fn fold(text: Str) -> Text {
  unicode.name_key(unicode.nfkc(text.replace("゛", "\u{3099}").replace("゜", "\u{309a}")))
}

fn lengthens(before: Str, c: Char) -> Bool {
  previous = before.last_bytes("あ".size)
  previous.size == "あ".size
    and Vowel.all.any(
      vowel => vowel.kana.contains(previous) and (is_dash(c) or vowel.lengthened_by.contains("{c}"))
    )
}

// A long vowel counts inside a word, so that ビール (beer) isn't ビル (building), but not at its
// end, where コンピューター and コンピュータ are both usual.
pub fn item_key(name: Str, readings: Readings) -> Text {
  var text = fold(name)
  for kanji, reading in readings { text = text.replace(kanji, reading) }

  var sounds = ""
  for c in text.chars { sounds.push_char(to_hiragana(c)) }
  for (variant, usual) in same_sounds { sounds = sounds.replace(variant, usual) }

  var key = ""
  for c in sounds.chars {
    if lengthens(key, c) {
      key.add("ー")
    } else if not is_dash(c) and not is_ignored(c) {
      key.push_char(c)
    }
  }

  key.trim_suffix("ー")
}
