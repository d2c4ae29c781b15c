import ./helpers { all_gaps }

fn key(name: Str) -> Text {
  item_key(name, Dictionary(Map.of_pairs([("缶", "かん"), ("段", "だん")])))
}

test "spellings of one name share a key" {
  spellings = each(
    "ペットボトル,ぺっとぼとる,ﾍﾟｯﾄﾎﾞﾄﾙ,ペット・ボトル,　ペット ボトル,ペツトボトル,ヘ゜ットホ゛トル",
    "スプレー缶,すぷれーかん,スプレイカン,スプレ-缶,ｽﾌﾟﾚｰ缶,スプレ―缶",
    "段ボール,ダンボール,だんぼおる,だんぼうる,段ボーール",
    "コンピューター,コンピュータ",
    "ヴァイオリン,バイオリン",
    "かんづめ,カンズメ",
    "PET bottle,ＰＥＴ　Ｂｏｔｔｌｅ,pet-bottle,pet\u{200b}bottle",
    "chai nhựa,CHAI NHU\u{31b}\u{323}A",
  )
    .split(',')
    .list()
  for spelling in spellings { expect key(spelling) == key(spellings[0]) }
}

test "different words have different keys" {
  (one, other) =
    each(("ビール", "ビル"), ("びん", "ピン"), ("かぎ", "かき"), ("bàn", "bản"), ("単1", "単3"))
  expect key(one) != key(other)
}

test "the order of the readings doesn't matter" {
  readings: Readings = Map.of_pairs([("空", "あき"), ("空き", "あき"), ("缶", "かん")])
  expect item_key(each("空き缶", "空缶", "アキカン"), Dictionary(readings)) == "あきかん"
}

test "a reading applies whatever the spaces, punctuation and kind of kana in it" {
  dictionary = Dictionary(Map.of_pairs([("電池", "でんち"), ("空き", "アキ"), ("取ッ手", "ﾄｯﾃ")]))
  expect item_key(each("電池", "電 池", "電・池", "電-池"), dictionary) == "でんち"
  expect item_key("空キびん", dictionary) == "あきびん"
  expect item_key("取っ手", dictionary) == item_key("とって", dictionary)
}

test "a reading applies however its long vowel is written" {
  dictionary =
    Dictionary(Map.of_pairs([("食品トレー", "しょくひんトレー"), ("段ボール", "だんボール")]))
  expect item_key(each("食品トレイ", "食品トレ"), dictionary) == item_key("食品トレー", dictionary)
  expect item_key(each("段ボウル", "段ボーール"), dictionary) == item_key("段ボール", dictionary)
}

test "two numbers in a name aren't run together, however the mark between them is typed" (
  first: u16,
  second: u16,
) {
  var usual_names = List<Text>()
  for marks in ["\u{200b}", ".．,。、", "/\u{ff0f}\u{2044}", "-ー〜~−", "×", ":："] {
    names = marks.char_list().map(mark => "({first}{mark}{second}L)缶")
    for name in names { expect key(name) == key(names[0]) }
    usual_names.push(names[0])
  }

  expect clash(usual_names) is none
  expect key("No.{first}-A/{second}.") == key("no{first}a{second}")
}

test "no space or punctuation counts between letters, and each keeps two numbers apart" {
  no_readings = Dictionary(Map())
  for gap in all_gaps() {
    expect item_key("{gap}frying{gap}pan{gap}", no_readings) == "fryingpan"
    if not gap.is_space() { expect item_key("1{gap}8L", no_readings) != "18l" }
  }
}

test "a voicing mark joins its kana across any gap but a dash, which is a long vowel" {
  for gap in all_gaps() + ['\u{200b}'] {
    if plain_spelling("ハ{gap}") != "はー" { expect plain_spelling("ハ{gap}゜ン") == "ぱん" }
  }
}

test "a space before a voicing mark or an accent changes nothing, however that's typed" {
  mark = each("゛", "゜", "ﾞ", "ﾟ", "\u{3099}", "\u{309a}", "\u{301}")
  for (first, last) in [('ぁ', 'ゖ'), ('ァ', 'ヶ'), ('ｱ', 'ﾝ'), ('A', 'Z')] {
    for code in Int(first)..=Int(last) {
      letter = Char.of(u32(code)) else panic("no char")
      expect plain_spelling("{letter} {mark}ール") == plain_spelling("{letter}{mark}ール")
    }
  }
}

test "spaces around a name never matter" (name: Text) { expect key(" {name}　") == key(name) }

// The kana that each have a sound of their own, by their vowel: a, i, u, e and o.
const kana_by_vowel: List<Text> = [
  "あかさたなはまやらわがざだばぱ",
  "いきしちにひみりぎじびぴ",
  "うくすつぬふむゆるぐずぶぷ",
  "えけせてねへめれげぜでべぺ",
  "おこそとのほもよろごぞどぼぽ",
]

const same_vowel: List<Text> = ["あ", "い", "う", "えい", "おう"]

// Returns two of the names that have the same key, if any do.
fn clash(names: [Text]) -> (Text, Text)? {
  var owners = Map<Text, Text>()
  no_readings = Dictionary(Map())
  for name in names {
    owner = owners.get_or_insert(item_key(name, no_readings), name)
    if owner != name { return (owner, name) }
  }

  none
}

test "every kana is spelled as one with a sound of its own" {
  sounds = kana_by_vowel.join("") + "ゐゑをん"
  (first, last) = each(('ぁ', 'ゖ'), ('ァ', 'ヶ'), ('ｦ', 'ｯ'), ('ｱ', 'ﾝ'))
  for code in Int(first)..=Int(last) {
    spelled = key("{Char.of(u32(code)) else panic("no char")}")
    expect spelled.char_count() == 1 and sounds.contains(spelled)
  }
}

test "all words of one or two kana stay apart, with or without a long vowel inside" {
  var words = List<Text>()
  for vowel, kana in kana_by_vowel {
    for first in kana.chars {
      words.push("{first}")
      for second in (kana_by_vowel.join("") + "ん").chars {
        words.push("{first}ー{second}")
        if not same_vowel[vowel].contains("{second}") { words.push("{first}{second}") }
      }
    }
  }

  expect clash(words) is none
}

test "all words of one or two letters or digits stay apart, and accents count" {
  letters = "abcdefghijklmnopqrstuvwxyz0123456789àáảãạăâđèéêệíñôơöưựü".char_list()
  var words = letters.map(c => "{c}")
  for first in letters { words += letters.map(second => "{first}{second}") }
  expect clash(words) is none
}

test "all kanji and all hangul syllables stay apart" {
  (first, last) = each((0x4e00, 0x9fff), (0xac00, 0xd7a3))
  words = List.filled_by(last - first + 1, at => "{Char.of(u32(first + at)) else panic("no char")}")
  expect clash(words) is none
}

type VowelNumber = Int where 0 <= it <= 4

// One syllable of a word, followed by some choices in how to type it.
data Syllable {
  vowel: VowelNumber,
  consonant: u8,
  is_long: Bool,
  is_katakana: Bool,
  long_mark: u8,
  gap: u8,
}

fn pick(choices: Str, number: Int) -> Char { choices.char_list()[number % choices.char_count()] }

fn Syllable.kana(self) -> Char { pick(kana_by_vowel[@vowel], @consonant) }

// Each syllable ends in ん, so that the next can't be heard as its long vowel.
fn Syllable.sound(self) -> Text {
  if @is_long { "{@kana()}ーん" } else { "{@kana()}ん" }
}

fn Syllable.typed(self) -> Text {
  katakana = Char.of(u32(Int(@kana()) - Int('あ') + Int('ア'))) else panic("no char")
  long_mark = if @is_long { "{pick("ーｰ-―〜" + same_vowel[@vowel], @long_mark)}" } else { "" }
  gap = pick(" 　・、(\u{200b}", @gap)
  if @is_katakana { "{katakana}{long_mark}ﾝ{gap}" } else { "{@kana()}{gap}{long_mark}ん" }
}

test "two words have the same key just if they sound the same, however they're typed" (
  word: List<Syllable>,
  other: Syllable,
) {
  usual = key(word.map(each => each.sound()).join(""))
  expect key(word.map(each => each.typed()).join("")) == usual
  for at, syllable in word {
    for replacement in [other, Syllable { ..syllable, is_long: not syllable.is_long }] {
      changed = word[..at] + [replacement] + word[at + 1..]
      expect (key(changed.map(each => each.typed()).join("")) == usual)
        == (replacement.sound() == syllable.sound())
    }
  }
}

test "a word with a reading has one key, however it's typed there and in the request" (
  word: [Syllable; 3],
  marks: [u8; 3],
) {
  written = word.map(each => each.typed()).join("") + each("トレー", "トレイ")
  typed = List.filled_by(3, at => Syllable { ..word[at], long_mark: marks[at] }.typed()).join("")
    + each("トレー", "トレイ", "トレエ", "トレ")
  dictionary = Dictionary(Map.of_pairs([("紙{written}", "かみ{written}")]))
  expect item_key("紙{typed}", dictionary) == key("かみ{written}")
}
