fn key(name: Str) -> Text {
  item_key(name, Dictionary(Map.of_pairs([("缶", "かん"), ("段", "だん")])))
}

test "spellings of one name share a key" {
  spellings = each(
    "ペットボトル,ぺっとぼとる,ﾍﾟｯﾄﾎﾞﾄﾙ,ペット・ボトル,　ペット ボトル,ペツトボトル,ヘ゜ットホ゛トル",
    "スプレー缶,すぷれーかん,スプレイカン,スプレ-缶,ｽﾌﾟﾚｰ缶,スプレ―缶",
    "段ボール,ダンボール,だんぼおる,だんぼうる,段ボーール",
    "コンピューター,コンピュータ",
    "ヴァイオリン,バイオリン",
    "かんづめ,カンズメ",
    "PET bottle,ＰＥＴ　Ｂｏｔｔｌｅ,pet-bottle,pet\u{200b}bottle",
    "chai nhựa,CHAI NHU\u{31b}\u{323}A",
  )
    .split(',')
    .list()
  for spelling in spellings { expect key(spelling) == key(spellings[0]) }
}

test "different words have different keys" {
  (one, other) =
    each(("ビール", "ビル"), ("びん", "ピン"), ("かぎ", "かき"), ("bàn", "bản"), ("単1", "単3"))
  expect key(one) != key(other)
}

test "the order of the readings doesn't matter" {
  readings: Readings = Map.of_pairs([("空", "あき"), ("空き", "あき"), ("缶", "かん")])
  expect item_key(each("空き缶", "空缶", "アキカン"), Dictionary(readings)) == "あきかん"
}

test "a reading applies whatever the spaces, punctuation and kind of kana in it" {
  dictionary = Dictionary(Map.of_pairs([("電池", "でんち"), ("空き", "アキ"), ("取ッ手", "ﾄｯﾃ")]))
  expect item_key(each("電池", "電 池", "電・池", "電-池"), dictionary) == "でんち"
  expect item_key("空キびん", dictionary) == "あきびん"
  expect item_key("取っ手", dictionary) == item_key("とって", dictionary)
}

test "a reading applies however its long vowel is written" {
  dictionary =
    Dictionary(Map.of_pairs([("食品トレー", "しょくひんトレー"), ("段ボール", "だんボール")]))
  expect item_key(each("食品トレイ", "食品トレ"), dictionary) == item_key("食品トレー", dictionary)
  expect item_key(each("段ボウル", "段ボーール"), dictionary) == item_key("段ボール", dictionary)
}

test "two numbers in a name aren't run together, however the mark between them is typed" (
  first: u16,
  second: u16,
) {
  var usual_names = List<Text>()
  for marks in ["\u{200b}", ".．,。、", "/\u{ff0f}\u{2044}", "-ー〜~−", "×", ":："] {
    names = marks.char_list().map(mark => "({first}{mark}{second}L)缶")
    for name in names { expect key(name) == key(names[0]) }
    usual_names.push(names[0])
  }

  expect clash(usual_names) is none
  expect key("No.{first}-A/{second}.") == key("no{first}a{second}")
}

// Returns all the spaces, punctuation and symbols, but for the voicing marks and those that stand
// for letters or numbers, such as ㎝.
fn all_gaps() -> List<Char> {
  List.filled_by(0x20000, code => Char.of(u32(code))).filter_map(c => c).filter(c => {
    (c.is_space() or unicode.is_punctuation_or_symbol(c))
      and c is not '゛' | '゜'
      and unicode.nfkc("{c}")
        .char_list()
        .all(part => unicode.category(part).label[0] is not 'L' | 'N')
  })
}

test "no space or punctuation counts between letters, and each keeps two numbers apart" {
  no_readings = Dictionary(Map())
  for gap in all_gaps() {
    expect item_key("{gap}frying{gap}pan{gap}", no_readings) == "fryingpan"
    expect block_key("1{gap}2") == "1-2"
    if not gap.is_space() { expect item_key("1{gap}8L", no_readings) != "18l" }
  }
}

test "a voicing mark joins its kana across any gap but a dash, which is a long vowel" {
  for gap in all_gaps() + ['\u{200b}'] {
    if plain_spelling("ハ{gap}") != "はー" { expect plain_spelling("ハ{gap}゜ン") == "ぱん" }
  }
}

test "a space before a voicing mark or an accent changes nothing, however that's typed" {
  mark = each("゛", "゜", "ﾞ", "ﾟ", "\u{3099}", "\u{309a}", "\u{301}")
  for (first, last) in [('ぁ', 'ゖ'), ('ァ', 'ヶ'), ('ｱ', 'ﾝ'), ('A', 'Z')] {
    for code in Int(first)..=Int(last) {
      letter = Char.of(u32(code)) else panic("no char")
      expect plain_spelling("{letter} {mark}ール") == plain_spelling("{letter}{mark}ール")
    }
  }
}

test "spaces around a name never matter" (name: Text) { expect key(" {name}　") == key(name) }

fn block_key(text: Str) -> Text { Block(text).key }

expect block_key(each("1-2", "１－２", "1ー2", "一丁目二番", "1丁目2番地", "1の2", "1-Chome 02"))
  == "1-2"

expect block_key("十丁目二十番") == "10-20"
expect block_key("十一丁目二十三番") == "11-23"
expect block_key("1-12") != block_key("11-2")
expect block_key("東1-2") != block_key("西1-2")

test "a block's numbers are kept as they are" (chome: u8, block: u16) {
  expect block_key("{chome}丁目{block}番") == "{chome}-{block}"
}

test "a block whose chome comes last isn't taken for the one with its numbers swapped" {
  typed = each("2-ban 1-chome", "2, 1-chōme", "2番1丁目", "二番地一丁目", "ban 2, chome 1")
  expect block_key(typed) != block_key("2-1")
  expect block_key("Mita {typed}") != block_key("Mita 2-1")
  expect block_key("{typed} Mita") != block_key("2-1 Mita")
}

test "a number in a town's name isn't taken for a block that comes before its chome" {
  expect block_key("麻布十番1丁目2番") == block_key("麻布十番1-2")
  expect block_key("六本木一丁目") == block_key("六本木1")
}

expect block_key("1\u{200b}2") == block_key("12")

fn in_kanji(number: Int) -> Text {
  digits: List<Text> = ["", "一", "二", "三", "四", "五", "六", "七", "八", "九"]
  tens = if number < 10 { "" } else if number < 20 { "十" } else { "{digits[number / 10]}十" }
  tens + digits[number % 10]
}

test "no two blocks share a key, however each is written" {
  var owners = Map<Text, (Int, Int)>()
  for chome in 1..=12 {
    for ban in 1..=99 {
      usual = block_key("{chome}-{ban}")
      expect block_key("{in_kanji(chome)}丁目{in_kanji(ban)}番") == usual
      expect block_key("{chome}-chome {ban}-banchi") == usual
      for spelled in [usual, block_key("{ban}-ban {chome}-chome")] {
        owner = owners.get_or_insert(spelled, (chome, ban))
        expect owner == (chome, ban)
      }
    }
  }
}

table Unit | after: Str             | before: Str {
  chome    | "丁目,-chome, chōme"   | "chome "
  ban      | "番,番地,-ban, banchi" | "ban "
  house    | "号,-go"               | "no. "
}

// Returns each way to write the number with a word that says what it counts.
fn Unit.labeled(self, number: Int) -> List<Text> {
  @after.split(',').map(word => "{number}{word}") + ["{@before}{number}"]
}

test "two numbers are a block just if the first can be its chome and the second its ban" {
  town = each("", "Mita ", "三田 ", "麻布十番 ")
  gap = each(" ", ", ", "-")
  block = block_key("{town}2-1")
  for unit in Unit.all {
    for first in unit.labeled(2) {
      expect (block_key("{town}{first}{gap}1") == block) == (unit is :chome)
      for next in Unit.all {
        for second in next.labeled(1) {
          expect (block_key("{town}{first}{gap}{second}") == block)
            == (unit is :chome and next is :ban)
        }
      }
    }

    // A lone word between the numbers belongs to the first, and was tried above.
    for word in unit.after.split(',') {
      expect (block_key("{town}2{gap}1{word}") == block) == (unit is :ban)
    }
  }
}

test "a chome belongs to the number before it just across nothing, spaces or one dash" {
  town = each("", "Mita, ", "麻布十番、")
  number = each("2", "二")
  chome = each("chome", "Chōme", "丁目")
  unseen: List<Text> = ["", "\u{200b}"]
  spaces: List<Text> = [" ", "\u{3000}"]
  dashes: List<Text> = ["-", "－", "ー"]
  gaps = unseen + spaces + dashes + [",", "，", "、", "､", "﹐", ".", "・", "(", " の "]
  for first in gaps {
    for second in gaps {
      gap = first + second
      seen = [first, second].filter(each => not unseen.has(each))
      expect (block_key("{town}{number}{gap}{chome} 1") == block_key("{town}2-1"))
        == (seen.all(each => spaces.has(each)) or (seen is [only] and dashes.has(only)))

      // Anywhere else, one gap is like another.
      for block in [
        "{number}{chome} {gap}1",
        "{gap}{chome} {number} {gap}1",
        "{number}-1{gap}ban",
      ] {
        expect block_key("{town}{block}") == block_key("{town}2-1")
      }
    }
  }
}

test "of all spaces and marks, just a space or a dash joins a number to its chome" {
  ranges = unicode.property_ranges("Dash") else panic("no such property")
  for gap in all_gaps() + ['ー', 'ｰ'] {
    is_any_dash =
      "ーｰ~～".contains("{gap}") or ranges.chunks(2).any(range => range[0] <= Int(gap) <= range[1])
    expect (block_key("2{gap}chome 1") == "2-1") == (gap.is_space() or is_any_dash)
    for wider in ["{gap}{gap}", " {gap}", "{gap} "] {
      expect (block_key("2{wider}丁目1") == "2-1") == gap.is_space()
    }
  }
}

test "no word joins a number to its chome, even one that's left out elsewhere" {
  word = each("の", "ノ", "番", "ban", "chome")
  expect block_key("2 {word} chome 1") != block_key("2-1")
  expect block_key("2 {word} chome") != block_key("2")
}

test "any text has a block key, which spaces around it don't change" (block: Text) {
  expect block_key(" {block}　") == block_key(block)
}

// The kana that each have a sound of their own, by their vowel: a, i, u, e and o.
const kana_by_vowel: List<Text> = [
  "あかさたなはまやらわがざだばぱ",
  "いきしちにひみりぎじびぴ",
  "うくすつぬふむゆるぐずぶぷ",
  "えけせてねへめれげぜでべぺ",
  "おこそとのほもよろごぞどぼぽ",
]

const same_vowel: List<Text> = ["あ", "い", "う", "えい", "おう"]

// Returns two of the names that have the same key, if any do.
fn clash(names: [Text]) -> (Text, Text)? {
  var owners = Map<Text, Text>()
  no_readings = Dictionary(Map())
  for name in names {
    owner = owners.get_or_insert(item_key(name, no_readings), name)
    if owner != name { return (owner, name) }
  }

  none
}

test "every kana is spelled as one with a sound of its own" {
  sounds = kana_by_vowel.join("") + "ゐゑをん"
  (first, last) = each(('ぁ', 'ゖ'), ('ァ', 'ヶ'), ('ｦ', 'ｯ'), ('ｱ', 'ﾝ'))
  for code in Int(first)..=Int(last) {
    spelled = key("{Char.of(u32(code)) else panic("no char")}")
    expect spelled.char_count() == 1 and sounds.contains(spelled)
  }
}

test "all words of one or two kana stay apart, with or without a long vowel inside" {
  var words = List<Text>()
  for vowel, kana in kana_by_vowel {
    for first in kana.chars {
      words.push("{first}")
      for second in (kana_by_vowel.join("") + "ん").chars {
        words.push("{first}ー{second}")
        if not same_vowel[vowel].contains("{second}") { words.push("{first}{second}") }
      }
    }
  }

  expect clash(words) is none
}

test "all words of one or two letters or digits stay apart, and accents count" {
  letters = "abcdefghijklmnopqrstuvwxyz0123456789àáảãạăâđèéêệíñôơöưựü".char_list()
  var words = letters.map(c => "{c}")
  for first in letters { words += letters.map(second => "{first}{second}") }
  expect clash(words) is none
}

test "all kanji and all hangul syllables stay apart" {
  (first, last) = each((0x4e00, 0x9fff), (0xac00, 0xd7a3))
  words = List.filled_by(last - first + 1, at => "{Char.of(u32(first + at)) else panic("no char")}")
  expect clash(words) is none
}

type VowelNumber = Int where 0 <= it <= 4

// One syllable of a word, followed by some choices in how to type it.
data Syllable {
  vowel: VowelNumber,
  consonant: u8,
  is_long: Bool,
  is_katakana: Bool,
  long_mark: u8,
  gap: u8,
}

fn pick(choices: Str, number: Int) -> Char { choices.char_list()[number % choices.char_count()] }

fn Syllable.kana(self) -> Char { pick(kana_by_vowel[@vowel], @consonant) }

// Each syllable ends in ん, so that the next can't be heard as its long vowel.
fn Syllable.sound(self) -> Text {
  if @is_long { "{@kana()}ーん" } else { "{@kana()}ん" }
}

fn Syllable.typed(self) -> Text {
  katakana = Char.of(u32(Int(@kana()) - Int('あ') + Int('ア'))) else panic("no char")
  long_mark = if @is_long { "{pick("ーｰ-―〜" + same_vowel[@vowel], @long_mark)}" } else { "" }
  gap = pick(" 　・、(\u{200b}", @gap)
  if @is_katakana { "{katakana}{long_mark}ﾝ{gap}" } else { "{@kana()}{gap}{long_mark}ん" }
}

test "two words have the same key just if they sound the same, however they're typed" (
  word: List<Syllable>,
  other: Syllable,
) {
  usual = key(word.map(each => each.sound()).join(""))
  expect key(word.map(each => each.typed()).join("")) == usual
  for at, syllable in word {
    for replacement in [other, Syllable { ..syllable, is_long: not syllable.is_long }] {
      changed = word[..at] + [replacement] + word[at + 1..]
      expect (key(changed.map(each => each.typed()).join("")) == usual)
        == (replacement.sound() == syllable.sound())
    }
  }
}

test "a word with a reading has one key, however it's typed there and in the request" (
  word: [Syllable; 3],
  marks: [u8; 3],
) {
  written = word.map(each => each.typed()).join("") + each("トレー", "トレイ")
  typed = List.filled_by(3, at => Syllable { ..word[at], long_mark: marks[at] }.typed()).join("")
    + each("トレー", "トレイ", "トレエ", "トレ")
  dictionary = Dictionary(Map.of_pairs([("紙{written}", "かみ{written}")]))
  expect item_key("紙{typed}", dictionary) == key("かみ{written}")
}
