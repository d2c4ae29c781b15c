fn key(name: Str) -> Text {
  item_key(name, Dictionary(Map.of_pairs([("缶", "かん"), ("段", "だん")])))
}

test "spellings of one name share a key" {
  spellings = each(
    "ペットボトル,ぺっとぼとる,ﾍﾟｯﾄﾎﾞﾄﾙ,ペット・ボトル,　ペット ボトル,ペツトボトル,ヘ゜ットホ゛トル",
    "スプレー缶,すぷれーかん,スプレイカン,スプレ-缶,ｽﾌﾟﾚｰ缶,スプレ―缶",
    "段ボール,ダンボール,だんぼおる,だんぼうる,段ボーール",
    "コンピューター,コンピュータ",
    "ヴァイオリン,バイオリン",
    "かんづめ,カンズメ",
    "PET bottle,ＰＥＴ　Ｂｏｔｔｌｅ,pet-bottle,pet\u{200b}bottle",
    "chai nhựa,CHAI NHU\u{31b}\u{323}A",
  )
    .split(',')
    .list()
  for spelling in spellings { expect key(spelling) == key(spellings[0]) }
}

test "different words have different keys" {
  (one, other) =
    each(("ビール", "ビル"), ("びん", "ピン"), ("かぎ", "かき"), ("bàn", "bản"), ("単1", "単3"))
  expect key(one) != key(other)
}

test "the order of the readings doesn't matter" {
  readings: Readings = Map.of_pairs([("空", "あき"), ("空き", "あき"), ("缶", "かん")])
  expect item_key(each("空き缶", "空缶", "アキカン"), Dictionary(readings)) == "あきかん"
}

test "a reading applies whatever the spaces, punctuation and kind of kana in it" {
  dictionary = Dictionary(Map.of_pairs([("電池", "でんち"), ("空き", "アキ"), ("取ッ手", "ﾄｯﾃ")]))
  expect item_key(each("電池", "電 池", "電・池", "電-池"), dictionary) == "でんち"
  expect item_key("空キびん", dictionary) == "あきびん"
  expect item_key("取っ手", dictionary) == item_key("とって", dictionary)
}

test "spaces around a name never matter" (name: Text) { expect key(" {name}　") == key(name) }

expect block_key(each("1-2", "１－２", "1ー2", "一丁目二番", "1丁目2番地", "1の2", "1-Chome 02"))
  == "1-2"

expect block_key("十丁目二十番") == "10-20"
expect block_key("十一丁目二十三番") == "11-23"
expect block_key("1-12") != block_key("11-2")
expect block_key("東1-2") != block_key("西1-2")

test "a block's numbers are kept as they are" (chome: u8, block: u16) {
  expect block_key("{chome}丁目{block}番") == "{chome}-{block}"
}

test "a block whose chome comes last isn't taken for the one with its numbers swapped" {
  typed = each("2-ban 1-chome", "2, 1-chōme", "2番1丁目", "二番地一丁目", "ban 2, chome 1")
  expect block_key(typed) != block_key("2-1")
  expect block_key("Mita {typed}") != block_key("Mita 2-1")
  expect block_key("{typed} Mita") != block_key("2-1 Mita")
}

test "a number in a town's name isn't taken for a block that comes before its chome" {
  expect block_key("麻布十番1丁目2番") == block_key("麻布十番1-2")
  expect block_key("六本木一丁目") == block_key("六本木1")
}

expect block_key("1\u{200b}2") == block_key("12")

fn in_kanji(number: Int) -> Text {
  digits: List<Text> = ["", "一", "二", "三", "四", "五", "六", "七", "八", "九"]
  tens = if number < 10 { "" } else if number < 20 { "十" } else { "{digits[number / 10]}十" }
  tens + digits[number % 10]
}

test "no two blocks share a key, however each is written" {
  var owners = Map<Text, (Int, Int)>()
  for chome in 1..=12 {
    for ban in 1..=99 {
      usual = block_key("{chome}-{ban}")
      expect block_key("{in_kanji(chome)}丁目{in_kanji(ban)}番") == usual
      expect block_key("{chome}-chome {ban}-banchi") == usual
      for spelled in [usual, block_key("{ban}-ban {chome}-chome")] {
        owner = owners.get_or_insert(spelled, (chome, ban))
        expect owner == (chome, ban)
      }
    }
  }
}

test "any text has a block key, which spaces around it don't change" (block: Text) {
  expect block_key(" {block}　") == block_key(block)
}
