fn key(name: Str) -> Text {
  item_key(name, Map.of_pairs([("缶", "かん"), ("段", "だん")]))
}

test "spellings of one name share a key" {
  spellings = each(
    "ペットボトル,ぺっとぼとる,ﾍﾟｯﾄﾎﾞﾄﾙ,ペット・ボトル,　ペット ボトル,ペツトボトル,ヘ゜ットホ゛トル",
    "スプレー缶,すぷれーかん,スプレイカン,スプレ-缶,ｽﾌﾟﾚｰ缶,スプレ―缶",
    "段ボール,ダンボール,だんぼおる,だんぼうる,段ボーール",
    "コンピューター,コンピュータ",
    "ヴァイオリン,バイオリン",
    "かんづめ,カンズメ",
    "PET bottle,ＰＥＴ　Ｂｏｔｔｌｅ,pet-bottle,pet\u{200b}bottle",
    "chai nhựa,CHAI NHU\u{31b}\u{323}A",
  )
    .split(',')
    .list()
  for spelling in spellings { expect key(spelling) == key(spellings[0]) }
}

test "different words have different keys" {
  (one, other) =
    each(("ビール", "ビル"), ("びん", "ピン"), ("かぎ", "かき"), ("bàn", "bản"), ("単1", "単3"))
  expect key(one) != key(other)
}

test "the order of the readings doesn't matter" {
  readings: Readings = Map.of_pairs([("空", "あき"), ("空き", "あき"), ("缶", "かん")])
  expect item_key(each("空き缶", "空缶", "アキカン"), readings) == "あきかん"
}

test "spaces around a name never matter" (name: Text) { expect key(" {name}　") == key(name) }

expect block_key(each("1-2", "１－２", "1ー2", "一丁目二番", "1丁目2番地", "1の2", "1-Chome 02"))
  == "1-2"

expect block_key("十丁目二十番") == "10-20"
expect block_key("十一丁目二十三番") == "11-23"
expect block_key("1-12") != block_key("11-2")
expect block_key("東1-2") != block_key("西1-2")

test "a block's numbers are kept as they are" (chome: u8, block: u16) {
  expect block_key("{chome}丁目{block}番") == "{chome}-{block}"
}
