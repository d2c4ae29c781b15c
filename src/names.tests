fn key(name: Str) -> Text {
  item_key(name, Map.of_pairs([("缶", "かん"), ("段", "だん")]))
}

test "spellings of one name share a key" {
  spellings = each(
    "ペットボトル,ぺっとぼとる,ﾍﾟｯﾄﾎﾞﾄﾙ,ペット・ボトル,　ペット ボトル,ペツトボトル,ヘ゜ットホ゛トル",
    "スプレー缶,すぷれーかん,スプレイカン,スプレ-缶,ｽﾌﾟﾚｰ缶,スプレ―缶",
    "段ボール,ダンボール,だんぼおる,だんぼうる,段ボーール",
    "コンピューター,コンピュータ",
    "ヴァイオリン,バイオリン",
    "かんづめ,カンズメ",
    "PET bottle,ＰＥＴ　Ｂｏｔｔｌｅ,pet-bottle,pet\u{200b}bottle",
    "chai nhựa,CHAI NHU\u{31b}\u{323}A",
  )
    .split(',')
    .list()
  for spelling in spellings { expect key(spelling) == key(spellings[0]) }
}

test "different words have different keys" {
  (one, other) =
    each(("ビール", "ビル"), ("びん", "ピン"), ("かぎ", "かき"), ("bàn", "bản"), ("単1", "単3"))
  expect key(one) != key(other)
}

test "spaces around a name never matter" (name: Text) { expect key(" {name}　") == key(name) }
