import ./asking { ask, sort }
import ./helpers { book_from, complaint, sample_book, sample_file, sample_with, sample_with_items }
import ./rulebook { Rulebook }

// Returns the id of the item that a name is taken for, or else what's suggested.
fn found(name: Str, book: Rulebook = sample_book()) -> Text {
  book.find_item(name) else sort(name, book: book)
}

test "an item is found by its id, a translation or a variant spelling" {
  name = each("food-scraps", "Kitchen Waste", "음식물쓰레기", "生ゴミ", "なまごみ", "ﾅﾏｺﾞﾐ")
  expect sample_book().find_item(name) == "food-scraps"
}

expect sample_book().find_item("ヵサ") == "umbrella"
expect sample_book().find_item(each("", "・", "ペット", "ペットボトルロケット")) is none
expect sort("フライハ ゜ン") == "size?" and found("フライハ ゜ン") == "frying-pan"
expect sort("frying´pan") == "size?" and found("frying´pan") == "frying-pan"

test "two items can't share a name, however it's spelled" {
  expect complaint("残飯", "ぺっとぼとる")
    == `item pet-bottle: "ペットボトル" is also a name of food-scraps`
}

test "a 1.8-liter can isn't taken for the listed 18-liter one" {
  book = book_from(sample_with("スチール缶", "18L缶"))
  expect book.find_item("18L缶") is not none
  expect book.find_item("1.8L缶") is none
}

test "an item's name can't be another's id" {
  expect complaint("残飯", "Other") == "item other: other is also a name of food-scraps"
}

test "a near miss is offered as a choice, and never sorted as if it were a match" {
  expect sort("フライバン") == "maybe frying-pan, other"
  expect sort("plastic bottle") == "maybe glass-bottle, pet-bottle, other"
  expect sort("折りたたみ傘") == "maybe umbrella, other"
}

expect sort("somethin else") == "maybe other"

test "with no item for anything unlisted, only near misses are suggested" {
  book = Rulebook(RulesFile { ..sample_file(), unlisted_item: none })
  expect ask("moon rock", book: book) is :unknown_item(offer) and offer.suggestions.is_empty()
  expect sort("フライバン", book: book) == "maybe frying-pan"
}

test "a bowl isn't taken for a ball, if both are listed" {
  book = Rulebook(sample_with_items([("ball", ["ボール"]), ("bowl", ["ボウル"])]))
  for name in ["ボウル", "ぼうる", "ﾎﾞｳﾙ"] { expect found(name, book) == "bowl" }
  for name in ["ボール", "ぼ-る"] { expect found(name, book) == "ball" }
  expect found("ボオル", book) == "maybe ball, bowl, other"
}

test "where just one item has the sound, every spelling finds it" {
  book = Rulebook(sample_with_items([("ball", ["ボール"])]))
  expect found(each("ボウル", "ぼうる", "ﾎﾞｳﾙ", "ボール", "ぼ-る", "ボオル"), book) == "ball"
}

test "two rare spellings are only suggested" {
  book = Rulebook(sample_with_items([
    ("cup", ["ティーカップ"]),
    ("cd", ["シーディー"]),
    ("flask", ["cam şişe"]),
    ("carton", ["kağıt kutu"]),
  ]))
  (typed, id) = each(
    ("ティイカップ", "cup"),
    ("しいでぃい", "cd"),
    ("CAM ŞİŞE", "flask"),
    ("KAĞIT KUTU", "carton"),
  )
  expect found(typed, book) == "maybe {id}, other"
}

test "paper and hair are told apart by their kanji" {
  book = Rulebook(sample_with_items([("paper", ["紙"]), ("hair", ["髪"])]))
  expect found("紙", book) == "paper" and found("髪", book) == "hair"
  expect found("カミ", book) == "maybe paper, hair, other"

  clashing = sample_with_items([("paper", ["紙", "かみ"]), ("hair", ["髪", "カミ"])])
  expect Rulebook(clashing) fails Mistake { message: `item hair: "カミ" is also a name of paper` }
}

table Stem | written: Str | retyped: Str | sound: Str {
  paper    | "紙"         | "(紙)"       | "kami"
  hair     | "髪"         | "髪-"        | "kami"
  kana     | "かみ"       | "ヵ・ﾐ"      | "kami"
  bread    | "パン"       | "ぱん-"      | "pan"
}

table Ending | written: Str | retyped: Str | sound: Str {
  dash       | "ボール"     | "ぼ-る"      | "booru"
  u          | "ボウル"     | "ﾎﾞｩﾙ"       | "booru"
  o          | "ボオル"     | "ぼ ぉ る!"  | "booru"
  drawn_out  | "ボールー"   | "ぼ〜る〜"   | "booru"
  short      | "ボル"       | "ヴォル"     | "boru"
}

data Word { stem: Stem, ending: Ending }

// Retyping a word changes neither its kanji nor its long vowels.
fn Word.text(self, is_retyped: Bool) -> Text {
  if is_retyped { @stem.retyped + @ending.retyped } else { @stem.written + @ending.written }
}

fn Word.sound(self) -> Text { @stem.sound + @ending.sound }

// They're in the file's order, which isn't the alphabet's.
type Owner = item_e | item_b | item_d | item_a | item_c

data Listing { owner: Owner, word: Word, is_retyped: Bool }

fn sample_listing(listings: [Listing]) -> RulesFile {
  sample_with_items(Owner.all.map(owner => {
    id = "{owner.name}"
    (
      id,
      [id]
        + listings.filter(each => each.owner == owner).map(each => each.word.text(each.is_retyped)),
    )
  }))
}

test "a name finds the item that's spelled so, or else the only one that sounds so" (
  drawn: List<Listing>,
  is_retyped: Bool,
) {
  var listings = List<Listing>()
  for listing in drawn {
    if listings.any(each => each.word == listing.word and each.owner != listing.owner) {
      expect Rulebook(sample_listing(listings + [listing])) fails Mistake { .. }
    } else {
      listings.push(listing)
    }
  }

  book = Rulebook(sample_listing(listings))
  for word in Stem.all.flat_map(stem => Ending.all.map(ending => Word { stem, ending })) {
    alike = Owner.all
      .filter(
        owner => listings.any(each => each.owner == owner and each.word.sound() == word.sound())
      )
      .map(owner => "{owner.name}")
    typed = word.text(is_retyped)
    if listings.first_where(each => each.word == word) is some(listing) {
      expect book.find_item(typed) == listing.owner.name
    } else if alike.size > 1 {
      expect found(typed, book) == "maybe {alike.join(", ")}, other"
    } else {
      expect book.find_item(typed) == alike.first()
    }
  }
}
