import ./helpers { complaint, sample_book, sample_file }

test "an item can't leave too many details open" {
  var file = sample_file()
  for number in 0..64 { file.details["extra-{number}"] = file.details["condition"] }
  expect Rulebook(file) fails Mistake {
    message: "item food-scraps: its details have over 4096 combinations",
  }
}

test "a fee that the stickers can't add up to is refused" {
  expect complaint(`"yen": 1300`, `"yen": 1350`) == "fee 3: the stickers can't add up to 1350 yen"

  var file = sample_file()
  file.stickers = Map()
  expect Rulebook(file) fails Mistake { message: "fee 1: the stickers can't add up to 400 yen" }
}

// Writes ASCII in full width and in capitals, swaps the two kinds of kana, and adds spaces around.
fn respelled(name: Str) -> Text {
  var text = " "
  for c in name.upper_ascii().chars {
    shift = match c {
      '!'..='~' => Int('！') - Int('!')
      'ぁ'..='ゖ' => Int('ア') - Int('あ')
      'ァ'..='ヶ' => Int('あ') - Int('ア')
      else => 0
    }

    text.push_char(Char.of(u32(Int(c) + shift)) else panic("no char"))
  }

  text + "\u{3000}"
}

test "every name and block in the sample finds its own entry, as written and respelled" {
  book = sample_book()
  for id, item in book.file.items {
    for name in item.name.values() + item.also + [id] {
      spaced = name.char_list().map(c => "{c}").join(" ")
      for typed in [name, respelled(name), spaced] { expect book.find_item(typed) == id }
    }
  }

  for id, area in book.file.areas {
    for block in area.blocks {
      for typed in [block, respelled(block)] { expect book.find_area(typed) == id }
    }
  }
}
