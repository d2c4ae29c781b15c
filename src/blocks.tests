import ./helpers { all_gaps }

fn block_key(text: Str) -> Text { Block(text).key }

expect block_key(each("1-2", "１－２", "1ー2", "一丁目二番", "1丁目2番地", "1の2", "1-Chome 02"))
  == "1-2"

expect block_key("十丁目二十番") == "10-20"
expect block_key("十一丁目二十三番") == "11-23"
expect block_key("1-12") != block_key("11-2")
expect block_key("東1-2") != block_key("西1-2")

test "a block's numbers are kept as they are" (chome: u8, block: u16) {
  expect block_key("{chome}丁目{block}番") == "{chome}-{block}"
}

test "each space and mark keeps two numbers apart" {
  for gap in all_gaps() { expect block_key("1{gap}2") == "1-2" }
}

test "a block whose chome comes last isn't taken for the one with its numbers swapped" {
  typed = each("2-ban 1-chome", "2, 1-chōme", "2番1丁目", "二番地一丁目", "ban 2, chome 1")
  expect block_key(typed) != block_key("2-1")
  expect block_key("Mita {typed}") != block_key("Mita 2-1")
  expect block_key("{typed} Mita") != block_key("2-1 Mita")
}

test "a number in a town's name isn't taken for a block that comes before its chome" {
  expect block_key("麻布十番1丁目2番") == block_key("麻布十番1-2")
  expect block_key("六本木一丁目") == block_key("六本木1")
}

expect block_key("1\u{200b}2") == block_key("12")

fn in_kanji(number: Int) -> Text {
  digits: List<Text> = ["", "一", "二", "三", "四", "五", "六", "七", "八", "九"]
  tens = if number < 10 { "" } else if number < 20 { "十" } else { "{digits[number / 10]}十" }
  tens + digits[number % 10]
}

test "no two blocks share a key, however each is written" {
  var owners = Map<Text, (Int, Int)>()
  for chome in 1..=12 {
    for ban in 1..=99 {
      usual = block_key("{chome}-{ban}")
      expect block_key("{in_kanji(chome)}丁目{in_kanji(ban)}番") == usual
      expect block_key("{chome}-chome {ban}-banchi") == usual
      for spelled in [usual, block_key("{ban}-ban {chome}-chome")] {
        owner = owners.get_or_insert(spelled, (chome, ban))
        expect owner == (chome, ban)
      }
    }
  }
}

// The ways to write a number with a word that says what it counts, or with none. The number goes in
// place of the #.
pub table Unit | forms: Str {
  bare         | "#,(#)"
  chome        | "#丁目,#-chome,# chōme,# Chōme,chome #,chome (#)"
  ban          | "#番,#番地,#-ban,# banchi,(#) ban,ban #"
  house        | "#号,#-go,no. #"
}

pub fn Unit.written(self, number: Str) -> List<Text> {
  @forms.split(',').map(form => form.replace("#", number))
}

test "two numbers are a block just if the first can be its chome and the second its ban" {
  town = each("", "Mita ", "三田 ", "麻布十番 ")
  gap = each(" ", ", ", "-")
  block = block_key("{town}2-1")
  units: List<Unit> = [:chome, :ban, :house]
  for unit in units {
    for first in unit.written("2") {
      expect (block_key("{town}{first}{gap}1") == block) == (unit is :chome)
      for next in units {
        for second in next.written("1") {
          expect (block_key("{town}{first}{gap}{second}") == block)
            == (unit is :chome and next is :ban)
        }
      }
    }

    // A lone word between the numbers belongs to the first, and was tried above.
    for second in unit.written("1").filter(text => not text[0].is_letter()) {
      expect (block_key("{town}2{gap}{second}") == block) == (unit is :ban)
    }
  }
}

test "a chome belongs to the number before it just across nothing, spaces or one dash" {
  town = each("", "Mita, ", "麻布十番、")
  number = each("2", "二")
  chome = each("chome", "Chōme", "丁目")
  unseen: List<Text> = ["", "\u{200b}"]
  spaces: List<Text> = [" ", "\u{3000}"]
  dashes: List<Text> = ["-", "－", "ー"]
  gaps = unseen + spaces + dashes + [",", "，", "、", "､", "﹐", ".", "・", "(", " の "]
  for first in gaps {
    for second in gaps {
      gap = first + second
      seen = [first, second].filter(each => not unseen.has(each))
      expect (block_key("{town}{number}{gap}{chome} 1") == block_key("{town}2-1"))
        == (seen.all(each => spaces.has(each)) or (seen is [only] and dashes.has(only)))

      // Anywhere else, one gap is like another.
      for block in [
        "{number}{chome} {gap}1",
        "{gap}{chome} {number} {gap}1",
        "{number}-1{gap}ban",
      ] {
        expect block_key("{town}{block}") == block_key("{town}2-1")
      }
    }
  }
}

test "of all spaces and marks, just a space or a dash joins a number to its chome" {
  ranges = unicode.property_ranges("Dash") else panic("no such property")
  for gap in all_gaps() + ['ー', 'ｰ'] {
    is_any_dash =
      "ーｰ~～".contains("{gap}") or ranges.chunks(2).any(range => range[0] <= Int(gap) <= range[1])
    expect (block_key("2{gap}chome 1") == "2-1") == (gap.is_space() or is_any_dash)
    for wider in ["{gap}{gap}", " {gap}", "{gap} "] {
      expect (block_key("2{wider}丁目1") == "2-1") == gap.is_space()
    }
  }
}

test "no word joins a number to its chome, even one that's left out elsewhere" {
  word = each("の", "ノ", "番", "ban", "chome")
  expect block_key("2 {word} chome 1") != block_key("2-1")
  expect block_key("2 {word} chome") != block_key("2")
}

test "any text has a block key, which spaces around it don't change" (block: Text) {
  expect block_key(" {block}　") == block_key(block)
}
