import ./asking { ask, dated }
import ./blocks { Unit }
import ./helpers { complaint, sample_book, sample_file }
import ./rulebook { Rulebook }

expect sample_book().find_area("一丁目十二番") == "east"
expect sample_book().find_area(each("11-2", "1", "1-2-3", "")) is none

test "block 2, house 1 isn't taken for block 2-1" {
  expect sample_book().find_area(each("2番1", "2番地1", "2-ban 1")) is none
}

expect sample_book().find_area("2-ban, chome 1") is none

test "block 2 of chome 1 isn't taken for block 2-1" {
  expect sample_book().find_area("2, chome 1") is none
  expect sample_book().find_area(each("2 chome 1", "2-chome, 1")) == "west"
}

test "a number that's set apart from the chome after it isn't taken for that chome" {
  book = sample_book()
  for block in ["2 (chome 1)", "2 / chome 1", "2; chome 1", "2 - chome 1", "2. chome 1"] {
    expect book.find_area(block) is none
  }

  for block in ["2-chome 1", "2－chome 1", "2chome1", "2 chome (1)", "2丁目1番"] {
    expect book.find_area(block) == "west"
  }
}

// Returns the sample rules, with just one block in each area.
fn sample_with_blocks(east: Str, west: Str) -> RulesFile {
  var file = sample_file()
  file.areas["east"].blocks = [east]
  file.areas["west"].blocks = [west]
  file
}

test "a lone ban isn't taken for a chome, nor a chome for a ban" {
  chomes = Rulebook(sample_with_blocks("1丁目", "2丁目"))
  for block in ["2番", "2番地", "2-ban"] { expect chomes.find_area(block) is none }
  for block in ["二丁目", "2-chome", "2"] { expect chomes.find_area(block) == "west" }

  bans = Rulebook(sample_with_blocks("1番", "2番"))
  expect bans.find_area("2丁目") is none
  for block in ["2-ban", "2"] { expect bans.find_area(block) == "west" }

  numbers = Rulebook(sample_with_blocks("1", "2"))
  for block in ["2丁目", "2番"] { expect numbers.find_area(block) == "west" }
}

test "a block that the file sets apart from its chome is found as it's written" {
  var file = sample_file()
  file.areas["east"].blocks.push("2 (chome 1)")
  book = Rulebook(file)
  expect dated(ask("food-scraps", block: "2 (chome 1)", book: book)) == "2027-01-11"
  expect dated(ask("food-scraps", block: "2 chome 1", book: book)) == "2027-01-12"
}

test "a town's chome is found by its bare number, but not with a house, a ban or no town" {
  book = Rulebook(sample_with_blocks("三田1丁目", "三田2丁目"))
  expect dated(ask("food-scraps", block: "三田2", book: book)) == "2027-01-12"
  for block in ["三田2号", "三田2丁目1番", "2丁目"] {
    expect ask("food-scraps", block: block, book: book) is :error(refusal)
      and refusal.code is :unknown_block
  }
}

test "a number that's labeled as both a chome and a ban is taken for neither" {
  typed = each("chome 2-ban", "2丁目 番")
  expect Rulebook(sample_with_blocks("1", each("2丁目", "2番"))).find_area(typed) is none
  expect Rulebook(sample_with_blocks("1", each("2", "chome 2番"))).find_area(typed) == "west"
}

const block_units: List<Unit> = [:bare, :chome, :ban]

// Returns the ways to write a block of one number, which goes in place of the town's #. "ban 2" is
// left out, since a ban that follows no number is only a word.
fn lone_blocks(unit: Unit, town: Str, number: Str) -> List<Text> {
  unit.written(number)
    .filter(text => not text.starts_with("ban"))
    .map(text => town.replace("#", text))
}

test "one number finds its block unless one of them is a chome and the other a ban" {
  town = each("#", "Mita #", "三田 #", "麻布十番 #", "#, Mita")
  listed = each(block_units)
  for west in lone_blocks(listed, town, "2") {
    book = Rulebook(sample_with_blocks(lone_blocks(listed, town, "1")[0], west))
    for unit in block_units {
      is_same = unit == listed or unit is :bare or listed is :bare
      for typed in lone_blocks(unit, town, "2") + lone_blocks(unit, town, "二") {
        expect book.find_area(typed) == if is_same { "west" } else { none }
      }

      for typed in lone_blocks(unit, town, "3") { expect book.find_area(typed) is none }
    }
  }
}

test "a file can't list one number twice, however each is labeled" {
  east = each(block_units).written("2")[0]
  west = each(block_units).written("2")[0]
  expect Rulebook(sample_with_blocks(east, west)) fails Mistake { .. }
}

test "two numbers find their block whichever of them are labeled" {
  spellings: List<Text> = [
    "2-1", "2丁目1", "2丁目1番", "2-1番地", "2 chome 1", "chome 2, 1", "chome 2 1-ban",
  ]
  town = each("", "三田 ")
  book = Rulebook(sample_with_blocks("1-2", town + each(spellings)))
  for typed in spellings { expect book.find_area(town + typed) == "west" }
}

test "a block can't be in two areas" {
  expect complaint(`"2-3"`, `"1 chome 3"`) == `area west: block "1 chome 3" is listed twice`
}

expect complaint(`"2-3"`, `"丁目"`) == "area west: a block is blank"
