// Reads a block's address, such as 一丁目2番, so that its spellings can be compared.
import unicode
import ./names { fold, is_dash, is_mark }

const chome_words: List<Text> = ["丁目", "chome", "chōme"]
const ban_words: List<Text> = ["番地", "番", "banchi", "ban"]

const kanji_digits: List<Char> = "〇一二三四五六七八九".char_list()

type AddressPart = number | word | gap

fn address_part(c: Char) -> AddressPart {
  if c.is_digit() or c == '十' or kanji_digits.has(c) { return :number }
  if is_mark(c) or c.is_space() { :gap } else { :word }
}

// Writes a number such as 二十三 or 03 in plain digits.
fn plain_digits(number: [Char]) -> Text {
  var digits = ""
  for at, c in number {
    if c == '十' {
      if at == 0 { digits.add("1") }
      if at == number.size - 1 { digits.add("0") }
    } else if kanji_digits.find(c) is some(digit) {
      digits.add_int(digit)
    } else {
      digits.push_char(c)
    }
  }

  if digits.to_int() is some(value) { "{value}" } else { digits }
}

// Whether a gap is just spaces or just one dash, which leave a number joined to its chome.
fn is_joining(gap: [Char]) -> Bool {
  if gap.all(c => c.is_space()) { return true }
  gap is [c] and (is_dash(c) or c == '⁓' or unicode.category(c) is :dash_punctuation)
}

// Stands for any other gap.
const separator = ","

// Splits an address into its words, its separators and its numbers, which are in plain digits.
fn address_parts(address: Str) -> List<Text> {
  var parts = List<Text>()

  // What can't be seen is no gap, or it would turn 12 into 1-2.
  chars = fold(address).char_list().filter(c => not unicode.is_default_ignorable(c))
  for run in chars.chunks_by(c => address_part(c)) {
    match address_part(run[0]) {
      :number => parts.push(plain_digits(run))
      :word => parts.push(run.map(c => "{c}").join(""))
      :gap => if not is_joining(run) { parts.push(separator) }
    }
  }

  parts
}

fn is_number(text: Str) -> Bool { text[0].is_digit() }

// A block as it was written. The key leaves out whether its last number was called a chome or a
// ban, so that a bare 2 can be either 2丁目 or 2番.
pub data Block { key: Text, is_chome: Bool, is_ban: Bool }

// 一丁目2番 and 1-chome 2 both have the key 1-2. Numbers are kept apart, so that 1-12 isn't 11-2. A
// word is kept if it shows that the numbers may not be a chome and then a ban, so that none of
// "2-ban 1-chome", "2 (chome 1)" and 2番1 (block 2, house 1) is 2-1.
pub fn Block.new(text: Str) -> Block {
  parts = address_parts(text)
  last_number = parts.find_last_where(is_number) else 0
  var kept = List<Text>(), has_chome = false, is_chome = false, is_ban = false
  for at, each in parts {
    is_after_numbers = at > last_number
    follows_number = kept.last_items(1).any(is_number)
    if chome_words.has(each) {
      is_cut_off = follows_number and not is_number(parts[at - 1])
      comes_last = is_after_numbers and kept.last_items(2).count(is_number) == 2
      if has_chome or is_cut_off or comes_last {
        kept.push("chome")
      } else {
        // One that follows no number is the next number's, as in "chome 2".
        is_chome = is_after_numbers or not (follows_number or parts[at..last_number].any(is_number))
      }

      has_chome = true
    } else if ban_words.has(each) {
      comes_first = not follows_number or not (has_chome or is_after_numbers)
      if comes_first { kept.push("ban") } else { is_ban = is_after_numbers }
    } else if each != separator and each is not "の" | "ノ" {
      kept.push(each)
    }
  }

  Block { key: kept.join("-"), is_chome, is_ban }
}

fn Block.is_bare(self) -> Bool { not @is_chome and not @is_ban }

// Whether the two can be one block. Every chome has a 2番, so that isn't 2丁目.
pub fn Block.matches(self, other: Block) -> Bool {
  self == other or (@key == other.key and (@is_bare() or other.is_bare()))
}
