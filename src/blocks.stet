// Reads a block's address, such as 一丁目2番, so that its spellings can be compared.
import unicode
import ./names { fold, is_dash, is_mark }

const chome_words: List<Text> = ["丁目", "chome", "chōme"]
const ban_words: List<Text> = ["番地", "番", "banchi", "ban"]

const kanji_digits: List<Char> = "〇一二三四五六七八九".char_list()

type CharKind = digit | letter | gap

fn kind_of(c: Char) -> CharKind {
  if c.is_digit() or c == '十' or kanji_digits.has(c) { return :digit }
  if is_mark(c) or c.is_space() { :gap } else { :letter }
}

// Writes a number such as 二十三 or 03 in plain digits.
fn plain_digits(number: [Char]) -> Text {
  var digits = ""
  for at, c in number {
    if c == '十' {
      if at == 0 { digits.add("1") }
      if at == number.size - 1 { digits.add("0") }
    } else if kanji_digits.find(c) is some(digit) {
      digits.add_int(digit)
    } else {
      digits.push_char(c)
    }
  }

  if digits.to_int() is some(value) { "{value}" } else { digits }
}

// An address may have any of Unicode's dashes, which include ⁓, though its category doesn't say so.
// `is_dash` has only those that are typed for ー, since in a name they make a vowel long.
fn is_any_dash(c: Char) -> Bool {
  is_dash(c) or c == '⁓' or unicode.category(c) is :dash_punctuation
}

// Whether a gap is just spaces or just one dash, which leave a number joined to its chome.
fn is_joining(gap: [Char]) -> Bool {
  gap.all(c => c.is_space()) or (gap is [c] and is_any_dash(c))
}

type Part =
  | number(Text)  // in plain digits
  | chome
  | ban
  | word(Text)  // any other, such as a town's name
  | separator   // の, or a gap that isn't joining

fn word_part(take word: Text) -> Part {
  if chome_words.has(word) { return :chome }
  if ban_words.has(word) { return :ban }
  if word is "の" | "ノ" { :separator } else { :word(word) }
}

fn address_parts(address: Str) -> List<Part> {
  var parts = List<Part>()

  // What can't be seen is no gap, or it would turn 12 into 1-2.
  chars = fold(address).char_list().filter(c => not unicode.is_default_ignorable(c))
  for run in chars.chunks_by(c => kind_of(c)) {
    match kind_of(run[0]) {
      :digit => parts.push(:number(plain_digits(run)))
      :letter => parts.push(word_part(run.map(c => "{c}").join("")))
      :gap => if not is_joining(run) { parts.push(:separator) }
    }
  }

  parts
}

// How the part is written in a key.
fn Part.text(self) -> Str {
  match self {
    :number(text) | :word(text) => text
    :chome => "chome"
    :ban => "ban"
    :separator => panic("no key has a separator")
  }
}

// What an address calls its last number. "chome 2-ban" calls it both.
pub type Label = bare | chome | ban | both

fn Label.plus(self, other: Label) -> Label {
  if self is :bare or self == other { other } else { :both }
}

// What becomes of a part. A chome or a ban is kept in the key if it shows that the numbers may not
// be a chome and then a ban, so that such an address isn't taken for the block with those numbers.
type Role = kept | dropped | labels_last_number(Label)

// In both tables, `numbers_before` counts those that end the key so far, and `numbers_after` all
// that are still to come. A chome is joined if the part just before it is a number.
table chome_role(numbers_before: Size, is_joined: Bool, numbers_after: Size) -> Role {
  1 or 2 | false | _ => :kept                        // 2 (chome 1)
  2      | true  | 0 => :kept                        // 2-1-chome
  _      | _     | 0 => :labels_last_number(:chome)  // 2丁目
  0      | _     | 1 => :labels_last_number(:chome)  // chome 2
  _      | _     | _ => :dropped                     // 1丁目2, or "chome 1, 2"
}

table ban_role(numbers_before: Size, is_after_chome: Bool, numbers_after: Size) -> Role {
  0 | _     | _ => :kept                      // ban 2
  _ | _     | 0 => :labels_last_number(:ban)  // 2番, or 1丁目2番
  _ | false | _ => :kept                      // 2番1, or 2-ban 1-chome
  _ | true  | _ => :dropped                   // 1丁目2番3
}

// Counts the numbers in a row at the end of these parts, up to two.
fn numbers_ending(parts: [read Part]) -> Size {
  match parts.last_items(2) {
    [:number(_), :number(_)] => 2
    [_, :number(_)] | [:number(_)] => 1
    else => 0
  }
}

// A block as it was written. The key leaves out its last number's label, so that a bare 2 can be
// either 2丁目 or 2番.
pub data Block { key: Text, label: Label }

// 一丁目2番 and 1-chome 2 both have the key 1-2. Numbers are kept apart, so that 1-12 isn't 11-2.
pub fn Block.new(text: Str) -> Block {
  parts = address_parts(text)
  first_chome = parts.find(:chome) else parts.size
  var kept = List<read Part>(), label: Label = :bare
  var numbers_after = parts.count(part => part is :number(_))
  for at, part in parts {
    if part is :number(_) { numbers_after -= 1 }
    role: Role = match part {
      :number(_) | :word(_) => :kept
      :separator => :dropped
      :chome if at > first_chome => :kept  // A block has only one.
      :chome =>
        chome_role(numbers_ending(kept), parts.get(at - 1) is some(:number(_)), numbers_after)
      :ban => ban_role(numbers_ending(kept), at > first_chome, numbers_after)
    }

    match role {
      :kept => kept.push(part)
      :dropped => {}
      :labels_last_number(given) => label = label.plus(given)
    }
  }

  Block { key: kept.map(part => part.text()).join("-"), label }
}

// Whether the two can be one block. Every chome has a 2番, so that isn't 2丁目.
pub fn Block.matches(self, other: Block) -> Bool {
  @key == other.key and (@label == other.label or @label is :bare or other.label is :bare)
}
