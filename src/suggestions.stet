// Finds what a resident may have meant by a name that no item has. These are only ever offered as
// choices, since a near miss such as ペン (pen) for びん (bottle) can be quite another thing.

const max_suggestions = 3

// Counts the characters that must be added, removed or replaced to turn one word into the other.
fn edit_distance(one: [Char], other: [Char]) -> Int {
  var row = List.filled_by(other.size + 1, at => at)
  for c in one {
    var diagonal = row[0]
    row[0] += 1
    for at, d in other {
      replaced = diagonal + if c == d { 0 } else { 1 }
      diagonal = row[at + 1]
      row[at + 1] = min(replaced, min(row[at], row[at + 1]) + 1)
    }
  }

  row[other.size]
}

// Returns how far apart two keys are, or none if they aren't alike. They are if one contains the
// other, or if no more than a third of the longer one has to be edited.
fn distance(typed: Str, typed_chars: [Char], key: Str) -> Int? {
  chars = key.char_list()
  size_gap = (chars.size - typed_chars.size).abs()
  if typed.contains(key) or key.contains(typed) { return size_gap }

  allowed = max(chars.size, typed_chars.size) / 3
  if size_gap > allowed { return none }
  edits = edit_distance(typed_chars, chars)
  if edits <= allowed { edits } else { none }
}

// Returns the ids of the items whose keys are closest to the typed one, best first.
pub fn closest_items(typed: Str, items_by_key: Map<Text, Set<Text>>) -> List<Text> {
  if typed.is_empty() { return [] }
  typed_chars = typed.char_list()
  var alike = List<(Int, Text)>()
  for key, ids in items_by_key {
    edits = distance(typed, typed_chars, key) else continue
    for id in ids { alike.push((edits, id)) }
  }

  Set.of(alike.sorted().map(((_, id)) => id)).keys().first_items(max_suggestions)
}
