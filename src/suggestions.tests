expect edit_distance("kitten".char_list(), "sitting".char_list()) == 3
expect edit_distance([], "かさ".char_list()) == 2

fn closest(typed: Str) -> List<Text> {
  closest_items(typed, Map.of_pairs([
    ("spraycan", "spray"),
    ("paintcan", "paint"),
    ("wateringcan", "watering"),
    ("can", "can"),
    ("cans", "can"),
    ("umbrella", "umbrella"),
  ]))
}

expect closest("umbrela") == ["umbrella"]
expect closest("foldingumbrella") == ["umbrella"]
expect closest(each("", "piano")) == []

test "the closest three items are suggested, each once" {
  expect closest("ca") == ["can", "paint", "spray"]
}
