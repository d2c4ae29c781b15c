expect edit_distance("kitten".char_list(), "sitting".char_list()) == 3
expect edit_distance([], "かさ".char_list()) == 2

fn closest(typed: Str) -> List<Text> {
  closest_items(typed, Map.of_pairs([
    ("spraycan", Set.of(["spray"])),
    ("paintcan", Set.of(["paint"])),
    ("wateringcan", Set.of(["watering"])),
    ("can", Set.of(["can"])),
    ("cans", Set.of(["can"])),
    ("umbrella", Set.of(["umbrella"])),
    ("booru", Set.of(["ball", "bowl"])),
  ]))
}

expect closest("umbrela") == ["umbrella"]
expect closest("foldingumbrella") == ["umbrella"]
expect closest("boorus") == ["ball", "bowl"]
expect closest(each("", "piano")) == []

test "the closest three items are suggested, each once" {
  expect closest("ca") == ["can", "paint", "spray"]
}
