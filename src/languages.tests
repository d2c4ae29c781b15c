expect choose(["ja", "en"], each("en", "EN", "en-US")) == "en"
expect choose(["ja", "en"], "fr") == "ja"
expect choose(["ja", "en"], none) == "ja"
expect choose(["ja", "en"], "en_US") == "en"

test "a reader gets the nearest of the file's languages" {
  (tag, nearest) = each(
    ("en", "en-US"),
    ("en-AU", "en-US"),
    ("EN_gb", "en-GB"),
    ("zh-Hant-TW", "zh-Hant"),
    ("zh", "zh-Hans"),
    ("fr", "ja"),
  )
  expect choose(["ja", "en-US", "en-GB", "zh-Hans", "zh-Hant"], tag) == nearest
}

// One begins like another, to show that only whole parts match.
type TagPart = en | eng | zh
data Tag { parts: List<TagPart>, is_upper: Bool, has_underscores: Bool } where 1 <= parts.size <= 3

fn Tag.written(self) -> Text {
  text = @parts.map(each => each.name).join(if @has_underscores { "_" } else { "-" })
  if @is_upper { text.upper_ascii() } else { text }
}

test "a tag gets the longest language that begins it, or else the first that begins alike" (
  listed: [Tag; 4],
  sent: Tag,
) {
  languages = Set.of(["ja"] + listed.map(tag => tag.written())).keys()
  beginnings = listed.filter(tag => sent.parts.first_items(tag.parts.size) == tag.parts)
  nearest = beginnings.sorted_by(tag => -tag.parts.size)
    + listed.filter(tag => tag.parts[0] == sent.parts[0])
  expect choose(languages, sent.written()) == (nearest.first()?.written() else "ja")
}
