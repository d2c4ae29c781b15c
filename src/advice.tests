import ./helpers { sample_book, tokyo }

// Returns the date of the item's next collection, followed by the holidays that changed it.
fn next_date(block: Str, item: Str, today: Str) -> Text {
  request = Request { id: none, block, item, language: "en" }
  :answer(answer) =
    advise(sample_book(), request, tokyo("{today}T12:00:00")) else panic("no answer")
  collection = answer.collection else return "none"
  "{collection.date} {collection.holidays.join(", ")}".trim()
}

test "a holiday changes only the areas and categories that it names" {
  expect next_date("1-1", "PET bottle", "2027-09-17") == "2027-09-21 Autumn festival"
  expect next_date("1-1", "food scraps", "2027-09-17") == "2027-09-20"
  expect next_date("2-1", "food scraps", "2027-12-29") == "2027-12-30 Extra year-end collection"
  expect next_date("2-1", "PET bottle", "2027-12-29") == "2027-12-30"
  expect next_date("1-1", "food scraps", "2027-12-29") == "2027-12-30"
}

test "nothing is collected over the New Year" {
  expect next_date("1-1", "food scraps", "2027-12-30") == "2028-01-06 New Year holidays"
  expect next_date("2-1", "food scraps", "2027-12-30") == "2028-01-04 New Year holidays"
}

test "once the calendar has run out, an item is still sorted but has no date" {
  expect next_date("1-1", "food scraps", "2028-03-31") == "none"
}
