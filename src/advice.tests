import json
import ./asking {
  all_that_can_be_said, answer_for, answer_in, ask, cost, dated, drawn_details, friday_noon, nth,
  request_for, sort,
}
import ./helpers {
  book_from, closed, date, holiday, moved, sample_book, sample_file, sample_with,
  sample_with_holidays, tokyo,
}
import ./rules_file { RulesFile }

// Categories, and the questions that settle them.

test "size is asked about only where it matters" {
  expect sort("frying pan") == "size?"
  expect sort("umbrella") == "unburnable"
  expect sort("chair") == "bulky"
}

test "a size may be measured or chosen, and a limit belongs to the smaller option" {
  expect sort("frying pan", each(`{"size":30}`, `{"size":"small"}`)) == "unburnable"
  expect sort("frying pan", each(`{"size":30.1}`, `{"size":"large"}`)) == "bulky"
}

test "each answer leads to the next question, until the category is settled" {
  expect sort("toy") == "battery?"
  expect sort("toy", `{"battery":"built-in"}`) == "drop-box"
  expect sort("toy", `{"battery":"none"}`) == "size?"
  expect sort("toy", `{"battery":"none","size":9}`) == "material?"
  expect sort("toy", `{"battery":"none","size":9,"material":"wood"}`) == "burnable"
  expect sort("toy", `{"battery":"none","size":9,"material":"plastic"}`) == "condition?"
}

test "what the resident says replaces what the item's entry says" {
  expect sort("chair", `{"size":12,"material":"wood"}`) == "burnable"
  expect sort("chair", `{"battery":"built-in"}`) == "drop-box"
}

test "an item's entry and `usually` are taken on trust, and without them the detail is asked about" {
  expect sort("chair") == "bulky"
  expect sort("chair", book: book_from(sample_with(`"usually": "none",`, ""))) == "battery?"

  any_size = sample_with(`"details": {"size": ["large"]}`, `"details": {}`)
  expect sort("chair", book: book_from(any_size)) == "size?"
}

test "an item that isn't listed is sorted by its details alone" {
  known = `{"battery":"none","rechargeable":"no","fuel":"no","size":20,"material":"ceramic"}`
  expect sort("other", known) == "unburnable"
}

test "a rule can be for one area" {
  book = book_from(sample_with(`"category": "plastic"`, `"areas": ["west"], "category": "plastic"`))
  known = `{"size":20,"material":"plastic"}`
  expect sort("plate", known, "1-1", book) == "burnable"
  expect sort("plate", known, "2-1", book) == "condition?"
}

test "a detail that the rules don't know is refused, and not ignored" {
  expect sort("plate", `{"weight":3}`) == "there's no detail called weight"
  expect sort("plate", each(`{"material":"cheese"}`, `{"material":1}`))
    == "material has no such option"
}

// Steps, and their language.

test "steps come from the details and the category, in the file's order" {
  expect answer_for("toy", `{"size":9,"material":"wood","battery":"removable"}`).steps
    == ["Take out the batteries, and sort them separately.", "Put it out in a see-through bag."]
}

test "two steps with the same text are one, so nothing is asked to choose between them" {
  expect answer_for("kitchen knife", each(`{}`, `{"material":"ceramic"}`)).steps
    == ["Wrap it in paper, and write キケン (danger) on it.", "Put it out in a see-through bag."]
}

test "nothing is asked to choose between steps that read the same in the resident's language" {
  book = book_from(
    sample_with(
      `"steps": [`,
      `"steps": [{"when": {"condition": ["clean"]}, "text": {"ja": "すすぐ", "en": "Wash it."}},`
        + `{"when": {"condition": ["dirty"]}, "text": {"ja": "洗う", "en": "Wash it."}},`,
    )
  )
  expect answer_for("umbrella", book: book).steps
    == ["Wash it.", "Put it out in a see-through bag."]
  in_japanese = Request { ..request_for("umbrella"), language: "ja" }
  expect advise(book, in_japanese, friday_noon) is :question(question)
    and question.detail == "condition"
}

test "a reply is in the nearest of the file's languages" {
  var file = json.decode_strict<RulesFile>(sample_with(`"en": `, `"en-US": `))
  file.languages = ["ja", "en-US"]
  book = Rulebook(file)
  (language, name) = each(("EN_gb", "umbrella"), ("fr", "傘"))
  request = Request { ..request_for("umbrella"), language }
  expect answer_in(advise(book, request, friday_noon)).item.name == name
}

// Assumptions.

// Returns each assumed detail, with the options that were trusted.
fn Answer.trusted(self) -> List<Text> {
  @assumed.map(each => "{each.detail}: {each.taken.join(", ")}")
}

test "what's trusted is only named if it could by itself change the answer" {
  expect answer_for("缶", `{"condition":"clean"}`).category.id == "recyclable"
  expect answer_for("缶", `{"condition":"clean"}`).trusted() == ["battery: none"]
  expect answer_for("缶", `{"condition":"dirty"}`).trusted()
    == ["size: small", "material: metal", "battery: none"]
}

expect answer_for("frying-pan", `{"size":26}`).trusted() == ["material: metal", "battery: none"]

test "an assumption that could only change the steps is named too" {
  expect answer_for("television").trusted() == ["battery: none"]
}

test "the trusted options come once each, in their detail's order" {
  book = book_from(
    sample_with(`["metal", "ceramic"]`, `["ceramic", "metal", "ceramic"]`)
      .replace(`"umbrella", "knife"]`, `"umbrella"]`)
  )
  expect answer_for("knife", `{"size":20,"battery":"none"}`, book).trusted()
    == ["material: metal, ceramic"]
}

test "for each item, an assumption is named just if correcting it alone could change the answer" {
  // One item's run tries over ten thousand sets of details, and every correction of each answer.
  set_time_limit(120s)

  book = sample_book()
  item = each(book.file.items.keys())
  for details in all_that_can_be_said(book.file) {
    request = Request { ..request_for(item), details }
    :answer(answer) = advise(book, request, friday_noon) else continue
    correctable = book.file.details.filter((id, detail) => {
      not details.has(id) and detail.options.any((option, _) => {
        var corrected = copy request
        corrected.details[id] = :option(option)
        :answer(other) = advise(book, corrected, friday_noon) else return true
        (other.category, other.steps, other.fee) != (answer.category, answer.steps, answer.fee)
      })
    })

    expect answer.assumed.map(assumption => assumption.detail) == correctable.keys()
  }
}

// Fees.

// Returns what's said of a shelf, which is sorted as something else.
fn shelf(more: Str = "") -> Text {
  `{"size":90,"battery":"none","rechargeable":"no","fuel":"no"` + more + `}`
}

test "an item only has a fee in a category that a fee is for" {
  expect cost(answer_for(each("chair", "frying-pan", "plate"), `{"size":45}`)) == "400 = 2 x a"
  expect cost(answer_for("frying-pan", `{"size":26}`)) == "no fee"
  expect cost(answer_for("television")) == "no fee"
}

test "a fee can be for one area, and for a category that has no collection" {
  var file = sample_file()
  file.fees.push(rules_file.Fee {
    items: none,
    areas: ["west"],
    categories: ["appliance"],
    yen: 3100,
  })

  book = Rulebook(file)
  west = answer_in(ask("refrigerator", block: "2-1", book: book))
  expect west.collection is none and cost(west) == "3100 = 2 x a + 9 x b"
  expect cost(answer_for("refrigerator", book: book)) == "no fee"
}

test "there's still a fee once the calendar has run out" {
  reply = ask("chair", now: tokyo("2028-03-24T19:00:00"))
  expect reply is :answer(answer) and answer.collection is none and cost(answer) == "400 = 2 x a"
}

test "a shelf's fee goes by its span, which is asked about last" {
  expect sort("toy", `{"size":90}`) == "battery?"
  expect sort("other", shelf()) == "span?"
  expect cost(answer_for("other", shelf(`,"span":135`))) == "400 = 2 x a"
  expect cost(answer_for("other", shelf(each(`,"span":135.001`, `,"span":270`))))
    == "1300 = 2 x a + 3 x b"
  expect cost(answer_for("other", shelf(`,"span":271`))) == "2300 = 1 x a + 7 x b"
}

test "an assumption that could only change the fee is named too" {
  book = book_from(sample_with(`"span": {`, `"span": {"usually": "short",`))
  expect cost(answer_for("other", shelf(), book)) == "400 = 2 x a"
  expect answer_for("other", shelf(), book).trusted() == ["span: short"]
  expect answer_for("chair", book: book).trusted() == ["size: large", "battery: none"]
}

fn sample_with_every_fee(yen: Yen) -> RulesFile {
  var file = sample_file()
  for edit fee in file.fees { fee.yen = yen }
  file
}

test "equal amounts are one fee, so nothing is asked or assumed to choose between them" {
  var file = sample_with_every_fee(400)
  if each(false, true) { file.details["span"].usually = "short" }
  answer = answer_for("other", shelf(), Rulebook(file))
  expect cost(answer) == "400 = 2 x a" and answer.assumed.is_empty()
}

test "a tie between stickers goes to the file's first kind" {
  var file = sample_with_every_fee(600)
  file.stickers = helpers.stickers_of([200, 300, 400])
  expect cost(answer_for("chair", book: Rulebook(file))) == "600 = 1 x 200 + 1 x 400"
  file.stickers = helpers.stickers_of([300, 200, 400])
  expect cost(answer_for("chair", book: Rulebook(file))) == "600 = 2 x 300"
}

// Dates, holidays and deadlines.

fn noon_on(day: Str) -> Moment { tokyo("{day}T12:00:00") }

const clean = `{"condition":"clean"}`

test "a holiday changes only the areas and categories that it names" {
  expect dated(ask("PET bottle", clean, now: noon_on("2027-09-17"))) == "2027-09-21 Autumn festival"
  expect dated(ask("food scraps", now: noon_on("2027-09-17"))) == "2027-09-20"
  expect dated(ask("food scraps", block: "2-1", now: noon_on("2027-12-29")))
    == "2027-12-30 Extra year-end collection"
  expect dated(ask("PET bottle", clean, block: "2-1", now: noon_on("2027-12-29"))) == "2027-12-30"
  expect dated(ask("food scraps", now: noon_on("2027-12-29"))) == "2027-12-30"
}

test "a holiday isn't named for a day that has a collection anyway" {
  // The extra day is a Thursday, when the west's PET bottles are always collected.
  book = book_from(sample_with(`"categories": ["burnable"],`, ""))
  expect dated(ask("PET bottle", clean, block: "2-1", now: noon_on("2027-12-29"), book: book))
    == "2027-12-30"
}

test "a holiday that makes two changes is named once" {
  catch_up = holiday("New Year holidays", :extra(date("2028-01-04")))
  book = Rulebook(sample_with_holidays([catch_up]))
  expect dated(ask("food scraps", now: noon_on("2027-12-30"), book: book))
    == "2028-01-04 New Year holidays"
}

test "two moves from one day are both made, if they take different collections" {
  inspection = holiday("Inspection", moved("2027-09-18", "2027-09-25"), categories: ["unburnable"])
  book = Rulebook(sample_with_holidays([inspection]))
  (block, item, expected) = each(
    ("2-1", "frying-pan", "2027-09-25 Inspection"),
    ("1-2", "frying-pan", "2027-09-22"),
    ("1-2", "pet-bottle", "2027-09-21 Autumn festival"),
  )
  known = `{"size":26,"condition":"clean"}`
  expect dated(ask(item, known, block, from: "2027-09-18", book: book)) == expected
}

test "a collection that's moved to a mistyped year is lost, and the move is named" {
  inspection = holiday("Inspection", moved("2027-01-13", "2026-01-14"), areas: ["east"])
  book = Rulebook(sample_with_holidays([inspection]))
  expect dated(ask("frying-pan", `{"size":26}`, book: book)) == "2027-01-27 Inspection"
}

test "nothing is collected over the New Year" {
  expect dated(ask("food scraps", now: noon_on("2027-12-30"))) == "2028-01-06 New Year holidays"
  expect dated(ask("food scraps", block: "2-1", now: noon_on("2027-12-30")))
    == "2028-01-04 New Year holidays"
}

test "once the calendar has run out, an item is still sorted but has no date" {
  expect dated(ask("food scraps", now: noon_on("2028-03-31"))) == "none"
}

test "bulky waste has a step for booking it, and a date" {
  answer = answer_for("chair")
  expect answer.method is :booking and answer.collection?.date == date("2027-01-12")
  expect answer.steps == ["Book a pickup with the bulky waste center, and attach a fee sticker."]
}

test "a category with no booking has no deadline, and only a curbside one has a date" {
  television = answer_for("television")
  expect television.method is :booking and television.collection is none
  expect answer_for("frying-pan", `{"size":26}`).collection is some(collection)
    and collection.date == date("2027-01-13")
    and collection.book_by is none
  expect answer_for("frying-pan", `{"size":45}`).collection == answer_for("chair").collection
}

test "a pickup is offered until its deadline, and none is after the calendar's last" {
  expect dated(ask("chair", now: tokyo("2027-01-08T18:59:59")))
    == "2027-01-12 by 2027-01-08T19:00:00+09:00"
  expect dated(ask("chair", now: tokyo("2027-01-08T19:00:00")))
    == "2027-01-26 by 2027-01-22T19:00:00+09:00"
  expect dated(ask("chair", now: tokyo("2028-03-24T18:59:59")))
    == "2028-03-28 by 2028-03-24T19:00:00+09:00"
  expect dated(ask("chair", now: tokyo("2028-03-24T19:00:00"))) == "none"
}

test "the office shuts for New Year, which brings a deadline forward and isn't named" {
  expect dated(ask("chair", block: "2-1", now: tokyo("2027-12-29T18:00:00")))
    == "2028-01-05 by 2027-12-29T19:00:00+09:00"
  expect dated(ask("chair", block: "2-1", now: tokyo("2027-12-30T09:00:00")))
    == "2028-01-19 by 2028-01-15T19:00:00+09:00"
}

test "a moved pickup has its own deadline, and the move is named until the old one passes" {
  roadworks = holiday("Roadworks", moved("2027-01-26", "2027-01-23"), ["east"], ["bulky"])
  book = Rulebook(sample_with_holidays([roadworks]))
  (now, expected) = each(
    ("2027-01-19T12:00:00", "2027-01-23 by 2027-01-20T19:00:00+09:00 Roadworks"),
    ("2027-01-21T12:00:00", "2027-02-09 by 2027-02-05T19:00:00+09:00 Roadworks"),
    ("2027-01-23T07:00:00", "2027-02-09 by 2027-02-05T19:00:00+09:00"),
  )
  expect dated(ask("chair", now: tokyo(now), book: book)) == expected
}

test "a closure shuts the office only for the areas and categories that it names" {
  closure = closed("2027-01-25", "2027-01-25")
  (roadworks, deadline) = each(
    (holiday("Roadworks", closure, ["east"], ["bulky"]), "2027-01-21"),
    (holiday("Roadworks", closure, areas: ["west"]), "2027-01-22"),
    (holiday("Roadworks", closure, categories: ["burnable"]), "2027-01-22"),
  )
  book = Rulebook(sample_with_holidays([roadworks]))
  expect dated(ask("chair", now: tokyo("2027-01-19T12:00:00"), book: book))
    == "2027-01-26 by {deadline}T19:00:00+09:00"
}

// Reads the east area's non-burnable days off a wall calendar, by counting each month's Wednesdays.
fn second_and_fourth_wednesdays_of_2027() -> List<Text> {
  var dates = List<Text>(), days_to_wednesday = 5  // The year begins on a Friday.
  for month, length in [31, 28, 31, 30, 31, 30, 31, 31, 30, 31, 30, 31] {
    var seen = 0
    for day in 1..=length {
      if days_to_wednesday == 0 {
        days_to_wednesday = 7
        seen += 1
        if seen is 2 | 4 {
          dates.push("2027-{(month + 1).zero_pad(2)}-{day.zero_pad(2)}")
        }
      }

      days_to_wednesday -= 1
    }
  }

  dates
}

test "all year, each cutoff hands over to the next second or fourth Wednesday" {
  book = sample_book()
  dates = second_and_fourth_wednesdays_of_2027()
  expect dates.size == 24
  for at in 0..dates.size - 1 {
    for (time_of_day, expected) in [("07:59:59", dates[at]), ("08:00:00", dates[at + 1])] {
      reply = ask("かさ", now: tokyo("{dates[at]}T{time_of_day}"), book: book)
      expect reply is :answer(answer)
        and answer.collection?.put_out_by == "{expected}T08:00:00+09:00"
    }
  }
}

test "any name at any time gets a reply, and never a cutoff that has passed" (
  name: Text,
  now: Moment,
) {
  book = sample_book()
  for item in [name, "umbrella"] {
    if ask(item, now: now, book: book) is :answer(answer)
        and answer.collection is some(collection) {
      expect time.parse(collection.put_out_by) is some(cutoff) and now < cutoff
    }
  }
}

// A resident who's home `from` a later day.

fn Reply.undated(self) -> Reply {
  :answer(answer) = self else return self
  :answer(Answer { ..answer, collection: none })
}

fn pan_from(from: Str) -> Reply { ask("frying-pan", `{"size":26}`, from: from) }

test "a resident gets the first collection on or after the day that they're home from" {
  expect dated(pan_from("2027-01-13")) == "2027-01-13"
  expect dated(pan_from("2027-01-14")) == "2027-01-27"
  expect answer_in(pan_from("2027-01-14")).collection is some(collection)
    and collection.weekday is :wednesday
    and collection.put_out_by == "2027-01-27T08:00:00+09:00"
  expect dated(pan_from("2027-03-25")) == "2027-04-14"
}

test "a pickup is on or after that day too, though its deadline may come before it" {
  reply = ask("chair", from: "2027-01-27")
  expect dated(reply) == "2027-02-09 by 2027-02-05T19:00:00+09:00"
  expect reply is :answer(answer) and cost(answer) == "400 = 2 x a"
  expect ask("chair", from: "2027-02-09") == reply
}

test "a closure isn't named for a collection that the resident would have missed anyway" {
  (from, expected, cutoff) = each(
    ("2027-12-29", "2027-12-30 Extra year-end collection", "2027-12-30T07:30:00+09:00"),
    ("2027-12-31", "2028-01-04 New Year holidays", "2028-01-04T07:30:00+09:00"),
    ("2028-01-01", "2028-01-04", "2028-01-04T07:30:00+09:00"),
  )
  reply = ask("food-scraps", block: "2-1", from: from)
  expect dated(reply) == expected and answer_in(reply).collection?.put_out_by == cutoff
}

test "a moved collection counts by the day that it really comes" {
  expect dated(ask("pet-bottle", clean, from: "2027-09-19")) == "2027-09-21 Autumn festival"
  expect answer_in(ask("pet-bottle", clean, from: "2027-09-19")).collection?.weekday
    == calendar.Weekday.tuesday
  expect dated(ask("pet-bottle", clean, from: "2027-09-22")) == "2027-09-25"
}

test "a day after the calendar's last collection gets the same answer, with no collection" {
  expect dated(pan_from("2028-03-22")) == "2028-03-22"
  expect pan_from(each("2028-03-23", "9999-12-31")) == pan_from("2028-03-22").undated()
}

test "a day changes neither a question nor an answer that has no collection" {
  expect ask("frying-pan", from: "2027-01-14") is :question(question) and question.detail == "size"
  expect dated(ask("television", from: "2027-01-14")) == "none"
  item = each("frying-pan", "television")
  expect ask(item, from: "2027-01-14") == ask(item)
}

test "a day in the past brings back no pickup whose deadline has passed" {
  from = each("0000-01-01", "2027-01-08", "2027-01-12")
  expect dated(ask("chair", from: from, now: tokyo("2027-01-08T19:00:00")))
    == "2027-01-26 by 2027-01-22T19:00:00+09:00"
}

// These reach from before the request until after the sample's calendar ends.
type DaysAway = Int where -30 <= it <= 480

test "any day changes only the collection, and never gets an earlier one" (
  item: u8,
  said: List<(u8, u8)>,
  days_away: DaysAway,
) {
  book = sample_book()
  request = Request {
    ..request_for(nth(book.file.items, item), block: each("1-2", "2-1")),
    details: drawn_details(book.file, said),
  }

  from = date("2027-01-08").plus_days(days_away) else panic("not a date")
  plain = advise(book, request, friday_noon)
  reply = advise(book, Request { ..request, from }, friday_noon)
  expect reply.undated() == plain.undated()
  if reply is :answer(answer) and answer.collection is some(collection) {
    expect from <= collection.date
  }

  if days_away <= 0 { expect reply == plain }
}
