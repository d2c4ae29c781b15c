// How tests put a request to `advise`, and sum up its reply.
import json
import ./advice { advise }
import ./details { Value }
import ./helpers { date, sample_book, tokyo }
import ./protocol { Answer, Collection, Reply, Request }
import ./rulebook { Rulebook }
import ./rules_file { RulesFile }

// When a request is made, unless its test says otherwise.
pub const friday_noon = tokyo("2027-01-08T12:00:00")

// `known` is the details as JSON. Block 1-2 is in the sample's east area.
pub fn request_for(item: Str, known: Str = `{}`, block: Str = "1-2", from: Str? = none) -> Request {
  details = json.try_decode<Map<Text, Value>>(known) else panic("not details")
  Request { id: none, block, item, language: "en", details, from: from.map(day => date(day)) }
}

pub fn ask(
  item: Str,
  known: Str = `{}`,
  block: Str = "1-2",
  from: Str? = none,
  now: Moment = friday_noon,
  book: Rulebook = sample_book(),
) -> Reply {
  advise(book, request_for(item, known, block, from), now)
}

// Returns the gist of the reply.
pub fn sort(
  item: Str,
  known: Str = `{}`,
  block: Str = "1-2",
  book: Rulebook = sample_book(),
) -> Text {
  match ask(item, known, block, book: book) {
    :answer(answer) => answer.category.id
    :question(question) => "{question.detail}?"
    :unknown_item(offer) => "maybe {offer.suggestions.map(each => each.id).join(", ")}"
    :pad(_) => panic("only the protocol asks for padding")
    :error(refusal) => refusal.message
  }
}

pub fn answer_in(reply: Reply) -> Answer {
  :answer(answer) = reply else panic("no answer")
  answer
}

pub fn answer_for(item: Str, known: Str = `{}`, book: Rulebook = sample_book()) -> Answer {
  answer_in(ask(item, known, book: book))
}

// Returns the collection's date, followed by any deadline and the holidays that are named.
pub fn dated(reply: Reply) -> Text {
  Collection { date: day, book_by, holidays, .. } = answer_in(reply).collection else return "none"
  deadline = if book_by is some(moment) { " by {moment}" } else { "" }
  "{day}{deadline} {holidays.keys().join(", ")}".trim()
}

// Returns the fee, followed by its stickers.
pub fn cost(answer: Answer) -> Text {
  fee = answer.fee else return "no fee"
  "{fee.yen} = {fee.stickers.map(each => "{each.count} x {each.id}").join(" + ")}"
}

// Chooses an id by number, and wraps around.
pub fn nth<T>(entries: Map<Text, T>, number: Int) -> Text { entries.keys()[number % entries.size] }

// Chooses details and their options by number. A detail that's chosen twice has its last option.
pub fn drawn_details(file: RulesFile, said: [(u8, u8)]) -> Map<Text, Value> {
  var details = Map<Text, Value>()
  for (detail, option) in said {
    id = nth(file.details, detail)
    details[id] = :option(nth(file.details[id].options, option))
  }

  details
}

// Returns all that a display could send: each detail as each of its options, or left out.
pub fn all_that_can_be_said(file: RulesFile) -> List<Map<Text, Value>> {
  var all: List<Map<Text, Value>> = [Map()]
  for id, detail in file.details {
    all += all.flat_map(known => detail.options.map((option, _) => {
      var more = copy known
      more[id] = :option(option)
      more
    }))
  }

  all
}
