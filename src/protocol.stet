// What a display and the server say to each other. A request is one datagram of JSON, and so is its
// reply. The server remembers nothing, so a display that hears no reply just asks again.
import format
import json { Json }
import time { Date }
import ./calendar { Weekday }
import ./details { Value }
import ./rules_file { Method }

pub data Request is Json {
  id: Int?,  // comes back in the reply, so that a display can tell a late reply from the right one
  block: Text,
  item: Text,
  language: Text?,
  details: Map<Text, Value> = Map(),
}

pub type Reply = answer(Answer) | question(Question) | unknown_item(Suggestions) | error(Refusal)
pub Reply is Json { tag = :member("type") }

// `name` is for the resident to read, in their language.
pub data Named { id: Text, name: Text }

pub data Answer {
  item: Named,
  category: Named,
  method: Method,
  steps: List<Text>,
  collection: Collection? = none,  // none if it isn't curbside, or the calendar has run out
}

pub data Collection {
  date: Date,
  weekday: Weekday,
  put_out_by: Text,      // the cutoff as a timestamp, after which a display mustn't show this date
  holidays: List<Text>,  // the names of those that changed the date
}

// To answer, the display sends its request again with `detail` added to the details.
pub data Question { item: Named, detail: Text, text: Text, options: List<Named> }

// To choose one, the display sends its request again with that one's id as the item.
pub data Suggestions { suggestions: List<Named> }

pub type ErrorCode = bad_request | unknown_block | bad_detail
pub data Refusal { code: ErrorCode, message: Text }

data Envelope is Json { id: Int?, reply: format.Flat<Reply> }

// Returns the datagram to send back, if any. `advise` gives the reply to a well-formed request.
pub fn respond(datagram: [u8], advise: fn(Request) -> Reply) -> Text? {
  document = json.parse(datagram) catch _ { return none }

  // No reply has text for an "item", so two servers can't be made to answer each other forever.
  if document.at("item").as_text() is none { return none }

  reply: Reply = advise(json.decode_strict<Request>(datagram)) catch e {
    :error(Refusal { code: :bad_request, message: e.public_message() })
  }

  json.encode(Envelope { id: document.at("id").as_int(), reply: format.Flat(reply) })
}
