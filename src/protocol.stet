// What a display and the server say to each other. A request is one datagram of JSON, and so is its
// reply. The server remembers nothing, so a display that hears no reply just asks again.
import addr { Addr }
import format
import json { Json }
import time { Date }
import ./calendar { Weekday }
import ./details { Value }
import ./rules_file { Method }
import ./stickers { Yen }

pub const max_request_size = 8192
const max_amplification = 3
const max_reply_size = max_amplification * max_request_size

pub data Request is Json {
  id: Int?,  // comes back in the reply, so that a display can tell a late reply from the right one
  block: Text,
  item: Text,
  language: Text?,
  details: Map<Text, Value> = Map(),
  from: Date? = none,  // the resident's first day at home, in Tokyo
}

pub type Reply =
  | answer(Answer)
  | question(Question)
  | unknown_item(Suggestions)
  | pad(Padding)
  | error(Refusal)

pub Reply is Json { tag = :member("type") }

// `name` is for the resident to read, in their language.
pub data Named { id: Text, name: Text }

pub data Answer {
  item: Named,
  category: Named,
  method: Method,
  steps: List<Text>,
  collection: Collection? = none,  // none if it has no rounds, or the calendar has no more to offer
  fee: Fee? = none,
  assumed: List<Assumption>,
}

pub data Fee { yen: Yen, stickers: List<StickerCount> }
pub data StickerCount { id: Text, name: Text, count: Size }

// A detail that was taken on trust to be one of the options in `taken`. To correct it, the display
// sends its request again with `detail` added to the details.
pub data Assumption { detail: Text, text: Text, options: List<Named>, taken: List<Text> }

pub data Collection {
  date: Date,
  weekday: Weekday,
  put_out_by: Text,     // the cutoff as a timestamp, after which a display mustn't show this date
  book_by: Text?,       // the same for a booking's deadline, which comes first
  holidays: Set<Text>,  // the names of those that changed the date
}

// To answer, the display sends its request again with `detail` added to the details.
pub data Question { item: Named, detail: Text, text: Text, options: List<Named> }

// To choose one, the display sends its request again with that one's id as the item.
pub data Suggestions { suggestions: List<Named> }

// Asks the display to send its request again, with spaces added to make it this many bytes.
pub data Padding { size: Int }

pub type ErrorCode = bad_request | unknown_block | bad_detail | reply_too_large
pub data Refusal { code: ErrorCode, message: Text }

data Envelope is Json { id: Int?, reply: format.Flat<Reply> }

fn encode(id: Int?, take reply: Reply) -> Text {
  json.encode(Envelope { id, reply: format.Flat(reply) })
}

// A sender's address can be forged, to flood its real owner with replies. So an address outside the
// local network is never sent much more than came from it.
fn room_for_reply(sender: Addr, request_size: Size) -> Int {
  if sender.scope() is :loopback | :private | :link_local {
    max_reply_size
  } else {
    max_amplification * request_size
  }
}

// Returns the reply, or else a short one that says why it can't be sent.
fn encode_within(room: Int, id: Int?, take reply: Reply) -> Text? {
  whole = encode(id, reply)
  if whole.size <= room { return whole }
  excuse: Reply = if whole.size <= max_reply_size {
    :pad(Padding { size: whole.size.ceil_div(max_amplification) })
  } else {
    :error(Refusal { code: :reply_too_large, message: "the reply has {whole.size} bytes" })
  }

  short = encode(id, excuse)
  if short.size <= room { short } else { none }
}

// Returns the datagram to send back, if any. `advise` gives the reply to a well-formed request.
pub fn respond(sender: Addr, datagram: [u8], advise: fn(Request) -> Reply) -> Text? {
  document = json.parse(datagram) catch _ { return none }

  // No reply has text for either, so two servers can't be made to answer each other forever.
  if ["block", "item"].all(field => document.at(field).as_text() is none) { return none }

  reply: Reply = advise(json.decode_strict<Request>(datagram)) catch e {
    :error(Refusal { code: :bad_request, message: e.public_message() })
  }

  encode_within(room_for_reply(sender, datagram.size), document.at("id").as_int(), reply)
}
