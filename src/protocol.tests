fn address(text: Str) -> Addr { addr.parse(text) else panic("not an address") }

const request = `{"id":1,"block":"1-1","item":"can"}`

// Returns what's sent back, if the reply has a name of this many bytes.
fn sent_to(sender: Str, datagram: Str, name_size: Size) -> Text {
  suggestions: List<Named> = [Named { id: "x", name: "x".repeat(name_size) }]
  respond(address(sender), datagram, _ => :unknown_item(Suggestions { suggestions }))
    else panic("no reply")
}

test "a display on the local network gets a long reply to a short request" {
  sender = each("127.0.0.1", "192.168.1.20", "10.0.0.7", "fe80::1")
  expect sent_to(sender, request, 500).starts_with(`{"type":"unknown_item"`)
}

test "any other has to pad its request to a third of the reply's size" {
  sender = each("203.0.113.9", "2001:db8::1")
  expect sent_to(sender, request, 500) == `{"type":"pad","id":1,"size":189}`
  expect sent_to(sender, request.pad_end(188), 500) == `{"type":"pad","id":1,"size":189}`
  expect sent_to(sender, request.pad_end(189), 500).size == 567
}

test "a reply that no padding would make room for is an error" {
  expect sent_to(each("127.0.0.1", "203.0.113.9"), request, 30_000).contains("reply_too_large")
}

test "a stranger is never sent more than three times what they sent" (
  item: Text,
  id: Int?,
  name_size: u16,
) {
  datagram = json.encode(Request { id, block: "", item, language: none })
  expect sent_to("203.0.113.9", datagram, name_size).size <= 3 * datagram.size
}
