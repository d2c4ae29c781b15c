// trash-day --listen HOST:PORT --rules FILE
//
// A UDP server that tells neighborhood displays how to dispose of an item, and when it's next
// collected.

import cli
import io
import net
import serving
import settings
import tasks
import ./advice
import ./protocol
import ./rulebook { Rulebook }
import ./rules_file { RulesFile }

data Options is cli.Cli {
  listen: net.Address,  // where displays send their requests
  rules: cli.File,      // the association's rules, as JSON
}

data Datagram { sender: net.Peer, bytes: List<u8> }

fn next_datagram(socket: net.Socket) -> tasks.Next<Datagram> {
  var bytes = List<u8>()
  match Udp.receive(socket, edit bytes, protocol.max_request_size) {
    :ok(_, sender) => :ok(Datagram { sender, bytes })
    :refused | :timed_out => :not_yet
    :closed | :canceled | :malformed => :done
  }
}

fn handle_datagram(socket: net.Socket, book: Rulebook, datagram: Datagram) {
  sender = datagram.sender.endpoint() else return  // One with no address can't be replied to.
  reply = protocol.respond(
    sender.address,
    datagram.bytes,
    request => advice.advise(book, request, Clock.now()),
  ) else return

  // A reply that can't be sent is like one that's lost on the way: the display asks again.
  _ = Udp.reply(socket, datagram.sender, reply)
}

// Returns true if it was told to stop, and false if the socket failed.
fn serve(socket: net.Socket, book: Rulebook) -> Bool {
  tasks.workers<Datagram>(
    limits: tasks.request_limits,
    () => next_datagram(socket),
    datagram => handle_datagram(socket, book, datagram),
  )
  tasks.is_canceled()
}

fn load_rules(path: Path) -> Rulebook {
  file = settings.json_file<RulesFile>(path)
  Rulebook(file) catch mistake { fail settings.invalid("--rules", mistake.message) }
}

// The exit code is 2 for a bad option or rules file, and 1 for any other failure.
fn main() -> u8 {
  Options { listen: address, rules } = cli.read<Options>("trash-day")
  book = load_rules(rules.path())
  _serving = serving.begin()
  socket = net.listen_udp(address.host, address.port)
  Log.line("collections are known through {book.file.calendar_ends}")
  port = LocalPort.of_socket(socket) else Int(address.port)
  Console.line("listening on {address.line_with_port(port)}")
  was_told_to_stop =
    tasks.cancel_when(() => serve(socket, book), () => { _ = Signal.wait_for_term() })
  if was_told_to_stop { 0 } else { io.report(1, "trash-day: the socket failed") }
}
