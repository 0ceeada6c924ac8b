// observers --listen HOST:PORT
//
// A CoAP server where members observe the readings of a workshop's machines.
import cli
import io
import net
import serving
import tasks
import ./message { Message }

// CoAP expects a message to fit in 1,152 bytes. A datagram over this size is dropped.
const max_datagram_size = 2048

data Options is cli.Cli {
  listen: net.Address,  // where to receive datagrams. CoAP's usual port is 5683
}

// A confirmable message that can't be used gets a reset, which is also the answer to a ping.
fn reply_to(bytes: [u8]) -> Message? {
  received = message.decode(bytes) catch e {
    :malformed(:confirmable, id) = e else return none
    return Message { kind: :reset, id }
  }

  if received.kind is :confirmable { Message { kind: :reset, id: received.id } } else { none }
}

// Returns once it's canceled, or if the socket fails.
fn serve(socket: net.Socket) {
  while tasks.yield_now() {
    var bytes = List<u8>()
    match Udp.receive(socket, edit bytes, max_datagram_size) {
      :ok(_, sender) => if reply_to(bytes) is some(reply) {
        _ = Udp.reply(socket, sender, reply.encode())
      }
      :refused | :timed_out => {}
      :closed | :canceled | :malformed => return
    }
  }
}

// The exit code is 2 for a bad option, and 1 for any other failure.
fn main() -> u8 {
  Options { listen: address } = cli.read<Options>("observers")
  _serving = serving.begin()
  socket = net.listen_udp(address.host, address.port)
  Console.line("listening on {address}")
  was_told_to_stop = tasks.cancel_when(
    () => {
      serve(socket)
      tasks.is_canceled()
    },
    () => { _ = Signal.wait_for_term() },
  )

  if was_told_to_stop { 0 } else { io.report(1, "observers: the socket failed") }
}
