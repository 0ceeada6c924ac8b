// MACHINE_KEYS=NAME:KEY,... observers --listen HOST:PORT
//
// A CoAP server where members observe the readings of a workshop's machines.
import cli
import io
import net
import serving
import tasks
import server/config
import ./hub { Hub }

// CoAP expects a message to fit in 1,152 bytes. A datagram over this size is dropped.
const max_datagram_size = 2048

data Options is cli.Cli {
  listen: net.Address,  // where to receive datagrams. CoAP's usual port is 5683
}

// Returns once it's canceled, or if the socket fails.
fn serve(socket: net.Socket, keys: config.Tokens) {
  var server = Hub(keys)
  while tasks.yield_now() {
    var bytes = List<u8>()
    match Udp.receive(socket, edit bytes, max_datagram_size) {
      :ok(_, sender) => if server.receive(sender, bytes, Clock.monotonic()) is some(reply) {
        _ = Udp.reply(socket, sender, reply.encode())
      }
      :refused | :timed_out => {}
      :closed | :canceled | :malformed => return
    }
  }
}

// The exit code is 2 for a bad option or setting, and 1 for any other failure.
fn main() -> u8 {
  Options { listen: address } = cli.read<Options>("observers")
  keys = config.tokens_from_env("MACHINE_KEYS")
  _serving = serving.begin()
  socket = net.listen_udp(address.host, address.port)
  Console.line("listening on {address}")
  was_told_to_stop = tasks.cancel_when(
    () => {
      serve(socket, keys)
      tasks.is_canceled()
    },
    () => { _ = Signal.wait_for_term() },
  )

  if was_told_to_stop { 0 } else { io.report(1, "observers: the socket failed") }
}
