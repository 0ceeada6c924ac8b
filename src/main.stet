// MACHINE_KEYS=NAME:KEY,... observers --listen HOST:PORT
//
// A CoAP server where members observe the readings of a workshop's machines.

// One task owns all of the state, so a panic would end the server.
must only panic explicitly

import cli
import io
import net
import serving
import tasks
import server/config
import ./hub { Hub }
import ./message { Message }

// CoAP expects a message to fit in 1,152 bytes. A datagram over this size is dropped.
const max_datagram_size = 2048
const send_timeout = 100ms

data Options is cli.Cli {
  listen: net.Address,  // where to receive datagrams. CoAP's usual port is 5683
}

// A datagram that can't be sent promptly is as good as lost, which the protocol allows for.
fn transmit(socket: net.Socket, to: net.Peer, sent: Message) {
  claim any Udp.reply(_, peer, bytes) returned _ { peer == to and bytes == sent.encode() }

  _ = tasks.limit_waits(send_timeout, () => Udp.reply(socket, to, sent.encode()))
}

type Arrival = from(net.Peer) | nothing | ended

fn receive(socket: net.Socket, edit bytes: List<u8>, wait: Duration) -> Arrival {
  if wait <= 0s {
    return match Udp.receive_now(socket, edit bytes, max_datagram_size) {
      :ok(_, sender) => :from(sender)
      :empty | :refused => :nothing
      :closed => :ended
    }
  }

  // Time that runs out can look like a cancel here, so `serve` checks for a real one.
  match tasks.limit_waits(wait, () => Udp.receive(socket, edit bytes, max_datagram_size)) {
    :ok(_, sender) => :from(sender)
    :refused | :timed_out | :canceled => :nothing
    :closed | :malformed => :ended
  }
}

// Sends one notice and takes one datagram in turn, so that a burst of either can't hold up the
// other. Returns once it's canceled, or if the socket fails.
fn serve(socket: net.Socket, keys: config.Tokens) {
  // Whatever the hub counts as sent is handed to the socket.
  claim after Hub.wake_next returned some((client, notice)) {
    transmit(to: client, sent: notice) called
  }

  claim after Hub.receive(sender: asker) returned some(answer) {
    transmit(to: asker, sent: answer) called
  }

  // No wait for a datagram runs past the hub's next deadline.
  claim before receive(_, _, wait) {
    last Hub.next_deadline returned deadline
      and last Clock.monotonic returned now
      and if deadline is some(due) { wait <= due - now } else { true }
  }

  // With 1970 as their epoch, Observe numbers go on rising across a restart.
  var server = Hub(keys, Clock.monotonic() - (Clock.now() - Moment.epoch()))
  while tasks.yield_now() {
    if server.wake_next(Clock.monotonic()) is some((client, notice)) {
      transmit(socket, client, notice)
    }

    var bytes = List<u8>()
    wait = if server.next_deadline() is some(due) { due - Clock.monotonic() } else { forever }
    match receive(socket, edit bytes, wait) {
      :from(sender) => if server.receive(sender, bytes, Clock.monotonic()) is some(reply) {
        transmit(socket, sender, reply)
      }
      :nothing => {}
      :ended => return
    }
  }
}

// The exit code is 2 for a bad option or setting, and 1 for any other failure.
fn main() -> u8 {
  Options { listen: address } = cli.read<Options>("observers")
  keys = config.tokens_from_env("MACHINE_KEYS")
  _serving = serving.begin()
  socket = net.listen_udp(address.host, address.port)
  Console.line("listening on {address}")
  was_told_to_stop = tasks.cancel_when(
    () => {
      serve(socket, keys)
      tasks.is_canceled()
    },
    () => { _ = Signal.wait_for_term() },
  )

  if was_told_to_stop { 0 } else { io.report(1, "observers: the socket failed") }
}
