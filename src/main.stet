// amplifier-ring --port PORT [--ring NAME,NAME,spare,…] [--warmup 180s]
//                [--protected C3,C8] [--preemptible C1,C12]
//
// Simulates a satellite's ring of amplifiers, and answers its ground operators over UDP.
//
// It listens only on this machine. On an open network a sender's address can be forged, and replies
// that are much larger than their requests could be used to flood someone else.

import cli
import net
import serving
import shared_state { SharedState }
import tasks
import ./controller { Controller, Ticket }
import ./layout { Layout, default_layout, layout_help }
import ./notation { parse_channel }
import ./payload { Class, Payload }
import ./plan { Warmup }
import ./protocol

const host: Host = "127.0.0.1"
const max_request_size = 256

shared port Satellite = SharedState<Controller>

data Options is cli.Cli {
  port: net.Port,               // where to listen, on this machine
  ring: Text = default_layout,  // each station's customer, or "spare"
  warmup: Warmup = 180s,        // how long a cold amplifier takes to warm up
  protected: List<Text>,        // the channels that start as protected, such as C3,C8
  preemptible: List<Text>,      // the channels that start as preemptible
}

const classes_help =
  "--protected and --preemptible take the ring's channels, such as C3,C8, and each only once"

// Returns none if an entry isn't one of the ring's channels, or a channel is named twice.
fn first_payload(layout: Layout, options: Options) -> Payload? {
  var payload = Payload(layout), named = Set<Size>()
  for (class, lists) in [
    (Class.protected, options.protected),
    (Class.preemptible, options.preemptible),
  ] {
    for entry in lists.flat_map(list => list.split(',').list()) {
      channel = try parse_channel(entry)
      if not named.add(channel) { return none }
      payload = try payload.after(:class(channel, class))
    }
  }

  payload
}

data Datagram { sender: net.Peer, bytes: List<u8> }

data SocketFailed {}

fn next_datagram(socket: net.Socket) -> tasks.Next<Datagram> {
  var bytes = List<u8>()

  // A longer datagram is dropped.
  match Udp.receive(socket, edit bytes, max_request_size) {
    :ok(_, sender) => :ok(Datagram { sender, bytes })
    :refused | :timed_out => :not_yet
    :closed | :canceled | :malformed => :done
  }
}

fn handle_datagram(socket: net.Socket, layout: Layout, datagram: Datagram) {
  reply = shared_state.change(Satellite, (controller, _) => {
    protocol.answer(layout, edit controller, datagram.bytes, Clock.monotonic())
  }) else return

  // Any request may be repeated, so an operator who gets no reply asks again.
  _ = Udp.reply(socket, datagram.sender, reply)
}

// Returns true if it was canceled, and false if the socket failed.
fn serve(socket: net.Socket, layout: Layout) -> Bool {
  tasks.workers<Datagram>(
    limits: tasks.request_limits,
    () => next_datagram(socket),
    datagram => handle_datagram(socket, layout, datagram),
  )
  tasks.is_canceled()
}

// The exit code is 2 for a bad option, and 1 for any other failure.
fn main() {
  options = cli.read<Options>("amplifier-ring")
  layout = Layout.parse(options.ring) else fail cli.invalid("amplifier-ring", layout_help)
  payload = first_payload(layout, options) else fail cli.invalid("amplifier-ring", classes_help)
  _serving = serving.begin()
  socket = net.listen_udp(host, options.port)
  port = LocalPort.of_socket(socket) else fail SocketFailed {}
  Console.line("listening on {host}:{port}")

  // Tickets start at random, so that one from before a restart is unlikely to name a new plan.
  first_ticket = Ticket(100_000 + Random.below(800_000))
  with Satellite = shared_state.new(Controller(payload, options.warmup, first_ticket)) {
    was_told_to_stop =
      tasks.cancel_when(() => serve(socket, layout), () => { _ = Signal.wait_for_term() })
    if not was_told_to_stop { fail SocketFailed {} }
  }
}
