// Runs the real main on a simulated network and clock, and talks to it as an operator would.
import tasks
import server/scenarios { udp_connect_to, wait, write_bytes }
import ./main

pub fn with_server(ring: Str, scenario: fn()) { with_options(["--ring", ring], scenario) }

pub fn with_options(options: List<Text>, scenario: fn()) {
  scenarios.run(main.main, settings: ["--port", "8090"] + options, () => {
    connect("operator")
    scenario()
  })
}

pub fn connect(operator: Str) { udp_connect_to(operator, 8090) }

// Sends a datagram, and returns the reply, which is empty if none came.
pub fn send(datagram: [u8], operator: Str = "operator") -> Text {
  write_bytes(operator, datagram, 100ms).bytes().utf8_lossy()
}

// The reply that has these lines.
pub fn lines(expected: [Str]) -> Text { "{expected.join("\n")}\n" }

pub fn ticket_in(reply: Str) -> Text {
  ["ok", _, "armed", ticket, ..] = reply.words().list()[..] else panic("not armed: {reply}")
  ticket
}

// Returns the order's ticket.
pub fn arm(order: Str) -> Text { ticket_in(send("1 arm {order}")) }

// Arms an order and executes it, without waiting. Returns its ticket.
pub fn begin(order: Str) -> Text {
  ticket = arm(order)
  _ = send("2 execute {ticket}")
  ticket
}

// Arms an order, executes it, and waits until it's done.
pub fn command(order: Str) {
  ticket = begin(order)
  wait(200s)
  expect send("3 execute {ticket}") == "ok 3 done {ticket}\n"
}

pub fn commands(orders: [Str]) {
  for order in orders { command(order) }
}

// Two operators arm an order each, and execute them at once. One plan has to start, and the other
// operator has to be refused. Returns the position of the order that won, and its reply.
pub fn race(orders: [Str; 2]) -> (Size, Text) {
  tickets = orders.map(order => arm(order))
  for i in 0..2 { connect("operator-{i}") }
  replies = simulate(only: [], () => {
    tasks.map_index(2, i => send("2 execute {tickets[i]}", "operator-{i}"))
  })

  winner = replies.find_where(reply => reply.starts_with("ok 2 ")) else panic("none ran")
  expect replies[1 - winner] == "error 2 not-armed\n"
  (winner, replies[winner])
}

pub fn expect_refusal(order: Str, reason: Str) {
  expect send("1 arm {order}") == "error 1 {reason}\n"
}

// Arms an order, and returns its preview's lines, without the first.
pub fn preview_of(order: Str) -> List<Text> {
  preview = send("1 arm {order}")
  _ = ticket_in(preview)
  preview.lines()[1..].map(line => "{line}")
}

// The same, without the steps.
pub fn outline(order: Str) -> List<Text> {
  preview_of(order).filter(line => not line.starts_with("step "))
}

pub fn lines_of_kind(order: Str, kind: Str) -> List<Text> {
  preview_of(order).filter(line => line.starts_with("{kind} "))
}

pub fn steps_of_kind(order: Str, verbs: [Str]) -> List<Text> {
  lines_of_kind(order, "step").filter(line => verbs.any(verb => line.contains(" {verb} ")))
}

pub fn given_up(order: Str) -> List<Text> {
  preview_of(order).filter(line => line.ends_with(" indefinitely"))
}

pub fn moves(order: Str, channel: Str, amplifier: Str) -> Bool {
  lines_of_kind(order, "reroute {channel}").any(line => line.contains(" -> {amplifier} "))
}
