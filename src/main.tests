// These tests run the real main on a simulated network and clock.
import server/scenarios { checkpoint, send_sigterm, udp_connect_to, write_bytes }

with scenarios

fn with_server(ring: Str, scenario: fn()) {
  scenarios.run(main, settings: ["--port", "8090", "--ring", ring], () => {
    udp_connect_to("operator", 8090)
    scenario()
  })
}

// Sends a datagram, and returns the reply, which is empty if none came. Each takes about 100 ms.
fn send(datagram: [u8], operator: Str = "operator") -> Text {
  write_bytes(operator, datagram, 100ms).bytes().utf8_lossy()
}

test "status lists the channels" {
  with_server("Ann,spare,Bob", () => {
    expect send("7 status\n") == "ok 7 status\nC1 Ann\nC3 Bob\n"
  })
}

test "only a datagram that begins with a number gets a reply" {
  with_server("Ann,spare", () => {
    expect send("1 dance").starts_with("error 1 bad-request")
    expect send("status") == ""
    expect send(send("1 dance")) == ""
    expect send(send("1 status")) == ""
    expect send([0, 1, 255]) == ""
    expect send("1 status{" ".repeat(248)}").starts_with("ok 1 ")
    expect send("1 status{" ".repeat(249)}") == ""
  })
}

test "the server stops when it's told to" {
  with_server("Ann,spare", () => {
    since = checkpoint()
    send_sigterm()
    expect since.exit_codes() == [0]
  })
}
