// These tests run the real main on a simulated network and clock.
import server/scenarios { checkpoint, send_sigterm, udp_connect_to, write_bytes }

with scenarios

fn with_server(ring: Str, scenario: fn()) {
  scenarios.run(main, settings: ["--port", "8090", "--ring", ring], () => {
    udp_connect_to("operator", 8090)
    scenario()
  })
}

// Sends a datagram, and returns the reply, which is empty if none came. Each takes about 100 ms.
fn send(datagram: [u8], operator: Str = "operator") -> Text {
  write_bytes(operator, datagram, 100ms).bytes().utf8_lossy()
}

fn lines(expected: [Str]) -> Text { "{expected.join("\n")}\n" }

test "telemetry reports the channels, the hardware and a channel's path" {
  with_server("Ann,spare,Bob", () => {
    expect send("7 status\n")
      == lines(["ok 7 status", "C1 Ann A1 0.25dB in-service", "C3 Bob A3 0.25dB in-service"])
    expect send("8 hardware") == lines([
      "ok 8 hardware",
      "I1 straight powered | A1 transmitting | O1 straight powered",
      "I2 straight | A2 off | O2 straight",
      "I3 straight powered | A3 transmitting | O3 straight powered",
    ])
    expect send("9 trace C3") == lines([
      "ok 9 trace",
      "C3 Bob A3 0.25dB in-service",
      "I3 outer -> amplifier",
      "A3 transmitting",
      "O3 amplifier -> outer",
      "ends antenna C3",
      "margin 1.75dB",
    ])
    expect send("10 trace C2") == "error 10 no-such-unit\n"
    expect send("11 trace C4") == "error 11 no-such-unit\n"
  })
}

test "only a datagram that begins with a number gets a reply" {
  with_server("Ann,spare", () => {
    expect send("1 dance").starts_with("error 1 bad-request")
    expect send("status") == ""
    expect send(send("1 dance")) == ""
    expect send(send("1 status")) == ""
    expect send([0, 1, 255]) == ""
    expect send("1 status{" ".repeat(248)}").starts_with("ok 1 ")
    expect send("1 status{" ".repeat(249)}") == ""
  })
}

test "the server stops when it's told to" {
  with_server("Ann,spare", () => {
    since = checkpoint()
    send_sigterm()
    expect since.exit_codes() == [0]
  })
}
