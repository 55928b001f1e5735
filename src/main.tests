// Short tests of the protocol and its races, run through the real main. story.tests has a long
// rehearsal, and client.tests the helpers that both use.
import server/scenarios { checkpoint, kill, move_clock, send_sigterm, start, wait }
import ./client {
  arm, begin, command, commands, connect, expect_refusal, lines, preview_of, race, send, ticket_in,
  with_options, with_server,
}

with scenarios

test "telemetry reports the channels, the hardware and a channel's path" {
  with_server("Ann,spare,Bob", () => {
    expect send("7 status\n")
      == lines(["ok 7 idle", "C1 Ann A1 0.25dB in-service", "C3 Bob A3 0.25dB in-service"])
    expect send("8 hardware") == lines([
      "ok 8 hardware",
      "I1 straight powered | A1 transmitting | O1 straight powered",
      "I2 straight | A2 off | O2 straight",
      "I3 straight powered | A3 transmitting | O3 straight powered",
    ])
    expect send("9 trace C3") == lines([
      "ok 9 trace",
      "C3 Bob A3 0.25dB in-service",
      "I3 outer -> amplifier",
      "A3 transmitting",
      "O3 amplifier -> outer",
      "ends antenna C3",
      "margin 1.75dB",
    ])
    expect send("10 trace C2") == "error 10 no-such-unit\n"
    expect send("11 trace C4") == "error 11 no-such-unit\n"
  })
}

test "a failure is previewed, and happens only when it's executed" {
  with_server("Ann,spare", () => {
    preview = send("1 arm fail A1")
    ticket = ticket_in(preview)
    expect preview == lines([
      "ok 1 armed {ticket}",
      "service 1 -> 0 of 1",
      "interrupt C1 Ann indefinitely",
      "step 0.0s fail A1",
    ])
    expect send("2 status") == lines(["ok 2 idle", "C1 Ann A1 0.25dB in-service"])
    expect send("3 execute {ticket}") == "ok 3 done {ticket}\n"
    expect send("4 status") == lines(["ok 4 idle", "C1 Ann A1 0.25dB amplifier-failed"])
  })
}

test "a class changes when its order is executed, at once, and no signal does" {
  with_server("Ann,spare,Bob", () => {
    command("mute C3")
    telemetry = [send("1 status"), send("1 hardware")]
    (channel, class) = (each("C1", "C3"), each("protected", "preemptible"))
    preview = send("2 arm class {channel} {class}")
    ticket = ticket_in(preview)
    expect preview
      == lines(["ok 2 armed {ticket}", "service 1 -> 1 of 2", "step 0.0s class {channel} {class}"])
    expect send("3 classes") == lines(["ok 3 classes", "C1 Ann standard", "C3 Bob standard"])
    expect send("4 execute {ticket}") == "ok 4 done {ticket}\n"

    (first, third) = if channel == "C1" { (class, "standard") } else { ("standard", class) }
    expect send("5 classes") == lines(["ok 5 classes", "C1 Ann {first}", "C3 Bob {third}"])
    expect [send("1 status"), send("1 hardware")] == telemetry
  })
}

test "the options give the first classes, and none is lost if an option is repeated" {
  protected: List<Text> = each(["--protected", "C4,C1"], ["--protected", "C1", "--protected", "C4"])
  with_options(["--ring", "Ann,Bob,Cy,Di", "--preemptible", "C2"] + protected, () => {
    expect send("1 classes") == lines([
      "ok 1 classes",
      "C1 Ann protected",
      "C2 Bob preemptible",
      "C3 Cy standard",
      "C4 Di protected",
    ])
  })
}

test "a class order is refused as other orders are" {
  with_server("Ann,spare", () => {
    expect send("1 arm class C1 standard") == "error 1 already-so\n"
    for channel in ["C2", "C3"] {
      expect send("2 arm class {channel} standard") == "error 2 no-such-unit\n"
    }

    for words in ["C1 gold", "C1", "A1 protected", "C1 protected now"] {
      expect send("3 arm class {words}") == "error 3 bad-request\n"
    }

    _ = begin("warm A2")
    expect send("5 arm class C1 protected") == "error 5 busy\n"
    expect send("6 classes") == lines(["ok 6 classes", "C1 Ann standard"])
  })
}

test "the interlocks refuse an order when it's armed" {
  with_server("Ann,spare,spare", () => {
    expect send("1 arm turn I1 up") == "error 1 switch-powered\n"
    expect send("2 arm turn O1 down") == "error 2 switch-powered\n"
    commands(["warm A2", "turn O2 down", "turn O3 up", "jam O3"])
    expect send("3 arm transmit A2") == "error 3 no-load\n"
    expect send("4 arm turn O3 down") == "error 4 switch-jammed\n"
    expect send("5 hardware").ends_with("I3 straight | A3 off | O3 up jammed\n")
  })
}

test "a warmup can be polled and canceled, whatever the wall clock does" {
  with_server("Ann,spare", () => {
    ticket = arm("warm A2")
    expect send("2 execute {ticket}") == "ok 2 running {ticket} step 1 of 1 180.0s left\n"
    move_clock(1h)
    wait(100s)
    expect send("3 status").starts_with("ok 3 running {ticket} step 1 of 1 80.0s left\n")
    expect send("4 arm mute C1") == "error 4 busy\n"
    expect send("4 arm preempt C9") == "error 4 busy\n"
    expect send("5 cancel {ticket}") == "ok 5 canceled {ticket}\n"
    expect send("6 execute {ticket}") == "ok 6 canceled {ticket}\n"
    wait(100s)
    expect send("7 hardware").contains("A2 off")
  })
}

test "a recovery is previewed, runs on its schedule, and can't be stopped halfway" {
  with_server(default_layout, () => {
    command("fail A3")
    preview = send("1 arm recover")
    ticket = ticket_in(preview)
    expect preview == lines([
      "ok 1 armed {ticket}",
      "service 11 -> 12 of 12",
      "reroute C3 Cobalt A3 0.25dB amplifier-failed -> A5 1.65dB in-service",
      "reroute C5 Ember A5 0.25dB in-service -> A6 0.95dB in-service",
      "interrupt C5 Ember 1.3s",
      "step 180.0s warm A6",
      "step 180.5s turn I6 up",
      "step 181.0s turn O6 up",
      "step 181.1s mute C5",
      "step 181.6s turn I5 up",
      "step 181.7s standby A5",
      "step 182.2s turn O5 up",
      "step 182.3s transmit A6",
      "step 182.4s unmute C5",
      "step 182.5s mute C3",
      "step 183.0s turn I3 up",
      "step 183.5s turn O3 up",
      "step 183.6s transmit A5",
      "step 183.7s unmute C3",
    ])
    expect send("1 arm recover") == preview

    _ = send("2 execute {ticket}")
    wait(180s)
    expect send("3 status").contains("\nC5 Ember A5 0.25dB in-service\n")
    expect send("4 cancel {ticket}") == "error 4 too-late\n"
    wait(1.5s)
    expect send("5 status").contains("\nC5 Ember A5 0.25dB muted\n")
    wait(2.2s)
    expect send("6 status").count("in-service") == 12
    expect send("7 execute {ticket}") == "ok 7 done {ticket}\n"
    expect send("8 arm recover") == "error 8 nothing-to-recover\n"
  })
}

test "a shuffle is undone from the repaired end, and never through a jammed switch" {
  with_server(default_layout, () => {
    first = send("1 status")
    commands(["fail A3", "recover", "repair A3", "jam O3"])
    expect send("1 arm home C5") == lines(["error 1 switch-powered", "power I5 C3"])
    expect_refusal("home C3", "switch-jammed")
    commands(["unjam O3", "home C3", "home C5"])
    expect send("1 status") == first
  })
}

test "a channel's own amplifier doesn't keep it from going home" {
  with_server(default_layout, () => {
    first = send("1 status")
    commands(["fail A3", "recover", "repair A3", "home C3", "transmit A5", "home C5"])

    expect send("1 status") == first
  })
}

test "a blocked move home says what's in the way" {
  with_options(["--protected", "C3", "--preemptible", "C2"], () => {
    commands(["fail A6", "fail A11", "fail A15", "fail A3", "preempt", "repair A3"])

    expect send("1 arm home C3") == lines(["error 1 switch-powered", "power I3 C2"])
    commands(["mute C2", "home C3", "unmute C2", "home C2"])
    expect send("1 status").count(" 0.25dB in-service\n") == 12
  })
}

test "a preview says plainly that a muted customer will lose its path" {
  with_server(default_layout, () => {
    commands(["fail A3", "recover", "mute C3", "standby A5"])
    expect preview_of("home C5").has("strand C3 Cobalt")
    commands(["home C5", "unmute C3"])
    expect send("1 status").contains("\nC3 Cobalt A6 2.35dB amplifier-idle\n")
  })
}

test "a customer whose spare is warm doesn't wait for another's warmup" {
  with_options(["--protected", "C5", "--preemptible", "C10"], () => {
    commands(["warm A6", "fail A5", "fail A10"])
    expect preview_of("recover").has("step 2.3s unmute C5")
    ticket = begin("recover")
    wait(2.3s)
    expect send("3 status").contains("\nC5 Ember A6 0.95dB in-service\n")
    expect send("4 cancel {ticket}") == "error 4 too-late\n"
  })
}

test "an amplifier takes the warmup that the option gives" {
  with_options(["--warmup", "7.5s"], () => {
    ticket = arm("warm A6")
    expect send("2 execute {ticket}") == "ok 2 running {ticket} step 1 of 1 7.5s left\n"
    wait(7s)
    expect send("3 hardware").contains(" A6 off ")
    wait(0.5s)
    expect send("4 hardware").contains(" A6 standby ")
  })
}

test "a recovery of one channel leaves another that's lost alone" {
  with_server("Ann,spare,Bob,spare", () => {
    commands(["fail A1", "fail A3"])
    (chosen, other) = each((1, 3), (3, 1))
    command("recover C{chosen}")
    expect send("1 trace C{chosen}").contains(" 0.95dB in-service\n")
    expect send("2 trace C{other}").contains(" A{other} 0.25dB amplifier-failed\n")
  })
}

test "a recovery's preview names who stays dark, asked for or not, but nobody who's muted" {
  with_options(
    ["--ring", "Ann,Bob,Cy,Di,spare", "--protected", "C3", "--preemptible", "C1"],
    () => {
      commands(["fail A1", "fail A2", "fail A3", "standby A4", "mute C2"])
      preview = send("1 arm recover C4")
      expect preview == lines([
        "ok 1 armed {ticket_in(preview)}",
        "service 0 -> 1 of 4",
        "dark C1 Ann preemptible",
        "dark C3 Cy protected",
        "step 0.1s transmit A4",
      ])
      expect not send("2 arm transmit A4").contains("dark")
    },
  )
}

test "a ticket from before a restart doesn't start a plan that was armed after it" {
  with_server("Ann,spare", () => {
    ticket = arm("warm A2")
    kill()
    start([])
    connect("another")
    _ = ticket_in(send("2 arm fail A1", "another"))
    expect send("3 execute {ticket}", "another") == "error 3 not-armed\n"
  })
}

test "a recovery that was armed before another failure can't be executed" {
  with_server("Ann,spare", () => {
    command("fail A1")
    ticket = arm("recover C1")
    command("fail A2")
    expect send("2 execute {ticket}") == "error 2 not-armed\n"
    expect send("3 arm recover C1") == "error 3 no-route\n"
  })
}

// Each of these orders is safe alone. After the `transmit`, the `turn` would be under power.
test "when operators execute at once, only one of their plans runs" {
  with_server("Ann,spare", () => {
    command("warm A2")
    (winner, reply) = race(["transmit A2", "turn O2 up"])
    expect reply.starts_with("ok 2 running")
    wait(1s)
    outcomes = ["A2 transmitting | O2 straight powered\n", "A2 standby | O2 up\n"]
    expect send("3 hardware").ends_with(outcomes[winner])
  })
}

test "a preemption races a change of class, and never cuts a channel that has become standard" {
  with_options(["--ring", "Ann,Bob", "--protected", "C1", "--preemptible", "C2"], () => {
    command("fail A1")
    (winner, _) = race(["preempt", "class C2 standard"])
    wait(10s)
    expect send("3 classes").contains("C2 Bob standard") == (winner == 1)
    expect send("4 status").contains("C2 Bob A2 0.25dB in-service") == (winner == 1)
  })
}

test "a move home races a failure, and never leaves a working spare for a failed amplifier" {
  with_server("Ann,spare", () => {
    commands(["fail A1", "recover", "repair A1"])
    (winner, _) = race(["home C1", "fail A1"])
    wait(200s)
    outcomes = ["C1 Ann A1 0.25dB in-service", "C1 Ann A2 0.95dB in-service"]
    expect send("3 status") == lines(["ok 3 idle", outcomes[winner]])
  })
}

test "only a datagram that begins with a number gets a reply" {
  with_server("Ann,spare", () => {
    expect send("1 dance").starts_with("error 1 bad-request")
    expect send("status") == ""
    expect send(send("1 dance")) == ""
    expect send(send("1 status")) == ""
    expect send([0, 1, 255]) == ""
    expect send("1 status{" ".repeat(248)}").starts_with("ok 1 ")
    expect send("1 status{" ".repeat(249)}") == ""
  })
}

test "a request's number may be too large for 64 bits" {
  with_server("Ann,spare", () => {
    for number in ["18446744073709551616", "9".repeat(249)] {
      expect send("{number} status") == lines(["ok {number} idle", "C1 Ann A1 0.25dB in-service"])
    }
  })
}

test "the server stops when it's told to" {
  with_server("Ann,spare", () => {
    since = checkpoint()
    send_sigterm()
    expect since.exit_codes() == [0]
  })
}
