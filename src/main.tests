// These tests run the real main on a simulated network and clock.
import server/scenarios { checkpoint, kill, move_clock, send_sigterm, start, wait }
import ./client {
  arm, begin, command, commands, connect, expect_refusal, given_up, lines, lines_of_kind, moves,
  outline, preview_of, race, send, ticket_in, with_options, with_server,
}

with scenarios

test "telemetry reports the channels, the hardware and a channel's path" {
  with_server("Ann,spare,Bob", () => {
    expect send("7 status\n")
      == lines(["ok 7 idle", "C1 Ann A1 0.25dB in-service", "C3 Bob A3 0.25dB in-service"])
    expect send("8 hardware") == lines([
      "ok 8 hardware",
      "I1 straight powered | A1 transmitting | O1 straight powered",
      "I2 straight | A2 off | O2 straight",
      "I3 straight powered | A3 transmitting | O3 straight powered",
    ])
    expect send("9 trace C3") == lines([
      "ok 9 trace",
      "C3 Bob A3 0.25dB in-service",
      "I3 outer -> amplifier",
      "A3 transmitting",
      "O3 amplifier -> outer",
      "ends antenna C3",
      "margin 1.75dB",
    ])
    expect send("10 trace C2") == "error 10 no-such-unit\n"
    expect send("11 trace C4") == "error 11 no-such-unit\n"
  })
}

test "a failure is previewed, and happens only when it's executed" {
  with_server("Ann,spare", () => {
    preview = send("1 arm fail A1")
    ticket = ticket_in(preview)
    expect preview == lines([
      "ok 1 armed {ticket}",
      "service 1 -> 0 of 1",
      "interrupt C1 Ann indefinitely",
      "step 0.0s fail A1",
    ])
    expect send("2 status") == lines(["ok 2 idle", "C1 Ann A1 0.25dB in-service"])
    expect send("3 execute {ticket}") == "ok 3 done {ticket}\n"
    expect send("4 status") == lines(["ok 4 idle", "C1 Ann A1 0.25dB amplifier-failed"])
  })
}

test "a class changes when its order is executed, at once, and no signal does" {
  with_server("Ann,spare,Bob", () => {
    command("mute C3")
    telemetry = [send("1 status"), send("1 hardware")]
    (channel, class) = (each("C1", "C3"), each("protected", "preemptible"))
    preview = send("2 arm class {channel} {class}")
    ticket = ticket_in(preview)
    expect preview
      == lines(["ok 2 armed {ticket}", "service 1 -> 1 of 2", "step 0.0s class {channel} {class}"])
    expect send("3 classes") == lines(["ok 3 classes", "C1 Ann standard", "C3 Bob standard"])
    expect send("4 execute {ticket}") == "ok 4 done {ticket}\n"

    (first, third) = if channel == "C1" { (class, "standard") } else { ("standard", class) }
    expect send("5 classes") == lines(["ok 5 classes", "C1 Ann {first}", "C3 Bob {third}"])
    expect [send("1 status"), send("1 hardware")] == telemetry
  })
}

test "the options give the first classes, and none is lost if an option is repeated" {
  protected: List<Text> = each(["--protected", "C4,C1"], ["--protected", "C1", "--protected", "C4"])
  with_options(["--ring", "Ann,Bob,Cy,Di", "--preemptible", "C2"] + protected, () => {
    expect send("1 classes") == lines([
      "ok 1 classes",
      "C1 Ann protected",
      "C2 Bob preemptible",
      "C3 Cy standard",
      "C4 Di protected",
    ])
  })
}

test "a class order is refused as other orders are" {
  with_server("Ann,spare", () => {
    expect send("1 arm class C1 standard") == "error 1 already-so\n"
    for channel in ["C2", "C3"] {
      expect send("2 arm class {channel} standard") == "error 2 no-such-unit\n"
    }

    for words in ["C1 gold", "C1", "A1 protected", "C1 protected now"] {
      expect send("3 arm class {words}") == "error 3 bad-request\n"
    }

    _ = begin("warm A2")
    expect send("5 arm class C1 protected") == "error 5 busy\n"
    expect send("6 classes") == lines(["ok 6 classes", "C1 Ann standard"])
  })
}

test "the interlocks refuse an order when it's armed" {
  with_server("Ann,spare,spare", () => {
    expect send("1 arm turn I1 up") == "error 1 switch-powered\n"
    expect send("2 arm turn O1 down") == "error 2 switch-powered\n"
    commands(["warm A2", "turn O2 down", "turn O3 up", "jam O3"])
    expect send("3 arm transmit A2") == "error 3 no-load\n"
    expect send("4 arm turn O3 down") == "error 4 switch-jammed\n"
    expect send("5 hardware").ends_with("I3 straight | A3 off | O3 up jammed\n")
  })
}

test "a warmup can be polled and canceled, whatever the wall clock does" {
  with_server("Ann,spare", () => {
    ticket = arm("warm A2")
    expect send("2 execute {ticket}") == "ok 2 running {ticket} step 1 of 1 180.0s left\n"
    move_clock(1h)
    wait(100s)
    expect send("3 status").starts_with("ok 3 running {ticket} step 1 of 1 80.0s left\n")
    expect send("4 arm mute C1") == "error 4 busy\n"
    expect send("4 arm preempt C9") == "error 4 busy\n"
    expect send("5 cancel {ticket}") == "ok 5 canceled {ticket}\n"
    expect send("6 execute {ticket}") == "ok 6 canceled {ticket}\n"
    wait(100s)
    expect send("7 hardware").contains("A2 off")
  })
}

test "a recovery is previewed, runs on its schedule, and can't be stopped halfway" {
  with_server(default_layout, () => {
    command("fail A3")
    preview = send("1 arm recover")
    ticket = ticket_in(preview)
    expect preview == lines([
      "ok 1 armed {ticket}",
      "service 11 -> 12 of 12",
      "reroute C3 Cobalt A3 0.25dB amplifier-failed -> A5 1.65dB in-service",
      "reroute C5 Ember A5 0.25dB in-service -> A6 0.95dB in-service",
      "interrupt C5 Ember 1.3s",
      "step 180.0s warm A6",
      "step 180.5s turn I6 up",
      "step 181.0s turn O6 up",
      "step 181.1s mute C5",
      "step 181.6s turn I5 up",
      "step 181.7s standby A5",
      "step 182.2s turn O5 up",
      "step 182.3s transmit A6",
      "step 182.4s unmute C5",
      "step 182.5s mute C3",
      "step 183.0s turn I3 up",
      "step 183.5s turn O3 up",
      "step 183.6s transmit A5",
      "step 183.7s unmute C3",
    ])
    expect send("1 arm recover") == preview

    _ = send("2 execute {ticket}")
    wait(180s)
    expect send("3 status").contains("\nC5 Ember A5 0.25dB in-service\n")
    expect send("4 cancel {ticket}") == "error 4 too-late\n"
    wait(1.5s)
    expect send("5 status").contains("\nC5 Ember A5 0.25dB muted\n")
    wait(2.2s)
    expect send("6 status").count("in-service") == 12
    expect send("7 execute {ticket}") == "ok 7 done {ticket}\n"
    expect send("8 arm recover") == "error 8 nothing-to-recover\n"
  })
}

test "contracts are honored as the spares run out" {
  with_options(["--protected", "C3,C8", "--preemptible", "C1,C12"], () => {
    classes = send("1 classes")
    expect classes.lines().size == 13 and classes.starts_with(lines([
      "ok 1 classes",
      "C1 Aurora preemptible",
      "C2 Borealis standard",
      "C3 Cobalt protected",
    ]))
    expect_refusal("class C3 protected", "already-so")
    expect_refusal("class C6 protected", "no-such-unit")
    expect_refusal("class C3 gold", "bad-request")
    expect_refusal("preempt", "nothing-to-recover")
    expect_refusal("preempt C3", "nothing-to-recover")
    expect_refusal("preempt C5", "not-protected")
    expect_refusal("preempt C6", "no-such-unit")

    // The preemptible C1 is moved sooner than the standard C5, and isn't given up to save a warmup.
    command("fail A3")
    expect send("1 arm preempt").lines()[1..] == send("1 arm recover").lines()[1..]
    expect send("1 arm recover").contains(" warm A15\n")
    expect outline("recover") == [
      "service 11 -> 12 of 12",
      "reroute C1 Aurora A1 0.25dB in-service -> A15 0.95dB in-service",
      "reroute C3 Cobalt A3 0.25dB amplifier-failed -> A1 1.65dB in-service",
      "interrupt C1 Aurora 1.3s",
    ]
    command("recover")

    // The last spare goes to the protected C8, though C7 would lose less.
    commands(["fail A13", "recover"])
    expect send("1 status").contains("\nC13 Kelp A11 ")
    commands(["fail A7", "fail A8"])
    expect moves("recover C7", "C7", "A6")
    expect lines_of_kind("recover C7", "dark") == ["dark C8 Granite protected"]
    expect outline("recover") == [
      "service 10 -> 11 of 12",
      "reroute C8 Granite A8 0.25dB amplifier-failed -> A6 1.65dB in-service",
      "dark C7 Fjord standard",
    ]
    command("recover")

    // With no spare left, a channel four stations away is given up.
    expect lines_of_kind("fail A6", "dark") == []
    command("fail A6")
    expect_refusal("recover", "no-route")
    expect_refusal("preempt C7", "not-protected")
    expect outline("preempt")[0] == "service 10 -> 10 of 12"
    expect given_up("preempt") == ["interrupt C12 Juniper indefinitely"]
    expect moves("preempt", "C13", "A12")
    expect moves("preempt", "C9", "A11") != moves("preempt", "C10", "A11")
    expect lines_of_kind("preempt", "dark")
      == ["dark C7 Fjord standard", "dark C12 Juniper preemptible"]
    ticket = arm("preempt")

    // A change of class disarms the plan that relied on the old one.
    expect send("1 arm class C12 standard").lines()[1..]
      == ["service 10 -> 10 of 12", "step 0.0s class C12 standard"]
    command("class C12 standard")
    expect send("2 execute {ticket}") == "error 2 not-armed\n"
    expect given_up("preempt") == ["interrupt C1 Aurora indefinitely"]
    command("class C1 standard")
    expect_refusal("preempt", "no-route")

    command("class C9 preemptible")
    expect not send("1 arm preempt C8").contains(" warm ")
    expect outline("preempt C8") == [
      "service 10 -> 10 of 12",
      "reroute C8 Granite A6 1.65dB amplifier-failed -> A9 0.95dB in-service",
      "reroute C9 Harbor A9 0.25dB in-service -> - 1.20dB no-amplifier",
      "interrupt C9 Harbor indefinitely",
      "dark C7 Fjord standard",
      "dark C9 Harbor preemptible",
    ]
    command("preempt C8")
    expect send("1 status").contains("\nC9 Harbor - 1.20dB no-amplifier\n")

    // Repairs bring the others back, by class.
    command("repair A8")
    expect lines_of_kind("recover", "dark") == ["dark C9 Harbor preemptible"]
    command("recover")
    expect send("1 status").contains("\nC7 Fjord A8 0.95dB in-service\n")
    command("repair A7")
    expect lines_of_kind("recover", "dark") == []
    command("recover")
    expect send("1 status").count(" in-service\n") == 12
  })
}

// Starts where "contracts are honored as the spares run out" ends, with a warmup of 2 s.
fn with_spares_used_up(scenario: fn()) {
  with_options(["--protected", "C3,C8", "--preemptible", "C1,C12", "--warmup", "2s"], () => {
    commands(["fail A3", "recover", "fail A13", "recover", "fail A7", "fail A8", "recover"])

    commands(["fail A6", "class C12 standard", "class C1 standard", "class C9 preemptible"])

    commands(["preempt C8", "repair A8", "recover", "repair A7", "recover"])
    scenario()
  })
}

test "channels go home as their amplifiers are repaired" {
  with_spares_used_up(() => {
    expect_refusal("home C3", "amplifier-failed")
    expect_refusal("home C2", "already-so")
    for order in ["home C6", "home C16"] { expect_refusal(order, "no-such-unit") }
    for order in ["home", "home A3", "home C3 C1"] { expect_refusal(order, "bad-request") }

    // The customer stays on the air during the warmup, and a cancel then leaves no trace.
    command("repair A3")
    preview = preview_of("home C3")
    expect preview == [
      "service 12 -> 12 of 12",
      "reroute C3 Cobalt A1 1.65dB in-service -> A3 0.25dB in-service",
      "interrupt C3 Cobalt 1.3s",
      "step 2.0s warm A3",
      "step 2.1s mute C3",
      "step 2.2s standby A1",
      "step 2.7s turn I3 straight",
      "step 3.2s turn O3 straight",
      "step 3.3s transmit A3",
      "step 3.4s unmute C3",
    ]
    ticket = arm("home C3")
    hardware = send("2 hardware")
    expect send("3 execute {ticket}") == "ok 3 running {ticket} step 1 of 7 3.4s left\n"
    wait(1s)
    expect send("4 status").contains("\nC3 Cobalt A1 1.65dB in-service\n")
    expect_refusal("home C2", "busy")
    expect send("5 cancel {ticket}") == "ok 5 canceled {ticket}\n"
    wait(10s)
    expect send("2 hardware") == hardware

    expect preview_of("home C3") == preview
    command("home C3")
    expect send("1 status").contains("\nC3 Cobalt A3 0.25dB in-service\n")
    expect send("2 hardware").contains("\nI1 down powered | A1 standby | O1 down powered\n")
    expect_refusal("home C3", "already-so")

    // The amplifier that C3 left is still warm.
    expect preview_of("home C1") == [
      "service 12 -> 12 of 12",
      "reroute C1 Aurora A15 0.95dB in-service -> A1 0.25dB in-service",
      "interrupt C1 Aurora 1.3s",
      "step 0.1s mute C1",
      "step 0.2s standby A15",
      "step 0.7s turn I1 straight",
      "step 1.2s turn O1 straight",
      "step 1.3s transmit A1",
      "step 1.4s unmute C1",
    ]
    command("home C1")
    expect send("1 hardware").ends_with("\nI15 down | A15 standby | O15 down\n")

    // A lost channel goes home too, and its preview says nothing of another that's lost.
    command("mute C13")
    expect_refusal("home C13", "channel-muted")
    commands(["unmute C13", "repair A13", "fail A11", "fail A14"])
    expect preview_of("home C13") == [
      "service 10 -> 11 of 12",
      "reroute C13 Kelp A11 1.65dB amplifier-failed -> A13 0.25dB in-service",
      "step 2.0s warm A13",
      "step 2.1s mute C13",
      "step 2.6s turn I13 straight",
      "step 3.1s turn O13 straight",
      "step 3.2s transmit A13",
      "step 3.3s unmute C13",
    ]
    command("home C13")

    // The spare that C1 left serves the next recovery.
    expect not preview_of("recover")
      .any(line => line.contains(" warm ") or line.starts_with("interrupt "))
    command("recover")
    expect send("1 status").contains("\nC14 Lumen A15 0.95dB in-service\n")

    command("off A9")
    expect preview_of("home C9") == [
      "service 11 -> 12 of 12",
      "step 2.0s warm A9",
      "step 2.1s mute C9",
      "step 2.2s transmit A9",
      "step 2.3s unmute C9",
    ]
    command("home C9")
    expect send("1 status").count(" in-service\n") == 12
  })
}

// Starts where "channels go home as their amplifiers are repaired" ends.
fn with_channels_sent_home(scenario: fn()) {
  with_spares_used_up(() => {
    commands(["repair A3", "home C3", "home C1", "repair A13", "fail A11", "fail A14"])
    commands(["home C13", "recover", "off A9", "home C9"])
    scenario()
  })
}

test "ready channels come back first, and a rehearsal is undone with what the replies say" {
  with_channels_sent_home(() => {
    // The warmup starts once the ready channel is back, so it can't be canceled.
    commands(["repair A6", "repair A11", "warm A6", "fail A8", "fail A9"])
    expect preview_of("recover") == [
      "service 10 -> 12 of 12",
      "reroute C8 Granite A8 0.25dB amplifier-failed -> A6 1.65dB in-service",
      "reroute C9 Harbor A9 0.25dB amplifier-failed -> A11 1.65dB in-service",
      "step 0.1s mute C8",
      "step 0.6s turn I8 down",
      "step 1.1s turn O8 down",
      "step 1.2s transmit A6",
      "step 1.3s unmute C8",
      "step 3.3s warm A11",
      "step 3.4s mute C9",
      "step 3.9s turn I9 up",
      "step 4.4s turn I11 up",
      "step 4.9s turn O9 up",
      "step 5.4s turn O11 up",
      "step 5.5s transmit A11",
      "step 5.6s unmute C9",
    ]
    ticket = begin("recover")
    wait(2s)
    expect send("3 status").contains("\nC8 Granite A6 1.65dB in-service\n")
    expect send("4 hardware").contains(" A11 off ")
    expect send("5 cancel {ticket}") == "error 5 too-late\n"
    wait(4s)

    // Of two ready channels, the protected one goes first.
    commands(["repair A8", "repair A9", "home C8", "home C9"])
    commands(["class C10 protected", "fail A5", "fail A10"])
    expect moves("recover", "C10", "A11") and moves("recover", "C5", "A6")
    expect preview_of("recover")
        .filter(line => line.contains(" warm ") or line.contains(" unmute "))
      == ["step 1.3s unmute C10", "step 3.6s unmute C5"]
    command("recover")

    // A channel isn't ready if a working one has to move for it.
    commands(["repair A5", "repair A10", "home C5", "home C10", "off A11"])
    commands(["class C4 protected", "fail A3", "fail A12"])
    expect moves("recover", "C3", "A5")
      and moves("recover", "C5", "A6")
      and moves("recover", "C12", "A11")
    expect lines_of_kind("recover", "step")[0] == "step 2.0s warm A11"
    expect lines_of_kind("recover", "interrupt") == ["interrupt C5 Ember 1.3s"]
    canceled = begin("recover")
    wait(1s)
    expect send("3 cancel {canceled}") == "ok 3 canceled {canceled}\n"
    command("recover")

    // The amplifiers that `home` would stop itself aren't named.
    command("repair A3")
    expect send("1 arm home C5") == lines(["error 1 switch-powered", "power I5 C3"])
    expect_refusal("turn I5 straight", "switch-powered")

    command("mute C3")
    expect preview_of("home C5") == [
      "service 11 -> 11 of 12",
      "reroute C3 Cobalt A5 1.65dB muted -> A6 2.35dB muted",
      "reroute C5 Ember A6 0.95dB in-service -> A5 0.25dB in-service",
      "interrupt C5 Ember 1.4s",
      "strand C3 Cobalt",
      "step 0.1s mute C5",
      "step 0.2s standby A6",
      "step 0.3s standby A5",
      "step 0.8s turn I5 straight",
      "step 1.3s turn O5 straight",
      "step 1.4s transmit A5",
      "step 1.5s unmute C5",
    ]
    steps = lines_of_kind("home C5", "step")

    commands(["unmute C3", "home C3", "transmit A5"])
    expect preview_of("home C5")[0] == "service 12 -> 12 of 12"
    expect lines_of_kind("home C5", "step") == steps
    expect not send("1 arm home C5").contains("C3")

    // C5 now reaches A5, while A6 still feeds its antenna.
    commands(["mute C5", "turn I5 straight", "unmute C5"])
    expect send("1 arm home C5") == lines(["error 1 switch-powered", "power O5 A6"])
    command("standby A6")
    expect preview_of("home C5") == [
      "service 11 -> 12 of 12",
      "reroute C5 Ember A5 1.25dB misrouted -> A5 0.25dB in-service",
      "step 0.1s mute C5",
      "step 0.2s standby A5",
      "step 0.7s turn O5 straight",
      "step 0.8s transmit A5",
      "step 0.9s unmute C5",
    ]
    command("home C5")

    // A muted channel whose path doesn't change isn't stranded, and a manual order has no such
    // line.
    commands(["mute C2", "mute C13", "standby A13", "fail A1"])
    expect lines_of_kind("turn I2 up", "reroute").any(line => line.starts_with("reroute C2 "))
    expect lines_of_kind("turn I2 up", "strand") == []
    expect preview_of("recover") == [
      "service 9 -> 10 of 12",
      "reroute C1 Aurora A1 0.25dB amplifier-failed -> A2 0.95dB in-service",
      "reroute C2 Borealis A2 0.25dB muted -> A6 3.05dB muted",
      "strand C2 Borealis",
      "step 0.1s mute C1",
      "step 0.6s turn I1 up",
      "step 1.1s turn I2 up",
      "step 1.6s turn O1 up",
      "step 1.7s standby A2",
      "step 2.2s turn O2 up",
      "step 2.3s transmit A2",
      "step 2.4s unmute C1",
    ]
  })
}

test "a shuffle is undone from the repaired end, and never through a jammed switch" {
  with_server(default_layout, () => {
    first = send("1 status")
    commands(["fail A3", "recover", "repair A3", "jam O3"])
    expect send("1 arm home C5") == lines(["error 1 switch-powered", "power I5 C3"])
    expect_refusal("home C3", "switch-jammed")
    commands(["unjam O3", "home C3", "home C5"])
    expect send("1 status") == first
  })
}

test "a channel's own amplifier doesn't keep it from going home" {
  with_server(default_layout, () => {
    first = send("1 status")
    commands(["fail A3", "recover", "repair A3", "home C3", "transmit A5", "home C5"])

    expect send("1 status") == first
  })
}

test "a blocked move home says what's in the way" {
  with_options(["--protected", "C3", "--preemptible", "C2"], () => {
    commands(["fail A6", "fail A11", "fail A15", "fail A3", "preempt", "repair A3"])

    expect send("1 arm home C3") == lines(["error 1 switch-powered", "power I3 C2"])
    commands(["mute C2", "home C3", "unmute C2", "home C2"])
    expect send("1 status").count(" 0.25dB in-service\n") == 12
  })
}

test "a preview says plainly that a muted customer will lose its path" {
  with_server(default_layout, () => {
    commands(["fail A3", "recover", "mute C3", "standby A5"])
    expect preview_of("home C5").has("strand C3 Cobalt")
    commands(["home C5", "unmute C3"])
    expect send("1 status").contains("\nC3 Cobalt A6 2.35dB amplifier-idle\n")
  })
}

test "a customer whose spare is warm doesn't wait for another's warmup" {
  with_options(["--protected", "C5", "--preemptible", "C10"], () => {
    commands(["warm A6", "fail A5", "fail A10"])
    expect preview_of("recover").has("step 2.3s unmute C5")
    ticket = begin("recover")
    wait(2.3s)
    expect send("3 status").contains("\nC5 Ember A6 0.95dB in-service\n")
    expect send("4 cancel {ticket}") == "error 4 too-late\n"
  })
}

test "an amplifier takes the warmup that the option gives" {
  with_options(["--warmup", "7.5s"], () => {
    ticket = arm("warm A6")
    expect send("2 execute {ticket}") == "ok 2 running {ticket} step 1 of 1 7.5s left\n"
    wait(7s)
    expect send("3 hardware").contains(" A6 off ")
    wait(0.5s)
    expect send("4 hardware").contains(" A6 standby ")
  })
}

test "a recovery of one channel leaves another that's lost alone" {
  with_server("Ann,spare,Bob,spare", () => {
    commands(["fail A1", "fail A3"])
    (chosen, other) = each((1, 3), (3, 1))
    command("recover C{chosen}")
    expect send("1 trace C{chosen}").contains(" 0.95dB in-service\n")
    expect send("2 trace C{other}").contains(" A{other} 0.25dB amplifier-failed\n")
  })
}

test "a recovery's preview names who stays dark, asked for or not, but nobody who's muted" {
  with_options(
    ["--ring", "Ann,Bob,Cy,Di,spare", "--protected", "C3", "--preemptible", "C1"],
    () => {
      commands(["fail A1", "fail A2", "fail A3", "standby A4", "mute C2"])
      preview = send("1 arm recover C4")
      expect preview == lines([
        "ok 1 armed {ticket_in(preview)}",
        "service 0 -> 1 of 4",
        "dark C1 Ann preemptible",
        "dark C3 Cy protected",
        "step 0.1s transmit A4",
      ])
      expect not send("2 arm transmit A4").contains("dark")
    },
  )
}

test "a ticket from before a restart doesn't start a plan that was armed after it" {
  with_server("Ann,spare", () => {
    ticket = arm("warm A2")
    kill()
    start([])
    connect("another")
    _ = ticket_in(send("2 arm fail A1", "another"))
    expect send("3 execute {ticket}", "another") == "error 3 not-armed\n"
  })
}

test "a recovery that was armed before another failure can't be executed" {
  with_server("Ann,spare", () => {
    command("fail A1")
    ticket = arm("recover C1")
    command("fail A2")
    expect send("2 execute {ticket}") == "error 2 not-armed\n"
    expect send("3 arm recover C1") == "error 3 no-route\n"
  })
}

// Each of these orders is safe alone. After the `transmit`, the `turn` would be under power.
test "when operators execute at once, only one of their plans runs" {
  with_server("Ann,spare", () => {
    command("warm A2")
    (winner, reply) = race(["transmit A2", "turn O2 up"])
    expect reply.starts_with("ok 2 running")
    wait(1s)
    outcomes = ["A2 transmitting | O2 straight powered\n", "A2 standby | O2 up\n"]
    expect send("3 hardware").ends_with(outcomes[winner])
  })
}

test "a preemption races a change of class, and never cuts a channel that has become standard" {
  with_options(["--ring", "Ann,Bob", "--protected", "C1", "--preemptible", "C2"], () => {
    command("fail A1")
    (winner, _) = race(["preempt", "class C2 standard"])
    wait(10s)
    expect send("3 classes").contains("C2 Bob standard") == (winner == 1)
    expect send("4 status").contains("C2 Bob A2 0.25dB in-service") == (winner == 1)
  })
}

test "a move home races a failure, and never leaves a working spare for a failed amplifier" {
  with_server("Ann,spare", () => {
    commands(["fail A1", "recover", "repair A1"])
    (winner, _) = race(["home C1", "fail A1"])
    wait(200s)
    outcomes = ["C1 Ann A1 0.25dB in-service", "C1 Ann A2 0.95dB in-service"]
    expect send("3 status") == lines(["ok 3 idle", outcomes[winner]])
  })
}

test "only a datagram that begins with a number gets a reply" {
  with_server("Ann,spare", () => {
    expect send("1 dance").starts_with("error 1 bad-request")
    expect send("status") == ""
    expect send(send("1 dance")) == ""
    expect send(send("1 status")) == ""
    expect send([0, 1, 255]) == ""
    expect send("1 status{" ".repeat(248)}").starts_with("ok 1 ")
    expect send("1 status{" ".repeat(249)}") == ""
  })
}

test "a request's number may be too large for 64 bits" {
  with_server("Ann,spare", () => {
    for number in ["18446744073709551616", "9".repeat(249)] {
      expect send("{number} status") == lines(["ok {number} idle", "C1 Ann A1 0.25dB in-service"])
    }
  })
}

test "the server stops when it's told to" {
  with_server("Ann,spare", () => {
    since = checkpoint()
    send_sigterm()
    expect since.exit_codes() == [0]
  })
}
