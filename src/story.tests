// One long rehearsal on the default ring, run through the real main.
//
// Its orders are listed once, in `Scene`. Each test starts a new server, plays the story up to the
// scene that it's about, and checks one rule there. Nothing that a test does reaches another.
import server/scenarios { wait }
import ./client {
  arm, begin, command, commands, expect_refusal, given_up, lines, lines_of_kind, moves, outline,
  preview_of, send, steps_of_kind, with_options,
}

with scenarios

// Each scene's orders go on from the scene above.
table Scene                 | orders: [Str] {
  start                     | []

  // The spares run out, and repairs bring everyone back.
  a3_fails                  | ["fail A3"]
  c13_takes_a11             | ["recover", "fail A13", "recover"]
  a7_and_a8_fail            | ["fail A7", "fail A8"]
  c8_takes_the_last_spare   | ["recover"]
  the_last_spare_fails      | ["fail A6"]
  c12_becomes_standard      | ["class C12 standard"]
  nobody_is_preemptible     | ["class C1 standard"]
  c9_becomes_preemptible    | ["class C9 preemptible"]
  c9_is_given_up            | ["preempt C8"]
  a8_is_repaired            | ["repair A8"]
  c7_comes_back             | ["recover"]
  a7_is_repaired            | ["repair A7"]
  c9_comes_back             | ["recover"]

  // Channels go home as their amplifiers are repaired.
  a3_is_repaired            | ["repair A3"]
  c3_goes_home              | ["home C3"]
  c1_goes_home              | ["home C1"]
  c13_and_c14_are_lost      | ["repair A13", "fail A11", "fail A14"]
  c13_goes_home             | ["home C13"]
  c14_comes_back            | ["recover"]
  a9_is_switched_off        | ["off A9"]
  c9_goes_home              | ["home C9"]

  // Some spares are warm, and some are cold.
  one_spare_is_warm         | ["repair A6", "repair A11", "warm A6", "fail A8", "fail A9"]
  c8_and_c9_go_home         | ["recover", "repair A8", "repair A9", "home C8", "home C9"]
  two_spares_are_warm       | ["class C10 protected", "fail A5", "fail A10"]
  c5_and_c10_go_home        | ["recover", "repair A5", "repair A10", "home C5", "home C10"]
  the_warm_spare_is_too_far | ["off A11", "class C4 protected", "fail A3", "fail A12"]

  // C5 has moved to make room for C3, and tries to get home.
  c3_is_on_a5               | ["recover", "repair A3"]
  c3_is_muted               | ["mute C3"]
  a5_serves_nobody          | ["unmute C3", "home C3", "transmit A5"]
  c5_is_half_way_home       | ["mute C5", "turn I5 straight", "unmute C5"]
  a6_is_stopped             | ["standby A6"]
  c5_goes_home              | ["home C5"]

  // Recoveries take the amplifiers of muted channels.
  c2_and_c13_are_muted      | ["mute C2", "mute C13", "standby A13", "fail A1"]
  a10_fails                 | ["fail A10"]
  c2_and_c13_are_stranded   | ["recover"]
  o2_is_jammed              | ["jam O2", "unmute C2"]
  c1_is_muted               | ["mute C1"]
  o2_is_freed               | ["unjam O2"]
  c2_goes_home              | ["home C2"]
  c12_and_c13_are_lost      | ["repair A12", "standby A13", "unmute C13"]
  a4_and_a8_fail            | ["recover", "fail A4", "fail A8"]
  c9_is_given_up_again      | ["preempt"]
}

type Story { scene: Scene = :start }

fn with_story(scenario: fn(edit Story)) {
  with_options(["--protected", "C3,C8", "--preemptible", "C1,C12", "--warmup", "2s"], () => {
    var story = Story {}
    scenario(edit story)
  })
}

// Carries out the orders of each scene that's yet to come, up to and including this one.
fn Story.play_to(edit self, scene: Scene) {
  require Int(scene) > Int(@scene)

  for next in Scene.all[Int(@scene) + 1..=Int(scene)] { commands(next.orders) }
  @scene = scene
}

test "the channels start in the classes that the options give" {
  with_story(_ => {
    classes = send("1 classes")
    expect classes.lines().size == 13 and classes.starts_with(lines([
      "ok 1 classes",
      "C1 Aurora preemptible",
      "C2 Borealis standard",
      "C3 Cobalt protected",
    ]))
    expect_refusal("class C3 protected", "already-so")
    expect_refusal("class C6 protected", "no-such-unit")
    expect_refusal("class C3 gold", "bad-request")
  })
}

test "`preempt` is only for a protected channel that's lost" {
  with_story(story => {
    expect_refusal("preempt", "nothing-to-recover")
    expect_refusal("preempt C3", "nothing-to-recover")
    expect_refusal("preempt C5", "not-protected")
    expect_refusal("preempt C6", "no-such-unit")
    story.play_to(:the_last_spare_fails)
    expect_refusal("preempt C7", "not-protected")
  })
}

test "a preemptible channel is moved before a standard one, and isn't given up to save a warmup" {
  with_story(story => {
    story.play_to(:a3_fails)
    expect preview_of("preempt") == preview_of("recover")
    expect send("1 arm recover").contains(" warm A15\n")
    expect outline("recover") == [
      "service 11 -> 12 of 12",
      "reroute C1 Aurora A1 0.25dB in-service -> A15 0.95dB in-service",
      "reroute C3 Cobalt A3 0.25dB amplifier-failed -> A1 1.65dB in-service",
      "interrupt C1 Aurora 1.3s",
    ]
  })
}

test "the last spare goes to a protected channel, though a standard one would lose less" {
  with_story(story => {
    story.play_to(:c13_takes_a11)
    expect send("1 status").contains("\nC13 Kelp A11 ")
    story.play_to(:a7_and_a8_fail)
    expect moves("recover C7", "C7", "A6")
    expect lines_of_kind("recover C7", "dark") == ["dark C8 Granite protected"]
    expect outline("recover") == [
      "service 10 -> 11 of 12",
      "reroute C8 Granite A8 0.25dB amplifier-failed -> A6 1.65dB in-service",
      "dark C7 Fjord standard",
    ]
  })
}

test "a manual order's preview has no dark line, though a channel is lost" {
  with_story(story => {
    story.play_to(:c8_takes_the_last_spare)
    expect lines_of_kind("fail A6", "dark") == []
  })
}

test "with no spare left, `preempt` gives up a channel four stations away" {
  with_story(story => {
    story.play_to(:the_last_spare_fails)
    expect_refusal("recover", "no-route")
    expect outline("preempt")[0] == "service 10 -> 10 of 12"
    expect given_up("preempt") == ["interrupt C12 Juniper indefinitely"]
    expect moves("preempt", "C13", "A12")
    expect moves("preempt", "C9", "A11") != moves("preempt", "C10", "A11")
    expect lines_of_kind("preempt", "dark")
      == ["dark C7 Fjord standard", "dark C12 Juniper preemptible"]
  })
}

test "a change of class disarms the plan that relied on the old one" {
  with_story(story => {
    story.play_to(:the_last_spare_fails)
    ticket = arm("preempt")
    expect preview_of("class C12 standard")
      == ["service 10 -> 10 of 12", "step 0.0s class C12 standard"]
    story.play_to(:c12_becomes_standard)
    expect send("2 execute {ticket}") == "error 2 not-armed\n"
  })
}

test "`preempt` gives up only a channel that's preemptible at the time" {
  with_story(story => {
    story.play_to(:c12_becomes_standard)
    expect given_up("preempt") == ["interrupt C1 Aurora indefinitely"]
    story.play_to(:nobody_is_preemptible)
    expect_refusal("preempt", "no-route")

    story.play_to(:c9_becomes_preemptible)
    expect not send("1 arm preempt C8").contains(" warm ")
    expect outline("preempt C8") == [
      "service 10 -> 10 of 12",
      "reroute C8 Granite A6 1.65dB amplifier-failed -> A9 0.95dB in-service",
      "reroute C9 Harbor A9 0.25dB in-service -> - 1.20dB no-amplifier",
      "interrupt C9 Harbor indefinitely",
      "dark C7 Fjord standard",
      "dark C9 Harbor preemptible",
    ]
    story.play_to(:c9_is_given_up)
    expect send("1 status").contains("\nC9 Harbor - 1.20dB no-amplifier\n")
  })
}

test "repairs bring the lost channels back, by class" {
  with_story(story => {
    story.play_to(:a8_is_repaired)
    expect lines_of_kind("recover", "dark") == ["dark C9 Harbor preemptible"]
    story.play_to(:c7_comes_back)
    expect send("1 status").contains("\nC7 Fjord A8 0.95dB in-service\n")
    story.play_to(:a7_is_repaired)
    expect lines_of_kind("recover", "dark") == []
    story.play_to(:c9_comes_back)
    expect send("1 status").count(" in-service\n") == 12
  })
}

test "a `home` that can't be planned says why" {
  with_story(story => {
    story.play_to(:c9_comes_back)
    expect_refusal("home C3", "amplifier-failed")
    expect_refusal("home C2", "already-so")
    for order in ["home C6", "home C16"] { expect_refusal(order, "no-such-unit") }
    for order in ["home", "home A3", "home C3 C1"] { expect_refusal(order, "bad-request") }
    story.play_to(:c1_goes_home)
    command("mute C13")
    expect_refusal("home C13", "channel-muted")
  })
}

test "a channel goes home once its amplifier is repaired, and the one that it leaves stays warm" {
  with_story(story => {
    story.play_to(:a3_is_repaired)
    expect preview_of("home C3") == [
      "service 12 -> 12 of 12",
      "reroute C3 Cobalt A1 1.65dB in-service -> A3 0.25dB in-service",
      "interrupt C3 Cobalt 1.3s",
      "step 2.0s warm A3",
      "step 2.1s mute C3",
      "step 2.2s standby A1",
      "step 2.7s turn I3 straight",
      "step 3.2s turn O3 straight",
      "step 3.3s transmit A3",
      "step 3.4s unmute C3",
    ]
    story.play_to(:c3_goes_home)
    expect send("1 status").contains("\nC3 Cobalt A3 0.25dB in-service\n")
    expect send("2 hardware").contains("\nI1 down powered | A1 standby | O1 down powered\n")
    expect_refusal("home C3", "already-so")
  })
}

test "a channel that's going home is served during the warmup, and a cancel then leaves no trace" {
  with_story(story => {
    story.play_to(:a3_is_repaired)
    preview = preview_of("home C3")
    ticket = arm("home C3")
    hardware = send("2 hardware")
    expect send("3 execute {ticket}") == "ok 3 running {ticket} step 1 of 7 3.4s left\n"
    wait(1s)
    expect send("4 status").contains("\nC3 Cobalt A1 1.65dB in-service\n")
    expect_refusal("home C2", "busy")
    expect send("5 cancel {ticket}") == "ok 5 canceled {ticket}\n"
    wait(10s)
    expect send("2 hardware") == hardware
    expect preview_of("home C3") == preview
    story.play_to(:c3_goes_home)
  })
}

test "a channel goes home with no warmup if its amplifier is still warm" {
  with_story(story => {
    story.play_to(:c3_goes_home)
    expect preview_of("home C1") == [
      "service 12 -> 12 of 12",
      "reroute C1 Aurora A15 0.95dB in-service -> A1 0.25dB in-service",
      "interrupt C1 Aurora 1.3s",
      "step 0.1s mute C1",
      "step 0.2s standby A15",
      "step 0.7s turn I1 straight",
      "step 1.2s turn O1 straight",
      "step 1.3s transmit A1",
      "step 1.4s unmute C1",
    ]
    story.play_to(:c1_goes_home)
    expect send("1 hardware").ends_with("\nI15 down | A15 standby | O15 down\n")
  })
}

test "a lost channel goes home too, and its preview says nothing of another that's lost" {
  with_story(story => {
    story.play_to(:c13_and_c14_are_lost)
    expect preview_of("home C13") == [
      "service 10 -> 11 of 12",
      "reroute C13 Kelp A11 1.65dB amplifier-failed -> A13 0.25dB in-service",
      "step 2.0s warm A13",
      "step 2.1s mute C13",
      "step 2.6s turn I13 straight",
      "step 3.1s turn O13 straight",
      "step 3.2s transmit A13",
      "step 3.3s unmute C13",
    ]
  })
}

test "a spare that a channel has left serves the next recovery, with no warmup" {
  with_story(story => {
    story.play_to(:c13_goes_home)
    expect not preview_of("recover")
      .any(line => line.contains(" warm ") or line.starts_with("interrupt "))
    story.play_to(:c14_comes_back)
    expect send("1 status").contains("\nC14 Lumen A15 0.95dB in-service\n")
  })
}

test "`home` restarts an amplifier that was switched off, and turns nothing" {
  with_story(story => {
    story.play_to(:a9_is_switched_off)
    expect preview_of("home C9") == [
      "service 11 -> 12 of 12",
      "step 2.0s warm A9",
      "step 2.1s mute C9",
      "step 2.2s transmit A9",
      "step 2.3s unmute C9",
    ]
    story.play_to(:c9_goes_home)
    expect send("1 status").count(" in-service\n") == 12
  })
}

test "a ready channel comes back before the warmup, which then can't be canceled" {
  with_story(story => {
    story.play_to(:one_spare_is_warm)
    expect preview_of("recover") == [
      "service 10 -> 12 of 12",
      "reroute C8 Granite A8 0.25dB amplifier-failed -> A6 1.65dB in-service",
      "reroute C9 Harbor A9 0.25dB amplifier-failed -> A11 1.65dB in-service",
      "step 0.1s mute C8",
      "step 0.6s turn I8 down",
      "step 1.1s turn O8 down",
      "step 1.2s transmit A6",
      "step 1.3s unmute C8",
      "step 3.3s warm A11",
      "step 3.4s mute C9",
      "step 3.9s turn I9 up",
      "step 4.4s turn I11 up",
      "step 4.9s turn O9 up",
      "step 5.4s turn O11 up",
      "step 5.5s transmit A11",
      "step 5.6s unmute C9",
    ]
    ticket = begin("recover")
    wait(2s)
    expect send("3 status").contains("\nC8 Granite A6 1.65dB in-service\n")
    expect send("4 hardware").contains(" A11 off ")
    expect send("5 cancel {ticket}") == "error 5 too-late\n"
    wait(4s)
    expect send("6 execute {ticket}") == "ok 6 done {ticket}\n"
    expect send("7 status").count(" in-service\n") == 12
  })
}

test "of two ready channels, the protected one goes first" {
  with_story(story => {
    story.play_to(:two_spares_are_warm)
    expect moves("recover", "C10", "A11") and moves("recover", "C5", "A6")
    expect steps_of_kind("recover", ["warm", "unmute"])
      == ["step 1.3s unmute C10", "step 3.6s unmute C5"]
  })
}

test "a channel isn't ready if a working one has to move for it" {
  with_story(story => {
    story.play_to(:the_warm_spare_is_too_far)
    expect moves("recover", "C3", "A5")
      and moves("recover", "C5", "A6")
      and moves("recover", "C12", "A11")
    expect lines_of_kind("recover", "step")[0] == "step 2.0s warm A11"
    expect lines_of_kind("recover", "interrupt") == ["interrupt C5 Ember 1.3s"]
    ticket = begin("recover")
    wait(1s)
    expect send("3 cancel {ticket}") == "ok 3 canceled {ticket}\n"
    story.play_to(:c3_is_on_a5)
  })
}

test "a blocked `home` names a channel, and not the amplifiers that it would stop itself" {
  with_story(story => {
    story.play_to(:c3_is_on_a5)
    expect send("1 arm home C5") == lines(["error 1 switch-powered", "power I5 C3"])
    expect_refusal("turn I5 straight", "switch-powered")
  })
}

test "`home` stops its own amplifier, and strands a muted channel only if one is using it" {
  with_story(story => {
    story.play_to(:c3_is_muted)
    expect preview_of("home C5") == [
      "service 11 -> 11 of 12",
      "reroute C3 Cobalt A5 1.65dB muted -> A6 2.35dB muted",
      "reroute C5 Ember A6 0.95dB in-service -> A5 0.25dB in-service",
      "interrupt C5 Ember 1.4s",
      "strand C3 Cobalt",
      "step 0.1s mute C5",
      "step 0.2s standby A6",
      "step 0.3s standby A5",
      "step 0.8s turn I5 straight",
      "step 1.3s turn O5 straight",
      "step 1.4s transmit A5",
      "step 1.5s unmute C5",
    ]
    steps = lines_of_kind("home C5", "step")

    story.play_to(:a5_serves_nobody)
    expect preview_of("home C5")[0] == "service 12 -> 12 of 12"
    expect lines_of_kind("home C5", "step") == steps
    expect not send("1 arm home C5").contains("C3")
  })
}

// C5 now reaches A5, while A6 still feeds its antenna.
test "a blocked `home` names an amplifier, and is armed once that has stopped" {
  with_story(story => {
    story.play_to(:c5_is_half_way_home)
    expect send("1 arm home C5") == lines(["error 1 switch-powered", "power O5 A6"])
    story.play_to(:a6_is_stopped)
    expect preview_of("home C5") == [
      "service 11 -> 12 of 12",
      "reroute C5 Ember A5 1.25dB misrouted -> A5 0.25dB in-service",
      "step 0.1s mute C5",
      "step 0.2s standby A5",
      "step 0.7s turn O5 straight",
      "step 0.8s transmit A5",
      "step 0.9s unmute C5",
    ]
  })
}

test "a manual order's preview has no strand line, though it reroutes a muted channel" {
  with_story(story => {
    story.play_to(:c2_and_c13_are_muted)
    expect lines_of_kind("turn I2 up", "reroute").any(line => line.starts_with("reroute C2 "))
    expect lines_of_kind("turn I2 up", "strand") == []
  })
}

test "a recovery strands a muted channel that it reroutes, and not one whose path stays" {
  with_story(story => {
    story.play_to(:c2_and_c13_are_muted)
    expect preview_of("recover") == [
      "service 9 -> 10 of 12",
      "reroute C1 Aurora A1 0.25dB amplifier-failed -> A2 0.95dB in-service",
      "reroute C2 Borealis A2 0.25dB muted -> A6 3.05dB muted",
      "strand C2 Borealis",
      "step 0.1s mute C1",
      "step 0.6s turn I1 up",
      "step 1.1s turn I2 up",
      "step 1.6s turn O1 up",
      "step 1.7s standby A2",
      "step 2.2s turn O2 up",
      "step 2.3s transmit A2",
      "step 2.4s unmute C1",
    ]
  })
}

test "a plan that's canceled while armed can't run, and leaves the other plans armed" {
  with_story(story => {
    story.play_to(:c2_and_c13_are_muted)
    (turn, recover) = (arm("turn I2 up"), arm("recover"))
    (preview, status) = (preview_of("recover"), send("1 status"))
    expect send("2 cancel {recover}") == "ok 2 canceled {recover}\n"
    expect send("3 execute {recover}") == "ok 3 canceled {recover}\n"
    wait(10s)
    expect send("1 status") == status
    expect arm("turn I2 up") == turn
    expect arm("recover").to_int() == recover.to_int().map(ticket => ticket + 1)
    expect preview_of("recover") == preview
  })
}

test "a preview with every kind of line has them in order" {
  with_story(story => {
    story.play_to(:a10_fails)
    expect preview_of("preempt")
      == [
        "service 8 -> 9 of 12",
        "reroute C10 Indigo A10 0.25dB amplifier-failed -> A11 0.95dB in-service",
        "reroute C12 Juniper A11 0.95dB in-service -> A13 0.95dB in-service",
        "reroute C13 Kelp A13 0.25dB muted -> A14 0.95dB muted",
        "interrupt C12 Juniper 1.3s",
        "strand C13 Kelp",
        "dark C1 Aurora standard",
      ] + lines_of_kind("preempt", "step")
    expect preview_of("preempt").last_items(1) == ["step 4.7s unmute C10"]
  })
}

test "a recovery that strands two channels names them in order" {
  with_story(story => {
    story.play_to(:a10_fails)
    expect lines_of_kind("recover", "strand") == ["strand C2 Borealis", "strand C13 Kelp"]
    expect lines_of_kind("recover", "dark") == []
  })
}

test "a standard channel that's ready comes back before a protected one that isn't" {
  with_story(story => {
    story.play_to(:a10_fails)
    expect steps_of_kind("recover", ["unmute"])
      == ["step 2.4s unmute C1", "step 4.8s unmute C12", "step 7.1s unmute C10"]
  })
}

test "`home` is told of the power in its input switch before the jam in its output switch" {
  with_story(story => {
    story.play_to(:o2_is_jammed)
    expect send("1 arm home C2") == lines(["error 1 switch-powered", "power I2 C1"])
    story.play_to(:c1_is_muted)
    expect_refusal("home C2", "switch-jammed")
  })
}

test "`home` brings back a lost channel and strands a muted one, and interrupts nobody" {
  with_story(story => {
    story.play_to(:o2_is_freed)
    expect outline("home C2") == [
      "service 9 -> 10 of 12",
      "reroute C1 Aurora A2 0.95dB muted -> A6 3.75dB muted",
      "reroute C2 Borealis A6 3.05dB amplifier-idle -> A2 0.25dB in-service",
      "strand C1 Aurora",
    ]
    expect preview_of("home C2").last_items(1) == ["step 1.4s unmute C2"]
  })
}

test "a lost channel that's muted for a ready one's sake stays muted during the warmup" {
  with_story(story => {
    story.play_to(:c12_and_c13_are_lost)
    expect preview_of("recover") == [
      "service 9 -> 11 of 12",
      "reroute C12 Juniper A13 0.95dB amplifier-idle -> A12 0.25dB in-service",
      "reroute C13 Kelp A14 0.95dB amplifier-failed -> A13 0.25dB in-service",
      "step 0.1s mute C12",
      "step 0.2s mute C13",
      "step 0.7s turn I13 straight",
      "step 1.2s turn O13 straight",
      "step 1.3s transmit A13",
      "step 1.4s unmute C13",
      "step 3.4s warm A12",
      "step 3.9s turn I12 straight",
      "step 4.4s turn O12 straight",
      "step 4.5s transmit A12",
      "step 4.6s unmute C12",
    ]
    _ = begin("recover")
    wait(2.4s)
    status = send("3 status")
    expect status.contains(" step 7 of 11 2.2s left\n")
    expect status.contains("\nC12 Juniper A14 1.65dB muted\nC13 Kelp A13 0.25dB in-service\n")
  })
}

test "`preempt` brings back a ready channel before it cuts the one that it gives up" {
  with_story(story => {
    story.play_to(:a4_and_a8_fail)
    expect steps_of_kind("preempt", ["mute", "unmute"]) == [
      "step 0.1s mute C4",
      "step 1.3s unmute C4",
      "step 1.4s mute C8",
      "step 2.0s mute C9",
      "step 3.8s unmute C8",
      "step 3.9s unmute C9",
    ]
    expect lines_of_kind("preempt", "interrupt") == ["interrupt C9 Harbor indefinitely"]
    story.play_to(:c9_is_given_up_again)
    expect send("1 status").contains("\nC9 Harbor A10 0.95dB amplifier-failed\n")
  })
}
