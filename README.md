# Satellite spare amplifier ring

This server lets a satellite's ground operators rehearse failures. The simulated satellite carries
each customer's channel through an amplifier, and has a few spare amplifiers, which are reached
through rings of switches. When an operator fails an amplifier, the server proposes a recovery that
shuffles channels toward the spares, and disturbs as few working ones as it can. The operator sees
which customers would be interrupted before anything changes.

## Try it

Build the server and start it. It listens for UDP on 127.0.0.1, and starts afresh each time.

    stet build
    tmp/main --port 7400 --warmup 2s

The ring has 15 numbered stations, each with an amplifier. C3 is the channel at station 3, whose
customer is Cobalt, and A3 is that station's amplifier. A6, A11 and A15 are spares, which have to
warm up before they can be used.

Every change takes two requests. First you *arm* an order, such as `fail A3`. That changes nothing,
and the reply has a preview of the plan and a number for it, called its *ticket*. Then you *execute*
that ticket, which runs the plan.

In another terminal, in bash, define two helpers. `ask` sends a request and prints the reply, and
`ticket` arms an order and prints just its ticket.

    exec 3<>/dev/udp/127.0.0.1/7400
    ask() { printf '1 %s' "$*" >&3; timeout 2 dd bs=64k count=1 status=none <&3; }
    ticket() { ask arm "$@" | awk 'NR == 1 { print $4 }'; }

Fail Cobalt's amplifier, and ask for a recovery:

    ask execute "$(ticket fail A3)"
    ask arm recover

The first reply says that the failure is `done`, and the second is this preview. Your ticket won't
be 803728, since the numbers start at random.

    ok 1 armed 803728
    service 11 -> 12 of 12
    reroute C3 Cobalt A3 0.25dB amplifier-failed -> A5 1.65dB in-service
    reroute C5 Ember A5 0.25dB in-service -> A6 0.95dB in-service
    interrupt C5 Ember 1.3s
    step 2.0s warm A6
    step 2.5s turn I6 up
    step 3.0s turn O6 up
    step 3.1s mute C5
    …
    step 5.7s unmute C3

Every spare is too far from Cobalt. So the plan moves Ember to the spare A6, which takes Ember off
the air for 1.3 s, and gives Ember's amplifier to Cobalt. Execute it, and six seconds later all 12
channels are `in-service` again:

    ask execute "$(ticket recover)"
    sleep 6; ask status

## Options

`--warmup` is the time that a cold amplifier takes to warm up, which is 180s by default.
`--ring Ann,Bob,spare,Cy` gives each of 2 to 64 stations a customer or a spare.

When the spares run out, the channels' *classes* decide who is served. Each channel starts as
`standard`, unless `--protected C3,C8` or `--preemptible C1,C12` names it. An entry that isn't one
of the ring's channels, or a channel that's named twice, is a bad option.

## The payload

               :            :
    C3 ------ I3 --- A3 --- O3 --- C3's antenna
               |            |
    unused -- I4 --- A4 --- O4 --- dummy load      (a spare's station)
               :            :

Each station has an input switch (I3), an amplifier (A3) and an output switch (O3). A switch has
four ports: the outer one, the amplifier's, and links to the stations above (the next number) and
below. The last station links to the first.

| Position | Joins the outer port to | And joins |
|-|-|-|
| `straight` | the amplifier | above to below |
| `up` | above | the amplifier to below |
| `down` | below | the amplifier to above |

An input switch loses 0.20 dB and an input link 0.30. On the output side those are 0.05 and 0.15.
A channel is `in-service` if it goes through a transmitting amplifier to its own antenna and loses
at most 2.00 dB. Otherwise it's `muted`, `no-amplifier`, `amplifier-failed`, `amplifier-idle`,
`misrouted` or `over-budget`, whichever applies first. A *working* channel is one that's in service,
and a *lost* one is out of service without being muted.

## The protocol

A request is one datagram of up to 256 bytes: a number of your choice, in digits alone, and then its
words. The reply is one datagram that begins `ok NUMBER` or `error NUMBER REASON`. A datagram that's
longer, or isn't text that begins with a number, is ignored. If no reply comes, send the request
again.

| Request | Reply |
|-|-|
| `status` | `idle` or the running plan's progress, and each channel's amplifier, loss and condition |
| `hardware` | Each switch and amplifier |
| `classes` | Each channel's class: `protected`, `standard` or `preemptible` |
| `trace C3` | A channel's path, port by port, and its margin |
| `arm ORDER` | `armed TICKET` and a preview. Nothing changes yet |
| `execute TICKET` | `running`, `done` or `canceled`. It starts the plan, and disarms all others |
| `cancel TICKET` | `canceled`, if none of the plan's steps has taken effect, as during a warmup that comes first |

| Order | Does |
|-|-|
| `recover`, `recover C3` | Brings back every lost channel that it can, or just that one |
| `preempt`, `preempt C8` | The same for protected channels, and it may give up preemptible ones |
| `home C3` | Moves a channel to its own station's amplifier, whether it's in service or lost |
| `fail A3`, `repair A3`, `jam I3`, `unjam O3` | Injects or clears a fault, at once |
| `class C3 protected` | Changes a channel's class, at once |
| `mute C3`, `unmute C3` | Stops or starts a channel's signal, in 0.1 s |
| `warm A6` | Takes an amplifier from off to standby, in the warmup time |
| `transmit A6`, `standby A6`, `off A6` | Changes a warm amplifier's state, in 0.1 s |
| `turn I3 up` | Turns a switch, in 0.5 s |

A preview has these lines, in this order. The lines of each kind that names a channel go in channel
order.

| Line | Says |
|-|-|
| `service 11 -> 12 of 12` | How many channels are in service before and after the plan |
| `reroute C5 Ember … -> …` | This channel's path changes |
| `interrupt C5 Ember 1.3s` | This working channel is out for so long in all, or `indefinitely` if the plan leaves it out |
| `strand C3 Cobalt` | This muted channel is rerouted, and would be out of service if it alone were unmuted when the plan ends. Only `recover`, `preempt` and `home` have these |
| `dark C7 Fjord standard` | This channel is lost when the plan ends, whether or not it was asked for. Only `recover` and `preempt` have these |
| `step 2.0s warm A6` | This step takes effect so long after the `execute` |

The reasons for an error are `bad-request`, `no-such-unit`, `already-so`, `switch-powered`,
`switch-jammed`, `no-load`, `amplifier-cold`, `amplifier-failed`, `not-protected`,
`channel-muted`, `nothing-to-recover`, `no-route`, `busy` (a plan is running), `not-armed` and
`too-late`.

## How a recovery chooses

`recover` never gives up a working channel. It chooses by these, each breaking ties in those before:
1. The most protected channels brought back, then the most standard, then the most preemptible.
2. The fewest working channels disturbed.
3. The fewest protected among those, then the fewest standard.
4. The fewest cold amplifiers, then the fewest turns, then the least loss.

`preempt` brings back the most of the protected channels that were asked for, then gives up the
fewest preemptible ones, and then goes by points 2 to 4 for the channels that it keeps. A channel
that's given up is previewed as interrupted `indefinitely`. It ends unmuted, so a later `recover`
brings it back when it can.

A channel is *ready* if it was asked for, it comes back on an amplifier that's warm already, and no
switch that has to turn for it is on a working channel's path. Either order goes in three stages:
1. The ready channels come back: protected, then standard, then preemptible, and the lowest number
   first within a class.
2. Any cold amplifiers warm up, together. If a channel was ready, it's now too late to `cancel`.
3. The other channels move, one at a time, starting with the move that interrupts the fewest others.
   Classes don't decide that order.

## Sending a channel home

`home C3` chooses nothing. It takes these steps, leaving out any that would change nothing:
1. `warm` the channel's own amplifier.
2. `mute` the channel.
3. `standby` the amplifier that it reaches now, which stays warm for the next recovery. Then, if its
   own output switch has to turn, `standby` its own amplifier too.
4. `turn` its own input switch `straight`, and then its own output switch.
5. `transmit` on its own amplifier.
6. `unmute` the channel.

It's refused with the first of these that applies: `busy`, `no-such-unit`, `channel-muted`,
`amplifier-failed` (its own has), and `already-so` (it's in service, with both of its own switches
straight). After those, it gets `switch-jammed` or `switch-powered` if a switch that has to turn is
jammed, or carries power that steps 2 and 3 don't stop. So undo a shuffle from the repaired end: in
the example above, after `repair A3`, send C3 home and then C5.

A `switch-powered` for `home` is the only refusal with more than one line. It names each source of
power that `home` wouldn't stop itself, in each switch that has to turn: first the channels and then
the amplifiers, each with the lowest number first. To clear the way, `mute` those channels and put
those amplifiers on `standby`.

    error 1 switch-powered
    power I5 C3
    power O5 A6

## How sure it is

**SPEC.md's three rules are proved,** for every ring, every state of the payload and every order:
1. A switch never turns while power is passing through it.
2. An amplifier can't transmit unless its output reaches an antenna or a dummy load.
3. The preview names exactly the channels whose paths the plan will change.

The other rules that NOTES.md says must always hold are proved too, and so are these:
- A channel's condition is the one that "The payload" gives it. A step changes just the unit that it
  names, and takes the time given above. A preview's outages and step times are the plan's.
- Unless a plan is running, an order is armed exactly when it can be done: a manual one when it's
  safe and would change something, and `home` when none of its refusals applies. A recovery is armed
  when some *choice* brings back a channel that was asked for. That's any setting of the switches
  that turns no jammed one, and keeps every working channel that the order may not give up.
- No choice beats a recovery on points 1 to 3 of "How a recovery chooses", or on their version for
  `preempt`. It interrupts only channels that it reroutes, and leaves the mutes and the classes as
  they were.
- `home` costs no other customer any service, turns no other station's switch, lets no amplifier go
  cold, and leaves the mutes as they were.
- A ticket stands for one plan, which stays armed until it's canceled or some plan starts. A running
  plan stops only for a `cancel` of its own ticket, before any of its steps has taken effect.
- Every request gets a reply that repeats its number. Working it out can't panic, except in two
  checks that run every time: that a channel has a customer, and that the tickets haven't run out.

**These are only tested,** mostly on random rings and against a plain model:
- The proofs start from a parsed request and end at the text of the reply. So the socket, the clock,
  the options, the payload's first state and the reading of a request's words are only tested. So is
  the wiring of the switches and links, which the proofs take as given.
- A recovery's last ties go by point 4. Its whole ranking is compared with every combination of the
  channels' paths, on rings of up to 16 stations.
- Ready channels come back by class and number, and stay back. A recovery cuts each working channel
  at most once. `home` takes just the steps listed, in that order.
- The rest of the replies' text is as described. That means the telemetry, a ticket's progress, an
  error's reason, the order of the lines, the rounding of times, a preview's `service` line, and the
  details of its `reroute` and `step` lines.
- A ticket from before a restart is refused. That's by chance, since each plan that has been armed
  since has about one chance in 800,000 of having its number.

Nothing promises that an outage is as short as it could be, or that every channel can get home:
channels can block each other until an operator mutes one. The proofs also say nothing of memory or
time, and assume that writing a preview ends. At 64 stations, the widest search that we tried took
about 0.1 s, during which other requests wait.

`stet prove` checks the proofs, and `stet test --scripts` runs the tests.
