# Satellite spare amplifier ring

A simulated satellite payload, commanded over UDP. Operators fail amplifiers and jam switches, and
the simulator proposes a recovery that shuffles channels toward the spares, disturbing as few
working ones as it can. When the spares run out, customers' classes decide who is served. A preview
shows whom each plan affects before it's executed.

## Try it

    stet build
    tmp/main --port 7400 --warmup 2s

It listens on 127.0.0.1, and starts afresh each time. In another terminal, in bash:

    exec 3<>/dev/udp/127.0.0.1/7400
    ask() { printf '1 %s' "$*" >&3; timeout 2 dd bs=64k count=1 status=none <&3; }
    ticket() { ask arm "$@" | awk 'NR == 1 { print $4 }'; }

    ask execute "$(ticket fail A3)"
    ask arm recover
    ask execute "$(ticket recover)"
    sleep 6; ask status

Every spare is too far from C3, so the preview proposes to move one neighbor:

    ok 1 armed 803728
    service 11 -> 12 of 12
    reroute C3 Cobalt A3 0.25dB amplifier-failed -> A5 1.65dB in-service
    reroute C5 Ember A5 0.25dB in-service -> A6 0.95dB in-service
    interrupt C5 Ember 1.3s
    step 2.0s warm A6
    step 2.5s turn I6 up
    step 3.0s turn O6 up
    step 3.1s mute C5
    …
    step 5.7s unmute C3

`--warmup` is 180s by default. `--ring Ann,Bob,spare,Cy` gives each of 2 to 64 stations a customer
or a spare. By default there are 12 channels, and spares at stations 6, 11 and 15. Each channel
starts as `standard`, unless `--protected C3,C8` or `--preemptible C1,C12` names it. An entry that
isn't one of the ring's channels, or a channel that's named twice, is a bad option.

## The payload

               :            :
    C3 ------ I3 --- A3 --- O3 --- C3's antenna
               |            |
    unused -- I4 --- A4 --- O4 --- dummy load      (a spare's station)
               :            :

Each station has an input switch, an amplifier and an output switch. A switch has four ports: the
outer one, the amplifier's, and links to the stations above (the next number) and below. The last
station links to the first.

| Position | Joins the outer port to | And joins |
|-|-|-|
| `straight` | the amplifier | above to below |
| `up` | above | the amplifier to below |
| `down` | below | the amplifier to above |

An input switch loses 0.20 dB and an input link 0.30. On the output side those are 0.05 and 0.15.
A channel is `in-service` if it goes through a transmitting amplifier to its own antenna and loses
at most 2.00 dB. Otherwise it's `muted`, `no-amplifier`, `amplifier-failed`, `amplifier-idle`,
`misrouted` or `over-budget`, whichever applies first.

## The protocol

A request is one datagram of up to 256 bytes: a number of your choice, in digits alone, and then its
words. The reply is one datagram that begins `ok NUMBER` or `error NUMBER REASON`. A datagram that's
longer, or isn't text that begins with a number, is ignored. If no reply comes, send the request
again.

| Request | Reply |
|-|-|
| `status` | `idle` or the running plan's progress, and each channel's amplifier, loss and condition |
| `hardware` | Each switch and amplifier |
| `classes` | Each channel's class: `protected`, `standard` or `preemptible` |
| `trace C3` | A channel's path, port by port, and its margin |
| `arm ORDER` | `armed TICKET` and a preview. Nothing changes yet |
| `execute TICKET` | `running`, `done` or `canceled`. It starts the plan, and disarms all others |
| `cancel TICKET` | `canceled`, if none of the plan's steps has taken effect, as during a warmup that comes first |

| Order | Does |
|-|-|
| `recover`, `recover C3` | Brings back every lost channel that it can, or just that one |
| `preempt`, `preempt C8` | The same for protected channels, and it may give up preemptible ones |
| `home C3` | Moves a channel to its own station's amplifier, whether it's in service or lost |
| `fail A3`, `repair A3`, `jam I3`, `unjam O3` | Injects or clears a fault, at once |
| `class C3 protected` | Changes a channel's class, at once |
| `mute C3`, `unmute C3` | Stops or starts a channel's signal, in 0.1 s |
| `warm A6` | Takes an amplifier from off to standby, in the warmup time |
| `transmit A6`, `standby A6`, `off A6` | Changes a warm amplifier's state, in 0.1 s |
| `turn I3 up` | Turns a switch, in 0.5 s |

A preview has the count of channels in service before and after, a `reroute` line for each channel
whose path changes, an `interrupt` line for each that loses service, and the time at which each step
takes effect. A recovery's preview also has a line such as `dark C7 Fjord standard`, just before the
steps, for each unmuted channel that's out of service when the plan ends, asked for or not.

The preview of `home`, `recover` or `preempt` has a line such as `strand C3 Cobalt` for each muted
channel that the plan reroutes, and that would be out of service if it alone were unmuted when the
plan ends. These go in channel order, after any `interrupt` lines and before any `dark` lines.

The reasons for an error are `bad-request`, `no-such-unit`, `already-so`, `switch-powered`,
`switch-jammed`, `no-load`, `amplifier-cold`, `amplifier-failed`, `not-protected`,
`channel-muted`, `nothing-to-recover`, `no-route`, `busy` (a plan is running), `not-armed` and
`too-late`.

## How a recovery chooses

`recover` never gives up a working channel. It chooses by these, each breaking ties in those before:
1. The most protected channels brought back, then the most standard, then the most preemptible.
2. The fewest working channels disturbed.
3. The fewest protected among those, then the fewest standard.
4. The fewest cold amplifiers, then the fewest turns, then the least loss.

`preempt` brings back the most of the protected channels that were asked for, then gives up the
fewest preemptible ones, and then goes by points 2 to 4 for the channels that it keeps. A channel
that's given up is previewed as interrupted `indefinitely`. It ends unmuted, so a later `recover`
brings it back when it can.

A channel is *ready* if it was asked for, it comes back on an amplifier that's warm already, and no
switch that has to turn for it is on a working channel's path. Either order goes in three stages:
1. The ready channels come back: protected, then standard, then preemptible, and the lowest number
   first within a class.
2. Any cold amplifiers warm up, together. If a channel was ready, it's now too late to `cancel`.
3. The other channels move, one at a time, starting with the move that interrupts the fewest others.
   Classes don't decide that order.

## Sending a channel home

`home C3` chooses nothing. It takes these steps, leaving out any that would change nothing:
1. `warm` the channel's own amplifier.
2. `mute` the channel.
3. `standby` the amplifier that it reaches now, which stays warm for the next recovery. Then, if its
   own output switch has to turn, `standby` its own amplifier too.
4. `turn` its own input switch `straight`, and then its own output switch.
5. `transmit` on its own amplifier.
6. `unmute` the channel.

It's refused with the first of these that applies: `busy`, `no-such-unit`, `channel-muted`,
`amplifier-failed` (its own has), and `already-so` (it's in service, with both of its own switches
straight). After those, it gets `switch-jammed` or `switch-powered` if a switch that has to turn is
jammed, or carries power that steps 2 and 3 don't stop. So undo a shuffle from the repaired end: in
the example above, after `repair A3`, send C3 home and then C5.

A `switch-powered` for `home` is the only refusal with more than one line. It names each source of
power that `home` wouldn't stop itself, in each switch that has to turn: first the channels and then
the amplifiers, each with the lowest number first. To clear the way, `mute` those channels and put
those amplifiers on `standby`.

    error 1 switch-powered
    power I5 C3
    power O5 A6

## How sure it is

**Proved,** for every ring, every state of the payload and every order:

*The hardware*
- A switch never turns while an unmuted channel or a transmitting amplifier sends power through it,
  or while it's jammed. Only `unjam` frees it.
- An amplifier never transmits unless its output reaches an antenna or a dummy load.
- An amplifier transmits only once it's warm. Only `warm` makes it so, and never sooner than a whole
  warmup after the `execute`.
- A step changes just the unit that it names. Unless a plan is running, a manual order is armed
  exactly when it's safe and would change something.
- A channel counts as in service exactly when "The payload" above says so, with the losses given
  there. Any other condition that it's given is the first that applies.

*A reply*
- A datagram that the socket passes on gets a reply exactly when it's text and its first word is a
  number. The reply repeats that number.

*A preview*
- The reply to `arm` has a `reroute` line for just the channels whose paths change at any point of
  the plan. It has an `interrupt` line for just those that are in service at its start, and out at
  some point, with each one's customer.
- A recovery's has a `dark` line for just the unmuted channels that are out of service when the plan
  ends, with each one's customer and class. No other preview has one.
- A recovery's or a move home's has a `strand` line for just the muted channels that it reroutes and
  leaves unable to serve, with each one's customer. No other preview has one.
- An outage is the total time of the steps during which the channel is out, or `indefinitely` if the
  plan leaves it out.
- Each step takes the time given above, and takes effect when it's due. `warm` steps that are listed
  together share one warmup.

*A ticket*
- A ticket stands for the plan that was previewed and no other, until the server restarts. Executing
  it starts that plan, at most once, and nothing else starts one.
- A plan stays armed until it's canceled or some plan starts. Once it runs, only a `cancel` of its
  own ticket stops it.
- An armed plan is never out of date. Only a running plan changes the payload, which passes only
  through the states that were previewed.
- A plan can be canceled until one of its steps has taken effect, and not after.

*A recovery, by `recover` or `preempt`*

Here a *choice* is any setting of the switches that turns no jammed one, uses no failed amplifier,
and keeps every working channel that the order may not give up.
- Unless a plan is running, a recovery is armed exactly when some choice brings back a channel that
  was asked for. None of its steps is refused.
- No choice does better by points 1 to 3 of "How a recovery chooses", or by their version for
  `preempt`.
- It gives up a working channel only under `preempt`, and only a preemptible one. Any choice that
  gives up fewer would bring back fewer of those that were asked for.
- Nobody is passed over for a lower class. If a channel that was asked for stays dark, any choice
  that brings it back would leave another dark in its place, of the same class or a higher one.
- It interrupts no channel that it doesn't reroute, and none until its warmups are over. It ends
  with the same channels muted, and the same classes, as when it began.
- Every ready channel is in service before a warmup starts.

*A move home*
- Unless a plan is running, one is armed exactly when none of the refusals in "Sending a channel
  home" applies. None of its steps is refused.
- It gets `switch-powered` only if a switch that has to turn carries power that it wouldn't stop
  itself, and its `power` lines are for just those sources. It isn't armed while any of them is on,
  and once they've all stopped it doesn't get `switch-powered`.
- When it ends, the channel is in service on its own amplifier, at 0.25 dB.
- It mutes only that channel, and only once its own amplifier is warm. The same channels are muted
  at its end as at its start.
- No other customer loses service at any point, no other station's switch turns, and no warm
  amplifier goes cold.

**Where the proofs stop:**
- They start from a request as `parse_message` reads it, and end at the text of the reply. Reading
  the words after its number, the socket and its limit of 256 bytes, the clock, the options and the
  payload's first state are only tested.
- The wiring is taken as given: the table of a switch's positions, and the links between stations.
  Tests compare it with a model that's written separately.
- They cover which channel a `reroute`, `interrupt`, `strand` or `dark` line names, and which
  duration a line prints. Writing a duration in tenths of a second is only tested.
- They say that a previewed outage is right, and not that it's as short as it could be.
- They cover one `home` at a time, and don't say that every channel can get home. Channels can block
  each other, so that each gets `switch-powered` until an operator mutes one.
- They say nothing about running out of memory or time, and assume that writing a preview ends.

**Checked at run time:** that each channel has a customer's name, and that the count of tickets
doesn't overflow. Working out a reply is proved to panic in no other way.

**Only tested:**
- The last ties between recoveries go by cold amplifiers, then turns, then loss. The whole ranking
  is compared with every setting of the switches on up to 5 stations, and with every combination of
  paths on up to 16, with jammed and unalike switches. On the default ring that includes every set
  of up to three failures. With mixed classes, and for `preempt`, it's every setting on up to 4
  stations, and every combination of paths on up to 10 and on the default ring.
- Ready channels come back before any other, by class and then by number, and stay back. A plain
  model works out which they are, for each random recovery.
- A recovery cuts each working channel at most once.
- That `home` takes just the steps listed, in that order. They're compared with a plain model on
  random rings of up to 16 stations, and so is its reason for a refusal.
- The order of the `power` lines, joining them into the reply, and that other refusals are one line.
  A test on random rings stops what they name, and compares them with a plain model.
- The rest of the replies' text: the telemetry and `classes`, a preview's `service` line, the rest
  of its `reroute` and `step` lines, the order of its `strand` and `dark` lines, a ticket's
  progress, and which reason an error gives. Three tests execute previews on random rings, and check
  each outage and the plan's progress by polling `status`.
- A ticket from before a restart is refused. That's by chance: each plan that has been armed since
  has about one chance in 800,000 of having its number.

At 64 stations, the widest search that we tried, with any classes, took about 0.1 s, during which
other requests wait.
