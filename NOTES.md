# Notes

## Open questions
None.

## Rules that must always hold
"A recovery" is either `recover` or `preempt`. README.md explains the other terms.

1. A switch never turns while power is passing through it, or while it's jammed.
2. An amplifier can't transmit unless its output reaches an antenna or a dummy load, and it has had
   its whole warmup.
3. A preview names exactly the channels whose paths the plan will change, and every customer who
   will be interrupted. Its `strand` lines, for a recovery or `home`, name exactly the muted
   channels that the plan reroutes and leaves unable to serve. Its `dark` lines, for a recovery,
   name exactly the unmuted channels that the plan leaves out of service.
4. Nothing changes until I execute a plan. Then it does just what its preview said, and only once,
   however often my datagram arrives.
5. A recovery gives up a working channel only if it's preemptible, only when I ordered `preempt`,
   and only when giving up fewer couldn't bring back as many of the protected channels that I asked
   for.
6. Of the channels that I asked for, a recovery brings back as many protected ones as it can, then
   as many standard, then as many preemptible, so none comes back in place of one of a higher class.
   It disturbs as few working ones as it can.
7. A ready channel never waits for a warmup, and no working channel is cut until the warmups are
   over.
8. `home` mutes only the channel that I named, and not until the warmup is over. When it ends, that
   channel is in service on its own amplifier, at 0.25 dB.
9. A `home` that gets `switch-powered` names exactly what I have to stop. Once I've stopped those,
   it doesn't get `switch-powered`.

## Other rules
The payload:
- A transmitting amplifier counts as power in the output ring even if nothing drives it. An unmuted
  channel counts as power in the input ring even if its amplifier has failed.
- A channel's path is where the switches lead, so a failure, a mute or a jam doesn't change it.
- A path's loss and margin count the switches and links that it passes, wherever it ends. So a
  channel that reaches no amplifier can still show a margin.
- A repaired amplifier is off, and so is one whose warmup was canceled.

A recovery:
- It never unmutes a channel that an operator muted, but it may reroute it or take its amplifier,
  whatever its class. It may also use an amplifier that an operator switched off.
- Whether a channel is ready goes by the payload before the plan starts. A channel that will be
  given up still counts as working.
- A lost channel that's muted so that a ready one's switch can turn shows `muted` during the warmup.
- Once the warmups are over, a channel that's given up may be cut first, to keep the others' outages
  short.
- An amplifier that it stops and doesn't use again stays on standby.

A move home:
- If no other refusal applies, it gets the one that its first impossible `turn` would get by hand.
  So if its input switch is powered and its output switch is jammed, it gets `switch-powered`, with
  the `power` lines of both. It gets `switch-jammed` once those sources have stopped.
- It may change the path of another channel that's muted or lost.

The server:
- `--protected` and `--preemptible` may each be given more than once, and all their entries count.
- No sender's rate is limited.
- Nothing can be armed while a plan runs, not even a fault.
- Tickets are consecutive. A ticket doesn't expire, and belongs to nobody. Operators who arm the
  same order share a ticket, and any of them can execute or cancel it.
- The outcomes of the last 1,000 tickets that were executed or canceled are remembered. An older
  one gets `not-armed`.
- A reply's times are rounded up to a tenth of a second.
