# Notes

## Open questions
- **Should operators reach the simulator from other machines?** SPEC.md has no sign-in, and a reply
  is much larger than its request, so an open port could be used to flood a forged sender. The
  server listens on 127.0.0.1 only. Even there, no sender's rate is limited, so one that floods it
  crowds out the others.
- **What does a preview name when a channel is cut but not moved,** as by `mute` or `fail`? SPEC.md
  wants both the interrupted channels and exactly those whose paths change. So a preview has two
  kinds of line: `reroute` for exactly the changed paths, and `interrupt` for exactly the channels
  that lose service. A recovery interrupts only channels that it reroutes.
- **May a recovery give up one customer's channel for another's?** Here it never does.
- **Should a recovery spare a muted customer's amplifier?** Here it takes that warm amplifier sooner
  than warm a spare. After `mute C4` and `fail A5`, C5 gets A4 though the spare A6 is next to it.
  The preview shows C4 rerouted, and once it's unmuted it needs a recovery of its own. Sparing it
  would cost C5 a warmup.
- **Should operators be able to rehearse a fault during a plan?** Here `arm fail` gets `busy`. To
  allow it, a plan would have to stop partway, and no longer do just what its preview said.
- **Should a mistyped ticket be harmless?** Tickets are consecutive, so a wrong last digit can
  execute another armed plan, which that operator never saw. Long random tickets would prevent that,
  and a clash with one from before a restart, but would be harder to type.
- **SPEC.md gives no numbers.** The ring's layout, the losses, the budget and the times are ours.

## Rules that must always hold
1. A switch never turns while power is passing through it.
2. An amplifier can't transmit unless its output reaches an antenna or a dummy load.
3. The preview names exactly the channels whose paths the plan will change, and every customer who
   will be interrupted.
4. Nothing changes until I execute a plan. Then it does just what its preview said, and only once,
   however often my datagram arrives.
5. A recovery never costs me a channel that was working.
6. A recovery brings back as many channels as it can, and disturbs as few working ones as it can.
7. A jammed switch never turns.
8. An amplifier transmits only after its whole warmup.

## Other rules
- A transmitting amplifier counts as power in the output ring even if nothing drives it. An unmuted
  channel counts as power in the input ring even if its amplifier has failed.
- A channel's path is where the switches lead, so a failure or a mute doesn't change it.
- Among recoveries that restore and disturb equally many channels, the best needs the fewest cold
  amplifiers, then the fewest turns, and then has the least total loss. No customer has priority.
- A recovery never unmutes a channel that an operator muted, but it may reroute it or take its
  amplifier. It may also use an amplifier that an operator switched off.
- A path's loss and margin count the switches and links that it passes, wherever it ends. So a
  channel that reaches no amplifier can still show a margin.
- A channel that's over the loss budget counts as lost, and not as working.
- An amplifier that a recovery stops and doesn't use again stays on standby. A repaired one is off.
- A jammed switch still passes signals in the position that it has.
- Nothing can be armed while a plan runs, not even a fault. To rehearse a spare that fails during
  its warmup, cancel the plan first, which leaves the spare off.
- A ticket doesn't expire, and belongs to nobody. Operators who arm the same order share a ticket,
  and any of them can execute or cancel it.
- A reply's times are rounded up to a tenth of a second.
- The outcomes of the last 1,000 tickets that were executed or canceled are remembered. An older
  one gets `not-armed`.
