# Notes

## Open questions
None.

## Rules that must always hold
1. A switch never turns while power is passing through it.
2. An amplifier can't transmit unless its output reaches an antenna or a dummy load.
3. The preview names exactly the channels whose paths the plan will change, and every customer who
   will be interrupted.
4. Nothing changes until I execute a plan. Then it does just what its preview said, and only once,
   however often my datagram arrives.
5. A recovery gives up a working channel only if it's preemptible, only when I ordered `preempt`,
   and only when giving up fewer couldn't bring back as many of the protected channels that I asked
   for.
6. Of the channels that I asked for, a recovery brings back as many protected ones as it can, then
   as many standard, then as many preemptible. It disturbs as few working ones as it can.
7. A jammed switch never turns.
8. An amplifier transmits only after its whole warmup.
9. No customer is brought back in place of one of a higher class that I also asked for.
10. A recovery's `dark` lines name exactly the unmuted channels that the plan leaves out of service.
11. When a `home` plan ends, the channel is in service on its own amplifier, at 0.25 dB.
12. `home` mutes only the channel that I named, and not until the warmup is over.
13. A ready channel never waits for a warmup, and no working channel is cut until the warmups are
    over.
14. A `home` that gets `switch-powered` names exactly what I have to stop. Once I've stopped those,
    it doesn't get `switch-powered`.
15. The `strand` lines name exactly the muted channels that the plan reroutes and leaves unable to
    serve.

## Other rules
"A recovery" is either `recover` or `preempt`. README.md says which channels are ready.

- The server listens on this machine only, and limits no sender's rate.
- A transmitting amplifier counts as power in the output ring even if nothing drives it. An unmuted
  channel counts as power in the input ring even if its amplifier has failed.
- A channel's path is where the switches lead, so a failure or a mute doesn't change it.
- Among recoveries that restore, give up and disturb equally many channels, the best disturbs the
  fewest protected ones, then the fewest standard. After that it needs the fewest cold amplifiers,
  then the fewest turns, and then has the least total loss. A channel that's given up adds no loss.
- One channel of a higher class outweighs any number of a lower one.
- A channel that's given up isn't cut until the plan's warmups are over. After that it may be
  cut first, to keep the others' outages short. It ends unmuted, so it counts as lost.
- Whether a channel is ready goes by the payload before the plan starts. A channel that will be
  given up still counts as working.
- A lost channel that's muted so that a ready one's switch can turn shows `muted` during the warmup.
- A recovery never unmutes a channel that an operator muted, but it may reroute it or take its
  amplifier, whatever its class. It may also use an amplifier that an operator switched off.
- `--protected` and `--preemptible` may each be given more than once, and all their entries count.
  An empty entry is a bad option.
- A path's loss and margin count the switches and links that it passes, wherever it ends. So a
  channel that reaches no amplifier can still show a margin.
- A channel that's over the loss budget counts as lost, and not as working.
- An amplifier that a recovery stops and doesn't use again stays on standby. A repaired one is off.
- If no other refusal applies to a `home`, it gets the one that its first impossible `turn` would
  get by hand. A switch that's already straight never stops it, jammed or powered.
- If its input switch is powered and its output switch is jammed, a `home` gets `switch-powered`,
  with the `power` lines of both. It gets `switch-jammed` once those sources have stopped.
- `home` stops no amplifier but the channel's own and the one that it reaches. Any other that
  transmits through the switch to be turned gets it refused, even one that serves nobody.
- `home` may change the path of another channel that's muted or lost, which gets a `reroute` line.
- A rerouted muted channel gets a `strand` line even if it couldn't serve before the plan either, or
  if all that it lacks is a `transmit`.
- A jammed switch still passes signals in the position that it has.
- Nothing can be armed while a plan runs, not even a fault. To rehearse a spare that fails during
  its warmup, cancel the plan first, which leaves the spare off. That's too late if the plan began
  with a ready channel.
- Tickets are consecutive. A ticket doesn't expire, and belongs to nobody. Operators who arm the
  same order share a ticket, and any of them can execute or cancel it.
- A reply's times are rounded up to a tenth of a second.
- The outcomes of the last 1,000 tickets that were executed or canceled are remembered. An older
  one gets `not-armed`.
