# Reviews

## 2027-01-09, at 3b8bd29
**No bug found.** Two gaps in `home` are for the owner to decide.

### For the owner
Both come under the open question in NOTES.md. "Do" means arm, execute and wait until it's done.

1. **Channels can block each other's `home`, so that no order of `home`s undoes a rehearsal.**
   README.md says to start from the repaired end, but here that's refused too. On the default ring,
   with `--protected C3 --preemptible C2`, do `fail A6`, `fail A11`, `fail A15`, `fail A3`, `preempt`
   and `repair A3`. Now `arm home C3` and `arm home C2` both get `switch-powered`, since the signal
   of Borealis, who was given up, goes round the ring to A3. Nothing says whose power is in the way.
   - Doing `mute C2`, `home C3`, `unmute C2` and `home C2` gets out of it, and so does `recover`.
   - `recover` doesn't always. With `--ring Ann,Bob,Cy --protected C2 --preemptible C1`, do `fail A2`,
     `preempt`, `repair A2` and `recover`. Ann and Bob are in service on each other's amplifiers. Both
     `home`s get `switch-powered`, and `recover` gets `nothing-to-recover`.
   - After random rehearsals with no jams or manual moves, I repaired everything and tried `home`
     until nothing more moved. That left someone away in 10 of 1,601 on the default ring, and in 200
     of 1,599 on other rings of 2 to 20 stations. It happens without `preempt` too.

   It isn't listed as a bug, since the ticket forbids `home` to mute anyone else. But undoing a
   rehearsal is what the ticket was for. Should `home` be allowed to mute a channel that's already
   lost, or should its refusal name the channel that's in the way?

2. **An amplifier that serves nobody can block `home`, even the channel's own.** With no options, do
   `fail A3`, `recover`, `repair A3`, `home C3` and `transmit A5`, which now feeds a dummy load.
   `arm home C5` gets `switch-powered` until you do `standby A5`. NOTES.md says so, and it follows the
   ticket's steps. Should `home` stop the channel's own amplifier too?

### What I tried
All of it was on the built server, over UDP.
- About 4,000 random rehearsals on 2 to 20 stations, against a separate Python model. They had classes,
  jams, mutes, unalike switches, `recover`, `preempt` and `home`. Every refusal, preview, `status` and
  `hardware` agreed. All 8,400 recoveries were the best, down to the last tie, and none cut a working
  channel twice.
- 100 rings of 64 stations, with random classes, failures and jams. The slowest preview took 0.07 s.
- Datagrams of 0, 256, 257 and 65,507 bytes, bad UTF-8, odd spaces and huge numbers. Odd `--warmup` and
  `--ring` values, a ring with no channels, and a port that's in use.
- 300 races of repeated `execute`s and a `cancel`, from different senders. A late `execute`, before and
  after its ticket is forgotten, a `cancel` on each side of a warmup's end, and an old ticket on a new
  server.

## 2027-01-09, at 440dbff
**No bug found.** This review looked where the one above didn't: at when each customer comes back,
at `trace`, and at the server under load. Two more gaps are for the owner to decide.

### For the owner
1. **A protected customer can stay dark for a whole warmup that only a preemptible one needs.** With
   `--protected C5 --preemptible C10`, do `warm A6`, `fail A5`, `fail A10` and `recover`. Ember's
   spare is warm and its move disturbs nobody, but the plan warms A11 for Indigo first. Ember came
   back after 182.3 s, where `preempt` and `recover C5` preview 2.3 s.
   - The moves ignore classes too. With `--protected C4 --preemptible C12`, do `fail A12`, `fail A8`
     and `fail A4`. `recover` brings back the standard C8, then the preemptible C12, and the
     protected C4 last, 6 s after C8.

   It isn't listed as a bug, since classes are only promised to decide who comes back, the preview's
   steps give the true times, and README.md doesn't promise the shortest outage. Doing `preempt`
   and then `recover` avoids the wait, though that may give up a channel. Should a recovery bring
   back a channel whose amplifier is ready before it waits for a warmup, and higher classes first?

2. **`home` can take a muted customer's only path, with little warning.** With no options, do
   `fail A3` and `recover`. `arm home C5` gets `switch-powered`, so clear the switch by hand, with
   `mute C3` and `standby A5`. Then do `home C5` and `unmute C3`. Cobalt stays out, at
   `A6 2.35dB amplifier-idle`, and `recover` has to interrupt Ember again to undo the `home`. The only
   warning is `reroute C3 Cobalt A5 1.65dB muted -> A6 2.35dB muted`. NOTES.md allows it, and you
   accepted the same of a recovery. Should a preview say when a muted channel will be left with no
   usable path?

### What I tried
All of it was on the built server, over UDP.
- About 4,000 random rehearsals on 2 to 24 stations, with classes, and some with jams and manual moves.
  After each plan, every channel's `trace` and `classes` matched a separate Python model. The traces
  had all five kinds of ending.
- In their 11,000 recoveries, no working channel that was kept was out for more than 1.8 s, and no
  lost one was brought back and then cut again.
- The search with every channel lost, on each size from 2 to 24, and on 32, 63 and 64. The slowest
  took 0.07 s.
- 704 plans armed at once on 64 stations, of which executing one disarmed the rest. 200,000 rounds of
  `arm` and `cancel`, with memory steady at 2.5 MB.
- Bursts of 30 requests, which were answered in order, and 3,000 senders that left before their reply.
- Pausing the process across a warmup's end, and killing it halfway through a shuffle and starting it
  again on the same port. Warmups from 1 µs to 292 years, the default 180 s in real time, and
  README.md's example as it's written.
