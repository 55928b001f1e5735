// A list of steps that has been rehearsed on a copy of the payload, and what it does to customers.
import ./channel { channels_of, is_in_service, is_served, keeps_path, path_of }
import ./payload { Payload, Refusal, Step, does_just }

pub type Warmup = Duration where it >= 0s

// `states[n]` is the payload once n steps have been taken.
pub type Plan { pub readonly steps: List<Step>, pub readonly states: List<Payload> }
  claim @states.size == @steps.size + 1
  claim every at, step in @steps { @states[at].after(step) == @states[at + 1] }
  claim every state in @states { state.size() == @states[0].size() }
  claim every station: Size {
    @states[@steps.size].has_channel(station) == @states[0].has_channel(station)
  }

pub fn Plan.new(start: Payload) -> Plan { Plan { steps: [], states: [start] } }

pub fn Plan.start(self) -> read Payload { @states[0] }

pub fn Plan.end(self) -> read Payload { @states[@steps.size] }

pub fn Plan.add(edit self, step: Step) fails Refusal {
  claim @start() == old @start()
  claim @steps == if succeeds { old @steps + [step] } else { old @steps }
  claim succeeds == (old @end()).allows(step)
  claim if succeeds {
    @states == old @states + [@end()] and does_just(step, old @end(), @end())
  }

  claim if fails { self == old self }
  claim never panics

  var next = copy @end()
  next.apply(step)
  @steps.push(step)
  @states.push(next)
}

// A channel that ends on the path that it started on never leaves it. So the start and the end are
// enough to tell whose path changes.
pub spec fn Plan.has_no_detours(self) -> Bool {
  every channel: Size {
    if keeps_path(@start(), @end(), channel) {
      every state in @states { keeps_path(@start(), state, channel) }
    }
  }
}

pub spec fn Plan.cuts_only_whom_it_moves(self) -> Bool {
  every channel: Size {
    if is_served(@start(), channel) and keeps_path(@start(), @end(), channel) {
      every state in @states { is_served(state, channel) }
    }
  }
}

// Nobody is cut until the last warmup is over.
pub spec fn Plan.warms_before_it_cuts(self) -> Bool {
  every at, step in @steps {
    if step is :warm(_) {
      every state in @states[..at + 2] {
        every channel: Size {
          if is_served(@start(), channel) { is_served(state, channel) }
        }
      }
    }
  }
}

// The channels whose paths the plan will change.
pub fn Plan.rerouted(self) -> List<Size> {
  claim every channel: Size {
    result.has(channel)
      == (@start().has_channel(channel) and not keeps_path(@start(), @end(), channel))
  }

  claim if @has_no_detours() {
    every channel: Size {
      result.has(channel)
        == (@start().has_channel(channel)
          and any state in @states { not keeps_path(@start(), state, channel) })
    }
  }

  channels_of(@start()).filter(channel => path_of(@start(), channel) != path_of(@end(), channel))
}

// The channels that are in service now, and won't be at some point of the plan.
pub fn Plan.interrupted(self) -> List<Size> {
  claim every channel: Size {
    result.has(channel)
      == (is_served(@start(), channel) and any state in @states { not is_served(state, channel) })
  }

  channels_of(@start()).filter(channel => {
    is_in_service(@start(), channel) and @states.any(state => not is_in_service(state, channel))
  })
}

// The unmuted channels that are out of service when the plan ends, in order.
pub fn Plan.left_dark(self) -> List<Size> {
  claim every channel: Size {
    result.has(channel)
      == (@end().drives.get(channel) is some(:on) and not is_served(@end(), channel))
  }

  channels_of(@end()).filter(channel => {
    @end().drives[channel] is :on and not is_in_service(@end(), channel)
  })
}

// The plan reroutes a muted channel, which would be out of service if it alone were then unmuted.
pub spec fn Plan.strands(self, channel: Size) -> Bool {
  @end().after(:unmute(channel)) is some(unmuted)
    and not keeps_path(@start(), @end(), channel)
    and not is_served(unmuted, channel)
}

// The channels that the plan strands, in order.
pub fn Plan.stranded(self) -> List<Size> {
  claim every channel: Size { result.has(channel) == @strands(channel) }

  @rerouted().filter(channel => {
    @end().after(:unmute(channel)) is some(unmuted) and not is_in_service(unmuted, channel)
  })
}

// How long a step takes, in README.md's numbers.
pub spec fn time_for(steps: [Step], at: Int, warmup: Warmup) -> Duration {
  step = steps.get(at) else return 0s
  if step is :warm(_) {
    if steps.get(at - 1) is some(:warm(_)) { 0s } else { warmup }
  } else if step is :turn(_, _) {
    0.5s
  } else if step is :fail_amplifier(_) | :repair(_) | :jam(_) | :unjam(_) | :class(_, _) {
    0s
  } else {
    0.1s
  }
}

// When each step takes effect, counted from the plan's start.
pub fn Plan.schedule(self, warmup: Warmup) -> List<Duration> {
  claim result.size == @steps.size
  claim every at, time in result {
    time == (result.get(at - 1) else 0s) + time_for(@steps, at, warmup)
  }

  // No amplifier is warm sooner than a whole warmup after the start.
  claim every at, time in result {
    if @steps[at] is :warm(_) { time >= warmup }
  }

  var times = List<Duration>(), time = 0s
  for at in 0..@steps.size {
    time += @duration(at, warmup)
    times.push(time)
  }

  times
}

fn Plan.duration(self, at: Size, warmup: Warmup) -> Duration {
  match @steps[at] {
    // Amplifiers that are listed together warm up together.
    :warm(_) => if at > 0 and @steps[at - 1] is :warm(_) { 0s } else { warmup }
    :turn(_, _) => 500ms
    :mute(_) | :unmute(_) | :transmit(_) | :standby(_) | :off(_) => 100ms
    :fail_amplifier(_) | :repair(_) | :jam(_) | :unjam(_) | :class(_, _) => 0s
  }
}

// The time that a channel spends out of service, while the plan's first `count` steps are taken.
pub spec fn Plan.time_out(self, channel: Size, warmup: Warmup, count: Int) -> Duration {
  state = @states.get(count - 1) else return 0s
  earlier = @time_out(channel, warmup, count - 1)
  if is_served(state, channel) { earlier } else { earlier + time_for(@steps, count - 1, warmup) }
}

// How long an interrupted channel is out of service. Returns none if the plan leaves it out.
pub fn Plan.outage(self, channel: Size, warmup: Warmup) -> Duration? {
  claim (result is not none) == is_served(@end(), channel)
  claim if result is some(outage) { outage == @time_out(channel, warmup, @steps.size) }

  if not is_in_service(@end(), channel) { return none }
  var outage = 0s
  for at in 0..@steps.size {
    if not is_in_service(@states[at], channel) { outage += @duration(at, warmup) }
  }

  outage
}
