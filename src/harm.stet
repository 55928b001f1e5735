// What "the best recovery" means.
import ./channel { is_served, keeps_path }
import ./payload { Payload }

// So many channels of each class.
pub spec data Counts { protected: Int, standard: Int, preemptible: Int }

pub spec fn count_by_class(payload: Payload, channels: [Size], test: fn(Size) -> Bool) -> Counts {
  Counts {
    protected: channels.count(it => payload.classes.get(it) is some(:protected) and test(it)),
    standard: channels.count(it => payload.classes.get(it) is some(:standard) and test(it)),
    preemptible: channels.count(it => payload.classes.get(it) is some(:preemptible) and test(it)),
  }
}

pub spec fn Counts.total(self) -> Int { @protected + @standard + @preemptible }

// Which channels are left out of service, and which working ones are disturbed.
//
// This serves `preempt` too, which asks only for protected channels. The preemptible ones that it
// leaves out are those that it gives up. They also count as disturbed, which changes no ranking,
// since that only breaks ties between plans that give up equally many.
pub spec data Harm { left_out: Counts, disturbed: Counts }

// Each number only breaks ties in those before it.
pub spec fn Harm.rank(self) -> (Int, Int, Int, Int, Int, Int) {
  (
    @left_out.protected,
    @left_out.standard,
    @left_out.preemptible,
    @disturbed.total(),
    @disturbed.protected,
    @disturbed.standard,
  )
}

pub spec fn Harm.is_at_most(self, other: Harm) -> Bool { @rank() <= other.rank() }

// It's no worse for any class, in either way.
pub spec fn Harm.is_within(self, other: Harm) -> Bool {
  @left_out.is_within(other.left_out) and @disturbed.is_within(other.disturbed)
}

spec fn Counts.is_within(self, other: Counts) -> Bool {
  @protected <= other.protected
    and @standard <= other.standard
    and @preemptible <= other.preemptible
}

pub spec fn harm_of(was: Payload, now: Payload, channels: [Size]) -> Harm {
  Harm {
    left_out: count_by_class(was, channels, channel => not is_served(now, channel)),
    disturbed: count_by_class(
      was,
      channels,
      channel => is_served(was, channel)
        and not (is_served(now, channel) and keeps_path(was, now, channel)),
    ),
  }
}

// Only `preempt` may give up a working channel, and only a preemptible one.
pub spec fn must_keep(payload: Payload, may_preempt: Bool, channel: Size) -> Bool {
  is_served(payload, channel)
    and not (may_preempt and payload.classes.get(channel) is some(:preemptible))
}

pub spec fn keeps_service(was: Payload, now: Payload, may_preempt: Bool) -> Bool {
  every channel: Size {
    if must_keep(was, may_preempt, channel) { is_served(now, channel) }
  }
}

// Any state that a recovery could have led to, however it was found.
pub spec fn is_alternative(was: Payload, rival: Payload, may_preempt: Bool) -> Bool {
  was.has_rival(rival) and keeps_service(was, rival, may_preempt)
}
