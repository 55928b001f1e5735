// What "the best recovery" means.
import ./channel { is_served, keeps_path }
import ./payload { Payload }

// How many channels are left out of service, and how many working ones are moved.
pub spec data Harm { lost: Int, moved: Int }

// Bringing a channel back comes first.
pub spec fn Harm.is_at_most(self, other: Harm) -> Bool {
  @lost < other.lost or (@lost == other.lost and @moved <= other.moved)
}

pub spec fn harm_of(was: Payload, now: Payload, channels: [Size]) -> Harm {
  Harm {
    lost: channels.count(channel => not is_served(now, channel)),
    moved: channels.count(channel => is_served(was, channel) and not keeps_path(was, now, channel)),
  }
}

pub spec fn keeps_service(was: Payload, now: Payload) -> Bool {
  every channel: Size {
    if is_served(was, channel) { is_served(now, channel) }
  }
}

// Any state that a recovery could have led to, however it was found.
pub spec fn is_alternative(was: Payload, rival: Payload) -> Bool {
  was.has_rival(rival) and keeps_service(was, rival)
}
