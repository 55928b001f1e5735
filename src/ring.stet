// A ring of four-port switches, and how a signal finds its way through it.
//
// The ring has one switch at each station. Its `above` port is cabled to the `below` port of the
// next station, and the last station's to the first's. A signal enters or leaves the ring by a
// switch's `amplifier` port, or by its `outer` one, which faces a channel's receiver or antenna.
part proofs/ring

pub type Port = outer | amplifier | above | below

// `up` and `down` say where the outer port is connected. The amplifier gets the other side.
pub type Position = straight | up | down

pub table exit_port(position: Position, entry: Port) -> Port {
  :straight | :outer     => :amplifier
  :straight | :amplifier => :outer
  :straight | :above     => :below
  :straight | :below     => :above
  :up       | :outer     => :above
  :up       | :above     => :outer
  :up       | :amplifier => :below
  :up       | :below     => :amplifier
  :down     | :outer     => :below
  :down     | :below     => :outer
  :down     | :amplifier => :above
  :down     | :above     => :amplifier
}

// A switch joins its ports in two pairs, and any turn redirects both.
claim every position: Position, port: Port {
  exit_port(position, port) != port and exit_port(position, exit_port(position, port)) == port
}

claim every a: Position, b: Position, port: Port {
  if a != b { exit_port(a, port) != exit_port(b, port) }
}

// A signal's passage through one switch.
pub data Hop { station: Size, entry: Port, exit: Port }

// The station that's `offset` above another, for an offset of at most once around either way.
pub spec fn around(size: Int, station: Int, offset: Int) -> Int {
  sum = station + offset
  if sum < 0 { sum + size } else if sum >= size { sum - size } else { sum }
}

// The hops of a signal that enters a switch, up to `limit` of them.
spec fn walk(ring: [Position], station: Int, entry: Port, limit: Int) -> [Hop] {
  if limit <= 0 or not (0 <= station < ring.size <= 1 << 48) { return [] }
  exit = exit_port(ring[station], entry)
  [Hop { station, entry, exit }] + match exit {
    :outer | :amplifier => []
    :above => walk(ring, if station == ring.size - 1 { 0 } else { station + 1 }, :below, limit - 1)
    :below => walk(ring, if station == 0 { ring.size - 1 } else { station - 1 }, :above, limit - 1)
  }
}

// A signal goes at most once around, so only its first switch can be passed twice.
pub spec fn hops_from(ring: [Position], station: Int, entry: Port) -> [Hop] {
  walk(ring, station, entry, ring.size + 1)
}

// Follows a signal from where it enters the ring to where it leaves.
pub fn trace(ring: [Position], start: Size, port: Port) -> List<Hop> {
  require start < ring.size, port is :outer | :amplifier
  claim result == hops_from(ring, start, port)
  claim result.size > 0 and result[0].station == start
  claim every hop in result { hop.station < ring.size }

  // No setting of the switches traps a signal in the ring.
  claim result.last() is some(end) and end.exit is :outer | :amplifier
  claim result.size <= ring.size + 1
  claim never panics

  var hops = List<Hop>(), station = start, entry = port
  while hops.size <= ring.size {
    invariant hops.size <= ring.size
    invariant if hops.is_empty() {
      station == start and entry == port
    } else {
      ring[start] is not :straight
        and entry is :above | :below
        and station
          == around(ring.size, start, if entry is :below { hops.size } else { -hops.size })
    }

    exit = exit_port(ring[station], entry)
    hops.push(Hop { station, entry, exit })
    match exit {
      :outer | :amplifier => return hops
      :above => {
        station = if station + 1 < ring.size { station + 1 } else { 0 }
        entry = :below
      }
      :below => {
        station = if station > 0 { station - 1 } else { ring.size - 1 }
        entry = :above
      }
    }
  }

  panic("a signal that comes back to its first switch leaves the ring there")
}

// A leg joins one station's outer port to the amplifier that's `links` stations away. This is the
// station that's so many links along it.
pub spec fn along(size: Int, start: Int, direction: Position, links: Int) -> Int {
  around(size, start, if direction is :down { -links } else { links })
}

// The switches at both ends of a leg are turned its way, and those between them are straight.
pub spec fn has_leg(ring: [Position], start: Int, direction: Position, links: Int) -> Bool {
  0 <= start < ring.size <= 1 << 48
    and 0 <= links <= ring.size
    and (direction is :straight) == (links == 0)
    and every link in 0..=links {
      ring.get(along(ring.size, start, direction, link))
        == if link == 0 or link == links { direction } else { :straight }
    }
}
