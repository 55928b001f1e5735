part of ring

// Turning a switch leaves alone every signal that doesn't pass through it.
pub proof fn turn_is_local(was: [Position], now: [Position], turned: Int, start: Int, port: Port) {
  require now.size == was.size
  require every station in 0..was.size { station == turned or now[station] == was[station] }
  require every hop in hops_from(was, start, port) { hop.station != turned }
  claim hops_from(now, start, port) == hops_from(was, start, port)

  path_depends_on_its_switches(was, now, start, port)
}

// A signal keeps its path exactly when every switch on that path keeps its position.
pub proof fn path_depends_on_its_switches(
  was: [Position],
  now: [Position],
  start: Int,
  port: Port,
) {
  require now.size == was.size
  claim (hops_from(now, start, port) == hops_from(was, start, port))
    == every hop in hops_from(was, start, port) { now.get(hop.station) == was.get(hop.station) }

  walk_depends_on_its_switches(was, now, start, port, was.size + 1)
}

proof fn walk_depends_on_its_switches(
  was: [Position],
  now: [Position],
  station: Int,
  entry: Port,
  limit: Int,
) {
  require now.size == was.size
  claim (walk(now, station, entry, limit) == walk(was, station, entry, limit))
    == every hop in walk(was, station, entry, limit) {
      now.get(hop.station) == was.get(hop.station)
    }

  if limit > 0 {
    next = if station == was.size - 1 { 0 } else { station + 1 }
    previous = if station == 0 { was.size - 1 } else { station - 1 }
    walk_depends_on_its_switches(was, now, next, :below, limit - 1)
    walk_depends_on_its_switches(was, now, previous, :above, limit - 1)
  }
}

// A signal that comes in by a link goes on past the straight switches, and stops at the next other.
proof fn walk_goes_one_way(ring: [Position], station: Int, direction: Position, limit: Int) {
  require 0 <= station < ring.size <= 1 << 48, 0 <= limit <= ring.size, direction is not :straight

  spec entry = if direction is :up { Port.below } else { Port.above }
  spec hops = walk(ring, station, entry, limit)
  claim hops.size <= limit
  claim every link, hop in hops {
    hop.station == along(ring.size, station, direction, link)
      and hop.exit == exit_port(ring[hop.station], entry)
      and (link == hops.size - 1 or ring[hop.station] is :straight)
  }

  claim hops.size == limit or (hops.last() is some(end) and ring[end.station] is not :straight)

  if limit > 0 {
    walk_goes_one_way(ring, along(ring.size, station, direction, 1), direction, limit - 1)
  }
}

spec fn opposite(direction: Position) -> Position {
  match direction {
    :straight => :straight
    :up => :down
    :down => :up
  }
}

// The same, from where the signal enters the ring.
proof fn signal_goes_one_way(ring: [Position], start: Int, port: Port) {
  require 0 <= start < ring.size <= 1 << 48, port is :outer | :amplifier

  spec hops = hops_from(ring, start, port)
  spec direction = if port is :outer { ring[start] } else { opposite(ring[start]) }
  claim 1 <= hops.size <= ring.size + 1, (hops.size == 1) == (direction is :straight)
  claim every link, hop in hops {
    hop.station == along(ring.size, start, direction, link)
      and (link == 0 or (ring[hop.station] is :straight) == (link < hops.size - 1))
  }

  claim hops.last() is some(end)
    and end.exit is :outer | :amplifier
    and (end.exit != port) == (ring[end.station] == ring[start])

  if direction is not :straight {
    next = along(ring.size, start, direction, 1)
    walk_goes_one_way(ring, next, direction, ring.size)
  }
}

// A channel's signal follows its leg to the amplifier.
pub proof fn leg_leads_in(ring: [Position], start: Int, direction: Position, links: Int) {
  require has_leg(ring, start, direction, links)

  spec hops = hops_from(ring, start, :outer)
  claim hops.size == links + 1 and hops[links].exit is :amplifier
  claim every link, hop in hops { hop.station == along(ring.size, start, direction, link) }

  signal_goes_one_way(ring, start, :outer)
}

// The amplifier's power follows it back.
pub proof fn leg_leads_out(ring: [Position], start: Int, direction: Position, links: Int) {
  require has_leg(ring, start, direction, links)

  spec hops = hops_from(ring, along(ring.size, start, direction, links), :amplifier)
  claim hops.size == links + 1 and hops[links].exit is :outer
  claim every link, hop in hops {
    hop.station == along(ring.size, start, direction, links - link)
  }

  amplifier = along(ring.size, start, direction, links)
  signal_goes_one_way(ring, amplifier, :amplifier)
  prove every link in 0..=links {
    along(ring.size, amplifier, opposite(direction), link)
      == along(ring.size, start, direction, links - link)
  }
}

// There's no other way from an outer port to an amplifier, or back.
pub proof fn way_in_is_a_leg(ring: [Position], start: Int) {
  spec hops = hops_from(ring, start, :outer)

  require 0 <= start < ring.size <= 1 << 48, hops.last() is some(end) and end.exit is :amplifier

  claim has_leg(ring, start, ring[start], hops.size - 1)

  signal_goes_one_way(ring, start, :outer)
}

pub proof fn way_out_is_a_leg(ring: [Position], amplifier: Int, end: Int) {
  spec hops = hops_from(ring, amplifier, :amplifier)

  require 0 <= amplifier < ring.size <= 1 << 48
  require hops.last() is some(last) and last.exit is :outer and last.station == end

  claim has_leg(ring, end, ring[amplifier], hops.size - 1)
  claim along(ring.size, end, ring[amplifier], hops.size - 1) == amplifier

  signal_goes_one_way(ring, amplifier, :amplifier)
  prove every link in 0..hops.size {
    hops[hops.size - 1 - link].station == along(ring.size, end, ring[amplifier], link)
  }
}

// Two legs that end at one switch go the same way, so the shorter would start at a straight switch
// of the longer.
proof fn legs_end_apart(ring: [Position], one: Int, links: Int, other: Int, more: Int) {
  require 0 <= one < ring.size, 0 <= other < ring.size, one != other, links <= more
  require has_leg(ring, one, ring[one], links), has_leg(ring, other, ring[other], more)
  claim along(ring.size, one, ring[one], links) != along(ring.size, other, ring[other], more)

  if 0 < links < more {
    prove ring.get(along(ring.size, other, ring[other], more - links)) == Position.straight
  }
}

// So signals from two outer ports never reach the same amplifier.
pub proof fn ways_in_end_apart(ring: [Position], one: Int, other: Int) {
  spec ones = hops_from(ring, one, :outer)
  spec others = hops_from(ring, other, :outer)

  require 0 <= one < ring.size <= 1 << 48, 0 <= other < ring.size, one != other
  require ones.last()?.exit is some(:amplifier), others.last()?.exit is some(:amplifier)

  claim ones.last()?.station != others.last()?.station

  way_in_is_a_leg(ring, one)
  way_in_is_a_leg(ring, other)  // Each signal follows a leg.
  leg_leads_in(ring, one, ring[one], ones.size - 1)
  leg_leads_in(ring, other, ring[other], others.size - 1)
  if ones.size <= others.size {
    legs_end_apart(ring, one, ones.size - 1, other, others.size - 1)
  } else {
    legs_end_apart(ring, other, others.size - 1, one, ones.size - 1)  // The shorter goes first.
  }
}
