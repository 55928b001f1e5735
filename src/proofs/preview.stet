part of preview

spec fn is_about(line: [u8], kind: [u8], channel: Size) -> Bool {
  line.starts_with(kind + " C" + signed_decimal(channel + 1) + " ")
}

// A number ends at the space after it, so "C1 " can't be mistaken for "C12 ".
proof fn line_is_about_one_channel(line: [u8], kind: [u8], one: Size, other: Size) {
  require is_about(line, kind, one), is_about(line, kind, other)
  claim one == other

  rest = line[kind.size + 2..]
  prove rest.starts_with(signed_decimal(one + 1) + " ")
    and rest.starts_with(signed_decimal(other + 1) + " ")
  prove not signed_decimal(one + 1).has(' ') and not signed_decimal(other + 1).has(' ')
  prove rest[signed_decimal(one + 1).size] == ' ' and rest[signed_decimal(other + 1).size] == ' '
  prove signed_decimal(one + 1).size == signed_decimal(other + 1).size
  distinct_ints_print_differently(one + 1, other + 1)
}

proof fn lines_name_their_channels(
  service: Text,
  reroutes: [Text],
  interrupts: [Text],
  steps: [Text],
  rerouted: [Size],
  interrupted: [Size],
) {
  require service.starts_with("s"), every line in steps { line.starts_with("s") }
  require reroutes.size == rerouted.size
    and every at, line in reroutes { is_about(line, "reroute", rerouted[at]) }
  require interrupts.size == interrupted.size
    and every at, line in interrupts { is_about(line, "interrupt", interrupted[at]) }

  spec lines = ([service] + reroutes + interrupts + steps).map(line => line.bytes)
  claim every channel: Size {
    names(lines, "reroute", channel) == rerouted.has(channel)
      and names(lines, "interrupt", channel) == interrupted.has(channel)
  } by {
    prove every at, line in reroutes { lines[1 + at] == line.bytes and line[0] == 'r' }
    prove every at, line in interrupts {
      lines[1 + reroutes.size + at] == line.bytes and line[0] == 'i'
    }

    prove every at, line in reroutes {
      is_about(line, "reroute", channel) == (rerouted[at] == channel)
    } by {
      if is_about(line, "reroute", channel) {
        line_is_about_one_channel(line, "reroute", channel, rerouted[at])
      }
    }

    prove every at, line in interrupts {
      is_about(line, "interrupt", channel) == (interrupted[at] == channel)
    } by {
      if is_about(line, "interrupt", channel) {
        line_is_about_one_channel(line, "interrupt", channel, interrupted[at])
      }
    }
  }
}
