part of preview

spec fn is_about(line: [u8], kind: [u8], channel: Size) -> Bool {
  line.starts_with(kind + " C" + signed_decimal(channel + 1) + " ")
}

proof fn lines_name_their_channels(
  service: Text,
  reroutes: [Text],
  interrupts: [Text],
  strands: [Text],
  darks: [Text],
  steps: [Text],
  rerouted: [Size],
  interrupted: [Size],
  stranded: [Size],
  left_dark: [Size],
) {
  require service.starts_with("service "), every line in steps { line.starts_with("step ") }
  require reroutes.size == rerouted.size
    and every at, line in reroutes { is_about(line, "reroute", rerouted[at]) }
  require interrupts.size == interrupted.size
    and every at, line in interrupts { is_about(line, "interrupt", interrupted[at]) }
  require strands.size == stranded.size
    and every at, line in strands { is_about(line, "strand", stranded[at]) }
  require darks.size == left_dark.size
    and every at, line in darks { is_about(line, "dark", left_dark[at]) }

  spec lines = ([service] + reroutes + interrupts + strands + darks + steps).map(line => line.bytes)
  claim every channel: Size {
    names(lines, "reroute", channel) == rerouted.has(channel)
      and names(lines, "interrupt", channel) == interrupted.has(channel)
      and names(lines, "strand", channel) == stranded.has(channel)
      and names(lines, "dark", channel) == left_dark.has(channel)
  }
}
