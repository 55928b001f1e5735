part of protocol

spec fn are_lines(lines: [Text]) -> Bool {
  every line in lines { not line.has('\n') }
}

spec fn is_armed_reply(lines: [Text], armed: Armed) -> Bool {
  lines.size > 0
    and are_lines(lines)
    and lines[0].bytes == "armed " + signed_decimal(Int(armed.ticket))
    and is_exact_preview(lines[1..].map(line => line.bytes), armed.order, armed.plan)
}

proof fn framed_lines_split(prefix: [u8], lines: [Text]) {
  require not prefix.has('\n'), lines.size > 0, are_lines(lines)
  claim (prefix + lines.join("\n") + "\n").parts('\n')
    == [prefix + lines[0].bytes] + lines[1..].map(line => line.bytes) + [[]]

  first = prefix + lines[0].bytes
  if lines.size == 1 {} else { parts_join(first, '\n', lines[1..].join("\n")) }
}

// Neither the first line nor the empty one after the last names a channel.
proof fn reply_shows_preview(reply: [u8], tag: [u8], lines: [Text], armed: Armed) {
  require is_armed_reply(lines, armed)

  spec body = lines[1..].map(line => line.bytes)

  require reply.parts('\n') == ["ok " + tag + " " + lines[0].bytes] + body + [[]]

  claim is_preview_of(reply, tag, armed)
}
