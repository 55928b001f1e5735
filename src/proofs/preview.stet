part of preview

proof fn lines_name_their_channels(
  service: Text,
  notice_lines: [Text],
  steps: [Text],
  notices: [Notice],
) {
  require service.starts_with("service "), every line in steps { line.starts_with("step ") }
  require notice_lines.size == notices.size
    and every at, notice in notices { is_about(notice_lines[at], notice.kind.name, notice.channel) }

  spec lines = ([service] + notice_lines + steps).map(line => line.bytes)
  claim every kind: Kind, channel: Size {
    names(lines, kind.name, channel) == notices.has(Notice { kind, channel })
  }
}
