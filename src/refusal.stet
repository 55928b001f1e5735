// The lines of a reply that refuses a request.
import ./home { Obstacle }
import ./notation { amplifier_name, channel_name, hyphenated, switch_name }

// Most refusals only give their reason, which is the name of a failure's case.
pub fn reason_lines(reason: Str) -> List<Text> { [hyphenated(reason)] }

// A blocked `home` goes on to name what's in the way.
pub fn blocked_lines(obstacles: [Obstacle]) -> List<Text> {
  claim result.size > 0 and result[0] == "switch-powered" and result[1..] == power_lines(obstacles)
  claim every line in result { not line.has('\n') }

  ["switch-powered"] + power_lines(obstacles)
}

pub fn power_lines(obstacles: [Obstacle]) -> List<Text> {
  claim result.size == obstacles.size
  claim every at, line in result { line == power_line(obstacles[at]) }

  obstacles.map(obstacle => power_line(obstacle))
}

fn power_line(obstacle: Obstacle) -> Text {
  claim result == match obstacle.switch.side {
    :input => "power I{obstacle.switch.station + 1} C{obstacle.source + 1}"
    :output => "power O{obstacle.switch.station + 1} A{obstacle.source + 1}"
  }

  claim not result.has('\n')

  Obstacle { switch, source } = obstacle
  name = if switch.side is :input { channel_name(source) } else { amplifier_name(source) }
  "power {switch_name(switch)} {name}"
}
