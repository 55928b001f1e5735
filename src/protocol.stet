// Turns a request's datagram into its reply.
import ./layout { Layout }
import ./notation { hyphenated }
import ./payload { Payload, Refusal }
import ./request { Request, parse_request }
import ./telemetry

// Returns none for a datagram that doesn't begin with a number. No reply begins with one, so two
// servers can't keep answering each other.
pub fn answer(layout: Layout, payload: Payload, datagram: [u8]) -> Text? {
  words = (try datagram.utf8()).words().list()
  tag = try words.first()
  _ = try tag.to_u64()
  request = parse_request(words[1..]) else return "error {tag} bad-request\n"
  lines = reply_lines(layout, payload, request) catch refusal {
    return "error {tag} {hyphenated(refusal.name)}\n"
  }

  "ok {tag} {lines.join("\n")}\n"
}

fn reply_lines(layout: Layout, payload: Payload, request: Request) -> List<Text> {
  match request {
    :status => ["status"] + telemetry.channel_lines(layout, payload)
    :hardware => ["hardware"] + telemetry.hardware_lines(payload)
    :trace(channel) => {
      if not payload.has_channel(channel) { fail Refusal.no_such_unit }
      ["trace"] + telemetry.trace_lines(layout, payload, channel)
    }
  }
}
