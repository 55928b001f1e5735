// Turns a request's datagram into its reply.
import ./layout { Layout }

// Returns none for a datagram that doesn't begin with a number. No reply begins with one, so two
// servers can't keep answering each other.
pub fn answer(layout: Layout, datagram: [u8]) -> Text? {
  words = (try datagram.utf8()).words().list()
  tag = try words.first()
  _ = try tag.to_u64()
  match words[1..] {
    ["status"] => status(layout, tag)
    else => "error {tag} bad-request\n"
  }
}

fn status(layout: Layout, tag: Str) -> Text {
  var text = "ok {tag} status\n"
  for station, customer in layout.customers {
    if customer is some(name) { text.add("C{station + 1} {name}\n") }
  }

  text
}
