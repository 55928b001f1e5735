// What an operator can ask for, and how it's read from a datagram's words.
import ./controller { Ticket }
import ./notation { parse_channel, parse_step }
import ./order { Order }
import ./recovery { Goal }

pub type Request =
  | status
  | hardware
  | classes
  | trace(channel: Size)
  | arm(Order)
  | execute(Ticket)
  | cancel(Ticket)

// The tag is the sender's number, which the reply repeats. There's no request if it's malformed.
pub data Message { tag: Str, request: Request? }

// The first word of a datagram that's text, if that word is all digits.
pub spec fn leading_number(datagram: [u8]) -> Str? {
  word = try (try datagram.utf8()).words().list().first()
  if every byte in word.bytes { '0' <= byte <= '9' } { word } else { none }
}

// Returns none for a datagram that doesn't begin with a number. No reply begins with one, so two
// servers can't keep answering each other.
pub fn parse_message(datagram: [u8]) -> Message? {
  claim result?.tag == leading_number(datagram)
  claim if result is some(message) { not message.tag.has('\n') }

  words = (try datagram.utf8()).words().list()
  tag = try words.first()
  if not tag.bytes.all(byte => byte.is_digit()) { return none }
  Message { tag, request: parse_request(words[1..]) }
}

fn parse_request(words: [Str]) -> Request? {
  // A ticket is read back as it was printed.
  claim every ticket: Size {
    if words.size == 2 and words[0] == "execute" and words[1] == signed_decimal(ticket) {
      result is some(:execute(found)) and Int(found) == ticket
    }
  }

  match words {
    ["status"] => :status
    ["hardware"] => :hardware
    ["classes"] => :classes
    ["trace", channel] => :trace(try parse_channel(channel))
    ["arm", "recover"] => :arm(:recover(Goal {}))
    ["arm", "recover", channel] => :arm(:recover(Goal { only: try parse_channel(channel) }))
    ["arm", "preempt"] => :arm(:recover(Goal { may_preempt: true }))
    ["arm", "preempt", channel] =>
      :arm(:recover(Goal { only: try parse_channel(channel), may_preempt: true }))
    ["arm", "home", channel] => :arm(:home(try parse_channel(channel)))
    ["arm", ..] => :arm(:step(try parse_step(words[1..])))
    ["execute", ticket] => :execute(Ticket(try ticket.parse_digits(10)))
    ["cancel", ticket] => :cancel(Ticket(try ticket.parse_digits(10)))
    else => none
  }
}
