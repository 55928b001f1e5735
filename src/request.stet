// What an operator can ask for, and how it's read from a datagram's words.
import ./controller { Ticket }
import ./notation { parse_channel, parse_step }
import ./order { Order }

pub type Request =
  | status
  | hardware
  | trace(channel: Size)
  | arm(Order)
  | execute(Ticket)
  | cancel(Ticket)

pub fn parse_request(words: [Str]) -> Request? {
  match words {
    ["status"] => :status
    ["hardware"] => :hardware
    ["trace", channel] => :trace(try parse_channel(channel))
    ["arm", "recover"] => :arm(:recover(none))
    ["arm", "recover", channel] => :arm(:recover(try parse_channel(channel)))
    ["arm", ..] => :arm(:step(try parse_step(words[1..])))
    ["execute", ticket] => :execute(Ticket(try ticket.parse_digits(10)))
    ["cancel", ticket] => :cancel(Ticket(try ticket.parse_digits(10)))
    else => none
  }
}
