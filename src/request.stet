// What an operator can ask for, and how it's read from a datagram's words.
import ./notation { parse_channel }

pub type Request = status | hardware | trace(channel: Size)

pub fn parse_request(words: [Str]) -> Request? {
  match words {
    ["status"] => :status
    ["hardware"] => :hardware
    ["trace", channel] => :trace(try parse_channel(channel))
    else => none
  }
}
