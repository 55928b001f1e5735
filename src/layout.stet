// How many stations the ring has, and whose channel enters at each.

pub const max_stations = 64
const max_name_size = 24

// A name is one word of a reply, so it can't hold a space.
pub type Customer = Text
  where 1 <= it.size <= max_name_size,
    it.bytes.all(byte => byte.is_letter() or byte.is_digit() or byte == '-')

// A station without a customer holds a spare amplifier.
pub data Layout { customers: List<Customer?> } where 2 <= customers.size <= max_stations

pub const default_layout = "Aurora,Borealis,Cobalt,Dune,Ember,spare,Fjord,Granite,Harbor,Indigo,spare,Juniper,Kelp,Lumen,spare"

pub const layout_help =
  "--ring takes 2 to 64 names of up to 24 letters, digits or hyphens, with commas between them"

// Reads a list such as "Aurora,Borealis,spare".
pub fn Layout.parse(text: Str) -> Layout? {
  var customers = List<Customer?>()
  for name in text.split(',') {
    if name == "spare" { customers.push(none) } else { customers.push(try Customer.of(name)) }
  }

  if 2 <= customers.size <= max_stations { Layout { customers } } else { none }
}

test "a layout has 2 to 64 stations" {
  expect Layout.parse("Ann,spare") == Layout { customers: ["Ann", none] }
  expect Layout.parse("{"a,".repeat(63)}spare") is not none
  expect Layout.parse("{"a,".repeat(64)}spare") is none
  expect Layout.parse("Ann") is none
}

test "a name is one short word" {
  expect Layout.parse("{each("", "Ann Lee", "Ann\n", "Åsa", "a".repeat(25))},spare") is none
}
