// What the leads set up.

// The name of a rack, a deck or a recipe. It has just one spelling, and needs no escaping in a URL.
pub type Name = Text where is_name(it), "must be 1 to 64 of a-z, 0-9, - and _"

fn is_name(text: Str) -> Bool {
  1 <= text.size <= 64 and text.bytes.all(byte => byte is 'a'..='z' | '0'..='9' | '-' | '_')
}

// A length of time of up to a year.
pub type Minutes = Int where 0 <= it <= 525_600

// How long a recipe's dough has to rise, and how long it may.
pub data Recipe { min_proof: Minutes, max_proof: Minutes }
  where min_proof <= max_proof and max_proof > 0

// Dough proofs on a rack, and bakes on a deck. Either is called a station.
pub type Kind = rack | deck

// How many trays a station holds. One that's out of service holds none.
pub type Capacity = Int where 0 <= it <= 100_000

// The key of a station's rows. A rack and a deck may have the same name.
pub fn station_key(kind: Kind, name: Str) -> (Text, Text) { (kind.name, name) }

// The claims about capacity find it by this key too, so they rely on no two stations sharing one.
pub proof fn each_station_has_its_own_key(kind: Kind, name: Str, other_kind: Kind, other: Str) {
  claim if station_key(kind, name) == station_key(other_kind, other) {
    kind == other_kind and name == other
  }
}
