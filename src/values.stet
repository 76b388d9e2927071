// The small values that requests carry, and their limits.

pub const max_players = 256
pub const max_rounds = 100

// A name is one word in lower case, so that it's quick to type and has only one spelling.
pub type Name = Text where is_name(it)

fn is_name(text: Str) -> Bool {
  1 <= text.size <= 32
    and text.bytes[0] is 'a'..='z'
    and text.bytes.all(byte => byte is 'a'..='z' | '0'..='9' | '-' | '.')
}

pub type TokenHash = distinct Text

pub type Caller = director | player(Name)

// A score can be negative, after penalties for time and for unplayed tiles.
pub type Points = Int where -9_999 <= it <= 9_999

// A game's score as someone reports it, with the two players in either order.
pub data Report { one: Name, one_points: Points, other: Name, other_points: Points }
