// Parses a line into a request. README.md lists the commands.
import ./refusal { Refusal }
import ./values { Name }

pub type Request = add(name: Name)

// Case doesn't matter, since a phone's keyboard changes it unasked.
pub fn parse(line: [u8]) -> Request {
  text = (line.utf8() else fail Refusal.unknown).lower_ascii()
  match text.words().list()[..] {
    ["add", name] => :add(parse_name(name))
    ["add", ..] => fail Refusal.usage
    else => fail Refusal.unknown
  }
}

fn parse_name(word: Str) -> Name { Name.of(word) else fail Refusal.bad_name }
