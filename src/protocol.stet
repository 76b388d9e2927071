// Parses a line into a request. README.md lists the commands.
import ./refusal { Refusal }
import ./values { Name }

pub type Request = login(token: Text) | change(Command)

pub type Command = add(name: Name) | token(name: Name) | remove(name: Name)

type Verb = login | add | token | remove

// Case matters only in a token, since a phone's keyboard changes it unasked.
pub fn parse(line: [u8]) -> Request {
  words = (line.utf8() else fail Refusal.unknown).words().list()
  first = words.first() else fail Refusal.unknown
  verb = Verb.from_name(first.lower_ascii()) else fail Refusal.unknown
  match (verb, words[1..]) {
    (:login, [token]) => :login(token)
    (:add, [name]) => :change(:add(parse_name(name)))
    (:token, [name]) => :change(:token(parse_name(name)))
    (:remove, [name]) => :change(:remove(parse_name(name)))
    else => fail Refusal.usage
  }
}

fn parse_name(word: Str) -> Name { Name.of(word.lower_ascii()) else fail Refusal.bad_name }
