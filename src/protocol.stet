// Parses a line into a request. README.md lists the commands.
import ./refusal { Refusal }
import ./values { Name, Points, Report }

pub type Request =
  | login(token: Text)
  | ping
  | watch
  | standings
  | tables(round: Int?)
  | change(Command)

pub type Command =
  | add(name: Name)
  | token(name: Name)
  | remove(name: Name)
  | away(round: Int, names: List<Name>)
  | back(round: Int, names: List<Name>)
  | pair(round: Int)
  | start(round: Int, one: Name, other: Name)
  | unstart(round: Int, one: Name, other: Name)
  | score(round: Int, report: Report)

type Verb =
  | login
  | ping
  | watch
  | standings
  | tables
  | add
  | token
  | remove
  | away
  | back
  | pair
  | start
  | unstart
  | score

// Case matters only in a token, since a phone's keyboard changes it unasked.
pub fn parse(line: [u8]) -> Request {
  // Each number in a score is the points of the player who is named just before it.
  claim if succeeds and result is :change(:score(number, report)) {
    spec sent = line.word_list()
    sent.size == 6
      and parsed_int(sent[1]) == number
      and sent[2].lower_ascii() == report.one.bytes
      and parsed_int(sent[3]) == Int(report.one_points)
      and sent[4].lower_ascii() == report.other.bytes
      and parsed_int(sent[5]) == Int(report.other_points)
  }

  words = (line.utf8() else fail Refusal.unknown).words().list()
  first = words.first() else fail Refusal.unknown
  verb = Verb.from_name(first.lower_ascii()) else fail Refusal.unknown
  match (verb, words[1..]) {
    (:login, [token]) => :login(token)
    (:ping, []) => :ping
    (:watch, []) => :watch
    (:standings, []) => :standings
    (:tables, []) => :tables(none)
    (:tables, [round]) => :tables(parse_number(round))
    (:add, [name]) => :change(:add(parse_name(name)))
    (:token, [name]) => :change(:token(parse_name(name)))
    (:remove, [name]) => :change(:remove(parse_name(name)))
    (:away, [round, _, ..]) => :change(:away(parse_number(round), parse_names(words[2..])))
    (:back, [round, _, ..]) => :change(:back(parse_number(round), parse_names(words[2..])))
    (:pair, [round]) => :change(:pair(parse_number(round)))
    (:start, [round, one, other]) =>
      :change(:start(parse_number(round), parse_name(one), parse_name(other)))
    (:unstart, [round, one, other]) =>
      :change(:unstart(parse_number(round), parse_name(one), parse_name(other)))
    (:score, [round, one, one_points, other, other_points]) => :change(
      :score(parse_number(round), Report {
        one: parse_name(one),
        one_points: parse_points(one_points),
        other: parse_name(other),
        other_points: parse_points(other_points),
      })
    )
    else => fail Refusal.usage
  }
}

fn parse_name(word: Str) -> Name { Name.of(word.lower_ascii()) else fail Refusal.bad_name }

// A repeated name counts once.
fn parse_names(words: [Str]) -> List<Name> {
  var names = List<Name>()
  for word in words { names.push_unique(parse_name(word)) }

  names
}

fn parse_number(word: Str) -> Int { word.to_int() else fail Refusal.bad_number }

fn parse_points(word: Str) -> Points { Points.of(parse_number(word)) else fail Refusal.bad_number }
