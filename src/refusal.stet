// Why a request was refused. The client gets "ERR", the case's name and its explanation.
pub table Refusal | explanation: Str {
  unknown         | "that isn't a command"
  usage           | "that command takes other arguments"
  bad_name        | "a name is a letter and up to 31 more letters, digits, hyphens or dots"
  bad_token       | "that token wasn't accepted"
  throttled       | "too many wrong tokens came from your address"
  sign_in         | "LOGIN first"
  forbidden       | "only the director may do that"
  not_yours       | "that isn't your game"
  ruled           | "the director has ruled on that game"
  locked          | "the following round is finished, so only the director can score that game"
  bad_number      | "that isn't a whole number in range"
  no_round        | "that round hasn't been paired"
  not_next        | "that isn't the next round"
  unfinished      | "the last round has games with no confirmed result"
  too_few         | "a round needs at least two players"
  begun           | "that would change a game that has begun, or a bye or absence that counts"
  scored          | "that game has a result, or a player has entered a score"
  closed          | "nobody can be removed once round 1 is paired"
  no_game         | "those players aren't paired in that round"
  no_player       | "no player has that name"
  taken           | "a player already has that name"
  limit           | "the tournament can't be any larger"
}
