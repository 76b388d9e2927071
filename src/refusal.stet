// Why a request was refused. The client gets "ERR", the case's name and its explanation.
pub table Refusal | explanation: Str {
  unknown         | "that isn't a command"
  usage           | "that command takes other arguments"
  bad_name        | "a name is a letter and up to 31 more letters, digits, hyphens or dots"
  taken           | "a player already has that name"
  limit           | "the tournament can't be any larger"
}
