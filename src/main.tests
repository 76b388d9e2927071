// The room in which the tests in scenes/ run the real main, on a simulated network, disk and clock.
// Each file there has the tests of one subject.
import codec
import server/scenarios { close, power_loss, start, write_bytes }
import ./screen { Screen }

pub const director_token = "The-Director's-Own-Token"
pub const four_players: List<Text> = ["ada", "bola", "chidi", "dayo"]
pub const five_players: List<Text> = four_players + ["efe"]

// ## The server and its connections

pub fn with_bare_server(token: Str, scene: fn()) {
  scenarios.run(main, settings: ["DIRECTOR_TOKEN={token}", "--listen", "127.0.0.1:8090"], scene)
}

// Sends a request on the named connection, which stays open, and returns all that comes back.
pub fn send(connection: Str, request: Str) -> Text {
  write_bytes(connection, "{request}\n", 10s).bytes().utf8_lossy().trim_end()
}

pub fn receive(connection: Str) -> Text {
  write_bytes(connection, "", 1s).bytes().utf8_lossy().trim_end()
}

// Returns the sheet's message, and any that follow it at once.
pub fn watch(connection: Str) -> Text {
  reply = send(connection, "WATCH")
  expect reply.starts_with("OK\nSHEET ")
  reply.trim_prefix("OK\n")
}

// Sets a scene, before its screen follows. This checks little, since the more work a test does, the
// fewer races and faults `simulate` tries.
pub fn prepare(requests: [Str], from: Str = "director") {
  for request in requests { expect send(from, request).starts_with("OK") }
}

// ## The room

// The director and each player are signed in on a connection of their own name, and any other name
// is a stranger's. From the first request that's made through the room, the connection named
// "screen" follows the sheet.
pub type Room { tokens: Map<Text, Text> = Map(), screen: Screen = Screen() }

// Starts a new server, and adds these players in order.
pub fn with_room(names: [Text], scene: fn(edit Room)) {
  with_bare_server(director_token, () => {
    var room = Room {}
    room.sign_in("director", director_token)
    for name in names { room.sign_in(name, token_in(send("director", "ADD {name}"))) }
    scene(edit room)
  })
}

fn Room.sign_in(edit self, name: Str, token: Str) {
  role = if name == "director" { "director" } else { "player {name}" }
  expect send(name, "LOGIN {token}") == "OK {role}"
  @tokens[name] = token
}

fn token_in(reply: Str) -> Text {
  token = reply.trim_prefix("OK ")
  expect codec.from_hex(token)?.size == 16
  token
}

pub fn Room.token_of(self, name: Str) -> Text { @tokens[name] }

fn Room.follow(edit self) {
  if @screen.shown.is_empty() { @screen.show(watch("screen")) }
}

// Each of the screen's lines, by its key.
pub fn Room.sheet(edit self) -> Map<Text, Text> {
  @follow()
  @screen.shown
}

pub fn Room.line(edit self, key: Str) -> Text? { @sheet().get(key) }

// Returns the reply, and checks that one message at most brings the screen up to date.
pub fn Room.ask(edit self, request: Str, from: Str = "director") -> Text {
  @follow()
  reply = send(from, request)
  news = receive("screen")
  expect news.count("SHEET") + news.count("UPDATE") <= 1
  @screen.show(news)

  var fresh = Screen()
  fresh.show(watch("fresh"))
  close("fresh")
  expect @screen.shown == fresh.shown
  reply
}

pub fn Room.accepts(edit self, requests: [Str], from: Str = "director") {
  for request in requests { expect @ask(request, from).starts_with("OK") }
}

// Returns the word that says why the request was refused, and checks that the sheet didn't change.
pub fn Room.refusal_of(edit self, request: Str, from: Str = "director") -> Text {
  before = @sheet()
  reply = @ask(request, from)
  ["ERR", reason, _, ..] = reply.words().list()[..] else return "not refused: {reply}"
  expect @sheet() == before
  reason
}

pub fn Room.add(edit self, name: Str) { @sign_in(name, token_in(@ask("ADD {name}"))) }

pub fn Room.replace_token(edit self, name: Str) { @sign_in(name, token_in(@ask("TOKEN {name}"))) }

// Cuts the power, connects everyone again and checks that the sheet is as it was.
pub fn Room.restart(edit self) {
  before = @sheet()
  power_loss()
  start([])
  for name, token in copy @tokens {
    close(name)
    @sign_in(name, token)
  }

  close("screen")
  @screen.show(watch("screen"))
  expect @sheet() == before
}

// ## A tournament of `four_players`

// Round 1, before and after ada and bola begin.
pub const both_waiting = "OK 2\nTABLE 1 1 ada bola waiting -\nTABLE 1 2 chidi dayo waiting -"
pub const first_playing = "OK 2\nTABLE 1 1 ada bola playing -\nTABLE 1 2 chidi dayo waiting -"

// Round 2, before and after a correction that gives bola the win in round 1.
pub const reversal = "SCORE 1 ada 350 bola 450"
pub const unrepaired = "OK 2\nTABLE 2 1 ada chidi waiting -\nTABLE 2 2 dayo bola waiting -"
pub const repaired = "OK 2\nTABLE 2 1 bola chidi waiting -\nTABLE 2 2 dayo ada waiting -"

// Pairs round 1, whose players agree that ada and chidi won.
pub fn play_round_one() {
  expect send("director", "PAIR 1") == both_waiting
  for name in ["ada", "bola"] { prepare(["SCORE 1 ada 450 bola 350"], from: name) }
  for name in ["chidi", "dayo"] { prepare(["SCORE 1 chidi 420 dayo 380"], from: name) }
}

pub fn reach_round_two() {
  play_round_one()
  expect send("director", "PAIR 2") == unrepaired
}
