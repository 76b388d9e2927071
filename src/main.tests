// The room in which the tests in scenes/ run the real main, on a simulated network, disk and clock.
// Each file there has the tests of one subject.
import codec
import tasks
import server/scenarios {
  checkpoint, close, count_writes_containing, power_loss, send_sigterm, set_disk_fault, start, wait,
  write_bytes,
}
import ./screen { Screen }

with scenarios

pub const director_token = "The-Director's-Own-Token"
pub const four_players: List<Text> = ["ada", "bola", "chidi", "dayo"]
pub const five_players: List<Text> = four_players + ["efe"]

// ## The server and its connections

pub fn with_bare_server(token: Str, scene: fn()) {
  scenarios.run(main, settings: ["DIRECTOR_TOKEN={token}", "--listen", "127.0.0.1:8090"], scene)
}

// Sends a request on the named connection, which stays open, and returns all that comes back.
pub fn send(connection: Str, request: Str) -> Text {
  write_bytes(connection, "{request}\n", 10s).bytes().utf8_lossy().trim_end()
}

pub fn receive(connection: Str) -> Text {
  write_bytes(connection, "", 1s).bytes().utf8_lossy().trim_end()
}

// Returns the sheet's message, and any that follow it at once.
pub fn watch(connection: Str) -> Text {
  reply = send(connection, "WATCH")
  expect reply.starts_with("OK\nSHEET ")
  reply.trim_prefix("OK\n")
}

// Sets a scene, before its screen follows. This checks little, since the more work a test does, the
// fewer races and faults `simulate` tries.
pub fn prepare(requests: [Str], from: Str = "director") {
  for request in requests { expect send(from, request).starts_with("OK") }
}

// ## The room

// The director and each player are signed in on a connection of their own name, and any other name
// is a stranger's. From the first request that's made through the room, the connection named
// "screen" follows the sheet.
pub type Room { tokens: Map<Text, Text> = Map(), screen: Screen = Screen() }

// Starts a new server, and adds these players in order.
pub fn with_room(names: [Text], scene: fn(edit Room)) {
  with_bare_server(director_token, () => {
    var room = Room {}
    room.sign_in("director", director_token)
    for name in names { room.sign_in(name, token_in(send("director", "ADD {name}"))) }
    scene(edit room)
  })
}

fn Room.sign_in(edit self, name: Str, token: Str) {
  role = if name == "director" { "director" } else { "player {name}" }
  expect send(name, "LOGIN {token}") == "OK {role}"
  @tokens[name] = token
}

fn token_in(reply: Str) -> Text {
  token = reply.trim_prefix("OK ")
  expect codec.from_hex(token)?.size == 16
  token
}

pub fn Room.token_of(self, name: Str) -> Text { @tokens[name] }

fn Room.follow(edit self) {
  if @screen.shown.is_empty() { @screen.show(watch("screen")) }
}

// Each of the screen's lines, by its key.
pub fn Room.sheet(edit self) -> Map<Text, Text> {
  @follow()
  @screen.shown
}

pub fn Room.line(edit self, key: Str) -> Text? { @sheet().get(key) }

// Returns the reply, and checks that one message at most brings the screen up to date.
pub fn Room.ask(edit self, request: Str, from: Str = "director") -> Text {
  @follow()
  reply = send(from, request)
  news = receive("screen")
  expect news.count("SHEET") + news.count("UPDATE") <= 1
  @screen.show(news)

  var fresh = Screen()
  fresh.show(watch("fresh"))
  close("fresh")
  expect @screen.shown == fresh.shown
  reply
}

pub fn Room.accepts(edit self, requests: [Str], from: Str = "director") {
  for request in requests { expect @ask(request, from).starts_with("OK") }
}

// Returns the word that says why the request was refused, and checks that the sheet didn't change.
pub fn Room.refusal_of(edit self, request: Str, from: Str = "director") -> Text {
  before = @sheet()
  reply = @ask(request, from)
  ["ERR", reason, _, ..] = reply.words().list()[..] else return "not refused: {reply}"
  expect @sheet() == before
  reason
}

pub fn Room.add(edit self, name: Str) { @sign_in(name, token_in(@ask("ADD {name}"))) }

pub fn Room.replace_token(edit self, name: Str) { @sign_in(name, token_in(@ask("TOKEN {name}"))) }

// Cuts the power, connects everyone again and checks that the sheet is as it was.
pub fn Room.restart(edit self) {
  before = @sheet()
  power_loss()
  start([])
  for name, token in copy @tokens {
    close(name)
    @sign_in(name, token)
  }

  close("screen")
  @screen.show(watch("screen"))
  expect @sheet() == before
}

// ## A tournament of `four_players`

// Round 1, before and after ada and bola begin.
pub const both_waiting = "OK 2\nTABLE 1 1 ada bola waiting -\nTABLE 1 2 chidi dayo waiting -"
pub const first_playing = "OK 2\nTABLE 1 1 ada bola playing -\nTABLE 1 2 chidi dayo waiting -"

// Round 2, before and after a correction that gives bola the win in round 1.
pub const reversal = "SCORE 1 ada 350 bola 450"
pub const unrepaired = "OK 2\nTABLE 2 1 ada chidi waiting -\nTABLE 2 2 dayo bola waiting -"
pub const repaired = "OK 2\nTABLE 2 1 bola chidi waiting -\nTABLE 2 2 dayo ada waiting -"

// Pairs round 1, whose players agree that ada and chidi won.
pub fn play_round_one() {
  expect send("director", "PAIR 1") == both_waiting
  for name in ["ada", "bola"] { prepare(["SCORE 1 ada 450 bola 350"], from: name) }
  for name in ["chidi", "dayo"] { prepare(["SCORE 1 chidi 420 dayo 380"], from: name) }
}

pub fn reach_round_two() {
  play_round_one()
  expect send("director", "PAIR 2") == unrepaired
}

// ## Tests that have yet to move to scenes/

// Starts the server, and signs in the connection named "director".
fn with_server(scenario: fn()) {
  settings: List<Str> = ["DIRECTOR_TOKEN={director_token}", "--listen", "127.0.0.1:8090"]
  scenarios.run(main, settings: settings, () => {
    sign_in_as_director("director")
    scenario()
  })
}

fn sign_in_as_director(connection: Str) {
  expect send(connection, "LOGIN {director_token}") == "OK director"
}

// Adds a player, and signs in a connection of the same name.
fn add_player(name: Str) {
  token = send("director", "ADD {name}").trim_prefix("OK ")
  expect send(name, "LOGIN {token}") == "OK player {name}"
}

// Returns the word that says why the request was refused.
fn refusal_of(connection: Str, request: Str) -> Text {
  reply = send(connection, request)
  ["ERR", reason, ..] = reply.words().list()[..] else return "not refused: {reply}"
  reason
}

// Pairs round 1 as ada-bola and chidi-dayo.
fn pair_four_players() {
  for name in ["ada", "bola", "chidi", "dayo"] { add_player(name) }
  expect send("director", "PAIR 1").starts_with("OK 2")
}

// Sends a request, and checks that one message at most brings the screen up to date.
fn Screen.after(edit self, request: Str, sender: Str = "director") -> Text {
  reply = send(sender, request)
  news = receive("screen")
  expect news.count("SHEET") + news.count("UPDATE") <= 1
  @show(news)

  var fresh = Screen()
  fresh.show(watch("fresh"))
  close("fresh")
  expect @shown == fresh.shown
  reply
}

fn Screen.accepts(edit self, requests: [Str], sender: Str = "director") {
  for request in requests { expect @after(request, sender).starts_with("OK") }
}

fn Screen.refuses(edit self, request: Str, reason: Str, sender: Str = "director") -> Bool {
  before = copy @shown
  @after(request, sender).starts_with("ERR {reason} ") and @shown == before
}

// ## Taking back a start

fn the_wrong_table(edit screen: Screen) {
  _ = screen.after("PAIR 1")
  expect screen.after("START 1 ada bola", "ada").starts_with("OK")
  for _ in 0..2 { expect screen.after("UNSTART 1 bola ada") == both_waiting }
}

fn the_opponent_never_comes(edit screen: Screen) {
  _ = screen.after("START 1 chidi dayo", "chidi")
  expect screen.refuses("AWAY 1 dayo", "begun")
  _ = screen.after("UNSTART 1 chidi dayo")
  expect screen.after("AWAY 1 dayo") == """
    OK 4
    PLAYER dayo place=1 won=0 drawn=0 lost=0 spread=0 away
    TABLE 1 1 ada bola waiting -
    BYE 1 chidi
    ABSENT 1 dayo
    """
  _ = screen.after("BACK 1 dayo")
  expect screen.after("TABLES") == both_waiting
}

fn refusals_to_unstart(edit screen: Screen) {
  _ = screen.after("START 1 ada bola", "ada")
  expect refusal_of("ada", "UNSTART 1 ada bola") == "forbidden"
  expect refusal_of("screen", "UNSTART 1 ada bola") == "sign_in"
  for (request, reason) in [
    ("UNSTART 1 ada", "usage"),
    ("UNSTART 2 ada bola", "no_round"),
    ("UNSTART 1 ada chidi", "no_game"),
    ("UNSTART 1 ada zed", "no_game"),
  ] {
    expect screen.refuses(request, reason)
  }

  expect screen.after("TABLES") == first_playing
}

// Cuts the power, and connects everyone again. `tokens` has each player's.
fn Screen.restart(edit self, tokens: Map<Text, Text>) {
  power_loss()
  start([])
  for connection in ["director", "screen"] + tokens.keys() { close(connection) }
  sign_in_as_director("director")
  for name, token in tokens { expect send(name, "LOGIN {token}") == "OK player {name}" }

  before = copy @shown
  @show(watch("screen"))
  expect @shown == before
}

fn the_other_table_plays_on(edit screen: Screen, tokens: Map<Text, Text>) {
  _ = screen.after("START 1 chidi dayo")
  expect screen.after("UNSTART 1 chidi dayo") == first_playing
  screen.restart(tokens)
  expect screen.after("TABLES") == first_playing
}

fn too_late(edit screen: Screen) {
  _ = screen.after("SCORE 1 ada 450 bola 350", "ada")
  expect screen.refuses("UNSTART 1 ada bola", "scored")
  expect screen.shown["TABLE 1 1"] == "TABLE 1 1 ada bola playing - ada=450:350"
  _ = screen.after("SCORE 1 ada 450 bola 350", "bola")
  expect screen.refuses("UNSTART 1 ada bola", "scored")
  _ = screen.after("SCORE 1 chidi 420 dayo 380")
  expect screen.after("PAIR 2") == unrepaired
  expect screen.refuses("UNSTART 1 chidi dayo", "scored")
}

fn a_correction_that_was_held_off(edit screen: Screen) {
  _ = screen.after("START 2 ada chidi", "chidi")
  expect screen.after(reversal) == "OK 1\nTABLE 1 1 ada bola ruled 350:450"
  standings = screen.after("STANDINGS")
  expect screen.after("UNSTART 2 ada chidi") == repaired
  expect screen.after("STANDINGS") == standings
  expect screen.refuses("UNSTART 2 ada chidi", "no_game")
}

// Adds the players and signs them in. Returns a screen that follows, and their tokens.
fn open_room(names: [Text]) -> (Screen, Map<Text, Text>) {
  tokens = Map.of(names, name => (name, Text(send("director", "ADD {name}").trim_prefix("OK "))))
  for name, token in tokens { expect send(name, "LOGIN {token}") == "OK player {name}" }
  var screen = Screen()
  screen.show(watch("screen"))
  (screen, tokens)
}

test "the director takes back mistaken starts, and a screen follows it all" {
  with_server(() => {
    var (screen, tokens) = open_room(["ada", "bola", "chidi", "dayo"])
    the_wrong_table(edit screen)
    the_opponent_never_comes(edit screen)
    refusals_to_unstart(edit screen)
    the_other_table_plays_on(edit screen, tokens)
    too_late(edit screen)
    a_correction_that_was_held_off(edit screen)
  })
}

test "a bye and an absence outlast an UNSTART and a restart, and once they count, a correction" {
  with_server(() => {
    var (screen, tokens) = open_room(["ada", "bola", "chidi", "dayo"])
    for request in [
      "AWAY 1 dayo",
      "PAIR 1",
      "SCORE 1 ada 450 bola 350",
      "PAIR 2",
      "START 2 ada chidi",
    ] {
      expect screen.after(request).starts_with("OK")
    }

    standings = screen.after("STANDINGS")
    tables = "OK 3\nTABLE 2 1 chidi ada waiting -\nBYE 2 bola\nABSENT 2 dayo"
    expect screen.after("UNSTART 2 ada chidi") == tables
    screen.restart(tokens)
    expect screen.after("STANDINGS") == standings

    // This would give ada the bye, if the round weren't finished.
    screen.accepts(["SCORE 2 chidi 400 ada 300"])
    expect screen.after(reversal) == "OK 1\nTABLE 1 1 ada bola ruled 350:450"
    for request in ["AWAY 2 bola", "BACK 2 dayo", "AWAY 2 chidi"] {
      expect screen.refuses(request, "begun")
    }
  })
}

test "when a score races an UNSTART, it's never lost" {
  with_server(() => {
    pair_four_players()
    _ = send("ada", "START 1 ada bola")
    (_, reply) = simulate(only: [], () => {
      tasks.all(
        () => send("ada", "SCORE 1 ada 450 bola 350"),
        () => send("director", "UNSTART 1 ada bola"),
      )
    })

    expect reply == both_waiting or reply.starts_with("ERR scored")
    expect send("screen", "TABLES") == first_playing.replace("playing -", "playing - ada=450:350")
  })
}

test "whatever fails, an UNSTART is saved with its repair or not at all, and OK means saved" {
  with_server(() => {
    for name in four_players { add_player(name) }
    reach_round_two()
    for request in ["START 2 ada chidi", reversal] { _ = send("director", request) }
    reply = simulate(() => send("director", "UNSTART 2 ada chidi"))

    tables = send("reader", "TABLES")
    if tables == repaired {
      expect not reply.starts_with("ERR unsaved")
    } else {
      expect not reply.starts_with("OK")
      expect tables == unrepaired.replace("chidi waiting", "chidi playing")
    }
  })
}

// ## When a bye or an absence counts

fn listing_of_no_games(names: [Text]) -> Text {
  lines = names.map(name => "PLAYER {name} place=1 won=0 drawn=0 lost=0 spread=0")
  "OK {lines.size}\n{lines.join("\n")}"
}

fn the_wrong_name(edit screen: Screen) {
  screen.accepts(["PAIR 1", "START 1 ada bola"])
  expect screen.after("AWAY 1 dayo") == """
    OK 4
    PLAYER dayo place=1 won=0 drawn=0 lost=0 spread=0 away
    TABLE 1 1 ada bola playing -
    BYE 1 chidi
    ABSENT 1 dayo
    """
  expect screen.after("BACK 1 dayo") == """
    OK 3
    PLAYER dayo place=1 won=0 drawn=0 lost=0 spread=0
    TABLE 1 1 ada bola playing -
    TABLE 1 2 chidi dayo waiting -
    """
}

fn the_last_result_makes_them_count(edit screen: Screen) {
  screen.accepts(["AWAY 1 chidi"])
  screen.accepts(["SCORE 1 ada 450 bola 350"], "ada")
  expect screen.after("STANDINGS").replace(" away", "") == listing_of_no_games(four_players)

  _ = send("bola", "SCORE 1 ada 450 bola 350")
  news = receive("screen")
  expect news == """
    UPDATE 5
    PLAYER ada place=1 won=1 drawn=0 lost=0 spread=100
    PLAYER dayo place=2 won=1 drawn=0 lost=0 spread=50
    PLAYER chidi place=3 won=0 drawn=0 lost=1 spread=-50 away
    PLAYER bola place=4 won=0 drawn=0 lost=1 spread=-100
    TABLE 1 1 ada bola agreed 450:350
    """
  screen.show(news)
  for request in ["BACK 1 chidi", "AWAY 1 dayo"] { expect screen.refuses(request, "begun") }
}

test "an AWAY for the wrong name can be put right until the round's last result" {
  with_server(() => {
    var (screen, _) = open_room(four_players)
    the_wrong_name(edit screen)
    the_last_result_makes_them_count(edit screen)
  })
}

test "the player with the bye takes the place of a no-show, though every table had begun" {
  with_server(() => {
    var (screen, _) = open_room(five_players)
    screen.accepts(["PAIR 1", "START 1 ada bola", "START 1 chidi dayo"])
    expect screen.shown["BYE 1"] == "BYE 1 efe"
    expect screen.after("STANDINGS") == listing_of_no_games(five_players)

    screen.accepts(["UNSTART 1 chidi dayo"])
    expect screen.after("AWAY 1 dayo") == """
      OK 4
      PLAYER dayo place=1 won=0 drawn=0 lost=0 spread=0 away
      TABLE 1 1 ada bola playing -
      TABLE 1 2 chidi efe waiting -
      ABSENT 1 dayo
      """
  })
}

test "after mistaken starts at every table, the bye still goes to the player who is now last" {
  with_server(() => {
    var (screen, _) = open_room(five_players)
    screen.accepts(["PAIR 1", "SCORE 1 ada 450 bola 350", "SCORE 1 chidi 420 dayo 380", "PAIR 2"])
    screen.accepts(["START 2 dayo ada", "START 2 efe chidi"])
    expect screen.after(reversal) == "OK 1\nTABLE 1 1 ada bola ruled 350:450"
    expect screen.shown["BYE 2"] == "BYE 2 bola"
    expect screen.after("UNSTART 2 dayo ada") == """
      OK 3
      TABLE 2 1 bola dayo waiting -
      TABLE 2 2 efe chidi playing -
      BYE 2 ada
      """
  })
}
