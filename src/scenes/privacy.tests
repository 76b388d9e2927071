// Nothing that's sent, saved or logged gives a token away.
import codec
import server/scenarios { checkpoint, count_writes_containing }
import ../access
import ../main { director_token, receive, send, with_bare_server }

with scenarios

// Plays a tournament in which each player's token is replaced `reissues` times before they sign in.
// Returns all that was sent to anyone, apart from the replies that hand out a token.
fn transcript(secret: Str, reissues: Int) -> List<Text> {
  var sent = List<Text>(), tokens: List<Text> = [secret]
  with_bare_server(secret, () => {
    since = checkpoint()
    sent.push(send("screen", "WATCH"))
    sent.push(send("director", "LOGIN {secret}"))
    for name in ["chidi", "ada", "efe", "bola", "dayo", "femi"] {
      for request in ["ADD"] + List.filled(reissues, "TOKEN") {
        token = send("director", "{request} {name}").trim_prefix("OK ")
        expect codec.from_hex(token)?.size == 16
        tokens.push_unique(token)
      }

      sent.push(send(name, "LOGIN {tokens[tokens.size - 1]}"))
    }

    expect tokens.size == 1 + 6 * (1 + reissues)
    for request in [
      "ADD ada",
      "TOKEN gbenga",
      "REMOVE femi",
      "TABLES",
      "PAIR 1",
      "AWAY 1 dayo",
      "BACK 1 dayo",
      "START 1 chidi ada",
      "UNSTART 1 chidi ada",
      "SCORE 1 chidi 400 ada 300",
      "SCORE 1 efe 1 bola 2",
      "PAIR 2",
      "SCORE 1 efe 2 bola 1",
      "AWAY 3 efe",
      "STANDINGS",
      "TABLES",
      "PING",
    ] {
      for sender in ["stranger", "femi", "ada", "chidi", "director"] {
        sent.push(send(sender, request))
      }

      sent.push(receive("screen"))
    }

    sent.push(send("guesser", "LOGIN guess"))
    sent.push(send("late screen", "WATCH"))
    for token in tokens {
      expect count_writes_containing(token) == 0
      expect since.places_reached(token).is_empty()
      expect since.places_reached(Text(access.hash(token))).is_empty()
    }
  })

  sent
}

test "no reply or update depends on a token, and none is saved or logged" {
  one = transcript(director_token, 0)
  expect one == transcript("a-longer-token-for-another-director", 2)
  expect one.last()?.contains("TABLE 2 2") == true
}
