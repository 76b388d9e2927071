// Who a connection speaks for. The director's token is a setting, and each player's is made here.
import codec
import net
import sha256
import server/auth_throttle
import server/config
import ./refusal { Refusal }
import ./state { State }
import ./values { Caller, Name, TokenHash }

type Evidence = no_token | director_token | player_token(TokenHash)

// What a connection has shown. Only `sign_in` can make one that speaks for anyone.
pub type Credential { evidence: Evidence }

pub fn Credential.anonymous() -> Credential {
  claim result.evidence is :no_token

  Credential { evidence: :no_token }
}

pub fn new_token() -> Text { codec.hex(Random.bytes(16)) }

pub fn hash(token: Str) -> TokenHash { TokenHash(codec.hex(sha256.sha256(token))) }

pub fn sign_in(state: State, socket: net.Conn, token: Str, director: config.Tokens) -> Credential {
  // It stands for the token that was sent, and for the director only if that was verified.
  claim if succeeds {
    result.evidence == :player_token(hash(token))
      or (result.evidence is :director_token
        and any auth_throttle.verify_token_text(_, sent, tokens) returned outcome {
          sent == token and identical(tokens, director) and outcome is :valid(_)
        })
  }

  token_hash = hash(token)
  if state.player_with_token(token_hash) is not none {
    return Credential { evidence: :player_token(token_hash) }
  }

  match auth_throttle.verify_token_text(socket, token, director) {
    :valid(_) => Credential { evidence: :director_token }
    :invalid => fail Refusal.bad_token
    :try_later => fail Refusal.throttled
  }
}

// A player's token can be replaced, so it's looked up at each command.
pub fn Credential.caller(self, state: State) -> Caller {
  claim match @evidence {
    :no_token => fails
    :director_token => succeeds and result is :director
    :player_token(token_hash) => if succeeds {
      result is :player(name) and state.has_token(name, token_hash)
    } else {
      every name: Name { not state.has_token(name, token_hash) }
    }
  }

  match @evidence {
    :no_token => fail Refusal.sign_in
    :director_token => :director
    :player_token(token_hash) =>
      :player(state.player_with_token(token_hash) else fail Refusal.sign_in)
  }
}
