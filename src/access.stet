// Who a connection speaks for. The director's token is a setting, and each player's is made here.
import codec
import net
import sha256
import server/auth_throttle
import server/config
import ./refusal { Refusal }
import ./state { State }
import ./values { Caller, TokenHash }

// What a connection has shown. A player's token can be replaced, so it's looked up at each command.
pub type Credential = anonymous | director | player(TokenHash)

pub fn new_token() -> Text { codec.hex(Random.bytes(16)) }

pub fn hash(token: Str) -> TokenHash { TokenHash(codec.hex(sha256.sha256(token))) }

pub fn sign_in(state: State, socket: net.Conn, token: Str, director: config.Tokens) -> Credential {
  token_hash = hash(token)
  if state.player_with_token(token_hash) is not none { return :player(token_hash) }
  match auth_throttle.verify_token_text(socket, token, director) {
    :valid(_) => :director
    :invalid => fail Refusal.bad_token
    :try_later => fail Refusal.throttled
  }
}

pub fn Credential.caller(self, state: State) -> Caller {
  match self {
    :anonymous => fail Refusal.sign_in
    :director => :director
    :player(token_hash) => :player(state.player_with_token(token_hash) else fail Refusal.sign_in)
  }
}
