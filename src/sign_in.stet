// Who is on a connection. Anyone may read, and the gateway and the group each have their own
// tokens.
import net
import settings
import server/auth_throttle
import server/config

pub type Role = reader | gateway | group

pub type Credentials { gateway: config.Tokens, group: config.Tokens }

pub fn Credentials.from_env() -> Credentials {
  Credentials {
    gateway: config.tokens_from_env("GATEWAY_TOKENS"),
    group: if settings.has("GROUP_TOKENS") {
      config.tokens_from_env("GROUP_TOKENS")
    } else {
      config.empty_tokens()
    },
  }
}

pub fn Credentials.accept(self, socket: net.Conn, role: Role, token: Str) -> Bool {
  outcome = match role {
    :reader => return false
    :gateway => auth_throttle.verify_token_text(socket, token, @gateway)
    :group => auth_throttle.verify_token_text(socket, token, @group)
  }

  outcome is :valid(_)
}
