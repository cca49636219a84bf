// Who may report and who may ask. A port that other machines can reach has to have its secret set.
import codec
import net
import settings
import sha256
import server/auth_throttle
import server/config

const min_key_size = 16
const mac_line_size = "mac \n".size + 64

// Signs and checks datagrams with the key in REPORT_KEY. With no key, it passes them as they are.
pub type Signer { key: settings.Secret? }

pub fn Signer.for_host(host: Str) -> Signer {
  key = settings.secret("REPORT_KEY")
  if key is none and not net.is_loopback(host) {
    fail config.exit_error(2, "set REPORT_KEY to take reports from other machines")
  }

  if key is some(given) and given.expose().size < min_key_size {
    fail config.exit_error(2, "REPORT_KEY must have at least {min_key_size} bytes")
  }

  Signer { key }
}

pub fn Signer.sign(self, message: Str) -> Text {
  key = @key else return message
  "{message}mac {codec.hex(sha256.hmac(key.expose(), message).to_send())}\n"
}

// Returns the message without its signature, or none if that's missing or wrong.
pub fn Signer.verify(self, datagram: [u8]) -> [u8]? {
  from datagram

  key = @key else return datagram
  if datagram.size < mac_line_size { return none }
  message = datagram[..datagram.size - mac_line_size]
  digits = try (try datagram[message.size..].strip_prefix("mac ")).strip_suffix("\n")
  if sha256.hmac(key.expose(), message).matches(try codec.from_hex(digits)) {
    message
  } else {
    none
  }
}

// The staff's tokens, from STAFF_TOKENS. With none, nobody has to log in.
pub type Staff { tokens: config.Tokens? }

pub fn Staff.for_host(host: Str) -> Staff {
  if settings.has("STAFF_TOKENS") {
    return Staff { tokens: config.tokens_from_env("STAFF_TOKENS") }
  }

  if not net.is_loopback(host) {
    fail config.exit_error(2, "set STAFF_TOKENS to serve staff on other machines")
  }

  Staff { tokens: none }
}

pub fn Staff.needs_login(self) -> Bool { @tokens is not none }

pub fn Staff.accepts_login(self, socket: net.Conn, line: [u8]) -> Bool {
  tokens = @tokens else return false
  token = line.utf8()?.strip_prefix("login ") else return false
  auth_throttle.verify_token_text(socket, token, tokens) is :valid(_)
}
