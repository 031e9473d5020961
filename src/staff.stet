// Who may use the desk.
import net
import server/auth_throttle
import server/config
import ./reply { Refusal }

// In the staff file, this role marks an archivist. Everyone else in it is a researcher.
const archivist_role = 2

// Only `sign_in` makes one.
pub type User { pub readonly name: Text, pub readonly is_archivist: Bool }

pub fn sign_in(tokens: config.Tokens, socket: net.Conn, token: Str) -> User {
  match auth_throttle.verify_token_text(socket, token, tokens) {
    :valid(name) => User { name, is_archivist: tokens.names_with(archivist_role).has(name) }
    :invalid => fail Refusal(:login, "that token isn't known")
    :try_later => fail Refusal(:login, "there were too many wrong tokens, so try later")
  }
}

pub fn User.check_is_archivist(self) {
  if not @is_archivist {
    fail Refusal(:denied, "only an archivist may change the catalog")
  }
}
