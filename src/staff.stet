// Who may use the desk.
import net
import server/auth_throttle
import server/config
import ./reply { Refusal }

// The roles in the staff file. Everyone in it is a researcher too.
const archivist_role = 2
const operator_role = 3

// Only `sign_in` makes one.
pub type User {
  pub readonly name: Text,
  pub readonly is_archivist: Bool,
  pub readonly is_operator: Bool,
}

pub fn sign_in(tokens: config.Tokens, socket: net.Conn, token: Str) -> User {
  match auth_throttle.verify_token_text(socket, token, tokens) {
    :valid(name) => User {
      name,
      is_archivist: tokens.names_with(archivist_role).has(name),
      is_operator: tokens.names_with(operator_role).has(name),
    }
    :invalid => fail Refusal(:login, "that token isn't known")
    :try_later => fail Refusal(:login, "there were too many wrong tokens, so try later")
  }
}

pub fn User.check_is_archivist(self) {
  if not @is_archivist {
    fail Refusal(:denied, "only an archivist may change the catalog")
  }
}

pub fn User.check_is_operator(self) {
  if not @is_operator {
    fail Refusal(:denied, "only an operator may work on the queue")
  }
}
