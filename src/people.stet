// Who may sign in, and in what role. The people file says so, and may change at any time.
import net
import server/auth
import server/auth_throttle
import server/config
import server/credentials
import ./values { Name }

// Each role may do all that the earlier ones may. None of them gives any authority over expenses.
pub type Role = client | hand | manager

pub data Person { name: Name, role: Role }

pub fn Person.is_staff(self) -> Bool { @role is :hand | :manager }

// Who signed in, and with which token.
pub type Credential { pub readonly person: Person, token: Text }

// The people file still gives that token the same name and role.
pub fn Credential.is_valid(self) -> Bool { holder_of(@token) == @person }

// Returns none unless the people file has this token now. Wrong guesses are slowed down.
pub fn identify(socket: net.Conn, token: Str) -> Credential? {
  claim if result is some(credential) {
    any auth_throttle.attempt<Person>(_, _) returned :valid(person) { person == credential.person }
  }

  source = auth_throttle.from_conn(socket).unless_long_token_text(token)
  :valid(person) = auth_throttle.attempt(source, () => holder_of(token)) else return none
  Credential { person, token }
}

fn holder_of(token: Str) -> Person? {
  tokens = config.LiveTokens.tokens()
  :known(listed) = auth.by_token(credentials.any_from_text(token), tokens.value) else return none
  name = Name.of(listed.caller_id)
  role = Role.all.first_where(role => Int(role) == listed.role)
  if name is none or role is none {
    Log.line("{listed.caller_id} has a bad name or role in the people file")
  }

  Person { name: try name, role: try role }
}

pub fn exists(name: Name) -> Bool { config.LiveTokens.tokens().has(name) }
