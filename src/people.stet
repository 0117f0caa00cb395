// Who may sign in, and in what role. The people file says so, and may change at any time.
import net
import server/auth_throttle
import server/config
import ./values { Name }

// Each role may do all that the earlier ones may. None of them gives any authority over expenses.
pub type Role = client | hand | manager

pub data Person { name: Name, role: Role }

pub fn Person.is_staff(self) -> Bool { @role is :hand | :manager }

// Returns none unless the people file has this token now.
pub fn identify(socket: net.Conn, token: Str) -> Person? {
  tokens = config.LiveTokens.tokens()
  :valid(listed) = auth_throttle.verify_token_text(socket, token, tokens.value) else return none
  name = Name.of(listed)
  role = Role.all.first_where(role => tokens.names_with(Int(role)).has(listed))
  if name is none or role is none {
    Log.line("{listed} has a bad name or role in the people file")
  }

  Person { name: try name, role: try role }
}

pub fn exists(name: Name) -> Bool { config.LiveTokens.tokens().has(name) }
