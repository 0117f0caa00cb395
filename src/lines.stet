// The sessions whose connections are open. They're kept outside the State, since a change to that
// can fail, and a connection ends regardless.
import ./people { Credential }
import ./phones { Session }

pub shared port Lines = OpenLines { open, close, credential_of }

pub type OpenLines { credentials: Map<Session, Credential> = Map() }

pub fn OpenLines.new() -> OpenLines { OpenLines {} }

fn OpenLines.open(edit self, session: Session, credential: Credential) {
  @credentials[session] = credential
}

fn OpenLines.close(edit self, session: Session) { _ = @credentials.swap_remove(session) }

fn OpenLines.credential_of(self, session: Session) -> Credential? { @credentials.get(session) }

// Its connection is open, and hasn't outlived its token.
pub fn is_live(session: Session) -> Bool {
  Lines.credential_of(session) is some(credential) and credential.is_valid()
}
