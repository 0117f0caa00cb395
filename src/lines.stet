// The sessions whose connections are open. They're kept outside the State, since a change to that
// can fail, and a connection ends regardless.
import ./phones { Session }

pub shared port Lines = OpenLines { open, close, is_live }

pub type OpenLines { sessions: Set<Session> = Set() }

pub fn OpenLines.new() -> OpenLines { OpenLines {} }

fn OpenLines.open(edit self, session: Session) { @sessions.add(session) }

fn OpenLines.close(edit self, session: Session) { @sessions.swap_remove(session) }

fn OpenLines.is_live(self, session: Session) -> Bool { @sessions.has(session) }
