// Who is connected, and the notices that each has yet to be sent. Only a connection's own task
// writes to its socket, so a slow reader holds up nobody else.
import server/store
import ./values { Name }

// This has room for every open call to ring one person at once.
const max_outbox_size = 512 << 10

// One connection of one person. Their next connection takes its place.
pub data Session { name: Name, id: List<u8> }

// If `is_last` is set, the connection ends after `text` is sent.
pub data Outbox { text: Text = "", is_last: Bool = false }

data Phone {
  session: Session,
  outbox: Outbox = Outbox {},
  playback_size: Int = 0,  // How much of the outbox is talk that's being played back.
}

pub type Phones { by_name: store.Table<Name, Phone, store.Unsaved> = store.Table() }
pub Phones is store.Tables

pub fn Phones.new() -> Phones { Phones {} }

pub fn Phones.is_connected(self, name: Name) -> Bool { @by_name.has(name) }

pub fn Phones.is_current(self, session: Session) -> Bool {
  claim result == (@by_name.row(session.name)?.session == session)

  @by_name.read(session.name, phone => phone.session == session) else false
}

pub fn Phones.sessions(self) -> List<Session> {
  @by_name.all().to_list().map(((_, phone)) => phone.session)
}

pub fn Phones.connect(edit self, session: Session) { @by_name.put(session.name, Phone { session }) }

pub fn Phones.disconnect(edit self, name: Name) { @by_name.remove(name) }

pub spec fn Phones.has_same_people(self, other: Phones) -> Bool {
  every name: Name { @is_connected(name) == other.is_connected(name) }
}

// Playback doesn't count towards the limit on an outbox. A caller who returns to 20 calls can be
// due twice that much at once, and would be cut off each time that they signed in.
pub fn Phones.tell(edit self, name: Name, notice: Str, is_playback: Bool = false) {
  // It goes to nobody else.
  claim @by_name.differs_only_at(old @by_name, name)
  claim @has_same_people(old self)

  edit phone = @by_name.get_to_edit(name) else panic("whoever disconnects leaves their calls")
  if phone.outbox.is_last { return }
  line = "* {notice}\n"
  if is_playback { phone.playback_size += line.size }
  edit outbox = phone.outbox
  outbox.is_last = outbox.text.size + notice.size - phone.playback_size > max_outbox_size
  outbox.text.add(if outbox.is_last { "BYE too_slow\n" } else { line })
}

pub fn Phones.has_news(self, session: Session) -> Bool {
  @by_name.read(session.name, phone => phone.session != session or phone.outbox.text != "")
    else true
}

pub fn Phones.take_outbox(edit self, session: Session) -> Outbox {
  // A connection gets its own person's notices, and none once it has been replaced.
  claim if (old @by_name).row(session.name) is some(phone) and phone.session == session {
    result == phone.outbox
  } else {
    result.text == "BYE replaced\n" and result.is_last
  }

  if not @is_current(session) { return Outbox { text: "BYE replaced\n", is_last: true } }
  edit phone = @by_name.get_to_edit(session.name) else panic("the session is current")
  phone.playback_size = 0
  Outbox { text: replace(edit phone.outbox.text, ""), is_last: phone.outbox.is_last }
}
