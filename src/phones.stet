// Who is connected, and the notices that each has yet to be sent. Only a connection's own task
// writes to its socket, so a slow reader holds up nobody else.
import server/store
import ./calls { Remark }
import ./notices { Notice }
import ./values { Name }

// This has room for every open call to ring one person at once. The last notice's opening "* " and
// closing newline come on top of the 512 KB.
const max_outbox_size = (512 << 10) + 3

// One connection of one person. Their next connection takes its place.
pub data Session { name: Name, id: List<u8> }

// Talk that's played back shares its call's copy until it's sent. Ten callers who return at once
// can be due 10 MB of it.
pub type Piece = lines(Text) | playback(id: Int, remark: Frozen<Remark>)

pub fn Piece.to_send(self) -> Text {
  match self {
    :lines(lines) => lines
    :playback(id, remark) => Notice.said(remark).to_send(id)
  }
}

// If `is_last` is set, the connection ends after these are sent.
pub data Outbox { pieces: List<Piece> = [], is_last: Bool = false }

fn Outbox.add(edit self, line: Str) {
  if edit @pieces.last() is some(:lines(lines)) { return lines.add(line) }
  @pieces.push(:lines(line))
}

data Phone {
  session: Session,
  outbox: Outbox = Outbox {},
  unread_size: Int = 0,  // The bytes in the outbox, apart from playback.
}

pub type Phones { by_name: store.Table<Name, Phone, store.Unsaved> = store.Table() }
pub Phones is store.Tables

pub fn Phones.new() -> Phones { Phones {} }

pub fn Phones.is_connected(self, name: Name) -> Bool { @by_name.has(name) }

pub fn Phones.is_current(self, session: Session) -> Bool {
  claim result == (@by_name.row(session.name)?.session == session)

  @by_name.read(session.name, phone => phone.session == session) else false
}

pub fn Phones.sessions(self) -> List<Session> {
  @by_name.all().to_list().map(((_, phone)) => phone.session)
}

pub fn Phones.connect(edit self, session: Session) { @by_name.put(session.name, Phone { session }) }

pub fn Phones.disconnect(edit self, name: Name) { @by_name.remove(name) }

pub spec fn Phones.has_same_people(self, other: Phones) -> Bool {
  every name: Name { @is_connected(name) == other.is_connected(name) }
}

pub fn Phones.tell(edit self, name: Name, text: Str) {
  // It goes to nobody else.
  claim @by_name.differs_only_at(old @by_name, name)
  claim @has_same_people(old self)

  edit phone = @by_name.get_to_edit(name) else panic("whoever disconnects leaves their calls")
  if phone.outbox.is_last { return }
  phone.unread_size += text.size
  phone.outbox.is_last = phone.unread_size > max_outbox_size
  phone.outbox.add(if phone.outbox.is_last { "BYE too_slow\n" } else { text })
}

// Playback doesn't count towards the limit on an outbox. A caller who returns to 20 calls can be
// due twice that much at once, and would be cut off each time that they signed in.
pub fn Phones.play_back(edit self, name: Name, id: Int, remark: Frozen<Remark>) {
  // It goes to nobody else.
  claim @by_name.differs_only_at(old @by_name, name)
  claim @has_same_people(old self)

  edit phone = @by_name.get_to_edit(name) else panic("whoever disconnects leaves their calls")
  if not phone.outbox.is_last { phone.outbox.pieces.push(:playback(id, remark)) }
}

pub fn Phones.has_news(self, session: Session) -> Bool {
  @by_name.read(
    session.name,
    phone => phone.session != session or not phone.outbox.pieces.is_empty(),
  ) else true
}

pub fn Phones.take_outbox(edit self, session: Session) -> Outbox {
  // A connection gets its own person's notices, and none once it has been replaced.
  claim if (old @by_name).row(session.name) is some(phone) and phone.session == session {
    result == phone.outbox
  } else {
    result.pieces == [:lines("BYE replaced\n")] and result.is_last
  }

  if not @is_current(session) {
    return Outbox { pieces: [:lines("BYE replaced\n")], is_last: true }
  }

  edit phone = @by_name.get_to_edit(session.name) else panic("the session is current")
  phone.unread_size = 0
  Outbox { pieces: replace(edit phone.outbox.pieces, []), is_last: phone.outbox.is_last }
}
