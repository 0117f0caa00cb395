// Handles one connection. Nobody is told of a change until it's safely on disk.
import error
import net
import server/listener
import ./changes
import ./commands
import ./lines { Lines }
import ./memory
import ./now { Now, TimeZone }
import ./people { Credential, Person }
import ./phones { Session }
import ./protocol { Request }
import ./queries
import ./refusal { Refusal }
import ./state { database }
import ./switchboard/connections

const max_line_size = 1_024

pub const options: listener.Options = listener.Options {
  request_read_timeout: 30s,
  shutdown_timeout: 4s,
  files_per_connection: 0,
}

// However its connection ends, even in a panic, the person stops counting as connected.
unique type SignedIn { session: Session, stable_zone: TimeZone }
  cleanup sign_out(session, stable_zone)

pub fn handle_connection(edit connection: listener.Connection, stable_zone: TimeZone) {
  connection.mark_idle()
  token = protocol.parse_hello(connection.read_line(max_line_size))
    else return connection.send("BYE unauthorized\n")

  credential =
    people.identify(connection.socket, token) else return connection.send("BYE unauthorized\n")
  name = credential.person.name
  signed_in = SignedIn { session: Session { name, id: Random.bytes(16) }, stable_zone }
  converse(edit connection, signed_in.session, credential, stable_zone) catch error.Error(failure) {
    Log.line("can't serve {name}: {failure}")
    connection.send("BYE unavailable\n")
  }
}

fn converse(
  edit connection: listener.Connection,
  session: Session,
  credential: Credential,
  stable_zone: TimeZone,
) {
  person = credential.person
  sign_in(session, credential, stable_zone)
  connection.send("OK {person.name} {person.role.name}\n")
  connection.idle_timeout = forever  // People wait to be rung. TCP keepalive drops a dead line.
  loop {
    news = database.watch(state => state.phones.has_news(session))
    connection.mark_idle()
    line = connection.read_line_or(max_line_size, news.key, () => news.is_due())

    // A connection can outlive its token, and may then neither act nor hear.
    if not credential.is_valid() { return connection.send("BYE unauthorized\n") }

    reply = if line is some(request) {
      respond(session, person, request, stable_zone) + "\n"
    } else {
      ""
    }

    // The notices go first, since a reply may only make sense after them.
    outbox = changes.take_outbox(session)
    for piece in outbox.pieces { connection.send(piece.to_send()) }
    if outbox.is_last { return }
    connection.send(reply)
  }
}

fn sign_in(session: Session, credential: Credential, stable_zone: TimeZone) {
  Lines.open(session, credential)
  changes.make(
    stable_zone,
    :reserve,
    (state, now) => connections.connect(edit state, session, credential.person.is_staff(), now),
  )
}

fn sign_out(session: Session, stable_zone: TimeZone) {
  Lines.close(session)
  changes.make(
    stable_zone,
    :reserve,
    (state, now) => connections.disconnect(edit state, session, now),
  ) catch e {
    Log.line("can't sign {session.name} out yet: {e}")
  }
}

fn respond(session: Session, person: Person, line: [u8], stable_zone: TimeZone) -> Text {
  run_request(session, person, protocol.parse(line), stable_zone) catch e {
    match e {
      Refusal(reason) => "ERR {reason.name}"
      error.Error(failure) => {
        Log.line("can't save a change: {failure}")
        if failure.had_no_effect() { "ERR unavailable" } else { "ERR uncertain" }
      }
    }
  }
}

fn run_request(session: Session, person: Person, request: Request, stable_zone: TimeZone) -> Text {
  // A connection that has been replaced can't change anything.
  claim before commands.run(state, actor, _, _) {
    state.phones.is_current(session) and actor == person
  }

  match request {
    :query(query) => {
      if query is :calls { changes.settle_overdue_calls(stable_zone) }
      queries.run(database.state(), person, query, Now.read(stable_zone))
    }
    :command(command) => {
      if command.beneficiary() is some(name) and not people.exists(name) { fail Refusal.no_person }
      changes.make(stable_zone, memory.room_for(command), (state, now) => {
        if not state.phones.is_current(session) { fail Refusal.forbidden }
        commands.run(edit state, person, command, now)
      })
    }
  }
}

pub fn send_goodbye(socket: net.Conn, reason: listener.EndReason) {
  match reason {
    :full => _ = Net.write(socket, "BYE full\n")
    :draining => _ = Net.write(socket, "BYE shutdown\n")
    :too_long => _ = Net.write(socket, "BYE too_long\n")
    :idle | :stopped(_) | :closed | :aborted => {}
  }
}
