// The relay as talk.stet runs it, but with no disk, network or timer. Its tests set the clock.
import time
import server/saved_state
import ./commands
import ./now { Now, TimeZone }
import ./people { Person }
import ./phones { Phones, Session }
import ./protocol
import ./queries
import ./state { State }
import ./switchboard/connections
import ./switchboard/kept_calls
import ./values { Name }

pub const names: List<Name> = ["ann", "bo", "cy", "dee", "hal"]
pub const day_seconds = 86_400

pub data Stable {
  state: State = State {},
  seconds: Int = 0,  // Since the midnight that began day 0 at the stable.
  start: MonotonicTime,
}

// Ann owns Star, and everyone in `names` is connected.
pub fn Stable.new() -> Stable {
  var stable = Stable { start: Clock.monotonic() }
  for name in names { stable.connect(name) }
  stable.send("hal", "BOARD star ann")
  stable
}

pub fn Stable.now(self) -> Now {
  elapsed = Duration.from_seconds(@seconds)
  stable_zone = TimeZone.named("America/Bogota") else panic("that's a zone")
  moment = Moment.epoch() + 5h + elapsed
  Now { moment, at_stable: stable_zone.local_time(moment), steady: @start + elapsed }
}

pub fn date(day: Int) -> time.Date { time.date(Moment.from_seconds(day * day_seconds)) }

// ## Connections

fn session_of(name: Name) -> Session { Session { name, id: [] } }

pub fn Stable.connect(edit self, name: Name, is_staff: Bool = true) {
  connections.connect(edit @state, session_of(name), is_staff, @now())
}

pub fn Stable.disconnect(edit self, name: Name) {
  connections.disconnect(edit @state, session_of(name), @now())
}

pub fn Stable.take_news(edit self, name: Name) -> Text {
  @state.phones.take_outbox(session_of(name)).pieces.map(piece => piece.to_send()).join("")
}

// The tables that aren't saved are emptied.
pub fn Stable.restart(edit self) {
  @state.calls.clear()
  @state.phones = Phones()
  kept_calls.start(edit @state, @now())
}

// ## Requests

// Runs a request on a draft. Returns its reply and the draft, or fails with its refusal.
fn Stable.try_request(self, person: Person, line: Str) -> (Text, State) {
  var draft = copy @state
  request = protocol.parse(line) catch _ { panic("a test's requests are well formed") }
  reply = match request {
    :query(query) => queries.run(draft, person, query, @now())
    :command(command) => commands.run(edit draft, person, command, @now())
  }

  (reply, draft)
}

// Makes the change, as a manager. Returns the id in the reply, or 0 if it has no id, or none if the
// command was refused.
pub fn Stable.send(edit self, name: Name, line: Str) -> ignorable Int? {
  (reply, draft) = @try_request(Person { name, role: :manager }, line) catch _ { return none }
  var tx = saved_state.fake_tx("", Moment.epoch())
  saved_state.run_rules(@state, draft, edit tx)
  expect tx.broken_rule is none
  @state = draft
  reply.trim_prefix("OK ").to_int() else 0
}

// Returns the reply or the refusal that a client would get, and changes nothing.
pub fn Stable.reply_to_client(self, name: Name, line: Str) -> Text {
  (reply, _) = @try_request(Person { name, role: :client }, line) catch reason {
    return reason.name
  }

  reply
}
