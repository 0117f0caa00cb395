// How the State is changed, and the timer that keeps calls moving between requests.
import error
import tasks
import server/rules
import ./keeping
import ./lines
import ./memory { Room }
import ./now { Now, TimeZone }
import ./phones { Outbox, Session }
import ./state { State, database }
import ./switchboard/connections
import ./switchboard/kept_calls
import ./switchboard/ringing

// Runs `apply` on a draft of the State, and waits until its edits are on disk. If it's refused,
// nothing changes and nobody is told anything.
pub fn make<T: Copy + Owned, E: Copy + Owned>(
  stable_zone: TimeZone,
  room: Room,
  apply: pure fn(edit State, Now) -> T fails E uses nothing,
) -> T {
  database.change(rules.no_caller(), (state, tx) => {
    if room is :reserve { tx.allow_when_full() }

    // It's tried even with no room, so that a request that's wrong anyway is told why.
    reply = apply(edit state, Now.read(stable_zone))
    if room is :used_up { fail error.failed("memory is full", :no_memory, :app) }
    reply
  })
}

pub fn take_outbox(session: Session) -> Outbox {
  if not database.state().phones.has_news(session) { return Outbox {} }
  database.change(rules.no_caller(), (state, tx) => {
    tx.allow_when_full()
    state.phones.take_outbox(session)
  })
}

// This has to come before any other change, which would take a kept call that isn't open to have
// expired.
pub fn restore_calls(stable_zone: TimeZone) {
  make(stable_zone, :reserve, (state, now) => kept_calls.start(edit state, now))
}

// Rings run out, quiet hours begin and end, and delegations and calls expire, without anyone
// asking.
pub fn keep_time(stable_zone: TimeZone) {
  while tasks.sleep(time_to_next_tick()) is :woke { tick(stable_zone) }
}

// A listing can't tell from the clock that a call has expired, since an approval that came just in
// time may still be on its way to the disk. This waits for that, and doesn't wait for the timer.
pub fn settle_overdue_calls(stable_zone: TimeZone) {
  if has_overdue_call() { tick(stable_zone) }
}

// These are two changes, since only the first needs room on the disk.
fn tick(stable_zone: TimeZone) {
  tasks.isolated(() => update_records(stable_zone)) catch e {
    Log.line("can't update the records of kept calls: {e}")
  }

  tasks.isolated(() => catch_up(stable_zone)) catch e {
    Log.line("can't bring the calls up to date: {e}")
  }
}

fn update_records(stable_zone: TimeZone) {
  is_due = has_overdue_call()
    or not keeping.unrecorded_expiries(database.state()).is_empty()
    or not keeping.old_calls(database.state(), Clock.now()).is_empty()
  if not is_due { return }
  make(stable_zone, :reserve, (state, now) => {
    // This comes first, since a call's end may not be recorded and forgotten in one change.
    keeping.forget_old_calls(edit state, now.moment)
    kept_calls.expire(edit state, now)
    keeping.record_expiries(edit state)
  })
}

fn has_overdue_call() -> Bool {
  now = Clock.now()
  not database.state().calls_where(call => call.is_overdue(now)).is_empty()
}

// A deadline gets a tick of its own, which leaves the whole second for the news to arrive.
fn time_to_next_tick() -> Duration {
  now = Clock.now()
  var pause = 1s
  for row in database.state().calls.all() {
    if row.value().deadline is some(deadline) and deadline > now {
      pause = min(pause, deadline - now)
    }
  }

  pause
}

// This also signs out anyone whose token has been taken away, or whose own connection couldn't sign
// them out, as when the disk was failing.
fn catch_up(stable_zone: TimeZone) {
  gone = database.state().phones.sessions().filter(session => not lines.is_live(session))
  if gone.is_empty() and database.state().calls.size() == 0 { return }
  make(stable_zone, :reserve, (state, now) => {
    kept_calls.expire(edit state, now)
    for session in gone { connections.disconnect(edit state, session, now) }
    ringing.update_calls(edit state, now)
  })
}
