// What signing in, and losing a line, do to the calls.
part specs/connections

import ../calls { Call }
import ../now { Now }
import ../phones { Session }
import ../state { State }
import ../values { Name }
import ./endings { end_call }
import ./joining { leave }
import ./kept_calls { expire, is_still_kept, welcome_caller }
import ./ringing { is_the_only_one_due, renews_turns, update_calls }

pub fn connect(edit state: State, session: Session, is_staff: Bool, now: Now) {
  claim renews_turns(old state, state)
  claim every id: Int { is_still_kept(id, old state, state, now) }
  claim restores_just_their_calls(session.name, is_staff, old state, state)
  claim passes_their_rings_on(session.name, old state, state, now)

  expire(edit state, now)
  if state.phones.is_connected(session.name) { drop_from_calls(edit state, session.name, now) }
  state.phones.connect(session)
  if is_staff { return_to_calls(edit state, session.name) }
  update_calls(edit state, now)
}

fn return_to_calls(edit state: State, name: Name) {
  claim every id: Int {
    has_regained(name, (old state).calls.row(id), state.calls.row(id))
  }

  claim state.phones.has_same_people(old state.phones)

  ids = state.calls_where(call => call.caller == name)
  for done, id in ids {
    invariant state.phones.has_same_people(old state.phones)
    invariant every other: Int {
      has_regained(name, (old state).calls.row(other), state.calls.row(other))
        or (ids[done..].has(other) and state.calls.row(other) == (old state).calls.row(other))
    }

    var call = state.open_call(id)
    call.regain_caller()
    state.calls.put(id, call)
    welcome_caller(edit state, name, id)
  }
}

pub fn disconnect(edit state: State, session: Session, now: Now) {
  claim renews_turns(old state, state)
  claim every id: Int { is_still_kept(id, old state, state, now) }

  if not state.phones.is_current(session) { return }
  expire(edit state, now)
  drop_from_calls(edit state, session.name, now)
  state.phones.disconnect(session.name)
  update_calls(edit state, now)
}

// A dropped line isn't a refusal, so the person gets a new turn if they come back.
fn drop_from_calls(edit state: State, name: Name, now: Now) {
  claim every id: Int {
    if state.calls.row(id) is some(call) {
      not call.involves(name) and not call.turns.used.has(name)
    }
  }

  claim every id: Int {
    has_only_lost(name, (old state).calls.row(id), state.calls.row(id))
  }

  for id in state.calls_where(call => call.caller == name and call.deadline is none) {
    invariant every other: Int {
      before = (old state).calls.row(other)
      state.calls.row(other) == before
        or (state.calls.row(other) is none and before?.caller == name and before?.deadline is none)
    }

    end_call(edit state, id, :dropped, now)
  }

  ids = state.calls_where(call => call.involves(name) or call.turns.used.has(name))
  for done, id in ids {
    invariant every other: Int {
      if state.calls.row(other) is some(call)
          and (call.involves(name) or call.turns.used.has(name)) {
        ids[done..].has(other)
      }
    }

    invariant every other: Int {
      has_only_lost(name, (old state).calls.row(other), state.calls.row(other))
        or (ids[done..].has(other) and state.calls.row(other) == (old state).calls.row(other))
    }

    spec was = state.calls.row(id)
    leave(edit state, name, id, has_hung_up: false)
    prove has_only_lost(name, was, state.calls.row(id))
    prove has_only_lost(name, (old state).calls.row(id), state.calls.row(id))
  }
}
