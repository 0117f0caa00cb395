// Connects people to calls, and tells them what happens.
import ./calls { Call }
import ./keeping
import ./notices { replay, tell_members, tell_rung }
import ./now { Now }
import ./phones { Session }
import ./refusal { Refusal }
import ./state { State }
import ./switchboard/endings { end_call }
import ./switchboard/joining { is_at_quota, leave }
import ./switchboard/revising { is_own_call, own_call }
import ./switchboard/ringing { is_the_only_one_due, renews_turns, update_calls }
import ./values { Minutes, Name }

// ## Kept calls

// **Never lost.** If this call was kept, and its deadline hasn't come, it's still open and kept.
pub spec fn is_still_kept(id: Int, before: State, after: State, now: Now) -> Bool {
  if before.calls.row(id)?.deadline is some(deadline) and now.moment < deadline {
    after.calls.row(id)?.deadline is not none
  }
}

// Every call that was kept is still open and kept.
pub spec fn ends_no_kept_call(before: State, after: State) -> Bool {
  every id: Int {
    if before.calls.row(id)?.deadline is not none { after.calls.row(id)?.deadline is not none }
  }
}

pub fn keep(edit state: State, name: Name, id: Int, minutes: Minutes, now: Now) {
  claim succeeds == is_own_call(old state, name, id)
  claim if succeeds {
    state.calls.row(id)?.deadline == now.moment + Duration.from_seconds(60 * minutes)
  }

  var call = own_call(state, name, id)
  deadline = now.moment + 1m * minutes
  call.keep(deadline)
  keeping.save(edit state, id, call)
  tell_members(edit state, id, :kept(deadline))
}

pub fn take_over(edit state: State, name: Name, id: Int) {
  // Nobody takes a call whose caller is on it, or one that they have ever answered.
  claim if succeeds {
    (old state).calls.row(id) is some(before)
      and not before.is_attended
      and not before.ever_answered.has(name)
      and is_own_call(state, name, id)
  }

  claim if succeeds { state.calls.differs_only_at(old state.calls, id) }

  var call = state.call(id)
  was_being_rung = call.ringing() == name
  call.take_over(name)
  if is_at_quota(state, name) { fail Refusal.full }

  if was_being_rung { tell_rung(edit state, id, :stop) }
  keeping.save(edit state, id, call)
  welcome_caller(edit state, name, id)
}

fn welcome_caller(edit state: State, name: Name, id: Int) {
  proved require is_own_call(state, name, id)

  tell_members(edit state, id, :joined(name))
  replay(edit state, name, id)
}

// Every change to the calls starts with this, so that none depends on the timer's getting there
// first.
pub fn expire(edit state: State, now: Now) {
  // It ends the calls whose deadline has come, and leaves the others as they are.
  claim every id: Int {
    before = (old state).calls.row(id)
    is_over = before?.deadline is some(deadline) and now.moment >= deadline
    state.calls.row(id) == if is_over { none } else { before }
  }

  claim state.phones.has_same_people(old state.phones)

  ids = state.calls_where(call => call.is_overdue(now.moment))
  for done, id in ids {
    invariant every other: Int {
      state.calls.row(other)
        == if ids[..done].has(other) { none } else { (old state).calls.row(other) }
    }

    end_call(edit state, id, :expired, now)
  }
}

// After a restart, each kept call waits for someone to unless its deadline has passed.
pub fn start(edit state: State, now: Now) {
  keeping.restore(edit state)
  expire(edit state, now)
  update_calls(edit state, now)
}

// ## Connections

pub fn connect(edit state: State, session: Session, is_staff: Bool, now: Now) {
  claim renews_turns(old state, state)
  claim every id: Int { is_still_kept(id, old state, state, now) }

  // They're back on their own calls exactly if they're staff, and no other caller comes or goes.
  claim every id: Int {
    if (old state).calls.row(id) is some(was) and state.calls.row(id) is some(call) {
      call.caller == was.caller
        and call.is_attended
          == if was.caller != session.name {
            was.is_attended
          } else {
            is_staff or (was.is_attended and not (old state).phones.is_connected(session.name))
          }
    }
  }

  // Signing in again keeps a ring only if nobody else could take it.
  claim every id: Int {
    was_rung = (old state).phones.is_connected(session.name)
      and (old state).calls.row(id)?.ringing() == session.name
    if was_rung and state.calls.row(id) is some(call) {
      call.ringing() != session.name or is_the_only_one_due(state, session.name, call, now)
    }
  }

  expire(edit state, now)
  if state.phones.is_connected(session.name) { drop_from_calls(edit state, session.name, now) }
  state.phones.connect(session)
  if is_staff { return_to_calls(edit state, session.name) }
  update_calls(edit state, now)
}

fn return_to_calls(edit state: State, name: Name) {
  claim every id: Int {
    has_regained(name, (old state).calls.row(id), state.calls.row(id))
  }

  claim state.phones.has_same_people(old state.phones)

  ids = state.calls_where(call => call.caller == name)
  for done, id in ids {
    invariant state.phones.has_same_people(old state.phones)
    invariant every other: Int {
      has_regained(name, (old state).calls.row(other), state.calls.row(other))
        or (ids[done..].has(other) and state.calls.row(other) == (old state).calls.row(other))
    }

    var call = state.open_call(id)
    call.regain_caller()
    state.calls.put(id, call)
    welcome_caller(edit state, name, id)
  }
}

// The call is as it was, except that it's attended if this person is its caller.
spec fn has_regained(name: Name, before: Call?, after: Call?) -> Bool {
  was = before else return after is none
  after is some(call)
    and call.caller == was.caller
    and call.deadline == was.deadline
    and call.search == was.search
    and call.turns.used == was.turns.used
    and call.is_attended == (was.is_attended or was.caller == name)
}

pub fn disconnect(edit state: State, session: Session, now: Now) {
  claim renews_turns(old state, state)
  claim every id: Int { is_still_kept(id, old state, state, now) }

  if not state.phones.is_current(session) { return }
  expire(edit state, now)
  drop_from_calls(edit state, session.name, now)
  state.phones.disconnect(session.name)
  update_calls(edit state, now)
}

// A dropped line isn't a refusal, so the person gets a new turn if they come back.
fn drop_from_calls(edit state: State, name: Name, now: Now) {
  claim every id: Int {
    if state.calls.row(id) is some(call) {
      not call.involves(name) and not call.turns.used.has(name)
    }
  }

  claim every id: Int {
    has_only_lost(name, (old state).calls.row(id), state.calls.row(id))
  }

  for id in state.calls_where(call => call.caller == name and call.deadline is none) {
    invariant every other: Int {
      before = (old state).calls.row(other)
      state.calls.row(other) == before
        or (state.calls.row(other) is none and before?.caller == name and before?.deadline is none)
    }

    end_call(edit state, id, :dropped, now)
  }

  ids = state.calls_where(call => call.involves(name) or call.turns.used.has(name))
  for done, id in ids {
    invariant every other: Int {
      if state.calls.row(other) is some(call)
          and (call.involves(name) or call.turns.used.has(name)) {
        ids[done..].has(other)
      }
    }

    invariant every other: Int {
      has_only_lost(name, (old state).calls.row(other), state.calls.row(other))
        or (ids[done..].has(other) and state.calls.row(other) == (old state).calls.row(other))
    }

    leave(edit state, name, id, has_hung_up: false)
  }
}

// The call is still open, unless it was this person's and wasn't kept. Its search is where it was,
// but for this person's ring. Nobody has lost a turn.
spec fn has_only_lost(name: Name, before: Call?, after: Call?) -> Bool {
  was = before else return after is none
  call = after else return was.caller == name and was.deadline is none
  call.caller == was.caller
    and call.deadline == was.deadline
    and call.is_attended == (was.is_attended and was.caller != name)
    and call.search == if was.ringing() == name { :interrupted(name) } else { was.search }
    and every other in call.turns.used { was.turns.used.has(other) }
}
