// Calls that outlast their caller's line. ../keeping.stet has what's saved of them.
import ../keeping
import ../notices { replay, tell_members, tell_rung }
import ../now { Now }
import ../refusal { Refusal }
import ../state { State }
import ../values { Minutes, Name }
import ./endings { end_call }
import ./joining { is_at_quota }
import ./revising { is_own_call, own_call }
import ./ringing { update_calls }

// **Never lost.** If this call was kept, and its deadline hasn't come, it's still open and kept.
pub spec fn is_still_kept(id: Int, before: State, after: State, now: Now) -> Bool {
  if before.calls.row(id)?.deadline is some(deadline) and now.moment < deadline {
    after.calls.row(id)?.deadline is not none
  }
}

// Every call that was kept is still open and kept.
pub spec fn ends_no_kept_call(before: State, after: State) -> Bool {
  every id: Int {
    if before.calls.row(id)?.deadline is not none { after.calls.row(id)?.deadline is not none }
  }
}

pub fn keep(edit state: State, name: Name, id: Int, minutes: Minutes, now: Now) {
  claim succeeds == is_own_call(old state, name, id)
  claim if succeeds {
    state.calls.row(id)?.deadline == now.moment + Duration.from_seconds(60 * minutes)
  }

  var call = own_call(state, name, id)
  deadline = now.moment + 1m * minutes
  call.keep(deadline)
  keeping.save(edit state, id, call)
  tell_members(edit state, id, :kept(deadline))
}

pub fn take_over(edit state: State, name: Name, id: Int) {
  // Nobody takes a call whose caller is on it, or one that they have ever answered.
  claim if succeeds {
    (old state).calls.row(id) is some(before)
      and not before.is_attended
      and not before.ever_answered.has(name)
      and is_own_call(state, name, id)
  }

  claim if succeeds { state.calls.differs_only_at(old state.calls, id) }

  var call = state.call(id)
  was_being_rung = call.ringing() == name
  call.take_over(name)
  if is_at_quota(state, name) { fail Refusal.full }

  if was_being_rung { tell_rung(edit state, id, :stop) }
  keeping.save(edit state, id, call)
  welcome_caller(edit state, name, id)
}

internal fn welcome_caller(edit state: State, name: Name, id: Int) {
  proved require is_own_call(state, name, id)

  tell_members(edit state, id, :joined(name))
  replay(edit state, name, id)
}

// Every change to the calls starts with this, so that none depends on the timer's getting there
// first.
pub fn expire(edit state: State, now: Now) {
  // It ends the calls whose deadline has come, and leaves the others as they are.
  claim every id: Int {
    before = (old state).calls.row(id)
    is_over = before?.deadline is some(deadline) and now.moment >= deadline
    state.calls.row(id) == if is_over { none } else { before }
  }

  claim state.phones.has_same_people(old state.phones)

  ids = state.calls_where(call => call.is_overdue(now.moment))
  for done, id in ids {
    invariant every other: Int {
      state.calls.row(other)
        == if ids[..done].has(other) { none } else { (old state).calls.row(other) }
    }

    end_call(edit state, id, :expired, now)
  }
}

// After a restart, each kept call waits for someone to unless its deadline has passed.
pub fn start(edit state: State, now: Now) {
  keeping.restore(edit state)
  expire(edit state, now)
  update_calls(edit state, now)
}
