// A caller's changes to their question.
import ../calls { Call, Question }
import ../keeping
import ../notices { Notice, tell_members, tell_rung }
import ../now { Now }
import ../refusal { Refusal }
import ../state { State }
import ../values { Amount, Name }

// This person is the call's caller, and is on it.
pub spec fn is_own_call(state: State, name: Name, id: Int) -> Bool {
  state.calls.row(id) is some(call) and call.caller == name and call.is_attended
}

pub fn set_estimate(edit state: State, name: Name, id: Int, estimate: Amount, now: Now) {
  claim succeeds == is_own_call(old state, name, id)
  claim if succeeds and (old state).calls.row(id) is some(before) {
    state.calls.row(id) is some(after)
      and after.question == Question { ..before.question, estimate }
      and if estimate > before.question.estimate { after.has_fresh_turns(now.steady) }
  }

  revise(edit state, name, id, :estimate(estimate), call => call.set_estimate(estimate, now.steady))
}

pub fn make_urgent(edit state: State, name: Name, id: Int, now: Now) {
  claim succeeds == is_own_call(old state, name, id)
  claim if succeeds and (old state).calls.row(id) is some(before) {
    state.calls.row(id) is some(after)
      and after.question == Question { ..before.question, is_urgent: true }
      and if not before.question.is_urgent { after.has_fresh_turns(now.steady) }
  }

  revise(edit state, name, id, :urgent, call => call.make_urgent(now.steady))
}

fn revise(edit state: State, name: Name, id: Int, notice: Notice, change: fn(edit Call)) {
  proved require notice is :estimate(_) | :urgent

  var call = own_call(state, name, id)
  change(edit call)
  keeping.save(edit state, id, call)
  tell_members(edit state, id, notice)
  tell_rung(edit state, id, notice)
}

// Only the caller may change a call, or a deputy could lower an estimate to fit their own limit.
internal fn own_call(state: State, name: Name, id: Int) -> Call {
  call = state.call(id)
  if not call.has_member(name) { fail Refusal.no_call }
  if name != call.caller { fail Refusal.forbidden }
  call
}
