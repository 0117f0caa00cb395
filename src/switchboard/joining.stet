// Placing a call, answering it and hanging up.
import ../calls { Call, Question }
import ../keeping
import ../notices { replay, tell_members }
import ../now { Now }
import ../refusal { Refusal }
import ../state { State }
import ../values { Name }
import ./endings { end_call }
import ./kept_calls { ends_no_kept_call }
import ./revising { is_own_call }

const max_calls = 200
const max_calls_per_caller = 20

// Returns the call's id.
pub fn place_call(edit state: State, caller: Name, question: Question) -> Int {
  // The call is about the money of the horse's owner, and starts with just its caller on it.
  claim if succeeds {
    state.calls.row(result) is some(call)
      and state.horses.row(question.horse)?.owner == call.owner
      and call.caller == caller
      and call.question == question
      and call.answerers.is_empty()
  }

  owner = state.owner_of(question.horse)
  if state.calls.size() >= max_calls or is_at_quota(state, caller) { fail Refusal.full }

  state.last_call_id += 1
  state.calls.insert(state.last_call_id, Call(caller, owner, question))
  state.last_call_id
}

internal fn is_at_quota(state: State, caller: Name) -> Bool {
  state.calls_where(call => call.caller == caller).size >= max_calls_per_caller
}

pub fn answer(edit state: State, name: Name, id: Int, now: Now) {
  // Only someone who was rung, and who can decide the call, gets to join it.
  claim succeeds
    == ((old state).calls.row(id) is some(asked)
      and (old state).can_decide(name, asked, now)
      and asked.turns.ever_rung.has(name)
      and name != asked.caller
      and not asked.answerers.has(name)
      and (asked.search is not :found(_) or name == asked.owner))

  // Nothing that anyone else does on a call can keep its owner off it, once they've been rung. An
  // owner's authority comes from their book's being filed under their own name. `State.rules`
  // checks that on every change, but the prover doesn't know it, so this claim supposes it.
  claim if (old state).calls.row(id) is some(asked)
      and name == asked.owner
      and name == (old state).book_of(name).owner {
    succeeds
      == (asked.turns.ever_rung.has(name)
        and name != asked.caller
        and not asked.answerers.has(name))
  }

  claim before Call.join(_, joiner) { joiner == name }

  var call = state.call(id)
  call.join(name)

  // This fails unless they have the authority.
  _ = state.book_of(call.owner).chain_for(name, call.expense(now.today()))

  tell_members(edit state, id, :joined(name))
  keeping.save(edit state, id, call)
  replay(edit state, name, id)
}

// The caller ends a call by hanging up, and anyone else passes it on.
pub fn hang_up(edit state: State, name: Name, id: Int, now: Now) {
  claim if succeeds and state.calls.row(id) is some(after) { not after.involves(name) }
  claim if succeeds and not is_own_call(old state, name, id) { ends_no_kept_call(old state, state) }
  claim if succeeds { state.calls.differs_only_at(old state.calls, id) }

  call = state.call(id)
  if not call.involves(name) { fail Refusal.no_call }
  if name != call.caller { return leave(edit state, name, id, has_hung_up: true) }
  end_call(edit state, id, :hangup, now)
}

internal fn leave(edit state: State, name: Name, id: Int, has_hung_up: Bool) {
  proved require not has_hung_up or state.calls.row(id)?.caller != name
  claim state.calls.row(id) is some(after)
    and not after.involves(name)
    and after.turns.used.has(name) == has_hung_up
  claim state.calls.differs_only_at(old state.calls, id)

  var call = state.open_call(id)
  was_on_call = call.has_member(name)
  if name == call.caller { call.lose_caller() } else { call.leave(name, has_hung_up) }
  state.calls.put(id, call)
  if was_on_call { tell_members(edit state, id, :left(name)) }
}
