// What's saved of a kept call, while it's open and once it has ended.
import ./calls { Call, Question }
import ./state { State }
import ./values { Name }

const time_on_board = 7 * 24h

// All of a kept call that survives a restart.
pub data KeptCall {
  caller: Name,
  owner: Name,
  question: Question,
  deadline: Moment,
  ever_answered: List<Name>,
}

pub type Outcome = approved | denied | expired | hangup | unboarded

pub data EndedCall { caller: Name, owner: Name, question: Question, outcome: Outcome, at: Moment }

pub fn EndedCall.is_recent(self, now: Moment) -> Bool { now - @at < time_on_board }

pub fn KeptCall.ended(self, outcome: Outcome, at: Moment) -> EndedCall {
  EndedCall { caller: @caller, owner: @owner, question: @question, outcome, at }
}

// Use this in place of `state.calls.put` for a change that has to survive a restart.
pub fn save(edit state: State, id: Int, call: Call) {
  if call.to_keep() is some(kept) and state.kept_calls.get(id) != kept {
    state.kept_calls.put(id, kept)
  }

  state.calls.put(id, call)
}

// This does nothing for a call that isn't kept.
pub fn record_end(edit state: State, id: Int, outcome: Outcome, at: Moment) {
  kept = state.kept_calls.get(id) else return
  state.kept_calls.remove(id)
  state.ended_calls.insert(id, kept.ended(outcome, at))
}

// A call expires without a write, so that a full disk can't hold it or any other call up. These
// are the calls that have done so, and have yet to be recorded as ended.
pub fn unrecorded_expiries(state: State) -> List<Int> {
  state.kept_calls.all().keys().filter(id => not state.calls.has(id))
}

// Once it's recorded, an expiry is final even if the clock is set back.
pub fn record_expiries(edit state: State) {
  for id in unrecorded_expiries(state) {
    kept = state.kept_calls.get(id) else panic("each is recorded once")
    record_end(edit state, id, :expired, kept.deadline)
  }
}

// Opens the kept calls again, after a restart.
pub fn restore(edit state: State) {
  for (id, kept) in state.kept_calls.all().to_list() { state.calls.insert(id, Call.restored(kept)) }
}
