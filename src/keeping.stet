// What's saved of a kept call, while it's open and once it has ended.
import server/store
import ./calls { Call, Question }
import ./state { State }
import ./values { Name }

const time_on_board = 7 * 24h
const max_forgotten_at_once = 1_000  // Every other change waits for this one.

// All of a kept call that survives a restart.
pub data KeptCall {
  caller: Name,
  owner: Name,
  question: Question,
  deadline: Moment,
  ever_answered: List<Name>,
}

pub type Outcome = approved | denied | expired | hangup | unboarded

// A call that wasn't kept leaves no such record.
pub data EndedCall { caller: Name, owner: Name, question: Question, outcome: Outcome, at: Moment }

pub data EndedIndexes { at: store.Index<Moment> }

pub EndedIndexes is store.Indexes<Int, EndedCall> {
  fn add_keys(edit self, _id: Int, ended: EndedCall) { @at.add(ended.at) }
}

pub fn EndedCall.is_recent(self, now: Moment) -> Bool { now - @at < time_on_board }

pub fn KeptCall.ended(self, outcome: Outcome, at: Moment) -> EndedCall {
  EndedCall { caller: @caller, owner: @owner, question: @question, outcome, at }
}

// Use this in place of `state.calls.put` for a change that has to survive a restart.
pub fn save(edit state: State, id: Int, call: Call) {
  if call.to_keep() is some(kept) and state.kept_calls.get(id) != kept {
    state.kept_calls.put(id, kept)
  }

  state.calls.put(id, call)
}

// This does nothing for a call that isn't kept.
pub fn record_end(edit state: State, id: Int, outcome: Outcome, at: Moment) {
  kept = state.kept_calls.get(id) else return
  state.kept_calls.remove(id)
  state.ended_calls.insert(id, kept.ended(outcome, at))
}

// A call expires without a write, so that a full disk can't hold it or any other call up. These
// are the calls that have done so, and have yet to be recorded as ended.
pub fn unrecorded_expiries(state: State) -> List<Int> {
  state.kept_calls.all().keys().filter(id => not state.calls.has(id))
}

// Once it's recorded, an expiry is final even if the clock is set back.
pub fn record_expiries(edit state: State) {
  for id in unrecorded_expiries(state) {
    kept = state.kept_calls.get(id) else panic("each is recorded once")
    record_end(edit state, id, :expired, kept.deadline)
  }
}

// Returns the first few of the ended calls that are too old to list.
pub fn old_calls(state: State, now: Moment) -> List<Int> {
  claim every id in result {
    state.ended_calls.row(id) is some(ended) and now - ended.at >= 168h
  }

  var ids = List<Int>()
  for row in state.ended_calls.all_by(it => it.at).limit(max_forgotten_at_once) {
    if row.value().is_recent(now) { break }
    ids.push(row.key())
  }

  ids
}

pub fn forget_old_calls(edit state: State, now: Moment) {
  claim every id: Int {
    if (old state).ended_calls.row(id) is some(ended) and now - ended.at < 168h {
      state.ended_calls.row(id) == ended
    }
  }

  for id in old_calls(state, now) { state.ended_calls.remove(id) }
}

// Opens the kept calls again, after a restart.
pub fn restore(edit state: State) {
  for (id, kept) in state.kept_calls.all().to_list() { state.calls.insert(id, Call.restored(kept)) }
}
