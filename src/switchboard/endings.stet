// The ways that a call ends. Every one of them goes through `end_call`.
import ../keeping { Outcome }
import ../notices { is_on_record, tell_members, tell_rung }
import ../now { Now }
import ../state { State, Verdict }
import ../values { Amount, Name, Speech }

pub type Ending =
  | decided(verdict: Verdict, amount: Amount, decider: Name, words: Speech?)
  | hangup
  | dropped
  | unboarded
  | expired

// What's saved as a kept call ends.
fn Ending.outcome_to_record(self) -> Outcome? {
  match self {
    :decided(:approved, _, _, _) => :approved
    :decided(:denied, _, _, _) => :denied
    :hangup => :hangup
    :unboarded => :unboarded
    :dropped => none  // A kept call doesn't end with its caller's line.
    :expired => none  // This mustn't need the disk, so `keeping.record_expiries` saves it later.
  }
}

pub fn end_call(edit state: State, id: Int, ending: Ending, now: Now) {
  proved require is_on_record(state, id, :ended(ending))
  claim not state.calls.has(id) and state.calls.differs_only_at(old state.calls, id)

  if ending.outcome_to_record() is some(outcome) {
    keeping.record_end(edit state, id, outcome, now.moment)
  }

  tell_rung(edit state, id, :stop)
  tell_members(edit state, id, :ended(ending))
  state.calls.remove(id)
}
