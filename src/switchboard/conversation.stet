// Carries what people say on a call.
import ../calls { Remark }
import ../notices { tell }
import ../refusal { Refusal }
import ../state { State }

pub fn say(edit state: State, id: Int, remark: Remark) {
  // Only someone on the call may speak, and their words go to that call and no other.
  claim succeeds == ((old state).calls.row(id) is some(asked) and asked.has_member(remark.speaker))
  claim before tell(_, _, told_id, _) { told_id == id }

  claim if succeeds { state.calls.differs_only_at(old state.calls, id) }

  var call = state.call(id)
  if not call.has_member(remark.speaker) { fail Refusal.no_call }
  said = Frozen.of(remark)
  for name in call.members() {
    if name != said.speaker { tell(edit state, name, id, :said(said)) }
  }

  call.remember(said)
  state.calls.put(id, call)
}
