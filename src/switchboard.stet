// Connects people to calls, and tells them what happens.
import ./calls { Call, Candidate, Question, Remark }
import ./notices { Notice, replay, ring, tell, tell_members, tell_rung }
import ./now { Now }
import ./phones { Session }
import ./refusal { Refusal }
import ./state { State }
import ./values { Amount, Name, Presence }

const max_calls = 200
const max_calls_per_caller = 20

// ## Ringing

// Brings every call up to date with the time, and with whatever has just changed. It looks at them
// all, so that no command has to work out which it affects.
pub fn advance(edit state: State, now: Now) {
  var presences = Map<Name, Presence>()  // Many calls may ask about one person's time zone.
  for (id, before) in state.calls.all().to_list() {
    candidates = state.book_of(before.owner).deciders(before.expense(now.today())).map(chain => {
      presence = presences.get_or_insert_by(chain.holder, () => state.presence(chain.holder, now))
      Candidate { name: chain.holder, presence }
    })

    var call = before
    call.advance(candidates, now.steady)
    if call.search == before.search { continue }

    tell_rung(edit state, id, :stop)
    state.calls.put(id, call)
    announce_search(edit state, id)
  }
}

fn announce_search(edit state: State, id: Int) {
  match state.open_call(id).search {
    :starting => panic("the call has been advanced")
    :ringing(name, _) => {
      ring(edit state, name, id)
      tell_members(edit state, id, :ringing(name))
    }
    :found(name) => tell_members(edit state, id, :found(name))
    :waiting(is_anyone_quiet) => tell_members(edit state, id, :waiting(is_anyone_quiet))
  }
}

// ## Joining and leaving

// Returns the call's id.
pub fn place_call(edit state: State, caller: Name, question: Question) -> Int {
  owner = state.owner_of(question.horse)
  has_room = state.calls.size() < max_calls
    and state.calls_where(call => call.caller == caller).size < max_calls_per_caller
  if not has_room { fail Refusal.full }

  state.last_call_id += 1
  state.calls.insert(state.last_call_id, Call(caller, owner, question))
  state.last_call_id
}

pub fn answer(edit state: State, name: Name, id: Int, now: Now) {
  var call = state.call(id)
  call.join(name)

  // This fails without one.
  _ = state.book_of(call.owner).chain_for(name, call.expense(now.today()))

  tell_members(edit state, id, :joined(name))
  state.calls.put(id, call)
  replay(edit state, name, id)
}

// The caller ends a call by hanging up, and anyone else passes it on.
pub fn hang_up(edit state: State, name: Name, id: Int) {
  call = state.call(id)
  if name == call.caller { return end_call(edit state, id, :ended(:hangup)) }
  if not call.involves(name) { fail Refusal.no_call }
  leave(edit state, name, id, has_passed: true)
}

fn leave(edit state: State, name: Name, id: Int, has_passed: Bool) {
  var call = state.open_call(id)
  was_on_call = call.has_member(name)
  call.leave(name, has_passed)
  state.calls.put(id, call)
  if was_on_call { tell_members(edit state, id, :left(name)) }
}

pub fn end_call(edit state: State, id: Int, notice: Notice) {
  tell_rung(edit state, id, :stop)
  tell_members(edit state, id, notice)
  state.calls.remove(id)
}

// ## Talking

pub fn say(edit state: State, id: Int, remark: Remark) {
  var call = state.call(id)
  if not call.has_member(remark.speaker) { fail Refusal.no_call }
  for name in call.members() {
    if name != remark.speaker { tell(edit state, name, id, :said(remark)) }
  }

  call.remember(remark)
  state.calls.put(id, call)
}

// ## Changing the question

pub fn set_estimate(edit state: State, name: Name, id: Int, estimate: Amount) {
  revise(edit state, name, id, :estimate(estimate), call => call.set_estimate(estimate))
}

pub fn make_urgent(edit state: State, name: Name, id: Int) {
  revise(edit state, name, id, :urgent, call => call.make_urgent())
}

// Only the caller may, or a deputy could lower an estimate to fit their own limit.
fn revise(edit state: State, name: Name, id: Int, notice: Notice, change: fn(edit Call)) {
  proved require notice is :estimate(_) | :urgent

  var call = state.call(id)
  if not call.has_member(name) { fail Refusal.no_call }
  if name != call.caller { fail Refusal.forbidden }

  change(edit call)
  state.calls.put(id, call)
  tell_members(edit state, id, notice)
  tell_rung(edit state, id, notice)
}

// ## Connections

pub fn connect(edit state: State, session: Session, now: Now) {
  if state.phones.is_connected(session.name) { drop_from_calls(edit state, session.name) }
  state.phones.connect(session)
  advance(edit state, now)
}

pub fn disconnect(edit state: State, session: Session, now: Now) {
  if not state.phones.is_current(session) { return }
  drop_from_calls(edit state, session.name)
  state.phones.disconnect(session.name)
  advance(edit state, now)
}

// A dropped line isn't a refusal, so the person gets a new turn if they come back.
fn drop_from_calls(edit state: State, name: Name) {
  for id in state.calls_where(call => call.caller == name) {
    end_call(edit state, id, :ended(:dropped))
  }

  for id in state.calls_where(call => call.involves(name) or call.passed.has(name)) {
    leave(edit state, name, id, has_passed: false)
  }
}
