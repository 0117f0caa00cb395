// Connects people to calls, and tells them what happens.
import ./calls { Call, Candidate, Question, Remark }
import ./endings { end_call }
import ./keeping
import ./notices { Notice, replay, ring, tell, tell_members, tell_rung }
import ./now { Now }
import ./phones { Session }
import ./refusal { Refusal }
import ./state { State, asked_for }
import ./values { Amount, Minutes, Name, Presence }

const max_calls = 200
const max_calls_per_caller = 20

// ## Ringing

spec fn is_due_a_ring(state: State, name: Name, call: Call, now: Now) -> Bool {
  state.phones.is_connected(name)
    and (call.question.is_urgent or not state.is_quiet(name, now))
    and name != call.caller
    and not call.turns.used.has(name)
}

// Someone on the call can decide it. Or else someone who can is being rung, unless nobody may be.
spec fn is_up_to_date(state: State, call: Call, now: Now) -> Bool {
  match call.search {
    :starting | :interrupted(_) => false
    :found(name) => call.answerers.has(name) and state.can_decide(name, call, now)
    :ringing(name, _, _) => state.can_decide(name, call, now)
      and is_due_a_ring(state, name, call, now)
      and every answerer in call.answerers { not state.can_decide(answerer, call, now) }
    :waiting(_) => every name: Name {
      if state.can_decide(name, call, now) {
        not call.answerers.has(name) and not is_due_a_ring(state, name, call, now)
      }
    }
  }
}

// Nobody who's due a ring comes before this person, in the order that `deciders` is proved to give.
// But someone whose ring has just been interrupted comes after everyone else, a repeat comes after
// every other ring that's due, and a bad phone comes after everyone due who has never been rung.
spec fn is_next(state: State, name: Name, was: Call, call: Call, now: Now) -> Bool {
  if was.search == :interrupted(name) { return is_the_only_one_due(state, name, call, now) }
  chains = state.book_of(call.owner).deciders(asked_for(call, now))
  is_anyone_new = is_anyone_new_due(state, was, call, now)
  is_anyone_owed = is_anyone_owed_a_turn(state, call, now)
  if was.puts_back(name, is_anyone_new) or (is_anyone_owed and call.is_repeat(name)) {
    return false
  }

  every at, chain in chains {
    if is_due_a_ring(state, chain.holder, call, now)
        and not was.puts_back(chain.holder, is_anyone_new)
        and not (is_anyone_owed and call.is_repeat(chain.holder)) {
      any earlier in 0..=at { chains[earlier].holder == name }
    }
  }
}

// Someone who can decide the call is due a ring, and has never had one.
spec fn is_anyone_new_due(state: State, was: Call, call: Call, now: Now) -> Bool {
  any name: Name {
    state.can_decide(name, call, now)
      and is_due_a_ring(state, name, call, now)
      and not was.turns.ever_rung.has(name)
  }
}

// Someone who can decide the call is due a ring that isn't a repeat.
spec fn is_anyone_owed_a_turn(state: State, call: Call, now: Now) -> Bool {
  any name: Name {
    state.can_decide(name, call, now)
      and is_due_a_ring(state, name, call, now)
      and not call.is_repeat(name)
  }
}

spec fn is_the_only_one_due(state: State, name: Name, call: Call, now: Now) -> Bool {
  every other: Name {
    if state.can_decide(other, call, now) and is_due_a_ring(state, other, call, now) {
      other == name
    }
  }
}

// **Turns.** The call is open if it was, and is up to date. A ring that has run out is over, and
// nobody else loses their turn. A new ring goes to whoever is next, for 30 seconds. If the call has
// lost the person who was found, everyone has a new turn, unless that person chose to pass it on.
// After a long wait everyone has one too, but for those who hung up on a routine call.
spec fn is_advanced(state: State, before: Call?, after: Call?, now: Now) -> Bool {
  was = before else return after is none
  call = after else return false
  has_run_out = was.search is :ringing(_, until, _) and now.steady >= until
  call.asks_the_same(was)
    and every name in call.turns.used {
      was.turns.used.has(name) or (has_run_out and was.ringing() == name)
    }
    and is_up_to_date(state, call, now)
    and if was.search is :found(name) and call.search is not :found(_) {
      call.turns.used.is_empty() or (was.turns.used.has(name) and state.can_decide(name, was, now))
    }
    and if was.has_waited_long(now.steady) {
      every name in call.turns.used { not call.question.is_urgent and was.turns.hung_up.has(name) }
    }
    and if call.search is :ringing(name, until, _) {
      if was.ringing_at(now.steady) == name {
        if was.has_waited_long(now.steady) {
          until == now.steady + 30s
        } else {
          call.search == was.search
        }
      } else {
        until == now.steady + 30s
          and (was.ringing() != name or was.has_waited_long(now.steady))
          and is_next(state, name, was, call, now)
      }
    }
}

// **No stall.** Wherever a call had found someone who hadn't hung up, and now has nobody, nobody's
// turn at it is spent.
pub spec fn renews_turns(before: State, after: State) -> Bool {
  every id: Int {
    if before.calls.row(id) is some(was) and after.calls.row(id) is some(call) {
      if was.search is :found(name) and not was.turns.used.has(name) {
        call.search is :found(_) or call.turns.used.is_empty()
      }
    }
  }
}

// Whoever had been found for a call is still found, and hasn't spent their turn.
pub spec fn loses_no_decider(before: State, after: State) -> Bool {
  every id: Int {
    if before.calls.row(id) is some(was) and after.calls.row(id) is some(call) {
      if was.search is :found(name) and not was.turns.used.has(name) {
        call.search == was.search and not call.turns.used.has(name)
      }
    }
  }
}

// Brings every call up to date with the time, and with whatever has just changed. It looks at them
// all, so that no command has to work out which it affects.
pub fn advance(edit state: State, now: Now) {
  claim every id: Int {
    is_advanced(old state, (old state).calls.row(id), state.calls.row(id), now)
  }

  claim has_lost_only_the_cut_off(old state, state, now)
  claim state.has_nobody_cut_off(now)
  claim renews_turns(old state, state)

  // New turns that a command has just given are left whole.
  claim every id: Int {
    if (old state).calls.row(id) is some(was) and state.calls.row(id) is some(call) {
      if was.has_fresh_turns(now.steady) and now.steady < now.steady + 30s {
        call.has_fresh_turns(now.steady)
      }
    }
  }

  claim state.phones.has_same_people(old state.phones)

  take_off_the_cut_off(edit state, now)
  spec midway = state
  advance_searches(edit state, now)
  prove every id: Int {
    is_advanced(old state, (old state).calls.row(id), state.calls.row(id), now)
  } by {
    prove has_same_search((old state).calls.row(id), midway.calls.row(id))
    prove is_advanced(midway, midway.calls.row(id), state.calls.row(id), now)
    if (old state).calls.row(id) is some(was) and state.calls.row(id) is some(call) {
      prove is_up_to_date(old state, call, now)
      prove if call.ringing() is some(name) and was.ringing_at(now.steady) != name {
        is_next(old state, name, was, call, now)
      }
    }
  }
}

// Exactly those who answered, and aren't cut off, are still on each call.
spec fn has_lost_only_the_cut_off(before: State, after: State, now: Now) -> Bool {
  every id: Int {
    if before.calls.row(id) is some(was) and after.calls.row(id) is some(call) {
      every name: Name {
        call.answerers.has(name)
          == (was.answerers.has(name) and not before.is_cut_off(name, id, now))
      }
    }
  }
}

// The call is open if it was, and its search has got just as far.
spec fn has_same_search(before: Call?, after: Call?) -> Bool {
  was = before else return after is none
  after is some(call)
    and call.asks_the_same(was)
    and call.search == was.search
    and call.turns == was.turns
    and call.waiting_since == was.waiting_since
}

fn take_off_the_cut_off(edit state: State, now: Now) {
  claim has_lost_only_the_cut_off(old state, state, now)
  claim every id: Int {
    has_same_search((old state).calls.row(id), state.calls.row(id))
  }

  claim state.phones.has_same_people(old state.phones)

  cut_off = state.answerers_cut_off(now)
  for done, (id, name) in cut_off {
    invariant state.phones.has_same_people(old state.phones)
    invariant every other: Int {
      has_same_search((old state).calls.row(other), state.calls.row(other))
    }

    invariant every other: Int {
      if (old state).calls.row(other) is some(was) and state.calls.row(other) is some(call) {
        every person: Name {
          call.answerers.has(person)
            == (was.answerers.has(person) and not cut_off[..done].has((other, person)))
        }
      }
    }

    prove (old state).is_cut_off(name, id, now)
    tell_members(edit state, id, :left(name))  // They're told too, so it comes first.
    var call = state.open_call(id)
    call.leave(name, has_hung_up: false)
    state.calls.put(id, call)
  }
}

fn advance_searches(edit state: State, now: Now) {
  claim every id: Int {
    is_advanced(old state, (old state).calls.row(id), state.calls.row(id), now)
  }

  claim every id: Int {
    state.calls.row(id)?.answerers == (old state).calls.row(id)?.answerers
  }

  claim state.phones.has_same_people(old state.phones)

  var presences = Map<Name, Presence>()  // Many calls may ask about one person's time zone.
  open_calls = state.calls.all().to_list()
  for done, (id, before) in open_calls {
    invariant is_fresh(presences, state, now) and state.phones.has_same_people(old state.phones)
    invariant every at in 0..done {
      is_advanced(old state, open_calls[at].1, state.calls.row(open_calls[at].0), now)
    }

    invariant every at in done..open_calls.size {
      state.calls.row(open_calls[at].0) == open_calls[at].1
    }

    invariant every other: Int { state.calls.has(other) == (old state).calls.has(other) }
    invariant every other: Int {
      state.calls.row(other)?.answerers == (old state).calls.row(other)?.answerers
    }

    call = advanced(state, before, now, edit presences)

    // Who is connected hasn't changed since the start, so neither has whom to ring.
    prove is_up_to_date(old state, call, now)
    prove if call.ringing() is some(name) and before.ringing_at(now.steady) != name {
      is_next(old state, name, before, call, now)
    }

    prove is_advanced(old state, before, call, now)
    rings_on = call.ringing() is some(rung) and before.ringing_at(now.steady) == rung
    if rings_on or call.search == before.search {
      // New turns aren't news while the same ring goes on, or there's still nobody to ring.
      if call != before { state.calls.put(id, call) }
      continue
    }

    tell_rung(edit state, id, :stop)
    state.calls.put(id, call)
    match call.search {
      :starting | :interrupted(_) => panic("the call has been advanced")
      :ringing(name, _, _) => {
        ring(edit state, name, id, proof_only(now))
        tell_members(edit state, id, :ringing(name))
      }
      :found(name) => tell_members(edit state, id, :found(name))
      :waiting(is_anyone_quiet) => tell_members(edit state, id, :waiting(is_anyone_quiet))
    }
  }

  prove every id: Int {
    is_advanced(old state, (old state).calls.row(id), state.calls.row(id), now)
  } by {
    if open_calls.find_where(entry => entry.0 == id) is some(at) {
      prove is_advanced(old state, open_calls[at].1, state.calls.row(open_calls[at].0), now)
      prove identical(state.calls.row(id), state.calls.row(open_calls[at].0))
      prove is_advanced(old state, open_calls[at].1, state.calls.row(id), now)
    }
  }
}

spec fn is_fresh(presences: Map<Name, Presence>, state: State, now: Now) -> Bool {
  every name, presence in presences { state.is_shown_as(name, presence, now) }
}

fn advanced(state: State, before: Call, now: Now, edit presences: Map<Name, Presence>) -> Call {
  proved require is_fresh(presences, state, now)
  claim is_fresh(presences, state, now)
  claim is_advanced(state, before, result, now) and result.answerers == before.answerers

  chains = state.book_of(before.owner).deciders(before.expense(now.today()))
  var candidates = List<Candidate>()
  for at, chain in chains {
    invariant is_fresh(presences, state, now) and candidates.size == at
    invariant every i, candidate in candidates {
      candidate.name == chains[i].holder
        and state.is_shown_as(candidate.name, candidate.presence, now)
    }

    presence = presences.get_or_insert_by(chain.holder, () => state.presence(chain.holder, now))
    candidates.push(Candidate { name: chain.holder, presence })
  }

  var call = before
  call.advance(candidates, now.steady)
  prove every candidate in candidates {
    call.is_due_a_ring(candidate) == is_due_a_ring(state, candidate.name, call, now)
  }

  // The candidates are exactly those who can decide.
  prove every candidate in candidates { state.can_decide(candidate.name, call, now) }
  prove every name: Name {
    if state.can_decide(name, call, now) {
      any candidate in candidates { candidate.name == name }
    }
  }

  prove if call.search is :ringing(name, _, _) {
    any candidate in candidates { candidate.name == name and call.is_due_a_ring(candidate) }
  }

  prove is_up_to_date(state, call, now)
  prove if call.ringing() is some(name) and before.ringing_at(now.steady) != name {
    is_next(state, name, before, call, now)
  } by {
    is_anyone_new = any candidate in candidates {
      call.is_due_a_ring(candidate) and not before.turns.ever_rung.has(candidate.name)
    }

    prove is_anyone_new == is_anyone_new_due(state, before, call, now)
    is_anyone_owed = any candidate in candidates {
      call.is_due_a_ring(candidate) and not call.is_repeat(candidate.name)
    }

    prove is_anyone_owed == is_anyone_owed_a_turn(state, call, now)
    if candidates.find_where(
      candidate => call.is_due_a_ring(candidate)
        and not before.puts_back(candidate.name, is_anyone_new)
        and not (is_anyone_owed and call.is_repeat(candidate.name))
    ) is some(first) {
      prove call.ringing() == chains[first].holder
      prove every at, chain in chains {
        if is_due_a_ring(state, chain.holder, call, now)
            and not before.puts_back(chain.holder, is_anyone_new)
            and not (is_anyone_owed and call.is_repeat(chain.holder)) {
          candidates[at].name == chain.holder and first <= at
        }
      }

      prove is_next(state, chains[first].holder, before, call, now)
    } else if call.ringing() is some(rung) {
      // All who are due have been put back, so only the one who was interrupted can be due.
      prove every other: Name {
        if call.is_repeat(other) { before.turns.ever_rung.has(other) }
      }

      prove not is_anyone_owed
      prove is_the_only_one_due(state, rung, call, now)
    }
  }

  call
}

// ## Joining and leaving

// Returns the call's id.
pub fn place_call(edit state: State, caller: Name, question: Question) -> Int {
  // The call is about the money of the horse's owner, and starts with just its caller on it.
  claim if succeeds {
    state.calls.row(result) is some(call)
      and state.horses.row(question.horse)?.owner == call.owner
      and call.caller == caller
      and call.question == question
      and call.answerers.is_empty()
  }

  owner = state.owner_of(question.horse)
  if state.calls.size() >= max_calls or is_at_quota(state, caller) { fail Refusal.full }

  state.last_call_id += 1
  state.calls.insert(state.last_call_id, Call(caller, owner, question))
  state.last_call_id
}

fn is_at_quota(state: State, caller: Name) -> Bool {
  state.calls_where(call => call.caller == caller).size >= max_calls_per_caller
}

pub fn answer(edit state: State, name: Name, id: Int, now: Now) {
  // Only someone who was rung, and who can decide the call, gets to join it.
  claim succeeds
    == ((old state).calls.row(id) is some(asked)
      and (old state).can_decide(name, asked, now)
      and asked.turns.ever_rung.has(name)
      and name != asked.caller
      and not asked.answerers.has(name)
      and (asked.search is not :found(_) or name == asked.owner))

  // Nothing that anyone else does on a call can keep its owner off it, once they've been rung.
  claim if (old state).calls.row(id) is some(asked)
      and name == asked.owner
      and name == (old state).book_of(name).owner {
    succeeds
      == (asked.turns.ever_rung.has(name)
        and name != asked.caller
        and not asked.answerers.has(name))
  }

  claim before Call.join(_, joiner) { joiner == name }

  var call = state.call(id)
  call.join(name)

  // This fails without one.
  _ = state.book_of(call.owner).chain_for(name, call.expense(now.today()))

  tell_members(edit state, id, :joined(name))
  keeping.save(edit state, id, call)
  replay(edit state, name, id)
}

// The caller ends a call by hanging up, and anyone else passes it on.
pub fn hang_up(edit state: State, name: Name, id: Int, now: Now) {
  claim if succeeds and state.calls.row(id) is some(after) { not after.involves(name) }
  claim if succeeds and not is_own_call(old state, name, id) { ends_no_kept_call(old state, state) }
  claim if succeeds { state.calls.differs_only_at(old state.calls, id) }

  call = state.call(id)
  if not call.involves(name) { fail Refusal.no_call }
  if name != call.caller { return leave(edit state, name, id, has_hung_up: true) }
  end_call(edit state, id, :hangup, now)
}

fn leave(edit state: State, name: Name, id: Int, has_hung_up: Bool) {
  proved require not has_hung_up or state.calls.row(id)?.caller != name
  claim state.calls.row(id) is some(after)
    and not after.involves(name)
    and after.turns.used.has(name) == has_hung_up
  claim state.calls.differs_only_at(old state.calls, id)

  var call = state.open_call(id)
  was_on_call = call.has_member(name)
  if name == call.caller { call.lose_caller() } else { call.leave(name, has_hung_up) }
  state.calls.put(id, call)
  if was_on_call { tell_members(edit state, id, :left(name)) }
}

// ## Talking

pub fn say(edit state: State, id: Int, remark: Remark) {
  // Only someone on the call may speak, and their words go to that call and no other.
  claim succeeds == ((old state).calls.row(id) is some(asked) and asked.has_member(remark.speaker))
  claim before tell(_, _, told_id, _) { told_id == id }

  claim if succeeds { state.calls.differs_only_at(old state.calls, id) }

  var call = state.call(id)
  if not call.has_member(remark.speaker) { fail Refusal.no_call }
  said = Frozen.of(remark)
  for name in call.members() {
    if name != said.speaker { tell(edit state, name, id, :said(said)) }
  }

  call.remember(said)
  state.calls.put(id, call)
}

// ## Changing the question

// This person is the call's caller, and is on it.
spec fn is_own_call(state: State, name: Name, id: Int) -> Bool {
  state.calls.row(id) is some(call) and call.caller == name and call.is_attended
}

pub fn set_estimate(edit state: State, name: Name, id: Int, estimate: Amount, now: Now) {
  claim succeeds == is_own_call(old state, name, id)
  claim if succeeds and (old state).calls.row(id) is some(before) {
    state.calls.row(id) is some(after)
      and after.question == Question { ..before.question, estimate }
      and if estimate > before.question.estimate { after.has_fresh_turns(now.steady) }
  }

  revise(edit state, name, id, :estimate(estimate), call => call.set_estimate(estimate, now.steady))
}

pub fn make_urgent(edit state: State, name: Name, id: Int, now: Now) {
  claim succeeds == is_own_call(old state, name, id)
  claim if succeeds and (old state).calls.row(id) is some(before) {
    state.calls.row(id) is some(after)
      and after.question == Question { ..before.question, is_urgent: true }
      and if not before.question.is_urgent { after.has_fresh_turns(now.steady) }
  }

  revise(edit state, name, id, :urgent, call => call.make_urgent(now.steady))
}

fn revise(edit state: State, name: Name, id: Int, notice: Notice, change: fn(edit Call)) {
  proved require notice is :estimate(_) | :urgent

  var call = own_call(state, name, id)
  change(edit call)
  keeping.save(edit state, id, call)
  tell_members(edit state, id, notice)
  tell_rung(edit state, id, notice)
}

// Only the caller may change a call, or a deputy could lower an estimate to fit their own limit.
fn own_call(state: State, name: Name, id: Int) -> Call {
  call = state.call(id)
  if not call.has_member(name) { fail Refusal.no_call }
  if name != call.caller { fail Refusal.forbidden }
  call
}

// ## Kept calls

// **Never lost.** If this call was kept, and its deadline hasn't come, it's still open and kept.
pub spec fn is_still_kept(id: Int, before: State, after: State, now: Now) -> Bool {
  if before.calls.row(id)?.deadline is some(deadline) and now.moment < deadline {
    after.calls.row(id)?.deadline is not none
  }
}

// Every call that was kept is still open and kept.
pub spec fn ends_no_kept_call(before: State, after: State) -> Bool {
  every id: Int {
    if before.calls.row(id)?.deadline is not none { after.calls.row(id)?.deadline is not none }
  }
}

pub fn keep(edit state: State, name: Name, id: Int, minutes: Minutes, now: Now) {
  claim succeeds == is_own_call(old state, name, id)
  claim if succeeds {
    state.calls.row(id)?.deadline == now.moment + Duration.from_seconds(60 * minutes)
  }

  var call = own_call(state, name, id)
  deadline = now.moment + 1m * minutes
  call.keep(deadline)
  keeping.save(edit state, id, call)
  tell_members(edit state, id, :kept(deadline))
}

pub fn take_over(edit state: State, name: Name, id: Int) {
  // Nobody takes a call whose caller is on it, or one that they have ever answered.
  claim if succeeds {
    (old state).calls.row(id) is some(before)
      and not before.is_attended
      and not before.ever_answered.has(name)
      and is_own_call(state, name, id)
  }

  claim if succeeds { state.calls.differs_only_at(old state.calls, id) }

  var call = state.call(id)
  was_being_rung = call.ringing() == name
  call.take_over(name)
  if is_at_quota(state, name) { fail Refusal.full }

  if was_being_rung { tell_rung(edit state, id, :stop) }
  keeping.save(edit state, id, call)
  welcome_caller(edit state, name, id)
}

fn welcome_caller(edit state: State, name: Name, id: Int) {
  proved require is_own_call(state, name, id)

  tell_members(edit state, id, :joined(name))
  replay(edit state, name, id)
}

// Every change to the calls starts with this, so that none depends on the timer's getting there
// first.
pub fn expire(edit state: State, now: Now) {
  // It ends the calls whose deadline has come, and leaves the others as they are.
  claim every id: Int {
    before = (old state).calls.row(id)
    is_over = before?.deadline is some(deadline) and now.moment >= deadline
    state.calls.row(id) == if is_over { none } else { before }
  }

  claim state.phones.has_same_people(old state.phones)

  ids = state.calls_where(call => call.is_overdue(now.moment))
  for done, id in ids {
    invariant every other: Int {
      state.calls.row(other)
        == if ids[..done].has(other) { none } else { (old state).calls.row(other) }
    }

    end_call(edit state, id, :expired, now)
  }
}

// After a restart, each kept call waits for someone to ring, unless its deadline has passed.
pub fn start(edit state: State, now: Now) {
  keeping.restore(edit state)
  expire(edit state, now)
  advance(edit state, now)
}

// ## Connections

pub fn connect(edit state: State, session: Session, is_staff: Bool, now: Now) {
  claim renews_turns(old state, state)
  claim every id: Int { is_still_kept(id, old state, state, now) }

  // They're back on their own calls exactly if they're staff, and no other caller comes or goes.
  claim every id: Int {
    if (old state).calls.row(id) is some(was) and state.calls.row(id) is some(call) {
      call.caller == was.caller
        and call.is_attended
          == if was.caller != session.name {
            was.is_attended
          } else {
            is_staff or (was.is_attended and not (old state).phones.is_connected(session.name))
          }
    }
  }

  // Signing in again keeps a ring only if nobody else could take it.
  claim every id: Int {
    was_rung = (old state).phones.is_connected(session.name)
      and (old state).calls.row(id)?.ringing() == session.name
    if was_rung and state.calls.row(id) is some(call) {
      call.ringing() != session.name or is_the_only_one_due(state, session.name, call, now)
    }
  }

  expire(edit state, now)
  if state.phones.is_connected(session.name) { drop_from_calls(edit state, session.name, now) }
  state.phones.connect(session)
  if is_staff { return_to_calls(edit state, session.name) }
  advance(edit state, now)
}

fn return_to_calls(edit state: State, name: Name) {
  claim every id: Int {
    has_regained(name, (old state).calls.row(id), state.calls.row(id))
  }

  claim state.phones.has_same_people(old state.phones)

  ids = state.calls_where(call => call.caller == name)
  for done, id in ids {
    invariant state.phones.has_same_people(old state.phones)
    invariant every other: Int {
      has_regained(name, (old state).calls.row(other), state.calls.row(other))
        or (ids[done..].has(other) and state.calls.row(other) == (old state).calls.row(other))
    }

    var call = state.open_call(id)
    call.regain_caller()
    state.calls.put(id, call)
    welcome_caller(edit state, name, id)
  }
}

// The call is as it was, except that it's attended if this person is its caller.
spec fn has_regained(name: Name, before: Call?, after: Call?) -> Bool {
  was = before else return after is none
  after is some(call)
    and call.caller == was.caller
    and call.deadline == was.deadline
    and call.search == was.search
    and call.turns.used == was.turns.used
    and call.is_attended == (was.is_attended or was.caller == name)
}

pub fn disconnect(edit state: State, session: Session, now: Now) {
  claim renews_turns(old state, state)
  claim every id: Int { is_still_kept(id, old state, state, now) }

  if not state.phones.is_current(session) { return }
  expire(edit state, now)
  drop_from_calls(edit state, session.name, now)
  state.phones.disconnect(session.name)
  advance(edit state, now)
}

// A dropped line isn't a refusal, so the person gets a new turn if they come back.
fn drop_from_calls(edit state: State, name: Name, now: Now) {
  claim every id: Int {
    if state.calls.row(id) is some(call) {
      not call.involves(name) and not call.turns.used.has(name)
    }
  }

  claim every id: Int {
    has_only_lost(name, (old state).calls.row(id), state.calls.row(id))
  }

  for id in state.calls_where(call => call.caller == name and call.deadline is none) {
    invariant every other: Int {
      before = (old state).calls.row(other)
      state.calls.row(other) == before
        or (state.calls.row(other) is none and before?.caller == name and before?.deadline is none)
    }

    end_call(edit state, id, :dropped, now)
  }

  ids = state.calls_where(call => call.involves(name) or call.turns.used.has(name))
  for done, id in ids {
    invariant every other: Int {
      if state.calls.row(other) is some(call)
          and (call.involves(name) or call.turns.used.has(name)) {
        ids[done..].has(other)
      }
    }

    invariant every other: Int {
      has_only_lost(name, (old state).calls.row(other), state.calls.row(other))
        or (ids[done..].has(other) and state.calls.row(other) == (old state).calls.row(other))
    }

    leave(edit state, name, id, has_hung_up: false)
  }
}

// The call is still open, unless it was this person's and wasn't kept. Its search is where it was,
// but for this person's ring. Nobody has lost a turn.
spec fn has_only_lost(name: Name, before: Call?, after: Call?) -> Bool {
  was = before else return after is none
  call = after else return was.caller == name and was.deadline is none
  call.caller == was.caller
    and call.deadline == was.deadline
    and call.is_attended == (was.is_attended and was.caller != name)
    and call.search == if was.ringing() == name { :interrupted(name) } else { was.search }
    and every other in call.turns.used { was.turns.used.has(other) }
}
