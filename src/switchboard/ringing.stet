// Keeps each call's search up to date, and tells people when it moves.
part specs/ringing, proofs/ringing

import ../calls { Call, Candidate }
import ../delegations { Chain }
import ../notices { ring, tell_members, tell_rung }
import ../now { Now }
import ../state { State, asked_for }
import ../values { Name, Presence }

// Brings every call up to date with the time, and with whatever has just changed. It looks at them
// all, so that no command has to work out which it affects.
pub fn update_calls(edit state: State, now: Now) {
  claim all_obey_turn_rules(old state, state, now)
  claim has_lost_only_the_cut_off(old state, state, now) and state.has_nobody_cut_off(now)
  claim renews_turns(old state, state)
  claim leaves_fresh_turns_whole(old state, state, now)
  claim state.phones.has_same_people(old state.phones)

  take_off_the_cut_off(edit state, now)
  spec midway = state
  continue_searches(edit state, now)
  proof taking_off_changes_no_turn(old state, midway, state, now)
}

fn take_off_the_cut_off(edit state: State, now: Now) {
  claim has_lost_only_the_cut_off(old state, state, now) and have_same_searches(old state, state)
  claim state.phones.has_same_people(old state.phones)

  cut_off = state.answerers_cut_off(now)
  for done, (id, name) in cut_off {
    invariant has_lost_just(cut_off[..done], old state, state)

    prove (old state).is_cut_off(name, id, now)
    tell_members(edit state, id, :left(name))  // They're told too, so it comes first.
    var call = state.open_call(id)
    call.leave(name, has_hung_up: false)
    state.calls.put(id, call)
  }
}

fn continue_searches(edit state: State, now: Now) {
  claim all_obey_turn_rules(old state, state, now) and have_same_answerers(old state, state)
  claim state.phones.has_same_people(old state.phones)

  var presences = Map<Name, Presence>()  // Many calls may ask about one person's time zone.
  open_calls = state.calls.all().to_list()
  for done, (id, was) in open_calls {
    invariant is_fresh(presences, state, now) and state.phones.has_same_people(old state.phones)
    invariant has_got_to(done, open_calls, old state, state, now)

    candidates = candidates_for(state, was, now, edit presences)
    var call = copy was
    call.advance(candidates, now.steady)
    proof advancing_obeys_turn_rules(old state, was, call, candidates, now)
    spec earlier = state
    store_and_announce(edit state, id, was, call, now)
    proof one_more_is_done(done, open_calls, old state, earlier, state, call, now)
  }

  proof every_call_is_done(open_calls, old state, state, now)
}

fn candidates_for(
  state: State,
  call: Call,
  now: Now,
  edit presences: Map<Name, Presence>,
) -> List<Candidate> {
  proved require is_fresh(presences, state, now)
  claim is_fresh(presences, state, now) and are_the_candidates(result, state, call, now)

  chains = state.book_of(call.owner).deciders(call.expense(now.today()))
  var candidates = List<Candidate>()
  for at, chain in chains {
    invariant is_fresh(presences, state, now) and stand_for(candidates, chains[..at], state, now)

    presence = presences.get_or_insert_by(chain.holder, () => state.presence(chain.holder, now))
    candidates.push(Candidate { name: chain.holder, presence })
  }

  candidates
}

fn store_and_announce(edit state: State, id: Int, was: Call, call: Call, now: Now) {
  proved require state.calls.row(id) == was and is_up_to_date(state, call, now)
  claim identical(state.calls.row(id), some(call))
  claim state.calls.differs_only_at(old state.calls, id)
  claim state.phones.has_same_people(old state.phones)

  // New turns aren't news while the same ring goes on, or there's still nobody to ring.
  rings_on = call.ringing() is some(rung) and was.ringing_at(now.steady) == rung
  if rings_on or call.search == was.search {
    if call != was { state.calls.put(id, call) }
    return
  }

  tell_rung(edit state, id, :stop)
  state.calls.put(id, call)
  match call.search {
    :starting | :interrupted(_) => panic("the call has been advanced")
    :ringing(name, _, _) => {
      ring(edit state, name, id, proof_only(now))
      tell_members(edit state, id, :ringing(name))
    }
    :found(name) => tell_members(edit state, id, :found(name))
    :waiting(is_anyone_quiet) => tell_members(edit state, id, :waiting(is_anyone_quiet))
  }
}
