// The invariants and lemmas that prove `update_calls`.
part of ringing

// ## Taking off those who are cut off

// The call is open if it was, and its search has got just as far.
spec fn has_same_search(before: Call?, after: Call?) -> Bool {
  was = before else return after is none
  after is some(call)
    and call.asks_the_same(was)
    and call.search == was.search
    and call.turns == was.turns
    and call.waiting_since == was.waiting_since
}

spec fn have_same_searches(before: State, after: State) -> Bool {
  every id: Int { has_same_search(before.calls.row(id), after.calls.row(id)) }
}

// Each of these people has left the call with that id, and nobody else has come or gone.
spec fn has_lost_just(leavers: [(Int, Name)], before: State, after: State) -> Bool {
  every id: Int {
    if before.calls.row(id) is some(was) and after.calls.row(id) is some(call) {
      every name: Name {
        call.answerers.has(name) == (was.answerers.has(name) and not leavers.has((id, name)))
      }
    }
  }
}

proof fn taking_off_changes_no_turn(before: State, midway: State, after: State, now: Now) {
  require identical(midway.books, before.books), identical(midway.quiet_hours, before.quiet_hours)
  require midway.phones.has_same_people(before.phones), have_same_searches(before, midway)
  require all_obey_turn_rules(midway, after, now)
  claim all_obey_turn_rules(before, after, now)

  prove every id: Int {
    obeys_turn_rules(before, before.calls.row(id), after.calls.row(id), now)
  } by {
    prove has_same_search(before.calls.row(id), midway.calls.row(id))
    prove obeys_turn_rules(midway, midway.calls.row(id), after.calls.row(id), now)
    if before.calls.row(id) is some(was) and after.calls.row(id) is some(call) {
      prove is_up_to_date(before, call, now)
      prove if call.ringing() is some(name) and was.ringing_at(now.steady) != name {
        is_next(before, name, was, call, now)
      }
    }
  }
}

// ## Going through the calls

spec fn is_fresh(presences: Map<Name, Presence>, state: State, now: Now) -> Bool {
  every name, presence in presences { state.is_shown_as(name, presence, now) }
}

spec fn have_same_answerers(before: State, after: State) -> Bool {
  every id: Int {
    after.calls.row(id)?.answerers == before.calls.row(id)?.answerers
  }
}

// The first `done` of these calls have been advanced, and the rest are as they were.
spec fn has_got_to(done: Int, calls: [(Int, Call)], before: State, after: State, now: Now) -> Bool {
  every at, (id, was) in calls {
    if at < done {
      obeys_turn_rules(before, was, after.calls.row(id), now)
    } else {
      after.calls.row(id) == was
    }
  }
}

proof fn one_more_is_done(
  done: Size,
  calls: [(Int, Call)],
  before: State,
  earlier: State,
  after: State,
  call: Call,
  now: Now,
) {
  require done < calls.size, has_got_to(done, calls, before, earlier, now)
  require every at, (id, _) in calls {
    if at != done { identical(after.calls.row(id), earlier.calls.row(id)) }
  }

  require identical(after.calls.row(calls[done].0), some(call))
  require obeys_turn_rules(before, calls[done].1, call, now)
  claim has_got_to(done + 1, calls, before, after, now)

  prove every at in 0..=done {
    obeys_turn_rules(before, calls[at].1, after.calls.row(calls[at].0), now)
  } by {
    (id, was) = calls[at]
    if at < done {
      same_calls_obey(before, was, was, earlier.calls.row(id), after.calls.row(id), now)
    } else {
      same_calls_obey(before, calls[done].1, was, call, after.calls.row(id), now)
    }
  }
}

proof fn every_call_is_done(calls: [(Int, Call)], before: State, after: State, now: Now) {
  require every (id, was) in calls { identical(before.calls.row(id), some(was)) }
  require every id: Int {
    if before.calls.has(id) { calls.any(entry => entry.0 == id) }
  }

  require has_got_to(calls.size, calls, before, after, now), have_same_answerers(before, after)
  claim all_obey_turn_rules(before, after, now)

  prove every id: Int {
    obeys_turn_rules(before, before.calls.row(id), after.calls.row(id), now)
  } by {
    if calls.find_where(entry => entry.0 == id) is some(at) {
      (was, call) = (calls[at].1, after.calls.row(calls[at].0))
      same_calls_obey(before, was, before.calls.row(id), call, after.calls.row(id), now)
    }
  }
}

// Inside a longer proof, the prover doesn't see this, and starts on the rules all over again.
proof fn same_calls_obey(
  state: State,
  was: Call?,
  same_as_was: Call?,
  call: Call?,
  same_as_call: Call?,
  now: Now,
) {
  require identical(was, same_as_was), identical(call, same_as_call)
  require obeys_turn_rules(state, was, call, now)
  claim obeys_turn_rules(state, same_as_was, same_as_call, now)
}

// ## From one call's candidates to the whole State

spec fn stand_for(candidates: [Candidate], chains: [Chain], state: State, now: Now) -> Bool {
  candidates.size == chains.size and every at, candidate in candidates {
    candidate.name == chains[at].holder
      and state.is_shown_as(candidate.name, candidate.presence, now)
  }
}

// They're exactly those who can decide the call, in order.
spec fn are_the_candidates(candidates: [Candidate], state: State, call: Call, now: Now) -> Bool {
  stand_for(candidates, state.book_of(call.owner).deciders(asked_for(call, now)), state, now)
    and every candidate in candidates { state.can_decide(candidate.name, call, now) }
    and every name: Name {
      if state.can_decide(name, call, now) {
        any candidate in candidates { candidate.name == name }
      }
    }
}

proof fn advancing_obeys_turn_rules(
  state: State,
  was: Call,
  call: Call,
  candidates: [Candidate],
  now: Now,
) {
  require are_the_candidates(candidates, state, was, now)
  require call.asks_the_same(was), call.answerers == was.answerers
  require call.rings_only_the_due(candidates), call.stops_for_a_decider(candidates)
  require call.rings_in_order(was, candidates, now.steady)
  require call.times_the_ring(was, candidates, now.steady)
  require call.counts_turns(was, candidates, now.steady)
  require call.marks_repeats(was, candidates, now.steady)
  claim is_up_to_date(state, call, now) and obeys_turn_rules(state, was, call, now)

  prove are_the_candidates(candidates, state, call, now)
  prove every candidate in candidates {
    call.is_due_a_ring(candidate) == is_due_a_ring(state, candidate.name, call, now)
  }

  prove if call.search is :ringing(name, _, _) {
    any candidate in candidates { candidate.name == name and call.is_due_a_ring(candidate) }
  }

  prove is_up_to_date(state, call, now)

  if call.ringing() is some(name) and was.ringing_at(now.steady) != name {
    prove every other: Name {
      if call.is_repeat(other) { was.turns.ever_rung.has(other) }
    }

    new_ring_is_next(state, name, was, call, candidates, now)
  }
}

proof fn new_ring_is_next(
  state: State,
  name: Name,
  was: Call,
  call: Call,
  candidates: [Candidate],
  now: Now,
) {
  require are_the_candidates(candidates, state, call, now)
  require call.ringing() == name, was.ringing_at(now.steady) != name
  require call.rings_in_order(was, candidates, now.steady)
  require every candidate in candidates {
    call.is_due_a_ring(candidate) == is_due_a_ring(state, candidate.name, call, now)
  }

  require every other: Name {
    if call.is_repeat(other) { was.turns.ever_rung.has(other) }
  }

  require if was.search is :interrupted(other) { call.is_repeat(other) }
  claim is_next(state, name, was, call, now)

  chains = state.book_of(call.owner).deciders(asked_for(call, now))
  is_anyone_new = any candidate in candidates {
    call.is_due_a_ring(candidate) and not was.turns.ever_rung.has(candidate.name)
  }

  prove is_anyone_new == is_anyone_new_due(state, was, call, now)
  is_anyone_owed = any candidate in candidates {
    call.is_due_a_ring(candidate) and not call.is_repeat(candidate.name)
  }

  prove is_anyone_owed == is_anyone_owed_a_turn(state, call, now)
  if candidates.find_where(
    candidate => call.is_due_a_ring(candidate)
      and not was.puts_back(candidate.name, is_anyone_new)
      and not (is_anyone_owed and call.is_repeat(candidate.name))
  ) is some(first) {
    prove every at, chain in chains {
      if is_due_a_ring(state, chain.holder, call, now)
          and not was.puts_back(chain.holder, is_anyone_new)
          and not (is_anyone_owed and call.is_repeat(chain.holder)) {
        candidates[at].name == chain.holder and first <= at
      }
    }
  } else {
    // All who are due have been put back, so only the one who was interrupted can be due.
    prove not is_anyone_owed
    prove is_the_only_one_due(state, name, call, now)
  }
}
