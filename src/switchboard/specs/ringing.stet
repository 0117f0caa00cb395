// What an update guarantees, in terms of the whole State. None of this calls the code that rings.
part of ringing

spec fn is_due_a_ring(state: State, name: Name, call: Call, now: Now) -> Bool {
  state.phones.is_connected(name)
    and (call.question.is_urgent or not state.is_quiet(name, now))
    and name != call.caller
    and not call.turns.used.has(name)
}

// Someone on the call can decide it. Or else someone who can is being rung, unless nobody may be.
spec fn is_up_to_date(state: State, call: Call, now: Now) -> Bool {
  match call.search {
    :starting | :interrupted(_) => false
    :found(name) => call.answerers.has(name) and state.can_decide(name, call, now)
    :ringing(name, _, _) => state.can_decide(name, call, now)
      and is_due_a_ring(state, name, call, now)
      and every answerer in call.answerers { not state.can_decide(answerer, call, now) }
    :waiting(_) => every name: Name {
      if state.can_decide(name, call, now) {
        not call.answerers.has(name) and not is_due_a_ring(state, name, call, now)
      }
    }
  }
}

// Nobody who's due a ring comes before this person, in the order that `deciders` is proved to give.
// But someone whose ring has just been interrupted comes after everyone else, a repeat comes after
// every other ring that's due, and a bad phone comes after everyone due who has never been rung.
spec fn is_next(state: State, name: Name, was: Call, call: Call, now: Now) -> Bool {
  if was.search == :interrupted(name) { return is_the_only_one_due(state, name, call, now) }
  chains = state.book_of(call.owner).deciders(asked_for(call, now))
  is_anyone_new = is_anyone_new_due(state, was, call, now)
  is_anyone_owed = is_anyone_owed_a_turn(state, call, now)
  if was.puts_back(name, is_anyone_new) or (is_anyone_owed and call.is_repeat(name)) {
    return false
  }

  every at, chain in chains {
    if is_due_a_ring(state, chain.holder, call, now)
        and not was.puts_back(chain.holder, is_anyone_new)
        and not (is_anyone_owed and call.is_repeat(chain.holder)) {
      any earlier in 0..=at { chains[earlier].holder == name }
    }
  }
}

// Someone who can decide the call is due a ring, and has never had one.
spec fn is_anyone_new_due(state: State, was: Call, call: Call, now: Now) -> Bool {
  any name: Name {
    state.can_decide(name, call, now)
      and is_due_a_ring(state, name, call, now)
      and not was.turns.ever_rung.has(name)
  }
}

// Someone who can decide the call is due a ring that isn't a repeat.
spec fn is_anyone_owed_a_turn(state: State, call: Call, now: Now) -> Bool {
  any name: Name {
    state.can_decide(name, call, now)
      and is_due_a_ring(state, name, call, now)
      and not call.is_repeat(name)
  }
}

pub spec fn is_the_only_one_due(state: State, name: Name, call: Call, now: Now) -> Bool {
  every other: Name {
    if state.can_decide(other, call, now) and is_due_a_ring(state, other, call, now) {
      other == name
    }
  }
}

// **Turns.** The call is open if it was, and is up to date. A ring that has run out is over, and
// nobody else loses their turn. A new ring goes to whoever is next, for 30 seconds. If the call has
// lost the person who was found, everyone has a new turn, unless that person chose to pass it on.
// After a long wait everyone has one too, but for those who hung up on a routine call.
spec fn obeys_turn_rules(state: State, before: Call?, after: Call?, now: Now) -> Bool {
  opaque
  was = before else return after is none
  call = after else return false
  has_run_out = was.search is :ringing(_, until, _) and now.steady >= until
  call.asks_the_same(was)
    and every name in call.turns.used {
      was.turns.used.has(name) or (has_run_out and was.ringing() == name)
    }
    and is_up_to_date(state, call, now)
    and if was.search is :found(name) and call.search is not :found(_) {
      call.turns.used.is_empty() or (was.turns.used.has(name) and state.can_decide(name, was, now))
    }
    and if was.has_waited_long(now.steady) {
      every name in call.turns.used { not call.question.is_urgent and was.turns.hung_up.has(name) }
    }
    and if call.search is :ringing(name, until, _) {
      if was.ringing_at(now.steady) == name {
        if was.has_waited_long(now.steady) {
          until == now.steady + 30s
        } else {
          call.search == was.search
        }
      } else {
        until == now.steady + 30s
          and (was.ringing() != name or was.has_waited_long(now.steady))
          and is_next(state, name, was, call, now)
      }
    }
}

spec fn all_obey_turn_rules(before: State, after: State, now: Now) -> Bool {
  every id: Int {
    obeys_turn_rules(before, before.calls.row(id), after.calls.row(id), now)
  }
}

// New turns that a command has just given are left whole.
spec fn leaves_fresh_turns_whole(before: State, after: State, now: Now) -> Bool {
  every id: Int {
    if before.calls.row(id) is some(was) and after.calls.row(id) is some(call) {
      if was.has_fresh_turns(now.steady) and now.has_time_for_a_ring() {
        call.has_fresh_turns(now.steady)
      }
    }
  }
}

// **No stall.** Wherever a call had found someone who hadn't hung up, and now has nobody, nobody's
// turn at it is spent.
pub spec fn renews_turns(before: State, after: State) -> Bool {
  every id: Int {
    if before.calls.row(id) is some(was) and after.calls.row(id) is some(call) {
      if was.search is :found(name) and not was.turns.used.has(name) {
        call.search is :found(_) or call.turns.used.is_empty()
      }
    }
  }
}

// Whoever had been found for a call is still found, and hasn't spent their turn.
pub spec fn loses_no_decider(before: State, after: State) -> Bool {
  every id: Int {
    if before.calls.row(id) is some(was) and after.calls.row(id) is some(call) {
      if was.search is :found(name) and not was.turns.used.has(name) {
        call.search == was.search and not call.turns.used.has(name)
      }
    }
  }
}

// Exactly those who answered, and aren't cut off, are still on each call.
spec fn has_lost_only_the_cut_off(before: State, after: State, now: Now) -> Bool {
  every id: Int {
    if before.calls.row(id) is some(was) and after.calls.row(id) is some(call) {
      every name: Name {
        call.answerers.has(name)
          == (was.answerers.has(name) and not before.is_cut_off(name, id, now))
      }
    }
  }
}
