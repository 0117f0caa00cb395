// What one person's coming or going may do to a call.
part of connections

// Someone who signs in is back on their own calls exactly if they're staff, and no other caller
// comes or goes.
spec fn restores_just_their_calls(name: Name, is_staff: Bool, before: State, after: State) -> Bool {
  every id: Int {
    if before.calls.row(id) is some(was) and after.calls.row(id) is some(call) {
      call.caller == was.caller
        and call.is_attended
          == if was.caller != name {
            was.is_attended
          } else {
            is_staff or (was.is_attended and not before.phones.is_connected(name))
          }
    }
  }
}

// Signing in again keeps a ring only if nobody else could take it.
spec fn passes_their_rings_on(name: Name, before: State, after: State, now: Now) -> Bool {
  every id: Int {
    was_rung = before.phones.is_connected(name) and before.calls.row(id)?.ringing() == name
    if was_rung and after.calls.row(id) is some(call) {
      call.ringing() != name or is_the_only_one_due(after, name, call, now)
    }
  }
}

// The call is as it was, except that it's attended if this person is its caller.
spec fn has_regained(name: Name, before: Call?, after: Call?) -> Bool {
  was = before else return after is none
  after is some(call)
    and call.caller == was.caller
    and call.deadline == was.deadline
    and call.search == was.search
    and call.turns.used == was.turns.used
    and call.is_attended == (was.is_attended or was.caller == name)
}

// The call is still open, unless it was this person's and wasn't kept. Its search is where it was,
// but for this person's ring. Nobody has lost a turn.
spec fn has_only_lost(name: Name, before: Call?, after: Call?) -> Bool {
  was = before else return after is none
  call = after else return was.caller == name and was.deadline is none
  call.caller == was.caller
    and call.deadline == was.deadline
    and call.is_attended == (was.is_attended and was.caller != name)
    and call.search == if was.ringing() == name { :interrupted(name) } else { was.search }
    and every other in call.turns.used { was.turns.used.has(other) }
}
