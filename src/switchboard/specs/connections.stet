// What one person's coming or going may do to a call.
part of connections

// The call is as it was, except that it's attended if this person is its caller.
spec fn has_regained(name: Name, before: Call?, after: Call?) -> Bool {
  was = before else return after is none
  after is some(call)
    and call.caller == was.caller
    and call.deadline == was.deadline
    and call.search == was.search
    and call.turns.used == was.turns.used
    and call.is_attended == (was.is_attended or was.caller == name)
}

// The call is still open, unless it was this person's and wasn't kept. Its search is where it was,
// but for this person's ring. Nobody has lost a turn.
spec fn has_only_lost(name: Name, before: Call?, after: Call?) -> Bool {
  was = before else return after is none
  call = after else return was.caller == name and was.deadline is none
  call.caller == was.caller
    and call.deadline == was.deadline
    and call.is_attended == (was.is_attended and was.caller != name)
    and call.search == if was.ringing() == name { :interrupted(name) } else { was.search }
    and every other in call.turns.used { was.turns.used.has(other) }
}
