// The terms in which a call's claims are stated. They use none of the code that chooses a ring.
part of calls

// ## Terms

pub spec fn Question.is_graver_than(self, other: Question) -> Bool {
  @estimate > other.estimate or (@is_urgent and not other.is_urgent)
}

pub spec fn Call.asks_the_same(self, other: Call) -> Bool {
  @caller == other.caller
    and @owner == other.owner
    and @question == other.question
    and @deadline == other.deadline
    and @is_attended == other.is_attended
}

pub spec fn Call.is_due_a_ring(self, candidate: Candidate) -> Bool {
  candidate.name != @caller and not @turns.used.has(candidate.name) and match candidate.presence {
    :ready => true
    :quiet => @question.is_urgent
    :away => false
  }
}

// Nobody has had their turn, or any part of it.
pub spec fn Call.has_fresh_turns(self, now: MonotonicTime) -> Bool {
  @turns.used.is_empty() and if @search is :ringing(_, until, _) { until == now + 30s }
}

// This person's ring is a repeat. If they have none, their next would be.
pub spec fn Call.is_repeat(self, name: Name) -> Bool {
  if @search is :ringing(rung, _, is_repeat) and rung == name { return is_repeat }
  @turns.rung_this_round.has(name)
}

// This person has lost their place in the order. `is_anyone_new` says that someone who has never
// been rung for the call is due a ring.
pub spec fn Call.puts_back(self, name: Name, is_anyone_new: Bool) -> Bool {
  @search == :interrupted(name) or (is_anyone_new and @turns.bad_phones.has(name))
}

pub spec fn Call.has_waited_long(self, now: MonotonicTime) -> Bool {
  @waiting_since is some(since) and now >= since + if @question.is_urgent { 60s } else { 1_800s }
}

// The person who was found is lost, unless they could still decide and chose to hang up.
spec fn Call.is_left_without_decider(self, candidates: [Candidate]) -> Bool {
  was_passed_on = @search is :found(name)
    and @turns.used.has(name)
    and any candidate in candidates { candidate.name == name }
  @search is :found(_)
    and not was_passed_on
    and not any candidate in candidates { @answerers.has(candidate.name) }
}

// ## What `Call.advance` guarantees

// In these, `was` is the call before it was advanced.

// **Quiet hours.** Only an urgent call rings in them, or goes on ringing into them. Nor does a call
// ring someone who has had their turn, or wait while anyone is due one.
pub spec fn Call.rings_only_the_due(self, candidates: [Candidate]) -> Bool {
  match @search {
    :ringing(name, _, _) => not @turns.used.has(name) and any candidate in candidates {
      candidate.name == name
        and (candidate.presence is :ready or (candidate.presence is :quiet and @question.is_urgent))
    }
    :waiting(_) => not any candidate in candidates { @is_due_a_ring(candidate) }
    :found(_) => true
    :starting | :interrupted(_) => false
  }
}

// **Escalation.** The search stops exactly when someone who answered has enough authority.
pub spec fn Call.stops_for_a_decider(self, candidates: [Candidate]) -> Bool {
  if @search is :found(name) {
    @answerers.has(name) and any candidate in candidates { candidate.name == name }
  } else {
    not any candidate in candidates { @answerers.has(candidate.name) }
  }
}

// **Turns.** A new ring goes to the first who's due one. But someone whose ring has just been
// interrupted comes last, a repeat comes after every other ring that's due, and a bad phone comes
// after everyone due who has never been rung.
pub spec fn Call.rings_in_order(
  self,
  was: Call,
  candidates: [Candidate],
  now: MonotonicTime,
) -> Bool {
  if @search is :ringing(name, _, _) and was.ringing_at(now) != name {
    is_anyone_new = any candidate in candidates {
      @is_due_a_ring(candidate) and not was.turns.ever_rung.has(candidate.name)
    }

    is_anyone_owed = any candidate in candidates {
      @is_due_a_ring(candidate) and not @is_repeat(candidate.name)
    }

    first = candidates.first_where(
      candidate => @is_due_a_ring(candidate)
        and not was.puts_back(candidate.name, is_anyone_new)
        and not (is_anyone_owed and @is_repeat(candidate.name))
    )
    if first is some(next) {
      next.name == name
    } else {
      was.search == :interrupted(name) and not @turns.used.has(name)
    }
  }
}

// However many bad phones there are, they keep nobody from their first ring.
pub spec fn Call.rings_bad_phones_after_the_new(
  self,
  was: Call,
  candidates: [Candidate],
  now: MonotonicTime,
) -> Bool {
  if @search is :ringing(name, _, _)
      and was.ringing_at(now) != name
      and @turns.bad_phones.has(name) {
    every candidate in candidates {
      if @is_due_a_ring(candidate) { was.turns.ever_rung.has(candidate.name) }
    }
  }
}

// A ring lasts for 30 seconds, and then the call moves on. It stops sooner only if someone is
// found, or its person is no longer due one. They start again if the wait runs out meanwhile.
pub spec fn Call.times_the_ring(
  self,
  was: Call,
  candidates: [Candidate],
  now: MonotonicTime,
) -> Bool {
  if @search is :ringing(name, until, _) and was.ringing_at(now) != name and until != now + 30s {
    return false
  }

  :ringing(name, until, _) = was.search else return true
  if now >= until {
    @ringing() != name or was.has_waited_long(now)
  } else if any candidate in candidates { candidate.name == name and @is_due_a_ring(candidate) } {
    @search is :found(_)
      or @search
        == if was.has_waited_long(now) { :ringing(name, now + 30s, false) } else { was.search }
  } else {
    @ringing() != name
  }
}

// A turn is lost only by letting a ring run out. All are given back when the person who was found
// is lost. They're also given back after a long wait, but a routine call leaves out those who hung
// up.
pub spec fn Call.counts_turns(
  self,
  was: Call,
  candidates: [Candidate],
  now: MonotonicTime,
) -> Bool {
  @turns.hung_up == (if @turns.used.is_empty() { [] } else { was.turns.hung_up })
    and @turns.bad_phones == was.turns.bad_phones
    and @turns.used == match was.search {
      _ if was.is_left_without_decider(candidates) => []
      _ if was.has_waited_long(now) => if @question.is_urgent { [] } else { was.turns.hung_up }
      :ringing(name, until, _) if now >= until => was.turns.used + [name]
      else => was.turns.used
    }
}

// **Repeats.** A ring is one if its person was rung earlier in the round, or as it started.
pub spec fn Call.marks_repeats(
  self,
  was: Call,
  candidates: [Candidate],
  now: MonotonicTime,
) -> Bool {
  is_new_round = was.is_left_without_decider(candidates) or was.has_waited_long(now)
  every name: Name {
    was_under_way = was.ringing_at(now) == name
    goes_on = was_under_way and @ringing() == name
    @is_repeat(name)
      == if is_new_round {
        (was_under_way and not goes_on) or was.search == :interrupted(name)
      } else if goes_on {
        was.is_repeat(name)
      } else {
        was.turns.rung_this_round.has(name)
      }
  }
}

// The wait is timed from when it began, or from when it last gave everyone a new turn. No repeat
// starts it again.
pub spec fn Call.times_the_wait(self, was: Call, now: MonotonicTime) -> Bool {
  if @waiting_since is some(since) {
    since == if was.has_waited_long(now) { now } else { was.waiting_since else now }
  }
}
