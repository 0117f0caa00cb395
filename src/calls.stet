// One open call, and the rule for whom it rings next.
part specs/calls

import time
import ./delegations { Expense }
import ./keeping { KeptCall }
import ./refusal { Refusal }
import ./turns { Place, Round, Turns }
import ./values { Amount, Matter, Name, Presence, Speech }

const ring_time = 30s
const urgent_pause = 60s  // How long a call waits before it rings people again.
const routine_pause = 30m
const max_remarks_kept = 50

// What a hand wants decided.
pub data Question { horse: Name, matter: Matter, estimate: Amount, is_urgent: Bool, reason: Speech }

pub fn Question.describe(self) -> Text {
  urgency = if @is_urgent { "urgent" } else { "routine" }
  "{@horse} {@matter.name} {@estimate} {urgency} {@reason}"
}

pub data Remark { speaker: Name, words: Speech }

// Someone who has the authority for a call's present estimate.
pub data Candidate { name: Name, presence: Presence }

// How far a call has got in finding someone to decide.
pub type Search =
  | starting  // The call is new, or its last ring was answered or ran out. It's being advanced.
  // The same, but this person has hung up on the ring, lost their line or taken the call over.
  | interrupted(name: Name)
  // A ring is a repeat if its person has already been rung in this round.
  | ringing(name: Name, until: MonotonicTime, is_repeat: Bool)
  | found(name: Name)               // This person is on the call, and can decide.
  | waiting(is_anyone_quiet: Bool)  // There's nobody to ring, unless the call becomes urgent.

// Repeats count as waiting, or a phone that kept connecting could put the next round off for ever.
fn Search.counts_as_waiting(self) -> Bool { self is :waiting(_) | :ringing(_, _, true) }

pub type Call {
  pub readonly caller: Name,
  pub readonly owner: Name,
  pub readonly question: Question,
  pub readonly deadline: Moment? = none,  // Only a kept call has one.
  pub readonly is_attended: Bool = true,  // Its caller is on it.
  pub readonly search: Search = :starting,
  pub readonly answerers: List<Name> = [],  // Those who answered, and are still on the call.
  pub readonly ever_answered: List<Name> = [],
  pub readonly turns: Turns = Turns(),
  pub readonly waiting_since: MonotonicTime? = none,  // This times the pause before a new round.
  // The latest that were said, for whoever joins next. Copies of a call share them.
  remarks: List<Frozen<Remark>> = [],
}
  // Only a kept call outlasts its caller's line.
  claim @is_attended or @deadline is not none

  // Nobody is on a call twice, or has a way to join it again while they're on it.
  claim every name in @answerers { name != @caller and @answerers.count_of(name) == 1 }
  claim every name in @turns.used { name != @caller and not @answerers.has(name) }
  claim if @search is :ringing(name, _, _) { name != @caller and not @answerers.has(name) }

  claim if @search is :waiting(_) { @waiting_since is not none }
  claim if @search is :found(_) { @waiting_since is none }
  claim if @search is :ringing(_, _, is_repeat) { is_repeat == (@waiting_since is not none) }

  // Whoever is on it or being rung counts as having been rung.
  claim every name in @answerers { @turns.ever_rung.has(name) }
  claim if @search is :ringing(name, _, _) | :interrupted(name) { @turns.rung_this_round.has(name) }

  // Only a ring makes someone count so, and nothing undoes it.
  claim every method {
    every name: Name {
      @turns.ever_rung.has(name) == ((old @turns.ever_rung).has(name) or @ringing() == name)
    }
  }

  // Whoever has answered is remembered for good, and never becomes the caller.
  claim every name in @answerers { @ever_answered.has(name) }
  claim every method {
    every name: Name {
      @ever_answered.has(name) == ((old @ever_answered).has(name) or @answerers.has(name))
    }
  }

  claim every method { @caller == old @caller or not @ever_answered.has(@caller) }

  // Whoever is found stays so, with their turn unused, until they leave or the search moves.
  claim every method except [leave, advance, move_to] {
    if old @search is :found(name) and not (old @turns).used.has(name) {
      @search == old @search and not @turns.used.has(name)
    }
  }

  // Nobody takes a call over while its caller is on it.
  claim every method { @caller == old @caller or not old @is_attended }

pub fn Call.new(caller: Name, owner: Name, question: Question) -> Call {
  Call { caller, owner, question }
}

// Nobody is on it or counts as rung, and its talk is gone.
pub fn Call.restored(kept: KeptCall) -> Call {
  claim result.to_keep() == kept
  claim not result.is_attended and result.answerers.is_empty() and result.turns.ever_rung.is_empty()

  KeptCall { caller, owner, question, deadline, ever_answered } = kept
  Call { caller, owner, question, deadline, ever_answered, is_attended: false }
}

// Returns none unless the call is kept.
pub fn Call.to_keep(self) -> KeptCall? {
  KeptCall {
    caller: @caller,
    owner: @owner,
    question: @question,
    deadline: try @deadline,
    ever_answered: @ever_answered,
  }
}

pub fn Call.expense(self, today: time.Date) -> Expense {
  Expense { matter: @question.matter, amount: @question.estimate, day: today }
}

pub fn Call.is_attended_by(self, name: Name) -> Bool { @is_attended and name == @caller }

pub fn Call.members(self) -> List<Name> {
  if @is_attended { [@caller] + @answerers } else { @answerers }
}

pub fn Call.has_member(self, name: Name) -> Bool { @is_attended_by(name) or @answerers.has(name) }

pub fn Call.ringing(self) -> Name? {
  if @search is :ringing(name, _, _) { name } else { none }
}

// The same, unless that ring has run out.
pub fn Call.ringing_at(self, now: MonotonicTime) -> Name? {
  if @search is :ringing(name, until, _) and now < until { name } else { none }
}

// Whether this person is on the call, or being rung for it.
pub fn Call.involves(self, name: Name) -> Bool { @has_member(name) or @ringing() == name }

// ## Joining and leaving

// Anyone who has been rung may pick up, however their ring ended, as long as nobody has been found.
// The owner may even then, or a silent deputy could shut them out.
pub fn Call.join(edit self, name: Name) {
  claim succeeds
    == old (@turns.ever_rung.has(name)
      and name != @caller
      and not @answerers.has(name)
      and (@search is not :found(_) or name == @owner))
  claim @answerers == if succeeds { old @answerers + [name] } else { old @answerers }

  is_outsider = name != @caller and not @answerers.has(name)
  is_too_late = @search is :found(_) and name != @owner
  if not @turns.ever_rung.has(name) or not is_outsider or is_too_late { fail Refusal.no_call }

  // The ring is over. If it were left to run out, they'd count as having had their turn.
  if @ringing() == name { @search = :starting }
  @turns.give_back(name)
  @ever_answered.push_unique(name)
  @answerers.push(name)
}

// Takes this person off the call, or stops their ring. Only hanging up uses up their turn.
pub fn Call.leave(edit self, name: Name, has_hung_up: Bool) {
  require name != @caller
  claim not @involves(name) and @turns.used.has(name) == has_hung_up
  claim every other: Name {
    @turns.hung_up.has(other)
      == if other == name { has_hung_up } else { (old @turns.hung_up).has(other) }
  }

  claim @answerers == (old @answerers).filter(other => other != name)
  claim every other: Name {
    @turns.bad_phones.has(other)
      == ((old @turns.bad_phones).has(other)
        or (other == name and (old self).ringing() == name and not has_hung_up))
  }

  // Losing someone who has neither a ring nor a used turn leaves the search as it was.
  claim if not has_hung_up and (old self).ringing() != name and not (old @turns).used.has(name) {
    @search == old @search and @turns == old @turns
  }

  // A phone that comes and goes can't start the wait again, or hide that it has been rung.
  claim @waiting_since == old @waiting_since
    and @turns.rung_this_round == old @turns.rung_this_round

  if @ringing() == name {
    @search = :interrupted(name)
    if not has_hung_up { @turns.note_bad_phone(name) }
  }

  @answerers.retain(other => other != name)
  if has_hung_up { @turns.note_hang_up(name) } else { @turns.give_back(name) }
}

// ## Changing the question

pub fn Call.set_estimate(edit self, estimate: Amount, now: MonotonicTime) {
  claim @question == Question { ..old @question, estimate }
  claim if estimate > old @question.estimate {
    @has_fresh_turns(now)
  } else {
    @turns.used == old @turns.used
  }

  if estimate > @question.estimate { @start_round(:for_everyone, now) }
  @question.estimate = estimate
}

pub fn Call.make_urgent(edit self, now: MonotonicTime) {
  claim @question == Question { ..old @question, is_urgent: true }
  claim if old @question.is_urgent { @turns.used == old @turns.used } else { @has_fresh_turns(now) }

  if not @question.is_urgent { @start_round(:for_everyone, now) }
  @question.is_urgent = true
}

// ## Keeping

pub fn Call.keep(edit self, deadline: Moment) {
  claim self == Call { ..old self, deadline }

  @deadline = deadline
}

pub fn Call.lose_caller(edit self) {
  require @deadline is not none
  claim self == Call { ..old self, is_attended: false }

  @is_attended = false
}

pub fn Call.regain_caller(edit self) {
  claim self == Call { ..old self, is_attended: true }

  @is_attended = true
}

// Someone who has answered may not, or a deputy who was cut off could come back as the caller.
pub fn Call.take_over(edit self, name: Name) {
  claim succeeds == old (not @is_attended and not @ever_answered.has(name))
  claim if succeeds { @is_attended_by(name) }

  if @is_attended { fail Refusal.no_call }
  if @ever_answered.has(name) { fail Refusal.forbidden }

  if @ringing() == name { @search = :interrupted(name) }
  @turns.give_back(name)
  @caller = name
  @is_attended = true
}

pub fn Call.is_overdue(self, now: Moment) -> Bool { @deadline is some(end) and now >= end }

// ## Talk

pub fn Call.latest_remarks(self) -> [Frozen<Remark>] { @remarks }

pub fn Call.remember(edit self, remark: Frozen<Remark>) {
  if @remarks.size == max_remarks_kept { _ = @remarks.remove(0) }
  @remarks.push(remark)
}

// ## The search

// Brings the search up to date. The candidates are in the order that they should be rung.
pub fn Call.advance(edit self, candidates: [Candidate], now: MonotonicTime) {
  claim @rings_only_the_due(candidates) and @stops_for_a_decider(candidates)
  claim @rings_in_order(old self, candidates, now)
  claim @rings_bad_phones_after_the_new(old self, candidates, now)
  claim @times_the_ring(old self, candidates, now) and @times_the_wait(old self, now)
  claim @counts_turns(old self, candidates, now) and @marks_repeats(old self, candidates, now)
  claim self == Call { ..old self, search: @search, turns: @turns, waiting_since: @waiting_since }

  if @search is :ringing(name, until, _) and now >= until {
    @turns.note_run_out(name)
    @search = :starting
  }

  if @has_lost_its_decider(candidates) { @start_round(:for_everyone, now) }
  @start_round_after_pause(now)
  next = @next_search(candidates, now)
  if next != @search { @move_to(next, now) }
}

// Someone who could decide and hangs up isn't lost. They've only passed the call on.
fn Call.has_lost_its_decider(self, candidates: [Candidate]) -> Bool {
  :found(decider) = @search else return false
  not candidates.any(candidate => {
    @answerers.has(candidate.name) or (candidate.name == decider and @turns.used.has(decider))
  })
}

// Whoever passed a call on, or is letting it ring, may be counting on someone further down to take
// it. So everyone gets a new turn when it becomes dearer or urgent, or loses whoever took it. A
// ring that goes on becomes its person's turn, even if it began as a repeat.
fn Call.start_round(edit self, round: Round, now: MonotonicTime) {
  being_rung: Name? = if @search is :ringing(name, _, _) | :interrupted(name) { name } else { none }
  @turns.start_round(round, being_rung)
  if @ringing() is some(name) {
    @search = :ringing(name, now + ring_time, is_repeat: false)
    @waiting_since = none
  }
}

fn Call.start_round_after_pause(edit self, now: MonotonicTime) {
  since = @waiting_since else return
  pause = if @question.is_urgent { urgent_pause } else { routine_pause }
  if now < since + pause { return }
  @waiting_since = now
  @start_round(if @question.is_urgent { :for_everyone } else { :without_those_who_hung_up }, now)
}

fn Call.next_search(self, candidates: [Candidate], now: MonotonicTime) -> Search {
  if candidates.first_where(candidate => @answerers.has(candidate.name)) is some(decider) {
    return :found(decider.name)
  }

  // A ring isn't cut short for someone earlier in the order who has just become available.
  if @search is :ringing(name, _, _)
      and candidates.any(candidate => candidate.name == name and @may_ring(candidate)) {
    return @search
  }

  if @next_to_ring(candidates) is some(name) {
    return :ringing(name, now + ring_time, is_repeat: @turns.rung_this_round.has(name))
  }

  :waiting(
    candidates.any(
      candidate => candidate.presence is :quiet
        and candidate.name != @caller
        and not @question.is_urgent
    )
  )
}

// Of those who may be rung, it's the first candidate in the earliest Place.
fn Call.next_to_ring(self, candidates: [Candidate]) -> Name? {
  // A call that's waiting asks at every update, so it gets its answer in one pass.
  if not candidates.any(candidate => @may_ring(candidate)) { return none }

  interrupted: Name? = if @search is :interrupted(name) { name } else { none }
  is_anyone_new =
    candidates.any(candidate => @may_ring(candidate) and not @turns.ever_rung.has(candidate.name))
  for place in Place.all {
    first = candidates.first_where(candidate => {
      @may_ring(candidate) and @turns.place_of(candidate.name, interrupted, is_anyone_new) == place
    })

    if first is some(candidate) { return candidate.name }
  }

  none
}

fn Call.may_ring(self, candidate: Candidate) -> Bool {
  is_reachable =
    candidate.presence is :ready or (candidate.presence is :quiet and @question.is_urgent)
  is_reachable and candidate.name != @caller and not @turns.used.has(candidate.name)
}

fn Call.move_to(edit self, next: Search, now: MonotonicTime) {
  proved require next is not :interrupted(_)
  proved require if next is :ringing(name, _, _) { name != @caller and not @answerers.has(name) }

  @search = next
  @waiting_since = if next.counts_as_waiting() { @waiting_since else now } else { none }
  if next is :ringing(name, _, _) { @turns.note_ring(name) }
}
