// The requests that change something. Each edits a draft of the State, which is discarded if the
// request is refused.
import ./books { Book, still_standing }
import ./calls { Remark }
import ./decisions
import ./delegations { Delegation }
import ./switchboard/endings { end_call }
import ./now { Now }
import ./people { Person }
import ./protocol { Command }
import ./refusal { Refusal }
import ./state { Horse, State }
import ./switchboard/conversation
import ./switchboard/joining
import ./switchboard/kept_calls
import ./switchboard/revising
import ./switchboard/ringing
import ./values { Name }

const max_horses = 5_000

// Returns the reply.
pub fn run(edit state: State, person: Person, command: Command, now: Now) -> Text {
  // Each rule is handed what this person asked for, in their own name and at this time.
  claim before Book.delegate(book, giver, deputy, terms, today) {
    command is :delegate(owner, asked_deputy, asked_terms)
      and book == (old state).book_of(owner)
      and giver == person.name
      and deputy == asked_deputy
      and terms == asked_terms
      and today == now.at_stable.date
  }

  claim before Book.revoke(book, revoker, id, today) {
    command is :revoke(owner, asked_id)
      and book == (old state).book_of(owner)
      and revoker == person.name
      and id == asked_id
      and today == now.at_stable.date
  }

  claim before Book.set_limit(book, setter, id, limit, today) {
    command is :set_limit(owner, asked_id, asked_limit)
      and book == (old state).book_of(owner)
      and setter == person.name
      and id == asked_id
      and limit == asked_limit
      and today == now.at_stable.date
  }

  claim before decisions.decide(_, decider, id, verdict, amount, words, at) {
    command == :decide(id, verdict, amount, words) and decider == person.name and at == now
  }

  claim before joining.answer(_, name, id, at) {
    command == :answer(id) and name == person.name and at == now
  }

  claim before conversation.say(_, id, remark) {
    command == :say(id, remark.words) and remark.speaker == person.name
  }

  claim before joining.place_call(_, caller, question) {
    command == :call(question) and caller == person.name
  }

  claim before revising.set_estimate(_, name, id, estimate, at) {
    command == :set_estimate(id, estimate) and name == person.name and at == now
  }

  claim before revising.make_urgent(_, name, id, at) {
    command == :make_urgent(id) and name == person.name and at == now
  }

  claim before kept_calls.keep(_, name, id, minutes, at) {
    command == :keep(id, minutes) and name == person.name and at == now
  }

  claim before kept_calls.take_over(_, name, id) {
    command == :take_over(id) and name == person.name and person.role is :hand | :manager
  }

  claim before joining.hang_up(_, name, id, at) {
    command == :hang_up(id) and name == person.name and at == now
  }

  // The calls are then brought up to date.
  claim before ringing.update_calls(_, at) { at == now and apply returned _ }
  claim if succeeds and command is not :say(_, _) { ringing.update_calls called }

  // **A new turn.** When a call becomes dearer or urgent, nobody's turn is spent on what it was
  // before, and that includes whoever is being rung.
  claim if succeeds
      and now.has_time_for_a_ring()
      and command is :set_estimate(id, _) | :make_urgent(id) {
    (old state).calls.row(id) is some(before)
      and state.calls.row(id) is some(after)
      and if after.question.is_graver_than(before.question) { after.has_fresh_turns(now.steady) }
  }

  // Only hanging up can leave a call with nobody to decide it and turns that are spent.
  claim if succeeds and command is not :hang_up(_) { ringing.renews_turns(old state, state) }

  // **Cut off.** Whatever ended a deputy's authority, they're no longer there to hear the call.
  claim if succeeds and command is not :say(_, _) { state.has_nobody_cut_off(now) }

  // Only a command about an owner's authority touches their book.
  claim if succeeds {
    match command {
      :delegate(owner, _, _) | :revoke(owner, _) | :set_limit(owner, _, _) =>
        state.books.differs_only_at(old state.books, owner)
      :decide(_, _, _, _) => true
      else => identical(state.books, old state.books)
    }
  }

  // What's given or revoked is kept in that book.
  claim if succeeds and command is :delegate(owner, deputy, terms) {
    (before, after) = ((old state).book_of(owner), state.book_of(owner))
    after.delegations
      == still_standing(before.owner, before.delegations, now.at_stable.date)
        + [Delegation { id: after.last_id, giver: person.name, deputy, terms }]
  }

  claim if succeeds and command is :revoke(owner, id) {
    before = (old state).book_of(owner)
    others = before.delegations.filter(other => other.id != id)
    state.book_of(owner).delegations == still_standing(before.owner, others, now.at_stable.date)
  }

  // So is a new limit, exactly when it's this person's to set.
  claim if command is :set_limit(owner, id, limit) {
    before = (old state).book_of(owner)
    succeeds == before.may_set_limit(person.name, id, limit, now.at_stable.date)
      and if succeeds { state.book_of(owner).has_new_limit(before, id, limit) }
  }

  // A person's quiet hours are those that they last set themselves.
  claim if succeeds and command is :set_quiet_hours(hours) {
    state.quiet_hours.row(person.name) == hours
  }

  claim every other: Name {
    if other != person.name or command is not :set_quiet_hours(_) {
      state.quiet_hours.row(other) == (old state).quiet_hours.row(other)
    }
  }

  // **The deadline.** Whatever the timer is doing, a kept call can't be decided from then on.
  claim if succeeds and command is :decide(id, _, _, _) {
    if (old state).calls.row(id)?.deadline is some(deadline) { now.moment < deadline }
  }

  // Before then, only a decision, its caller's hanging up or its horse's leaving ends it.
  claim if succeeds {
    every id: Int {
      kept_calls.is_still_kept(id, old state, state, now) or may_end(id, old state, person, command)
    }
  }

  kept_calls.expire(edit state, now)
  spec unexpired = state
  reply = apply(edit state, person, command, now)

  // Talk is most of the traffic, and can't change who is rung.
  if command is not :say(_, _) { ringing.update_calls(edit state, now) }

  // The prover doesn't know that a new call never has the id of one that has just expired.
  prove every id: Int {
    if not unexpired.calls.has(id) and state.calls.row(id) is some(call) {
      call.turns.used.is_empty()
    }
  }

  reply
}

spec fn may_end(id: Int, state: State, person: Person, command: Command) -> Bool {
  call = state.calls.row(id) else return false
  match command {
    :decide(decided, _, _, _) => decided == id
    :hang_up(hung_up) => hung_up == id and call.is_attended_by(person.name)
    :unboard(horse) => horse == call.question.horse
    else => false
  }
}

fn apply(edit state: State, person: Person, command: Command, now: Now) -> Text {
  claim if succeeds {
    every id: Int {
      kept_calls.is_still_kept(id, old state, state, now) or may_end(id, old state, person, command)
    }
  }

  // Only hanging up takes a call from whoever was found, and only three commands end one.
  claim if succeeds and command is not :hang_up(_) { ringing.loses_no_decider(old state, state) }
  claim if succeeds and command is not :hang_up(_) | :decide(_, _, _, _) | :unboard(_) {
    kept_calls.ends_no_kept_call(old state, state)
  }

  // A new call has yet to ring anyone.
  claim if succeeds {
    every id: Int {
      if not (old state).calls.has(id) and state.calls.row(id) is some(call) {
        call.search is :starting and call.turns.used.is_empty()
      }
    }
  }

  match command {
    :board(horse, owner) => board(edit state, person, horse, owner)
    :unboard(horse) => unboard(edit state, person, horse, now)
    :delegate(owner, deputy, terms) => {
      var book = state.book_of(owner)
      id = book.delegate(person.name, deputy, terms, now.today())
      state.books.put(owner, book)
      return "OK {id}"
    }
    :revoke(owner, id) => {
      var book = state.book_of(owner)
      book.revoke(person.name, id, now.today())
      state.books.put(owner, book)
    }
    :set_limit(owner, id, limit) => {
      var book = state.book_of(owner)
      book.set_limit(person.name, id, limit, now.today())
      state.books.put(owner, book)
    }
    :set_quiet_hours(some(hours)) => state.quiet_hours.put(person.name, hours)
    :set_quiet_hours(none) => state.quiet_hours.remove(person.name)
    :call(question) => {
      if not person.is_staff() { fail Refusal.forbidden }
      return "OK {joining.place_call(edit state, person.name, question)}"
    }
    :answer(id) => {
      joining.answer(edit state, person.name, id, now)

      // The estimate may have changed since a late answerer was rung.
      return "OK {state.call(id).question.estimate}"
    }
    :hang_up(id) => joining.hang_up(edit state, person.name, id, now)
    :say(id, words) => {
      conversation.say(edit state, id, Remark { speaker: person.name, words })
      if not state.call(id).is_attended { return "OK unattended" }
    }
    :set_estimate(id, estimate) => revising.set_estimate(edit state, person.name, id, estimate, now)
    :make_urgent(id) => revising.make_urgent(edit state, person.name, id, now)
    :keep(id, minutes) => kept_calls.keep(edit state, person.name, id, minutes, now)
    :take_over(id) => {
      if not person.is_staff() { fail Refusal.forbidden }
      kept_calls.take_over(edit state, person.name, id)
      return "OK {state.call(id).question.estimate}"
    }
    :decide(id, verdict, amount, words) =>
      decisions.decide(edit state, person.name, id, verdict, amount, words, now)
  }

  "OK"
}

fn board(edit state: State, person: Person, horse: Name, owner: Name) {
  if person.role is not :manager { fail Refusal.forbidden }
  if state.horses.has(horse) { fail Refusal.exists }
  if state.horses.size() >= max_horses { fail Refusal.full }
  state.horses.insert(horse, Horse { owner })
}

fn unboard(edit state: State, person: Person, horse: Name, now: Now) {
  // It ends the calls about this horse, and leaves the others as they are.
  claim if succeeds {
    every id: Int {
      before = (old state).calls.row(id)
      state.calls.row(id) == if before?.question.horse == horse { none } else { before }
    }
  }

  if person.role is not :manager { fail Refusal.forbidden }
  if not state.horses.has(horse) { fail Refusal.no_horse }
  state.horses.remove(horse)

  // If the horse is boarded again it may have a new owner, for whom these calls don't speak.
  ids = state.calls_where(call => call.question.horse == horse)
  for done, id in ids {
    invariant every other: Int {
      state.calls.row(other)
        == if ids[..done].has(other) { none } else { (old state).calls.row(other) }
    }

    end_call(edit state, id, :unboarded, now)
  }
}
