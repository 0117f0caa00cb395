// The requests that change something. Each edits a draft of the State, which is discarded if the
// request is refused.
import ./calls { Remark }
import ./decisions
import ./now { Now }
import ./people { Person }
import ./protocol { Command }
import ./refusal { Refusal }
import ./state { Horse, State }
import ./switchboard
import ./values { Name }

const max_horses = 5_000

// Returns the reply.
pub fn run(edit state: State, person: Person, command: Command, now: Now) -> Text {
  reply = apply(edit state, person, command, now)

  // Talk is most of the traffic, and can't change who is rung.
  if command is not :say(_, _) { switchboard.advance(edit state, now) }
  reply
}

fn apply(edit state: State, person: Person, command: Command, now: Now) -> Text {
  match command {
    :board(horse, owner) => board(edit state, person, horse, owner)
    :unboard(horse) => unboard(edit state, person, horse)
    :delegate(owner, deputy, terms) => {
      var book = state.book_of(owner)
      id = book.delegate(person.name, deputy, terms, now.today())
      state.books.put(owner, book)
      return "OK {id}"
    }
    :revoke(owner, id) => {
      var book = state.book_of(owner)
      book.revoke(person.name, id, now.today())
      state.books.put(owner, book)
    }
    :set_quiet_hours(some(hours)) => state.quiet_hours.put(person.name, hours)
    :set_quiet_hours(none) => state.quiet_hours.remove(person.name)
    :call(question) => {
      if not person.is_staff() { fail Refusal.forbidden }
      return "OK {switchboard.place_call(edit state, person.name, question)}"
    }
    :answer(id) => {
      switchboard.answer(edit state, person.name, id, now)

      // The estimate may have changed since a late answerer was rung.
      return "OK {state.call(id).question.estimate}"
    }
    :hang_up(id) => switchboard.hang_up(edit state, person.name, id)
    :say(id, words) => switchboard.say(edit state, id, Remark { speaker: person.name, words })
    :set_estimate(id, estimate) => switchboard.set_estimate(edit state, person.name, id, estimate)
    :make_urgent(id) => switchboard.make_urgent(edit state, person.name, id)
    :decide(id, verdict, amount) =>
      decisions.decide(edit state, person.name, id, verdict, amount, now)
  }

  "OK"
}

fn board(edit state: State, person: Person, horse: Name, owner: Name) {
  if person.role is not :manager { fail Refusal.forbidden }
  if state.horses.has(horse) { fail Refusal.exists }
  if state.horses.size() >= max_horses { fail Refusal.full }
  state.horses.insert(horse, Horse { owner })
}

fn unboard(edit state: State, person: Person, horse: Name) {
  if person.role is not :manager { fail Refusal.forbidden }
  if not state.horses.has(horse) { fail Refusal.no_horse }
  state.horses.remove(horse)

  // If the horse is boarded again it may have a new owner, for whom these calls don't speak.
  for id in state.calls_where(call => call.question.horse == horse) {
    switchboard.end_call(edit state, id, :ended(:unboarded))
  }
}
