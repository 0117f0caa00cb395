// All that the relay knows.
import server/saved_state
import server/store
import ./audit
import ./books { Book, has_standing }
import ./calls { Call, Question }
import ./delegations { Expense }
import ./keeping { EndedCall, EndedIndexes, KeptCall }
import ./now { Now }
import ./phones { Phones }
import ./quiet { QuietHours }
import ./refusal { Refusal }
import ./values { Amount, Name, Presence, Speech }

pub data Horse { owner: Name }

pub type Verdict = approved | denied

// A delegation that a decision relied on. The delegation itself may be long gone.
pub data Link { id: Int, deputy: Name }

pub data Decision {
  at: Moment,
  caller: Name,
  question: Question,
  verdict: Verdict,
  links: List<Link>,
  words: Speech? = none,  // What the decider gave with it, such as a condition.
}

pub spec fn Decision.decider(self, book: Book) -> Name { @links.last()?.deputy else book.owner }

pub data State {
  horses: store.Table<Name, Horse> = store.Table(),
  books: store.Table<Name, Book> = store.Table(),
  quiet_hours: store.Table<Name, QuietHours> = store.Table(),
  decisions: store.Table<(Name, Int), Decision> = store.Table(),  // By owner and call.
  last_call_id: Int = 0,
  kept_calls: store.Table<Int, KeptCall> = store.Table(),
  ended_calls: store.Table<Int, EndedCall, store.InMemory, EndedIndexes> = store.Table(),

  // These depend on connections, so they aren't saved, apart from what's in `kept_calls`. They're
  // here so that an approval and the news of it are one change.
  calls: store.Table<Int, Call, store.Unsaved> = store.Table(),
  phones: Phones = Phones(),
}

pub State is store.Tables

pub const database = saved_state.Database<State>.new()

pub State is saved_state.Stored {
  // This runs after every change, and nothing is saved if a rule is broken.
  fn rules(before: State, after: State, edit tx: saved_state.Tx) {
    decisions_are_fixed = after.decisions.all_old_rows(before.decisions, _ => false)
    tx.guard_rule("a decision is never changed or removed", decisions_are_fixed)

    var new_decisions = List<(Name, Decision)>()
    _ = after.decisions.all_changes(before.decisions, (key, _, row) => {
      if row is some(decision) { new_decisions.push((key.0, decision)) }
      true
    })

    are_authorized = new_decisions.all(((owner, decision)) => {
      audit.is_authorized(decision, owner, before.book_of(owner))
    })

    tx.guard_rule("a decision rests on one chain from the owner", are_authorized)

    are_charged = new_decisions.all(((owner, decision)) => {
      audit.is_charged(decision, before.book_of(owner), after.book_of(owner))
    })

    tx.guard_rule("a decision is saved together with its charge to each limit", are_charged)

    books_follow = after.books.all_changes(before.books, (owner, _, row) => {
      book = row else return false
      decisions = new_decisions.filter(new => new.0 == owner).map(new => new.1)
      earlier = before.book_of(owner)
      book.owner == owner
        and (audit.follows_from(book, earlier, decisions)
          or (decisions.is_empty() and audit.differs_by_one_limit(book, earlier)))
    })

    tx.guard_rule(
      "a delegation changes only by the approvals that name it, or in its limit alone",
      books_follow,
    )

    guard_kept_calls(before, after, edit tx)
  }
}

fn guard_kept_calls(before: State, after: State, edit tx: saved_state.Tx) {
  are_saved = after.calls.all_changes(before.calls, (id, _, row) => {
    call = row else return true
    audit.is_saved_as(call, after.kept_calls.get(id)) and not after.ended_calls.has(id)
  })

  tx.guard_rule("a kept call is saved with each change to it", are_saved)

  are_accounted_for = after.kept_calls.all_changes(before.kept_calls, (id, _, row) => {
    if row is none { return after.ended_calls.has(id) }
    after.calls.get(id) is some(call) and audit.is_saved_as(call, row)
  })

  tx.guard_rule("a kept call stays saved until its end is", are_accounted_for)

  end_once = after.ended_calls.all_changes(before.ended_calls, (id, earlier, row) => {
    ended = row else return true
    kept = before.kept_calls.get(id) else return false
    earlier is none
      and not after.calls.has(id)
      and not after.kept_calls.has(id)
      and audit.is_end_of(ended, kept, after.decisions.get((kept.owner, id)))
  })

  tx.guard_rule("a kept call ends in one way", end_once)

  are_in_time = after.decisions.all_changes(before.decisions, ((_, id), _, row) => {
    kept = before.kept_calls.get(id) else return not before.ended_calls.has(id)
    row is some(decision) and decision.at < kept.deadline and after.ended_calls.has(id)
  })

  tx.guard_rule("a decision on a kept call comes before its deadline, and ends it", are_in_time)
}

pub fn State.owner_of(self, horse: Name) -> Name {
  @horses.get(horse)?.owner else fail Refusal.no_horse
}

pub fn State.book_of(self, owner: Name) -> Book { @books.get(owner) else Book(owner) }

// What a call asks for, on the stable's date.
pub spec fn asked_for(call: Call, now: Now) -> Expense {
  Expense { matter: call.question.matter, amount: call.question.estimate, day: now.at_stable.date }
}

// Some chain from the owner lets this person decide the call now.
pub spec fn State.can_decide(self, person: Name, call: Call, now: Now) -> Bool {
  any links: [Size] {
    @book_of(call.owner).authorizes(links, person, asked_for(call, now))
  }
}

// Some unexpired chain leads from the owner to this person, for whatever matter or amount.
pub spec fn State.stands_for(self, person: Name, owner: Name, now: Now) -> Bool {
  opaque
  book = @book_of(owner)
  has_standing(book.owner, book.delegations, person, now.at_stable.date)
}

// This person answered the call and is still on it, but no longer stands for its owner.
pub spec fn State.is_cut_off(self, person: Name, id: Int, now: Now) -> Bool {
  @calls.row(id) is some(call)
    and call.answerers.has(person)
    and not @stands_for(person, call.owner, now)
}

pub spec fn State.has_nobody_cut_off(self, now: Now) -> Bool {
  every id: Int {
    every name: Name { not @is_cut_off(name, id, now) }
  }
}

pub spec fn State.is_quiet(self, person: Name, now: Now) -> Bool {
  @quiet_hours.row(person) is some(hours) and hours.are_under_way(now)
}

pub spec fn State.is_shown_as(self, person: Name, presence: Presence, now: Now) -> Bool {
  match presence {
    :away => not @phones.is_connected(person)
    :quiet => @phones.is_connected(person) and @is_quiet(person, now)
    :ready => @phones.is_connected(person) and not @is_quiet(person, now)
  }
}

pub fn State.presence(self, person: Name, now: Now) -> Presence {
  claim @is_shown_as(person, result, now)

  if not @phones.is_connected(person) { return :away }
  if @quiet_hours.get(person) is some(hours) and hours.apply_at(now) { :quiet } else { :ready }
}

// Returns each person who is still on a call that they answered but is cut off from its owner,
// after the call's id.
pub fn State.answerers_cut_off(self, now: Now) -> List<(Int, Name)> {
  claim every id: Int {
    every name: Name { result.has((id, name)) == @is_cut_off(name, id, now) }
  }

  var found = List<(Int, Name)>()
  var by_owner = Map<Name, Set<Name>>()  // Many calls may be about one owner's horses.
  for row in @calls.all() {
    invariant every id: Int {
      every name: Name {
        found.has((id, name)) == (@is_cut_off(name, id, now) and not _rest.rows_left().has(id))
      }
    }

    spec earlier = found
    call = row.value()
    for at, name in call.answerers {
      invariant @is_standing_cached(by_owner, now)
      invariant every id: Int {
        every other: Name {
          found.has((id, other))
            == (earlier.has((id, other))
              or (id == row.key()
                and call.answerers[..at].has(other)
                and not @stands_for(other, call.owner, now)))
        }
      }

      people = by_owner.get_or_insert_by(
        call.owner,
        () => @book_of(call.owner).people_with_standing(now.today()),
      )
      if not people.has(name) { found.push((row.key(), name)) }
    }
  }

  found
}

spec fn State.is_standing_cached(self, by_owner: Map<Name, Set<Name>>, now: Now) -> Bool {
  every owner, people in by_owner {
    every name: Name { people.has(name) == @stands_for(name, owner, now) }
  }
}

pub fn State.call(self, id: Int) -> Call { @calls.get(id) else fail Refusal.no_call }

// For an id that the relay has just looked up, and not one that a request gave.
pub fn State.open_call(self, id: Int) -> Call {
  @calls.get(id) else panic("the call is still open")
}

// Returns their ids, oldest first.
pub fn State.calls_where(self, matches: fn(Call) -> Bool) -> List<Int> {
  claim every id: Int {
    result.has(id) == (@calls.row(id) is some(call) and matches(call))
  }

  var found = List<Int>()
  for row in @calls.all() {
    if matches(row.value()) { found.push(row.key()) }
  }

  found
}
