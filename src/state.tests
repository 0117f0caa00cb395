// These tests break each rule in `State.rules` on purpose, which the commands never do.
import time
import ./delegations { Terms }
import ./keeping { Outcome }

const day = time.Date { year: 2027, month: 1, day: 7 }
const next_day = time.Date { year: 2027, month: 1, day: 8 }

const approval = Decision {
  at: Moment.epoch(),
  caller: "hal",
  question: Question {
    horse: "star",
    matter: :vet,
    estimate: 80,
    is_urgent: false,
    reason: "lame",
  },
  verdict: :approved,
  links: [Link { id: 1, deputy: "bo" }],
}

// Ann has given Bo a limit, and he has spent this much of it.
fn state_after_spending(amount: Amount) -> State {
  var state = State {}, book = Book("ann")
  _ = book.delegate(
    "ann",
    "bo",
    Terms { matters: [:vet], limit: 100, first_day: day, last_day: day },
    day,
  )
  _ = book.approve("bo", Expense { matter: :vet, amount, day })
  state.books.put("ann", book)
  state
}

fn is_allowed(before: State, after: State) -> Bool {
  var tx = saved_state.fake_tx("", Moment.epoch())
  saved_state.run_rules(before, after, edit tx)
  tx.broken_rule is none
}

test "an approval can't be saved without its exact charge" {
  charge = each<Amount>(0, 79.99, 80, 80.01)
  var after = state_after_spending(charge)
  after.decisions.insert(("ann", 1), approval)
  expect is_allowed(state_after_spending(0), after) == (charge == 80)
}

test "a decision can't be removed" {
  var before = state_after_spending(80)
  before.decisions.insert(("ann", 1), approval)
  var after = copy before
  after.decisions.remove(("ann", 1))
  expect not is_allowed(before, after)
}

// ## Chains

const terms = Terms { matters: [:vet], limit: 100, first_day: day, last_day: day }

// Ann's links are numbered from 1, and so are Bo's.
fn state_with_chains() -> State {
  var state = State {}, anns = Book("ann"), bos = Book("bo")
  pairs: List<(Name, Name)> = [("ann", "bo"), ("bo", "cy"), ("ann", "dee"), ("cy", "bo")]
  for (giver, deputy) in pairs { _ = anns.delegate(giver, deputy, terms, day) }
  _ = bos.delegate("bo", "cy", terms, day)
  state.books.put("ann", anns)
  state.books.put("bo", bos)
  state
}

// A denial charges nothing, so only its chain can be at fault.
fn may_deny(links: [(Int, Name)], question: Question = approval.question) -> Bool {
  before = state_with_chains()
  var after = copy before
  after.decisions.insert(("ann", 1), Decision {
    ..approval,
    question,
    verdict: :denied,
    links: links.map(((id, deputy)) => Link { id, deputy }),
  })

  is_allowed(before, after)
}

test "a decision's links have to lead from the owner, one to the next, past nobody twice" {
  expect may_deny([])
  expect may_deny([(1, "bo"), (2, "cy")])
  expect not may_deny([(2, "cy")])
  expect not may_deny([(2, "cy"), (1, "bo")])
  expect not may_deny([(3, "dee"), (2, "cy")])
  expect not may_deny([(1, "dee")])
  expect not may_deny([(9, "bo")])
  expect not may_deny([(1, "bo"), (2, "cy"), (4, "bo")])
}

test "a decision's links have to allow its matter and its amount" {
  expect may_deny([(1, "bo")], Question { ..approval.question, estimate: 100 })
  expect not may_deny([(1, "bo")], Question { ..approval.question, estimate: 100.01 })
  expect not may_deny([(1, "bo")], Question { ..approval.question, matter: :feed })
}

fn State.spend(edit self, owner: Name, person: Name, amount: Amount) {
  var book = @book_of(owner)
  _ = book.approve(person, Expense { matter: :vet, amount, day })
  @books.put(owner, book)
}

test "an approval charges no link but its own, in its owner's book or in another" {
  before = state_with_chains()
  var after = copy before
  after.spend("ann", "bo", 80)
  after.decisions.insert(("ann", 1), approval)
  expect is_allowed(before, after)

  if each(true, false) { after.spend("ann", "dee", 80) } else { after.spend("bo", "cy", 80) }
  expect not is_allowed(before, after)
}

test "what has been spent doesn't go up or down without a decision" {
  before = state_after_spending(50)
  var after = copy before
  spent = each<Amount>(0, 49.99, 50, 50.01)
  after.books.put("ann", state_after_spending(spent).book_of("ann"))
  expect is_allowed(before, after) == (spent == 50)
}

test "a delegation can't be rewritten or brought back, and a book can't be lost or misfiled" {
  var before = State {}, book = Book("ann"), rewritten = Book("ann")
  _ = book.delegate("ann", "bo", terms, day)
  var revoked = copy book
  revoked.revoke("ann", 1, day)
  before.books.put("ann", book)

  var after = copy before
  match each("matters", "dates", "deputy", "revived", "emptied", "removed", "misfiled") {
    "matters" => {
      _ = rewritten.delegate("ann", "bo", Terms { ..terms, matters: [:feed] }, day)
      after.books.put("ann", rewritten)
    }
    "dates" => {
      _ = rewritten.delegate("ann", "bo", Terms { ..terms, last_day: next_day }, day)
      after.books.put("ann", rewritten)
    }
    "deputy" => {
      _ = rewritten.delegate("ann", "cy", terms, day)
      after.books.put("ann", rewritten)
    }
    "revived" => {
      before.books.put("ann", revoked)
      after = copy before
      after.books.put("ann", book)
    }
    "emptied" => after.books.put("ann", Book("ann"))
    "removed" => after.books.remove("ann")
    else => after.books.put("bo", book)
  }

  expect not is_allowed(before, after)
}

// ## Changing a limit

test "a new limit is saved only if nothing else in its book changes with it" {
  before = state_with_chains()
  var after = copy before, book = before.book_of("ann")
  book.set_limit("ann", 1, each<Amount>(99, 101), day)
  after.books.put("ann", book)
  expect is_allowed(before, after)

  match each("another limit", "given", "revoked", "spent", "spent elsewhere", "decided") {
    "another limit" => book.set_limit("ann", 2, 101, day)
    "given" => _ = book.delegate("ann", "cy", terms, day)
    "revoked" => book.revoke("ann", 4, day)
    "spent" => _ = book.approve("bo", Expense { matter: :vet, amount: 1, day })
    "spent elsewhere" => _ = book.approve("dee", Expense { matter: :vet, amount: 1, day })
    else => after.decisions.insert(("ann", 1), Decision { ..approval, verdict: :denied })
  }

  after.books.put("ann", book)
  expect not is_allowed(before, after)
}

test "a new limit can't bring a new deputy, new matters or new dates with it" {
  raised = Terms { ..terms, limit: 101 }
  (deputy, new_terms) = each(
    ("cy", raised),
    ("bo", Terms { ..raised, matters: [:feed] }),
    ("bo", Terms { ..raised, last_day: next_day }),
  )

  before = state_after_spending(0)
  var after = copy before, rewritten = Book("ann")
  _ = rewritten.delegate("ann", Name(deputy), new_terms, day)
  after.books.put("ann", rewritten)
  expect not is_allowed(before, after)
}

// ## Kept calls

const deadline = Moment.epoch() + 1h

fn state_with_kept_call() -> State {
  var state = State {}, call = Call("hal", "ann", approval.question)
  call.keep(deadline)
  keeping.save(edit state, 1, call)
  state
}

test "a kept call can't change without being saved, or be dropped from the disk" {
  before = state_with_kept_call()
  expect is_allowed(State {}, before)

  var after = copy before, call = before.open_call(1)
  call.keep(deadline + 1h)
  match each("unsaved", "only saved", "dropped") {
    "unsaved" => after.calls.put(1, call)
    "only saved" => after.kept_calls.put(1, call.to_keep() else panic("it's kept"))
    else => {
      after.calls.remove(1)
      after.kept_calls.remove(1)
    }
  }

  expect not is_allowed(before, after)
}

fn State.end(edit self, outcome: Outcome, at: Moment) {
  keeping.record_end(edit self, 1, outcome, at)
  @calls.remove(1)
}

test "a kept call that has ended can't open again, end another way or be decided" {
  var before = state_with_kept_call()
  call = before.open_call(1)
  before.end(:hangup, Moment.epoch())

  var after = copy before
  match each("reopened", "rewritten", "decided") {
    "reopened" => keeping.save(edit after, 1, call)
    "rewritten" => _ = after.ended_calls.update(1, ended => { ended.outcome = :unboarded })
    else => after.decisions.insert(("ann", 1), Decision { ..approval, links: [] })
  }

  expect not is_allowed(before, after)
}

test "a kept call is decided only before its deadline, and ends as it was decided" {
  before = state_with_kept_call()
  (at, outcome, is_decided) = (each(deadline - 1us, deadline), each(Outcome.all), each(true, false))
  var after = copy before
  if is_decided {
    after.decisions.insert(("ann", 1), Decision { ..approval, at, links: [] })
  }

  after.end(outcome, at)

  expect is_allowed(before, after) == match outcome {
    :approved => is_decided and at < deadline
    :denied => false
    :expired => not is_decided and at == deadline
    :hangup | :unboarded => not is_decided and at < deadline
  }
}
