// These tests break each rule in `State.rules` on purpose, which the commands never do.
import time
import ./delegations { Expense, Terms }

const day = time.Date { year: 2027, month: 1, day: 7 }

const approval = Decision {
  at: Moment.epoch(),
  caller: "hal",
  question: Question {
    horse: "star",
    matter: :vet,
    estimate: 80,
    is_urgent: false,
    reason: "lame",
  },
  verdict: :approved,
  links: [Link { id: 1, deputy: "bo" }],
}

// Ann has given Bo a limit, and he has spent this much of it.
fn state_after_spending(amount: Amount) -> State {
  var state = State {}, book = Book("ann")
  _ = book.delegate(
    "ann",
    "bo",
    Terms { matters: [:vet], limit: 100, first_day: day, last_day: day },
    day,
  )
  _ = book.approve("bo", Expense { matter: :vet, amount, day })
  state.books.put("ann", book)
  state
}

fn is_allowed(before: State, after: State) -> Bool {
  var tx = saved_state.fake_tx("", Moment.epoch())
  saved_state.run_rules(before, after, edit tx)
  tx.broken_rule is none
}

test "an approval can't be saved without its exact charge" {
  charge = each<Amount>(0, 79.99, 80, 80.01)
  var after = state_after_spending(charge)
  after.decisions.insert(("ann", 1), approval)
  expect is_allowed(state_after_spending(0), after) == (charge == 80)
}

test "a decision can't be removed" {
  var before = state_after_spending(80)
  before.decisions.insert(("ann", 1), approval)
  var after = copy before
  after.decisions.remove(("ann", 1))
  expect not is_allowed(before, after)
}
