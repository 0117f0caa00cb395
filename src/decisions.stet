// A yes or a no, which ends its call and is kept for good.
import ./now { Now }
import ./refusal { Refusal }
import ./state { Decision, Link, State, Verdict }
import ./switchboard
import ./values { Amount, Name }

// The decider names the amount, so that an estimate that changes as they speak isn't what they
// decide. A no takes as much authority as a yes, or a junior deputy could overrule the owner.
pub fn decide(
  edit state: State,
  decider: Name,
  id: Int,
  verdict: Verdict,
  amount: Amount,
  now: Now,
) {
  call = state.call(id)
  if not call.has_member(decider) { fail Refusal.no_call }
  if amount != call.question.estimate { fail Refusal.stale }

  var book = state.book_of(call.owner)
  chain = match verdict {
    :approved => book.approve(decider, call.expense(now.today()))
    :denied => book.chain_for(decider, call.expense(now.today()))
  }

  links = chain.links
    .map(link => book.delegations[link])
    .map(delegation => Link { id: delegation.id, deputy: delegation.deputy })
  state.books.put(call.owner, book)
  state.decisions.insert((call.owner, id), Decision {
    at: now.moment,
    caller: call.caller,
    question: call.question,
    verdict,
    links,
  })

  switchboard.end_call(edit state, id, :decided(verdict, amount, decider))
}
