// A yes or a no, which ends its call and is kept for good.
import ./delegations { Chain }
import ./switchboard/endings { end_call }
import ./notices { note_line }
import ./now { Now }
import ./refusal { Refusal }
import ./state { Decision, Link, State, Verdict, asked_for }
import ./values { Amount, Name, Speech }

// The decider names the amount, so that an estimate that changes as they speak isn't what they
// decide. A no takes as much authority as a yes, or a junior deputy could overrule the owner.
pub fn decide(
  edit state: State,
  decider: Name,
  id: Int,
  verdict: Verdict,
  amount: Amount,
  words: Speech?,
  now: Now,
) {
  // It goes through exactly for someone on the call who names its estimate, and whom a chain
  // authorizes on the stable's date.
  claim succeeds
    == ((old state).calls.row(id) is some(asked)
      and ((decider == asked.caller and asked.is_attended) or asked.answerers.has(decider))
      and amount == asked.question.estimate
      and (old state).can_decide(decider, asked, now))

  // It ends the call, so it can't be made again, and it's recorded as it was asked.
  claim if succeeds {
    not state.calls.has(id) and state.calls.differs_only_at(old state.calls, id)
  }

  claim if succeeds and (old state).calls.row(id) is some(asked) {
    state.decisions.row((asked.owner, id)) is some(saved)
      and saved.verdict == verdict
      and saved.words == words
      and saved.question == asked.question
      and saved.decider(state.book_of(asked.owner)) == decider
      and saved.caller == asked.caller
      and saved.at == now.moment
      and state.books.differs_only_at(old state.books, asked.owner)
  }

  // A yes costs the amount that was named, along the decider's first chain. A no costs nothing.
  claim if succeeds and (old state).calls.row(id) is some(asked) {
    (before, after) = ((old state).book_of(asked.owner), state.book_of(asked.owner))
    any chain: Chain {
      chain.holder == decider
        and before.authorizes(chain.links, decider, asked_for(asked, now))
        and before.is_first_choice(chain, asked_for(asked, now))
        and after.is_charged(before, chain.links, if verdict is :approved { amount } else { 0 })
    }
  }

  call = state.call(id)
  if not call.has_member(decider) { fail Refusal.no_call }
  if amount != call.question.estimate { fail Refusal.stale }

  var book = state.book_of(call.owner)
  chain = match verdict {
    :approved => book.approve(decider, call.expense(now.today()))
    :denied => book.chain_for(decider, call.expense(now.today()))
  }

  links = chain.links
    .map(link => book.delegations[link])
    .map(delegation => Link { id: delegation.id, deputy: delegation.deputy })
  state.books.put(call.owner, book)
  state.decisions.insert((call.owner, id), Decision {
    at: now.moment,
    caller: call.caller,
    question: call.question,
    verdict,
    links,
    words,
  })

  end_call(edit state, id, :decided(verdict, amount, decider, words), now)
}

// Returns a listing's line for a decision, along with any words that it has. They're kept in one
// text, so that the limit on a page can't come between them.
pub fn with_note(line: Str, id: Int, words: Speech?) -> Text {
  if words is some(note) { "{line}\n{note_line(id, note)}" } else { line }
}
