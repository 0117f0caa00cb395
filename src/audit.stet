// The checks that `State.rules` makes on each change. They share no code with the commands. None
// can test dates, since the State doesn't know the stable's zone.
import ./books { Book }
import ./calls { Call }
import ./delegations { Delegation, Terms }
import ./keeping { EndedCall, KeptCall }
import ./state { Decision }
import ./values { Amount, Name }

pub fn is_authorized(decision: Decision, owner: Name, book: Book) -> Bool {
  var reached: List<Name> = [owner]
  for link in decision.links {
    delegation = find_link(book, link.id) else return false
    is_next = delegation.giver == reached.last() and delegation.deputy == link.deputy
    allows = delegation.terms.matters.has(decision.question.matter)
      and decision.question.estimate <= delegation.terms.limit - delegation.spent
    if not is_next or not allows or reached.has(link.deputy) { return false }
    reached.push(link.deputy)
  }

  true
}

pub fn is_charged(decision: Decision, before: Book, after: Book) -> Bool {
  decision.links.all(link => {
    earlier = find_link(before, link.id) else return false
    later = find_link(after, link.id) else return false
    later.spent - earlier.spent == charge_to(link.id, decision)
  })
}

// A delegation may be dropped, or added under an id that's never been used. The rest keep their
// terms.
pub fn follows_from(after: Book, before: Book, decisions: [Decision]) -> Bool {
  before.last_id <= after.last_id and after.delegations.all(later => {
    earlier = find_link(before, later.id) else return later.id > before.last_id and later.spent == 0
    (later.giver, later.deputy, later.terms) == (earlier.giver, earlier.deputy, earlier.terms)
      and later.spent - earlier.spent == decisions.sum(decision => charge_to(later.id, decision))
  })
}

// One delegation has a new limit, and all else in the book is as it was.
pub fn differs_by_one_limit(after: Book, before: Book) -> Bool {
  if after.last_id != before.last_id or after.delegations.size != before.delegations.size {
    return false
  }

  var changed = 0
  for link, later in after.delegations {
    earlier = before.delegations[link]
    if not is_same_but_for_limit(later, earlier) { return false }
    if later.terms.limit != earlier.terms.limit { changed += 1 }
  }

  changed == 1
}

fn is_same_but_for_limit(later: Delegation, earlier: Delegation) -> Bool {
  terms = Terms { ..earlier.terms, limit: later.terms.limit }
  (later.id, later.giver, later.deputy, later.terms, later.spent)
    == (earlier.id, earlier.giver, earlier.deputy, terms, earlier.spent)
}

fn charge_to(id: Int, decision: Decision) -> Amount {
  is_charged_to = decision.verdict is :approved and decision.links.any(link => link.id == id)
  if is_charged_to { decision.question.estimate } else { 0 }
}

fn find_link(book: Book, id: Int) -> read Delegation? {
  book.delegations.first_where(delegation => delegation.id == id)
}

pub fn is_saved_as(call: Call, saved: KeptCall?) -> Bool {
  kept = saved else return call.deadline is none
  call.deadline == kept.deadline
    and (call.caller, call.owner, call.question) == (kept.caller, kept.owner, kept.question)
    and call.ever_answered == kept.ever_answered
}

// A call expires at its deadline, or else ends before it. It's decided exactly as its decision
// says.
pub fn is_end_of(ended: EndedCall, kept: KeptCall, decision: Decision?) -> Bool {
  is_timely = if ended.outcome is :expired {
    ended.at == kept.deadline
  } else {
    ended.at < kept.deadline
  }

  is_as_decided = if decision is some(made) {
    made.verdict.name == ended.outcome.name and made.at == ended.at
  } else {
    ended.outcome is not :approved | :denied
  }

  is_timely
    and is_as_decided
    and (ended.caller, ended.owner, ended.question) == (kept.caller, kept.owner, kept.question)
}
