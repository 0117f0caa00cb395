// An owner's book, which has every delegation of their authority, whoever gave it. Other modules
// can't write its fields, so all authority is given and spent here.
import time
import server/store
import ./delegations {
  Chain, Delegation, Expense, Terms, find_chains, is_holder, is_in_order, leads_to,
  passes_nobody_twice, precedes,
}
import ./refusal { Refusal }
import ./values { Amount, Name }

const max_delegations = 200
const places_kept_for_owner = 20

pub type Book {
  pub readonly owner: Name,
  pub readonly delegations: List<Delegation> = [],  // Oldest first.
  pub readonly last_id: Int = 0,
}
  // No id is used twice, so a revocation or a decision names just one link.
  claim every delegation in @delegations { delegation.id <= @last_id }
  // allow(slow-guard): a book has 200 delegations at most.
  claim every later in 0..@delegations.size {
    every earlier in 0..later { @delegations[earlier].id < @delegations[later].id }
  }

  // There's just one way to change a limit.
  claim every method except [set_limit] {
    every after in @delegations {
      every before in old @delegations {
        if after.id == before.id { after.terms.limit == before.terms.limit }
      }
    }
  }

pub Book is store.Row

pub fn Book.new(owner: Name) -> Book { Book { owner } }

// ## Who can say yes

// These links lead from the owner to the person, and every one of them allows the expense.
pub spec fn Book.authorizes(self, links: [Size], person: Str, expense: Expense) -> Bool {
  leads_to(@owner, @delegations, links, person) and every link in links {
    @delegations[link].terms.matters.has(expense.matter)
      and @delegations[link].terms.first_day <= expense.day
      and expense.day <= @delegations[link].terms.last_day
      and @delegations[link].spent + expense.amount <= @delegations[link].terms.limit
  }
}

// No other chain that authorizes its holder is shorter, or as short and older.
pub spec fn Book.is_first_choice(self, chain: Chain, expense: Expense) -> Bool {
  every links: [Size] {
    if @authorizes(links, chain.holder, expense) {
      chain.links == links or precedes(chain.links, links)
    }
  }
}

// Everyone who may decide this expense, in the order that they're rung.
pub fn Book.deciders(self, expense: Expense) -> List<Chain> {
  claim result.size > 0 and result[0].holder == @owner
  claim every chain in result { @authorizes(chain.links, chain.holder, expense) }

  // **Circles.** No chain that's used goes round one, and going round one would reach nobody more.
  claim every chain in result { passes_nobody_twice(@owner, @delegations, chain.links) }
  claim every links: [Size] {
    every person: Str {
      if @authorizes(links, person, expense) { is_holder(result, person) }
    }
  }

  // **Turns.** Each is there once, in the order of the first chain that authorizes them.
  claim is_in_order(result)
  claim every chain in result { @is_first_choice(chain, expense) }

  find_chains(@owner, @delegations, @delegations.map(delegation => delegation.allows(expense)))
}

// The chain by which this person may decide this expense.
pub fn Book.chain_for(self, person: Name, expense: Expense) -> Chain {
  claim if succeeds {
    @authorizes(result.links, person, expense)
      and passes_nobody_twice(@owner, @delegations, result.links)
      and result.holder == person
      and @is_first_choice(result, expense)
  }

  claim if fails {
    every links: [Size] { not @authorizes(links, person, expense) }
  }

  @deciders(expense).first_where(chain => chain.holder == person) else fail Refusal.no_authority
}

// This book is `before` with the amount added once to each of these links.
pub spec fn Book.is_charged(self, before: Book, links: [Size], amount: Amount) -> Bool {
  @owner == before.owner
    and @last_id == before.last_id
    and @delegations.size == before.delegations.size
    and every link, after in @delegations {
      after == Delegation { ..before.delegations[link], spent: after.spent }
        and after.spent == before.delegations[link].spent + if links.has(link) { amount } else { 0 }
    }
}

// Counts the expense against each limit along the person's chain, and returns the chain.
pub fn Book.approve(edit self, person: Name, expense: Expense) -> Chain {
  // It goes through exactly when some chain authorizes it.
  claim if succeeds { (old self).authorizes(result.links, person, expense) }
  claim if succeeds { passes_nobody_twice(@owner, old @delegations, result.links) }
  claim if succeeds {
    result.holder == person and (old self).is_first_choice(result, expense)
  }

  claim if fails {
    every links: [Size] { not (old self).authorizes(links, person, expense) }
  }

  claim if fails { identical(self, old self) }

  // **To the cent.** Each link is charged the amount once, and nothing else changes.
  claim @owner == old @owner and @delegations.size == old @delegations.size
  claim if succeeds { @is_charged(old self, result.links, expense.amount) }

  // However a deputy came by their authority, they spend from a limit that the owner set, and from
  // one that was set for them.
  claim if succeeds and person != @owner {
    any link, after in @delegations {
      after.giver == @owner and after.spent == old @delegations[link].spent + expense.amount
    }
  }

  claim if succeeds and person != @owner {
    any link, after in @delegations {
      after.deputy == person and after.spent == old @delegations[link].spent + expense.amount
    }
  }

  chain = @chain_for(person, expense)
  for link in 0..@delegations.size {
    if chain.links.has(link) { @delegations[link].spent += expense.amount }
  }

  // The owner's limit is the chain's first link.
  prove if person != @owner {
    chain.links.has(chain.links[0]) and @delegations[chain.links[0]].giver == @owner
  }

  chain
}

// ## Giving and taking back

// These links lead from the owner to the person, and none of them has expired.
spec fn connects(
  owner: Str,
  all: [Delegation],
  links: [Size],
  person: Str,
  day: time.Date,
) -> Bool {
  leads_to(owner, all, links, person) and every link in links { day <= all[link].terms.last_day }
}

pub spec fn has_standing(owner: Str, all: [Delegation], person: Str, today: time.Date) -> Bool {
  any links: [Size] { connects(owner, all, links, person, today) }
}

// The delegations that haven't expired, and whose givers aren't cut off from the owner. Each keeps
// its place in the order, its terms and what it has spent.
pub spec fn still_standing(owner: Str, all: [Delegation], today: time.Date) -> [Delegation] {
  all.filter(
    delegation => today <= delegation.terms.last_day
      and has_standing(owner, all, delegation.giver, today)
  )
}

// A chain for each person who has standing.
fn Book.unexpired_chains(self, today: time.Date) -> List<Chain> {
  claim every person: Str {
    is_holder(result, person) == has_standing(@owner, @delegations, person, today)
  }

  is_unexpired = @delegations.map(delegation => today <= delegation.terms.last_day)
  find_chains(@owner, @delegations, is_unexpired)
}

pub fn Book.people_with_standing(self, today: time.Date) -> Set<Name> {
  claim every person: Name {
    result.has(person) == has_standing(@owner, @delegations, person, today)
  }

  Set.of(@unexpired_chains(today).map(chain => chain.holder))
}

pub fn Book.standing_delegations(self, today: time.Date) -> List<Delegation> {
  claim result == still_standing(@owner, @delegations, today)

  chains = @unexpired_chains(today)
  @delegations.filter(
    delegation => today <= delegation.terms.last_day
      and chains.any(chain => chain.holder == delegation.giver)
  )
}

// Returns the new delegation's id. Its terms may be wider than the giver's own, since every link is
// tested when a chain is used.
pub fn Book.delegate(edit self, giver: Name, deputy: Name, terms: Terms, today: time.Date) -> Int {
  spec standing = still_standing(old @owner, old @delegations, today)
  claim succeeds
    == (has_standing(old @owner, old @delegations, giver, today)
      and terms.first_day <= terms.last_day
      and today <= terms.last_day
      and standing.size < if giver == @owner { 200 } else { 180 })

  // **No lockout.** Whatever anyone else gives, it leaves the owner room for 20 of their own.
  claim if succeeds and giver != @owner { @delegations.size + 20 <= 200 }

  // It adds the one link, in the giver's name, and leaves alone all that still stand.
  claim if succeeds {
    @delegations == standing + [Delegation { id: result, giver, deputy, terms, spent: 0 }]
      and result == @last_id
      and @last_id == old @last_id + 1
  }

  claim @owner == old @owner
  claim if fails { identical(self, old self) }

  // Drop what has ended, or the new delegation could bring it back to life.
  kept = @standing_delegations(today)

  if not @unexpired_chains(today).any(chain => chain.holder == giver) { fail Refusal.forbidden }
  if terms.last_day < terms.first_day or terms.last_day < today { fail Refusal.dates }
  places = if giver == @owner { max_delegations } else { max_delegations - places_kept_for_owner }
  if kept.size >= places { fail Refusal.full }

  @last_id += 1
  @delegations = kept + [Delegation { id: @last_id, giver, deputy, terms }]
  @last_id
}

// A delegation is the business of the owner, its giver and its deputy. Only they may see or end it.
pub fn Book.concerns(self, delegation: Delegation, person: Name) -> Bool {
  person == @owner or person == delegation.giver or person == delegation.deputy
}

pub fn Book.revoke(edit self, person: Name, id: Int, today: time.Date) {
  claim succeeds == any delegation in old @delegations {
    delegation.id == id
      and (person == @owner or person == delegation.giver or person == delegation.deputy)
  }

  // It ends that link, and any that this cuts off, and leaves the others alone.
  claim if succeeds {
    @delegations
      == still_standing(@owner, (old @delegations).filter(other => other.id != id), today)
  }

  claim @owner == old @owner and @last_id == old @last_id
  claim if fails { identical(self, old self) }

  if not @delegations.any(delegation => delegation.id == id and @concerns(delegation, person)) {
    fail Refusal.no_delegation
  }

  @delegations.retain(other => other.id != id)
  @delegations = @standing_delegations(today)
}

// ## Changing a limit

// The delegation stands, this person is the owner or gave it, and it hasn't spent more than this.
pub spec fn Book.may_set_limit(
  self,
  person: Name,
  id: Int,
  limit: Amount,
  today: time.Date,
) -> Bool {
  any delegation in still_standing(@owner, @delegations, today) {
    delegation.id == id
      and (person == @owner or person == delegation.giver)
      and delegation.spent <= limit
  }
}

// This book is `before` with this limit on that delegation.
pub spec fn Book.has_new_limit(self, before: Book, id: Int, limit: Amount) -> Bool {
  @owner == before.owner
    and @last_id == before.last_id
    and @delegations.size == before.delegations.size
    and every link, after in @delegations {
      was = before.delegations[link]
      (after.id, after.giver, after.deputy, after.spent)
          == (was.id, was.giver, was.deputy, was.spent)
        and after.terms == if was.id == id { Terms { ..was.terms, limit } } else { was.terms }
    }
}

pub fn Book.set_limit(edit self, person: Name, id: Int, limit: Amount, today: time.Date) {
  claim succeeds == (old self).may_set_limit(person, id, limit, today)
  claim if succeeds { @has_new_limit(old self, id, limit) }
  claim if fails { identical(self, old self) }

  // Whatever is asked for, no deputy changes what someone else gave, and nothing is overspent.
  claim every link, was in old @delegations {
    if person != @owner and person != was.giver { @delegations.get(link) == was }
  }

  claim every after in @delegations { after.spent <= after.terms.limit }

  delegation = @standing_delegations(today).first_where(other => other.id == id)
    else fail Refusal.no_delegation
  if not @concerns(delegation, person) { fail Refusal.no_delegation }
  if person != @owner and person != delegation.giver { fail Refusal.forbidden }
  if limit < delegation.spent { fail Refusal.spent }

  link = @delegations.find_where(other => other.id == id) else panic("what stands is in the book")
  @delegations[link].terms.limit = limit
}
