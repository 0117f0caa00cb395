// An owner's book, which has every delegation of their authority, whoever gave it. Other modules
// can't write its fields, so all authority is given and spent here.
import time
import server/store
import ./delegations {
  Chain, Delegation, Expense, Terms, find_chains, is_holder, leads_to, passes_nobody_twice,
}
import ./refusal { Refusal }
import ./values { Name }

const max_delegations = 200

pub type Book {
  pub readonly owner: Name,
  pub readonly delegations: List<Delegation> = [],  // Oldest first.
  last_id: Int = 0,
}

pub Book is store.Row

pub fn Book.new(owner: Name) -> Book { Book { owner } }

// ## Who can say yes

// These links lead from the owner to the person, and every one of them allows the expense.
spec fn Book.authorizes(self, links: [Size], person: Str, expense: Expense) -> Bool {
  leads_to(@owner, @delegations, links, person) and every link in links {
    @delegations[link].terms.matters.has(expense.matter)
      and @delegations[link].terms.first_day <= expense.day
      and expense.day <= @delegations[link].terms.last_day
      and @delegations[link].spent + expense.amount <= @delegations[link].terms.limit
  }
}

// Everyone who may decide this expense, in the order that they're rung.
pub fn Book.deciders(self, expense: Expense) -> List<Chain> {
  claim result.size > 0 and result[0].holder == @owner
  claim every chain in result { @authorizes(chain.links, chain.holder, expense) }

  // **Circles.** No chain that's used goes round one, and going round one would reach nobody more.
  claim every chain in result { passes_nobody_twice(@owner, @delegations, chain.links) }
  claim every links: [Size] {
    every person: Str {
      if @authorizes(links, person, expense) { is_holder(result, person) }
    }
  }

  find_chains(@owner, @delegations, @delegations.map(delegation => delegation.allows(expense)))
}

// The chain by which this person may decide this expense.
pub fn Book.chain_for(self, person: Name, expense: Expense) -> Chain {
  claim if succeeds {
    @authorizes(result.links, person, expense)
      and passes_nobody_twice(@owner, @delegations, result.links)
  }

  claim if fails {
    every links: [Size] { not @authorizes(links, person, expense) }
  }

  @deciders(expense).first_where(chain => chain.holder == person) else fail Refusal.no_authority
}

// Counts the expense against each limit along the person's chain, and returns the chain.
pub fn Book.approve(edit self, person: Name, expense: Expense) -> Chain {
  // It goes through exactly when some chain authorizes it.
  claim if succeeds { (old self).authorizes(result.links, person, expense) }
  claim if succeeds { passes_nobody_twice(@owner, old @delegations, result.links) }
  claim if fails {
    every links: [Size] { not (old self).authorizes(links, person, expense) }
  }

  claim if fails { identical(self, old self) }

  // **To the cent.** Each link is charged the amount once, and nothing else changes.
  claim @owner == old @owner and @delegations.size == old @delegations.size
  claim if succeeds {
    every link, after in @delegations {
      after == Delegation { ..old @delegations[link], spent: after.spent }
        and after.spent
          == old @delegations[link].spent + if result.links.has(link) { expense.amount } else { 0 }
    }
  }

  // However a deputy came by their authority, they spend from a limit that the owner set, and from
  // one that was set for them.
  claim if succeeds and person != @owner {
    any link, after in @delegations {
      after.giver == @owner and after.spent == old @delegations[link].spent + expense.amount
    }
  }

  claim if succeeds and person != @owner {
    any link, after in @delegations {
      after.deputy == person and after.spent == old @delegations[link].spent + expense.amount
    }
  }

  chain = @chain_for(person, expense)
  for link in 0..@delegations.size {
    if chain.links.has(link) { @delegations[link].spent += expense.amount }
  }

  // The owner's limit is the chain's first link.
  prove if person != @owner {
    chain.links.has(chain.links[0]) and @delegations[chain.links[0]].giver == @owner
  }

  chain
}

// ## Giving and taking back

// Leaves out the delegations that have expired, and those whose givers are cut off from the owner.
pub fn Book.standing_delegations(self, today: time.Date) -> List<Delegation> {
  unexpired = @delegations.filter(delegation => today <= delegation.terms.last_day)
  chains = find_chains(@owner, unexpired, List.filled(unexpired.size, true))
  unexpired.filter(delegation => chains.any(chain => chain.holder == delegation.giver))
}

// Returns the new delegation's id. Its terms may be wider than the giver's own, since every link is
// tested when a chain is used.
pub fn Book.delegate(edit self, giver: Name, deputy: Name, terms: Terms, today: time.Date) -> Int {
  // Drop what has ended first, or the new delegation could bring it back to life.
  @delegations = @standing_delegations(today)

  is_deputy = @delegations.any(delegation => delegation.deputy == giver)
  if giver != @owner and not is_deputy { fail Refusal.forbidden }
  if terms.last_day < terms.first_day or terms.last_day < today { fail Refusal.dates }
  if @delegations.size >= max_delegations { fail Refusal.full }

  @last_id += 1
  @delegations.push(Delegation { id: @last_id, giver, deputy, terms })
  @last_id
}

// A delegation is the business of the owner, its giver and its deputy. Only they may see or end it.
pub fn Book.concerns(self, delegation: Delegation, person: Name) -> Bool {
  person == @owner or person == delegation.giver or person == delegation.deputy
}

pub fn Book.revoke(edit self, person: Name, id: Int, today: time.Date) {
  at = @delegations.find_where(delegation => delegation.id == id and @concerns(delegation, person))
    else fail Refusal.no_delegation
  _ = @delegations.remove(at)
  @delegations = @standing_delegations(today)
}
