// One delegation, and the search for chains of them.
part proofs/delegations

import time
import ./values { Amount, Matter, Name }

// What someone is asked to approve, and the stable's date when they're asked.
pub data Expense { matter: Matter, amount: Amount, day: time.Date }

// Both days are included. The limit is a total for all approvals.
pub data Terms { matters: List<Matter>, limit: Amount, first_day: time.Date, last_day: time.Date }

pub data Delegation { id: Int, giver: Name, deputy: Name, terms: Terms, spent: Amount = 0 }
  where spent <= terms.limit

pub fn Delegation.allows(self, expense: Expense) -> Bool {
  @terms.matters.has(expense.matter)
    and @terms.first_day <= expense.day <= @terms.last_day
    and expense.amount <= @terms.limit - @spent
}

// How authority reaches its holder. Each link is a position in a list of delegations, starting with
// the one that the owner gave. The owner's own chain has no links.
pub data Chain { holder: Name, links: List<Size> }

// Who is reached after `steps` of these links.
pub spec fn person_after(owner: Str, all: [Delegation], links: [Size], steps: Int) -> Str {
  if 1 <= steps <= links.size and links[steps - 1] < all.size {
    all[links[steps - 1]].deputy
  } else {
    owner
  }
}

// Each link was given by the person whom the links before it reach. It may go in circles.
pub spec fn leads_to(owner: Str, all: [Delegation], links: [Size], person: Str) -> Bool {
  person_after(owner, all, links, links.size) == person and every step in 0..links.size {
    links[step] < all.size and all[links[step]].giver == person_after(owner, all, links, step)
  }
}

pub spec fn passes_nobody_twice(owner: Str, all: [Delegation], links: [Size]) -> Bool {
  every later in 0..=links.size {
    every earlier in 0..later {
      person_after(owner, all, links, earlier) != person_after(owner, all, links, later)
    }
  }
}

// The shorter chain comes first. Of two that are as long, it's the one with the older delegation at
// the first place where they differ.
pub spec fn precedes(a: [Size], b: [Size]) -> Bool {
  if a.size != b.size or a.size == 0 { return a.size < b.size }
  last = a.size - 1
  if a[..last] == b[..last] { a[last] < b[last] } else { precedes(a[..last], b[..last]) }
}

pub spec fn is_in_order(chains: [Chain]) -> Bool {
  every later in 0..chains.size {
    every earlier in 0..later {
      precedes(chains[earlier].links, chains[later].links)
        and chains[earlier].holder != chains[later].holder
    }
  }
}

spec fn are_usable(is_usable: [Bool], links: [Size]) -> Bool {
  every link in links { link < is_usable.size and is_usable[link] }
}

spec fn is_sound(owner: Str, all: [Delegation], is_usable: [Bool], chain: Chain) -> Bool {
  leads_to(owner, all, chain.links, chain.holder)
    and passes_nobody_twice(owner, all, chain.links)
    and are_usable(is_usable, chain.links)
}

pub spec fn is_holder(chains: [Chain], person: Str) -> Bool {
  any chain in chains { chain.holder == person }
}

// Returns a shortest chain for each person whom the usable delegations reach from the owner.
// Shorter chains come first, and a tie goes to the one that branches off by the older delegation.
pub fn find_chains(owner: Name, all: [Delegation], is_usable: [Bool]) -> List<Chain> {
  require is_usable.size == all.size
  claim every chain in result { is_sound(owner, all, is_usable, chain) }

  claim result.size > 0 and result[0].holder == owner and result[0].links.is_empty()

  // Nobody is left out, whatever links lead to them.
  claim every links: [Size] {
    every person: Str {
      if leads_to(owner, all, links, person) and are_usable(is_usable, links) {
        is_holder(result, person)
      }
    }
  }

  // Each is there once and in their turn, by the first of their chains.
  claim is_in_order(result)
  claim every links: [Size] {
    every chain in result {
      if leads_to(owner, all, links, chain.holder) and are_usable(is_usable, links) {
        chain.links == links or precedes(chain.links, links)
      }
    }
  }

  var chains: List<Chain> = [Chain { holder: owner, links: [] }]
  var next = 0
  while next < chains.size {
    invariant next <= chains.size and is_under_way(owner, all, is_usable, chains, next)
    invariant is_in_order(chains) and has_the_best(chains, all, is_usable, next)
    invariant if next < chains.size { all_precede(chains, chains[next].links, 0) }

    for link, delegation in all {
      invariant next < chains.size and is_under_way(owner, all, is_usable, chains, next)
      invariant has_deputies_of(chains, all, is_usable, chains[next].holder, link)
      invariant is_in_order(chains) and has_the_best(chains, all, is_usable, next)
      invariant none_is_better(chains, all, is_usable, chains[next], link)
      invariant all_precede(chains, chains[next].links, link)

      spec from = chains[next].links
      proof all_precede_later(chains, from, link, from, link + 1)

      extends = is_usable[link] and delegation.giver == chains[next].holder
      if extends and not chains.any(chain => chain.holder == delegation.deputy) {
        chains.push(Chain { holder: delegation.deputy, links: chains[next].links + [link] })
      }
    }

    // Whatever the next holder adds comes after all that has been found so far.
    prove if next + 1 < chains.size { all_precede(chains, chains[next + 1].links, 0) }

    next += 1
  }

  prove every links: [Size] {
    every person: Str {
      if leads_to(owner, all, links, person) and are_usable(is_usable, links) {
        is_holder(chains, person)
      }
    }
  } by {
    finished_search_follows(owner, all, is_usable, chains, links, links.size)
  }

  prove every links: [Size] {
    every chain in chains {
      if leads_to(owner, all, links, chain.holder) and are_usable(is_usable, links) {
        chain.links == links or precedes(chain.links, links)
      }
    }
  } by {
    finished_search_is_best(owner, all, is_usable, chains, links, links.size, chain)
  }

  chains
}
