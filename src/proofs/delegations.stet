// The invariants and lemmas that prove `find_chains`.
part of delegations

// ## Invariants

// Whether `chains` has everyone whom `giver` names in the first `count` delegations, if usable.
spec fn has_deputies_of(
  chains: [Chain],
  all: [Delegation],
  is_usable: [Bool],
  giver: Str,
  count: Int,
) -> Bool {
  every link in 0..min(count, min(all.size, is_usable.size)) {
    if is_usable[link] and all[link].giver == giver { is_holder(chains, all[link].deputy) }
  }
}

// What the search knows once it has followed the delegations of the first `done` holders.
spec fn is_under_way(
  owner: Str,
  all: [Delegation],
  is_usable: [Bool],
  chains: [Chain],
  done: Int,
) -> Bool {
  chains.size > 0
    and chains[0].holder == owner
    and chains[0].links.is_empty()
    and every chain in chains { is_sound(owner, all, is_usable, chain) }
    and every chain in chains {
      every step in 0..=chain.links.size {
        is_holder(chains, person_after(owner, all, chain.links, step))
      }
    }
    and every at in 0..min(done, chains.size) {
      has_deputies_of(chains, all, is_usable, chains[at].holder, all.size)
    }
}

// No chain that `from` and one of the first `count` delegations make is better than its holder's.
spec fn none_is_better(
  chains: [Chain],
  all: [Delegation],
  is_usable: [Bool],
  from: Chain,
  count: Int,
) -> Bool {
  every link in 0..min(count, min(all.size, is_usable.size)) {
    every chain in chains {
      if is_usable[link] and all[link].giver == from.holder and all[link].deputy == chain.holder {
        chain.links == from.links + [link] or precedes(chain.links, from.links + [link])
      }
    }
  }
}

// The same, for all the delegations of the first `done` holders.
spec fn has_the_best(chains: [Chain], all: [Delegation], is_usable: [Bool], done: Int) -> Bool {
  every at in 0..min(done, chains.size) {
    none_is_better(chains, all, is_usable, chains[at], all.size)
  }
}

// Every chain so far comes before the one that the search is about to try.
spec fn all_precede(chains: [Chain], from: [Size], link: Size) -> Bool {
  every chain in chains { precedes(chain.links, from + [link]) }
}

// ## Lemmas

proof fn finished_search_follows(
  owner: Str,
  all: [Delegation],
  is_usable: [Bool],
  chains: [Chain],
  links: [Size],
  steps: Int,
) {
  require is_under_way(owner, all, is_usable, chains, chains.size)
  require 0 <= steps <= links.size and are_usable(is_usable, links)
  require leads_to(owner, all, links, person_after(owner, all, links, links.size))
  claim is_holder(chains, person_after(owner, all, links, steps))

  if steps > 0 {
    finished_search_follows(owner, all, is_usable, chains, links, steps - 1)
  }
}

proof fn finished_search_is_best(
  owner: Str,
  all: [Delegation],
  is_usable: [Bool],
  chains: [Chain],
  links: [Size],
  steps: Int,
  chain: Chain,
) {
  require is_under_way(owner, all, is_usable, chains, chains.size)
  require is_in_order(chains) and has_the_best(chains, all, is_usable, chains.size)
  require 0 <= steps <= links.size and are_usable(is_usable, links)
  require leads_to(owner, all, links, person_after(owner, all, links, links.size))
  require chains.has(chain) and chain.holder == person_after(owner, all, links, steps)
  claim chain.links == links[..steps] or precedes(chain.links, links[..steps])
  decreases steps

  if steps > 0 {
    finished_search_follows(owner, all, is_usable, chains, links, steps - 1)
    giver = person_after(owner, all, links, steps - 1)
    if chains.find_where(other => other.holder == giver) is some(at) {
      link = links[steps - 1]
      finished_search_is_best(owner, all, is_usable, chains, links, steps - 1, chains[at])
      order_is_transitive(chain.links, chains[at].links + [link], links[..steps])
    }
  }
}

proof fn all_precede_later(chains: [Chain], a: [Size], a_link: Size, b: [Size], b_link: Size) {
  require all_precede(chains, a, a_link) and (precedes(a, b) or (a == b and a_link < b_link))
  claim all_precede(chains, b, b_link)

  prove every chain in chains { precedes(chain.links, b + [b_link]) } by {
    order_is_transitive(chain.links, a + [a_link], b + [b_link])
  }
}

proof fn order_is_transitive(a: [Size], b: [Size], c: [Size]) {
  claim if precedes(a, b) and precedes(b, c) { precedes(a, c) }

  if a.size > 0 and a.size == b.size and b.size == c.size {
    last = a.size - 1
    order_is_transitive(a[..last], b[..last], c[..last])
  }
}
