const day = time.Date { year: 2027, month: 1, day: 7 }
const terms = Terms { matters: [:vet], limit: 100, first_day: day, last_day: day }

// Searches from Ann through these pairs of a giver and a deputy, leaving out those at `unusable`.
fn search(pairs: [(Name, Name)], unusable: [Int] = []) -> List<Text> {
  var all = List<Delegation>()
  for id, (giver, deputy) in pairs { all.push(Delegation { id, giver, deputy, terms }) }
  is_usable = List.filled_by(all.size, link => not unusable.has(link))
  find_chains("ann", all, is_usable).map(chain => "{chain.holder} {chain.links}")
}

test "the owner comes first, and then the nearest deputies" {
  expect search([]) == ["ann []"]
  expect search([("cy", "dee"), ("bo", "eve"), ("ann", "bo"), ("ann", "cy")])
    == ["ann []", "bo [2]", "cy [3]", "eve [2, 1]", "dee [3, 0]"]
}

test "a longer chain is used only when the shorter one can't be" {
  pairs: List<(Name, Name)> = [("ann", "bo"), ("bo", "cy"), ("ann", "cy")]
  expect search(pairs) == ["ann []", "bo [0]", "cy [2]"]
  expect search(pairs, unusable: [2]) == ["ann []", "bo [0]", "cy [0, 1]"]
}

test "a circle adds nobody, and doesn't hold itself up" {
  pairs: List<(Name, Name)> = [("ann", "bo"), ("bo", "cy"), ("cy", "bo"), ("cy", "ann")]
  expect search(pairs) == ["ann []", "bo [0]", "cy [0, 1]"]
  expect search(pairs, unusable: [0]) == ["ann []"]
}
