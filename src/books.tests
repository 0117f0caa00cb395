import ./values { Amount, Matter }

fn january(day: time.Day) -> time.Date { time.Date { year: 2027, month: 1, day } }

fn Book.give(
  edit self,
  giver: Name,
  deputy: Name,
  limit: Amount,
  matters: List<Matter> = [:vet],
  first: time.Day = 1,
  last: time.Day = 31,
  today: time.Day = 1,
) -> ignorable Int {
  terms = Terms { matters, limit, first_day: january(first), last_day: january(last) }
  @delegate(giver, deputy, terms, january(today))
}

fn Book.who(self, amount: Amount, matter: Matter = :vet, day: time.Day = 15) -> Text {
  @deciders(Expense { matter, amount, day: january(day) }).map(chain => chain.holder).join(" ")
}

fn Book.spend(edit self, person: Name, amount: Amount) {
  _ = @approve(person, Expense { matter: :vet, amount, day: january(15) })
}

fn Book.spending(self) -> Text {
  @delegations.map(delegation => "{delegation.spent}").join(" ")
}

test "a deputy has only what every link allows" {
  var book = Book("ann")
  book.give("ann", "bo", 100, matters: [:vet, :farrier], first: 10)
  book.give("bo", "cy", 500, matters: [:vet, :feed], last: 20)

  expect book.who(100) == "ann bo cy"
  expect book.who(100.01) == "ann"
  expect book.who(1, :farrier) == "ann bo"
  expect book.who(1, :feed) == "ann"
  expect book.who(1, day: 9) == "ann"
  expect book.who(1, day: each(10, 20)) == "ann bo cy"
  expect book.who(1, day: 21) == "ann bo"
}

test "two chains aren't added together, and nor are their terms mixed" {
  var book = Book("ann")
  book.give("ann", "bo", 100)
  book.give("ann", "bo", 100)
  book.give("ann", "bo", 900, matters: [:feed])
  expect book.who(101) == "ann"
}

test "a deputy can't widen their authority by delegating in a circle" {
  var book = Book("ann")
  book.give("ann", "bo", 100)
  book.give("bo", each<Name>("bo", "ann"), 9_000)
  book.give("bo", "cy", 9_000)
  book.give("cy", "bo", 9_000)
  expect book.who(101) == "ann"

  book.revoke("ann", 1, january(1))
  expect book.delegations == []
}

test "only the owner and their deputies delegate, and only for days that are still to come" {
  var book = Book("ann")
  expect book.give("bo", "cy", 1) fails :forbidden
  expect book.give("ann", "bo", 1, first: 3, last: 2) fails :dates
  expect book.give("ann", "bo", 1, last: 2, today: 3) fails :dates
  expect book.give("ann", "bo", 1, first: 3, last: 3, today: 3) == 1
  expect book.give("bo", "cy", 1, today: 4) fails :forbidden
}

test "a deputy who is appointed again doesn't bring back their old deputies" {
  var book = Book("ann")
  book.give("ann", "bo", 100, last: 5)
  book.give("bo", "cy", 100)
  if each(true, false) { book.revoke("ann", 1, january(2)) }
  expect book.give("ann", "bo", 100, today: 6) == 3
  expect book.who(1) == "ann bo"
}

test "the owner, the giver or the deputy ends a delegation, and nobody else" {
  var book = Book("ann")
  book.give("ann", "dee", 100)
  book.give("ann", "bo", 100)
  book.give("bo", "cy", 100)
  expect book.revoke("dee", 3, january(1)) fails :no_delegation
  expect book.revoke("cy", 2, january(1)) fails :no_delegation
  book.revoke(each<Name>("ann", "bo", "cy"), 3, january(1))
  expect book.who(1) == "ann dee bo"
}

test "giving and revoking leave the other links, and what they have spent, alone" {
  var book = Book("ann")
  book.give("ann", "bo", 100)
  book.give("ann", "cy", 100)
  book.give("bo", "cy", 100)
  book.give("cy", "dee", 200)
  book.spend("bo", 1)
  book.spend("dee", 99)
  book.spend("dee", 20)
  book.give("ann", "bo", 100)
  book.revoke("ann", 2, january(1))
  expect book.spending() == "21.00 20.00 119.00 0.00"
}

test "a book holds 200 delegations, and expired ones make room" {
  var book = Book("ann")
  for _ in 0..200 { book.give("ann", "bo", 1, last: 1) }
  expect book.give("ann", "bo", 1) fails :full
  expect book.give("ann", "bo", 1, today: 2) == 201
}

test "a book that deputies have filled past 180 keeps all that it has" {
  terms = Terms { matters: [:vet], limit: 1, first_day: january(1), last_day: january(31) }
  saved = List.filled_by(200, at => {
    Delegation { id: at + 1, giver: if at == 0 { "ann" } else { "bo" }, deputy: "bo", terms }
  })

  var book = Book { owner: "ann", delegations: saved, last_id: 200 }
  book.revoke("ann", 200, january(1))
  expect book.give("bo", "cy", 1) fails :full
  expect book.give("ann", "cy", 1) == 201
  expect book.delegations[..199] == saved[..199]
}

test "an approval counts against each limit along its chain, to the cent" {
  var book = Book("ann")
  book.give("ann", "bo", 100)
  book.give("bo", "cy", 80)
  book.give("bo", "dee", 80)
  book.spend("cy", 60.01)
  book.spend("ann", 5_000)
  expect book.spending() == "60.01 60.01 0.00"
  expect book.spend("dee", 40) fails :no_authority
  book.spend("dee", 39.99)
  expect book.spending() == "100.00 60.01 39.99"
  expect book.who(0.01) == "ann"
}

test "the shortest chain that covers an approval is charged, and a circle never is" {
  var book = Book("ann")
  book.give("ann", "bo", 100)
  book.give("bo", "cy", 100)
  book.give("cy", "bo", 100)
  book.give("ann", "cy", 10)
  book.spend("cy", 10)
  book.spend("cy", 20)
  book.spend("bo", 40)
  expect book.spending() == "60.00 20.00 0.00 10.00"
}

test "a deputy can't refill the owner's limit by delegating afresh" {
  var book = Book("ann")
  book.give("ann", "bo", 100)
  book.give("bo", "cy", 100)
  book.spend("cy", 100)
  book.revoke("bo", 2, january(1))
  book.give("bo", "cy", 100)
  expect book.spend("cy", 0.01) fails :no_authority
}

// ## Changing a limit

test "a limit goes down as far as what has been spent, and no further" {
  var book = Book("ann")
  book.give("ann", "bo", 100)
  book.spend("bo", 60)
  expect book.set_limit("ann", 1, each<Amount>(0, 59.99), january(15)) fails :spent
  expect book.who(40) == "ann bo"
  book.set_limit("ann", 1, 60, january(15))
  expect book.who(0.01) == "ann"
  expect book.spending() == "60.00"
}

test "a deputy changes their own limit only if they're also the owner or its giver" {
  var book = Book("ann")
  book.give("ann", "bo", 100)
  book.give("bo", "ann", 100)
  book.give("bo", "bo", 100)
  expect book.set_limit("bo", 1, 9_000, january(1)) fails :forbidden
  book.set_limit("ann", 2, 9_000, january(1))
  book.set_limit("bo", 3, 9_000, january(1))
  expect book.delegations.map(delegation => delegation.terms.limit) == [100, 9_000, 9_000]
  expect book.who(100.01) == "ann"
}

test "being further up a chain gives no say over a limit, nor a way to find out what's spent" {
  var book = Book("ann")
  book.give("ann", "bo", 100)
  book.give("bo", "cy", 100)
  book.give("cy", "dee", 100)
  book.spend("dee", 60)
  expect book.set_limit("bo", 3, each<Amount>(0, 100), january(15)) fails :no_delegation
}

test "a limit can change before its delegation starts, but not once it has expired or is cut off" {
  var book = Book("ann")
  book.give("ann", "bo", 100, first: 10, last: 20)
  book.give("bo", "cy", 100)
  for id in 1..=2 {
    book.set_limit("ann", id, 200, january(each<time.Day>(1, 20)))
  }

  expect book.who(200) == "ann bo cy"
  expect book.who(1, day: 9) == "ann"
  expect book.set_limit(each<Name>("ann", "bo"), each(1, 2), 300, january(21)) fails :no_delegation
}

test "the quotas don't stand in the way of a new limit" {
  var book = Book("ann")
  book.give("ann", "bo", 1)
  book.give("bo", "cy", 1)
  for _ in 2..200 { book.give("ann", "dee", 1) }
  book.set_limit("ann", 1, 5, january(1))
  book.set_limit("bo", 2, 5, january(1))
  expect book.who(5) == "ann bo cy"
}
