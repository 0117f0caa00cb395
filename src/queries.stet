// The requests that only read.
import time
import ./books { Book }
import ./call_board
import ./calls { Call }
import ./decisions { with_note }
import ./delegations { Delegation, Expense }
import ./now { Now }
import ./people { Person }
import ./protocol { Query }
import ./refusal { Refusal }
import ./state { Decision, State }
import ./values { Name }

const decisions_per_page = 100

// Returns the reply, which is a line for each item and then "OK".
pub fn run(state: State, person: Person, query: Query, now: Now) -> Text {
  var lines = match query {
    :horses => list_horses(state, person)
    :calls => call_board.entries(state, person, now.moment).map(entry => entry.describe())
    :delegations(owner) => list_delegations(state.book_of(owner), person, now)
    :who(horse, matter, amount) =>
      list_deciders(state, person, horse, Expense { matter, amount, day: now.today() }, now)
    :decisions(owner, before) => list_decisions(state, person, owner, before)
  }

  lines.push("OK")
  lines.join("\n")
}

fn list_horses(state: State, person: Person) -> List<Text> {
  var lines = List<Text>()
  for row in state.horses.all() {
    owner = row.value().owner
    if person.is_staff() or person.name == owner { lines.push("HORSE {row.key()} {owner}") }
  }

  lines
}

fn list_delegations(book: Book, person: Person, now: Now) -> List<Text> {
  book.standing_delegations(now.today())
    .filter(delegation => book.concerns(delegation, person.name))
    .map(describe_delegation)
}

fn describe_delegation(delegation: Delegation) -> Text {
  Delegation { id, giver, deputy, terms, spent } = delegation
  matters = terms.matters.map(matter => "{matter.name}").join(",")
  days = "{terms.first_day} {terms.last_day}"
  "DELEGATION {id} {giver} {deputy} {matters} {terms.limit} {days} {spent}"
}

fn list_deciders(
  state: State,
  person: Person,
  horse: Name,
  expense: Expense,
  now: Now,
) -> List<Text> {
  // A client gets the same refusal whether or not someone else's horse boards here.
  is_own_horse = state.horses.get(horse)?.owner == person.name
  if not person.is_staff() and not is_own_horse { fail Refusal.forbidden }
  state.book_of(state.owner_of(horse)).deciders(expense).map(chain => {
    "PERSON {chain.holder} {state.presence(chain.holder, now).name}"
  })
}

// Newest first. A deputy sees only the decisions that went through them.
fn list_decisions(state: State, person: Person, owner: Name, before: Int?) -> List<Text> {
  var lines = List<Text>()
  end = before else state.last_call_id + 1
  for row in state.decisions.all().under(owner).before((owner, end)).reversed() {
    decision = row.value()
    is_visible = person.is_staff()
      or person.name == owner
      or decision.links.any(link => link.deputy == person.name)
    if is_visible { lines.push(describe_decision(owner, row.key().1, decision)) }
    if lines.size == decisions_per_page { break }
  }

  lines
}

fn describe_decision(owner: Name, id: Int, decision: Decision) -> Text {
  Decision { at, caller, question, verdict, links, words } = decision
  var chain: Text = owner
  for link in links { chain.add(">{link.deputy}") }
  line = "DECISION {id} {time.format(at)} {verdict.name} {chain} {caller} {question.describe()}"
  with_note(line, id, words)
}

// ## What a reply can't give away

type Response = replied(Text) | refused(Refusal)

fn response(state: State, person: Person, query: Query, now: Now) -> Response {
  :replied(run(state, person, query, now) catch reason { return :refused(reason) })
}

// No reply or refusal depends on any open call, except the reply to CALLS. Nothing calls this,
// since it's here to be proved.
pub fn keeps_calls_private(
  edit state: State,
  person: Person,
  query: Query,
  now: Now,
  id: Int,
  other: Call?,
) -> Bool fails nothing {
  claim result or query is :calls

  before = response(state, person, query, now)
  if other is some(call) { state.calls.put(id, call) } else { state.calls.remove(id) }
  before == response(state, person, query, now)
}
