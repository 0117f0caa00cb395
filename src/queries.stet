// The requests that only read.
import ./people { Person }
import ./protocol { Query }
import ./state { State }

// Returns the reply, which is a line for each item and then "OK".
pub fn run(state: State, person: Person, query: Query) -> Text {
  var lines = match query {
    :horses => horses(state, person)
  }

  lines.push("OK")
  lines.join("\n")
}

fn horses(state: State, person: Person) -> List<Text> {
  var lines = List<Text>()
  for row in state.horses.all() {
    owner = row.value().owner
    if person.is_staff() or person.name == owner { lines.push("HORSE {row.key()} {owner}") }
  }

  lines
}
