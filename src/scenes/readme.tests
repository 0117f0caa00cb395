// Runs the example in README.md.
import server/scenarios
import ../main { with_server }
import ./steps { receive, send }

with scenarios

const readme: Str = embed "../../README.md"
const people = ["meg", "hal", "ann", "bo"]

// A line that someone types, and all that each person then receives.
data Exchange { sender: Text, line: Text, heard: Map<Text, List<Text>> = Map() }

fn example() -> List<Exchange> {
  var exchanges = List<Exchange>()
  for line in readme.lines() {
    for name in people {
      if line.strip_prefix("    {name}> ") is some(typed) {
        exchanges.push(Exchange { sender: name, line: typed })
      } else if line.strip_prefix("    {name}< ") is some(received) {
        exchanges[exchanges.size - 1].heard.get_or_insert(name, []).push(received)
      }
    }
  }

  exchanges
}

test "the example in README.md runs as it's shown, and leaves nothing out" {
  exchanges = example()
  expect exchanges.last()?.line == "APPROVE 1 450"
  with_server(() => {
    for exchange in exchanges {
      reply = send(exchange.sender, exchange.line)
      for name in people {
        heard = if name == exchange.sender { reply } else { receive(name) }
        expect heard == (exchange.heard.get(name) else []).join("\n")
      }
    }
  })
}
