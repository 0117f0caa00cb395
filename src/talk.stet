// Handles one connection. Nobody is told of a change until it's safely on disk.
import error
import net
import zone { Zone }
import server/listener
import server/rules
import ./commands
import ./now { Now }
import ./people { Person }
import ./protocol
import ./queries
import ./refusal { Refusal }
import ./state { database }

const max_line_size = 1_024

pub const options: listener.Options = listener.Options {
  request_read_timeout: 30s,
  shutdown_timeout: 4s,
  files_per_connection: 0,
}

pub fn handle_connection(edit connection: listener.Connection, stable_zone: Zone) {
  connection.mark_idle()
  token = protocol.parse_hello(connection.read_line(max_line_size))
    else return connection.send("BYE unauthorized\n")
  person =
    people.identify(connection.socket, token) else return connection.send("BYE unauthorized\n")
  connection.send("OK {person.name} {person.role.name}\n")

  connection.idle_timeout = forever  // People wait to be rung. TCP keepalive drops a dead line.
  loop {
    connection.mark_idle()
    line = connection.read_line(max_line_size)

    // A connection can outlive its token.
    if people.identify(connection.socket, token) != person {
      return connection.send("BYE unauthorized\n")
    }

    connection.send("{respond(person, line, stable_zone)}\n")
  }
}

fn respond(person: Person, line: [u8], stable_zone: Zone) -> Text {
  run_request(person, protocol.parse(line), stable_zone) catch e {
    match e {
      Refusal(reason) => "ERR {reason.name}"
      error.Error(failure) => {
        Log.line("can't save a change: {failure}")
        if failure.had_no_effect() { "ERR unavailable" } else { "ERR uncertain" }
      }
    }
  }
}

fn run_request(person: Person, request: protocol.Request, stable_zone: Zone) -> Text {
  match request {
    :query(query) => queries.run(database.state(), person, query, Now.read(stable_zone))
    :command(command) => {
      if command.beneficiary() is some(name) and not people.exists(name) { fail Refusal.no_person }
      database.change(rules.no_caller(), (state, _) => {
        commands.run(edit state, person, command, Now.read(stable_zone))
      })
    }
  }
}

pub fn send_goodbye(socket: net.Conn, reason: listener.EndReason) {
  match reason {
    :full => _ = Net.write(socket, "BYE full\n")
    :draining => _ = Net.write(socket, "BYE shutdown\n")
    :too_long => _ = Net.write(socket, "BYE too_long\n")
    :idle | :stopped(_) | :closed | :aborted => {}
  }
}
