// relay --listen HOST:PORT --people FILE --zone ZONE [--data DIR]
//
// A call relay for a boarding stable. README.md describes its protocol.
import cli
import net
import system
import tasks
import server/config
import server/credentials
import server/listener
import server/saved_state
import ./books
import ./calls
import ./changes
import ./commands
import ./decisions
import ./lines
import ./notices
import ./now { TimeZone }
import ./people
import ./phones
import ./state { database }
import ./switchboard/connections
import ./switchboard/joining
import ./switchboard/kept_calls
import ./switchboard/revising
import ./switchboard/ringing
import ./talk

// There's no way round the rules on who is sent a notice, or on who hears what a call has kept.
claim never uses phones.Phones.tell except [notices.tell, notices.ring]
claim never uses phones.Phones.play_back except [notices.replay]
claim never uses notices.ring except [ringing.continue_searches]
claim never uses ringing.continue_searches except [ringing.update_calls]
claim never uses calls.Call.latest_remarks except [notices.replay]

// Nor is there another way to join a call, to make one urgent, or to give, change, end or spend a
// delegation.
claim never uses calls.Call.join except [joining.answer]
claim never uses calls.Call.take_over except [kept_calls.take_over]
claim never uses calls.Call.regain_caller except [connections.connect]
claim never uses calls.Call.make_urgent except [revising.make_urgent]
claim never uses books.Book.approve except [decisions.decide]
claim never uses books.Book.delegate except [commands.run]
claim never uses books.Book.revoke except [commands.run]
claim never uses books.Book.set_limit except [commands.run]
claim never uses joining.answer except [commands.run]
claim never uses kept_calls.take_over except [commands.run]
claim never uses decisions.decide except [commands.run]
claim never uses commands.run except [talk.run_request]

// A token is looked up only within the limit on guesses, or to see that one which has signed in is
// still good.
claim never uses credentials.any_from_text except [people.holder_of]
claim never uses people.holder_of except [people.identify, people.Credential.is_valid]

data Options is cli.Cli {
  listen: net.Address,  // where clients connect
  people: cli.File,     // who may sign in: a name, a role and a token on each line
  zone: Text,           // the stable's time zone, such as Europe/Dublin
  data: cli.File?,      // the folder for saved data (data by default)
}

fn run_listener(address: net.Address, people_file: Path, stable_zone: TimeZone) {
  has_listened = listener.serve(
    address.host,
    address.port,
    talk.options,
    port => Console.line("listening on {address.line_with_port(port)}"),
    connection => talk.handle_connection(edit connection, stable_zone),
    talk.send_goodbye,
    background: () => {
      _ = tasks.all(
        () => config.reload_tokens(people_file, 1s),
        () => changes.keep_time(stable_zone),
      )
    },
  )
  if not has_listened { tasks.quit(1) }
}

fn main() {
  system.private_file_modes()
  options = cli.read<Options>("relay")
  stable_zone = TimeZone.named(options.zone)
    else fail cli.invalid("relay", "--zone isn't the name of a time zone")
  data: Path = options.data?.path() else "data"
  people_file = options.people.path()
  var tokens = config.LiveTokensState.new(config.tokens_from_file(people_file))
  with config.LiveTokens = edit tokens, lines.Lines = lines.OpenLines() {
    with saved_state.Store = database.open_in(data) {
      changes.restore_calls(stable_zone)
      database.upkeep().run(() => run_listener(options.listen, people_file, stable_zone))
    }
  }
}
