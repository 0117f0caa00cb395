// A scene's clients are all local, and so aren't limited. These come from a public address.
import fake_net
import io
import system { FakeDisk }
import tasks
import server/config
import server/saved_state

with fake_net, Fs, Disk, FileInfo, FileControl = FakeDisk.new()

const short_token = "8-bytes!"
const long_token = "0123456789abcdef0123456789abcdef"

fn with_relay(clients: concurrent fn()) {
  io.save("people", "ann 0 {short_token}\nbo 0 {long_token}\n")
  stable_zone = TimeZone.named("UTC") else panic("that's a zone")
  var tokens = config.LiveTokensState.new(config.tokens_from_file("people"))
  with config.LiveTokens = edit tokens, Lines = lines.OpenLines() {
    with saved_state.Store = database.open_in("data") {
      tasks.cancel_when(
        () => {
          _ = tasks.sleep(1s)
          clients()
        },
        () => {
          _ = listener.serve(
            "127.0.0.1",
            7000,
            options,
            _ => {},
            connection => handle_connection(edit connection, stable_zone),
            send_goodbye,
          )
        },
      )
    }
  }
}

// Returns the reply to HELLO on a new connection.
fn try_token(token: Str, from: Str = "93.184.216.34") -> Text {
  fake_net.at(from)
  :ok(socket) = Net.connect("127.0.0.1", 7000) else panic("the relay is listening")
  _ = Net.write(socket, "HELLO {token}\n")
  var reply = List<u8>()
  while not reply.has('\n') { expect Net.read(socket, edit reply, 100) is :ok(_) }
  reply.utf8_lossy().trim_end()
}

test "after 30 wrong guesses from an address, only a long token signs in from there for a while" {
  with_relay(() => {
    // A test has few sockets, so they come four at a time, with no pause.
    replies = tasks.map_index(30, max_tasks: 4, number => try_token("wrong-{number.zero_pad(2)}"))
    expect replies.all(reply => reply == "BYE unauthorized")
    expect try_token(short_token) == "BYE unauthorized"
    expect try_token(long_token) == "OK bo client"
    expect try_token(short_token, from: "93.184.216.35") == "OK ann client"

    _ = tasks.sleep(3s)
    expect try_token(short_token) == "OK ann client"
  })
}
