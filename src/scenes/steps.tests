// The steps that several scenes take.
import time
import server/scenarios {
  checkpoint, close, kill, move_clock, power_loss, send_sigterm, start, wait, write_bytes,
}

// ## Connections

// Sends a line on the named connection, which stays open, and returns the lines that arrive.
pub fn send(connection: Str, line: Str) -> Text {
  write_bytes(connection, "{line}\n", 10s).bytes().utf8_lossy().trim_end()
}

pub fn receive(connection: Str) -> Text {
  write_bytes(connection, "", 200ms).bytes().utf8_lossy().trim_end()
}

pub fn hello(name: Str) -> Text { "HELLO {name}-0123456789abcdef" }

pub fn sign_in_on(connection: Str, name: Str) -> Text { send(connection, hello(name)) }

// A person's usual connection has their own name.
pub fn sign_in(name: Str) -> Text { sign_in_on(name, name) }

pub fn drop_line(name: Str) {
  close(name)
  wait(100ms)
}

// The last word of each line of a listing.
pub fn last_words(listing: Str) -> Text {
  listing.lines().map(line => line.words().last() else "").join(" ")
}

// ## The clock and the machine

pub fn set_clock(timestamp: Str) {
  target = time.parse(timestamp) else panic("that isn't a timestamp")
  move_clock(target - Moment.from_ms(checkpoint().at))
}

pub fn wait_until(timestamp: Str, offset: Duration) {
  target = time.parse(timestamp) else panic("that isn't a timestamp")
  wait(target + offset - Moment.from_ms(checkpoint().at))
}

// The relay stops in each way while these people are connected, and starts again.
pub fn restart(connected: [Str], downtime: Duration = 0s) {
  match each("kill", "power loss", "shutdown") {
    "kill" => kill()
    "power loss" => power_loss()
    else => send_sigterm()
  }

  for name in connected { close(name) }
  move_clock(downtime)
  start([])
}

// ## Calls about Ann's horse

pub const colic_ring = "* RING 1 hal star vet 200.00 urgent colic"

pub const abscess = "star vet 200.00 routine abscess"

// Hal places a call with this id, and everyone before `decider` passes it on.
pub fn reach(decider: Str, id: Int, estimate: Str) {
  expect send("hal", "CALL star vet {estimate} routine lame").ends_with("OK {id}")
  for name in ["ann", "bo", "cy"] {
    if name == decider { break }
    expect send(name, "HANGUP {id}").ends_with("OK")
  }

  expect send(decider, "ANSWER {id}").contains("* FOUND {id} {decider}")
  _ = receive("hal")
}

// Hal keeps call 1. Returns its deadline.
pub fn keep_for(minutes: Int) -> Text {
  due = Moment.from_ms(checkpoint().at) + 1m * minutes
  ["*", "KEPT", "1", deadline, "OK"] =
    send("hal", "KEEP 1 {minutes}").words().list() else panic("the call is kept")
  expect time.parse(deadline) is some(moment) and (moment - due).abs() < 100ms
  deadline
}

// Hal places call 1, and keeps it for ten hours. Returns its deadline.
pub fn keep_the_call() -> Text {
  expect send("hal", "CALL star vet 200 routine abscess").ends_with("OK 1")
  keep_for(600)
}

// Bo signs in, and answers the call about the abscess.
pub fn bo_answers() {
  expect sign_in("bo") == "OK bo client\n* RING 1 hal {abscess}"
  expect send("bo", "ANSWER 1") == "* FOUND 1 bo\nOK 200.00"
  expect receive("hal") == "* RINGING 1 bo\n* JOINED 1 bo\n* FOUND 1 bo"
}

// Hal places call 2, in the stable of `with_120_spent`, and Bo answers it.
pub fn bo_answers_for_150() {
  expect send("hal", "CALL star vet 150 routine abscess") == "* RINGING 2 bo\nOK 2"
  expect send("bo", "ANSWER 2").ends_with("* FOUND 2 bo\nOK 150.00")
  expect receive("hal") == "* JOINED 2 bo\n* FOUND 2 bo"
}

// The time of Ann's latest decision, which she looks up.
pub fn decided_at() -> Text { send("ann", "DECISIONS ann").words().list()[2] }
