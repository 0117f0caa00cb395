// Whom a call rings, and in what order.
import time
import server/scenarios { checkpoint, close, wait, write_bytes }
import ./setups { with_bo_on_the_call, with_chain_of_two, with_one_deputy }
import ./steps {
  colic_ring, last_words, reach, receive, send, set_clock, sign_in, sign_in_on, wait_until,
}

with scenarios

// ## In order

test "a call rings each in turn until someone answers" {
  with_chain_of_two(() => {
    expect send("bo", "CALL star farrier 80 routine lost a shoe") == "ERR forbidden"
    expect send("hal", "CALL star farrier 80 routine lost a shoe") == "* RINGING 1 ann\nOK 1"
    ring = "* RING 1 hal star farrier 80.00 routine lost a shoe"
    expect receive("ann") == ring
    expect send("bo", "ANSWER 1") == "ERR no_call"

    wait(28s)
    expect receive("bo") == ""
    wait(3s)
    expect receive("ann") == "* STOP 1"
    expect send("bo", "HANGUP 1") == "{ring}\nOK"
    expect send("cy", "ANSWER 1") == "{ring}\n* FOUND 1 cy\nOK 80.00"
    expect receive("hal") == "* RINGING 1 bo\n* RINGING 1 cy\n* JOINED 1 cy\n* FOUND 1 cy"
    expect send("bo", "ANSWER 1") == "ERR no_call"

    close("hal")
    expect receive("cy") == "* ENDED 1 dropped"
  })
}

test "a call moves on when a line drops, and ends when its horse leaves" {
  with_chain_of_two(() => {
    _ = send("hal", "CALL star vet 80 routine lame")
    expect send("ann", "ANSWER 1").ends_with("OK 80.00")
    close("ann")
    expect receive("bo").starts_with("* RING 1")
    expect send("meg", "UNBOARD star") == "OK"
    expect receive("bo") == "* STOP 1"
    expect receive("hal")
      == "* JOINED 1 ann\n* FOUND 1 ann\n* LEFT 1 ann\n* RINGING 1 bo\n* ENDED 1 unboarded"
  })
}

// ## Quiet hours

test "a waiting call rings someone when their quiet hours end, or when they connect" {
  with_chain_of_two(() => {
    expect send("ann", "QUIET 11:00 12:01") == "OK"
    close("bo")
    wait(1s)
    expect send("hal", "CALL star vet 200 routine lame") == "* WAITING 1 quiet\nOK 1"
    expect receive("ann") == ""

    wait(1m)
    ring = "* RING 1 hal star vet 200.00 routine lame"
    expect send("ann", "HANGUP 1") == "{ring}\nOK"
    expect receive("hal") == "* RINGING 1 ann\n* WAITING 1 nobody"
    expect sign_in("bo") == "OK bo client\n{ring}"
    expect receive("cy") == ""

    // Ann changes her mind.
    expect send("ann", "ANSWER 1") == "* FOUND 1 ann\nOK 200.00"
    expect receive("bo") == "* STOP 1"
  })
}

test "a ring stops within a second of the start of quiet hours, by the person's own clock" {
  with_chain_of_two(() => {
    expect send("ann", "QUIET 02:01 07:00 Asia/Tokyo") == "OK"
    set_clock("2027-01-07T12:00:50-05:00")
    _ = send("hal", "CALL star vet 80 routine lame")
    wait(9s)
    expect receive("ann") == "* RING 1 hal star vet 80.00 routine lame"
    wait(1.7s)
    expect receive("ann") == "* STOP 1"
    expect receive("bo") == "* RING 1 hal star vet 80.00 routine lame"
  })
}

test "a rising estimate doesn't break quiet hours, until the call is made urgent" {
  with_chain_of_two(() => {
    expect send("ann", "QUIET 09:00 17:00") == "OK"
    _ = send("hal", "CALL star vet 200 routine off his feed")
    expect send("hal", "ESTIMATE 1 2000") == "* ESTIMATE 1 2000.00\n* WAITING 1 quiet\nOK"
    expect receive("bo").ends_with("* ESTIMATE 1 2000.00\n* STOP 1")
    expect receive("ann") == ""

    expect send("hal", "URGENT 1") == "* URGENT 1\n* RINGING 1 ann\nOK"
    expect receive("ann") == "* RING 1 hal star vet 2000.00 urgent off his feed"
  })
}

test "a new turn that comes in quiet hours waits for their end" {
  with_one_deputy(() => {
    exhaust_turns("routine")
    expect send("bo", "QUIET 12:00 12:40").ends_with("* STOP 1\nOK")
    wait(39m)
    expect receive("hal") == "* WAITING 1 quiet"
    expect write_bytes("hal", "", 1m).bytes() == "* RINGING 1 bo\n"
  })
}

// ## Phones that come and go

test "when the person being rung replaces their connection, the next is rung before them" {
  with_one_deputy(() => {
    _ = send("hal", "CALL star vet 200 urgent colic")
    wait(20s)
    expect sign_in_on("tablet", "ann") == "OK ann client"
    expect receive("hal") == "* RINGING 1 bo"
    wait(28s)
    expect receive("tablet") == ""
    wait(3s)
    expect receive("tablet") == colic_ring
    expect receive("hal") == "* RINGING 1 ann"
  })
}

test "a new connection is rung at once if nobody else is due" {
  with_one_deputy(() => {
    expect send("bo", "QUIET 00:00 00:00") == "OK"
    _ = send("hal", "CALL star vet 200 routine colic")
    expect sign_in_on("tablet", "ann")
      == "OK ann client\n* RING 1 hal star vet 200.00 routine colic"
    expect receive("hal") == "* RINGING 1 ann"
  })
}

test "a phone that keeps replacing its connection doesn't keep a call from anyone behind it" {
  with_chain_of_two(() => {
    _ = send("hal", "CALL star vet 80 urgent cut")
    for number in 1..=4 {
      wait(20s)
      _ = sign_in_on("phone-{number}", "ann")
    }

    wait(2s)  // Cy's ring runs out.
    expect receive("hal") == "* RINGING 1 bo\n* RINGING 1 cy\n* RINGING 1 ann"
  })
}

test "two bad phones go behind everyone who has never been rung" {
  with_one_deputy(() => {
    expect send("ann", "DELEGATE ann cy all 300 2027-01-01 2027-01-31") == "OK 2"
    expect send("hal", "CALL star vet 200 urgent colic") == "* RINGING 1 ann\nOK 1"
    is_dropped = each(false, true)
    for (name, next) in [("ann", "bo"), ("bo", "cy")] {
      if is_dropped {
        close(name)
        wait(1s)
      }

      expect sign_in_on("{name}-2", name) == "OK {name} client"
      expect receive("hal") == "* RINGING 1 {next}"
    }

    expect send("cy", "HANGUP 1") == "{colic_ring}\nOK"
    expect receive("hal") == "* RINGING 1 ann"
  })
}

// Hal calls, nobody answers, and Bo connects again at each of these times. Returns each RINGING and
// WAITING that Hal gets from then on, after its time in seconds, to the nearest 5.
fn rings_as_bo_reconnects(times: [Int], until: Int) -> List<Text> {
  began = Moment.from_ms(checkpoint().at)
  _ = send("hal", "CALL star vet 200 urgent colic")
  var heard = List<Text>()
  for second in 5..=until by 5 {
    wait_until(time.format(began), 1s * second)
    if times.has(second) { _ = sign_in_on("phone-{second}", "bo") }
    wait(2s)
    for line in receive("hal").lines() { heard.push("{second} {last_words(line)}") }
  }

  heard
}

test "a phone that keeps connecting doesn't put off the owner's next turn" {
  with_one_deputy(() => {
    (times, expected) = each<(List<Int>, Str)>(
      ([75], "75 bo, 105 nobody, 120 ann, 150 bo"),
      ([110], "110 bo, 150 ann"),
      ([70, 90, 110, 130], "70 bo, 90 bo, 110 bo, 130 ann"),
    )
    expect rings_as_bo_reconnects(times, until: 150).join(", ") == "30 bo, 60 nobody, {expected}"
  })
}

test "two bad phones don't keep a call that has become urgent from someone who hung up on it" {
  with_one_deputy(() => {
    expect send("ann", "DELEGATE ann cy vet 300 2027-01-01 2027-01-31") == "OK 2"
    _ = send("hal", "CALL star vet 200 routine colic")
    for name in ["ann", "bo", "cy"] { expect send(name, "HANGUP 1").ends_with("OK") }
    expect send("hal", "URGENT 1").ends_with("* URGENT 1\n* RINGING 1 ann\nOK")
    for (name, next) in [("ann", "bo"), ("bo", "cy")] {
      expect sign_in_on("{name}-2", name) == "OK {name} client"
      expect receive("hal") == "* RINGING 1 {next}"
    }

    expect send("cy", "HANGUP 1") == "{colic_ring}\nOK"
    expect receive("hal") == "* RINGING 1 ann"
  })
}

// ## A new round, for a graver question

test "an estimate that outgrows the deputy brings in someone with more authority" {
  with_chain_of_two(() => {
    reach("cy", 1, "80")
    expect send("cy", "ESTIMATE 1 10") == "ERR forbidden"
    expect send("hal", "ESTIMATE 1 100") == "* ESTIMATE 1 100.00\nOK"
    expect send("hal", "ESTIMATE 1 100.01") == "* ESTIMATE 1 100.01\n* RINGING 1 ann\nOK"
    expect send("cy", "APPROVE 1 100").ends_with("ERR stale")
    expect send("cy", "APPROVE 1 100.01") == "ERR no_authority"
    expect send("cy", "SAY 1 that's over my limit") == "OK"
    expect send("ann", "HANGUP 1") == "* RING 1 hal star vet 100.01 routine lame\nOK"

    expect send("bo", "ANSWER 1")
      .ends_with("* SAID 1 cy that's over my limit\n* FOUND 1 bo\nOK 100.01")
    expect send("bo", "APPROVE 1 100.01").ends_with("OK")
    expect receive("cy").ends_with("* DECIDED 1 approved 100.01 bo")
    expect last_words(send("ann", "DELEGATIONS ann")) == "100.01 0.00 OK"
  })
}

test "whoever is being rung when a call becomes dearer or urgent gets a whole turn at it" {
  with_chain_of_two(() => {
    _ = send("hal", "CALL star vet 500 routine lame")
    wait(29s)
    expect send("hal", each("ESTIMATE 1 2000", "URGENT 1")).ends_with("OK")
    wait(28s)
    expect receive("hal") == ""
    expect not receive("ann").contains("STOP")
    wait(3s)
    expect receive("ann") == "* STOP 1"
    expect receive("hal") == "* WAITING 1 nobody"
  })
}

// ## A new round, when the person who was found is lost

test "the owner is rung again when the deputy who took the call spends their limit elsewhere" {
  with_bo_on_the_call(() => {
    _ = send("hal", "CALL star farrier 150 routine shoe")
    expect send("ann", "HANGUP 2").ends_with("OK")
    expect send("bo", "ANSWER 2").ends_with("OK 150.00")
    _ = receive("hal")
    expect send("bo", "APPROVE 2 150").ends_with("OK")
    expect receive("ann") == colic_ring
    expect send("hal", "SAY 1 hold on") == "* DECIDED 2 approved 150.00 bo\n* RINGING 1 ann\nOK"
    expect receive("bo") == "* SAID 1 hal hold on"
  })
}

test "the owner is rung again when she lowers the limit of the deputy who took the call" {
  with_bo_on_the_call(() => {
    expect send("ann", "LIMIT ann 1 200") == "OK"
    expect send("ann", "LIMIT ann 1 199.99") == "{colic_ring}\nOK"
    for name in ["hal", "bo"] { expect receive(name) == "* RINGING 1 ann" }
  })
}

test "the owner is rung again when the deputy's line drops or is replaced" {
  with_bo_on_the_call(() => {
    if each(true, false) {
      close("bo")
    } else {
      expect sign_in_on("tablet", "bo") == "OK bo client"
    }

    expect receive("hal") == "* LEFT 1 bo\n* RINGING 1 ann"
    expect receive("ann") == colic_ring
  })
}

test "someone who changes phones during a call is rung again on the new one" {
  with_chain_of_two(() => {
    _ = send("hal", "CALL star vet 80 routine lame")
    expect send("ann", "ANSWER 1").ends_with("OK 80.00")
    expect sign_in_on("tablet", "ann") == "OK ann client\n* RING 1 hal star vet 80.00 routine lame"
    expect receive("ann") == "BYE replaced"
    expect receive("hal").ends_with("* LEFT 1 ann\n* RINGING 1 ann")
  })
}

test "a deputy who is left with only another matter stays on the call, and the owner is rung" {
  with_bo_on_the_call(() => {
    expect send("ann", "DELEGATE ann bo feed 50 2027-01-01 2027-01-31") == "OK 2"
    expect send("ann", "REVOKE ann 1") == "{colic_ring}\nOK"
    expect send("hal", "SAY 1 hold on") == "* RINGING 1 ann\nOK"
    expect receive("bo") == "* RINGING 1 ann\n* SAID 1 hal hold on"
  })
}

test "a deputy who is revoked during a call can't decide it, and the search goes on" {
  with_chain_of_two(() => {
    reach("cy", 1, "80")
    expect send("ann", "REVOKE ann 1") == "* RING 1 hal star vet 80.00 routine lame\nOK"
    expect send("cy", "{each("APPROVE", "DENY")} 1 80") == "* LEFT 1 cy\nERR no_call"
  })
}

test "a deputy who hangs up only passes the call on" {
  with_bo_on_the_call(() => {
    expect send("bo", "HANGUP 1") == "OK"
    expect receive("hal") == "* LEFT 1 bo\n* WAITING 1 nobody"
    expect receive("ann") == ""
  })
}

// ## A new round, after a long wait

// Ann hangs up, and Bo lets it ring out. This returns within a third of a second of the WAITING.
fn exhaust_turns(urgency: Str) {
  _ = send("hal", "CALL star vet 200 {urgency} colic")
  expect send("ann", "HANGUP 1").ends_with("OK")
  expect receive("hal") == "* RINGING 1 bo"
  expect write_bytes("hal", "", 32s).bytes() == "* WAITING 1 nobody\n"
}

test "an urgent call rings everyone again after each 60 seconds of waiting" {
  with_one_deputy(() => {
    exhaust_turns("urgent")
    for _ in 0..2 {
      wait(59s)
      expect receive("hal") == ""
      wait(2s)
      expect receive("hal") == "* RINGING 1 ann"
      for name in ["ann", "bo"] { expect send(name, "HANGUP 1").ends_with("{colic_ring}\nOK") }
      expect receive("hal") == "* RINGING 1 bo\n* WAITING 1 nobody"
    }
  })
}

test "a routine call rings again after 30 minutes, but not those who hung up" {
  with_one_deputy(() => {
    exhaust_turns("routine")
    wait(30m - 2s)
    expect receive("hal") == ""
    wait(3s)
    expect receive("hal") == "* RINGING 1 bo"
    wait(31s)
    expect receive("hal") == "* WAITING 1 nobody"
    expect receive("ann") == ""
  })
}
