// Who gets onto a call, who hears it, and how they leave it.
import server/scenarios { close, count_writes_containing, wait }
import ./setups {
  with_bo_on_the_call, with_chain_of_two, with_hands_alone, with_one_deputy, with_vet_deputy,
}
import ./steps {
  abscess, bo_answers, colic_ring, drop_line, last_words, reach, receive, send, set_clock, sign_in,
}

with scenarios

// ## Answering late

test "the owner can pick up a call that became urgent after they passed it on" {
  with_one_deputy(() => {
    _ = send("hal", "CALL star vet 200 routine colic")
    expect send("ann", "HANGUP 1").ends_with("OK")
    expect send("hal", "URGENT 1").ends_with("OK")
    expect send("cy", "ANSWER 1") == "ERR no_call"
    expect send("ann", "ANSWER 1") == "* FOUND 1 ann\nOK 200.00"
    expect receive("bo").ends_with("* URGENT 1\n* STOP 1")
    expect send("bo", "ANSWER 1") == "ERR no_call"
  })
}

test "someone may answer after quiet hours or a dropped line ended their ring" {
  with_one_deputy(() => {
    _ = send("hal", "CALL star vet 200 routine colic")
    if each(true, false) {
      expect send("ann", "QUIET 00:00 00:00").ends_with("* STOP 1\nOK")
    } else {
      close("ann")
      expect receive("hal") == "* RINGING 1 bo"
      expect sign_in("ann") == "OK ann client"
    }

    expect send("ann", "ANSWER 1") == "* FOUND 1 ann\nOK 200.00"
  })
}

test "someone who was rung has no authority while the estimate is beyond them" {
  with_one_deputy(() => {
    _ = send("hal", "CALL star vet 200 routine colic")
    expect send("ann", "HANGUP 1").ends_with("OK")
    _ = send("hal", "ESTIMATE 1 400")
    expect send("bo", "ANSWER 1").ends_with("* STOP 1\nERR no_authority")
    _ = send("hal", "ESTIMATE 1 300")
    expect send("bo", "ANSWER 1") == "* FOUND 1 bo\nOK 300.00"
  })
}

// ## The owner joining a deputy

test "the owner can join a deputy who has taken the call, and either may decide" {
  with_bo_on_the_call(() => {
    wait(2m)
    expect send("ann", "ANSWER 1") == "* FOUND 1 ann\nOK 200.00"
    for name in ["hal", "bo"] { expect receive(name) == "* JOINED 1 ann\n* FOUND 1 ann" }
    expect send("ann", "ANSWER 1") == "ERR no_call"

    (decider, spent) = each(("ann", "0.00"), ("bo", "200.00"))
    expect send(decider, "APPROVE 1 200") == "* DECIDED 1 approved 200.00 {decider}\nOK"
    expect last_words(send(decider, "DELEGATIONS ann")) == "{spent} OK"
  })
}

test "an owner who joins a deputy and leaves again leaves the call with them" {
  with_bo_on_the_call(() => {
    expect send("ann", "ANSWER 1").ends_with("OK 200.00")
    if each(true, false) { expect send("ann", "HANGUP 1") == "OK" } else { drop_line("ann") }
    for name in ["hal", "bo"] {
      expect receive(name) == "* JOINED 1 ann\n* FOUND 1 ann\n* LEFT 1 ann\n* FOUND 1 bo"
    }
  })
}

test "an owner who joins a deputy hears their talk, and can take them off and decide alone" {
  with_vet_deputy(() => {
    _ = send("hal", "CALL star vet 200 urgent colic")
    expect send("ann", "HANGUP 1").ends_with("OK")
    expect send("bo", "ANSWER 1").ends_with("OK 200.00")
    expect send("bo", "SAY 1 go ahead") == "OK"
    expect send("ann", "ANSWER 1") == "* SAID 1 bo go ahead\n* FOUND 1 ann\nOK 200.00"
    for name in ["hal", "bo"] { _ = receive(name) }

    expect send("ann", "REVOKE ann 1") == "* LEFT 1 bo\nOK"
    for name in ["hal", "bo"] { expect receive(name) == "* LEFT 1 bo" }

    news = "* DECIDED 1 denied 200.00 ann\n* NOTE 1 wait"
    expect send("ann", "DENY 1 200 wait") == "{news}\nOK"
    expect receive("hal") == news
    expect receive("bo") == ""
  })
}

test "an owner who was never rung can't join a deputy" {
  with_hands_alone(() => {
    _ = send("hal", "CALL {abscess}")
    bo_answers()
    expect sign_in("ann") == "OK ann client"
    expect send("ann", "ANSWER 1") == "ERR no_call"
  })
}

// ## Talk

test "only the people on a call hear it, and whoever joins hears what they missed" {
  with_chain_of_two(() => {
    _ = send("hal", "CALL star vet 80 routine lame")
    expect send("hal", "SAY 1 left fore, since this morning") == "OK"
    expect send("ann", "SAY 1 hello?") == "* RING 1 hal star vet 80.00 routine lame\nERR no_call"
    expect send("meg", "SAY 1 hello?") == "ERR no_call"
    expect send("ann", "ANSWER 1")
      == "* SAID 1 hal left fore, since this morning\n* FOUND 1 ann\nOK 80.00"
    expect send("ann", "SAY 1 ask Bo") == "OK"
    expect receive("hal").ends_with("* SAID 1 ann ask Bo")

    expect send("ann", "HANGUP 1") == "OK"
    expect send("hal", "SAY 1 will do").ends_with("OK")
    for name in ["ann", "cy", "meg"] { expect receive(name) == "" }
    expect receive("bo") == "* RING 1 hal star vet 80.00 routine lame"
  })
}

// Ann has left the call, Bo is on it, Cy was never rung, and Meg manages the stable.
test "nothing that an outsider is sent depends on what has been said" {
  with_chain_of_two(() => {
    _ = send("hal", "CALL star vet 80 routine lame")
    for line in ["ANSWER 1", "HANGUP 1"] { expect send("ann", line).contains("OK") }
    expect send("bo", "ANSWER 1").ends_with("OK 80.00")
    for _ in 0..each(0, 1, 51) { _ = send("bo", "SAY 1 {"secret ".repeat(100)}") }

    for name in ["ann", "cy", "meg"] {
      for line in [
        "ANSWER 1", "SAY 1 hi", "HANGUP 1", "ESTIMATE 1 9", "URGENT 1", "APPROVE 1 80", "DENY 1 9",
        "KEEP 1 5",
      ] {
        may_join = name == "ann" and line == "ANSWER 1"
        if not may_join { expect send(name, line) == "ERR no_call" }
        expect send(name, line.replace(" 1", " 2")) == "ERR no_call"
      }
    }

    expect send("meg", "WHO star vet 80")
      == "PERSON ann ready\nPERSON bo ready\nPERSON cy ready\nOK"

    for name in ["ann", "meg"] {
      expect send(name, "CALLS") == "CALL 1 open - hal star vet 80.00 routine lame\nOK"
    }

    // Being rung isn't being on the call, and a decision doesn't keep the talk.
    _ = send("hal", "ESTIMATE 1 400")
    _ = send("bo", "SAY 1 secret")
    expect receive("ann") == "* RING 1 hal star vet 400.00 routine lame"
    _ = send("hal", "ESTIMATE 1 80")
    expect send("bo", "APPROVE 1 80").ends_with("OK")
    expect receive("ann") == "* ESTIMATE 1 80.00\n* STOP 1"
    for name in ["ann", "meg"] {
      listing = send(name, "DECISIONS ann")
      expect listing.starts_with("DECISION 1 ") and listing.lines().size == 2
      expect listing.ends_with("Z approved ann>bo hal star vet 80.00 routine lame\nOK")
    }

    expect receive("cy") == ""
    expect count_writes_containing("secret") == 0
  })
}

// ## Deputies who are cut off

test "a revoked deputy is taken off the call, and can't hear it, speak on it or join it again" {
  with_bo_on_the_call(() => {
    expect send("ann", "REVOKE ann 1") == "{colic_ring}\nOK"
    expect send("hal", "SAY 1 private") == "* LEFT 1 bo\n* RINGING 1 ann\nOK"
    expect receive("bo") == "* LEFT 1 bo"
    expect send("bo", "SAY 1 hello") == "ERR no_call"
    expect send("bo", "ANSWER 1") == "ERR no_authority"
  })
}

test "a deputy is taken off the call within a second of the midnight that ends their authority" {
  with_one_deputy(() => {
    expect send("ann", "DELEGATE ann cy all 100 2027-01-01 2027-01-07") == "OK 2"
    _ = send("hal", "CALL star vet 80 urgent cut")
    for name in ["ann", "bo"] { expect send(name, "HANGUP 1").ends_with("OK") }
    expect send("cy", "ANSWER 1").ends_with("OK 80.00")
    _ = receive("hal")

    set_clock("2027-01-07T23:59:50-05:00")
    wait(9s)
    expect receive("cy") == ""
    wait(1.6s)
    expect receive("cy") == "* LEFT 1 cy"
    expect receive("hal") == "* LEFT 1 cy\n* RINGING 1 ann"
    expect receive("ann") == "* RING 1 hal star vet 80.00 urgent cut"
  })
}

test "a revocation takes off all whom it cuts off, but not the caller, nor from other owners' calls" {
  with_chain_of_two(() => {
    reach("cy", 1, "80")
    _ = send("hal", "ESTIMATE 1 200")
    expect send("ann", "HANGUP 1").ends_with("OK")
    expect send("bo", "ANSWER 1").ends_with("OK 200.00")
    expect send("bo", "DELEGATE ann hal all 1 2027-01-01 2027-01-31") == "OK 3"

    expect send("meg", "BOARD moon meg") == "OK"
    expect send("meg", "DELEGATE meg bo all 5 2027-01-01 2027-01-31") == "OK 1"
    _ = send("hal", "CALL moon vet 5 routine cut")
    expect send("meg", "HANGUP 2").ends_with("OK")
    expect send("bo", "ANSWER 2").ends_with("OK 5.00")
    for name in ["hal", "cy"] { _ = receive(name) }

    expect send("ann", "REVOKE ann 1").ends_with("OK")
    expect send("hal", "SAY 1 private") == "* LEFT 1 cy\n* LEFT 1 bo\n* RINGING 1 ann\nOK"
    expect send("hal", "SAY 2 hello") == "OK"
    expect receive("cy") == "* LEFT 1 cy"
    expect receive("bo") == "* LEFT 1 cy\n* LEFT 1 bo\n* SAID 2 hal hello"
  })
}

// ## Ending a call with no decision

test "only the caller's hanging up ends a call" {
  with_chain_of_two(() => {
    _ = send("hal", "CALL star vet 80 routine lame")
    expect send("meg", "HANGUP 1") == "ERR no_call"
    expect send("hal", "HANGUP 1") == "* ENDED 1 hangup\nOK"
    expect send("ann", "ANSWER 1").ends_with("* STOP 1\nERR no_call")
  })
}

test "a horse's leaving ends all of its calls, and no others" {
  with_chain_of_two(() => {
    for line in ["BOARD moon ann", "BOARD dusty bo"] { expect send("meg", line) == "OK" }
    for horse in ["star", "moon", "dusty", "star"] {
      _ = send("hal", "CALL {horse} vet 80 routine lame")
    }

    expect send("meg", "UNBOARD star") == "OK"
    expect receive("hal") == "* ENDED 1 unboarded\n* ENDED 4 unboarded"
    expect send("ann", "ANSWER 2").ends_with("OK 80.00")
    expect send("bo", "ANSWER 3").ends_with("OK 80.00")
  })
}
