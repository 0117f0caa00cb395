// Approvals and denials.
import server/scenarios { count_writes_containing, power_loss, start }
import ./setups { with_chain_of_two, with_one_deputy, with_vet_deputy }
import ./steps {
  decided_at, drop_line, keep_for, last_words, reach, receive, restart, send, sign_in, sign_in_on,
}

with scenarios

test "an approval ends its call, and is saved with its charges" {
  with_chain_of_two(() => {
    reach("cy", 1, "80.25")
    expect send("hal", "APPROVE 1 80.25") == "ERR no_authority"
    expect send("ann", "APPROVE 1 80.25") == "ERR no_call"
    expect send("cy", "APPROVE 1 80") == "ERR stale"
    expect send("cy", "APPROVE 1 80.25") == "* DECIDED 1 approved 80.25 cy\nOK"
    expect send("cy", "APPROVE 1 80.25") == "ERR no_call"
    expect receive("hal") == "* DECIDED 1 approved 80.25 cy"

    power_loss()
    start([])
    _ = sign_in_on("laptop", "ann")
    expect last_words(send("laptop", "DELEGATIONS ann")) == "80.25 80.25 OK"
    listing = send("laptop", "DECISIONS ann")
    expect listing.starts_with("DECISION 1 2027-01-07T17:00:")
    expect listing.ends_with("Z approved ann>bo>cy hal star vet 80.25 routine lame\nOK")
  })
}

test "a denial costs nothing, and a deputy sees only the decisions that went through them" {
  with_chain_of_two(() => {
    reach("bo", 1, "80")
    expect send("bo", "DENY 1 80") == "* DECIDED 1 denied 80.00 bo\nOK"
    expect last_words(send("ann", "DELEGATIONS ann")) == "0.00 0.00 OK"
    for name in ["ann", "bo", "meg"] {
      expect send(name, "DECISIONS ann").contains(" denied ann>bo hal ")
    }

    expect send("cy", "DECISIONS ann") == "OK"
    expect send("ann", "DECISIONS ann 1") == "OK"
    expect send("meg", "DECISIONS bo") == "OK"
  })
}

test "the largest amounts are decided to the cent" {
  with_vet_deputy(() => {
    expect send("ann", "LIMIT ann 1 1000000000") == "OK"
    for (id, decider, verb, verdict, amount) in [
      (1, "bo", "APPROVE", "approved", 1_000),
      (2, "bo", "DENY", "denied", 999_999_000),
      (3, "ann", "APPROVE", "approved", 1_000_000_000),
    ] {
      expect send("hal", "CALL star vet {amount} urgent colic").ends_with("OK {id}")
      if decider == "bo" { expect send("ann", "HANGUP {id}").ends_with("OK") }
      expect send(decider, "ANSWER {id}").ends_with("OK {amount}.00")
      expect send(decider, "{verb} {id} {amount}")
        == "* DECIDED {id} {verdict} {amount}.00 {decider}\nOK"
    }

    expect last_words(send("ann", "DELEGATIONS ann")) == "1000.00 OK"
  })
}

// ## Words with a decision

test "a condition on a yes reaches a caller who was away, even after a restart" {
  with_one_deputy(() => {
    _ = send("hal", "CALL star vet 200 urgent colic")
    _ = keep_for(600)
    drop_line("hal")
    expect send("ann", "ANSWER 1").ends_with("OK 200.00")
    expect send("ann", "SAY 1 is he eating") == "OK unattended"
    expect send("ann", "APPROVE 1 200 no penicillin")
      == "* DECIDED 1 approved 200.00 ann\n* NOTE 1 no penicillin\nOK"

    restart(["ann", "bo"])
    for name in ["hal", "ida", "ann", "bo"] { expect sign_in(name).lines().size == 1 }
    (at, rest) = (decided_at(), "hal star vet 200.00 urgent colic\nNOTE 1 no penicillin\nOK")
    for name in ["hal", "ida", "ann"] {
      expect send(name, "CALLS") == "CALL 1 approved {at} {rest}"
      expect send(name, "DECISIONS ann") == "DECISION 1 {at} approved ann {rest}"
    }

    for line in ["CALLS", "DECISIONS ann"] { expect send("bo", line) == "OK" }
    expect count_writes_containing("is he eating") == 0
  })
}

test "a decision's words are sent only if it goes through, and only to those on the call" {
  with_one_deputy(() => {
    reach("ann", 1, "200")
    expect send("ann", "SAY 1 hello") == "OK"
    expect send("ann", "DENY 1 199 wait") == "ERR stale"
    expect receive("hal") == "* SAID 1 ann hello"

    news = "* DECIDED 1 denied 200.00 ann\n* NOTE 1 wait until morning"
    expect send("ann", "DENY 1 200 wait until morning") == "{news}\nOK"
    expect receive("hal") == news
    for name in ["bo", "meg"] { expect receive(name) == "" }
  })
}

test "a decision's words lose their extra spaces, and may not hide a direction mark" {
  with_vet_deputy(() => {
    _ = send("hal", "CALL star vet 200 urgent colic")
    expect send("ann", "ANSWER 1").ends_with("OK 200.00")
    _ = receive("hal")
    expect send("ann", "APPROVE 1 200 no\u{200F} bute") == "ERR usage"
    expect receive("hal") == ""

    news = "* DECIDED 1 approved 200.00 ann\n* NOTE 1 50 at most"
    expect send("ann", "APPROVE 1 200  50   at  most") == "{news}\nOK"
    expect receive("hal") == news
    expect send("hal", "DECISIONS ann").ends_with(" urgent colic\nNOTE 1 50 at most\nOK")
    expect send("hal", "CALLS") == "OK"
  })
}
