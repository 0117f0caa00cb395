// Several people act at the same moment.
import tasks
import server/scenarios
import ./setups { with_120_spent, with_bo_on_the_call, with_chain_of_two, with_hands_alone }
import ./steps {
  bo_answers_for_150, drop_line, hello, keep_the_call, last_words, reach, receive, send, sign_in,
}

with scenarios

// Sends each line on its connection at the same moment. Returns the replies, without the notices.
fn send_together(requests: [(Str, Str)]) -> List<Text> {
  tasks.map(requests, ((name, line)) => {
    send(name, line).lines().filter(received => not received.starts_with("* ")).join("\n")
  })
}

// ## Decisions

test "when two deputies spend one limit at once, only one succeeds" {
  with_chain_of_two(() => {
    reach("bo", 1, "250")
    reach("cy", 2, "50.01")
    replies =
      simulate(only: [], () => send_together([("bo", "APPROVE 1 250"), ("cy", "APPROVE 2 50.01")]))
    expect replies.sorted() == ["ERR no_authority", "OK"]
    (spent, ring) = if replies[0] == "OK" {
      ("250.00 0.00 OK", "* RING 2 hal star vet 50.01 routine lame")
    } else {
      ("50.01 50.01 OK", "* RING 1 hal star vet 250.00 routine lame")
    }

    expect receive("ann") == ring
    expect last_words(send("ann", "DELEGATIONS ann")) == spent
  })
}

test "when two people on a call approve it at once, it's charged once" {
  with_chain_of_two(() => {
    reach("cy", 1, "80")
    _ = send("hal", "ESTIMATE 1 200")
    expect send("ann", "HANGUP 1").ends_with("OK")
    expect send("bo", "ANSWER 1").ends_with("OK 200.00")
    _ = send("hal", "ESTIMATE 1 80")
    replies =
      simulate(only: [], () => send_together([("bo", "APPROVE 1 80"), ("cy", "APPROVE 1 80")]))
    expect replies.sorted() == ["ERR no_call", "OK"]
    spent = if replies[0] == "OK" { "80.00 0.00 OK" } else { "80.00 80.00 OK" }
    expect last_words(send("ann", "DELEGATIONS ann")) == spent
  })
}

test "an approval that crosses a new estimate is never for the new amount" {
  with_chain_of_two(() => {
    reach("bo", 1, "80")
    replies =
      simulate(only: [], () => send_together([("bo", "APPROVE 1 80"), ("hal", "ESTIMATE 1 90")]))
    spent = last_words(send("ann", "DELEGATIONS ann"))
    expect (replies == ["OK", "ERR no_call"] and spent == "80.00 0.00 OK")
      or (replies == ["ERR stale", "OK"] and spent == "0.00 0.00 OK")
  })
}

test "when an approval crosses a lower limit, only one of them goes through" {
  with_120_spent(() => {
    bo_answers_for_150()
    replies =
      simulate(only: [], () => send_together([("bo", "APPROVE 2 150"), ("ann", "LIMIT ann 1 250")]))
    first = send("ann", "DELEGATIONS ann").lines()[0].replace(" 2027-01-01 2099-12-31", "")
    expect (replies == ["OK", "ERR spent"] and first.ends_with("300.00 270.00"))
      or (replies == ["ERR no_authority", "OK"] and first.ends_with("250.00 120.00"))
  })
}

// ## Who is on a call

test "when two people go for an unattended call at once, only one gets it" {
  with_hands_alone(() => {
    _ = keep_the_call()
    drop_line("hal")
    _ = sign_in("meg")
    (rival, line) = each(("meg", "TAKE 1"), ("hal", hello("hal")))
    replies = simulate(only: [], () => send_together([("ida", "TAKE 1"), (rival, line)]))
    (winner, loser) = if replies[0] == "OK 200.00" { ("ida", rival) } else { (rival, "ida") }
    expect send(winner, "URGENT 1") == "* URGENT 1\nOK"
    expect send(loser, "URGENT 1") == "ERR no_call"
  })
}

test "words that cross a revocation reach the deputy only if they came first" {
  with_bo_on_the_call(() => {
    heard = simulate(only: [], () => {
      tasks.map([("ann", "REVOKE ann 1"), ("hal", "SAY 1 hi")], ((name, line)) => send(name, line))
    })

    _ = send("hal", "SAY 1 private")
    expected = if heard[1].starts_with("OK") {
      "* SAID 1 hal hi\n* LEFT 1 bo"
    } else {
      "* LEFT 1 bo"
    }

    expect receive("bo") == expected
  })
}

// A call that the old connection places in time is ended by the new one.
test "a command that crosses a new sign-in isn't run for the connection that was replaced" {
  with_chain_of_two(() => {
    _ = simulate(only: [], () => send_together([
      ("tablet", hello("hal")),
      ("hal", "CALL star vet 80 routine lame"),
    ]))

    expect send("tablet", "SAY 1 hello?") == "ERR no_call"
  })
}
