// These tests run the real main on a simulated network, disk and clock.
import tasks
import time
import server/scenarios {
  checkpoint, close, count_writes_containing, move_clock, power_loss, set_disk_fault, start, wait,
  write_bytes, write_file,
}
import ./scenes/setups {
  listing_with_limits, with_120_spent, with_bo_on_the_call, with_chain_of_two, with_hands_alone,
  with_one_deputy,
}
import ./scenes/steps {
  abscess, bo_answers, bo_answers_for_150, decided_at, drop_line, hello, keep_for, keep_the_call,
  last_words, reach, receive, restart, send, set_clock, sign_in, sign_in_on, wait_until,
}

with scenarios

pub const people_file = """
  meg 2 meg-0123456789abcdef
  hal 1 hal-0123456789abcdef
  ida 1 ida-0123456789abcdef
  ann 0 ann-0123456789abcdef
  bo 0 bo-0123456789abcdef
  cy 0 cy-0123456789abcdef

  """

pub fn with_server(scenario: fn()) {
  scenarios.run(
    main,
    settings: ["--listen", "127.0.0.1:8090", "--people", "people", "--zone", "America/New_York"],
    files: [("people", people_file)],
    scenario,
  )
}

// ## Kept calls

test "only its caller keeps a call, and only those on it are told" {
  with_hands_alone(() => {
    _ = keep_the_call()
    bo_answers()
    expect send("ida", "KEEP 1 5") == "ERR no_call"
    expect send("bo", "KEEP 1 5") == "ERR forbidden"
    for line in ["KEEP 1 0", "KEEP 1 4321"] { expect send("hal", line) == "ERR usage" }

    _ = send("hal", "ESTIMATE 1 400")
    expect sign_in("ann").contains("* RING 1")
    for name in ["hal", "bo"] { _ = receive(name) }
    deadline = keep_for(4_320)
    expect receive("bo") == "* KEPT 1 {deadline}"
    for name in ["ann", "ida"] { expect receive(name) == "" }
  })
}

test "a kept call ends at its latest deadline, and nothing is spent" {
  with_hands_alone(() => {
    _ = keep_the_call()
    if each(true, false) { _ = keep_for(1) }
    deadline = keep_for(each(1, 2))
    bo_answers()
    wait_until(deadline, -300ms)
    expect receive("bo") == ""
    for name in ["bo", "hal"] { expect receive(name) == "* ENDED 1 expired" }
    expect send("bo", "APPROVE 1 200") == "ERR no_call"
    expect last_words(send("bo", "DELEGATIONS ann")) == "0.00 OK"
    expect send("ida", "CALLS") == "CALL 1 expired {deadline} hal {abscess}\nOK"
  })
}

// ## While the caller is away

test "a caller who returns is back on their kept call, and hears what they missed" {
  with_hands_alone(() => {
    _ = keep_the_call()
    bo_answers()
    close("hal")
    expect receive("bo") == "* LEFT 1 hal"
    expect send("bo", "SAY 1 which foot") == "OK unattended"
    expect sign_in("hal") == "OK hal hand\n* JOINED 1 hal\n* SAID 1 bo which foot"
    expect receive("bo") == "* JOINED 1 hal"
    expect send("hal", "HANGUP 1") == "* ENDED 1 hangup\nOK"
  })
}

test "a caller's new connection leaves and returns, which ends only the calls that aren't kept" {
  with_hands_alone(() => {
    _ = keep_the_call()
    bo_answers()
    _ = send("hal", "CALL star feed 20 routine hay")
    expect send("bo", "ANSWER 2").ends_with("OK 20.00")
    expect sign_in_on("tablet", "hal") == "OK hal hand\n* JOINED 1 hal"
    expect receive("bo") == "* ENDED 2 dropped\n* LEFT 1 hal\n* JOINED 1 hal"
  })
}

test "a caller who comes back as a client isn't on the call, and can do nothing with it" {
  with_hands_alone(() => {
    expect sign_in("ann") == "OK ann client"
    expect send("ann", "DELEGATE ann hal all 300 2027-01-01 2027-01-31") == "OK 2"
    drop_line("ann")
    _ = keep_the_call()
    bo_answers()
    write_file("people", people_file.replace("hal 1", "hal 0"))
    wait(3s)
    expect receive("hal") == "BYE unauthorized"
    expect sign_in_on("tablet", "hal") == "OK hal client"
    expect send("bo", "SAY 1 private") == "* LEFT 1 hal\nOK unattended"
    expect send("bo", "HANGUP 1") == "OK"
    for line in [
      "SAY 1 hi", "HANGUP 1", "KEEP 1 5", "ESTIMATE 1 9", "URGENT 1", "ANSWER 1", "APPROVE 1 200",
    ] {
      expect send("tablet", line) == "ERR no_call"
    }
  })
}

// ## Restarts

test "a kept call survives a restart as it was last revised, and one that isn't kept doesn't" {
  with_hands_alone(() => {
    deadline = keep_the_call()
    for line in ["ESTIMATE 1 450", "URGENT 1", "CALL star feed 20 routine hay"] {
      expect send("hal", line).contains("OK")
    }

    rest = "{deadline} hal star vet 450.00 urgent abscess"
    expect send("ida", "CALLS")
      == "CALL 1 kept {rest}\nCALL 2 open - hal star feed 20.00 routine hay\nOK"

    restart(["hal", "ida"])
    expect sign_in("ida") == "OK ida hand"
    expect send("ida", "CALLS") == "CALL 1 unattended {rest}\nOK"
    expect sign_in("bo") == "OK bo client"
    expect sign_in("ann") == "OK ann client\n* RING 1 hal star vet 450.00 urgent abscess"
    expect send("ida", "CALL star feed 20 routine hay").ends_with("OK 3")
  })
}

test "after a restart nobody is on a kept call or counts as rung, and its talk is gone" {
  with_hands_alone(() => {
    deadline = keep_the_call()
    bo_answers()
    expect send("bo", "SAY 1 secret") == "OK"
    _ = send("hal", "ESTIMATE 1 450")
    expect count_writes_containing("secret") == 0

    restart(["hal", "bo"])
    expect sign_in("hal") == "OK hal hand\n* JOINED 1 hal"
    expect sign_in("bo") == "OK bo client"
    for line in ["SAY 1 hi", "ANSWER 1"] { expect send("bo", line) == "ERR no_call" }
    set_clock(deadline)
    wait(1s)
    expect receive("hal") == "* ENDED 1 expired"
  })
}

// ## Taking over

test "a hand takes over an unattended call, and its former caller is like anyone else" {
  with_hands_alone(() => {
    _ = keep_the_call()
    drop_line("hal")
    expect send("ida", "TAKE 1") == "* JOINED 1 ida\nOK 200.00"
    expect sign_in("hal") == "OK hal hand"
    for line in ["ESTIMATE 1 250", "TAKE 1"] { expect send("hal", line) == "ERR no_call" }
    expect send("ida", "ESTIMATE 1 250") == "* ESTIMATE 1 250.00\nOK"
    expect sign_in("ann") == "OK ann client\n* RING 1 ida star vet 250.00 routine abscess"
    expect send("ann", "ANSWER 1") == "* FOUND 1 ann\nOK 250.00"
    expect send("ann", "DENY 1 250") == "* DECIDED 1 denied 250.00 ann\nOK"
    expect send("ann", "CALLS")
      == "CALL 1 denied {decided_at()} ida star vet 250.00 routine abscess\nOK"
    expect send("ann", "DECISIONS ann")
      .ends_with("denied ann ida star vet 250.00 routine abscess\nOK")
  })
}

test "whoever takes a call over joins those on it, hears its talk, and has it after a restart" {
  with_hands_alone(() => {
    _ = keep_the_call()
    bo_answers()
    for id in 1..=2 {
      expect send("ida", "TAKE {id}") == "ERR no_call"
      expect send("bo", "TAKE {id}") == "ERR forbidden"
    }

    expect send("hal", "SAY 1 vet comes at nine") == "OK"
    drop_line("hal")
    expect send("bo", "TAKE 1") == "* SAID 1 hal vet comes at nine\n* LEFT 1 hal\nERR forbidden"
    expect sign_in("meg") == "OK meg manager"
    expect send("meg", "TAKE 1") == "* JOINED 1 meg\n* SAID 1 hal vet comes at nine\nOK 200.00"
    expect receive("bo") == "* JOINED 1 meg"

    restart(["meg"])
    expect sign_in("hal") == "OK hal hand"
    expect sign_in("meg") == "OK meg manager\n* JOINED 1 meg"
  })
}

// Ann has also let Ida spend 300.00.
fn with_ida_a_deputy(scenario: fn()) {
  with_hands_alone(() => {
    _ = sign_in("ann")
    expect send("ann", "DELEGATE ann ida all 300 2027-01-01 2027-01-31") == "OK 2"
    drop_line("ann")
    scenario()
  })
}

test "taking a call over stops one's own ring, and the search goes on" {
  with_ida_a_deputy(() => {
    _ = keep_the_call()
    drop_line("hal")
    expect receive("ida") == "* RING 1 hal {abscess}"
    expect send("ida", "TAKE 1") == "* STOP 1\n* JOINED 1 ida\n* WAITING 1 nobody\nOK 200.00"
    expect send("ida", "ANSWER 1") == "ERR no_call"
  })
}

test "someone who has ever answered a call can't take it over, even after a restart" {
  with_ida_a_deputy(() => {
    _ = send("hal", "CALL star vet 200 routine abscess")
    is_kept_first = each(true, false)
    if is_kept_first { _ = keep_for(600) }
    for line in ["ANSWER 1", "HANGUP 1"] { expect send("ida", line).contains("OK") }
    _ = receive("hal")
    if not is_kept_first { _ = keep_for(600) }
    expect send("ida", "TAKE 1") == "ERR no_call"
    drop_line("hal")
    expect send("ida", "TAKE 1") == "ERR forbidden"

    restart(["ida"])
    expect sign_in("ida") == "OK ida hand\n* RING 1 hal {abscess}"
    expect send("ida", "TAKE 1") == "ERR forbidden"
  })
}

test "someone with 20 calls can't take another over" {
  with_hands_alone(() => {
    _ = keep_the_call()
    for id in 2..=21 {
      expect send("ida", "CALL star feed 20 routine hay").ends_with("OK {id}")
    }

    expect send("ida", "TAKE 1") == "ERR no_call"
    drop_line("hal")
    expect send("ida", "TAKE 1") == "ERR full"
    _ = send("ida", "HANGUP 2")
    expect send("ida", "TAKE 1").ends_with("OK 200.00")
    expect send("ida", "CALL star feed 20 routine hay") == "ERR full"
  })
}

// ## The board

test "an unattended call is rung, answered and approved, and the board shows it" {
  with_hands_alone(() => {
    deadline = keep_the_call()
    expect send("hal", "SAY 1 vet comes at nine") == "OK"
    drop_line("hal")
    expect send("ida", "CALLS") == "CALL 1 unattended {deadline} hal {abscess}\nOK"
    expect sign_in("bo") == "OK bo client\n* RING 1 hal {abscess}"
    expect send("bo", "ANSWER 1") == "* SAID 1 hal vet comes at nine\n* FOUND 1 bo\nOK 200.00"
    expect send("bo", "APPROVE 1 200") == "* DECIDED 1 approved 200.00 bo\nOK"
    expect last_words(send("bo", "DELEGATIONS ann")) == "200.00 OK"

    expect sign_in("hal") == "OK hal hand"
    expect sign_in("ann") == "OK ann client"
    listing = "CALL 1 approved {decided_at()} hal {abscess}\nOK"
    for name in ["hal", "ann"] { expect send(name, "CALLS") == listing }
    expect send("bo", "CALLS") == "OK"
  })
}

test "a kept call stays ended as it first ended, and is listed for 7 days" {
  with_hands_alone(() => {
    _ = keep_the_call()
    bo_answers()
    _ = sign_in("meg")
    (name, line, status) = each(
      ("bo", "APPROVE 1 200", "approved"),
      ("bo", "DENY 1 200", "denied"),
      ("hal", "HANGUP 1", "hangup"),
      ("meg", "UNBOARD star", "unboarded"),
    )
    ended = Moment.from_ms(checkpoint().at)
    expect send(name, line).ends_with("OK")
    listing = send("ida", "CALLS")
    at = listing.words().list()[3]
    expect listing == "CALL 1 {status} {at} hal {abscess}\nOK"
    expect time.parse(at) is some(moment) and (moment - ended).abs() < 100ms

    restart(["hal", "ida"], downtime: 7 * 24h - 1m)
    expect sign_in("hal") == "OK hal hand"
    expect send("hal", "CALLS") == listing
    wait(1m)
    expect send("hal", "CALLS") == "OK"

    // Its record is gone, and not just hidden.
    wait(1s)
    move_clock(-1h)
    expect send("hal", "CALLS") == "OK"
  })
}

test "a call whose deadline passes while the relay is down has expired, and rings nobody" {
  with_hands_alone(() => {
    deadline = keep_the_call()
    restart(["hal", "ida"], downtime: 11h)
    for name in ["ann", "bo", "hal"] { expect sign_in(name).lines().size == 1 }
    listing = "CALL 1 expired {deadline} hal {abscess}\nOK"
    expect send("ann", "CALLS") == listing

    set_clock(deadline)
    move_clock(7 * 24h - 5s)
    wait(2s)
    expect send("ann", "CALLS") == listing
    wait(3s)
    expect send("ann", "CALLS") == "OK"
  })
}

test "a call that expired over 7 days before a restart is never listed, and is forgotten" {
  with_hands_alone(() => {
    _ = keep_the_call()
    restart(["hal", "ida"], downtime: 8 * 24h)
    _ = sign_in("hal")
    expect send("hal", "CALLS") == "OK"
    wait(3s)
    move_clock(-48h)
    expect send("hal", "CALLS") == "OK"
  })
}

test "an expired call stays so when the clock is set back, even after a restart" {
  with_hands_alone(() => {
    deadline = keep_the_call()
    move_clock(11h)
    listing = "CALL 1 expired {deadline} hal {abscess}\nOK"
    expect send("ida", "CALLS") == listing
    restart(["hal", "ida"], downtime: -11h)
    expect sign_in("hal") == "OK hal hand"
    expect send("hal", "CALLS") == listing
  })
}

test "the board goes by id, and shows a client the calls placed while they owned the horse" {
  with_one_deputy(() => {
    _ = keep_the_call()
    for line in ["UNBOARD star", "BOARD star cy"] { expect send("meg", line) == "OK" }
    for id in 2..=4 {
      expect send("hal", "CALL star feed 20 routine hay").ends_with("OK {id}")
    }

    for line in ["KEEP 3 5", "HANGUP 3", "HANGUP 4"] { expect send("hal", line).ends_with("OK") }
    for (name, expected) in [
      ("meg", "1 unboarded,2 open,3 hangup"),
      ("ann", "1 unboarded"),
      ("cy", "2 open,3 hangup"),
      ("bo", ""),
    ] {
      calls = send(name, "CALLS").lines().filter(line => line.starts_with("CALL "))
      expect calls.map(line => line.words().list()[1..3].join(" ")).join(",") == expected
    }
  })
}

// ## Races and failures

// Sends each line on its connection at the same moment. Returns the replies, without the notices.
fn send_together(requests: [(Str, Str)]) -> List<Text> {
  tasks.map(requests, ((name, line)) => {
    send(name, line).lines().filter(received => not received.starts_with("* ")).join("\n")
  })
}

test "when two deputies spend one limit at once, only one succeeds" {
  with_chain_of_two(() => {
    reach("bo", 1, "250")
    reach("cy", 2, "50.01")
    replies =
      simulate(only: [], () => send_together([("bo", "APPROVE 1 250"), ("cy", "APPROVE 2 50.01")]))
    expect replies.sorted() == ["ERR no_authority", "OK"]
    (spent, ring) = if replies[0] == "OK" {
      ("250.00 0.00 OK", "* RING 2 hal star vet 50.01 routine lame")
    } else {
      ("50.01 50.01 OK", "* RING 1 hal star vet 250.00 routine lame")
    }

    expect receive("ann") == ring
    expect last_words(send("ann", "DELEGATIONS ann")) == spent
  })
}

test "an approval that crosses a new estimate is never for the new amount" {
  with_chain_of_two(() => {
    reach("bo", 1, "80")
    replies =
      simulate(only: [], () => send_together([("bo", "APPROVE 1 80"), ("hal", "ESTIMATE 1 90")]))
    spent = last_words(send("ann", "DELEGATIONS ann"))
    expect (replies == ["OK", "ERR no_call"] and spent == "80.00 0.00 OK")
      or (replies == ["ERR stale", "OK"] and spent == "0.00 0.00 OK")
  })
}

test "when an approval crosses a lower limit, only one of them goes through" {
  with_120_spent(() => {
    bo_answers_for_150()
    replies =
      simulate(only: [], () => send_together([("bo", "APPROVE 2 150"), ("ann", "LIMIT ann 1 250")]))
    first = send("ann", "DELEGATIONS ann").lines()[0].replace(" 2027-01-01 2099-12-31", "")
    expect (replies == ["OK", "ERR spent"] and first.ends_with("300.00 270.00"))
      or (replies == ["ERR no_authority", "OK"] and first.ends_with("250.00 120.00"))
  })
}

test "whatever fails, a limit that got its OK is kept, and nothing else changes" {
  with_120_spent(() => {
    reply = simulate(() => send("ann", "LIMIT ann 1 250"))

    power_loss()
    start([])
    _ = sign_in_on("laptop", "ann")
    listing = send("laptop", "DELEGATIONS ann")
    expect listing == listing_with_limits("250.00", "200.00")
      or (listing == listing_with_limits("300.00", "200.00") and not reply.starts_with("OK"))
  })
}

test "when two people go for an unattended call at once, only one gets it" {
  with_hands_alone(() => {
    _ = keep_the_call()
    drop_line("hal")
    _ = sign_in("meg")
    (rival, line) = each(("meg", "TAKE 1"), ("hal", hello("hal")))
    replies = simulate(only: [], () => send_together([("ida", "TAKE 1"), (rival, line)]))
    (winner, loser) = if replies[0] == "OK 200.00" { ("ida", rival) } else { (rival, "ida") }
    expect send(winner, "URGENT 1") == "* URGENT 1\nOK"
    expect send(loser, "URGENT 1") == "ERR no_call"
  })
}

test "words that cross a revocation reach the deputy only if they came first" {
  with_bo_on_the_call(() => {
    heard = simulate(only: [], () => {
      tasks.map([("ann", "REVOKE ann 1"), ("hal", "SAY 1 hi")], ((name, line)) => send(name, line))
    })

    _ = send("hal", "SAY 1 private")
    expected = if heard[1].starts_with("OK") {
      "* SAID 1 hal hi\n* LEFT 1 bo"
    } else {
      "* LEFT 1 bo"
    }

    expect receive("bo") == expected
  })
}

// A call that the old connection places in time is ended by the new one.
test "a command that crosses a new sign-in isn't run for the connection that was replaced" {
  with_chain_of_two(() => {
    _ = simulate(only: [], () => send_together([
      ("tablet", hello("hal")),
      ("hal", "CALL star vet 80 routine lame"),
    ]))

    expect send("tablet", "SAY 1 hello?") == "ERR no_call"
  })
}

test "whatever fails, an approval is saved whole or not at all, and one that was heard is kept" {
  with_chain_of_two(() => {
    reach("cy", 1, "80")
    heard = simulate(() => send("cy", "APPROVE 1 80") + receive("hal"))

    _ = sign_in_on("laptop", "ann")
    spent = last_words(send("laptop", "DELEGATIONS ann"))
    decisions = last_words(send("laptop", "DECISIONS ann"))
    was_saved = spent == "80.00 80.00 OK" and decisions == "lame OK"
    was_dropped = spent == "0.00 0.00 OK" and decisions == "OK"
    expect was_saved or (was_dropped and not heard.contains("DECIDED"))
  })
}

test "while an approval is on its way to the disk, nobody is told of it or can look it up" {
  with_chain_of_two(() => {
    reach("cy", 1, "80")
    set_disk_fault(:slow(5s))
    heard = tasks.map(["cy", "hal", "ann", "bo"], name => {
      if name != "cy" { wait(200ms) }
      line = match name {
        "cy" => "APPROVE 1 80"
        "hal" => "SAY 1 well?"
        "ann" => "DECISIONS ann"
        else => "DELEGATIONS ann"
      }

      write_bytes(name, "{line}\n", 1s).bytes().utf8_lossy()
    })

    expect heard.map(last_words) == ["", "", "OK", "0.00 0.00 OK"]
    set_disk_fault(:ok)
    wait(30s)
    expect receive("hal") == "* DECIDED 1 approved 80.00 cy\nERR no_call"
  })
}

test "a call that's approved just in time is never listed as expired, however slow the disk" {
  with_hands_alone(() => {
    _ = keep_the_call()
    deadline = keep_for(1)
    bo_answers()
    wait_until(deadline, -1s)
    set_disk_fault(:slow(3s))
    _ = write_bytes("bo", "APPROVE 1 200\n", 1.5s)
    expect send("ida", "CALLS").starts_with("CALL 1 approved ")
  })
}

test "whatever fails, a call that anyone was told is kept is still there" {
  with_hands_alone(() => {
    _ = send("hal", "CALL star vet 200 routine abscess")
    bo_answers()
    heard = simulate(() => send("hal", "KEEP 1 600") + " " + receive("bo"))

    power_loss()
    start([])
    _ = sign_in_on("laptop", "ann")
    listing = send("laptop", "CALLS")
    if heard.cut_text("* KEPT 1 ").1 is some(rest) {
      expect listing == "CALL 1 unattended {rest.words().list()[0]} hal {abscess}\nOK"
    } else {
      expect listing == "OK" or listing.starts_with("CALL 1 unattended ")
    }
  })
}

test "whatever fails, a kept call is approved and charged, or is still open and costs nothing" {
  with_hands_alone(() => {
    _ = keep_the_call()
    bo_answers()
    heard = simulate(() => send("bo", "APPROVE 1 200") + receive("hal"))

    power_loss()
    start([])
    _ = sign_in_on("laptop", "ann")
    outcome =
      (send("laptop", "CALLS").words().list()[2], last_words(send("laptop", "DELEGATIONS ann")))
    expect outcome == ("approved", "200.00 OK")
      or (outcome == ("unattended", "0.00 OK") and not heard.contains("DECIDED"))
  })
}

test "when two people on a call approve it at once, it's charged once" {
  with_chain_of_two(() => {
    reach("cy", 1, "80")
    _ = send("hal", "ESTIMATE 1 200")
    expect send("ann", "HANGUP 1").ends_with("OK")
    expect send("bo", "ANSWER 1").ends_with("OK 200.00")
    _ = send("hal", "ESTIMATE 1 80")
    replies =
      simulate(only: [], () => send_together([("bo", "APPROVE 1 80"), ("cy", "APPROVE 1 80")]))
    expect replies.sorted() == ["ERR no_call", "OK"]
    spent = if replies[0] == "OK" { "80.00 0.00 OK" } else { "80.00 80.00 OK" }
    expect last_words(send("ann", "DELEGATIONS ann")) == spent
  })
}

test "with a full disk nothing is approved, but people can still talk, come and go" {
  with_chain_of_two(() => {
    reach("cy", 1, "80")
    set_disk_fault(:full)
    expect send("cy", "APPROVE 1 80") == "ERR unavailable"
    expect send("cy", "SAY 1 that didn't work") == "OK"
    close("cy")
    expect receive("hal") == "* SAID 1 cy that didn't work\n* LEFT 1 cy\n* RINGING 1 ann"
    for name in ["ann", "bo"] { expect send(name, "HANGUP 1").ends_with("OK") }
    expect sign_in("cy").contains("* RING 1")

    set_disk_fault(:ok)
    _ = send("cy", "ANSWER 1")
    expect send("cy", "APPROVE 1 80") == "* DECIDED 1 approved 80.00 cy\nOK"
  })
}

test "with a full disk a kept call still expires, and holds up no other" {
  with_hands_alone(() => {
    _ = keep_the_call()
    deadline = keep_for(1)
    bo_answers()
    _ = send("hal", "CALL star feed 400 routine hay")
    set_disk_fault(:full)
    expect send("hal", "KEEP 1 600") == "ERR unavailable"
    wait_until(deadline, 500ms)
    expect receive("bo") == "* ENDED 1 expired"
    expect sign_in("ann") == "OK ann client\n* RING 2 hal star feed 400.00 routine hay"
    expect send("hal", "SAY 2 hello") == "* ENDED 1 expired\n* RINGING 2 ann\nOK"
    expect send("ida", "CALLS").starts_with("CALL 1 expired {deadline} hal {abscess}\nCALL 2 open")
  })
}

test "a line that drops while the disk is failing leaves its call once the disk is back" {
  with_chain_of_two(() => {
    reach("bo", 1, "80")
    set_disk_fault(:error)
    expect send("ann", "QUIET 01:00 02:00") == "ERR uncertain"
    close("bo")
    wait(5s)
    set_disk_fault(:ok)
    wait(20s)
    expect receive("hal") == "* LEFT 1 bo\n* RINGING 1 ann"
  })
}

// Hal has called, Cy is on the call, Ann is being rung, and Bo has yet to be. Meg looks on.
fn with_everyone_in_a_part(scenario: fn()) {
  with_chain_of_two(() => {
    reach("cy", 1, "80")
    expect send("ann", "DELEGATE ann hal feed 1 2027-01-01 2027-01-31") == "OK 3"
    expect send("hal", "ESTIMATE 1 200").ends_with("* RINGING 1 ann\nOK")
    for name in ["ann", "cy"] { _ = receive(name) }
    scenario()
  })
}

// This person and nobody else is away, and the call has carried on without them or ended.
fn expect_gone(leaver: Str) {
  lines = ["ann", "bo", "hal", "cy"].map(name => {
    "PERSON {name} {if name == leaver { "away" } else { "ready" }}\n"
  })

  expect send("meg", "WHO star feed 1") == lines.join("") + "OK"
  match leaver {
    "hal" => expect receive("cy").ends_with("* ENDED 1 dropped")
    "cy" => expect receive("hal").contains("* LEFT 1 cy")
    "ann" => expect receive("bo").starts_with("* RING 1")
    else => expect send("hal", "SAY 1 still here").ends_with("OK")
  }
}

test "whatever the disk is doing when a line ends, and however it ends, its person is gone" {
  with_everyone_in_a_part(() => {
    leaver = each("hal", "ann", "bo", "cy")
    set_disk_fault(each(:error, :full, :slow(2s)))
    _ = write_bytes("meg", "BOARD moon ann\n", 200ms)
    match each("closes", "is cut off", "tries another phone") {
      "is cut off" => _ = write_bytes(leaver, "x".repeat(2_000), 200ms)
      "tries another phone" => {
        _ = write_bytes("tablet", "{hello(leaver)}\n", 200ms)
        close("tablet")
      }
      else => {}
    }

    close(leaver)
    wait(3s)
    set_disk_fault(:ok)
    wait(15s)
    _ = receive("meg")
    expect_gone(leaver)
  })
}

test "whatever their part in a call, someone whose line in the people file changes is cut off" {
  with_everyone_in_a_part(() => {
    leaver = each("hal", "ann", "bo", "cy")
    line = people_file.lines().first_where(line => line.starts_with(leaver)) else panic("listed")
    replacement = each(
      "",
      "{leaver} 0 another-0123456789abcdef",
      "{leaver} 2 {leaver}-0123456789abcdef",
      "{leaver} 7 {leaver}-0123456789abcdef",
      "dee 0 {leaver}-0123456789abcdef",
    )

    write_file("people", people_file.replace(line, replacement))
    wait(3s)
    expect receive(leaver) == "BYE unauthorized"
    expect_gone(leaver)
  })
}
