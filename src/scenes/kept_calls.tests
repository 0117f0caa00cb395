// Calls that outlast their caller's line, and the board that lists them.
import time
import server/scenarios { checkpoint, close, count_writes_containing, move_clock, wait, write_file }
import ../main { people_file }
import ./setups { with_hands_alone, with_one_deputy, with_vet_deputy }
import ./steps {
  abscess, bo_answers, colic_ring, decided_at, drop_line, keep_for, keep_the_call, last_words,
  receive, restart, send, set_clock, sign_in, sign_in_on, wait_until,
}

with scenarios

// ## Keeping a call

test "only its caller keeps a call, and only those on it are told" {
  with_hands_alone(() => {
    _ = keep_the_call()
    bo_answers()
    expect send("ida", "KEEP 1 5") == "ERR no_call"
    expect send("bo", "KEEP 1 5") == "ERR forbidden"
    for line in ["KEEP 1 0", "KEEP 1 4321"] { expect send("hal", line) == "ERR usage" }

    _ = send("hal", "ESTIMATE 1 400")
    expect sign_in("ann").contains("* RING 1")
    for name in ["hal", "bo"] { _ = receive(name) }
    deadline = keep_for(4_320)
    expect receive("bo") == "* KEPT 1 {deadline}"
    for name in ["ann", "ida"] { expect receive(name) == "" }
  })
}

test "a kept call ends at its latest deadline, and nothing is spent" {
  with_hands_alone(() => {
    _ = keep_the_call()
    if each(true, false) { _ = keep_for(1) }
    deadline = keep_for(each(1, 2))
    bo_answers()
    wait_until(deadline, -300ms)
    expect receive("bo") == ""
    for name in ["bo", "hal"] { expect receive(name) == "* ENDED 1 expired" }
    expect send("bo", "APPROVE 1 200") == "ERR no_call"
    expect last_words(send("bo", "DELEGATIONS ann")) == "0.00 OK"
    expect send("ida", "CALLS") == "CALL 1 expired {deadline} hal {abscess}\nOK"
  })
}

// ## While the caller is away

test "a caller who returns is back on their kept call, and hears what they missed" {
  with_hands_alone(() => {
    _ = keep_the_call()
    bo_answers()
    close("hal")
    expect receive("bo") == "* LEFT 1 hal"
    expect send("bo", "SAY 1 which foot") == "OK unattended"
    expect sign_in("hal") == "OK hal hand\n* JOINED 1 hal\n* SAID 1 bo which foot"
    expect receive("bo") == "* JOINED 1 hal"
    expect send("hal", "HANGUP 1") == "* ENDED 1 hangup\nOK"
  })
}

test "a caller's new connection leaves and returns, which ends only the calls that aren't kept" {
  with_hands_alone(() => {
    _ = keep_the_call()
    bo_answers()
    _ = send("hal", "CALL star feed 20 routine hay")
    expect send("bo", "ANSWER 2").ends_with("OK 20.00")
    expect sign_in_on("tablet", "hal") == "OK hal hand\n* JOINED 1 hal"
    expect receive("bo") == "* ENDED 2 dropped\n* LEFT 1 hal\n* JOINED 1 hal"
  })
}

test "a caller who comes back as a client isn't on the call, and can do nothing with it" {
  with_hands_alone(() => {
    expect sign_in("ann") == "OK ann client"
    expect send("ann", "DELEGATE ann hal all 300 2027-01-01 2027-01-31") == "OK 2"
    drop_line("ann")
    _ = keep_the_call()
    bo_answers()
    write_file("people", people_file.replace("hal 1", "hal 0"))
    wait(3s)
    expect receive("hal") == "BYE unauthorized"
    expect sign_in_on("tablet", "hal") == "OK hal client"
    expect send("bo", "SAY 1 private") == "* LEFT 1 hal\nOK unattended"
    expect send("bo", "HANGUP 1") == "OK"
    for line in [
      "SAY 1 hi", "HANGUP 1", "KEEP 1 5", "ESTIMATE 1 9", "URGENT 1", "ANSWER 1", "APPROVE 1 200",
    ] {
      expect send("tablet", line) == "ERR no_call"
    }
  })
}

// ## Restarts

test "a kept call survives a restart as it was last revised, and one that isn't kept doesn't" {
  with_hands_alone(() => {
    deadline = keep_the_call()
    for line in ["ESTIMATE 1 450", "URGENT 1", "CALL star feed 20 routine hay"] {
      expect send("hal", line).contains("OK")
    }

    rest = "{deadline} hal star vet 450.00 urgent abscess"
    expect send("ida", "CALLS")
      == "CALL 1 kept {rest}\nCALL 2 open - hal star feed 20.00 routine hay\nOK"

    restart(["hal", "ida"])
    expect sign_in("ida") == "OK ida hand"
    expect send("ida", "CALLS") == "CALL 1 unattended {rest}\nOK"
    expect sign_in("bo") == "OK bo client"
    expect sign_in("ann") == "OK ann client\n* RING 1 hal star vet 450.00 urgent abscess"
    expect send("ida", "CALL star feed 20 routine hay").ends_with("OK 3")
  })
}

test "after a restart nobody is on a kept call or counts as rung, and its talk is gone" {
  with_hands_alone(() => {
    deadline = keep_the_call()
    bo_answers()
    expect send("bo", "SAY 1 secret") == "OK"
    _ = send("hal", "ESTIMATE 1 450")
    expect count_writes_containing("secret") == 0

    restart(["hal", "bo"])
    expect sign_in("hal") == "OK hal hand\n* JOINED 1 hal"
    expect sign_in("bo") == "OK bo client"
    for line in ["SAY 1 hi", "ANSWER 1"] { expect send("bo", line) == "ERR no_call" }
    set_clock(deadline)
    wait(1s)
    expect receive("hal") == "* ENDED 1 expired"
  })
}

// ## Taking over

test "a hand takes over an unattended call, and its former caller is like anyone else" {
  with_hands_alone(() => {
    _ = keep_the_call()
    drop_line("hal")
    expect send("ida", "TAKE 1") == "* JOINED 1 ida\nOK 200.00"
    expect sign_in("hal") == "OK hal hand"
    for line in ["ESTIMATE 1 250", "TAKE 1"] { expect send("hal", line) == "ERR no_call" }
    expect send("ida", "ESTIMATE 1 250") == "* ESTIMATE 1 250.00\nOK"
    expect sign_in("ann") == "OK ann client\n* RING 1 ida star vet 250.00 routine abscess"
    expect send("ann", "ANSWER 1") == "* FOUND 1 ann\nOK 250.00"
    expect send("ann", "DENY 1 250") == "* DECIDED 1 denied 250.00 ann\nOK"
    expect send("ann", "CALLS")
      == "CALL 1 denied {decided_at()} ida star vet 250.00 routine abscess\nOK"
    expect send("ann", "DECISIONS ann")
      .ends_with("denied ann ida star vet 250.00 routine abscess\nOK")
  })
}

test "whoever takes a call over joins those on it, hears its talk, and has it after a restart" {
  with_hands_alone(() => {
    _ = keep_the_call()
    bo_answers()
    for id in 1..=2 {
      expect send("ida", "TAKE {id}") == "ERR no_call"
      expect send("bo", "TAKE {id}") == "ERR forbidden"
    }

    expect send("hal", "SAY 1 vet comes at nine") == "OK"
    drop_line("hal")
    expect send("bo", "TAKE 1") == "* SAID 1 hal vet comes at nine\n* LEFT 1 hal\nERR forbidden"
    expect sign_in("meg") == "OK meg manager"
    expect send("meg", "TAKE 1") == "* JOINED 1 meg\n* SAID 1 hal vet comes at nine\nOK 200.00"
    expect receive("bo") == "* JOINED 1 meg"

    restart(["meg"])
    expect sign_in("hal") == "OK hal hand"
    expect sign_in("meg") == "OK meg manager\n* JOINED 1 meg"
  })
}

// Ann has also let Ida spend 300.00.
fn with_ida_a_deputy(scenario: fn()) {
  with_hands_alone(() => {
    _ = sign_in("ann")
    expect send("ann", "DELEGATE ann ida all 300 2027-01-01 2027-01-31") == "OK 2"
    drop_line("ann")
    scenario()
  })
}

test "taking a call over stops one's own ring, and the search goes on" {
  with_ida_a_deputy(() => {
    _ = keep_the_call()
    drop_line("hal")
    expect receive("ida") == "* RING 1 hal {abscess}"
    expect send("ida", "TAKE 1") == "* STOP 1\n* JOINED 1 ida\n* WAITING 1 nobody\nOK 200.00"
    expect send("ida", "ANSWER 1") == "ERR no_call"
  })
}

test "a deputy who takes a call over may lower its estimate, and decide it within their limit" {
  with_vet_deputy(() => {
    expect send("ann", "DELEGATE ann ida vet 100 2027-01-01 2099-12-31") == "OK 2"
    _ = send("hal", "CALL star vet 200 urgent colic")
    _ = keep_for(600)
    drop_line("hal")
    expect receive("ann") == colic_ring
    expect send("ida", "TAKE 1") == "* JOINED 1 ida\nOK 200.00"
    expect send("ida", "APPROVE 1 200") == "ERR no_authority"
    expect send("ida", "ESTIMATE 1 100") == "* ESTIMATE 1 100.00\nOK"
    expect send("ida", "APPROVE 1 100") == "* DECIDED 1 approved 100.00 ida\nOK"
    expect receive("ann") == "* ESTIMATE 1 100.00\n* STOP 1"
    expect last_words(send("ann", "DELEGATIONS ann")) == "0.00 100.00 OK"
  })
}

test "someone who has ever answered a call can't take it over, even after a restart" {
  with_ida_a_deputy(() => {
    _ = send("hal", "CALL star vet 200 routine abscess")
    is_kept_first = each(true, false)
    if is_kept_first { _ = keep_for(600) }
    for line in ["ANSWER 1", "HANGUP 1"] { expect send("ida", line).contains("OK") }
    _ = receive("hal")
    if not is_kept_first { _ = keep_for(600) }
    expect send("ida", "TAKE 1") == "ERR no_call"
    drop_line("hal")
    expect send("ida", "TAKE 1") == "ERR forbidden"

    restart(["ida"])
    expect sign_in("ida") == "OK ida hand\n* RING 1 hal {abscess}"
    expect send("ida", "TAKE 1") == "ERR forbidden"
  })
}

test "someone with 20 calls can't take another over" {
  with_hands_alone(() => {
    _ = keep_the_call()
    for id in 2..=21 {
      expect send("ida", "CALL star feed 20 routine hay").ends_with("OK {id}")
    }

    expect send("ida", "TAKE 1") == "ERR no_call"
    drop_line("hal")
    expect send("ida", "TAKE 1") == "ERR full"
    _ = send("ida", "HANGUP 2")
    expect send("ida", "TAKE 1").ends_with("OK 200.00")
    expect send("ida", "CALL star feed 20 routine hay") == "ERR full"
  })
}

// ## The board

test "an unattended call is rung, answered and approved, and the board shows it" {
  with_hands_alone(() => {
    deadline = keep_the_call()
    expect send("hal", "SAY 1 vet comes at nine") == "OK"
    drop_line("hal")
    expect send("ida", "CALLS") == "CALL 1 unattended {deadline} hal {abscess}\nOK"
    expect sign_in("bo") == "OK bo client\n* RING 1 hal {abscess}"
    expect send("bo", "ANSWER 1") == "* SAID 1 hal vet comes at nine\n* FOUND 1 bo\nOK 200.00"
    expect send("bo", "APPROVE 1 200") == "* DECIDED 1 approved 200.00 bo\nOK"
    expect last_words(send("bo", "DELEGATIONS ann")) == "200.00 OK"

    expect sign_in("hal") == "OK hal hand"
    expect sign_in("ann") == "OK ann client"
    listing = "CALL 1 approved {decided_at()} hal {abscess}\nOK"
    for name in ["hal", "ann"] { expect send(name, "CALLS") == listing }
    expect send("bo", "CALLS") == "OK"
  })
}

test "a kept call stays ended as it first ended, and is listed for 7 days" {
  with_hands_alone(() => {
    _ = keep_the_call()
    bo_answers()
    _ = sign_in("meg")
    (name, line, status) = each(
      ("bo", "APPROVE 1 200", "approved"),
      ("bo", "DENY 1 200", "denied"),
      ("hal", "HANGUP 1", "hangup"),
      ("meg", "UNBOARD star", "unboarded"),
    )
    ended = Moment.from_ms(checkpoint().at)
    expect send(name, line).ends_with("OK")
    listing = send("ida", "CALLS")
    at = listing.words().list()[3]
    expect listing == "CALL 1 {status} {at} hal {abscess}\nOK"
    expect time.parse(at) is some(moment) and (moment - ended).abs() < 100ms

    restart(["hal", "ida"], downtime: 7 * 24h - 1m)
    expect sign_in("hal") == "OK hal hand"
    expect send("hal", "CALLS") == listing
    wait(1m)
    expect send("hal", "CALLS") == "OK"

    // Its record is gone, and not just hidden.
    wait(1s)
    move_clock(-1h)
    expect send("hal", "CALLS") == "OK"
  })
}

test "a call whose deadline passes while the relay is down has expired, and rings nobody" {
  with_hands_alone(() => {
    deadline = keep_the_call()
    restart(["hal", "ida"], downtime: 11h)
    for name in ["ann", "bo", "hal"] { expect sign_in(name).lines().size == 1 }
    listing = "CALL 1 expired {deadline} hal {abscess}\nOK"
    expect send("ann", "CALLS") == listing

    set_clock(deadline)
    move_clock(7 * 24h - 5s)
    wait(2s)
    expect send("ann", "CALLS") == listing
    wait(3s)
    expect send("ann", "CALLS") == "OK"
  })
}

test "a call that expired over 7 days before a restart is never listed, and is forgotten" {
  with_hands_alone(() => {
    _ = keep_the_call()
    restart(["hal", "ida"], downtime: 8 * 24h)
    _ = sign_in("hal")
    expect send("hal", "CALLS") == "OK"
    wait(3s)
    move_clock(-48h)
    expect send("hal", "CALLS") == "OK"
  })
}

test "an expired call stays so when the clock is set back, even after a restart" {
  with_hands_alone(() => {
    deadline = keep_the_call()
    move_clock(11h)
    listing = "CALL 1 expired {deadline} hal {abscess}\nOK"
    expect send("ida", "CALLS") == listing
    restart(["hal", "ida"], downtime: -11h)
    expect sign_in("hal") == "OK hal hand"
    expect send("hal", "CALLS") == listing
  })
}

test "the board goes by id, and shows a client the calls placed while they owned the horse" {
  with_one_deputy(() => {
    _ = keep_the_call()
    for line in ["UNBOARD star", "BOARD star cy"] { expect send("meg", line) == "OK" }
    for id in 2..=4 {
      expect send("hal", "CALL star feed 20 routine hay").ends_with("OK {id}")
    }

    for line in ["KEEP 3 5", "HANGUP 3", "HANGUP 4"] { expect send("hal", line).ends_with("OK") }
    for (name, expected) in [
      ("meg", "1 unboarded,2 open,3 hangup"),
      ("ann", "1 unboarded"),
      ("cy", "2 open,3 hangup"),
      ("bo", ""),
    ] {
      calls = send(name, "CALLS").lines().filter(line => line.starts_with("CALL "))
      expect calls.map(line => line.words().list()[1..3].join(" ")).join(",") == expected
    }
  })
}

test "another owner learns nothing of a kept call, whether or not its caller is there" {
  with_vet_deputy(() => {
    expect send("meg", "BOARD moon cy") == "OK"
    _ = send("hal", "CALL star vet 200 urgent colic")
    _ = keep_for(600)
    for stage in ["kept", "unattended", "restarted"] {
      if stage == "unattended" { drop_line("hal") }
      if stage == "restarted" {
        restart(["cy"])
        expect sign_in("cy") == "OK cy client"
      }

      expect send("cy", "HORSES") == "HORSE moon cy\nOK"
      for line in ["DELEGATIONS ann", "DECISIONS ann", "CALLS"] { expect send("cy", line) == "OK" }
      expect send("cy", "WHO star vet 200") == "ERR forbidden"
      expect send("cy", "WHO moon vet 200") == "PERSON cy ready\nOK"
    }
  })
}
