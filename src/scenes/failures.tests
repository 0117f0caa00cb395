// The disk, the power or someone's line fails.
import tasks
import server/scenarios { close, power_loss, set_disk_fault, start, wait, write_bytes, write_file }
import ../main { people_file }
import ./setups { listing_with_limits, with_120_spent, with_chain_of_two, with_hands_alone }
import ./steps {
  abscess, bo_answers, hello, keep_for, keep_the_call, last_words, reach, receive, send, sign_in,
  sign_in_on, wait_until,
}

with scenarios

// ## Any fault

test "whatever fails, an approval is saved whole or not at all, and one that was heard is kept" {
  with_chain_of_two(() => {
    reach("cy", 1, "80")
    heard = simulate(() => send("cy", "APPROVE 1 80") + receive("hal"))

    _ = sign_in_on("laptop", "ann")
    spent = last_words(send("laptop", "DELEGATIONS ann"))
    decisions = last_words(send("laptop", "DECISIONS ann"))
    was_saved = spent == "80.00 80.00 OK" and decisions == "lame OK"
    was_dropped = spent == "0.00 0.00 OK" and decisions == "OK"
    expect was_saved or (was_dropped and not heard.contains("DECIDED"))
  })
}

test "whatever fails, a kept call is approved and charged, or is still open and costs nothing" {
  with_hands_alone(() => {
    _ = keep_the_call()
    bo_answers()
    heard = simulate(() => send("bo", "APPROVE 1 200") + receive("hal"))

    power_loss()
    start([])
    _ = sign_in_on("laptop", "ann")
    outcome =
      (send("laptop", "CALLS").words().list()[2], last_words(send("laptop", "DELEGATIONS ann")))
    expect outcome == ("approved", "200.00 OK")
      or (outcome == ("unattended", "0.00 OK") and not heard.contains("DECIDED"))
  })
}

test "whatever fails, a call that anyone was told is kept is still there" {
  with_hands_alone(() => {
    _ = send("hal", "CALL star vet 200 routine abscess")
    bo_answers()
    heard = simulate(() => send("hal", "KEEP 1 600") + " " + receive("bo"))

    power_loss()
    start([])
    _ = sign_in_on("laptop", "ann")
    listing = send("laptop", "CALLS")
    if heard.cut_text("* KEPT 1 ").1 is some(rest) {
      expect listing == "CALL 1 unattended {rest.words().list()[0]} hal {abscess}\nOK"
    } else {
      expect listing == "OK" or listing.starts_with("CALL 1 unattended ")
    }
  })
}

test "whatever fails, a limit that got its OK is kept, and nothing else changes" {
  with_120_spent(() => {
    reply = simulate(() => send("ann", "LIMIT ann 1 250"))

    power_loss()
    start([])
    _ = sign_in_on("laptop", "ann")
    listing = send("laptop", "DELEGATIONS ann")
    expect listing == listing_with_limits("250.00", "200.00")
      or (listing == listing_with_limits("300.00", "200.00") and not reply.starts_with("OK"))
  })
}

// ## A slow or full disk

test "while an approval is on its way to the disk, nobody is told of it or can look it up" {
  with_chain_of_two(() => {
    reach("cy", 1, "80")
    set_disk_fault(:slow(5s))
    heard = tasks.map(["cy", "hal", "ann", "bo"], name => {
      if name != "cy" { wait(200ms) }
      line = match name {
        "cy" => "APPROVE 1 80"
        "hal" => "SAY 1 well?"
        "ann" => "DECISIONS ann"
        else => "DELEGATIONS ann"
      }

      write_bytes(name, "{line}\n", 1s).bytes().utf8_lossy()
    })

    expect heard.map(last_words) == ["", "", "OK", "0.00 0.00 OK"]
    set_disk_fault(:ok)
    wait(30s)
    expect receive("hal") == "* DECIDED 1 approved 80.00 cy\nERR no_call"
  })
}

test "a call that's approved just in time is never listed as expired, however slow the disk" {
  with_hands_alone(() => {
    _ = keep_the_call()
    deadline = keep_for(1)
    bo_answers()
    wait_until(deadline, -1s)
    set_disk_fault(:slow(3s))
    _ = write_bytes("bo", "APPROVE 1 200\n", 1.5s)
    expect send("ida", "CALLS").starts_with("CALL 1 approved ")
  })
}

test "with a full disk nothing is approved, but people can still talk, come and go" {
  with_chain_of_two(() => {
    reach("cy", 1, "80")
    set_disk_fault(:full)
    expect send("cy", "APPROVE 1 80") == "ERR unavailable"
    expect send("cy", "SAY 1 that didn't work") == "OK"
    close("cy")
    expect receive("hal") == "* SAID 1 cy that didn't work\n* LEFT 1 cy\n* RINGING 1 ann"
    for name in ["ann", "bo"] { expect send(name, "HANGUP 1").ends_with("OK") }
    expect sign_in("cy").contains("* RING 1")

    set_disk_fault(:ok)
    _ = send("cy", "ANSWER 1")
    expect send("cy", "APPROVE 1 80") == "* DECIDED 1 approved 80.00 cy\nOK"
  })
}

test "with a full disk a kept call still expires, and holds up no other" {
  with_hands_alone(() => {
    _ = keep_the_call()
    deadline = keep_for(1)
    bo_answers()
    _ = send("hal", "CALL star feed 400 routine hay")
    set_disk_fault(:full)
    expect send("hal", "KEEP 1 600") == "ERR unavailable"
    wait_until(deadline, 500ms)
    expect receive("bo") == "* ENDED 1 expired"
    expect sign_in("ann") == "OK ann client\n* RING 2 hal star feed 400.00 routine hay"
    expect send("hal", "SAY 2 hello") == "* ENDED 1 expired\n* RINGING 2 ann\nOK"
    expect send("ida", "CALLS").starts_with("CALL 1 expired {deadline} hal {abscess}\nCALL 2 open")
  })
}

// ## Losing someone

test "a line that drops while the disk is failing leaves its call once the disk is back" {
  with_chain_of_two(() => {
    reach("bo", 1, "80")
    set_disk_fault(:error)
    expect send("ann", "QUIET 01:00 02:00") == "ERR uncertain"
    close("bo")
    wait(5s)
    set_disk_fault(:ok)
    wait(20s)
    expect receive("hal") == "* LEFT 1 bo\n* RINGING 1 ann"
  })
}

// Hal has called, Cy is on the call, Ann is being rung, and Bo has yet to be. Meg looks on.
fn with_everyone_in_a_part(scenario: fn()) {
  with_chain_of_two(() => {
    reach("cy", 1, "80")
    expect send("ann", "DELEGATE ann hal feed 1 2027-01-01 2027-01-31") == "OK 3"
    expect send("hal", "ESTIMATE 1 200").ends_with("* RINGING 1 ann\nOK")
    for name in ["ann", "cy"] { _ = receive(name) }
    scenario()
  })
}

// This person and nobody else is away, and the call has carried on without them or ended.
fn expect_gone(leaver: Str) {
  lines = ["ann", "bo", "hal", "cy"].map(name => {
    "PERSON {name} {if name == leaver { "away" } else { "ready" }}\n"
  })

  expect send("meg", "WHO star feed 1") == lines.join("") + "OK"
  match leaver {
    "hal" => expect receive("cy").ends_with("* ENDED 1 dropped")
    "cy" => expect receive("hal").contains("* LEFT 1 cy")
    "ann" => expect receive("bo").starts_with("* RING 1")
    else => expect send("hal", "SAY 1 still here").ends_with("OK")
  }
}

test "whatever the disk is doing when a line ends, and however it ends, its person is gone" {
  with_everyone_in_a_part(() => {
    leaver = each("hal", "ann", "bo", "cy")
    set_disk_fault(each(:error, :full, :slow(2s)))
    _ = write_bytes("meg", "BOARD moon ann\n", 200ms)
    match each("closes", "is cut off", "tries another phone") {
      "is cut off" => _ = write_bytes(leaver, "x".repeat(2_000), 200ms)
      "tries another phone" => {
        _ = write_bytes("tablet", "{hello(leaver)}\n", 200ms)
        close("tablet")
      }
      else => {}
    }

    close(leaver)
    wait(3s)
    set_disk_fault(:ok)
    wait(15s)
    _ = receive("meg")
    expect_gone(leaver)
  })
}

test "whatever their part in a call, someone whose line in the people file changes is cut off" {
  with_everyone_in_a_part(() => {
    leaver = each("hal", "ann", "bo", "cy")
    line = people_file.lines().first_where(line => line.starts_with(leaver)) else panic("listed")
    replacement = each(
      "",
      "{leaver} 0 another-0123456789abcdef",
      "{leaver} 2 {leaver}-0123456789abcdef",
      "{leaver} 7 {leaver}-0123456789abcdef",
      "dee 0 {leaver}-0123456789abcdef",
    )

    write_file("people", people_file.replace(line, replacement))
    wait(3s)
    expect receive(leaver) == "BYE unauthorized"
    expect_gone(leaver)
  })
}
