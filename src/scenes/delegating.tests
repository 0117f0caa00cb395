// Who owns each horse, and who may decide for them.
import server/scenarios { close, power_loss, start, wait }
import ../main { with_server }
import ./setups { listing_with_limits, with_120_spent, with_chain_of_two, with_one_deputy }
import ./steps { bo_answers_for_150, last_words, reach, receive, restart, send, set_clock, sign_in }

with scenarios

// ## Horses

test "only a manager says who owns a horse, and that's saved" {
  with_server(() => {
    for name in ["meg", "hal"] { _ = sign_in(name) }
    expect send("hal", "BOARD star hal") == "ERR forbidden"
    expect send("meg", "BOARD star anne") == "ERR no_person"
    for line in ["BOARD star ann", "BOARD moon bo", "BOARD dusty bo", "UNBOARD dusty"] {
      expect send("meg", line) == "OK"
    }

    expect send("meg", "BOARD star bo") == "ERR exists"
    expect send("meg", "UNBOARD dusty") == "ERR no_horse"
    expect send("hal", "UNBOARD star") == "ERR forbidden"
    expect send("hal", "HORSES") == "HORSE moon bo\nHORSE star ann\nOK"

    power_loss()
    start([])
    expect sign_in("ann") == "OK ann client"
    expect send("ann", "HORSES") == "HORSE star ann\nOK"
  })
}

// ## Delegations

test "delegations are saved, and end at the stable's midnight" {
  with_server(() => {
    set_clock("2027-01-07T23:58:00-05:00")
    for name in ["ann", "bo"] { _ = sign_in(name) }
    expect send("ann", "DELEGATE ann bob vet 5 2027-01-01 2027-01-07") == "ERR no_person"
    expect send("ann", "DELEGATE ann bo vet,farrier 250.5 2027-01-01 2027-01-07") == "OK 1"
    expect send("bo", "DELEGATE ann cy feed 80 2027-01-01 2027-12-31") == "OK 2"
    expect send("bo", "DELEGATE ann hal all 1 2027-01-01 2027-12-31") == "OK 3"
    expect send("ann", "REVOKE ann 3") == "OK"

    power_loss()
    start([])
    close("ann")
    for name in ["ann", "cy", "meg"] { _ = sign_in(name) }
    first = "DELEGATION 1 ann bo vet,farrier 250.50 2027-01-01 2027-01-07 0.00"
    second = "DELEGATION 2 bo cy feed 80.00 2027-01-01 2027-12-31 0.00"
    expect send("ann", "DELEGATIONS ann") == "{first}\n{second}\nOK"
    expect send("cy", "DELEGATIONS ann") == "{second}\nOK"
    expect send("meg", "DELEGATIONS ann") == "OK"

    wait(2m)
    expect send("ann", "DELEGATIONS ann") == "OK"
  })
}

test "a deputy can't use up the owner's last 20 delegations" {
  with_one_deputy(() => {
    line = "DELEGATE ann cy all 1 2027-01-01 2027-01-31"
    for id in 2..=180 { expect send("bo", line) == "OK {id}" }
    expect send("bo", line) == "ERR full"
    for id in 181..=200 { expect send("ann", line) == "OK {id}" }
    expect send("ann", line) == "ERR full"
  })
}

test "WHO lists those who can say yes, and whether they can be rung" {
  with_chain_of_two(() => {
    expect send("ann", "QUIET 22:00 07:00 Asia/Tokio") == "ERR usage"
    expect send("ann", "QUIET 22:00 07:00 Asia/Tokyo") == "OK"
    expect send("bo", "QUIET 22:00 07:00") == "OK"
    close("cy")
    wait(1s)
    expect send("hal", "WHO star vet 100")
      == "PERSON ann quiet\nPERSON bo ready\nPERSON cy away\nOK"
    expect send("bo", "WHO star vet 100") == "ERR forbidden"

    expect send("ann", "QUIET off") == "OK"
    expect send("ann", "WHO star vet 300.01") == "PERSON ann ready\nOK"
  })
}

test "WHO doesn't tell a client whether someone else's horse boards here" {
  with_chain_of_two(() => {
    expect send("bo", "WHO moon vet 1") == send("bo", "WHO star vet 1")
    expect send("hal", "WHO moon vet 1") == "ERR no_horse"
  })
}

// ## The stable's date

// By 23:58 at the stable, it has been the next day in UTC for five hours.

test "on a delegation's last evening its deputy is rung and decides, but not after midnight" {
  with_chain_of_two(() => {
    set_clock("2027-01-31T23:58:00-05:00")
    expect send("hal", "WHO star vet 200") == "PERSON ann ready\nPERSON bo ready\nOK"
    expect send("bo", "DELEGATE ann meg feed 1 2027-01-31 2027-01-31") == "OK 3"
    expect send("bo", "REVOKE ann 3") == "OK"

    // This keeps him on the call after midnight.
    expect send("ann", "DELEGATE ann bo feed 1 2027-02-01 2027-02-01") == "OK 4"
    for id in 1..=2 { reach("bo", id, "120") }
    verb = each("APPROVE", "DENY")
    expect send("bo", "{verb} 1 120").ends_with("bo\nOK")

    wait(2m)
    expect send("bo", "{verb} 2 120") == "* RINGING 2 ann\nERR no_authority"
  })
}

test "on the evening before a delegation starts its deputy can't decide, and is rung at midnight" {
  with_chain_of_two(() => {
    set_clock("2027-01-07T23:58:00-05:00")
    reach("cy", 1, "80")
    expect send("ann", "QUIET 22:00 07:00") == "OK"
    for name in ["cy", "meg"] {
      expect send("ann", "DELEGATE ann {name} all 500 2027-01-08 2027-01-08").starts_with("OK")
    }

    expect send("hal", "ESTIMATE 1 400") == "* ESTIMATE 1 400.00\n* WAITING 1 quiet\nOK"
    expect send("cy", "{each("APPROVE", "DENY")} 1 400").ends_with("ERR no_authority")
    expect send("cy", "HANGUP 1") == "OK"
    expect send("cy", "ANSWER 1") == "ERR no_authority"
    expect receive("meg") == ""

    wait(2m)
    expect receive("meg") == "* RING 1 hal star vet 400.00 routine lame"
  })
}

// ## Changing a limit

test "a new limit is saved, and changes nothing else" {
  with_120_spent(() => {
    for _ in 0..2 { expect send("ann", "LIMIT ann 1 400") == "OK" }
    expect send("ann", "DELEGATIONS ann") == listing_with_limits("400.00", "200.00")

    restart(["ann"])
    expect sign_in("ann") == "OK ann client"
    expect send("ann", "DELEGATIONS ann") == listing_with_limits("400.00", "200.00")
    expect send("ann", "DELEGATE ann cy feed 5 2027-01-01 2099-12-31") == "OK 3"
  })
}

test "the giver or the owner changes a limit, and the narrowest link still decides" {
  with_120_spent(() => {
    everyone = "PERSON ann quiet\nPERSON bo ready\nPERSON cy ready\nOK"
    expect send("bo", "LIMIT ann 2 1000") == "OK"
    expect send("hal", "WHO star vet 180") == everyone
    expect send("hal", "WHO star vet 180.01") == "PERSON ann quiet\nOK"
    expect send("ann", "LIMIT ann 2 150") == "OK"
    expect send("hal", "WHO star vet 30") == everyone
    expect send("hal", "WHO star vet 30.01") == "PERSON ann quiet\nPERSON bo ready\nOK"
  })
}

test "a LIMIT that's refused leaves the limits as they were" {
  with_120_spent(() => {
    for line in ["LIMIT ann 1 400", "LIMIT ann 1 0"] {
      expect send("bo", line) == "ERR forbidden"
      for name in ["cy", "meg"] { expect send(name, line) == "ERR no_delegation" }
    }

    for line in ["LIMIT ann 9 400", "LIMIT bo 1 400"] {
      expect send("ann", line) == "ERR no_delegation"
    }

    for line in ["LIMIT ann 1", "LIMIT ann 1 400.001", "LIMIT ann 1 1000000000.01"] {
      expect send("ann", line) == "ERR usage"
    }

    expect send("ann", "LIMIT ann 1 119.99") == "ERR spent"
    expect send("ann", "DELEGATIONS ann") == listing_with_limits("300.00", "200.00")
  })
}

test "a delegation that has been cut off or has expired has no limit to change" {
  with_120_spent(() => {
    expect send("ann", "REVOKE ann 1") == "OK"
    for name in ["ann", "bo"] { expect send(name, "LIMIT ann 2 400") == "ERR no_delegation" }
    expect send("ann", "DELEGATE ann bo vet 300 2027-01-01 2027-01-07") == "OK 3"
    set_clock("2027-01-07T23:59:00-05:00")
    expect send("ann", "LIMIT ann 3 350") == "OK"
    wait(1m)
    expect send("ann", "LIMIT ann 3 400") == "ERR no_delegation"
  })
}

test "a waiting call rings a deputy as soon as their limit covers it" {
  with_120_spent(() => {
    past_decisions = send("ann", "DECISIONS ann")
    expect send("hal", "CALL star vet 280 routine abscess") == "* WAITING 2 quiet\nOK 2"
    expect send("ann", "LIMIT ann 1 399.99") == "OK"
    for name in ["meg", "hal", "ann", "bo", "cy"] { expect receive(name) == "" }

    expect send("ann", "LIMIT ann 1 400") == "OK"
    expect receive("bo") == "* RING 2 hal star vet 280.00 routine abscess"
    expect receive("hal") == "* RINGING 2 bo"
    expect send("ann", "DECISIONS ann") == past_decisions
    expect send("bo", "ANSWER 2") == "* FOUND 2 bo\nOK 280.00"
    expect send("bo", "APPROVE 2 280") == "* DECIDED 2 approved 280.00 bo\nOK"
    expect last_words(send("ann", "DELEGATIONS ann")) == "400.00 120.00 OK"
  })
}

test "a lower limit stops its deputy's ring" {
  with_120_spent(() => {
    expect send("hal", "CALL star vet 150 routine abscess") == "* RINGING 2 bo\nOK 2"
    expect receive("bo") == "* RING 2 hal star vet 150.00 routine abscess"
    expect send("ann", "LIMIT ann 1 250") == "OK"
    expect receive("bo") == "* STOP 2"
    expect receive("hal") == "* WAITING 2 quiet"
    expect send("bo", "ANSWER 2") == "ERR no_authority"
  })
}

test "a deputy whose limit is lowered stays on the call, and can decide once it's raised" {
  with_120_spent(() => {
    bo_answers_for_150()
    expect send("ann", "LIMIT ann 1 250") == "OK"
    for name in ["hal", "bo"] { expect receive(name) == "* WAITING 2 quiet" }
    expect send("bo", "SAY 2 I'll ask Ann") == "OK"
    expect receive("hal") == "* SAID 2 bo I'll ask Ann"
    expect send("bo", "APPROVE 2 150") == "ERR no_authority"

    expect send("ann", "LIMIT ann 1 270") == "OK"
    for name in ["hal", "bo"] { expect receive(name) == "* FOUND 2 bo" }
    expect send("bo", "APPROVE 2 150") == "* DECIDED 2 approved 150.00 bo\nOK"
  })
}
