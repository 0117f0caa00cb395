// What's hard to arrange in a scene: many calls or phones, and the moments between two ticks.
import random
import ./stable { Stable, date, day_seconds, names }

// ## Bad phones

// Four people can say yes, so between two of one person's rings there's room for one wait, and for
// each of the other three to have a turn before it and a turn after it.
test "however the other phones come and go, someone who stays ready is rung again, in full" {
  set_time_limit(120s)
  var stable = Stable(), rng = random.new(each(0..8))
  (steady, (urgency, pause)) = (names[each(0..4)], each(("urgent", 60), ("routine", 1_800)))
  for deputy in names[1..4] {
    stable.send("ann", "DELEGATE ann {deputy} all 5 {date(0)} {date(0)}")
  }

  stable.send("hal", "CALL star vet 1 {urgency} why")

  rarity = 1 + rng.below(12)
  var last_news = 0
  for seconds in 0..2 * pause + 900 by 5 {
    stable.seconds = seconds
    for name in names[..4] {
      if name == steady or rng.below(rarity) != 0 { continue }
      if rng.below(4) == 0 {
        stable.disconnect(name)
      } else {
        stable.connect(name, is_staff: false)
      }
    }

    ringing.update_calls(edit stable.state, stable.now())
    news = stable.take_news(steady)
    if news.contains("* STOP") { expect seconds - last_news == 30 }
    if news != "" { last_news = seconds }
    expect seconds - last_news < pause + 2 * 3 * 30
  }
}

// ## Quotas

test "a hand may have 20 calls open" {
  var stable = Stable()
  for id in 1..=20 {
    expect stable.send("hal", "CALL star vet 1 routine why") == id
  }

  expect stable.send("hal", "CALL star vet 1 routine why") is none
  expect stable.send("dee", "CALL star vet 1 routine why") == 21
}

test "unattended calls count towards both quotas, until their deadlines" {
  var stable = Stable()
  for id in 1..=200 {
    hand = Name("hand-{(id - 1) / 20}")
    stable.connect(hand)
    expect stable.send(hand, "CALL star vet 1 routine why") == id
    stable.send(hand, "KEEP {id} 1")
    if id == 20 {
      expect stable.send(hand, "CALL star vet 1 routine why") is none
    }

    stable.disconnect(hand)
  }

  expect stable.send("hal", "CALL star vet 1 routine why") is none
  stable.seconds = 60
  expect stable.send("hal", "CALL star vet 1 routine why") == 201
}

test "a caller who returns to 20 calls that are full of talk hears it all, and stays connected" {
  var stable = Stable()
  for id in 1..=20 {
    stable.send("hal", "CALL star vet 1 routine why")
    stable.send("hal", "KEEP {id} 1")
    for _ in 0..50 { stable.send("hal", "SAY {id} {"x".repeat(1_000)}") }
  }

  stable.connect("hal")
  news = stable.take_news("hal")
  expect not news.contains("BYE") and news.count("* SAID") == 1_000
}

test "however far behind a reader is, they get a decision with its words or not at all" {
  var stable = Stable()
  stable.send("hal", "CALL star vet 1 routine why")
  stable.send("ann", "ANSWER 1")
  room = each(0..12) * 10
  _ = stable.take_news("hal")
  stable.state.phones.tell("hal", "* {"x".repeat((512 << 10) - room)}\n")
  stable.send("ann", "APPROVE 1 1 no penicillin")

  whole = "x\n* DECIDED 1 approved 1.00 ann\n* NOTE 1 no penicillin\n"
  expect stable.take_news("hal").ends_with(if room >= 60 { whole } else { "x\nBYE too_slow\n" })
}

test "a page has 100 decisions, however many have words" {
  var stable = Stable()
  for id in 1..=101 {
    for line in ["CALL star vet 1 routine why", "APPROVE {id} 1 gently"] {
      stable.send("ann", line)
    }
  }

  page = stable.reply_to_client("ann", "DECISIONS ann")
  expect page.count("DECISION ") == 100 and page.ends_with("\nNOTE 2 gently\nOK")
}

// ## What a client can find out

test "no request tells a client anything about another owner's horses, deputies or calls" {
  var stable = Stable()
  for line in ["UNBOARD star", "BOARD moon dee"] { stable.send("hal", line) }
  without_ann = copy stable

  // Ann has a horse, a deputy, quiet hours, a decision and an open call. Dee has no part in them.
  for (name, line) in [
    ("hal", "BOARD star ann"),
    ("ann", "DELEGATE ann bo all 5 {date(0)} {date(1)}"),
    ("ann", "QUIET 00:00 00:00"),
    ("hal", "CALL star vet 1 routine why"),
    ("hal", "CALL star vet 1 routine why"),
    ("hal", "KEEP 1 5"),
    ("bo", "ANSWER 1"),
    ("bo", "APPROVE 1 1"),
  ] {
    expect stable.send(Name(name), line) is not none
  }

  (horse, owner, id) = (each("star", "moon"), each("ann", "dee"), each(1, 2))
  for line in [
    "BOARD {horse} {owner}",
    "UNBOARD {horse}",
    "HORSES",
    "WHO {horse} vet 1",
    "QUIET off",
    "DELEGATE {owner} dee all 1 {date(0)} {date(0)}",
    "REVOKE {owner} {id}",
    "LIMIT {owner} {id} 0",
    "DELEGATIONS {owner}",
    "CALL {horse} vet 1 routine why",
    "ANSWER {id}",
    "SAY {id} hi",
    "HANGUP {id}",
    "URGENT {id}",
    "KEEP {id} 5",
    "TAKE {id}",
    "CALLS",
    "ESTIMATE {id} 1",
    "APPROVE {id} 1",
    "DENY {id} 2",
    "DECISIONS {owner}",
  ] {
    expect (line, stable.reply_to_client("dee", line))
      == (line, without_ann.reply_to_client("dee", line))
  }
}

// ## Between two ticks of the timer

test "the owner is rung again when a deputy hangs up just after their authority has ended" {
  var stable = Stable()
  stable.send("ann", "DELEGATE ann bo all 5 {date(0)} {date(0)}")
  stable.send("hal", "CALL star vet 1 routine why")
  stable.send("ann", "HANGUP 1")
  stable.send("bo", "ANSWER 1")
  stable.seconds = day_seconds
  stable.send("bo", "HANGUP 1")
  expect stable.state.call(1).ringing() == "ann"
}

test "a repeat that ends just as the wait does is over, and one that lasts longer is a new turn" {
  var stable = Stable()
  stable.send("hal", "CALL star vet 1 urgent why")
  (connects_at, expected) =
    each((60, "* STOP 1\n* RING 1 hal star vet 1.00 urgent why\n"), (61, ""))
  for seconds in 1..=180 {
    stable.seconds = seconds
    ringing.update_calls(edit stable.state, stable.now())
    if seconds == connects_at { stable.connect("ann", is_staff: false) }

    news = stable.take_news("ann")
    if seconds == 90 {
      expect news == expected
    } else {
      expect (news != "") == [1, 30, connects_at, 120, 180].has(seconds)
    }
  }
}

test "a kept call is over from the moment of its deadline, before the timer has noticed" {
  var stable = Stable()
  stable.send("hal", "CALL star vet 1 routine why")
  stable.send("hal", "KEEP 1 1")
  stable.send("ann", "ANSWER 1")
  stable.seconds = each(59, 60)
  (name, line) = each(
    ("ann", "APPROVE 1 1"),
    ("ann", "DENY 1 1"),
    ("ann", "SAY 1 wait"),
    ("hal", "KEEP 1 5"),
    ("hal", "HANGUP 1"),
  )
  expect stable.reply_to_client(Name(name), line)
    == if stable.seconds == 59 { "OK" } else { "no_call" }
}

test "someone who answers as their ring runs out can't join twice, and so hear on after leaving" {
  var stable = Stable()
  stable.send("ann", "DELEGATE ann bo all 5 {date(0)} {date(0)}")
  stable.send("ann", "DELEGATE ann bo all 5 {date(1)} {date(1)}")
  stable.send("hal", "CALL star vet 1 routine why")
  stable.send("ann", "HANGUP 1")
  stable.seconds = 30
  expect stable.send("bo", "ANSWER 1") is not none

  // Bo has no authority until midnight, and answers again before the timer has noticed it.
  stable.send("ann", "REVOKE ann 1")
  stable.seconds = day_seconds
  second_answer = stable.send("bo", "ANSWER 1")
  stable.send("bo", "HANGUP 1")
  stable.send("hal", "SAY 1 private")
  expect not stable.take_news("bo").contains("private")
  expect second_answer is none
}
