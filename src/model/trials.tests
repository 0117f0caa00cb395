// Takes random steps at a small stable, and compares the relay with the model after each.
import random
import ../keeping
import ../stable { Stable, date, names }
import ../switchboard
import ../values { Name }
import ./model { Asking, Grant, Model, Ruling, money }

const matters = ["vet", "feed"]

// Ann owns the horse, and Hal places the calls.
type Trial {
  stable: Stable,
  model: Model = Model {},
  rng: random.Rng,
  steps: Int = 0,
  keeps_calls: Bool = false,  // Callers also come and go, and the relay restarts.
}

fn Trial.delegate(edit self, giver: Name) {
  if @model.grants.size == 7 { return }  // The model's search is exponential.
  (deputy, covered, left) =
    (names[@rng.below(5)], ["all", "all", "vet"][@rng.below(3)], @rng.below(16))
  first = @model.day() + @rng.below(4) / 3
  last = first + @rng.below(3)
  id = @stable.send(
    giver,
    "DELEGATE ann {deputy} {covered} {money(left)} {date(first)} {date(last)}",
  )
  expect (id is not none) == @model.has_standing(giver)
  if id is some(number) {
    @model.grants.push(Grant { id: number, giver, deputy, matters: covered, left, first, last })
  }
}

fn Trial.revoke(edit self, name: Name) {
  grant = @model.grants.get(@rng.below(7)) else return
  may = name == "ann" or name == grant.giver or name == grant.deputy
  expect (@stable.send(name, "REVOKE ann {grant.id}") is not none) == may
  if may { @model.grants.retain(other => other.id != grant.id) }
}

fn Trial.set_limit(edit self, name: Name) {
  // The id may be of one that has ended, or was never given.
  grant = @model.grants.get(@rng.below(4)) else return
  (id, cents) = (grant.id + [-1, 0, 0, 0, 1][@rng.below(5)], @rng.below([3, 16][@rng.below(2)]))
  line = "LIMIT ann {id} {money(cents)}"
  expected = @model.set_limit(name, id, cents)
  expect @stable.reply_to_client(name, line) == expected
  expect (@stable.send(name, line) is not none) == (expected == "OK")
}

fn Trial.call(edit self) {
  if @model.asking.size == 2 or @model.away.has("hal") { return }
  asking = Asking {
    matter: matters[@rng.below(2)],
    cents: @rng.below(6),
    is_urgent: @rng.below(4) == 0,
  }

  urgency = if asking.is_urgent { "urgent" } else { "routine" }
  id = @stable.send("hal", "CALL star {asking.matter} {money(asking.cents)} {urgency} why")
    else panic("refused")
  @model.asking[id] = asking
}

// Returns the start of each JOINED that tells someone that they're back on a call.
fn Trial.come_or_go(edit self, name: Name) -> List<Text> {
  if name == "hal" and not @keeps_calls { return [] }
  if @model.away.has(name) {
    @stable.connect(name)
    @model.away.retain(other => other != name)
    return @model.bring_back(name)
  }

  if @rng.below(2) == 0 {
    // This replaces their connection.
    @stable.connect(name)
  } else {
    @stable.disconnect(name)
    @model.away.push(name)
  }

  @model.lose_line(name)
  if @model.away.has(name) { [] } else { @model.bring_back(name) }
}

fn Trial.restart(edit self) {
  @stable.restart()
  @model.restart(names)
}

// Returns the start of each JOINED that tells someone that they've taken the call over.
fn Trial.keep_or_take(edit self, name: Name, id: Int) -> List<Text> {
  var asking = @model.asking[id]
  if asking.on_call.has(asking.caller) {
    expect @stable.send(name, "TAKE {id}") is none
    if name != asking.caller { expect @stable.send(name, "KEEP {id} 1") is none }
    minutes = [1, 30, 600, 4_320][@rng.below(4)]
    expect @stable.send(asking.caller, "KEEP {id} {minutes}") is not none
    @model.asking[id].deadline = @model.seconds + 60 * minutes
    return []
  }

  may = not asking.ever_answered.has(name)
  expect (@stable.send(name, "TAKE {id}") is not none) == may
  if not may { return [] }
  asking.caller = name
  asking.on_call.push(name)
  if asking.rung == name { asking.rung = none }
  @model.asking[id] = asking
  ["{name} JOINED {id}"]
}

// Returns the start of each SAID and DECIDED that should be sent.
fn Trial.act_on_call(edit self, name: Name, id: Int) -> List<Text> {
  var asking = @model.asking[id]
  chains = @model.chains_for(asking)
  own_chain = chains.first_where(((_, holder)) => holder == name)
  is_on = asking.on_call.has(name)
  is_attended = asking.on_call.has(asking.caller)
  var heard = List<Text>()
  match @rng.below(8) {
    0..=2 if not is_on => {
      is_found = chains.any(((_, holder)) => holder != asking.caller and asking.on_call.has(holder))
      if (is_found and name != "ann") or not asking.ever_rung.has(name) {
        expect @stable.reply_to_client(name, "ANSWER {id}") == "no_call"
      } else if own_chain is none {
        expect @stable.reply_to_client(name, "ANSWER {id}") == "no_authority"
      } else {
        expect @stable.send(name, "ANSWER {id}") is not none
        asking.on_call.push(name)
        asking.ever_answered.push(name)
        asking.had_turn.retain(other => other != name)
      }
    }
    0..=3 => {
      may = is_on and own_chain is not none
      (verb, charge) = if @rng.below(5) == 0 { ("DENY", 0) } else { ("APPROVE", asking.cents) }
      words: Text = if @steps % 3 == 0 { "" } else { "only until {@steps}" }
      expect @stable.send(name, "{verb} {id} {money(asking.cents + 1)} {words}") is none
      expect (@stable.send(name, "{verb} {id} {money(asking.cents)} {words}") is not none) == may
      if is_on and own_chain is some((ids, _)) {
        for edit grant in @model.grants {
          if ids.has(grant.id) {
            grant.left -= charge
            grant.spent += charge
          }
        }

        @model.end(id, if verb == "DENY" { "denied" } else { "approved" }, @model.seconds)
        deputies = @model.grants.filter(grant => ids.has(grant.id)).map(grant => grant.deputy)
        @model.rulings.push(Ruling { id, deputies, words })
        return asking.on_call.map(other => "{other} DECIDED {id}{@model.note(id, "* ")}")
      }
    }
    4 if name == asking.caller and @keeps_calls => {
      expect @stable.send(name, "HANGUP {id}") is not none
      @model.end(id, "hangup", @model.seconds)
      return []
    }
    4 if name != asking.caller => {
      may = is_on or asking.rung == name
      expect (@stable.send(name, "HANGUP {id}") is not none) == may
      asking.on_call.retain(other => other != name)
      if may {
        asking.had_turn.push(name)
        asking.hung_up.push(name)
        asking.had_decider = false
      }
    }
    5 if is_attended => {
      cents = @rng.below(10)
      @stable.send(asking.caller, "ESTIMATE {id} {money(cents)}")
      if cents > asking.cents { asking.start_turns_again(@model.seconds) }
      asking.cents = cents
    }
    6 if name == asking.caller => {
      @stable.send(name, "URGENT {id}")
      if not asking.is_urgent { asking.start_turns_again(@model.seconds) }
      asking.is_urgent = true
    }
    else => {
      expect (@stable.send(name, "SAY {id} step-{@steps}") is not none) == is_on
      if is_on {
        expect @stable.reply_to_client(name, "SAY {id} hi")
          == if is_attended { "OK" } else { "OK unattended" }
        heard = asking.on_call.filter(other => other != name).map(other => "{other} SAID {id}")
      }
    }
  }

  @model.asking[id] = asking
  heard
}

fn Trial.take_step(edit self) {
  @steps += 1
  name = names[@rng.below(5)]
  var expected = List<Text>()
  match @rng.below(if @keeps_calls { 28 } else { 22 }) {
    0 => expected = @come_or_go(name)
    1 => {
      @model.seconds += [10, 30, 60, 30 * 60, 8 * 3_600, 8 * 3_600][@rng.below(6)]
      @stable.seconds = @model.seconds
      switchboard.expire(edit @stable.state, @stable.now())
      switchboard.advance(edit @stable.state, @stable.now())
      if @keeps_calls and @rng.below(2) == 0 { keeping.record_expiries(edit @stable.state) }
    }
    _ if @model.away.has(name) => expected = @come_or_go(name)
    2..=6 => @delegate(name)
    7 => @revoke(name)
    8 => {
      from = @rng.below(24)
      (zone, hours_ahead) = [("", 0), ("Asia/Tokyo", 14)][@rng.below(2)]
      @stable.send(name, "QUIET {from.zero_pad(2)}:00 {((from + 12) % 24).zero_pad(2)}:00 {zone}")
      @model.quiet_from_hour[name] = from - hours_ahead
    }
    9..=10 => @call()
    20..=21 => @set_limit(name)
    22..=24 => {
      if @model.asking.keys().get(@rng.below(2)) is some(id) { expected = @keep_or_take(name, id) }
    }
    25 if @rng.below(4) == 0 => @restart()
    25..=27 => {
      if @model.asking.values().get(@rng.below(2)) is some(asking) {
        expected = @come_or_go(asking.caller)
      }
    }
    else => {
      if @model.asking.keys().get(@rng.below(2)) is some(id) { expected = @act_on_call(name, id) }
    }
  }

  expected.append(@model.settle())
  expect @take_notices().sorted() == expected.sorted()

  expect @stable.reply_to_client("ann", "CALLS") == (@model.board() + ["OK"]).join("\n")

  listed = @stable.reply_to_client(name, "DECISIONS ann").lines().map(line => {
    if line.starts_with("DECISION") { line.words().list()[..2].join(" ") } else { "{line}" }
  })

  expect listed.join("\n") == (@model.decisions_for(name) + ["OK"]).join("\n")

  left = @stable.state.book_of("ann")
    .standing_delegations(@stable.now().today())
    .map(delegation => {
      (delegation.id, (delegation.terms.limit - delegation.spent).units)
    })

  expect left == @model.grants.map(grant => (grant.id, grant.left))
}

// Takes those that the model predicts. That leaves out what's played back to someone who answers.
fn Trial.take_notices(edit self) -> List<Text> {
  var found = List<Text>()
  for name in names {
    if @model.away.has(name) { continue }
    lines = @stable.take_news(name).lines().map(line => "{line}")
    for at, line in lines {
      words = line.words().list()
      is_new_speech = words[1] == "SAID" and words[4] == "step-{@steps}"
      is_about_them = words[1] is "LEFT" | "JOINED" and words[3] == name
      is_expiry = words[1] == "ENDED" and words[3] == "expired"
      if words[1] is "RING" | "DECIDED" or is_new_speech or is_about_them or is_expiry {
        found.push("{name} {words[1]} {words[2]}")
      } else if words[1] == "NOTE" {
        expect lines[at - 1].starts_with("* DECIDED ")
        found[found.size - 1].add("\n{line}")
      }
    }
  }

  found
}

test "who is rung, who hears, who may approve and what's left all match the model" {
  set_time_limit(120s)
  var trial = Trial { stable: Stable(), rng: random.new(each(0..150)) }
  for _ in 0..330 { trial.take_step() }
}

test "they still match when calls are kept, left and taken over, and so does the board" {
  set_time_limit(120s)
  var trial = Trial { stable: Stable(), rng: random.new(each(0..100)), keeps_calls: true }
  for _ in 0..440 { trial.take_step() }
}
