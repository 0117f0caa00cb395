// Runs random days at a small stable, and compares them with a model that's written from SPEC.md
// and NOTES.md. The model tries every chain, counts in whole cents, and calls none of the rules.
import random
import time
import server/saved_state
import ./now { TimeZone }
import ./phones { Phones, Session }
import ./queries

const names: List<Name> = ["ann", "bo", "cy", "dee", "hal"]  // Ann owns the horse, and Hal calls.
const matters = ["vet", "feed"]
const day_seconds = 86_400

// ## The model

data Grant {
  id: Int,
  giver: Name,
  deputy: Name,
  matters: Str,
  left: Int,
  first: Int,
  last: Int,
  spent: Int = 0,
}

data Asking {
  matter: Str,
  cents: Int,
  is_urgent: Bool,
  caller: Name = "hal",
  deadline: Int? = none,
  on_call: List<Name> = ["hal"],
  ever_answered: List<Name> = [],
  had_turn: List<Name> = [],
  hung_up: List<Name> = [],  // That's how their last turn ended.
  idle_since: Int? = none,
  ever_rung: List<Name> = [],
  rung_lately: List<Name> = [],  // Since everyone last got a new turn.
  is_repeat: Bool = false,
  lost_a_ring: List<Name> = [],  // Their line has dropped or been replaced during one.
  rung: Name? = none,
  rung_at: Int = 0,
  goes_last: Name? = none,    // Their ring has just been cut off by a new connection.
  had_decider: Bool = false,  // Someone on it could decide it, and nobody has hung up since.
}

fn Asking.start_turns_again(edit self, seconds: Int) {
  @had_turn.clear()
  @rung_at = seconds
  @rung_lately = if @rung is some(name) { [name] } else { [] }
  @is_repeat = false
}

data Ruling { id: Int, deputies: List<Name>, words: Text }

// Its times are the stable's, which is 5 hours behind UTC and 14 behind Tokyo.
data Model {
  seconds: Int = 0,
  grants: List<Grant> = [],
  asking: Map<Int, Asking> = Map(),
  ended: List<(Int, Text, Int)> = [],  // Each kept call's id, its line on the board, and its end.
  rulings: List<Ruling> = [],
  quiet_from_hour: Map<Name, Int> = Map(),  // Quiet hours last for 12.
  away: List<Name> = [],
}

fn Model.day(self) -> Int { @seconds / day_seconds }

fn board_line(id: Int, status: Str, seconds: Int?, asking: Asking) -> Text {
  at: Text = if seconds is some(n) { time.format(Moment.from_seconds(n) + 5h) } else { "-" }
  urgency = if asking.is_urgent { "urgent" } else { "routine" }
  "CALL {id} {status} {at} {asking.caller} star {asking.matter} {money(asking.cents)} {urgency} why"
}

fn Model.end(edit self, id: Int, status: Str, at: Int) {
  asking = @asking[id]
  if asking.deadline is not none { @ended.push((id, board_line(id, status, at, asking), at)) }
  @asking.retain((other, _) => other != id)
}

// What follows each line that shows how this call was decided.
fn Model.note(self, id: Int, prefix: Str = "") -> Text {
  ruling = @rulings.first_where(other => other.id == id and other.words != "") else return ""
  "\n{prefix}NOTE {id} {ruling.words}"
}

// The start of each DECISION that this client is shown, with its NOTE.
fn Model.decisions_for(self, name: Name) -> List<Text> {
  @rulings
    .filter(ruling => name == "ann" or ruling.deputies.has(name))
    .sorted_by(ruling => -ruling.id)
    .map(ruling => "DECISION {ruling.id}{@note(ruling.id)}")
}

fn Model.board(self) -> List<Text> {
  var lines = @ended
    .filter(((_, _, at)) => @seconds < at + 7 * day_seconds)
    .map(((id, line, _)) => (id, line))
  for id, asking in @asking {
    is_attended = asking.on_call.has(asking.caller)
    status = if asking.deadline is none {
      "open"
    } else if is_attended {
      "kept"
    } else {
      "unattended"
    }

    lines.push((id, board_line(id, status, asking.deadline, asking)))
  }

  lines.sorted().map(((id, line)) => line + @note(id))
}

// Every chain that starts with `so_far`, and uses no grant twice. It may go in circles.
fn all_chains(
  grants: [Grant],
  so_far: List<Int>,
  holder: Name,
  edit found: List<(List<Int>, Name)>,
) {
  found.push((so_far, holder))
  for grant in grants {
    if grant.giver == holder and not so_far.has(grant.id) {
      all_chains(grants, so_far + [grant.id], grant.deputy, edit found)
    }
  }
}

fn chains_from_ann(grants: [Grant]) -> List<(List<Int>, Name)> {
  var found = List<(List<Int>, Name)>()
  all_chains(grants, [], "ann", edit found)
  found.sorted_by(((ids, _)) => (ids.size, ids))
}

fn Model.chains_for(self, asking: Asking) -> List<(List<Int>, Name)> {
  chains_from_ann(@grants.filter(grant => {
    (grant.matters == "all" or grant.matters == asking.matter)
      and grant.left >= asking.cents
      and grant.first <= @day()
  }))
}

fn Model.has_standing(self, name: Name) -> Bool {
  chains_from_ann(@grants).any(((_, holder)) => holder == name)
}

fn Model.may_ring(self, name: Name, asking: Asking) -> Bool {
  is_quiet =
    @quiet_from_hour.get(name) is some(from) and (@seconds / 3_600 - from).floor_mod(24) < 12
  name != asking.caller
    and not @away.has(name)
    and not asking.had_turn.has(name)
    and (asking.is_urgent or not is_quiet)
}

// Returns the start of each RING that should be sent, each ENDED for an expiry, and each LEFT that
// tells someone that they've been taken off, with the name of who gets it.
fn Model.settle(edit self) -> List<Text> {
  today = @day()
  @grants.retain(grant => grant.last >= today)
  @grants = @grants.filter(grant => @has_standing(grant.giver))

  var notices = List<Text>()
  for id in @asking.keys() {
    var asking = @asking[id]
    if asking.deadline is some(deadline) and @seconds >= deadline {
      for name in asking.on_call { notices.push("{name} ENDED {id}") }
      @end(id, "expired", deadline)
      continue
    }

    cut_off = asking.on_call.filter(name => name != asking.caller and not @has_standing(name))
    asking.on_call.retain(name => not cut_off.has(name))
    for name in cut_off { notices.push("{name} LEFT {id}") }

    if asking.rung is some(name) and asking.had_turn.has(name) { asking.rung = none }
    if asking.rung is some(name) and @seconds - asking.rung_at >= 30 {
      asking.had_turn.push(name)
      asking.hung_up.retain(other => other != name)
      asking.rung = none
    }

    able = @chains_for(asking).map(((_, holder)) => holder)
    is_found = able.any(name => name != asking.caller and asking.on_call.has(name))
    if asking.had_decider and not is_found { asking.start_turns_again(@seconds) }
    asking.had_decider = is_found
    pause = if asking.is_urgent { 60 } else { 30 * 60 }
    if asking.idle_since is some(since) and @seconds - since >= pause {
      left_out = asking.had_turn.filter(name => not asking.is_urgent and asking.hung_up.has(name))
      asking.start_turns_again(@seconds)
      asking.had_turn = left_out
      asking.idle_since = none
    }

    due = able.filter(name => not is_found and @may_ring(name, asking))
    if not due.any(name => asking.rung == name) {
      // Someone who has lost a ring moves to just behind the last who has never had one.
      last_new = due.find_last_where(name => not asking.ever_rung.has(name)) else -1
      in_order = due.sorted_by(name => {
        place = due.find(name) else panic("they're due")
        is_moved = asking.lost_a_ring.has(name) and place < last_new
        is_repeat = asking.rung_lately.has(name)
        (is_repeat, asking.goes_last == name, if is_moved { last_new } else { place }, is_moved)
      })

      asking.rung = if in_order.is_empty() { none } else { in_order[0] }
      asking.rung_at = @seconds
      if asking.rung is some(name) {
        notices.push("{name} RING {id}")
        asking.ever_rung.push(name)
        asking.is_repeat = asking.rung_lately.has(name)
        asking.rung_lately.push(name)
      }
    }

    is_idle = not is_found and (asking.rung is none or asking.is_repeat)
    asking.idle_since = if is_idle { asking.idle_since else @seconds } else { none }
    asking.goes_last = none
    @asking[id] = asking
  }

  notices
}

// ## The relay, as talk.stet runs it but without a disk or a network

type Stable {
  state: State = State {},
  model: Model = Model {},
  start: MonotonicTime,
  steps: Int = 0,
  keeps_calls: Bool = false,  // Callers also come and go, and the relay restarts.
  rng: random.Rng,
}

fn Stable.new(seed: Size) -> Stable {
  var stable = Stable { start: Clock.monotonic(), rng: random.new(seed) }
  for name in names {
    switchboard.connect(edit stable.state, session_of(name), true, stable.now())
  }

  stable.send("hal", "BOARD star ann")
  stable
}

fn Stable.now(self) -> Now {
  elapsed = Duration.from_seconds(@model.seconds)
  stable_zone = TimeZone.named("America/Bogota") else panic("that's a zone")
  moment = Moment.epoch() + 5h + elapsed
  Now { moment, at_stable: stable_zone.local_time(moment), steady: @start + elapsed }
}

fn session_of(name: Name) -> Session { Session { name, id: [] } }

// Returns the id in the reply, or 0 if it has no id, or none if the command was refused.
fn Stable.send(edit self, name: Name, line: Str) -> ignorable Int? {
  :command(command) = protocol.parse(line) else panic("that isn't a command")
  var draft = copy @state
  reply = run(edit draft, Person { name, role: :manager }, command, @now()) catch _ { return none }
  var tx = saved_state.fake_tx("", Moment.epoch())
  saved_state.run_rules(@state, draft, edit tx)
  expect tx.broken_rule is none
  @state = draft
  reply.trim_prefix("OK ").to_int() else 0
}

fn money(cents: Int) -> Text { "{cents / 100}.{(cents % 100).zero_pad(2)}" }
fn date(day: Int) -> time.Date { time.date(Moment.from_seconds(day * day_seconds)) }

// ## The steps

fn Stable.delegate(edit self, giver: Name) {
  if @model.grants.size == 7 { return }  // The model's search is exponential.
  (deputy, covered, left) =
    (names[@rng.below(5)], ["all", "all", "vet"][@rng.below(3)], @rng.below(16))
  first = @model.day() + @rng.below(4) / 3
  last = first + @rng.below(3)
  id = @send(giver, "DELEGATE ann {deputy} {covered} {money(left)} {date(first)} {date(last)}")
  expect (id is not none) == @model.has_standing(giver)
  if id is some(number) {
    @model.grants.push(Grant { id: number, giver, deputy, matters: covered, left, first, last })
  }
}

fn Stable.revoke(edit self, name: Name) {
  grant = @model.grants.get(@rng.below(7)) else return
  may = name == "ann" or name == grant.giver or name == grant.deputy
  expect (@send(name, "REVOKE ann {grant.id}") is not none) == may
  if may { @model.grants.retain(other => other.id != grant.id) }
}

fn Stable.set_limit(edit self, name: Name) {
  // The id may be of one that has ended, or was never given.
  grant = @model.grants.get(@rng.below(4)) else return
  (id, cents) = (grant.id + [-1, 0, 0, 0, 1][@rng.below(5)], @rng.below([3, 16][@rng.below(2)]))
  line = "LIMIT ann {id} {money(cents)}"
  expected = @model.set_limit(name, id, cents)
  expect @reply_to_client(name, line) == expected
  expect (@send(name, line) is not none) == (expected == "OK")
}

// Returns the reply or the refusal.
fn Model.set_limit(edit self, name: Name, id: Int, cents: Int) -> Text {
  edit grant = @grants.first_where(other => other.id == id) else return "no_delegation"
  if name != "ann" and name != grant.giver {
    return if name == grant.deputy { "forbidden" } else { "no_delegation" }
  }

  if cents < grant.spent { return "spent" }
  grant.left = cents - grant.spent
  "OK"
}

fn Stable.call(edit self) {
  if @model.asking.size == 2 or @model.away.has("hal") { return }
  asking = Asking {
    matter: matters[@rng.below(2)],
    cents: @rng.below(6),
    is_urgent: @rng.below(4) == 0,
  }

  urgency = if asking.is_urgent { "urgent" } else { "routine" }
  id = @send("hal", "CALL star {asking.matter} {money(asking.cents)} {urgency} why")
    else panic("refused")
  @model.asking[id] = asking
}

// Returns the start of each JOINED that tells someone that they're back on a call.
fn Stable.come_or_go(edit self, name: Name) -> List<Text> {
  if name == "hal" and not @keeps_calls { return [] }
  if @model.away.has(name) {
    switchboard.connect(edit @state, session_of(name), true, @now())
    @model.away.retain(other => other != name)
    return @model.bring_back(name)
  }

  if @rng.below(2) == 0 {
    // This replaces their connection.
    switchboard.connect(edit @state, session_of(name), true, @now())
  } else {
    switchboard.disconnect(edit @state, session_of(name), @now())
    @model.away.push(name)
  }

  @model.asking.retain((_, asking) => asking.caller != name or asking.deadline is not none)
  for id in @model.asking.keys() {
    edit asking = @model.asking[id]
    asking.on_call.retain(other => other != name)
    asking.had_turn.retain(other => other != name)
    if asking.rung == name {
      asking.rung = none
      asking.goes_last = name
      asking.lost_a_ring.push(name)
    }
  }

  if @model.away.has(name) { [] } else { @model.bring_back(name) }
}

fn Model.bring_back(edit self, name: Name) -> List<Text> {
  ids = @asking.keys().filter(id => @asking[id].caller == name)
  for id in ids { @asking[id].on_call.push(name) }
  ids.map(id => "{name} JOINED {id}")
}

// The tables that aren't saved are emptied.
fn Stable.restart(edit self) {
  @state.calls.clear()
  @state.phones = Phones()
  switchboard.start(edit @state, @now())

  @model.away = names
  @model.asking.retain((_, asking) => asking.deadline is not none)
  for id in @model.asking.keys() {
    Asking { matter, cents, is_urgent, caller, deadline, ever_answered, .. } = @model.asking[id]
    @model.asking[id] = Asking {
      matter,
      cents,
      is_urgent,
      caller,
      deadline,
      ever_answered,
      on_call: [],
    }
  }
}

// Returns the start of each JOINED that tells someone that they've taken the call over.
fn Stable.keep_or_take(edit self, name: Name, id: Int) -> List<Text> {
  var asking = @model.asking[id]
  if asking.on_call.has(asking.caller) {
    expect @send(name, "TAKE {id}") is none
    if name != asking.caller { expect @send(name, "KEEP {id} 1") is none }
    minutes = [1, 30, 600, 4_320][@rng.below(4)]
    expect @send(asking.caller, "KEEP {id} {minutes}") is not none
    @model.asking[id].deadline = @model.seconds + 60 * minutes
    return []
  }

  may = not asking.ever_answered.has(name)
  expect (@send(name, "TAKE {id}") is not none) == may
  if not may { return [] }
  asking.caller = name
  asking.on_call.push(name)
  if asking.rung == name { asking.rung = none }
  @model.asking[id] = asking
  ["{name} JOINED {id}"]
}

// Returns the start of each SAID and DECIDED that should be sent.
fn Stable.act_on_call(edit self, name: Name, id: Int) -> List<Text> {
  var asking = @model.asking[id]
  chains = @model.chains_for(asking)
  own_chain = chains.first_where(((_, holder)) => holder == name)
  is_on = asking.on_call.has(name)
  is_attended = asking.on_call.has(asking.caller)
  var heard = List<Text>()
  match @rng.below(8) {
    0..=2 if not is_on => {
      is_found = chains.any(((_, holder)) => holder != asking.caller and asking.on_call.has(holder))
      if (is_found and name != "ann") or not asking.ever_rung.has(name) {
        expect @reply_to_client(name, "ANSWER {id}") == "no_call"
      } else if own_chain is none {
        expect @reply_to_client(name, "ANSWER {id}") == "no_authority"
      } else {
        expect @send(name, "ANSWER {id}") is not none
        asking.on_call.push(name)
        asking.ever_answered.push(name)
        asking.had_turn.retain(other => other != name)
      }
    }
    0..=3 => {
      may = is_on and own_chain is not none
      (verb, charge) = if @rng.below(5) == 0 { ("DENY", 0) } else { ("APPROVE", asking.cents) }
      words: Text = if @steps % 3 == 0 { "" } else { "only until {@steps}" }
      expect @send(name, "{verb} {id} {money(asking.cents + 1)} {words}") is none
      expect (@send(name, "{verb} {id} {money(asking.cents)} {words}") is not none) == may
      if is_on and own_chain is some((ids, _)) {
        for edit grant in @model.grants {
          if ids.has(grant.id) {
            grant.left -= charge
            grant.spent += charge
          }
        }

        @model.end(id, if verb == "DENY" { "denied" } else { "approved" }, @model.seconds)
        deputies = @model.grants.filter(grant => ids.has(grant.id)).map(grant => grant.deputy)
        @model.rulings.push(Ruling { id, deputies, words })
        return asking.on_call.map(other => "{other} DECIDED {id}{@model.note(id, "* ")}")
      }
    }
    4 if name == asking.caller and @keeps_calls => {
      expect @send(name, "HANGUP {id}") is not none
      @model.end(id, "hangup", @model.seconds)
      return []
    }
    4 if name != asking.caller => {
      may = is_on or asking.rung == name
      expect (@send(name, "HANGUP {id}") is not none) == may
      asking.on_call.retain(other => other != name)
      if may {
        asking.had_turn.push(name)
        asking.hung_up.push(name)
        asking.had_decider = false
      }
    }
    5 if is_attended => {
      cents = @rng.below(10)
      @send(asking.caller, "ESTIMATE {id} {money(cents)}")
      if cents > asking.cents { asking.start_turns_again(@model.seconds) }
      asking.cents = cents
    }
    6 if name == asking.caller => {
      @send(name, "URGENT {id}")
      if not asking.is_urgent { asking.start_turns_again(@model.seconds) }
      asking.is_urgent = true
    }
    else => {
      expect (@send(name, "SAY {id} step-{@steps}") is not none) == is_on
      if is_on {
        expect @reply_to_client(name, "SAY {id} hi")
          == if is_attended { "OK" } else { "OK unattended" }
        heard = asking.on_call.filter(other => other != name).map(other => "{other} SAID {id}")
      }
    }
  }

  @model.asking[id] = asking
  heard
}

fn Stable.take_step(edit self) {
  @steps += 1
  name = names[@rng.below(5)]
  var expected = List<Text>()
  match @rng.below(if @keeps_calls { 28 } else { 22 }) {
    0 => expected = @come_or_go(name)
    1 => {
      @model.seconds += [10, 30, 60, 30 * 60, 8 * 3_600, 8 * 3_600][@rng.below(6)]
      switchboard.expire(edit @state, @now())
      switchboard.advance(edit @state, @now())
      if @keeps_calls and @rng.below(2) == 0 { keeping.record_expiries(edit @state) }
    }
    _ if @model.away.has(name) => expected = @come_or_go(name)
    2..=6 => @delegate(name)
    7 => @revoke(name)
    8 => {
      from = @rng.below(24)
      (zone, hours_ahead) = [("", 0), ("Asia/Tokyo", 14)][@rng.below(2)]
      @send(name, "QUIET {from.zero_pad(2)}:00 {((from + 12) % 24).zero_pad(2)}:00 {zone}")
      @model.quiet_from_hour[name] = from - hours_ahead
    }
    9..=10 => @call()
    20..=21 => @set_limit(name)
    22..=24 => {
      if @model.asking.keys().get(@rng.below(2)) is some(id) { expected = @keep_or_take(name, id) }
    }
    25 if @rng.below(4) == 0 => @restart()
    25..=27 => {
      if @model.asking.values().get(@rng.below(2)) is some(asking) {
        expected = @come_or_go(asking.caller)
      }
    }
    else => {
      if @model.asking.keys().get(@rng.below(2)) is some(id) { expected = @act_on_call(name, id) }
    }
  }

  expected.append(@model.settle())
  expect @take_notices().sorted() == expected.sorted()

  expect @reply_to_client("ann", "CALLS") == (@model.board() + ["OK"]).join("\n")

  listed = @reply_to_client(name, "DECISIONS ann").lines().map(line => {
    if line.starts_with("DECISION") { line.words().list()[..2].join(" ") } else { "{line}" }
  })

  expect listed.join("\n") == (@model.decisions_for(name) + ["OK"]).join("\n")

  left = @state.book_of("ann").standing_delegations(@now().today()).map(delegation => {
    (delegation.id, (delegation.terms.limit - delegation.spent).units)
  })

  expect left == @model.grants.map(grant => (grant.id, grant.left))
}

fn Stable.take_news(edit self, name: Name) -> Text {
  @state.phones.take_outbox(session_of(name)).pieces.map(piece => piece.to_send()).join("")
}

// Takes those that the model predicts. That leaves out what's played back to someone who answers.
fn Stable.take_notices(edit self) -> List<Text> {
  var found = List<Text>()
  for name in names {
    if @model.away.has(name) { continue }
    lines = @take_news(name).lines().map(line => "{line}")
    for at, line in lines {
      words = line.words().list()
      is_new_speech = words[1] == "SAID" and words[4] == "step-{@steps}"
      is_about_them = words[1] is "LEFT" | "JOINED" and words[3] == name
      is_expiry = words[1] == "ENDED" and words[3] == "expired"
      if words[1] is "RING" | "DECIDED" or is_new_speech or is_about_them or is_expiry {
        found.push("{name} {words[1]} {words[2]}")
      } else if words[1] == "NOTE" {
        expect lines[at - 1].starts_with("* DECIDED ")
        found[found.size - 1].add("\n{line}")
      }
    }
  }

  found
}

test "who is rung, who hears, who may approve and what's left all match the model" {
  set_time_limit(120s)
  var stable = Stable(each(0..150))
  for _ in 0..330 { stable.take_step() }
}

test "they still match when calls are kept, left and taken over, and so does the board" {
  set_time_limit(120s)
  var stable = Stable(each(0..100))
  stable.keeps_calls = true
  for _ in 0..440 { stable.take_step() }
}

// ## Bad phones

// Four people can say yes, so between two of one person's rings there's room for one wait, and for
// each of the other three to have a turn before it and a turn after it.
test "however the other phones come and go, someone who stays ready is rung again, in full" {
  set_time_limit(120s)
  var stable = Stable(each(0..8))
  (steady, (urgency, pause)) = (names[each(0..4)], each(("urgent", 60), ("routine", 1_800)))
  for deputy in names[1..4] {
    stable.send("ann", "DELEGATE ann {deputy} all 5 {date(0)} {date(0)}")
  }

  stable.send("hal", "CALL star vet 1 {urgency} why")

  rarity = 1 + stable.rng.below(12)
  var last_news = 0
  for seconds in 0..2 * pause + 900 by 5 {
    stable.model.seconds = seconds
    for name in names[..4] {
      if name == steady or stable.rng.below(rarity) != 0 { continue }
      if stable.rng.below(4) == 0 {
        switchboard.disconnect(edit stable.state, session_of(name), stable.now())
      } else {
        switchboard.connect(edit stable.state, session_of(name), false, stable.now())
      }
    }

    switchboard.advance(edit stable.state, stable.now())
    news = stable.take_news(steady)
    if news.contains("* STOP") { expect seconds - last_news == 30 }
    if news != "" { last_news = seconds }
    expect seconds - last_news < pause + 2 * 3 * 30
  }
}

// ## Quotas

test "a hand may have 20 calls open" {
  var stable = Stable(0)
  for id in 1..=20 {
    expect stable.send("hal", "CALL star vet 1 routine why") == id
  }

  expect stable.send("hal", "CALL star vet 1 routine why") is none
  expect stable.send("dee", "CALL star vet 1 routine why") == 21
}

test "unattended calls count towards both quotas, until their deadlines" {
  var stable = Stable(0)
  for id in 1..=200 {
    hand = Name("hand-{(id - 1) / 20}")
    switchboard.connect(edit stable.state, session_of(hand), true, stable.now())
    expect stable.send(hand, "CALL star vet 1 routine why") == id
    stable.send(hand, "KEEP {id} 1")
    if id == 20 {
      expect stable.send(hand, "CALL star vet 1 routine why") is none
    }

    switchboard.disconnect(edit stable.state, session_of(hand), stable.now())
  }

  expect stable.send("hal", "CALL star vet 1 routine why") is none
  stable.model.seconds = 60
  expect stable.send("hal", "CALL star vet 1 routine why") == 201
}

test "a caller who returns to 20 calls that are full of talk hears it all, and stays connected" {
  var stable = Stable(0)
  for id in 1..=20 {
    stable.send("hal", "CALL star vet 1 routine why")
    stable.send("hal", "KEEP {id} 1")
    for _ in 0..50 { stable.send("hal", "SAY {id} {"x".repeat(1_000)}") }
  }

  switchboard.connect(edit stable.state, session_of("hal"), true, stable.now())
  news = stable.take_news("hal")
  expect not news.contains("BYE") and news.count("* SAID") == 1_000
}

test "however far behind a reader is, they get a decision with its words or not at all" {
  var stable = Stable(0)
  stable.send("hal", "CALL star vet 1 routine why")
  stable.send("ann", "ANSWER 1")
  room = each(0..12) * 10
  _ = stable.take_news("hal")
  stable.state.phones.tell("hal", "x".repeat((512 << 10) - room))
  stable.send("ann", "APPROVE 1 1 no penicillin")

  whole = "x\n* DECIDED 1 approved 1.00 ann\n* NOTE 1 no penicillin\n"
  expect stable.take_news("hal").ends_with(if room >= 60 { whole } else { "x\nBYE too_slow\n" })
}

test "a page has 100 decisions, however many have words" {
  var stable = Stable(0)
  for id in 1..=101 {
    for line in ["CALL star vet 1 routine why", "APPROVE {id} 1 gently"] {
      stable.send("ann", line)
    }
  }

  page = stable.reply_to_client("ann", "DECISIONS ann")
  expect page.count("DECISION ") == 100 and page.ends_with("\nNOTE 2 gently\nOK")
}

// ## What a client can find out

// Returns the reply or the refusal.
fn Stable.reply_to_client(self, name: Name, line: Str) -> Text {
  client = Person { name, role: :client }
  var draft = copy @state
  match protocol.parse(line) {
    :query(query) => queries.run(draft, client, query, @now()) catch reason { reason.name }
    :command(command) => run(edit draft, client, command, @now()) catch reason { reason.name }
  }
}

test "no request tells a client anything about another owner's horses, deputies or calls" {
  var stable = Stable(0)
  for line in ["UNBOARD star", "BOARD moon dee"] { stable.send("hal", line) }
  without_ann = copy stable

  // Ann has a horse, a deputy, quiet hours, a decision and an open call. Dee has no part in them.
  for (name, line) in [
    ("hal", "BOARD star ann"),
    ("ann", "DELEGATE ann bo all 5 {date(0)} {date(1)}"),
    ("ann", "QUIET 00:00 00:00"),
    ("hal", "CALL star vet 1 routine why"),
    ("hal", "CALL star vet 1 routine why"),
    ("hal", "KEEP 1 5"),
    ("bo", "ANSWER 1"),
    ("bo", "APPROVE 1 1"),
  ] {
    expect stable.send(Name(name), line) is not none
  }

  (horse, owner, id) = (each("star", "moon"), each("ann", "dee"), each(1, 2))
  for line in [
    "BOARD {horse} {owner}",
    "UNBOARD {horse}",
    "HORSES",
    "WHO {horse} vet 1",
    "QUIET off",
    "DELEGATE {owner} dee all 1 {date(0)} {date(0)}",
    "REVOKE {owner} {id}",
    "LIMIT {owner} {id} 0",
    "DELEGATIONS {owner}",
    "CALL {horse} vet 1 routine why",
    "ANSWER {id}",
    "SAY {id} hi",
    "HANGUP {id}",
    "URGENT {id}",
    "KEEP {id} 5",
    "TAKE {id}",
    "CALLS",
    "ESTIMATE {id} 1",
    "APPROVE {id} 1",
    "DENY {id} 2",
    "DECISIONS {owner}",
  ] {
    expect (line, stable.reply_to_client("dee", line))
      == (line, without_ann.reply_to_client("dee", line))
  }
}

// ## Between two ticks of the timer

test "the owner is rung again when a deputy hangs up just after their authority has ended" {
  var stable = Stable(0)
  stable.send("ann", "DELEGATE ann bo all 5 {date(0)} {date(0)}")
  stable.send("hal", "CALL star vet 1 routine why")
  stable.send("ann", "HANGUP 1")
  stable.send("bo", "ANSWER 1")
  stable.model.seconds = day_seconds
  stable.send("bo", "HANGUP 1")
  expect stable.state.call(1).ringing() == "ann"
}

test "a repeat that ends just as the wait does is over, and one that lasts longer is a new turn" {
  var stable = Stable(0)
  stable.send("hal", "CALL star vet 1 urgent why")
  (connects_at, expected) =
    each((60, "* STOP 1\n* RING 1 hal star vet 1.00 urgent why\n"), (61, ""))
  for seconds in 1..=180 {
    stable.model.seconds = seconds
    switchboard.advance(edit stable.state, stable.now())
    if seconds == connects_at {
      switchboard.connect(edit stable.state, session_of("ann"), false, stable.now())
    }

    news = stable.take_news("ann")
    if seconds == 90 {
      expect news == expected
    } else {
      expect (news != "") == [1, 30, connects_at, 120, 180].has(seconds)
    }
  }
}

test "a kept call is over from the moment of its deadline, before the timer has noticed" {
  var stable = Stable(0)
  stable.send("hal", "CALL star vet 1 routine why")
  stable.send("hal", "KEEP 1 1")
  stable.send("ann", "ANSWER 1")
  stable.model.seconds = each(59, 60)
  (name, line) = each(
    ("ann", "APPROVE 1 1"),
    ("ann", "DENY 1 1"),
    ("ann", "SAY 1 wait"),
    ("hal", "KEEP 1 5"),
    ("hal", "HANGUP 1"),
  )
  expect stable.reply_to_client(Name(name), line)
    == if stable.model.seconds == 59 { "OK" } else { "no_call" }
}

test "someone who answers as their ring runs out can't join twice, and so hear on after leaving" {
  var stable = Stable(0)
  stable.send("ann", "DELEGATE ann bo all 5 {date(0)} {date(0)}")
  stable.send("ann", "DELEGATE ann bo all 5 {date(1)} {date(1)}")
  stable.send("hal", "CALL star vet 1 routine why")
  stable.send("ann", "HANGUP 1")
  stable.model.seconds = 30
  expect stable.send("bo", "ANSWER 1") is not none

  // Bo has no authority until midnight, and answers again before the timer has noticed it.
  stable.send("ann", "REVOKE ann 1")
  stable.model.seconds = day_seconds
  second_answer = stable.send("bo", "ANSWER 1")
  stable.send("bo", "HANGUP 1")
  stable.send("hal", "SAY 1 private")
  expect not stable.take_news("bo").contains("private")
  expect second_answer is none
}
