// Takes random steps at a small stable, and compares the relay with the model after each.
import random
import ../keeping
import ../stable { Stable, date, names }
import ../switchboard/kept_calls
import ../switchboard/ringing
import ../values { Name }
import ./model { Asking, Grant, Model, Ruling, money }

const matters = ["vet", "feed"]

// Ann owns the horse, and Hal places the calls.
type Trial {
  stable: Stable,
  model: Model = Model {},
  rng: random.Rng,
  steps: Int = 0,
  keeps_calls: Bool = false,  // Callers also come and go, and the relay restarts.
}

// ## Steps at the stable

fn Trial.delegate(edit self, giver: Name) {
  if @model.grants.size == 7 { return }  // The model's search is exponential.
  (deputy, covered, left) =
    (names[@rng.below(5)], ["all", "all", "vet"][@rng.below(3)], @rng.below(16))
  first = @model.day() + @rng.below(4) / 3
  last = first + @rng.below(3)
  id = @stable.send(
    giver,
    "DELEGATE ann {deputy} {covered} {money(left)} {date(first)} {date(last)}",
  )
  expect (id is not none) == @model.has_standing(giver)
  if id is some(number) {
    @model.grants.push(Grant { id: number, giver, deputy, matters: covered, left, first, last })
  }
}

fn Trial.revoke(edit self, name: Name) {
  grant = @model.grants.get(@rng.below(7)) else return
  may = name == "ann" or name == grant.giver or name == grant.deputy
  expect (@stable.send(name, "REVOKE ann {grant.id}") is not none) == may
  if may { @model.grants.retain(other => other.id != grant.id) }
}

fn Trial.set_limit(edit self, name: Name) {
  // The id may be of one that has ended, or was never given.
  grant = @model.grants.get(@rng.below(4)) else return
  (id, cents) = (grant.id + [-1, 0, 0, 0, 1][@rng.below(5)], @rng.below([3, 16][@rng.below(2)]))
  line = "LIMIT ann {id} {money(cents)}"
  expected = @model.set_limit(name, id, cents)
  expect @stable.reply_to_client(name, line) == expected
  expect (@stable.send(name, line) is not none) == (expected == "OK")
}

fn Trial.call(edit self) {
  if @model.asking.size == 2 or @model.away.has("hal") { return }
  asking = Asking {
    matter: matters[@rng.below(2)],
    cents: @rng.below(6),
    is_urgent: @rng.below(4) == 0,
  }

  urgency = if asking.is_urgent { "urgent" } else { "routine" }
  id = @stable.send("hal", "CALL star {asking.matter} {money(asking.cents)} {urgency} why")
    else panic("refused")
  @model.asking[id] = asking
}

// Returns the start of each JOINED that tells someone that they're back on a call.
fn Trial.come_or_go(edit self, name: Name) -> List<Text> {
  if name == "hal" and not @keeps_calls { return [] }
  if @model.away.has(name) {
    @stable.connect(name)
    @model.away.retain(other => other != name)
    return @model.bring_back(name)
  }

  if @rng.below(2) == 0 {
    // This replaces their connection.
    @stable.connect(name)
  } else {
    @stable.disconnect(name)
    @model.away.push(name)
  }

  @model.lose_line(name)
  if @model.away.has(name) { [] } else { @model.bring_back(name) }
}

fn Trial.restart(edit self) {
  @stable.restart()
  @model.restart(names)
}

// Returns the start of each JOINED that tells someone that they've taken the call over.
fn Trial.keep_or_take(edit self, name: Name, id: Int) -> List<Text> {
  var asking = @model.asking[id]
  if asking.on_call.has(asking.caller) {
    expect @stable.send(name, "TAKE {id}") is none
    if name != asking.caller { expect @stable.send(name, "KEEP {id} 1") is none }
    minutes = [1, 30, 600, 4_320][@rng.below(4)]
    expect @stable.send(asking.caller, "KEEP {id} {minutes}") is not none
    @model.asking[id].deadline = @model.seconds + 60 * minutes
    return []
  }

  may = not asking.ever_answered.has(name)
  expect (@stable.send(name, "TAKE {id}") is not none) == may
  if not may { return [] }
  asking.caller = name
  asking.on_call.push(name)
  if asking.rung == name { asking.rung = none }
  @model.asking[id] = asking
  ["{name} JOINED {id}"]
}

fn Trial.let_time_pass(edit self) {
  @model.seconds += [10, 30, 60, 30 * 60, 8 * 3_600, 8 * 3_600][@rng.below(6)]
  @stable.seconds = @model.seconds
  kept_calls.expire(edit @stable.state, @stable.now())
  ringing.update_calls(edit @stable.state, @stable.now())
  if @keeps_calls and @rng.below(2) == 0 { keeping.record_expiries(edit @stable.state) }
}

fn Trial.set_quiet_hours(edit self, name: Name) {
  from = @rng.below(24)
  (zone, hours_ahead) = [("", 0), ("Asia/Tokyo", 14)][@rng.below(2)]
  @stable.send(name, "QUIET {from.zero_pad(2)}:00 {((from + 12) % 24).zero_pad(2)}:00 {zone}")
  @model.quiet_from_hour[name] = from - hours_ahead
}

// ## Steps on a call

// A larger weight makes an action likelier.
table Action       | weight: Size {
  answer_or_decide | 3
  decide           | 1
  hang_up          | 1
  set_estimate     | 1
  make_urgent      | 1
  say              | 1
}

// Returns the start of each SAID and DECIDED that should be sent. Someone who is in no position to
// take the action tries to speak instead.
fn Trial.act_on_call(edit self, name: Name, id: Int) -> List<Text> {
  asking = @model.asking[id]
  is_caller = name == asking.caller
  actions = Action.all.flat_map(action => List.filled(action.weight, action))
  match actions[@rng.below(actions.size)] {
    :answer_or_decide if not asking.on_call.has(name) => @answer(name, id)
    :answer_or_decide | :decide => return @decide(name, id)
    :hang_up if not is_caller => @pass_on(name, id)
    :hang_up if @keeps_calls => {
      expect @stable.send(name, "HANGUP {id}") is not none
      @model.end(id, "hangup", @model.seconds)
    }
    :set_estimate if asking.on_call.has(asking.caller) => @set_estimate(id)
    :make_urgent if is_caller => @make_urgent(id)
    :hang_up | :set_estimate | :make_urgent | :say => return @say(name, id)
  }

  []
}

fn Trial.answer(edit self, name: Name, id: Int) {
  able = @model.chains_for(@model.asking[id]).map(((_, holder)) => holder)
  edit asking = @model.asking[id]
  is_found = able.any(holder => holder != asking.caller and asking.on_call.has(holder))
  if (is_found and name != "ann") or not asking.ever_rung.has(name) {
    expect @stable.reply_to_client(name, "ANSWER {id}") == "no_call"
  } else if not able.has(name) {
    expect @stable.reply_to_client(name, "ANSWER {id}") == "no_authority"
  } else {
    expect @stable.send(name, "ANSWER {id}") is not none
    asking.on_call.push(name)
    asking.ever_answered.push(name)
    asking.had_turn.retain(other => other != name)
  }
}

fn Trial.decide(edit self, name: Name, id: Int) -> List<Text> {
  asking = @model.asking[id]
  chains = @model.chains_for(asking)
  own_chain = chains.first_where(((_, holder)) => holder == name and asking.on_call.has(name))
  (verb, charge) = if @rng.below(5) == 0 { ("DENY", 0) } else { ("APPROVE", asking.cents) }
  words: Text = if @steps % 3 == 0 { "" } else { "only until {@steps}" }
  expect @stable.send(name, "{verb} {id} {money(asking.cents + 1)} {words}") is none
  reply = @stable.send(name, "{verb} {id} {money(asking.cents)} {words}")
  expect (reply is none) == (own_chain is none)

  (ids, _) = own_chain else return []
  for edit grant in @model.grants {
    if ids.has(grant.id) {
      grant.left -= charge
      grant.spent += charge
    }
  }

  @model.end(id, if verb == "DENY" { "denied" } else { "approved" }, @model.seconds)
  deputies = @model.grants.filter(grant => ids.has(grant.id)).map(grant => grant.deputy)
  @model.rulings.push(Ruling { id, deputies, words })
  asking.on_call.map(other => "{other} DECIDED {id}{@model.note(id, "* ")}")
}

fn Trial.pass_on(edit self, name: Name, id: Int) {
  edit asking = @model.asking[id]
  may = asking.on_call.has(name) or asking.rung == name
  expect (@stable.send(name, "HANGUP {id}") is not none) == may
  if not may { return }
  asking.on_call.retain(other => other != name)
  asking.had_turn.push(name)
  asking.hung_up.push(name)
  asking.had_decider = false
}

fn Trial.set_estimate(edit self, id: Int) {
  edit asking = @model.asking[id]
  cents = @rng.below(10)
  @stable.send(asking.caller, "ESTIMATE {id} {money(cents)}")
  if cents > asking.cents { asking.start_turns_again(@model.seconds) }
  asking.cents = cents
}

fn Trial.make_urgent(edit self, id: Int) {
  edit asking = @model.asking[id]
  @stable.send(asking.caller, "URGENT {id}")
  if not asking.is_urgent { asking.start_turns_again(@model.seconds) }
  asking.is_urgent = true
}

fn Trial.say(edit self, name: Name, id: Int) -> List<Text> {
  asking = @model.asking[id]
  is_on = asking.on_call.has(name)
  expect (@stable.send(name, "SAY {id} step-{@steps}") is not none) == is_on
  if not is_on { return [] }
  expect @stable.reply_to_client(name, "SAY {id} hi")
    == if asking.on_call.has(asking.caller) { "OK" } else { "OK unattended" }
  asking.on_call.filter(other => other != name).map(other => "{other} SAID {id}")
}

// ## Comparing

// Takes those that the model predicts. That leaves out what's played back to someone who answers.
fn Trial.take_notices(edit self) -> List<Text> {
  var found = List<Text>()
  for name in names {
    if @model.away.has(name) { continue }
    lines = @stable.take_news(name).lines().map(line => "{line}")
    for at, line in lines {
      words = line.words().list()
      is_new_speech = words[1] == "SAID" and words[4] == "step-{@steps}"
      is_about_them = words[1] is "LEFT" | "JOINED" and words[3] == name
      is_expiry = words[1] == "ENDED" and words[3] == "expired"
      if words[1] is "RING" | "DECIDED" or is_new_speech or is_about_them or is_expiry {
        found.push("{name} {words[1]} {words[2]}")
      } else if words[1] == "NOTE" {
        expect lines[at - 1].starts_with("* DECIDED ")
        found[found.size - 1].add("\n{line}")
      }
    }
  }

  found
}

// `caused` has the notices that the step itself should have sent.
fn Trial.compare(edit self, name: Name, caused: List<Text>) {
  expected = caused + @model.settle()
  expect @take_notices().sorted() == expected.sorted()

  expect @stable.reply_to_client("ann", "CALLS") == (@model.board() + ["OK"]).join("\n")

  listed = @stable.reply_to_client(name, "DECISIONS ann").lines().map(line => {
    if line.starts_with("DECISION") { line.words().list()[..2].join(" ") } else { "{line}" }
  })

  expect listed.join("\n") == (@model.decisions_for(name) + ["OK"]).join("\n")

  left = @stable.state.book_of("ann")
    .standing_delegations(@stable.now().today())
    .map(delegation => {
      (delegation.id, (delegation.terms.limit - delegation.spent).units)
    })

  expect left == @model.grants.map(grant => (grant.id, grant.left))
}

// ## Choosing a step

table Step             | weight: Size | needs_kept_calls: Bool = false {
  come_or_go           | 1
  let_time_pass        | 1
  delegate             | 5
  revoke               | 1
  set_quiet_hours      | 1
  call                 | 2
  act_on_call          | 9
  set_limit            | 2
  keep_or_take         | 3            | true
  perhaps_restart      | 1            | true
  caller_comes_or_goes | 2            | true
}

fn Trial.take_step(edit self) {
  @steps += 1
  name = names[@rng.below(5)]
  steps = Step.all
    .filter(step => @keeps_calls or not step.needs_kept_calls)
    .flat_map(step => List.filled(step.weight, step))
  var caused = List<Text>()
  match steps[@rng.below(steps.size)] {
    :come_or_go => caused = @come_or_go(name)
    :let_time_pass => @let_time_pass()
    _ if @model.away.has(name) => caused = @come_or_go(name)
    :delegate => @delegate(name)
    :revoke => @revoke(name)
    :set_quiet_hours => @set_quiet_hours(name)
    :call => @call()
    :act_on_call => if @pick_call() is some(id) { caused = @act_on_call(name, id) }
    :set_limit => @set_limit(name)
    :keep_or_take => if @pick_call() is some(id) { caused = @keep_or_take(name, id) }
    :perhaps_restart if @rng.below(4) == 0 => @restart()
    :perhaps_restart | :caller_comes_or_goes => if @pick_call() is some(id) {
      caused = @come_or_go(@model.asking[id].caller)
    }
  }

  @compare(name, caused)
}

fn Trial.pick_call(edit self) -> Int? { @model.asking.keys().get(@rng.below(2)) }

test "who is rung, who hears, who may approve and what's left all match the model" {
  set_time_limit(120s)
  var trial = Trial { stable: Stable(), rng: random.new(each(0..150)) }
  for _ in 0..330 { trial.take_step() }
}

test "they still match when calls are kept, left and taken over, and so does the board" {
  set_time_limit(120s)
  var trial = Trial { stable: Stable(), rng: random.new(each(0..100)), keeps_calls: true }
  for _ in 0..440 { trial.take_step() }
}
