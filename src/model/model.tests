// A model of the relay that's written from SPEC.md and NOTES.md. It tries every chain, counts in
// whole cents, and calls none of the rules.
import time
import ../values { Name }

const day_seconds = 86_400

pub fn money(cents: Int) -> Text { "{cents / 100}.{(cents % 100).zero_pad(2)}" }

pub data Grant {
  id: Int,
  giver: Name,
  deputy: Name,
  matters: Str,
  left: Int,
  first: Int,
  last: Int,
  spent: Int = 0,
}

pub data Asking {
  matter: Str,
  cents: Int,
  is_urgent: Bool,
  caller: Name = "hal",
  deadline: Int? = none,
  on_call: List<Name> = ["hal"],
  ever_answered: List<Name> = [],
  had_turn: List<Name> = [],
  hung_up: List<Name> = [],  // That's how their last turn ended.
  idle_since: Int? = none,
  ever_rung: List<Name> = [],
  rung_lately: List<Name> = [],  // Since everyone last got a new turn.
  is_repeat: Bool = false,
  lost_a_ring: List<Name> = [],  // Their line has dropped or been replaced during one.
  rung: Name? = none,
  rung_at: Int = 0,
  goes_last: Name? = none,    // Their ring has just been cut off by a new connection.
  had_decider: Bool = false,  // Someone on it could decide it, and nobody has hung up since.
}

pub fn Asking.start_turns_again(edit self, seconds: Int) {
  @had_turn.clear()
  @rung_at = seconds
  @rung_lately = if @rung is some(name) { [name] } else { [] }
  @is_repeat = false
}

pub data Ruling { id: Int, deputies: List<Name>, words: Text }

// Its times are the stable's, which is 5 hours behind UTC and 14 behind Tokyo.
pub data Model {
  seconds: Int = 0,
  grants: List<Grant> = [],
  asking: Map<Int, Asking> = Map(),
  ended: List<(Int, Text, Int)> = [],  // Each kept call's id, its line on the board, and its end.
  rulings: List<Ruling> = [],
  quiet_from_hour: Map<Name, Int> = Map(),  // Quiet hours last for 12.
  away: List<Name> = [],
}

pub fn Model.day(self) -> Int { @seconds / day_seconds }

fn board_line(id: Int, status: Str, seconds: Int?, asking: Asking) -> Text {
  at: Text = if seconds is some(n) { time.format(Moment.from_seconds(n) + 5h) } else { "-" }
  urgency = if asking.is_urgent { "urgent" } else { "routine" }
  "CALL {id} {status} {at} {asking.caller} star {asking.matter} {money(asking.cents)} {urgency} why"
}

pub fn Model.end(edit self, id: Int, status: Str, at: Int) {
  asking = @asking[id]
  if asking.deadline is not none { @ended.push((id, board_line(id, status, at, asking), at)) }
  @asking.retain((other, _) => other != id)
}

// What follows each line that shows how this call was decided.
pub fn Model.note(self, id: Int, prefix: Str = "") -> Text {
  ruling = @rulings.first_where(other => other.id == id and other.words != "") else return ""
  "\n{prefix}NOTE {id} {ruling.words}"
}

// The start of each DECISION that this client is shown, with its NOTE.
pub fn Model.decisions_for(self, name: Name) -> List<Text> {
  @rulings
    .filter(ruling => name == "ann" or ruling.deputies.has(name))
    .sorted_by(ruling => -ruling.id)
    .map(ruling => "DECISION {ruling.id}{@note(ruling.id)}")
}

pub fn Model.board(self) -> List<Text> {
  var lines = @ended
    .filter(((_, _, at)) => @seconds < at + 7 * day_seconds)
    .map(((id, line, _)) => (id, line))
  for id, asking in @asking {
    is_attended = asking.on_call.has(asking.caller)
    status = if asking.deadline is none {
      "open"
    } else if is_attended {
      "kept"
    } else {
      "unattended"
    }

    lines.push((id, board_line(id, status, asking.deadline, asking)))
  }

  lines.sorted().map(((id, line)) => line + @note(id))
}

// Every chain that starts with `so_far`, and uses no grant twice. It may go in circles.
fn all_chains(
  grants: [Grant],
  so_far: List<Int>,
  holder: Name,
  edit found: List<(List<Int>, Name)>,
) {
  found.push((so_far, holder))
  for grant in grants {
    if grant.giver == holder and not so_far.has(grant.id) {
      all_chains(grants, so_far + [grant.id], grant.deputy, edit found)
    }
  }
}

fn chains_from_ann(grants: [Grant]) -> List<(List<Int>, Name)> {
  var found = List<(List<Int>, Name)>()
  all_chains(grants, [], "ann", edit found)
  found.sorted_by(((ids, _)) => (ids.size, ids))
}

pub fn Model.chains_for(self, asking: Asking) -> List<(List<Int>, Name)> {
  chains_from_ann(@grants.filter(grant => {
    (grant.matters == "all" or grant.matters == asking.matter)
      and grant.left >= asking.cents
      and grant.first <= @day()
  }))
}

pub fn Model.has_standing(self, name: Name) -> Bool {
  chains_from_ann(@grants).any(((_, holder)) => holder == name)
}

fn Model.may_ring(self, name: Name, asking: Asking) -> Bool {
  is_quiet =
    @quiet_from_hour.get(name) is some(from) and (@seconds / 3_600 - from).floor_mod(24) < 12
  name != asking.caller
    and not @away.has(name)
    and not asking.had_turn.has(name)
    and (asking.is_urgent or not is_quiet)
}

// Returns the start of each RING that should be sent, each ENDED for an expiry, and each LEFT that
// tells someone that they've been taken off, with the name of who gets it.
pub fn Model.settle(edit self) -> List<Text> {
  today = @day()
  @grants.retain(grant => grant.last >= today)
  @grants = @grants.filter(grant => @has_standing(grant.giver))

  var notices = List<Text>()
  for id in @asking.keys() {
    var asking = @asking[id]
    if asking.deadline is some(deadline) and @seconds >= deadline {
      for name in asking.on_call { notices.push("{name} ENDED {id}") }
      @end(id, "expired", deadline)
      continue
    }

    cut_off = asking.on_call.filter(name => name != asking.caller and not @has_standing(name))
    asking.on_call.retain(name => not cut_off.has(name))
    for name in cut_off { notices.push("{name} LEFT {id}") }

    if asking.rung is some(name) and asking.had_turn.has(name) { asking.rung = none }
    if asking.rung is some(name) and @seconds - asking.rung_at >= 30 {
      asking.had_turn.push(name)
      asking.hung_up.retain(other => other != name)
      asking.rung = none
    }

    able = @chains_for(asking).map(((_, holder)) => holder)
    is_found = able.any(name => name != asking.caller and asking.on_call.has(name))
    if asking.had_decider and not is_found { asking.start_turns_again(@seconds) }
    asking.had_decider = is_found
    pause = if asking.is_urgent { 60 } else { 30 * 60 }
    if asking.idle_since is some(since) and @seconds - since >= pause {
      left_out = asking.had_turn.filter(name => not asking.is_urgent and asking.hung_up.has(name))
      asking.start_turns_again(@seconds)
      asking.had_turn = left_out
      asking.idle_since = none
    }

    due = able.filter(name => not is_found and @may_ring(name, asking))
    if not due.any(name => asking.rung == name) {
      // Someone who has lost a ring moves to just behind the last who has never had one.
      last_new = due.find_last_where(name => not asking.ever_rung.has(name)) else -1
      in_order = due.sorted_by(name => {
        place = due.find(name) else panic("they're due")
        is_moved = asking.lost_a_ring.has(name) and place < last_new
        is_repeat = asking.rung_lately.has(name)
        (is_repeat, asking.goes_last == name, if is_moved { last_new } else { place }, is_moved)
      })

      asking.rung = if in_order.is_empty() { none } else { in_order[0] }
      asking.rung_at = @seconds
      if asking.rung is some(name) {
        notices.push("{name} RING {id}")
        asking.ever_rung.push(name)
        asking.is_repeat = asking.rung_lately.has(name)
        asking.rung_lately.push(name)
      }
    }

    is_idle = not is_found and (asking.rung is none or asking.is_repeat)
    asking.idle_since = if is_idle { asking.idle_since else @seconds } else { none }
    asking.goes_last = none
    @asking[id] = asking
  }

  notices
}

// Returns the reply or the refusal.
pub fn Model.set_limit(edit self, name: Name, id: Int, cents: Int) -> Text {
  edit grant = @grants.first_where(other => other.id == id) else return "no_delegation"
  if name != "ann" and name != grant.giver {
    return if name == grant.deputy { "forbidden" } else { "no_delegation" }
  }

  if cents < grant.spent { return "spent" }
  grant.left = cents - grant.spent
  "OK"
}

pub fn Model.bring_back(edit self, name: Name) -> List<Text> {
  ids = @asking.keys().filter(id => @asking[id].caller == name)
  for id in ids { @asking[id].on_call.push(name) }
  ids.map(id => "{name} JOINED {id}")
}

pub fn Model.lose_line(edit self, name: Name) {
  @asking.retain((_, asking) => asking.caller != name or asking.deadline is not none)
  for id in @asking.keys() {
    edit asking = @asking[id]
    asking.on_call.retain(other => other != name)
    asking.had_turn.retain(other => other != name)
    if asking.rung == name {
      asking.rung = none
      asking.goes_last = name
      asking.lost_a_ring.push(name)
    }
  }
}

pub fn Model.restart(edit self, everyone: List<Name>) {
  @away = everyone
  @asking.retain((_, asking) => asking.deadline is not none)
  for id in @asking.keys() {
    Asking { matter, cents, is_urgent, caller, deadline, ever_answered, .. } = @asking[id]
    @asking[id] = Asking { matter, cents, is_urgent, caller, deadline, ever_answered, on_call: [] }
  }
}
