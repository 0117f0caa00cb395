// Who has been rung for one call, and so where each person stands in line.
import ./values { Name }

// The order of ringing. Within each place, people keep the order of their chains. The later places
// stop a phone that keeps connecting from taking the ring again and again.
pub type Place =
  | in_turn
  | bad_phone    // They've lost a ring with their line, and someone who was never rung is due.
  | repeat       // They've been rung in this round already.
  | interrupted  // Their ring has only just been cut off.

// A round starts when people get a new turn.
pub type Round = for_everyone | without_those_who_hung_up

pub type Turns {
  // These last until the next round.
  pub readonly used: List<Name> = [],     // Those who hung up, or let their ring run out.
  pub readonly hung_up: List<Name> = [],  // Those of them who hung up.
  pub readonly rung_this_round: List<Name> = [],

  // These last as long as the call.
  pub readonly ever_rung: List<Name> = [],
  pub readonly bad_phones: List<Name> = [],  // Those who have lost their line while being rung.
}
  claim every name in @hung_up { @used.has(name) }
  claim every name in @rung_this_round { @ever_rung.has(name) }
  claim every name in @bad_phones { @ever_rung.has(name) }

pub fn Turns.new() -> Turns { Turns {} }

// `is_anyone_new` says that someone who has never been rung for the call is due a ring.
pub fn Turns.place_of(self, name: Name, interrupted: Name?, is_anyone_new: Bool) -> Place {
  if interrupted == name { return :interrupted }
  if @rung_this_round.has(name) { return :repeat }
  if is_anyone_new and @bad_phones.has(name) { :bad_phone } else { :in_turn }
}

pub fn Turns.note_ring(edit self, name: Name) {
  @rung_this_round.push_unique(name)
  @ever_rung.push_unique(name)
}

pub fn Turns.note_run_out(edit self, name: Name) { @used.push(name) }

pub fn Turns.note_hang_up(edit self, name: Name) {
  @give_back(name)
  @used.push(name)
  @hung_up.push(name)
}

pub fn Turns.note_bad_phone(edit self, name: Name) {
  proved require @ever_rung.has(name)

  @bad_phones.push_unique(name)
}

pub fn Turns.give_back(edit self, name: Name) {
  @hung_up.retain(other => other != name)
  @used.retain(other => other != name)
}

// A ring that's under way counts as part of the new round.
pub fn Turns.start_round(edit self, round: Round, being_rung: Name?) {
  proved require if being_rung is some(name) { @ever_rung.has(name) }

  if round is :for_everyone { @hung_up.clear() }
  @used = @hung_up
  @rung_this_round = if being_rung is some(name) { [name] } else { [] }
}
