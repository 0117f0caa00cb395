// What CALLS shows.
import time
import ./calls { Question }
import ./decisions { with_note }
import ./keeping { EndedCall, Outcome }
import ./people { Person }
import ./state { State }
import ./values { Name, Speech }

pub type Status =
  | open
  | kept(deadline: Moment)
  | unattended(deadline: Moment)
  | ended(outcome: Outcome, at: Moment)

pub data Entry {
  id: Int,
  status: Status,
  caller: Name,
  owner: Name,
  question: Question,
  words: Speech? = none,  // Those of its decision.
}

pub fn Entry.describe(self) -> Text {
  status = match @status {
    :open => "open -"
    :kept(deadline) => "kept {time.format(deadline)}"
    :unattended(deadline) => "unattended {time.format(deadline)}"
    :ended(outcome, at) => "{outcome.name} {time.format(at)}"
  }

  with_note("CALL {@id} {status} {@caller} {@question.describe()}", @id, @words)
}

// Returns the calls that this person may see, by rising id.
pub fn entries(state: State, person: Person, now: Moment) -> List<Entry> {
  // A client sees only the calls that were placed while they owned the horse.
  claim every entry in result {
    entry_for(state, entry.id, now) == entry
      and (person.role is not :client or entry.owner == person.name)
  }

  // Nothing else is left out.
  claim every id: Int {
    if entry_for(state, id, now) is some(entry) {
      result.has(entry) or (person.role is :client and entry.owner != person.name)
    }
  }

  var ids =
    state.calls.all().keys() + state.kept_calls.all().keys() + state.ended_calls.all().keys()
  ids.sort()
  ids.dedup()
  prove every id: Int {
    if state.calls.has(id) or state.kept_calls.has(id) or state.ended_calls.has(id) { ids.has(id) }
  }

  ids.filter_map(id => {
    entry = try entry_for(state, id, now)
    if person.is_staff() or person.name == entry.owner { entry } else { none }
  })
}

fn entry_for(state: State, id: Int, now: Moment) -> Entry? {
  claim if result is some(entry) { entry.id == id }

  // A decision is never shown without its words.
  claim if result is some(entry) and entry.status is :ended(_, _) {
    entry.words == state.decisions.row((entry.owner, id))?.words
  }

  // An open call is always shown, and one that has ended is shown as it's recorded, for 7 days.
  claim if state.calls.row(id) is some(call) {
    result is some(entry) and entry.status is not :ended(_, _) and entry.owner == call.owner
  } else if state.ended_calls.row(id) is some(ended) {
    if now - ended.at < 168h {
      result?.status == :ended(ended.outcome, ended.at) and result?.owner == ended.owner
    } else {
      result is none
    }
  } else if state.kept_calls.row(id) is some(kept) and now - kept.deadline < 168h {
    result?.status == :ended(:expired, kept.deadline) and result?.owner == kept.owner
  } else {
    result is none
  }

  if state.calls.get(id) is some(call) {
    status: Status = match call.deadline {
      none => :open
      some(deadline) => if call.is_attended { :kept(deadline) } else { :unattended(deadline) }
    }

    return Entry { id, status, caller: call.caller, owner: call.owner, question: call.question }
  }

  // A kept call that's neither open nor recorded as ended has expired.
  ended = try (state.ended_calls.get(id)
    else state.kept_calls.get(id).map(kept => kept.ended(:expired, kept.deadline)))
  if not ended.is_recent(now) { return none }
  EndedCall { caller, owner, question, outcome, at } = ended
  words = state.decisions.get((owner, id))?.words
  Entry { id, status: :ended(outcome, at), caller, owner, question, words }
}
