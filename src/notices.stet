// Every notice is worded and sent here. Each caller has to prove that the person may be sent it, by
// the State as it stands at that moment.
import time
import ./calls { Question, Remark }
import ./switchboard/endings { Ending }
import ./now { Now }
import ./phones { Phones }
import ./state { State }
import ./values { Amount, Name, Speech }

pub type Notice =
  | ring(caller: Name, question: Question)
  | stop
  | ringing(Name)
  | found(Name)
  | waiting(is_anyone_quiet: Bool)
  | joined(Name)
  | left(Name)
  | said(Frozen<Remark>)
  | estimate(Amount)
  | urgent
  | kept(deadline: Moment)
  | ended(Ending)

// ## Wording

// Returns the notice as it's sent. A decision's words are in the same text as the decision, so that
// the limit on an outbox can't come between them.
pub fn Notice.to_send(self, id: Int) -> Text {
  text = marked(@first_line(id))
  :ended(:decided(_, _, _, some(words))) = self else return text
  text + marked(note_line(id, words))
}

fn marked(line: Str) -> Text { "* {line}\n" }

// The listings show a decision's words by this line too.
pub fn note_line(id: Int, words: Speech) -> Text { "NOTE {id} {words}" }

fn Notice.first_line(self, id: Int) -> Text {
  match self {
    :ring(caller, question) => "RING {id} {caller} {question.describe()}"
    :stop => "STOP {id}"
    :ringing(name) => "RINGING {id} {name}"
    :found(name) => "FOUND {id} {name}"
    :waiting(true) => "WAITING {id} quiet"
    :waiting(false) => "WAITING {id} nobody"
    :joined(name) => "JOINED {id} {name}"
    :left(name) => "LEFT {id} {name}"
    :said(remark) => "SAID {id} {remark.speaker} {remark.words}"
    :estimate(amount) => "ESTIMATE {id} {amount}"
    :urgent => "URGENT {id}"
    :kept(deadline) => "KEPT {id} {time.format(deadline)}"
    :ended(:decided(verdict, amount, decider, _)) =>
      "DECIDED {id} {verdict.name} {amount} {decider}"
    :ended(:hangup) => "ENDED {id} hangup"
    :ended(:dropped) => "ENDED {id} dropped"
    :ended(:unboarded) => "ENDED {id} unboarded"
    :ended(:expired) => "ENDED {id} expired"
  }
}

// ## Sending

// A decision is announced only as it stands in the record.
pub spec fn is_on_record(state: State, id: Int, notice: Notice) -> Bool {
  if notice is :ended(:decided(verdict, amount, decider, words)) {
    state.calls.row(id) is some(call)
      and state.decisions.row((call.owner, id)) is some(saved)
      and saved.verdict == verdict
      and saved.words == words
      and saved.question.estimate == amount
      and saved.decider(state.book_of(call.owner)) == decider
  }
}

pub fn tell(edit state: State, name: Name, id: Int, notice: Notice) {
  // **Only the people on a call hear it.** Someone who is being rung hears only that the question
  // has changed, or that their ring has stopped.
  proved require state.calls.row(id) is some(call)
    and ((name == call.caller and call.is_attended)
      or call.answerers.has(name)
      or (call.ringing() == name and notice is :estimate(_) | :urgent | :stop))
  proved require notice is not :ring(_, _)  // Only `ring` may send that.
  proved require is_on_record(state, id, notice)
  claim state.phones.has_same_people(old state.phones)

  state.phones.tell(name, notice.to_send(id))
}

pub fn tell_members(edit state: State, id: Int, notice: Notice) {
  proved require notice is not :ring(_, _) and is_on_record(state, id, notice)
  claim state.phones.has_same_people(old state.phones)

  for name in state.open_call(id).members() { tell(edit state, name, id, notice) }
}

pub fn tell_rung(edit state: State, id: Int, notice: Notice) {
  proved require notice is :estimate(_) | :urgent | :stop
  claim state.phones.has_same_people(old state.phones)

  if state.open_call(id).ringing() is some(name) { tell(edit state, name, id, notice) }
}

// Plays back what was said to someone who has just joined. Nothing else reads what a call keeps.
pub fn replay(edit state: State, name: Name, id: Int) {
  proved require state.calls.row(id) is some(call) and call.has_member(name)
  claim before Phones.play_back(_, hearer, told_id, _) { hearer == name and told_id == id }

  call = state.open_call(id)
  for remark in call.latest_remarks() { state.phones.play_back(name, id, remark) }
}

pub fn ring(edit state: State, name: Name, id: Int, now: ProofOnly<Now>) {
  // **Quiet hours.** Nobody is rung in their own, unless the call is urgent. Nor is anyone rung
  // about a call that they couldn't decide.
  proved require state.calls.row(id) is some(call)
    and call.ringing() == name
    and (call.question.is_urgent or not state.is_quiet(name, now))
    and state.can_decide(name, call, now)
  claim state.phones.has_same_people(old state.phones)

  call = state.open_call(id)
  state.phones.tell(name, Notice.ring(call.caller, call.question).to_send(id))
}
