fn new_call(is_urgent: Bool = false) -> Call {
  question = Question { horse: "star", matter: :vet, estimate: 80, is_urgent, reason: "lame" }
  Call { caller: "hal", owner: "ann", question }
}

fn candidates(ann: Presence, bo: Presence) -> List<Candidate> {
  [
    Candidate { name: "ann", presence: ann },
    Candidate { name: "hal", presence: :ready },
    Candidate { name: "bo", presence: bo },
  ]
}

test "each person is rung for 30 seconds, in order, and the caller never is" {
  var call = new_call()
  start = Clock.monotonic()
  for (elapsed, rung) in [(0s, "ann"), (29s, "ann"), (30s, "bo"), (59s, "bo")] {
    call.advance(candidates(:ready, :ready), start + elapsed)
    expect call.ringing() == rung
  }

  call.advance(candidates(:ready, :ready), start + 60s)
  expect call.search == :waiting(false)
}

test "only an urgent call rings in quiet hours" {
  var routine = new_call(), urgent = new_call(is_urgent: true)
  routine.advance(candidates(:quiet, :away), Clock.monotonic())
  urgent.advance(candidates(:quiet, :away), Clock.monotonic())
  expect routine.search == :waiting(true)
  expect urgent.ringing() == "ann"
}

test "a ring stops when quiet hours begin, and that doesn't use up the person's turn" {
  var call = new_call()
  start = Clock.monotonic()
  call.advance(candidates(:ready, :ready), start)
  call.advance(candidates(:quiet, :ready), start + 1s)
  expect call.ringing() == "bo"
  call.advance(candidates(:ready, :ready), start + 2s)
  expect call.ringing() == "bo"
  call.advance(candidates(:ready, :ready), start + 31s)
  expect call.ringing() == "ann"
}

test "a call keeps its latest 50 remarks" {
  var call = new_call()
  for number in 1..=51 {
    call.remember(Frozen.of(Remark { speaker: "hal", words: "{number}" }))
  }

  expect call.remarks.size == 50 and call.remarks[0].words == "2"
}
