const ann = Session { name: "ann", id: [1] }

fn long_notice() -> Text { "* {"x".repeat(1_000)}\n" }

fn long_remark() -> Frozen<Remark> {
  Frozen.of(Remark { speaker: "bo", words: "x".repeat(1_000) })
}

test "notices are handed over once, in order, and only to the current session" {
  var phones = Phones()
  phones.connect(ann)
  expect not phones.has_news(ann)
  phones.tell("ann", "* one\n")
  phones.tell("ann", "* two\n")
  expect phones.has_news(ann)
  expect phones.take_outbox(Session { ..ann, id: [2] })
    == Outbox { pieces: [:lines("BYE replaced\n")], is_last: true }
  expect phones.take_outbox(ann) == Outbox { pieces: [:lines("* one\n* two\n")] }
  expect not phones.has_news(ann)
}

test "someone who falls too far behind is cut off, and not left with a gap" {
  var phones = Phones()
  phones.connect(ann)
  for _ in 0..600 { phones.tell("ann", long_notice()) }
  phones.tell("ann", "* short\n")
  phones.play_back("ann", 1, long_remark())
  outbox = phones.take_outbox(ann)
  expect outbox.is_last
    and outbox.pieces is [:lines(lines)]
    and lines.ends_with("x\nBYE too_slow\n")
}

test "an outbox takes a notice whose own text just fits in 512 KB" {
  var phones = Phones()
  phones.connect(ann)
  excess = each(0, 1)
  phones.tell("ann", "* {"x".repeat((512 << 10) + excess)}\n")
  expect phones.take_outbox(ann).is_last == (excess == 1)
}

test "playback neither fills an outbox nor leaves more room in the next" {
  var phones = Phones()
  phones.connect(ann)
  for _ in 0..1_000 { phones.play_back("ann", 1, long_remark()) }
  for _ in 0..500 { phones.tell("ann", long_notice()) }
  expect not phones.take_outbox(ann).is_last
  for _ in 0..600 { phones.tell("ann", long_notice()) }
  expect phones.take_outbox(ann).is_last
}
