#!/usr/bin/env python3
"""Runs the built relay with every quota full, over real sockets. It prints how long things take."""
from support.relay import Client, relay, timed, write_people

DEPUTIES = [f"deputy-{n}".ljust(32, "x") for n in range(200)]
HANDS = [f"hand-{n}" for n in range(10)]


def fill_the_stable(meg, ann, deputies):
    with timed("board 5,000 horses"):
        for n in range(5000):
            meg.do(f"BOARD horse-{n} ann")
    assert meg.ask("BOARD another ann") == ["ERR full"]
    assert len(meg.ask("HORSES")) == 5001

    with timed("delegate down a chain of 180, and to 20 more from the owner"):
        for giver, name in zip([ann, *deputies[20:], *[ann] * 20], DEPUTIES[20:] + DEPUTIES[:20]):
            giver.do(f"DELEGATE ann {name} all 1000000000 2000-01-01 9999-12-31")
    assert ann.ask("DELEGATE ann meg all 1 2000-01-01 9999-12-31") == ["ERR full"]
    for person in [ann, *deputies]:
        person.do("QUIET 00:00 00:00 Asia/Tokyo")


def ring_the_last_deputy(ann, hands):
    with timed("place 200 calls"):
        for hand in hands:
            for _ in range(20):
                hand.do("CALL horse-0 vet 0.07 routine ".ljust(1024, "x"))
    with timed("sign in, and be rung for all 200"):
        last = Client(DEPUTIES[-1])
        assert len(last.read_until("* RING 200 ")) == 200
    with timed("lower the chain's first limit, which stops all 200"):
        ann.do("LIMIT ann 1 0.06")
        assert len(last.read_until("* STOP 200")) == 200
    with timed("raise it to the most, which rings them again"):
        ann.do("LIMIT ann 1 1000000000")
        assert len(last.read_until("* RING 200 ")) == 200
    with timed("say 50 things while they ring"):
        for _ in range(50):
            hands[0].do("SAY 1 ".ljust(1024, "x"))
    with timed("answer and approve them all"):
        for call in range(1, 201):
            last.do(f"ANSWER {call}")
            last.do(f"APPROVE {call} 0.07")
    return last


def drop_a_reader_who_has_stopped(hand, reader):
    hand.do("CALL horse-0 vet 1 routine lame")
    reader.do("ANSWER 201")
    with timed("talk until a deputy who isn't reading is dropped"):
        heard = []
        for _ in range(20_000):
            heard += hand.ask("SAY 201 ".ljust(1024, "x"))
            assert heard.pop() == "OK"
        reader.read_until("BYE too_slow")

        # They leave once their socket takes the BYE, which may be before they read it.
        if not any(notice.startswith("* LEFT 201") for notice in heard):
            hand.read_until("* LEFT 201")


write_people({"meg": 2, "ann": 0, **dict.fromkeys(HANDS, 1), **dict.fromkeys(DEPUTIES, 0)})

with relay():
    meg, ann = Client("meg"), Client("ann")
    hands, deputies = [Client(name) for name in HANDS], [Client(name) for name in DEPUTIES[:-1]]
    fill_the_stable(meg, ann, deputies)
    last = ring_the_last_deputy(ann, hands)
    drop_a_reader_who_has_stopped(hands[0], last)

with relay():
    ann = Client("ann")
    spent = [line.split()[-1] for line in ann.ask("DELEGATIONS ann")]
    assert spent == ["14.00"] * 180 + ["0.00"] * 20 + ["OK"]
    pages = ann.ask("DECISIONS ann")[:-1] + ann.ask("DECISIONS ann 101")[:-1]
    assert [int(line.split()[1]) for line in pages] == list(range(200, 0, -1))
