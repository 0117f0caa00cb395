#!/usr/bin/env python3
"""One revocation cuts off the longest chain of deputies, whose last is on every open call."""
import socket

from support.relay import Client, relay, timed, write_people

DEPUTIES = [f"deputy-{n}".ljust(32, "x") for n in range(180)]
HANDS = [f"hand-{n}" for n in range(10)]
CALLS = range(1, 201)

write_people({"ann": 2, **dict.fromkeys(HANDS, 1), **dict.fromkeys(DEPUTIES, 0)})

with relay():
    ann, hands = Client("ann"), [Client(name) for name in HANDS]
    ann.do("BOARD star ann")
    giver = ann
    for name in DEPUTIES:
        giver.do(f"DELEGATE ann {name} all 1 2000-01-01 9999-12-31")
        if giver is not ann:
            giver.socket.shutdown(socket.SHUT_RDWR)
        giver = Client(name)
    last = giver

    with timed("place 200 calls, which the owner passes on and the last deputy answers"):
        for call in CALLS:
            hands[call % 10].do("CALL star vet 1 urgent colic")
            ann.do(f"HANGUP {call}")
            last.do(f"ANSWER {call}")

    with timed("revoke the first link"):
        rings = ann.ask("REVOKE ann 1")[:-1]
    assert [line.split()[1:3] for line in rings] == [["RING", str(call)] for call in CALLS]
    hands[1].do("SAY 1 private")
    left = [f"* LEFT {call} {DEPUTIES[-1]}" for call in CALLS]
    assert last.ask("ANSWER 1") == left + ["ERR no_authority"]
