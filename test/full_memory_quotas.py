#!/usr/bin/env python3
"""Whatever has filled the memory, everyone can sign in at once, be rung and take back authority.

All the open calls that the quota allows are kept, with the longest reasons and all the talk that fits.
"""
from concurrent.futures import ThreadPoolExecutor

from support.full_memory import send_until_refused, small_relay
from support.relay import Client, timed

HANDS = [f"hand-{n}".ljust(32, "x") for n in range(10)]
OWNERS = [f"owner-{n}".ljust(32, "x") for n in range(300)]
DECIDED = 10_000
CALLS = range(DECIDED + 1, DECIDED + 201)


def talk(hands):
    for call in [*CALLS] * 50:
        yield hands[call % 10], f"SAY {call} ".ljust(1024, "x")


def delegations():
    for name in OWNERS:
        owner = Client(name)
        for _ in range(200):
            yield owner, f"DELEGATE {name} {HANDS[0]} all 1 2000-01-01 9999-12-31"
        owner.drop()


def check_that_all_goes_on(said):
    for _ in range(3):
        with ThreadPoolExecutor(len(HANDS)) as pool:
            hands = list(pool.map(Client, HANDS))
        heard = [hand.count_notices() for hand in hands]
        assert sum(kinds["JOINED"] for kinds in heard) == len(CALLS)
        assert sum(kinds["SAID"] for kinds in heard) == said

    bo, ann = Client("bo"), Client("ann")
    assert bo.count_notices() == {"RING": len(CALLS)}
    for line, kind in [("LIMIT ann 1 0", "STOP"), ("LIMIT ann 1 300", "RING")] * 3:
        ann.do(line)
        assert bo.count_notices() == {kind: len(CALLS)}
    ann.do("REVOKE ann 1")
    assert bo.count_notices() == {"STOP": len(CALLS)}
    return ann, hands


with small_relay({"bo": 0, **dict.fromkeys(HANDS, 1), **dict.fromkeys(OWNERS, 0)}) as meg:
    ann, hands = Client("ann"), [Client(name) for name in HANDS]
    ann.do("DELEGATE ann bo vet 300 2000-01-01 9999-12-31")
    ann.do("QUIET 00:00 00:00")
    for n in range(4998):
        meg.do(f"BOARD horse-{n:026} {OWNERS[0]}")
    for call in range(1, DECIDED + 1):
        meg.do("CALL own vet 1 routine lame")
        meg.do(f"APPROVE {call} 1 ".ljust(1024, "x"))
    for call in CALLS:
        hands[call % 10].do("CALL star vet 5 routine ".ljust(1024, "x"))
        hands[call % 10].do(f"KEEP {call} 600")

    with timed("fill the memory with talk"):
        said = send_until_refused(talk(hands))
    assert meg.ask(f"SAY {CALLS[0]} hello") == ["ERR no_call"]
    with timed("fill what's left with delegations"):
        assert send_until_refused(delegations()) >= 200
    with timed("sign in, ring and revoke"):
        ann, hands = check_that_all_goes_on(said)

    with timed("answer and decide every call"):
        ann.do("QUIET off")
        for call in CALLS:
            ann.do(f"ANSWER {call}")
            ann.do(f"DENY {call} 5 ".ljust(1024, "x"))
    for listing, notes in [("CALLS", 200), ("DECISIONS ann", 100)]:
        assert sum(line.startswith("NOTE") for line in ann.ask(listing)) == notes

    # Their talk is gone, so there's room again.
    meg.do("CALL own vet 1 routine lame")
