#!/usr/bin/env python3
"""Every open call is kept and full of talk, and a very busy week's calls are on the board."""
from support.relay import Client, relay, timed, write_people

HANDS = [f"hand-{n}".ljust(32, "x") for n in range(10)]
CALL = "CALL star vet 1 routine ".ljust(1024, "x")
ENDED = 20_000
OPEN = range(ENDED + 1, ENDED + 201)


def statuses(client):
    return [line.split()[2] for line in client.ask("CALLS") if line.startswith("CALL ")]


write_people({"meg": 2, "ann": 0, **dict.fromkeys(HANDS, 1)})

with relay():
    meg, hands = Client("meg"), [Client(name) for name in HANDS]
    meg.do("BOARD star ann")
    with timed("keep and end 20,000 calls"):
        for call in range(1, ENDED + 1):
            for line in [CALL, f"KEEP {call} 1", f"HANGUP {call}"]:
                meg.do(line)
    with timed("keep 200 calls, and say 50 things on each"):
        for call in OPEN:
            for line in [CALL, f"KEEP {call} 4320", *[f"SAY {call} ".ljust(1024, "x")] * 50]:
                hands[call % 10].do(line)
    with timed("list them all"):
        assert statuses(meg) == ["hangup"] * ENDED + ["kept"] * 200
    with timed("return to 20 calls"):
        heard = Client(HANDS[0]).ask("HORSES")
    assert sum(line.startswith("* SAID") for line in heard) == 1000

    hands[1].socket.sendall(b"x" * 2000)
    hands[1].read_until("BYE too_long")
    while statuses(meg).count("unattended") < 20:
        pass
    with timed("take over 20 calls"):
        for call in OPEN[::10]:
            assert len(meg.ask(f"TAKE {call}")) == 52

with timed("restart, and be rung for all 200"), relay():
    ann = Client("ann")
    assert len(ann.read_until(f"* RING {OPEN[-1]} ")) == 200
    assert statuses(ann) == ["hangup"] * ENDED + ["unattended"] * 200
    meg = Client("meg")
    assert len(meg.ask("UNBOARD star")) == 20 + 20 + 1
    assert statuses(meg) == ["hangup"] * ENDED + ["unboarded"] * 200
