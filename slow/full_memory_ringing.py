#!/usr/bin/env python3
"""With memory full, 190 calls go on ringing for five minutes, by the real clock.

The gate doesn't run this. Start it in an empty folder, with the built relay's path in PROGRAM and a
free port in PORT.
"""
import sys
import threading
import time
from collections import defaultdict
from itertools import cycle
from pathlib import Path

sys.path.insert(0, str(Path(__file__).resolve().parent.parent / "test"))
from support.full_memory import fill_memory, small_relay
from support.relay import Client

HANDS = [f"hand-{n}" for n in range(10)]
ROUND = [("ann", 30), ("bo", 30), ("nobody", 60)]

steps_by_call = defaultdict(list)


def listen(hand):
    hand.socket.settimeout(None)
    for line in hand.lines:
        _, _, call, who = line.split()
        steps_by_call[call].append((who, time.monotonic()))


with small_relay({"ida": 1, "bo": 0, "cy": 0, **dict.fromkeys(HANDS, 1)}) as meg:
    ann, cy = Client("ann"), Client("cy")
    meg.do("BOARD moon cy")
    cy.do("DELEGATE cy bo vet 300 2000-01-01 9999-12-31")
    ann.do("DELEGATE ann bo vet 300 2000-01-01 9999-12-31")
    ann.drop()
    while meg.ask("WHO star vet 5")[0] != "PERSON ann away":
        pass

    hands = [Client(name) for name in HANDS]
    for hand in hands * 19:
        hand.do("CALL star vet 5 urgent colic")
    for hand in hands:
        threading.Thread(target=listen, args=[hand], daemon=True).start()
    ann, bo = Client("ann"), Client("bo")
    fill_memory(meg)

    for _ in range(300):
        Client("ida").drop()
        time.sleep(1)
    cy.do("REVOKE cy 1")

    assert len(steps_by_call) == 190
    for steps in steps_by_call.values():
        assert len(steps) >= 8, steps
        for (who, start), (_, end), (due, seconds) in zip(steps, steps[1:], cycle(ROUND)):
            assert who == due and seconds - 0.5 < end - start < seconds + 1.5, steps
