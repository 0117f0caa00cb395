#!/usr/bin/env python3
"""When the relay's memory is full, people can sign in however much is waiting for them."""
from support.full_memory import fill_memory, small_relay
from support.relay import Client

HANDS = ["hal", "ida", "jo"]

with small_relay(dict.fromkeys(HANDS, 1)) as meg:
    hal = Client("hal")
    for call in range(1, 11):
        hal.do("CALL star vet 200 urgent colic")
        hal.do(f"KEEP {call} 600")
        for _ in range(50):
            hal.do(f"SAY {call} ".ljust(1024, "x"))
    hal.drop()
    fill_memory(meg)

    for _ in range(12):
        hal = Client("hal")
        assert hal.count_notices() == {"JOINED": 10, "SAID": 500}
        hal.drop()

with small_relay(dict.fromkeys(HANDS, 1)) as meg:
    hands = [Client(name) for name in HANDS]
    for hand in hands * 20:
        hand.do("CALL star vet 5 urgent colic")
    fill_memory(meg)

    for _ in range(20):
        ann = Client("ann")
        assert ann.count_notices() == {"RING": 60}
        ann.drop()
