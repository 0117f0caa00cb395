#!/usr/bin/env python3
"""When the relay's memory is full, people can sign in however much is waiting for them."""
import shutil

from support.relay import Client, fill_memory, relay, write_people

HANDS = ["hal", "ida", "jo"]

write_people({"meg": 2, "ann": 0, **dict.fromkeys(HANDS, 1)})

with relay(STET_MEMORY="48M"):
    meg, hal = Client("meg"), Client("hal")
    meg.do("BOARD star ann")
    meg.do("BOARD own meg")
    for call in range(1, 11):
        hal.do("CALL star vet 200 urgent colic")
        hal.do(f"KEEP {call} 600")
        for _ in range(50):
            hal.do(f"SAY {call} ".ljust(1024, "x"))
    hal.drop()
    fill_memory(meg)

    for _ in range(12):
        hal = Client("hal")
        assert hal.count_notices() == {"JOINED": 10, "SAID": 500}
        hal.drop()

shutil.rmtree("data")
with relay(STET_MEMORY="48M"):
    meg, hands = Client("meg"), [Client(name) for name in HANDS]
    meg.do("BOARD star ann")
    meg.do("BOARD own meg")
    for hand in hands * 20:
        hand.do("CALL star vet 5 urgent colic")
    fill_memory(meg)

    for _ in range(20):
        ann = Client("ann")
        assert ann.count_notices() == {"RING": 60}
        ann.drop()
