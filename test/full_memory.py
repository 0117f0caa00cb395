#!/usr/bin/env python3
"""When the relay's memory is full, an owner can still sign in and take back their authority."""
from support.relay import Client, fill_memory, relay, write_people

write_people({"meg": 2, "hal": 1, "ann": 0, "bo": 0})

with relay(STET_MEMORY="48M"):
    meg, hal, ann, bo = map(Client, ["meg", "hal", "ann", "bo"])
    meg.do("BOARD star ann")
    meg.do("BOARD own meg")
    ann.do("DELEGATE ann bo vet 300 2000-01-01 9999-12-31")
    ann.do("QUIET 00:00 00:00")
    hal.do("CALL star vet 400 routine abscess")
    assert fill_memory(meg) > 15_000

    ann.do("LIMIT ann 1 400")
    assert bo.read_until("*") == ["* RING 1 hal star vet 400.00 routine abscess"]
    ann.do("LIMIT ann 1 50")
    assert bo.read_until("*") == ["* STOP 1"]

    ann = Client("ann")
    ann.do("LIMIT ann 1 40")
    assert ann.ask("DELEGATIONS ann")[0].split()[5] == "40.00"
    ann.do("REVOKE ann 1")
    assert ann.ask("DELEGATIONS ann") == ["OK"]
