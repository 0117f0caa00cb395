#!/usr/bin/env python3
"""When the relay's memory is full, an owner can still sign in and take back their authority."""
import itertools

from support.relay import Client, relay, write_people

write_people({"meg": 2, "ann": 0})

with relay(STET_MEMORY="48M"):
    meg = Client("meg")
    meg.do("BOARD star meg")
    Client("ann").do("DELEGATE ann meg all 100 2000-01-01 9999-12-31")

    for call in itertools.count(1):
        reply = meg.ask("CALL star vet 1 routine ".ljust(1024, "x"))
        if reply[-1] == f"OK {call}":
            reply = meg.ask(f"APPROVE {call} 1")
        if reply[-1] != "OK":
            break
    assert reply == ["ERR unavailable"], reply

    ann = Client("ann")
    ann.do("LIMIT ann 1 50")
    assert ann.ask("DELEGATIONS ann")[0].split()[5] == "50.00"
    ann.do("REVOKE ann 1")
    assert ann.ask("DELEGATIONS ann") == ["OK"]
