#!/usr/bin/env python3
"""Over 15,000 decisions fill the memory, and the owner is still in control.

Her LIMIT starts and stops her deputy's ring. She can sign in again, lower it further and REVOKE.
"""
from support.full_memory import fill_memory, small_relay
from support.relay import Client

with small_relay({"hal": 1, "bo": 0}) as meg:
    hal, ann, bo = map(Client, ["hal", "ann", "bo"])
    ann.do("DELEGATE ann bo vet 300 2000-01-01 9999-12-31")
    ann.do("QUIET 00:00 00:00")
    hal.do("CALL star vet 400 routine abscess")
    assert fill_memory(meg) > 15_000

    ann.do("LIMIT ann 1 400")
    assert bo.read_until("*") == ["* RING 1 hal star vet 400.00 routine abscess"]
    ann.do("LIMIT ann 1 50")
    assert bo.read_until("*") == ["* STOP 1"]

    ann = Client("ann")
    ann.do("LIMIT ann 1 40")
    assert ann.ask("DELEGATIONS ann")[0].split()[5] == "40.00"
    ann.do("REVOKE ann 1")
    assert ann.ask("DELEGATIONS ann") == ["OK"]
