#!/usr/bin/env python3
"""With memory full, authority can be changed or taken back, whatever its deputy is doing."""
from support.full_memory import fill_memory, small_relay
from support.relay import Client

# The deputy's part in a call, the owner's command, and the notices that it sends the deputy.
CASES = [
    ("none", "LIMIT {} 1 1000000000", {"RING": 1}),
    ("none", "LIMIT {} 1 0", {}),
    ("none", "REVOKE {} 1", {}),
    ("rung", "LIMIT {} 1 1000000000", {}),
    ("rung", "LIMIT {} 1 0", {"STOP": 1}),
    ("rung", "REVOKE {} 1", {"STOP": 1}),
    ("found", "LIMIT {} 1 1000000000", {}),
    ("found", "LIMIT {} 1 0", {"WAITING": 1}),
    ("found", "REVOKE {} 1", {"LEFT": 1}),
]
NAMES = [f"{part}-{n + 1}" for n in range(len(CASES)) for part in ["owner", "deputy"]]

with small_relay({"hal": 1, **dict.fromkeys(NAMES, 0)}) as meg:
    hal, clients = Client("hal"), {name: Client(name) for name in NAMES}
    for call, (part, _, _) in enumerate(CASES, 1):
        owner, limit = clients[f"owner-{call}"], 400 if part == "found" else 300
        meg.do(f"BOARD horse-{call} owner-{call}")
        owner.do(f"DELEGATE owner-{call} deputy-{call} vet {limit} 2000-01-01 9999-12-31")
        owner.do("QUIET 00:00 00:00")
        hal.do(f"CALL horse-{call} vet 400 routine lame")
        if part == "found":
            clients[f"deputy-{call}"].do(f"ANSWER {call}")

    for call, (part, command, notices) in enumerate(CASES, 1):
        owner, deputy = clients[f"owner-{call}"], clients[f"deputy-{call}"]
        if part == "rung":  # An earlier ring could have run out while the memory filled.
            owner.do(f"LIMIT owner-{call} 1 400")
        fill_memory(meg)
        deputy.count_notices()
        owner.do(command.format(f"owner-{call}"))
        assert deputy.count_notices() == notices, (part, command)
