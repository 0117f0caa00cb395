"""Starts a relay that has little memory, and fills it."""
import shutil
from contextlib import contextmanager

from support.relay import Client, relay, write_people


@contextmanager
def small_relay(roles):
    """It starts with no data. Ann owns Star, and Meg, whose client this yields, owns Own."""
    write_people({"meg": 2, "ann": 0, **roles})
    shutil.rmtree("data", ignore_errors=True)
    with relay(STET_MEMORY="48M"):
        meg = Client("meg")
        meg.do("BOARD star ann")
        meg.do("BOARD own meg")
        yield meg


def send_until_refused(requests):
    """Each request is a client and a line. Returns how many went through."""
    for done, (client, line) in enumerate(requests):
        heard = client.ask(line)
        if not heard[-1].startswith("OK"):
            assert heard == ["ERR unavailable"], f"{line[:60]}: {heard}"
            return done
    raise AssertionError("the memory never filled")


def fill_memory(meg):
    """Meg places calls about her own horse and approves each. Returns how many she approved."""

    def requests():
        while True:
            yield meg, "CALL own vet 1 routine ".ljust(1024, "x")
            _, call = meg.last_reply.split()
            yield meg, f"APPROVE {call} 1"

    return send_until_refused(requests()) // 2
