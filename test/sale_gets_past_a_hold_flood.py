#!/usr/bin/env python3
"""Strangers flood a shop with holds and releases, and its seller can still report a sale."""
import contextlib
import threading
import time

from support.broker import Client, hold_line, running, seller, timed


def flood(number, stop):
    """Holds and releases as fast as it can, or if that's refused, just keeps asking."""
    shopper = Client()
    shopper.send(f"WANT 99 1 hat-{number}")
    line = hold_line(shopper.read(), "x")
    with contextlib.closing(shopper):
        while not stop.is_set():
            reply = shopper.ask(line)
            if not reply.startswith("ERR busy "):
                code = reply.split()[1]
                shopper.send(f"RELEASE {code}")
                assert shopper.read() == f"ENDED {code} released"
                assert shopper.read().startswith("OFFER ann ")


with running(["ann"], STET_MEMORY="64M"), timed("200 strangers hold and release"):
    ann, deaf = seller("ann"), seller("ann")
    ann.send("SHIPPING 500:5", "HOLDTIME 600", *(f"LIST {n} 5 90 os hat-{n}" for n in range(200)))
    deaf.send("HOLDS")  # This connection never reads again.

    stop, failures = threading.Event(), []
    threading.excepthook = failures.append
    crowd = [threading.Thread(target=flood, args=(n, stop), daemon=True) for n in range(200)]
    for stranger in crowd:
        stranger.start()

    for n in range(10):
        time.sleep(0.5)
        sold_at = time.monotonic()
        assert seller("ann").send(f"SOLD other-{n}") == "OK 0"
        assert time.monotonic() - sold_at < 5, "a sale waited for the strangers"

    stop.set()
    for stranger in crowd:
        stranger.join()
    assert not failures, failures[0]
    deaf.close()
