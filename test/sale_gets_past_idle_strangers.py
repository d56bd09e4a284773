#!/usr/bin/env python3
"""Strangers crowd a small broker, and a seller still has to be able to report a sale."""
import contextlib
import random
import time

from support.broker import Client
from support.sales import a_sale_gets_through

random.seed(1)

# What a client with no token can send, before it sits on its connection.
OPENINGS = {
    "nothing": "",
    "half a line": "WANT " + "x" * 8000,
    "SYNC": "SYNC\n",
    "a rejected WANT": "WANT\n",
    "a WANT that finds nothing": "WANT 1 1 coat\n",
    "a WANT that gets offers": "WANT 99 1 shirt\n",
    "a wrong token": "SELLER guess\n",
    "a line that isn't a command": "HELLO\n",
}


def join(crowd, opening):
    crowd.append(Client())
    with contextlib.suppress(ConnectionError):  # It may have been turned away already.
        crowd[-1].socket.sendall(opening.encode())


with a_sale_gets_through("subscribers take every place that they can", STET_MEMORY="16M") as crowd:
    crowd.append(Client())
    while (reply := crowd[-1].ask("WANT 1 1 coat")) == "OK":
        crowd.append(Client())
    assert reply == "BYE full", reply

# Each crowd is twice what the broker can hold.
for names in [[name] for name in OPENINGS] + [random.sample(list(OPENINGS), 3) for _ in range(4)]:
    with a_sale_gets_through(f"a crowd sends {', or '.join(names)}", max_files=128) as crowd:
        for _ in range(256):
            join(crowd, OPENINGS[random.choice(names)])
        time.sleep(0.5)
