#!/usr/bin/env python3
"""Whatever sets a crowd to work, and whatever they want, nobody else waits for it to finish.

Other scripts share the machine, so a wait of over a second is compared with the crowd's own time.
"""
import random
import time

from support.broker import Client, running, seller, timed
from support.crowds import ask_all, connected, read_to_ok, upload

random.seed(1)
TAGS = ["shirt", "jeans", "coat", "dress", "scarf", "hat"]


def listing(number):
    price, grams = random.randint(300, 5000) / 100, random.randint(100, 1500)
    return f"LIST g{number} {price:.2f} {grams} m {'+'.join(random.sample(TAGS, 5))}"


def wish_list():
    """No two are alike. Many find nothing, for want of a size or of money."""
    wishes = ["+".join(random.sample(TAGS, random.randint(1, 2))) + random.choice(["", ":m", ":xs"])
              for _ in range(random.randint(5, 6))]
    return f"WANT {random.randint(1, 6000) / 100:.2f} {random.randint(1, 5)} {' '.join(wishes)}"


def change_wishes():
    for shopper in crowd:
        shopper.write(wish_list())


def hold_at_anns():
    offer = anns_holder.read().split()
    anns_holder.send(f"HOLD ann {offer[2].removeprefix('total=')} x cape")


def waits_beside(stir_up):
    """Returns how long each bystander waited, from just after the crowd was stirred up."""
    sock = f"sock-{random.getrandbits(32)}"
    bo.send(f"LIST {sock} 1 1 m sock")
    assert neighbor.read().startswith("OFFER bo ")
    ask_all(crowd, "SYNC")
    ends_at = time.monotonic() + 1
    code = holder.send("HOLD bo 2.00 x belt").split()[1]
    time.sleep(0.8)

    stir_up()
    began_at, waits = time.monotonic(), {}
    assert seller("bo").send(f"SOLD {sock}") == "OK 1"
    waits["another seller"] = time.monotonic() - began_at
    assert neighbor.read() == "WITHDRAW bo"
    waits["another shop's shopper"] = time.monotonic() - began_at
    assert seller("ann").send("SOLD other") == "OK 0"
    waits["the crowd's own seller"] = time.monotonic() - began_at
    assert holder.read() == f"ENDED {code} expired"
    assert holder.read().startswith("OFFER bo ")
    waits["a holder"] = time.monotonic() - max(ends_at, began_at)

    if stir_up is change_wishes:
        for shopper in crowd:
            read_to_ok(shopper)
    ask_all(crowd, "SYNC")
    return waits, time.monotonic() - began_at


STIRS = {
    "new wish lists": change_wishes,
    "a sale": lambda: ann.send("SOLD " + " ".join(f"g{n}" for n in random.sample(range(900), 50))),
    "new terms, which break every offer": lambda: ann.send("SHIPPING 20000:6"),
    "a hold": hold_at_anns,
}

with running(["ann", "bo"]), connected(2500, address_count=50) as crowd:
    ann, bo = seller("ann"), seller("bo")
    ann.send("SHIPPING 20000:5", "HOLDTIME 600", *map(listing, range(900)))
    bo.send("SHIPPING 500:1", "HOLDTIME 1", "LIST belt 1 1 m belt")

    # The holder wants a hat too, so they have to search Ann's shop, like the crowd.
    holder, neighbor, anns_holder = Client(), Client(), Client()
    holder.send("WANT 2 1 belt hat")
    assert holder.read().startswith("OFFER bo ")
    neighbor.send("WANT 9 1 sock")
    anns_holder.send("WANT 9 1 cape")

    for what, stir_up in STIRS.items():
        if stir_up is hold_at_anns:
            ann.send("LIST cape 1 1 m cape")
        with timed(f"the crowd gets over {what}"):
            waits, crowd_time = waits_beside(stir_up)
        for who, wait in waits.items():
            assert wait < max(1, crowd_time / 4), f"{who} waited {wait:.1f} s of {crowd_time:.1f} s"

    with timed("Ann lists 99 more, which keeps the crowd searching"):
        upload(ann, map(listing, range(900, 999)), seconds=10)
