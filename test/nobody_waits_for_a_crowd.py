#!/usr/bin/env python3
"""Whatever sets a crowd to work, and whatever they want, nobody else waits for it to finish.

Other scripts share the machine, so a wait of over a second is compared with the crowd's own time.
"""
import contextlib
import random
import time

from support.broker import Client, hold_line, running, seller, timed
from support.crowds import ask_all, connected, read_to_ok, upload

random.seed(1)
TAGS = ["shirt", "jeans", "coat", "dress", "scarf", "hat"]


def listing(number):
    price, grams = random.randint(300, 5000) / 100, random.randint(100, 1500)
    return f"LIST g{number} {price:.2f} {grams} m {'+'.join(random.sample(TAGS, 5))}"


def wish_list():
    """No two are alike. Many find nothing, for want of a size or of money."""
    wishes = ["+".join(random.sample(TAGS, random.randint(1, 2))) + random.choice(["", ":m", ":xs"])
              for _ in range(random.randint(5, 6))]
    return f"WANT {random.randint(1, 6000) / 100:.2f} {random.randint(1, 5)} {' '.join(wishes)}"


class Scene:
    """The crowd searches Ann's shop, and the others are bystanders."""

    def __init__(self, crowd):
        self.crowd = crowd
        self.ann, self.bo = seller("ann"), seller("bo")
        self.ann.send("SHIPPING 20000:5", "HOLDTIME 600", *map(listing, range(900)))
        self.ann.send("LIST cape 1 1 m cape")
        self.bo.send("SHIPPING 500:1", "HOLDTIME 1", "LIST belt 1 1 m belt")

        # The holder wants a hat too, so they have to search Ann's shop, like the crowd.
        self.holder, self.neighbor, self.cape_buyer = Client(), Client(), Client()
        self.holder.send("WANT 2 1 belt hat")
        assert self.holder.read().startswith("OFFER bo ")
        self.neighbor.send("WANT 9 1 sock")


# Each stir sets the crowd to work, yields while the bystanders are timed, and then reads any
# replies that it's still owed.

@contextlib.contextmanager
def new_wish_lists(scene):
    for shopper in scene.crowd:
        shopper.write(wish_list())
    yield
    for shopper in scene.crowd:
        read_to_ok(shopper)


@contextlib.contextmanager
def a_sale(scene):
    scene.ann.send("SOLD " + " ".join(f"g{n}" for n in random.sample(range(900), 50)))
    yield


@contextlib.contextmanager
def terms_that_break_every_offer(scene):
    scene.ann.send("SHIPPING 20000:6")
    yield


@contextlib.contextmanager
def a_hold(scene):
    scene.cape_buyer.send("WANT 9 1 cape")
    scene.cape_buyer.send(hold_line(scene.cape_buyer.read(), "x"))
    yield


def waits_beside(stir, scene):
    """Returns how long each bystander waited after the stir, and how long the crowd took."""
    sock = f"sock-{random.getrandbits(32)}"
    scene.bo.send(f"LIST {sock} 1 1 m sock")
    assert scene.neighbor.read().startswith("OFFER bo ")
    ask_all(scene.crowd, "SYNC")
    ends_at = time.monotonic() + 1
    code = scene.holder.send("HOLD bo 2.00 x belt").split()[1]
    time.sleep(0.8)

    with stir(scene):
        began_at, waits = time.monotonic(), {}
        assert seller("bo").send(f"SOLD {sock}") == "OK 1"
        waits["another seller"] = time.monotonic() - began_at
        assert scene.neighbor.read() == "WITHDRAW bo"
        waits["another shop's shopper"] = time.monotonic() - began_at
        assert seller("ann").send("SOLD other") == "OK 0"
        waits["the crowd's own seller"] = time.monotonic() - began_at
        assert scene.holder.read() == f"ENDED {code} expired"
        assert scene.holder.read().startswith("OFFER bo ")
        waits["a holder"] = time.monotonic() - max(ends_at, began_at)

    ask_all(scene.crowd, "SYNC")
    return waits, time.monotonic() - began_at


def main():
    with running(["ann", "bo"]), connected(2500, address_count=50) as crowd:
        scene = Scene(crowd)
        for stir in [new_wish_lists, a_sale, terms_that_break_every_offer, a_hold]:
            with timed(f"the crowd gets over {stir.__name__.replace('_', ' ')}"):
                waits, crowd_time = waits_beside(stir, scene)
            for who, wait in waits.items():
                limit = max(1, crowd_time / 4)
                assert wait < limit, f"{who} waited {wait:.1f} s of {crowd_time:.1f} s"

        with timed("Ann lists 99 more, which keeps the crowd searching"):
            upload(scene.ann, map(listing, range(900, 999)), seconds=10)


main()
