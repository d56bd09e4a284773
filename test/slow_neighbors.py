#!/usr/bin/env python3
"""Many shoppers search a shop that's priced to be slow, and a shopper of another shop is served."""
import random
import time

from support.broker import Client, running, seller, timed

random.seed(1)


def open_slow_shop(name, tag, size, max_grams):
    """The heavier a garment is, the less it costs."""
    weights = random.sample(range(1, max_grams), size)
    listings = (f"LIST g{grams} {(20000 - grams) / 100:.2f} {grams} m {tag}" for grams in weights)
    seller(name).send("SHIPPING 20000:5", *listings)


def subscribe(tag):
    shopper = Client(timeout=20)
    shopper.send("WANT 1000000 6" + f" {tag}" * 6)
    return shopper


with running(["ann", "bo"]):
    open_slow_shop("ann", "shirt", 1000, 7000)  # Its search takes about 20 s.
    open_slow_shop("bo", "hat", 40, 1000)  # This one takes 50 ms, which is more than one turn.
    crowd = [subscribe("shirt") for _ in range(100)]
    time.sleep(1)
    with timed("a hat shopper is served"):
        assert subscribe("hat").read().startswith("OFFER bo ")
