#!/usr/bin/env python3
"""A full shop is priced to make the search slow: the heavier a garment is, the less it costs."""
import random
import time

from support.broker import Client, items_in, running, seller, timed

random.seed(1)
WANT = "WANT 1000000 6 " + " ".join(["shirt"] * 6)

with running(["ann", "bo"]):
    ann, bo = seller("ann"), seller("bo")
    bo.send("SHIPPING 20000:5", *(f"LIST b{n} 1 100 m shirt" for n in range(6)))
    hard_items = [f"a{n}" for n in range(999)]
    for item in hard_items:
        grams = random.randint(1, 7000)
        ann.send(f"LIST {item} {(20000 - grams) / 100:.2f} {grams} m shirt")
    ann.send("LIST free 0 7000 m shirt")  # The best bundle is bound to have this.

    shopper = Client()
    shopper.send(WANT)
    assert shopper.read().startswith("OFFER bo ")

    with timed("the slowest search, and a second one after its answer has sold"):
        ann.send("SHIPPING 20000:5")
        time.sleep(0.5)
        ann.send("SOLD free")
        bo.send("SOLD b0")

        with timed("meanwhile, the shopper hears of a sale in another shop"):
            assert shopper.read() == "WITHDRAW bo"
        with timed("and another shopper is served"):
            other = Client()
            other.send("WANT 10 1 shirt")
            assert other.read().startswith("OFFER bo ")

        offer = shopper.read()
        assert offer.startswith("OFFER ann total=1005.00 "), offer
        assert "free" not in items_in(offer), offer

    # The broker has to stop cleanly in the middle of this search.
    last = Client()
    last.send(WANT)
