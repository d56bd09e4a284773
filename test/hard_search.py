#!/usr/bin/env python3
"""A full shop is priced to make the search slow: the heavier a garment is, the less it costs."""
import random
import time

from support.broker import Client, hold_line, ids_in, running, seller, timed

random.seed(1)
WANT = "WANT 1000000 6 " + " ".join(["shirt"] * 6)

with running(["ann", "bo", "cy", "di", "eve"]):
    ann, bo, cy, di, eve = map(seller, ["ann", "bo", "cy", "di", "eve"])
    for shop in [cy, bo, di, eve]:
        shop.send("SHIPPING 20000:5", *(f"LIST b{n} 1 100 m shirt" for n in range(6)))
    for n in range(999):
        grams = random.randint(1, 7000)
        ann.send(f"LIST a{n} {(20000 - grams) / 100:.2f} {grams} m shirt")
    ann.send("LIST free 0 7000 m shirt")  # The best bundle is bound to have this.

    shopper = Client()
    shopper.send(WANT)
    for name in ["cy", "bo", "di"]:
        assert shopper.read().startswith(f"OFFER {name} ")

    eve.send("HOLDTIME 600")
    code = shopper.send(hold_line(shopper.read(), "x")).split()[1]

    with timed("the slowest search, and a second one after its answer has sold"):
        ann.send("SHIPPING 20000:5")
        time.sleep(0.5)
        ann.send("SOLD free")
        for shop in [bo, di]:
            shop.send("SOLD b0")

        # The shopper's first offer still stands, so a sweep has to look past it.
        with timed("meanwhile, the shopper hears of the sales in two other shops"):
            sold_at = time.monotonic()
            assert {shopper.read(), shopper.read()} == {"WITHDRAW bo", "WITHDRAW di"}
            assert time.monotonic() - sold_at < 5, "the withdrawals waited for the search"
        with timed("and of the end of their hold in a third"):
            eve.send(f"RELEASE {code}")
            released_at = time.monotonic()
            assert shopper.read() == f"ENDED {code} released"
            assert time.monotonic() - released_at < 5, "the hold's end waited for the search"
        with timed("and another shopper is served"):
            other = Client()
            other.send("WANT 10 1 shirt")
            for name in ["cy", "bo", "di"]:
                assert other.read().startswith(f"OFFER {name} ")

        offer = shopper.read()
        assert offer.startswith("OFFER ann total=1005.00 "), offer
        assert "free" not in ids_in(offer), offer
        assert shopper.read().startswith("OFFER eve ")

    # The broker has to stop cleanly in the middle of this search.
    last = Client()
    last.send(WANT)
