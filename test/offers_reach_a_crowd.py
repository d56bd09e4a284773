#!/usr/bin/env python3
"""Each notice reaches 500 shoppers with the longest wish lists, which all of a full shop suits."""
import random
import time

from support.broker import Client, ids_in, running, seller, timed
from support.limits import MAX_SOLD_IDS, longest_tags
from support.sales import read_repair

random.seed(1)
TAGS = longest_tags()
SIZES = [f"{n:032}" for n in range(10)]
WISH = f"{TAGS}:{','.join(SIZES)}"
IDS = [f"{n:064}" for n in range(1000)]

with running(["ann"]):
    ann = seller("ann")
    with timed("1,000 listings are published"):
        ann.send("DISCOUNTS " + " ".join(f"{n}:{n}" for n in range(1, 51)))
        ann.send("SHIPPING " + " ".join(f"{400 * n}:{2 * n}" for n in range(1, 51)))
        for garment in IDS:
            price, grams = random.randint(300, 6000) / 100, random.randint(50, 1500)
            ann.send(f"LIST {garment} {price:.2f} {grams} {SIZES[-1]} {TAGS}")

    with timed("STOCK lists them"):
        assert ann.send("STOCK") == "OK 1000"
        assert [ann.read().split()[0] for _ in IDS] == IDS

    with timed("500 shoppers subscribe, and each gets an offer"):
        shoppers = [Client() for _ in range(500)]
        for shopper in shoppers:
            shopper.send("WANT 1000000 6 " + " ".join([WISH] * 6))
        (offer,) = {shopper.read() for shopper in shoppers}
        assert offer.startswith("OFFER ann ") and len(set(ids_in(offer))) == 6, offer

    with timed("a garment sells, and each gets a repair"):
        sold = ids_in(offer)[0]
        sold_at = time.monotonic()
        ann.send(f"SOLD {sold}")
        (repair,) = {read_repair(shopper, "ann", sold_at) for shopper in shoppers}
        assert sold not in ids_in(repair), repair

    with timed("the longest SOLD is confirmed"):
        others = [other for other in IDS if other != sold and other not in ids_in(repair)]
        assert ann.send("SOLD " + " ".join(others[:MAX_SOLD_IDS])) == f"OK {MAX_SOLD_IDS}"

    with timed("20 more listings are published, one at a time"):
        for n in range(20):
            ann.send(f"LIST hat-{n} 5 90 os hat")

    with timed("the shop stops shipping, and each gets a withdrawal"):
        ann.send("SHIPPING")
        assert {shopper.read() for shopper in shoppers} == {"WITHDRAW ann"}
