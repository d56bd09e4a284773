#!/usr/bin/env python3
"""Each notice reaches 500 shoppers with the longest wish lists, in a full shop that suits them all."""
import random
import time

from support.broker import Client, items_in, running, seller, timed

random.seed(1)
TAGS = "+".join(f"{n:032}" for n in range(10))
SIZES = [f"{n:032}" for n in range(10)]
WISH = f"{TAGS}:{','.join(SIZES)}"
ITEMS = [f"{n:064}" for n in range(1000)]


def read_replacement(shopper, sold_at):
    """Returns the new bundle. After a second of searching, the old one is withdrawn first."""
    notice, kind = shopper.read(), "REPAIR"
    if notice == "WITHDRAW ann":
        assert time.monotonic() - sold_at >= 1, "the offer was withdrawn, though a repair was due"
        notice, kind = shopper.read(), "OFFER"
    assert notice.startswith(f"{kind} ann "), notice
    return notice.replace(kind, "REPAIR", 1)


with running(["ann"]):
    ann = seller("ann")
    with timed("1,000 listings are published"):
        ann.send("DISCOUNTS " + " ".join(f"{n}:{n}" for n in range(1, 51)))
        ann.send("SHIPPING " + " ".join(f"{400 * n}:{2 * n}" for n in range(1, 51)))
        for item in ITEMS:
            price, grams = random.randint(300, 6000) / 100, random.randint(50, 1500)
            ann.send(f"LIST {item} {price:.2f} {grams} {SIZES[-1]} {TAGS}")

    with timed("STOCK lists them"):
        assert ann.send("STOCK") == "OK 1000"
        assert [ann.read().split()[0] for _ in ITEMS] == ITEMS

    with timed("500 shoppers subscribe, and each gets an offer"):
        shoppers = [Client() for _ in range(500)]
        for shopper in shoppers:
            shopper.send("WANT 1000000 6 " + " ".join([WISH] * 6))
        (offer,) = {shopper.read() for shopper in shoppers}
        assert offer.startswith("OFFER ann ") and len(set(items_in(offer))) == 6, offer

    with timed("an item sells, and each gets a repair"):
        sold = items_in(offer)[0]
        sold_at = time.monotonic()
        ann.send(f"SOLD {sold}")
        (repair,) = {read_replacement(shopper, sold_at) for shopper in shoppers}
        assert sold not in items_in(repair), repair

    with timed("the longest SOLD is confirmed"):
        others = [item for item in ITEMS if item != sold and item not in items_in(repair)]
        assert ann.send("SOLD " + " ".join(others[:125])) == "OK 125"

    with timed("20 more listings are published, one at a time"):
        for n in range(20):
            ann.send(f"LIST hat-{n} 5 90 os hat")

    with timed("the shop stops shipping, and each gets a withdrawal"):
        ann.send("SHIPPING")
        assert {shopper.read() for shopper in shoppers} == {"WITHDRAW ann"}
