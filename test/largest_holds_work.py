#!/usr/bin/env python3
"""The largest holds fill 50 shops, and can be extended, listed, sold and brought back."""
import contextlib
import time

from support.broker import Client, hold_line, running, seller, timed
from support.limits import MAX_SOLD_IDS, longest_tags

SELLERS = [f"{n:032}" for n in range(50)]
CONTACT = "c" * 100


def garment(group, n):
    return f"{group:032}{n:032}"


def listings(group_count):
    """Each group is a bundle of six garments, which have a tag of their own."""
    return [f"LIST {garment(group, n)} 99 90 m {longest_tags(f'group-{group}')}"
            for group in range(group_count) for n in range(6)]


def hold_everywhere(group):
    """Holds this group's six garments in every shop. Returns the shopper, and each shop's code."""
    shopper = Client()
    shopper.send("WANT 1000000 6" + f" group-{group}" * 6)
    offers = sorted(shopper.read() for _ in SELLERS)
    lines = [hold_line(offer, CONTACT, whole_items=True) for offer in offers]
    return shopper, [shopper.send(line).split()[1] for line in lines]


with running(SELLERS):
    shops = [seller(name) for name in SELLERS]
    for shop in shops:
        shop.send("SHIPPING 20000:5", "HOLDTIME 86400")
        shop.send(*listings(21))  # The last group is never held, and fills up the longest SOLD.

    with timed("20 shoppers each hold six garments in 50 shops"):
        holders = [hold_everywhere(group) for group in range(20)]

    with timed("each is extended, which doesn't change their order"):
        for _, codes in reversed(holders):
            for shop, code in zip(shops, codes):
                assert shop.send(f"EXTEND {code} 86400").startswith("OK 86")

    with timed("HOLDS lists each shop's, oldest first"):
        for shop in shops:
            assert shop.send("HOLDS") == "OK 20"
            listed = [shop.read().split()[1] for _ in holders]
            assert all(code in codes for code, (_, codes) in zip(listed, holders)), listed

    with timed("the longest SOLD ends all of a shop's holds, in each shop"):
        ids = [garment(group, n) for group in range(21) for n in range(6)]
        sale = "SOLD " + " ".join(ids[:MAX_SOLD_IDS])
        for shop in shops:
            assert shop.send(sale) == f"OK {MAX_SOLD_IDS}"
            assert all(shop.read().endswith(" sold") for _ in holders)
        for shopper, codes in holders:
            assert {shopper.read() for _ in codes} == {f"ENDED {code} sold" for code in codes}

with running(["ann"]), timed("20 of the largest holds expire and are brought back, three times"):
    ann = seller("ann")
    ann.send("SHIPPING 20000:5", "HOLDTIME 1")
    ann.send(*listings(20))
    bills = {}
    for group in range(20):
        with contextlib.closing(Client()) as shopper:
            shopper.send("WANT 1000000 6" + f" group-{group}" * 6)
            offer = shopper.read()
            bills[shopper.send(hold_line(offer, CONTACT)).split()[1]] = offer.split()[2:]

    for seconds in [1, 1, 86400]:
        time.sleep(1.5)
        assert seller("ann").send("HOLDS") == "OK 0"
        ann.send(*(f"EXTEND {code} {seconds}" for code in bills))

    assert ann.send("HOLDS") == "OK 20"
    for code, bill in bills.items():
        _, listed, _, *rest = ann.read().split()
        assert (listed, rest) == (code, [CONTACT, *bill])
