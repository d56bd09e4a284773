#!/usr/bin/env python3
"""README.md's times hold beside 5,000 and 12,000 shoppers. This needs four cores to itself."""
import pathlib
import random
import sys
import time

sys.path.insert(0, str(pathlib.Path(__file__).resolve().parent.parent / "test"))

from support.broker import Client, ids_in, running, seller, timed
from support.crowds import ask_all, connected, upload
from support.sales import read_repair

random.seed(1)
TAGS = ["shirt", "jeans", "coat", "dress", "scarf", "hat"]
CENTS = [random.randint(300, 5000) for _ in range(1000)]
STOCK = [f"LIST g{n} {cents / 100:.2f} {random.randint(100, 1500)} m {TAGS[n % 6]}"
         for n, cents in enumerate(CENTS)]


def cheapest_with(tag):
    return min(range(TAGS.index(tag), 1000, 6), key=CENTS.__getitem__)


def open_shop(*listings):
    ann = seller("ann")
    ann.send("SHIPPING 20000:5", *listings)
    return ann


def uploads_unnoticed(ann, crowd, want):
    ask_all(crowd, want)
    with timed(f"1,000 listings are confirmed beside {len(crowd)} who sent {want}"):
        upload(ann, STOCK, seconds=20)
    assert not any(ask_all(crowd, "SYNC"))


def next_shop_is_on_time(ann, crowd, holder_wants):
    bo = seller("bo")
    bo.send("SHIPPING 500:1", "HOLDTIME 2", "LIST h 1 1 m belt")
    holder = Client()
    holder.send(holder_wants)
    while not (offer := holder.read()).startswith("OFFER bo total=2.00 "):
        assert offer.startswith("OFFER ann "), offer
    ask_all(crowd, "SYNC")

    ends_at = time.monotonic() + 2
    _, code, seconds = holder.send("HOLD bo 2.00 x h").split()
    assert seconds == "2"
    time.sleep(1.7)
    ann.send("SOLD g0")

    with timed(f"Bo signs in and sells, beside {len(crowd)} at Ann's"):
        began_at = time.monotonic()
        assert seller("bo").send("SOLD other") == "OK 0"
        assert time.monotonic() - began_at < 1, "Bo waited for Ann's crowd"
    assert holder.read() == f"ENDED {code} expired"
    assert holder.read() == offer
    assert time.monotonic() - ends_at < 1, "the hold ended late"


def sale_reaches_all(ann, crowd, offer, seconds):
    sold = ids_in(offer)[0]
    cheapest_left = sorted(
        min(cents for n, cents in enumerate(CENTS) if n % 6 == tag and f"g{n}" not in ["g0", sold])
        for tag in range(6))
    bundle = f"ann total={(sum(cheapest_left[:3]) + 500) / 100:.2f} "

    with timed(f"a sale breaks the bundle of {len(crowd)}, and each gets the next cheapest"):
        sold_at = time.monotonic()
        ann.send(f"SOLD {sold}")
        for shopper in crowd:
            repair = read_repair(shopper, "ann", sold_at)
            assert repair.startswith(f"REPAIR {bundle}") and sold not in ids_in(repair), repair
        assert time.monotonic() - sold_at < seconds, "the shoppers waited too long"


for size, address_count in [(5000, 1), (12000, 1), (12000, 12000)]:
    with running(["ann", "bo"]), connected(size, address_count) as crowd:
        ann = open_shop(*STOCK)
        ask_all(crowd, "WANT 200 3 " + " ".join(TAGS))
        (offer,) = {shopper.read() for shopper in crowd}
        next_shop_is_on_time(ann, crowd, "WANT 9 1 belt" + (" hat" if address_count > 1 else ""))
        assert not any(ask_all(crowd, "SYNC"))
        sale_reaches_all(ann, crowd, offer, seconds=size * 0.0008)

with running(["ann"]), connected(5000) as crowd:
    ann = open_shop()
    uploads_unnoticed(ann, crowd, "WANT 35 2 shirt+flannel:m,l jeans:32 scarf")
    ann.send("UNLIST g5", "LIST red 12 300 m shirt+flannel")
    (offer,) = {shopper.read() for shopper in crowd}
    assert offer.startswith("OFFER ann ") and ids_in(offer) == ["red", f"g{cheapest_with('scarf')}"]
    ann.send("SOLD red")
    assert {shopper.read() for shopper in crowd} == {"WITHDRAW ann"}

for want in ["WANT 9 1 belt", "WANT 9 6 " + " ".join(TAGS)]:
    with running(["ann"]), connected(12000) as crowd:
        uploads_unnoticed(open_shop(), crowd, want)
