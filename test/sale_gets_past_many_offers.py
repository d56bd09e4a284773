#!/usr/bin/env python3
"""Strangers' offers would take more memory than the broker has, and a sale still gets through."""
import random

from support.broker import Client
from support.limits import longest_tags
from support.sales import a_sale_gets_through

random.seed(1)
SELLERS = [f"seller-{n}" for n in range(60)]
SHOPS = dict(sellers=SELLERS, bundle_size=6, tags=longest_tags("shirt"), STET_MEMORY="32M")


def is_served(client, offer_count):
    """Reads the answer to a WANT. It has to be whole, or else end in a goodbye."""
    for start in ["OK"] + ["OFFER "] * offer_count:
        line = client.read()
        while start == "OK" and line.startswith("WITHDRAW "):  # These are for an earlier WANT.
            line = client.read()
        if line == "BYE full":
            return False
        assert line.startswith(start), repr(line)
    return True


def subscribe(clients, wish_count):
    """They all ask at once. Returns those who were served. With no wishes, they ask for a coat."""
    wishes = f"{wish_count}" + " shirt" * wish_count if wish_count else "1 coat"
    for client in clients:
        client.write(f"WANT 99 {wishes}")
    return [client for client in clients if is_served(client, len(SELLERS) if wish_count else 0)]


def newcomers(count):
    return [Client(timeout=30) for _ in range(count)]


with a_sale_gets_through("large subscriptions, then smaller ones in what's left", **SHOPS) as crowd:
    for wish_count, tries in [(6, 100), (1, 300), (0, 400)]:
        for _ in range(tries):
            crowd += subscribe(newcomers(1), wish_count)
        assert len(crowd) >= 30, "shoppers were turned away with two thirds of the memory free"

for _ in range(8):
    with a_sale_gets_through("groups come, go and change their wishes at random", **SHOPS) as crowd:
        for _ in range(20):
            step = random.choice(["come", "come", "change", "go"])
            if step == "come":
                group = newcomers(random.randint(1, 200))
            else:
                random.shuffle(crowd)
                group = [crowd.pop() for _ in range(random.randint(0, len(crowd)))]

            if step == "go":
                for client in group:
                    client.close()
            else:
                crowd += subscribe(group, random.choice([0, 0, 1, 3, 6]))
