#!/usr/bin/env python3
"""Many shoppers search a shop that's priced to be slow, and everyone else has to be served."""
import random
import time

from support.broker import Client, running, seller, timed, token_of

random.seed(1)
HOME, AWAY = "127.0.0.1", "127.0.0.2"


def list_slow_garments(name, tag, count, max_grams):
    """The heavier one is, the less it costs. Its size is the seller's name, for a wish to pick."""
    weights = random.sample(range(1, max_grams), count)
    listings = (f"LIST {tag}-{g} {(20000 - g) / 100:.2f} {g} {name} {tag}" for g in weights)
    seller(name).send("SHIPPING 20000:5", *listings)


def subscribe(tag, size, address):
    shopper = Client(timeout=20, address=address)
    shopper.send("WANT 1000000 6" + f" {tag}:{size}" * 6)
    return shopper


def is_served_beside(slow_sellers, crowd_size, has_left, hat_seller, address):
    """A search for shirts takes about 20 s. One for hats takes 50 ms, which is over one turn."""
    with running(["ann", "bo", "cy"]):
        for name in slow_sellers:
            list_slow_garments(name, "shirt", 960, 7000)
        list_slow_garments(hat_seller, "hat", 40, 1000)

        crowd = [subscribe("shirt", random.choice(slow_sellers), HOME) for _ in range(crowd_size)]
        if has_left:
            for shopper in crowd:
                shopper.close()
        time.sleep(1)
        with timed("a seller signs in, at the crowd's address, and sells"):
            Client(timeout=20).send(f"SELLER {token_of(hat_seller)}", "SOLD cap")
        with timed(f"{address} hears from {hat_seller}, beside {crowd_size} of {slow_sellers}"):
            return subscribe("hat", hat_seller, address).read().startswith(f"OFFER {hat_seller} ")


assert is_served_beside(["ann"], 100, False, "bo", HOME)

# A shopper only has to queue behind those who have both the same address and the same shop.
for hat_seller, address in [("bo", HOME), ("bo", AWAY), ("ann", AWAY)]:
    for slow_sellers in [["ann"], ["ann", "cy"]]:
        crowd_size, has_left = random.randint(50, 150), random.choice([False, True])
        assert is_served_beside(slow_sellers, crowd_size, has_left, hat_seller, address)
