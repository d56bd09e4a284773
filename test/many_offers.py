#!/usr/bin/env python3
"""Strangers hold offers from every shop of a small broker, which take more memory than it has."""
import contextlib

from support.broker import Client, items_in, running, seller, timed

SELLERS = [f"seller-{n}" for n in range(60)]
TAGS = "shirt+" + "+".join(f"{n:032}" for n in range(9))


def want(wish_count):
    return f"WANT 99 {wish_count}" + " shirt" * wish_count


def subscribe(client, wish_count):
    """Returns "OK" if the client got an offer from each shop, or else the line that came instead."""
    try:
        reply = client.ask(want(wish_count))
        if reply != "OK":
            return reply
        for _ in SELLERS:
            if not (notice := client.read()).startswith("OFFER "):
                return notice
        return "OK"
    except ConnectionError:
        return "a reset"


@contextlib.contextmanager
def a_sale_gets_through(what):
    """Yields a list for the crowd. Then a seller sells, and an earlier shopper is told."""
    with running(SELLERS, STET_MEMORY="32M"), timed(what):
        for name in SELLERS:
            seller(name).send("SHIPPING 900:5", *(f"LIST s{n} {n} 90 m {TAGS}" for n in range(7)))
        shopper = Client()
        assert subscribe(shopper, 6) == "OK"

        crowd = []
        yield crowd
        assert seller(SELLERS[0]).send("SOLD s0") == "OK 1"
        assert sorted(items_in(shopper.read())) == [f"s{n}" for n in range(1, 7)]
        for client in crowd:
            client.close()


with a_sale_gets_through("large subscriptions, and then smaller ones in what's left") as crowd:
    for wish_count, tries in [(6, 100), (1, 300)]:
        for _ in range(tries):
            crowd.append(Client(timeout=30))
            subscribe(crowd[-1], wish_count)
    for _ in range(400):
        crowd.append(Client(timeout=30))
        with contextlib.suppress(ConnectionError):
            crowd[-1].ask("WANT 99 1 coat")
