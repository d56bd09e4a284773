"""The checks that a sale gets through to the broker, and on to its shoppers."""
import contextlib
import time

from support.broker import Client, ids_in, running, seller, timed


@contextlib.contextmanager
def a_sale_gets_through(what, sellers=("ann",), bundle_size=1, tags="shirt", **limits):
    """Yields a list for the crowd. Then a seller signs in and sells, and a shopper is told.

    That shopper comes first. Each shop has a bundle of shirts for them, and a dearer one to spare.
    """
    shirts = [f"s{n}" for n in range(bundle_size + 1)]
    listings = [f"LIST {shirt} {price} 90 m {tags}" for price, shirt in enumerate(shirts)]
    with running(sellers, **limits), timed(what):
        for name in sellers:
            seller(name).send("SHIPPING 900:5", *listings)
        shopper = Client()
        shopper.send(f"WANT 99 {bundle_size}" + " shirt" * bundle_size)
        for _ in sellers:
            offer = shopper.read()
            assert offer.startswith("OFFER ") and sorted(ids_in(offer)) == shirts[:-1], offer

        crowd = []
        yield crowd
        assert seller(sellers[0]).send(f"SOLD {shirts[0]}") == "OK 1"
        assert sorted(ids_in(shopper.read())) == shirts[1:]
        for client in crowd:
            client.close()


def read_repair(shopper, name, sold_at):
    """Returns the REPAIR that follows a sale in this seller's shop.

    After a second of searching, it comes as a WITHDRAW and an OFFER, which are read as a REPAIR.
    """
    notice, kind = shopper.read(), "REPAIR"
    if notice == f"WITHDRAW {name}":
        assert time.monotonic() - sold_at >= 1, "the offer was withdrawn, though a repair was due"
        notice, kind = shopper.read(), "OFFER"
    assert notice.startswith(f"{kind} {name} "), notice
    return notice.replace(kind, "REPAIR", 1)
