#!/usr/bin/env python3
"""A broker with no room for listings still takes garments off sale. A scene has no memory limit."""
from support.broker import Client, hold_line, ids_in, running, seller, timed
from support.limits import MAX_SOLD_IDS, longest_tags

HOARDERS = [f"hoarder-{n}" for n in range(50)]

# Two go one at a time, then as many as fit in one SOLD, and the last is left.
HATS = [f"{n:064}" for n in range(2 + MAX_SOLD_IDS + 1)]


def hoard():
    """Adds one large listing at a time, and yields each reply."""
    for name in HOARDERS:
        hoarder = seller(name)
        for n in range(1000):
            yield hoarder.ask(f"LIST {n:064} 5 90 m {longest_tags()}")
    raise AssertionError("the broker never ran short of memory")


def fill_memory(replies):
    refusal = next(reply for reply in replies if reply != "OK")
    assert refusal.startswith("ERR unsaved "), refusal


def hold_all(shop, name, bundles, seconds=600):
    """Lists each bundle, and has a shopper hold it. Returns the codes."""
    shop.send("SHIPPING 900:5", f"HOLDTIME {seconds}")
    codes = []
    for bundle in bundles:
        shop.send(*(f"LIST {garment} 5 90 m {longest_tags(name)}" for garment in bundle))
        holder = Client()
        holder.send("WANT 99 6" + f" {name}" * 6)
        codes.append(holder.send(hold_line(holder.read(), "c" * 100)).split()[1])
        holder.close()
    return codes


with running(["ann", "bo", "cy", *HOARDERS], STET_MEMORY="32M"):
    ann = seller("ann")
    ann.send("SHIPPING 500:5", *(f"LIST {hat} {n} 90 os hat" for n, hat in enumerate(HATS)))
    shopper = Client()
    shopper.send("WANT 1000 1 hat")
    assert ids_in(shopper.read()) == HATS[:1]

    # Bo's shop has as many holds as it may, and each is as large as can be. So does Cy's.
    bo, cy = seller("bo"), seller("cy")
    coats = [[f"{group:032}{n:032}" for n in range(6)] for group in range(20)]
    bo_codes, cy_codes = hold_all(bo, "bo", coats), hold_all(cy, "cy", coats)

    hoarding = hoard()
    with timed("memory fills up, and a garment that isn't listed sells, which only adds data"):
        fill_memory(hoarding)
        assert ann.send("SOLD late") == "OK 0"

    for command, gone, next_best in [("SOLD", HATS[0], HATS[1]), ("UNLIST", HATS[1], HATS[2])]:
        with timed(f"{command} is confirmed, and the shopper gets a repair"):
            fill_memory(hoarding)  # The last change may have made some room.
            assert ann.send(f"{command} {gone}") == "OK 1"
            repair = shopper.read()
            assert repair.startswith("REPAIR ann ") and ids_in(repair) == [next_best], repair

    with timed("the longest SOLD is confirmed, and the shopper gets a repair"):
        fill_memory(hoarding)
        assert ann.send("SOLD " + " ".join(HATS[2:-1])) == f"OK {MAX_SOLD_IDS}"
        assert ids_in(shopper.read()) == HATS[-1:]

    with timed("one SOLD breaks 20 holds"):
        fill_memory(hoarding)
        assert bo.send("SOLD " + " ".join(bundle[0] for bundle in coats)) == "OK 20"
        assert all(shopper.ask(f"CHECK {code}").startswith("ERR nohold ") for code in bo_codes)

    endings = [(cy, f"UNLIST {coats[0][0]}"), (cy, f"RELEASE {cy_codes[1]}"),
               (shopper, f"RELEASE {cy_codes[2]}")]
    for code, (client, line) in zip(cy_codes, endings):
        with timed(f"{line.split()[0]} ends a hold"):
            fill_memory(hoarding)
            client.send(line)
            assert shopper.ask(f"CHECK {code}").startswith("ERR nohold ")

    with timed("a new shopper is still served"):
        fill_memory(hoarding)
        newcomer = Client()
        newcomer.send("WANT 1000 1 hat")
        assert ids_in(newcomer.read()) == HATS[-1:]

with running(["ann", *HOARDERS], STET_MEMORY="32M"):
    with timed("20 holds expire, though the broker has to keep them for EXTEND"):
        till = seller("ann")
        till.send("HOLDS")
        codes = hold_all(seller("ann"), "ann", coats, seconds=15)
        hoarding = hoard()
        fill_memory(hoarding)
        endings = {line for line in (till.read() for _ in 2 * codes) if not line.startswith("HELD ")}
        assert endings == {f"ENDED {code} expired" for code in codes}, endings

    with timed("its seller and a shopper each call off an expired hold"):
        for client, code in zip([till, Client()], codes):
            fill_memory(hoarding)
            assert client.send(f"RELEASE {code}") == "OK"
            assert till.ask(f"EXTEND {code} 600").startswith("ERR nohold ")
