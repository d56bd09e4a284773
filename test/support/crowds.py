"""Thousands of shoppers at once. Their notices wait in their sockets until a script reads them."""
import contextlib
import resource
import secrets
import time

from support.broker import Client

_, MAX_FILES = resource.getrlimit(resource.RLIMIT_NOFILE)
resource.setrlimit(resource.RLIMIT_NOFILE, (MAX_FILES, MAX_FILES))


@contextlib.contextmanager
def connected(count, address_count=1):
    """Yields a crowd at addresses of its own, since a closed connection keeps its port a while."""
    block = 1 + secrets.randbelow(250)
    addresses = [f"127.{block}.{n // 250}.{n % 250 + 1}" for n in range(address_count)]
    crowd = [Client(address=addresses[n % address_count]) for n in range(count)]
    yield crowd
    for shopper in crowd:
        shopper.close()


def ask_all(crowd, line):
    """They all send the line at once. Returns the notices that each read before its OK."""
    for shopper in crowd:
        shopper.write(line)
    return [read_to_ok(shopper) for shopper in crowd]


def read_to_ok(shopper):
    notices = []
    while (line := shopper.read()) != "OK":
        assert line.startswith(("OFFER ", "REPAIR ", "WITHDRAW ")), repr(line)
        notices.append(line)
    return notices


def upload(shop, listings, seconds):
    """Sends each line 5 ms after the last reply, as over a network. They have this long in all."""
    deadline = time.monotonic() + seconds
    for done, listing in enumerate(listings):
        shop.send(listing)
        assert time.monotonic() < deadline, f"only {done} listings were confirmed in {seconds} s"
        time.sleep(0.005)
