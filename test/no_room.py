#!/usr/bin/env python3
"""Strangers crowd a small broker, and a seller still has to be able to report a sale."""
from support.broker import Client, items_in, running, seller, timed

with running(["ann"], STET_MEMORY="16M"), timed("subscribers take every place that they can"):
    seller("ann").send("SHIPPING 500:5", "LIST red 1 90 os hat", "LIST blue 2 90 os hat")
    shopper = Client()
    shopper.send("WANT 99 1 hat")
    assert items_in(shopper.read()) == ["red"]

    crowd = [Client()]
    while (reply := crowd[-1].ask("WANT 1 1 coat")) == "OK":
        crowd.append(Client())
    assert reply == "BYE full", reply

    assert seller("ann").send("SOLD red") == "OK 1"
    assert items_in(shopper.read()) == ["blue"]
