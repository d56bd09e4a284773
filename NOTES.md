# Notes

## Open questions about the spec
- **How many wishes are "enough"?** Each shopper says, as a number from 1 to the length of their
  list.
- **When is an item "known to be sold"?** From the moment that the broker has saved the seller's
  report, which is before the seller is told OK. Shoppers buy from the seller, and not through the
  broker, so an offer reserves nothing, and two shoppers may be offered the same garment.
- **How is a discount rounded?** Once, on the whole bundle, to the nearest cent. Half a cent goes to
  the shopper. Shipping isn't discounted.
- **May a heavier parcel cost less to ship?** No, such a table is refused. The search relies on
  that.
- **Should a sale that can't be saved still stop offers?** It doesn't. While the disk fails, SOLD
  gets an ERR and the item is still offered. The broker could instead hide it until a restart.
- **Should sales have a quota?** They have none, and are kept in memory for good. One seller filled
  a 32 MB broker with 1.3 million made-up ids. New listings are then refused for everyone, and a
  crowd that floods it without reading can break rule 8, until it's given more memory. It could
  instead limit the sales of ids that were never listed, or keep sales on disk.
- **Should a search have a time limit?** It has none, so that it's exact. A seller who prices a shop
  to defeat it costs each of its shoppers about 20 s at every change, and delays their offers from
  other sellers. The search goes on even if the shopper has hung up. The broker could instead offer
  the best bundle that it has found in a second.
- **Should one client be able to take all of the shoppers' room?** Shoppers have no accounts, so one
  on a private network or behind the proxy can, and new shoppers are then told `BYE full`. The proxy
  could limit each address.

## Rules that must always hold
1. No garment fills two of my wishes in the same bundle.
2. The total that I'm quoted is the prices, less the discount, plus shipping, exact to the cent.
3. I'm never offered a bundle that's over my budget, that fills too few of my wishes, or that has
   something I didn't ask for.
4. I'm never offered an item that's known to be sold, and a sold item never comes back.
5. If a seller has a bundle for me, I hear of it, and it's the cheapest that they have.
6. If my bundle stops being true, it's repaired or withdrawn.
7. Nobody else can change my shop, and a change that was confirmed survives a crash.
8. However many shoppers there are, I can sign in and report a sale.

## Other rules that a user would notice
- A bundle may fill more wishes than are enough, if a discount makes it no dearer. Among bundles
  with the same total, one that fills the most wishes wins. Beyond that, an offer that stands is
  kept.
- A shopper holds at most one offer from each seller, and may hold one from every seller.
- Changes within 100 ms of a shopper's last search are searched together, so a short-lived bundle
  may never be offered.
- A notice that's already on its way can't be called back. A shopper who reads slowly may read of an
  item that has since sold, and its repair or withdrawal follows. One who reads nothing for a minute
  while the broker waits to write is disconnected.
- If searches keep a shopper busy for over a second, a broken offer is withdrawn first, and its
  replacement comes later as an OFFER.
- SOLD records an id even if it isn't listed, and that id can never be listed again. Sales are kept
  for good, with no quota.
- A sale whose reply is an ERR isn't known, so the item may be offered until SOLD is sent again.
- If something else cuts the store's log short, the broker logs that and starts with what's left, so
  items whose sales were lost are offered again.
- If a seller's connection ends before the reply, the change may still be saved, even after a STOCK
  on a new connection has shown the shop without it.
- A broker that's short of room answers `ERR unsaved` to a change that adds data. It still takes
  UNLIST and SOLD while the store's reserve lasts, except for a long SOLD of mostly unlisted ids.
- Nothing is offered from a seller with no shipping prices, or from one who's no longer in SELLERS,
  though their shop is kept.
- A connection that's silent for five minutes is closed, unless it has subscribed.
- Shoppers may have seven eighths of the connections that the machine has room for. The next one is
  told `BYE full`, so that sellers can still get in.
- A new shopper is also told `BYE full` once memory is half full. From 60%, so is one who gains an
  offer from another seller. If the shops alone take that much, shoppers have a further 6 to 8%.
