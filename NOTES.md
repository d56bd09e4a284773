# Notes

## Open questions about the spec
None.

## Rules that must always hold
For a shopper:

1. **Bundles.** No garment fills two of my wishes in the same bundle. I'm never offered one that's
   over my budget, that fills too few of my wishes, or that has something I didn't ask for.
2. **Bills.** The total that I'm quoted is the prices, less the discount, plus shipping, exact to
   the cent. A hold keeps the bill that I accepted, even if it's extended or brought back.
3. **What's on offer.** A garment is on offer just while it's listed, isn't held and isn't known to
   be sold. So one whose hold has ended is on offer again, but a sold one never comes back.
4. **Notices.** If a seller has a bundle on offer for me, I hear of their cheapest, except that I
   hear nothing from a seller while my connection has a hold there. If my bundle stops being true,
   it's repaired or withdrawn, unless I've just held it myself.
5. **Holds.** No garment is in two holds at once. A hold that's made with whole items, or brought
   back, is for garments of the size and tags that I accepted. EXTEND never shortens a hold, and one
   whose RELEASE was confirmed never comes back.

For a seller:

6. **Ownership.** Nobody else can change my listings or terms, or extend one of my shop's holds.
7. **Crashes.** A change that was confirmed survives a crash, and so does the time that EXTEND
   confirmed.
8. **Crowds.** However many shoppers there are, I can sign in and report a sale. They don't keep me
   waiting, or make a hold end late.

## Other rules that a user would notice
### Offers
- An offer reserves nothing until it's held, so two shoppers may be offered the same garment.
- A shopper has at most one offer or hold from each seller, and may have one from every seller.
- A discount is rounded once, on the whole bundle, to the nearest cent. Half a cent goes to the
  shopper. Shipping isn't discounted.
- A bundle may fill more wishes than are enough, if a discount makes it no dearer.
- Changes within 100 ms of a shopper's last search are searched together, so a short-lived bundle
  may never be offered.
- A notice that's already on its way can't be called back. A shopper who reads slowly may read of a
  garment that has since sold, and its repair or withdrawal follows.
- A search has no time limit, and goes on even if its shopper has hung up. If a shopper's searches
  take over a second, counting their waits in line, a broken offer is withdrawn first, and its
  replacement comes later as an OFFER.
- A shopper's next line, such as a HOLD, waits for their searches, and so for any crowd that's ahead
  of them in line. A holder's ENDED doesn't.

### Shops
- A garment is known to be sold from the moment that the broker has saved the seller's report, which
  is before the seller is told OK. After an ERR, it may be offered until SOLD is sent again.
- SOLD records an id even if it isn't listed, and that id can never be listed again.
- Shipping prices are refused if a heavier parcel would cost less.
- Nothing is offered from a seller with no shipping prices, or from one who's no longer in SELLERS,
  though their shop is kept.
- A hold outlives its seller's token. Shoppers can still CHECK and RELEASE it, though the seller can
  no longer report its sale.

### Holds
- A HOLD that names a garment twice, in either form, or a seller that doesn't exist, gets
  `ERR stale`.
- A hold's time, or an EXTEND's, counts from just before it's saved, by the machine's clock, so
  setting that clock moves its end. A clock that's briefly ahead can end a hold for good.
- An expired hold's five minutes count from when its time ran out, however late ENDED was sent.
- A hold whose time has run out ends as `expired`, even if a SOLD, UNLIST, RELEASE or EXTEND comes
  before the broker has noticed. That EXTEND then brings it back. So whoever was owed
  `ENDED code expired` still gets it, and a seller gets it before the new HELD line.
- UNLIST breaks a hold even if it names the hold's only garment. A SOLD that names all of its
  garments and others too ends it as `sold`.
- A second HOLDS on a connection lists every hold again, and each still gets one ENDED.

### Connections
- A connection that's silent for five minutes is closed, unless it has sent WANT or HOLDS. A line
  that's left unfinished for 30 s gets any client `BYE idle`, even a subscriber.
- A shopper or a seller who reads nothing for a minute, while the broker waits to write, is
  disconnected.
- Shoppers may have seven eighths of the connections that the machine has room for. The next one is
  told `BYE full`, so that sellers can still get in. One client may take all of them.
- A change that gets no reply may still be saved, even after a STOCK on a new connection has shown
  the shop without it. If it's a HOLD, only the seller can then learn its code, and the same goes
  for a HOLD that gets `ERR unsure`.

### Memory and the disk
- A new shopper is told `BYE full` once memory is half full. From 60%, so is one who gains an offer
  from another seller. If the shops alone take that much, shoppers have a further 6 to 8%.
- Searches count toward that memory. So with little of it, slow searches of one shop can get other
  sellers' shoppers `BYE full`.
- Sales are kept in memory for good, with no quota. Once they fill it, new listings are refused for
  everyone, and a crowd that floods the broker without reading can break rule 8.
- Expired holds have no quota either. If a very short HOLDTIME lets strangers fill memory with them,
  new holds and listings may get `ERR unsaved` until some are forgotten.
- A broker that's short of room answers `ERR unsaved` to a change that adds data. With a full disk,
  EXTEND and `HOLDTIME 0` get that too. It still takes UNLIST, SOLD and RELEASE, and expires holds,
  while the store's reserve lasts, except for a long SOLD of mostly unlisted ids.
- While the disk fails, CHECK and HOLDS no longer show a hold whose time has run out. But ENDED is
  only sent, and its garments only go back on offer, when the expiry has been saved.
- On a slow disk, a hold's old end can pass while a timely EXTEND is being saved. CHECK then gets
  `ERR nohold`, and shows the hold again once it's saved.
- If something else cuts the store's log short, the broker logs that and starts with what's left, so
  garments whose sales were lost are offered again.
