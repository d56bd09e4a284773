# Notes

## Open questions about the spec
None.

## Rules that must always hold
1. No garment fills two of my wishes in the same bundle.
2. The total that I'm quoted is the prices, less the discount, plus shipping, exact to the cent.
3. I'm never offered a bundle that's over my budget, that fills too few of my wishes, or that has
   something I didn't ask for.
4. I'm never offered an item that's known to be sold, and a sold item never comes back.
5. If a seller has a bundle for me, I hear of it, and it's the cheapest that they have. Held
   garments don't count, and I hear nothing from a seller while my connection has a hold there.
6. If my bundle stops being true, it's repaired or withdrawn, unless I've just held it myself.
7. Nobody else can change my listings or terms, and a change that was confirmed survives a crash.
8. However many shoppers there are, I can sign in and report a sale.
9. No garment is in two holds at once, and a held garment is never offered.
10. A hold's bill is the one that I accepted, to the cent, even if it's extended or brought back.
11. A garment whose hold has ended is on offer again, unless it's sold, unlisted or held again.
12. EXTEND never shortens a hold, and the time that it confirms survives a crash.
13. Only a hold's own seller can extend it.
14. A crowd of shoppers doesn't keep a seller waiting, or make a hold end late.
15. A hold that's made with whole items, or brought back, is for garments of the size and tags that
    I accepted.
16. A hold whose RELEASE was confirmed never comes back.

## Other rules that a user would notice
- An item is known to be sold from the moment that the broker has saved the seller's report, which
  is before the seller is told OK.
- An offer reserves nothing until it's held, so two shoppers may be offered the same garment.
- A discount is rounded once, on the whole bundle, to the nearest cent. Half a cent goes to the
  shopper. Shipping isn't discounted.
- Shipping prices are refused if a heavier parcel would cost less.
- A bundle may fill more wishes than are enough, if a discount makes it no dearer. Among bundles
  with the same total, one that fills the most wishes wins. Beyond that, an offer that stands is
  kept.
- A shopper has at most one offer or hold from each seller, and may have one from every seller.
- Changes within 100 ms of a shopper's last search are searched together, so a short-lived bundle
  may never be offered.
- A notice that's already on its way can't be called back. A shopper who reads slowly may read of an
  item that has since sold, and its repair or withdrawal follows. One who reads nothing for a minute
  while the broker waits to write is disconnected.
- If a shopper's searches take over a second, counting their waits in line, a broken offer is
  withdrawn first, and its replacement comes later as an OFFER.
- A search has no time limit, and goes on even if its shopper has hung up.
- SOLD records an id even if it isn't listed, and that id can never be listed again. Sales are kept
  in memory for good, with no quota. Once they fill it, new listings are refused for everyone, and a
  crowd that floods the broker without reading can break rule 8.
- A sale whose reply is an ERR isn't known, so the item may be offered until SOLD is sent again.
- If something else cuts the store's log short, the broker logs that and starts with what's left, so
  items whose sales were lost are offered again.
- If a seller's connection ends before the reply, the change may still be saved, even after a STOCK
  on a new connection has shown the shop without it.
- A broker that's short of room answers `ERR unsaved` to a change that adds data. It still takes
  UNLIST, SOLD and RELEASE, and expires holds, while the store's reserve lasts, except for a long
  SOLD of mostly unlisted ids.
- Nothing is offered from a seller with no shipping prices, or from one who's no longer in SELLERS,
  though their shop is kept.
- A connection that's silent for five minutes is closed, unless it has sent WANT or HOLDS.
- Shoppers may have seven eighths of the connections that the machine has room for. The next one is
  told `BYE full`, so that sellers can still get in. One client may take all of them.
- A new shopper is also told `BYE full` once memory is half full. From 60%, so is one who gains an
  offer from another seller. If the shops alone take that much, shoppers have a further 6 to 8%.
- A HOLD that names a garment twice, in either form, or a seller that doesn't exist, gets `ERR stale`.
- A hold's time, or an EXTEND's, counts from just before it's saved, by the machine's clock, so
  setting that clock moves its end.
- While the disk fails, CHECK and HOLDS no longer show a hold whose time has run out. But ENDED is
  only sent, and its garments only go back on offer, when the expiry has been saved.
- An expired hold's five minutes count from when its time ran out, however late ENDED was sent.
- An EXTEND that comes just after a hold's time has run out expires it and then brings it back. So
  whoever was owed `ENDED code expired` still gets it, and a seller gets it before the new HELD line.
- A SOLD, UNLIST or RELEASE that comes after a hold's time has run out leaves its reason as `expired`.
- UNLIST breaks a hold even if it names the hold's only garment. A SOLD that names all of its
  garments and others too ends it as `sold`.
- Expired holds are kept in memory for their five minutes, with no quota. If a very short HOLDTIME
  lets strangers fill it that way, new holds and listings may get `ERR unsaved` until some are
  forgotten.
- A HOLD that gets `ERR unsure`, or no reply, may have been saved. Only the seller can then learn
  its code.
- A shopper's next line, such as a HOLD, waits for their searches, and so for any crowd that's ahead
  of them in line. A holder's ENDED doesn't.
- A second HOLDS on a connection lists every hold again, and each still gets one ENDED.
- A seller who reads nothing for a minute while the broker waits to write is disconnected.
