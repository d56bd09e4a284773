# Reviews

## 2027-01-09, at b530532
One bug, which takes thousands of shoppers to show. No wrong bill, wrong bundle or forbidden offer
was seen.

### Bug: a crowd at one shop makes another shop's hold expire seconds late
**Input,** on four cores:
1. Ann sends `SHIPPING 20000:5` and lists 1,000 garments, at random prices from 3 to 50 and weights
   from 100 to 1,500 g. Each is tagged shirt, jeans, coat, dress, scarf or hat, in turn.
2. 5,000 shoppers each send `WANT 200 3 shirt jeans coat dress scarf hat`, and read their offer.
3. Bo sends `SHIPPING 500:1`, `HOLDTIME 2` and `LIST h 1 1 m belt`. One more shopper sends
   `WANT 9 1 belt` and then `HOLD bo 2.00 x h`.
4. 1.7 s after that reply, Ann sends SOLD for any one garment.

**The right answer:** within a second of the hold's end, the holder is sent `ENDED code expired` and
the belt is on offer again. README.md says that expiry "takes effect within a second". The only
exceptions in NOTES.md are a failing disk and a holder who is busy with a slow search. Neither
applies, and the broker admitted every shopper.

**What it did:** ENDED and the new OFFER both came this late, on each of three tries. A seller who
connected just after the sale waited about as long for the reply to SELLER.

| Shoppers | With Ann's sale | Without it |
|-|-|-|
| 2,000 | 0.6 s | 0.1 s |
| 5,000 | 1.7 to 1.8 s | 0.1 s |
| 12,000 | 4.6 to 5.1 s | 0.3 s |

With ten tags that every garment and wish share, one try gave 5 s for 5,000 shoppers, and 14 s for
the 13,068 that the broker had room for.

### For the owner to decide
README.md or NOTES.md allows each of these, but it could hurt a user.
- **A hold can come back for a garment that now reads as another.** After a hold on a 12.00 shirt
  expired, Ann sent `UNLIST red` and `LIST red 99 9000 xl coat`. EXTEND got OK, and the coat was then
  held on the shirt's bill.
- **A shopper can't call off a hold that has just expired.** Their RELEASE got `ERR nohold`, and
  Ann's EXTEND then brought it back. The shopper isn't told.
- **One seller's slow shop gets other sellers' shoppers disconnected.** With `STET_MEMORY=256M`, 100
  shoppers at one address searched a shop that was priced to be slow. All ten shoppers who only
  wanted something of Bo's were told `BYE full`, and so were most newcomers. With 64M, a lone shopper
  of the slow shop was reset with no BYE. Sellers were served throughout.
- **One stranger can stop all new holds in a shop for its whole HOLDTIME.** Twenty short connections
  held 120 garments for a day, and the next HOLD got `ERR busy`.
- **A confirmed sale is lost if something else tampers with the data.** With the log cut short after
  a kill, the broker logged that and started with a sold garment listed. With the folder swapped for
  a copy while it ran, it confirmed one more SOLD, which the copy lacked, before it refused changes.

### What was tried, and was right
- Fourteen random runs of 900 steps against a separate model that tries every bundle, with two
  sellers, four shoppers, ties, holds, expiry, EXTEND and kills.
- Odd amounts, repeated tags and ids, bytes that aren't text, the longest line, a line cut short,
  half-closed connections, and bad SELLERS settings.
- EXTEND 299 s and 300.2 s after a hold's end, and with memory full.
- Thirty kills while four connections sold, each just after ten shoppers raced for one hold and it
  was extended. One shopper got each hold, and no confirmed sale or time was lost.
- Failing writes and syncs, a second broker on the same data (also through a link), a damaged or
  missing log, and data from before holds and from before EXTEND.
- The slowest shop (13 s, 44 MB), and 1.6 million made-up sales on a 32 MB broker, after which
  another seller could still report one.

Not tried: a disk that's really full, a real power failure, and setting the clock.

## 2027-01-09, at 04bc5ad
The code is the same as above, and this looked where that review didn't. One bug, which also takes
thousands of shoppers and may be the one above seen from the seller's side. No wrong bill, wrong
bundle, forbidden offer or lost change was seen.

### Bug: shoppers who are offered nothing make a seller's upload take minutes
**Input,** on four cores, with no memory limit:
1. Ann's shop is empty, and she sends `SHIPPING 20000:5`.
2. 5,000 shoppers each send README.md's `WANT 35 2 shirt+flannel:m,l jeans:32 scarf`, and only listen.
3. Ann lists 1,000 garments in size m, at random prices from 3 to 50 and weights from 100 to 1,500 g.
   Each is tagged shirt, jeans, coat, dress, scarf or hat, in turn. She sends each LIST 5 ms after
   the last reply, as she would over a network.

**The right answer:** all are confirmed within seconds. Only the scarves suit a wish, so no shopper
has a bundle or a notice due. The broker admitted every shopper, the shop isn't priced to be slow,
and README.md's Speed section gives no reason for a seller to wait on shoppers.

**What it did:** every LIST got OK, but it took this long. The 5 ms pauses account for 5 s.

| Shoppers | 1,000 LISTs |
|-|-|
| 0 | 5.7 s |
| 1,000 | 6.6 s |
| 2,000 | 16 s |
| 5,000 | 151 to 169 s, in three tries |
| 12,000 | 477 s |

With 12,000 shoppers who sent `WANT 9 1 belt`, a tag that nothing has, it took 37 s and 57 s. Keep
the pauses when you try this: without them, on a fast disk, the upload beside 5,000 took under a
second. Beside 12,000, only 667 were confirmed in 45 s even when all were sent at once.

### For the owner to decide
- **A shopper can hold a garment other than the one that they read of.** A shopper with `WANT 40 1
  shirt` was offered `red`, a silk shirt in m. Ann listed `red` again at the same price, as polyester
  in xxl. The shopper's HOLD crossed with the REPAIR and got OK, for the polyester one.
- **A hold can look ended while its EXTEND is being saved.** On a simulated slow disk, Ann sent
  EXTEND in time. Once the old end had passed, CHECK got `ERR nohold`, and later showed the hold again.
- **With a full disk, a seller can't give a payer more time or stop new holds.** On a simulated one,
  EXTEND and `HOLDTIME 0` got `ERR unsaved`, and the hold expired.
- **A clock that's briefly wrong ends holds for good.** With a simulated clock an hour ahead for one
  second, a ten-minute hold expired, and EXTEND got `ERR nohold` once the clock was right.
- **A hold outlives its seller's token.** After a restart without Ann in SELLERS, CHECK still showed
  her hold and its bill, though she could no longer report a sale or release it.
- **A stray byte ends a subscription.** A subscriber who sent a space with no newline was told
  `BYE idle` 30 s later. Neither README.md nor NOTES.md gives that limit on an unfinished line.

### What was tried, and was right
- About 7,000 answers from full shops against a separate exact search. Sellers, tags and ids were
  prefixes of each other or as long as allowed, and there were holds, up to 600 garments replaced at
  a time, and 173 kills or restarts.
- Five ways for a write or a sync to fail, during SOLD, RELEASE, HOLD, expiry and bringing a hold
  back. Holders and HOLDS were told just what had been saved, and expired holds weren't lost.
- A simulated disk with no free space, which still took SOLD, UNLIST and an expiry, and a restart.
- Restarts with memory full of listings or of sales. With it full of listings, STOCK, new prices and
  terms, EXTEND and repairs all worked. A crowd that left gave all of its places back.
- A contact left the simulated disk within seven hours of its hold's end, also across restarts.
- Holds in 500 shops that expired together, and one that expired beside two of the slowest searches
  on a single core, all ended on time.
- A withdrawal came within about a second while 500 shoppers were catching up on 200 full shops.
- A HOLD in a shop that never stops changing, and a line sent in pieces between notices.
- Refused strangers who kept sending and reconnecting to a full broker never kept a seller out.

Not tried: a real full disk, power failure or change of the machine's clock.
