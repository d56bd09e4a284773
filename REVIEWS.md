# Reviews

## 2027-01-09, at b530532
One bug, which takes thousands of shoppers to show. No wrong bill, wrong bundle or forbidden offer
was seen.

### Bug: a crowd at one shop makes another shop's hold expire seconds late
**Input,** on four cores:
1. Ann sends `SHIPPING 20000:5` and lists 1,000 garments, at random prices from 3 to 50 and weights
   from 100 to 1,500 g. Each is tagged shirt, jeans, coat, dress, scarf or hat, in turn.
2. 5,000 shoppers each send `WANT 200 3 shirt jeans coat dress scarf hat`, and read their offer.
3. Bo sends `SHIPPING 500:1`, `HOLDTIME 2` and `LIST h 1 1 m belt`. One more shopper sends
   `WANT 9 1 belt` and then `HOLD bo 2.00 x h`.
4. 1.7 s after that reply, Ann sends SOLD for any one garment.

**The right answer:** within a second of the hold's end, the holder is sent `ENDED code expired` and
the belt is on offer again. README.md says that expiry "takes effect within a second". The only
exceptions in NOTES.md are a failing disk and a holder who is busy with a slow search. Neither
applies, and the broker admitted every shopper.

**What it did:** ENDED and the new OFFER both came this late, on each of three tries. A seller who
connected just after the sale waited about as long for the reply to SELLER.

| Shoppers | With Ann's sale | Without it |
|-|-|-|
| 2,000 | 0.6 s | 0.1 s |
| 5,000 | 1.7 to 1.8 s | 0.1 s |
| 12,000 | 4.6 to 5.1 s | 0.3 s |

With ten tags that every garment and wish share, one try gave 5 s for 5,000 shoppers, and 14 s for
the 13,068 that the broker had room for.

### For the owner to decide
README.md or NOTES.md allows each of these, but it could hurt a user.
- **A hold can come back for a garment that now reads as another.** After a hold on a 12.00 shirt
  expired, Ann sent `UNLIST red` and `LIST red 99 9000 xl coat`. EXTEND got OK, and the coat was then
  held on the shirt's bill.
- **A shopper can't call off a hold that has just expired.** Their RELEASE got `ERR nohold`, and
  Ann's EXTEND then brought it back. The shopper isn't told.
- **One seller's slow shop gets other sellers' shoppers disconnected.** With `STET_MEMORY=256M`, 100
  shoppers at one address searched a shop that was priced to be slow. All ten shoppers who only
  wanted something of Bo's were told `BYE full`, and so were most newcomers. With 64M, a lone shopper
  of the slow shop was reset with no BYE. Sellers were served throughout.
- **One stranger can stop all new holds in a shop for its whole HOLDTIME.** Twenty short connections
  held 120 garments for a day, and the next HOLD got `ERR busy`.
- **A confirmed sale is lost if something else tampers with the data.** With the log cut short after
  a kill, the broker logged that and started with a sold garment listed. With the folder swapped for
  a copy while it ran, it confirmed one more SOLD, which the copy lacked, before it refused changes.

### What was tried, and was right
- Fourteen random runs of 900 steps against a separate model that tries every bundle, with two
  sellers, four shoppers, ties, holds, expiry, EXTEND and kills.
- Odd amounts, repeated tags and ids, bytes that aren't text, the longest line, a line cut short,
  half-closed connections, and bad SELLERS settings.
- EXTEND 299 s and 300.2 s after a hold's end, and with memory full.
- Thirty kills while four connections sold, each just after ten shoppers raced for one hold and it
  was extended. One shopper got each hold, and no confirmed sale or time was lost.
- Failing writes and syncs, a second broker on the same data (also through a link), a damaged or
  missing log, and data from before holds and from before EXTEND.
- The slowest shop (13 s, 44 MB), and 1.6 million made-up sales on a 32 MB broker, after which
  another seller could still report one.

Not tried: a disk that's really full, a real power failure, and setting the clock.
