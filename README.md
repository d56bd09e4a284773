# Worth the Shipping Together

This is a broker for secondhand clothes. A used shirt is rarely worth its shipping alone, but three
things from one seller may be. So shoppers give the broker a wish list and a budget, and sellers
give it their listings, bundle discounts and shipping prices. When one seller's listings add up to a
bundle that a shopper can afford, the broker sends them the cheapest one, and repairs or withdraws
it as things sell. If the seller allows it, the shopper can hold the bundle while they pay. The
broker takes no money, and everyone talks to it in lines of text over TCP.

## Running it
These commands build the broker, and start it with one seller, whose name is ann:

    stet build
    SELLERS=ann:0123456789abcdef tmp/main --listen 127.0.0.1:7400 --data data

`SELLERS` is a comma-separated list of `name:token`. Make each real token from 16 random bytes.
There's no TLS, so put a TLS proxy in front of it on a network that you don't trust. Shops are saved
in the data folder. A subscription lasts as long as its connection.

## An example, from a wish list to a sale
Start the broker as above, with an empty data folder. Open two connections with any line client,
such as `nc 127.0.0.1 7400`, and type the lines that each side sends.

The shopper would pay up to 35.00 for any two of three things: a flannel shirt in size m or l, jeans
in size 32, and a scarf.

    shopper sends  WANT 35 2 shirt+flannel:m,l jeans:32 scarf
    shopper reads  OK

Ann signs in and opens her shop. She ships up to 500 g for 4.50 and up to 2 kg for 7.00, takes 10%
off two garments and 15% off three, and allows holds of ten minutes. Each LIST gives a garment's id,
price, weight in grams, size and tags. Her second garment makes a bundle.

    Ann sends      SELLER 0123456789abcdef
    Ann reads      OK ann
    Ann sends      SHIPPING 500:4.50 2000:7
    Ann reads      OK
    Ann sends      DISCOUNTS 2:10 3:15
    Ann reads      OK
    Ann sends      HOLDTIME 600
    Ann reads      OK
    Ann sends      LIST red 12 300 m shirt+flannel
    Ann reads      OK
    Ann sends      LIST levis 18.95 700 32 jeans
    Ann reads      OK
    shopper reads  OFFER ann total=34.85 subtotal=30.95 discount=3.10 shipping=7.00 1:red:12.00:300:m:shirt+flannel 2:levis:18.95:700:32:jeans

A scarf makes a cheaper bundle. Then the shirt sells to someone else, and the broker repairs the
offer.

    Ann sends      LIST wool 8 150 os scarf
    Ann reads      OK
    shopper reads  OFFER ann total=22.50 subtotal=20.00 discount=2.00 shipping=4.50 1:red:12.00:300:m:shirt+flannel 3:wool:8.00:150:os:scarf
    Ann sends      SOLD red
    Ann reads      OK 1
    shopper reads  REPAIR ann total=31.25 subtotal=26.95 discount=2.70 shipping=7.00 2:levis:18.95:700:32:jeans 3:wool:8.00:150:os:scarf

The shopper holds that bundle, and says how Ann can reach them. CODE stands for the hold's code,
which is different each time. Ann is shown the seconds that are left, which may be fewer by then.

    shopper sends  HOLD ann 31.25 a@example.org 2:levis:18.95:700:32:jeans 3:wool:8.00:150:os:scarf
    shopper reads  OK CODE 600
    Ann sends      HOLDS
    Ann reads      OK 1
    Ann reads      HELD CODE 600 a@example.org total=31.25 subtotal=26.95 discount=2.70 shipping=7.00 2:levis:18.95:700:32:jeans 3:wool:8.00:150:os:scarf

Once the shopper has paid her, Ann reports the sale, which ends the hold.

    Ann sends      SOLD levis wool
    Ann reads      OK 2
    Ann reads      ENDED CODE sold
    shopper reads  ENDED CODE sold

## What's proved, in short
The compiler proves these four things for every input, supposing that the libraries work:
- An offer is true when it's sent. No garment in it fills two wishes, is held or is known to be
  sold, and its total is exact to the cent and within the budget.
- The search finds a shop's cheapest bundle, so long as the index of tags is right.
- No garment is in two holds. While a hold lasts, its bill never changes and its end never moves
  earlier.
- A seller's change leaves other sellers' shops alone, and is only confirmed once the store says
  that it's saved.

That index is only tested. So is everything about timing, such as that a notice comes promptly and a
hold expires on time, and so are surviving a crash, reading most requests, and coping with crowds.
[What's proved, in detail](#whats-proved-in-detail) and [What's only tested](#whats-only-tested)
have the full lists. NOTES.md has the rules that must always hold, and the smaller ones that this
page leaves out.

## The protocol
A request is one line of up to 8,192 bytes. Its reply is `OK …` or `ERR word explanation`
(src/rejection.stet lists them). After `ERR unsure`, a change may or may not have been saved, but
every change is safe to send again. A line that isn't a command ends the connection, and so does a
rejected token. When the broker ends one for a reason of its own, it says `BYE reason` if it can.

| A shopper sends | |
|-|-|
| `WANT budget enough wish…` | Subscribes, with 1 to 6 wishes. A wish is `tag+tag:size,size`, and takes a garment with all of its tags in any of its sizes. Without the colon, any size will do. A later `WANT` withdraws every offer, and starts again. |
| `SYNC` | Is answered once every earlier change has been searched. |
| `HOLD seller total contact garment…` | Holds the shopper's present offer from that seller, given its total and each of its garments once, in any order. A garment is its whole item or its bare id. The reply is `OK code seconds`. A contact is 1 to 100 printable ASCII characters without spaces. |
| `CHECK code` | Shows a hold, as `OK seconds seller bill item…`. Any shopper's connection may send it. |
| `RELEASE code` | Ends a hold, or calls off one that has just expired. Any shopper's connection may send it. |

| A shopper is sent | |
|-|-|
| `OFFER seller bill item…` | The seller's first bundle, or a better one that replaces it. An item is `wish:id:price:grams:size:tags`, and wishes count from 1. |
| `REPAIR seller bill item…` | The seller's last bundle no longer stands, and this replaces it. |
| `WITHDRAW seller` | The seller's last bundle no longer stands. |
| `ENDED code reason` | A hold that this connection made has ended. |

| A seller sends | |
|-|-|
| `SELLER token` | Signs in. It has to be the first line. |
| `LIST id price grams size tag+tag` | Lists one garment, or replaces its listing. A shop has room for 1,000. |
| `UNLIST id` | Takes it off sale for now. The reply is `OK 1` if it was listed, or else `OK 0`. |
| `SOLD id…` | Takes them off sale for good, all at once. The reply says how many were listed. |
| `DISCOUNTS count:percent…` | Replaces the discounts. The highest count that a bundle reaches applies. |
| `SHIPPING grams:price…` | Replaces the shipping prices. The lightest band that a parcel fits in applies, and nothing ships beyond the last. |
| `HOLDTIME seconds` | Sets how long a new hold lasts, from 0 to 86400. It starts at 0, which allows none. |
| `HOLDS` | Shows the shop's holds, oldest first, as `OK n` and n HELD lines. From then on, the connection is sent the lines below between replies, and isn't closed for silence. |
| `RELEASE code` | Ends one of the shop's holds, or calls off one that has just expired. |
| `EXTEND code seconds` | Makes one of the shop's holds end 1 to 86400 seconds from now, unless it already ends later, or brings back one that has just expired. The reply is `OK seconds`, with the seconds left. |
| `STOCK`, `TERMS` | Shows the listings, or the discounts, shipping and any hold time, as `OK n` and n lines. |

| After HOLDS, a seller is sent | |
|-|-|
| `HELD code seconds contact bill item…` | There's a new hold, or one has been brought back. One that ends before it can be shown is skipped. |
| `ENDED code reason` | A hold that this connection was shown has ended. |

One bundle is better than another if its total is lower, or is the same and it fills more wishes. An
offer that still stands is only replaced by a better one.

An amount is at most 1,000,000.00, and a parcel at most 20,000 g. A garment or a wish has up to 10
tags, and a wish up to 10 sizes. Ids, tags and sizes are made of `a-z 0-9 - _ . /`. Capitals in tags
and sizes count as lower case.

## Holds
A HOLD is refused by the first of these that applies: `ERR stale` if that isn't the shopper's offer
or it no longer stands, `ERR noholds` if the seller allows none, and `ERR busy` if the shop already
has 20 holds.

**Give each garment as its whole item,** just as the offer showed it, as the example above does.
A word with a colon has to be one of the present offer's items, letter for letter, or the reply is
`ERR stale`. A bare id, such as `red`, can't guard against a seller who lists that id again with
another size, weight or tags at the same total. If the HOLD crosses with that REPAIR, it holds a
garment that the shopper hasn't read of.

While a hold lasts, its garments are offered to nobody, its bill is fixed, and only EXTEND moves its
end. LIST of one gets `ERR held`, but SOLD and UNLIST work as usual. The holder's offer ends without
a notice, and that connection gets no offers from that seller until it has been sent ENDED. A hold
survives a hang-up, a restart and a crash, and its time runs while the broker is down. Seconds left
are rounded up.

| It ends as | When |
|-|-|
| `sold` | One SOLD names all of its garments. |
| `broken` | Any other SOLD or UNLIST names one of them. |
| `released` | Its seller, or a shopper who has the code, sends RELEASE. |
| `expired` | Its time has run out. That takes effect within a second. |

Its garments that are still listed then go back on offer, at the shop's present terms. CHECK or
RELEASE of a code that's unknown or ended gets `ERR nohold`, and so does another seller's RELEASE.

The exception is a hold that expired in the last five minutes. RELEASE of that gets `OK`, whatever
has become of its garments, and the hold can then never come back, even after a crash. Its reason
stays `expired`, nobody is sent another ENDED, and a second RELEASE gets `ERR nohold`.

EXTEND works whatever HOLDTIME says, and nobody is sent a notice of a running hold's new time. It
also brings back a hold that expired in the last five minutes, with the code, contact, garments and
bill that it had, whatever the shop's prices and terms are now. That hold is then the shop's newest,
and belongs to no shopper's connection. A restart may forget expired holds.

EXTEND gets `ERR nohold` if the code is unknown or another seller's, if the hold ended in any other
way or longer ago, or if it has been released since. So does an expired hold while one of its
garments is sold, unlisted, in another hold, or listed with another size or set of tags. A new price
or weight doesn't matter, and once its garments are free and listed as they were, it can come back
within its five minutes. Otherwise, an expired hold gets `ERR busy` if the shop already has 20.

A code is 16 random bytes, in hex. A contact is only shown to the seller, and is never logged. It's
saved in the data folder, where it can stay for a day after the hold has ended.

**Strangers can use up a shop's 20 holds,** since shoppers have no accounts, and so keep its best
bundles from everyone else. The seller can see the contacts with HOLDS, and RELEASE any hold. A
short HOLDTIME limits how long an abandoned one lasts. Nothing stops a stranger from holding again,
so if they keep at it, send `HOLDTIME 0` and then release theirs. Offers and sales go on as usual.

Data from before there were holds, or before EXTEND, opens as it is. Once this broker has saved a
hold, those older ones refuse the data.

## What's proved, in detail
The proofs are about calls that return, so they don't rule out a panic. They take the libraries'
word for how the store's tables, the token check and a connection work.

**Offers.** These hold of each OFFER and REPAIR, in the market that was read just before it's handed
to the connection. Nothing waits in between, though a slow reader can hold the line up after that.
- No garment fills two wishes, and no wish is counted twice.
- It fills enough wishes, and each garment has its wish's tags and one of its sizes.
- Its total is the listed prices, less the seller's discount, plus the seller's shipping for that
  weight. It's exact to the cent, and within the budget.
- Each garment is listed just as it's shown, and none is held or recorded as sold.
- The line has that offer's seller, amounts and garments, in the form above. Splitting it gives them
  back, given that the seller's name is a word, which is checked when the broker starts.

Every bundle is checked for the first four as the broker runs. What's proved is that the check lets
through each bundle that meets them, and nothing else.

**The cheapest bundle.** If a shop has a bundle that may be offered, the search finds one. No other
has a lower total, or the same total and more wishes filled. That's of the shop as it was when the
search began, and supposes two things: that no sold garment is listed, which each change is proved
to keep so, and that the store's index of tags agrees with the listings, which is only tested.

**Notices.** A shop may change during a search, so the bundle that's found is checked again.
- If it may still be offered, the shopper is left with it, or with a true offer that's no dearer.
- That check never withdraws an offer that's still true, and only replaces it with a better one, as
  an OFFER. One that has broken gets a REPAIR if the new bundle may be offered, or else a WITHDRAW.
- When a shopper catches up, each shop that has changed since the last time is searched, unless they
  have a hold there, its seller has left SELLERS, or the connection ends.
- When a shopper's offers are checked during a slow search, none is skipped.

**Holds.** The rules about time are proved for whatever time they're given as the present. That
they're given the right time, so that no hold expires early, is only tested.
- No change to the store puts a garment in two holds, gives a hold an earlier end time, or alters
  its garments, bill or contact. None makes or brings back a hold unless each garment is listed with
  the size and tags that the hold shows. That's also checked as each change is saved.
- What's held is the shopper's offer, bill and all, with the total and the garments that they named.
  Each whole item that they gave is one of its items, letter for letter. It's only confirmed once
  the store says that it's saved, and it's set to end after the shop's hold time.
- A shop refuses a hold just when the offer is stale, the seller allows none, or it already has 20,
  and in that order.
- A seller's change ends just the holds that the table above says, each for that reason. The check
  for expiry ends just those of the shop's holds whose time has run out.
- EXTEND leaves a hold ending at the later of its old end and the time asked for, and changes no
  other hold. It only works for the hold's own seller, and a shop refuses it just as said above.
  Turning that end into the reply's seconds is only tested.
- Only a hold that expires is set aside for EXTEND. It comes back with the garments, bill and
  contact that were set aside, and never with a sold or held garment. That it's kept unchanged for
  its five minutes is only tested.
- A shop takes a RELEASE just for its own hold that's running or expired in the last five minutes.
  It's only confirmed once the store says that it's saved, and it leaves nothing that EXTEND could
  bring back. That no crash or later change undoes it is only tested.
- A garment is only kept out of offers and searches as held while a saved hold has it.
- The line that's written for CHECK has the hold's seller, bill and garments, and no contact. That
  CHECK finds the right hold, and sends nothing more, is only tested.

**Shops.**
- A seller's change is only made in the name that the token check gave on that connection. It leaves
  other sellers' shops alone, and the listing of any garment that it doesn't name. Making,
  extending, releasing or expiring a hold changes no listing, sale or terms.
- A change is only confirmed once it's made and the store says that it's saved. For SOLD, each id in
  the line is then recorded as sold.
- A shop refuses none of its seller's changes but a LIST of a sold or held id, one that it has no
  room for, or a RELEASE or an EXTEND as above. That the broker passes each valid request on to the
  shop is only tested. SOLD and UNLIST always ask for the room that the store keeps in reserve.
- No change to the store forgets a sale, leaves a sold garment listed, or alters a shop's listings,
  terms or holds without marking it as changed. That's also checked as each one is saved.

## What's only tested
Tests check each of these, but no proof does. Some of them compare the whole broker with a model
that tries every bundle, while several shoppers listen and hold, and sellers change their shops and
extend holds.
- A change wakes each shopper to catch up, and their offers are checked every second during a slow
  search.
- Holds expire on time. A holder is sent ENDED and then gets that seller's offers again, and a
  seller who has sent HOLDS is sent the lines described above.
- An expired hold is forgotten after its five minutes. One that comes back is last in HOLDS, and
  sends its first holder no second ENDED.
- A contact only reaches its seller, and no contact or code is logged.
- The index of tags agrees with the listings, and the search works after a restart.
- Requests are read, and replies written, as the protocol says, with `ERR unsaved` or `ERR unsure`
  when it's due. Of the requests, only the garments in a SOLD or a HOLD are proved to be read right.
- Only the right token signs a seller in, and no token is logged, saved or sent back.
- A confirmed change survives a crash or a power failure, and a sold id is still refused afterwards.
- A broker that's short of memory takes SOLD, UNLIST and RELEASE, and expires holds. With a full
  disk, that isn't tested.
- A crowd of clients with no token doesn't keep a seller out, by taking every connection or all of
  the memory. It still can if the shops have already filled the memory.
- Slow searches of one shop, or a crowd at it, don't hold up sellers, the end of a hold, or shoppers
  who want nothing from it.
- A silent client, or a shopper who stops reading, is disconnected.

## Memory
`STET_MEMORY`, as in `STET_MEMORY=2G`, limits the broker to less than the machine's memory. Allow
twice what the shops and the shoppers need together, or new shoppers are told `BYE full`. A shopper
needs 64 KB, and up to 5 KB for each seller whose offer they have. An expired hold needs up to
5 KB for five minutes. Strangers who keep letting a shop's holds expire can take 30 MB that way if
its HOLDTIME is 1, and 0.5 MB if it's 60.

## Speed
On four cores, a sale in a full shop reaches 500 shoppers with the longest wish lists in about a
second. The search is exact, so a shop that's priced to defeat it, with 1,000 garments that each
suit all six wishes and get cheaper by the gram, takes about 20 s and 40 MB for each such shopper.
That shopper's new offers wait meanwhile, but their withdrawals don't. Sellers and other shoppers
are still served, except that shoppers at one address queue behind each other to search the same
shop.

Making, extending or ending a hold is a change to the shop, so each of its shoppers searches it
again.

**Crowds.** Shoppers take turns on the core that serves the connections, and sellers and expiry need
no turn. Each shop has its own line, and shoppers who have a hold don't wait behind those who don't.
These times are for a full shop, on one machine with four cores. They vary by machine, and on
another with four cores, the last row was about 3 s and 7 s.

| | Beside 5,000 shoppers | Beside 12,000 |
|-|-|-|
| 1,000 LISTs, each sent 5 ms after the last reply | 6 s | 6 to 9 s |
| A seller's sign-in and sale, just after a sale in that shop | under 0.1 s | under 0.1 s |
| From a hold's end to its ENDED and the next OFFER, likewise | under 0.3 s | under 0.3 s |
| From a sale that breaks everyone's bundle to the last new one | 1.5 s | 3 to 4 s |

These are the limits:
- A shopper searches one shop at a time. So one who has no hold, and wishes for a tag that a crowded
  shop has, gets new offers from other shops only after their turn there. That takes as long as the
  table's last row. Their broken offers are still withdrawn meanwhile.
- The other cores are shared by address. If thousands of addresses have slow searches waiting, any
  search with more than six garments worth trying waits behind them, even a holder's in another
  shop. That took 16 s beside 5,000 addresses whose searches took 15 ms each. Sellers and ENDED
  don't wait.
- Waking for a change, reading a line and hanging up take no turn. If 12,000 shoppers all do so at
  the same moment, a seller waits up to 0.3 s. So a crowd of over 40,000, on a machine that admits
  one, may keep a seller waiting for a second, or make a hold end that late.

slow/crowd_times.py checks such times. It needs the machine to itself, so `stet test` leaves it out:

    stet build && (cd tmp && PROGRAM=./main PORT=7400 ../slow/crowd_times.py)

## Finding your way in the code
`stet test --scripts` runs the tests, and `stet prove` proves the claims. These are the places to
start reading.

| To see | Read, in src/ |
|-|-|
| How a connection is served | talk.stet, and then seller.stet or shopper.stet |
| The protocol's lines | requests.stet and replies.stet |
| What's stored, and each change to it | market.stet and market/ |
| How a bundle is found, checked and sent | search.stet, offers.stet, subscription.stet and shopper/ |
| A hold's life | hold_rules.stet, shopper_holds.stet, hold_upkeep.stet and the tests in hold_scenes/ |
| How crowds share the machine | turns.stet, search_scheduling.stet and room.stet |

The scripts in test/ run the built broker with the largest inputs, with crowds and with little
memory.
