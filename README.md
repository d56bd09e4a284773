# Worth the Shipping Together

A secondhand clothing broker. Shoppers subscribe over TCP with a wish list and a budget, and sellers
publish listings, bundle discounts and shipping prices. When one seller's listings add up to an
affordable bundle, the broker sends the cheapest one, and repairs or withdraws it as things sell.

## Running it

    stet build
    SELLERS=ann:0123456789abcdef tmp/main --listen 127.0.0.1:7400 --data data

`SELLERS` is a comma-separated list of `name:token`. Make each real token from 16 random bytes.
There's no TLS, so put a TLS proxy in front of it on a network that you don't trust. Shops are saved
in the data folder. A subscription lasts as long as its connection.

Connect with any line client, such as `nc 127.0.0.1 7400`. This shopper would pay up to 35.00 for
any two of three wishes:

    WANT 35 2 shirt+flannel:m,l jeans:32 scarf

On another connection, a seller opens her shop:

    SELLER 0123456789abcdef
    SHIPPING 500:4.50 2000:7
    DISCOUNTS 2:10 3:15
    LIST red 12 300 m shirt+flannel
    LIST levis 18.95 700 32 jeans

The shopper is sent the first line below. The others follow as she sends `LIST wool 8 150 os scarf`,
`SOLD red` and `SOLD wool`.

    OFFER ann total=34.85 subtotal=30.95 discount=3.10 shipping=7.00 1:red:12.00:300:m:shirt+flannel 2:levis:18.95:700:32:jeans
    OFFER ann total=22.50 subtotal=20.00 discount=2.00 shipping=4.50 1:red:12.00:300:m:shirt+flannel 3:wool:8.00:150:os:scarf
    REPAIR ann total=31.25 subtotal=26.95 discount=2.70 shipping=7.00 2:levis:18.95:700:32:jeans 3:wool:8.00:150:os:scarf
    WITHDRAW ann

## The protocol
A request is one line of up to 8,192 bytes. Its reply is `OK …` or `ERR word explanation`
(src/rejection.stet lists them). After `ERR unsure`, a change may or may not have been saved, but
every change is safe to send again. A line that isn't a command ends the connection, and so does a
rejected token. When the broker ends one for a reason of its own, it says `BYE reason` if it can.

| A shopper sends | |
|-|-|
| `WANT budget enough wish…` | Subscribes, with 1 to 6 wishes. A wish is `tag+tag:size,size`, and takes a garment with all of its tags in any of its sizes. Without the colon, any size will do. A later `WANT` withdraws every offer, and starts again. |
| `SYNC` | Is answered once every earlier change has been searched. |

| A shopper is sent | |
|-|-|
| `OFFER seller bill item…` | The seller's first bundle, or a better one that replaces it. An item is `wish:id:price:grams:size:tags`, and wishes count from 1. |
| `REPAIR seller bill item…` | The seller's last bundle no longer stands, and this replaces it. |
| `WITHDRAW seller` | The seller's last bundle no longer stands. |

| A seller sends | |
|-|-|
| `SELLER token` | Signs in. It has to be the first line. |
| `LIST id price grams size tag+tag` | Lists one garment, or replaces its listing. A shop has room for 1,000. |
| `UNLIST id` | Takes it off sale for now. The reply is `OK 1` if it was listed, or else `OK 0`. |
| `SOLD id…` | Takes them off sale for good, all at once. The reply says how many were listed. |
| `DISCOUNTS count:percent…` | Replaces the discounts. The highest count that a bundle reaches applies. |
| `SHIPPING grams:price…` | Replaces the shipping prices. The lightest band that a parcel fits in applies, and nothing ships beyond the last. |
| `STOCK`, `TERMS` | Shows the listings, or the discounts and shipping, as `OK n` and n lines. |

An amount is at most 1,000,000.00, and a parcel at most 20,000 g. A garment or a wish has up to 10
tags, and a wish up to 10 sizes. Ids, tags and sizes are made of `a-z 0-9 - _ . /`. Capitals in tags
and sizes count as lower case.

## What's proved
These hold of each bundle that the broker decides to offer, in the market that it's checked against:
- No garment fills two wishes, and no wish is counted twice.
- It fills enough wishes, and each garment has its wish's tags and one of its sizes.
- Its total is the listed prices, less the seller's discount, plus the seller's shipping for that
  weight. It's exact to the cent, and within the budget.
- Each garment is listed just as it's shown, and none is recorded as sold.

The search isn't trusted with those: its every answer is checked as the broker runs, and what's
proved is that the check lets nothing else through. It's also proved that:
- Whenever a shopper's offer from a seller is reviewed, they're left with one for which all that
  holds, or with none, and the review yields a notice if their offer changed.
- No change to the store forgets a sale, leaves a sold item listed, or alters a shop's listings or
  terms without marking it as changed. That takes the store library's word for how its tables work.

## What's only tested
- That a bundle is found whenever there is one, and that it's the cheapest. The search is compared
  with a model that tries every bundle, and so is the whole broker, with several clients at once.
- That each change leads to a review, against the latest listings, just before a notice is sent.
- Reading requests and writing notices, signing in, keeping each seller to their own shop, that
  `SOLD` records the sale, and that a confirmed change survives a crash or a power failure.

## Speed
On four cores, a sale in a full shop reaches 500 shoppers with the longest wish lists in under a
second. The search is exact, so a shop that's priced to defeat it, with 1,000 garments that each
suit all six wishes and get cheaper by the gram, takes about 20 s and 40 MB for each such shopper.
That shopper's new offers wait meanwhile, but their withdrawals don't, and other shoppers are still
served.
