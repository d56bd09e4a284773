// A seller who makes random changes, and shoppers who compare what they're told with the model.
import random
import ./model { Garment, Shop, Shopper, Wish }
import ./offer_lines { amount, read_offer, ShownOffer }
import ./scenes { send }

// Makes a random change to the model's shop, and returns the line that tells the broker.
pub fn change_shop(edit shop: Shop, edit rng: random.Rng, new_id: Str) -> Text {
  kind = rng.below(8)
  if kind == 0 {
    percent = rng.below(70)
    shop.percent_by_count = [(2, percent / 2), (3, percent)]
    return "DISCOUNTS 2:{percent / 2} 3:{percent}"
  }

  if kind == 1 or shop.cents_by_grams.is_empty() {
    (grams, cents) = (1 + rng.below(900), rng.below(600))
    shop.cents_by_grams = [(grams, cents), (grams + 600, cents + 400)]
    return "SHIPPING {grams}:{amount(cents)} {grams + 600}:{amount(cents + 400)}"
  }

  var id = copy new_id
  if kind <= 3 and shop.garments.size > 1 {
    id = shop.garments.remove(rng.below(shop.garments.size)).id
    if kind == 2 { return "SOLD {id}" }
    if rng.below(2) == 0 { return "UNLIST {id}" }
  }

  (cents, grams) = (rng.below(1_500), 1 + rng.below(600))
  (size, tag) = ("s{rng.below(2)}", "t{rng.below(2)}")
  shop.garments.push(Garment { id, cents, grams, size, tags: ["any", tag] })
  "LIST {id} {amount(cents)} {grams} {size} any+{tag}"
}

// What a shopper knows: the last offer from each seller.
pub data Client { name: Text, wants: Shopper, offered: Map<Text, ShownOffer> = Map() }

pub fn Client.subscribe(edit self) {
  words = @wants.wishes.map(wish => {
    wish.tags.join("+") + if wish.sizes.is_empty() { "" } else { ":{wish.sizes.join(",")}" }
  })

  reply = send(@name, "WANT {amount(@wants.budget_cents)} {@wants.enough} {words.join(" ")}")
  (first_line, notices) = reply.cut('\n')
  expect first_line == "OK"
  @read_notices(notices else "")
}

pub fn Client.read_notices(edit self, lines: Str) {
  for line in lines.lines() {
    [kind, seller, ..] = line.words().list()[..] else panic("not a notice: {line}")
    if kind is "REPAIR" | "WITHDRAW" { expect @offered.swap_remove(seller) is not none }
    if kind is "OFFER" | "REPAIR" { @offered[seller] = read_offer(line) }
  }
}

pub fn Client.expect_best_offer(self, seller: Str, shop: Shop) {
  best = model.best(shop, @wants)
  offer = @offered.get(seller) else {
    expect best is none
    return
  }

  var bundle = List<Garment>(), filled = Set<Int>()
  for item in offer.items {
    garment = item.garment
    expect shop.garments.has(garment) and model.suits(garment, @wants.wishes[item.wish])
    expect not shop.held_ids.has(garment.id)
    expect filled.add(item.wish) and not bundle.has(garment)
    bundle.push(garment)
  }

  expect offer.total == offer.subtotal - offer.discount + offer.shipping
  expect offer.total == model.total(shop, bundle)
  expect (offer.total, bundle.size) == best
}

pub fn new_clients() -> List<Client> {
  wish_list: List<Wish> = [
    Wish { tags: ["t0"], sizes: [] },
    Wish { tags: ["any"], sizes: ["s1"] },
    Wish { tags: ["any", "t1"], sizes: ["s0", "s1"] },
  ]
  List.filled_by(3, i => Client {
    name: "shopper-{i}",
    wants: Shopper { wishes: wish_list, enough: i + 1, budget_cents: 500 + 600 * i },
  })
}
