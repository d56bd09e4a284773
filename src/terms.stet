// A seller's bundle discounts and shipping prices, and what they make a bundle cost.
import ./garments { Grams }
import ./money { Money, Price }

pub const max_steps = 50

pub type ItemCount = Int where 1 <= it <= 100
pub type Percent = Int where 0 <= it <= 100
pub type HoldSeconds = Int where 0 <= it <= 86_400

// What comes off a bundle that has at least this many garments.
pub data Tier { min_items: ItemCount, percent: Percent }

// What it costs to ship a parcel of up to this weight.
pub data Band { max_grams: Grams, price: Price }

pub type Tiers = List<Tier>
  where it.size <= max_steps and every j in 0..it.size {
    every i in 0..j { it[i].min_items < it[j].min_items }
  }

// The search relies on a lighter parcel never costing more.
pub type Bands = List<Band>
  where it.size <= max_steps and every j in 0..it.size {
    every i in 0..j {
      it[i].max_grams < it[j].max_grams and it[i].price <= it[j].price
    }
  }

// A seller with no bands doesn't ship anything, and one whose `hold_seconds` is 0 allows no new
// holds.
pub data Terms { tiers: Tiers = [], bands: Bands = [], hold_seconds: HoldSeconds = 0 }

pub data Bill { subtotal: Money, discount: Money, shipping: Money, total: Money }

// Returns what a bundle costs, or none if the seller doesn't ship a parcel that heavy.
pub fn Terms.bill(self, item_count: Int, subtotal: Money, grams: Int) -> Bill? {
  claim (result is none) == every band in @bands { band.max_grams < grams }
  claim if result is some(bill) { is_exact(bill, self, item_count, subtotal.units, grams) }
  claim if result is some(bill) {
    bill.total.units == @total(item_count, subtotal.units, grams)
  }

  // Whatever the terms are, nobody is paid to take a bundle, and a discount never adds to its cost.
  claim if result is some(bill) and subtotal >= 0 { 0 <= bill.total <= subtotal + bill.shipping }

  shipping = (try @bands.first_where(band => grams <= band.max_grams)).price
  percent = @tiers.last_where(tier => tier.min_items <= item_count)?.percent else 0
  discount = Money.units((subtotal.units * percent + 50).floor_div(100))
  Bill { subtotal, discount, shipping, total: subtotal - discount + shipping }
}

pub spec fn Terms.ships(self, grams: Int) -> Bool {
  any band in @bands { grams <= band.max_grams }
}

// The total in cents of a bundle that ships. With it, a claim can speak of one that isn't billed.
pub spec fn Terms.total(self, item_count: Int, cents: Int, grams: Int) -> Int {
  opaque
  percent = @tiers.last_where(tier => tier.min_items <= item_count)?.percent else 0
  shipping = @bands.first_where(band => grams <= band.max_grams)?.price.units else 0
  cents - (cents * percent + 50).floor_div(100) + shipping
}

// Whether this is the right bill for that many garments, whose prices add up to `cents`.
pub spec fn is_exact(bill: Bill, terms: Terms, item_count: Int, cents: Int, grams: Int) -> Bool {
  bill.subtotal.units == cents
    and is_discount(bill.discount.units, terms.tiers, item_count, cents)
    and is_shipping(bill.shipping, terms.bands, grams)
    and bill.total.units == cents - bill.discount.units + bill.shipping.units
}

// The highest tier that's reached applies. It's rounded to the nearest cent, and half a cent up.
spec fn is_discount(discount: Int, tiers: [Tier], item_count: Int, cents: Int) -> Bool {
  if every tier in tiers { item_count < tier.min_items } { return discount == 0 }
  any tier in tiers {
    tier.min_items <= item_count
      and every other in tiers {
        other.min_items <= tier.min_items or item_count < other.min_items
      }
      and -50 < 100 * discount - cents * tier.percent <= 50
  }
}

// The lightest band that the parcel fits in applies.
spec fn is_shipping(shipping: Money, bands: [Band], grams: Int) -> Bool {
  any band in bands {
    grams <= band.max_grams
      and every other in bands { band.max_grams <= other.max_grams or other.max_grams < grams }
      and shipping == band.price
  }
}

// The rules above leave no choice, so a bundle has just one right bill.
pub proof fn one_bill_is_exact(terms: Terms, item_count: Int, cents: Int, grams: Int) {
  claim every a: Bill {
    every b: Bill {
      if is_exact(a, terms, item_count, cents, grams)
          and is_exact(b, terms, item_count, cents, grams) {
        a == b
      }
    }
  }

  claim every bill: Bill {
    if is_exact(bill, terms, item_count, cents, grams) {
      terms.ships(grams) and bill.total.units == terms.total(item_count, cents, grams)
    }
  }
}

// A lighter bundle with lower prices never costs more, however the discount is rounded.
pub proof fn less_never_costs_more(
  terms: Terms,
  item_count: Int,
  cents: Int,
  grams: Int,
  more_cents: Int,
  more_grams: Int,
) {
  require cents <= more_cents, grams <= more_grams, terms.ships(more_grams)
  claim terms.ships(grams)
  claim terms.total(item_count, cents, grams) <= terms.total(item_count, more_cents, more_grams)
}
