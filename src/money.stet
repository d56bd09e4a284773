// Amounts of money, exact to the cent. A broker has one currency, and doesn't name it.

pub type Money = Decimal(2)

// An amount that a client may send.
pub type Price = Money where 0 <= it <= 1_000_000
