// Amounts of money, which are exact to a hundredth of a cent.

pub type Dollars = Decimal(4)
pub type Price = Dollars where it >= 0, "can't be negative"  // For one hour.
