// Counts and money. The spec limits neither, so arithmetic that outgrows an Int fails.

pub type Count = Int where it >= 0
pub type Money = Decimal(2)
pub type Price = Money where it >= 0

pub data TooLarge {}

pub TooLarge is Shown {
  fn text(self) -> Text { "the order's counts or prices are too large to work with" }
}

internal fn add(one: Price, other: Price) -> Price { one.checked_add(other) else fail TooLarge {} }

internal fn times(price: Price, count: Count) -> Price {
  Money.units(price.units.checked_mul(count) else fail TooLarge {})
}
