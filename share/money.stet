// Prices, and prices per unit.
import ./amounts { Amount, Unit }

pub type Usd = Decimal(2)
pub type Price = Usd where 0.01 <= it <= 999.99, "Enter a price from $0.01 to $999.99."

// Dollars for each pound, gallon or the like. It's rounded down, so that rounding it again for the
// screen gives the same answer as rounding once.
pub type UnitPrice = Decimal(4)

// Nobody compares prices by the gram or the milliliter.
table units_compared(unit: Unit) -> Int {
  :g or :ml => 100
  else      => 1
}

pub fn unit_price(price: Price, pack: Amount, unit: Unit) -> UnitPrice {
  compared_size = i128(unit.size) * 100 * units_compared(unit)
  UnitPrice.units(Int(compared_size * price.units * 100 / pack.size()))
}

pub fn dollars(amount: Usd) -> Text {
  "${(amount.units / 100).with_commas()}.{(amount.units % 100).zero_pad(2)}"
}

// As on a shelf's tag: "$1.29/lb", or "21.4¢/oz" below a dollar.
pub fn unit_price_label(price: UnitPrice, unit: Unit) -> Text {
  tenths_of_cents = (price.units + 5) / 10
  figure: Text = if tenths_of_cents < 1_000 {
    "{tenths_of_cents / 10}.{tenths_of_cents % 10}¢"
  } else {
    dollars(Usd.units((price.units + 50) / 100))
  }

  match unit {
    :count => "{figure} each"
    :g | :ml => "{figure}/{units_compared(unit)} {unit.label}"
    else => "{figure}/{unit.label}"
  }
}
