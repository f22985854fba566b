import ./amounts { Quantity }

fn tag(price: Price, quantity: Quantity, unit: Unit, per: Unit) -> Text {
  unit_price_label(unit_price(price, Amount { quantity, unit }, per), per)
}

test "a unit price is in the unit that's asked for, whatever the pack says" {
  expect tag(4.99, 12, :oz, per: :lb) == "$6.65/lb"
  expect tag(2.00, 1, :kg, per: :lb) == "90.7¢/lb"
  expect tag(2.19, 2, :quart, per: :gallon) == "$4.38/gal"
  expect tag(3.00, 1, :dozen, per: :count) == "25.0¢ each"
  expect tag(8.99, 0.75, :liter, per: :ml) == "$1.20/100 mL"
}

test "a unit price is rounded once, to the nearest" {
  expect tag(129.49, 100, :lb, per: :lb) == "$1.29/lb"
  expect tag(129.50, 100, :lb, per: :lb) == "$1.30/lb"
  expect tag(99.95, 100, :lb, per: :lb) == "$1.00/lb"
}

test "the dearest and the cheapest packs have unit prices" {
  expect tag(999.99, 0.1, :ml, per: :gallon) == "$37,853,739.30/gal"
  expect tag(0.01, 9_999, :gallon, per: :fl_oz) == "0.0¢/fl oz"
}

expect dollars(0.05) == "$0.05" and dollars(1_234.50) == "$1,234.50"
