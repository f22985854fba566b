fn size(quantity: Quantity, unit: Unit) -> Int { Amount { quantity, unit }.size() }

test "units of one system convert exactly" {
  expect size(48, :oz) == size(3, :lb) and size(1_500, :g) == size(1.5, :kg)
  expect size(1, :gallon) == each(size(4, :quart), size(8, :pint), size(128, :fl_oz))
  expect size(750, :ml) == size(0.75, :liter) and size(18, :count) == size(1.5, :dozen)
}

test "a pound is 453.59237 g, and a gallon is 3.785411784 L" {
  expect i128(size(1, :lb)) * 100_000 == i128(size(1, :g)) * 45_359_237
  expect i128(size(1, :gallon)) * 1_000_000 == i128(size(1, :ml)) * 3_785_411_784
}

test "each measure has its own units" {
  expect Measure.weight.units() == [:oz, :lb, :g, :kg]
  expect Measure.volume.units() == [:fl_oz, :pint, :quart, :gallon, :ml, :liter]
  expect Measure.count.units() == [:count, :dozen]
}

test "a label has no needless zeros" {
  expect Amount { quantity: 100, unit: :g }.label() == "100 g"
  expect Amount { quantity: 1.5, unit: :lb }.label() == "1.5 lb"
  expect Amount { quantity: 10.05, unit: :fl_oz }.label() == "10.05 fl oz"
}
