const names: List<Text> = ["a", "b", "c", "d"]

fn row(costs: [Usd?]) -> Costs {
  var found = Costs()
  for i, cost in costs { found[names[i]] = cost else continue }
  found
}

test "a store that lacks a price isn't the cheapest, but can be half of the cheapest pair" {
  items = [row([1.00, 5.00, 6.00]), row([none, 5.00, 4.50])]
  expect cheapest_store(items, names)
    == Choice { first: "b", second: "b", bought_at: ["b", "b"], total: 10.00 }
  expect cheapest_pair(items, names)
    == Choice { first: "a", second: "c", bought_at: ["a", "c"], total: 5.50 }
}

test "nothing is the cheapest if a list takes three stores" {
  items = [row([1.00]), row([none, 1.00]), row([none, none, 1.00])]
  expect cheapest_store(items, names) is none and cheapest_pair(items, names) is none
}

test "one store makes no pair" {
  expect cheapest_pair([row([1.00])], names[..1]) is none
  expect cheapest_store([row([1.00])], []) is none
}

test "ties go to the earlier stores" {
  items = [row([2.00, 2.00, 2.00])]
  expect cheapest_store(items, names)?.first == "a"
  expect cheapest_pair(items, names)
    == Choice { first: "a", second: "b", bought_at: ["a"], total: 2.00 }
}

test "a stop is worth it once it saves what the shopper asks" {
  expect verdict(20.00, 15.00, least_saving: 5.00) == :worth_it(5.00)
  expect verdict(20.00, 15.01, least_saving: 5.00) == :not_worth_it(4.99)
  expect verdict(20.00, 20.00, least_saving: 0) == :saves_nothing
  expect verdict(20.00, none, least_saving: 0) == :saves_nothing
  expect verdict(none, 20.00, least_saving: 0) == :needs_two_stops
  expect verdict(none, none, least_saving: 0) == :not_covered
}
