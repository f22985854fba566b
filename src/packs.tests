import random
import ../share/amounts { Hundredths, Quantity, Unit }
import ../share/money { Price }
import ./helpers/book { amount }

fn offer(quantity: Quantity, unit: Unit, price: Price) -> Offer {
  Offer { pack: amount(quantity, unit), price }
}

fn bought(offers: [Offer], quantity: Quantity, unit: Unit) -> Text {
  basket = cheapest_basket(offers, amount(quantity, unit)) else return "nothing"
  packs = basket.purchases.map(it => "{it.count} × {it.offer.pack.label()}")
  "{packs.join(" + ")} = {basket.cost}"
}

test "a part of a pack is rounded up, and an exact fit isn't" {
  rice = [offer(16, :oz, 1.10)]
  expect bought(rice, 3, :lb) == "3 × 16 oz = 3.30"
  expect bought(rice, 3.01, :lb) == "4 × 16 oz = 4.40"
  expect bought(rice, 453, :g) == "1 × 16 oz = 1.10"
  expect bought(rice, 454, :g) == "2 × 16 oz = 2.20"
  expect bought([], 1, :lb) == "nothing"
}

test "sizes are mixed, or a larger pack is bought, when that's cheaper" {
  eggs = [offer(1, :dozen, 3.00), offer(6, :count, 2.00)]
  expect bought(eggs, 6, :count) == "1 × 6 ct = 2.00"
  expect bought(eggs, 7, :count) == "1 × 1 dozen = 3.00"
  expect bought(eggs, 18, :count) == "1 × 1 dozen + 1 × 6 ct = 5.00"
  expect bought(eggs, 9_990, :count) == "832 × 1 dozen + 1 × 6 ct = 2498.00"
}

test "at the same cost, one large pack beats two small ones" {
  expect bought([offer(2, :lb, 2.00), offer(1, :lb, 1.00)], 2, :lb) == "1 × 2 lb = 2.00"
}

test "the largest amount is covered quickly by the smallest packs" {
  drops = List.filled_by(each(1..=13), i => offer(Hundredths.units(10 + i), :ml, 999.99))
  basket = cheapest_basket(drops, amount(9_999, :gallon)) else never
  expect basket.purchases.sum(it => it.count * it.offer.pack.size())
    >= amount(9_999, :gallon).size()
}

// The sack is a cent cheaper than its weight in sachets, and every other size is far dearer.
test "on a shelf of any number of sizes, a mix has as many small packs as NOTES.md promises" {
  size_count = each(2..=12)
  promised = [500, 40, 12, 6, 4, 2, 2, 1, 1, 1, 1][size_count - 2]
  sack_grams = (promised + 1) * 10
  var shelf = List.filled_by(size_count - 2, i => offer(Hundredths.units(100 + i), :oz, 999.99))
  shelf.push(offer(Hundredths.units(sack_grams * 100), :g, Usd.units(sack_grams - 1)))
  shelf.push(offer(10, :g, 0.10))

  cost = Usd.units(1_000 * (sack_grams - 1) + promised * 10)
  expect bought(shelf, Hundredths.units(sack_grams * 100 + promised), :kg)
    == "1000 × {sack_grams} g + {promised} × 10 g = {cost}"
}

// By the ounce, the prices of the two larger packs both round to 2.50¢.
test "the best-value size is found exactly, whichever unit the list uses" {
  flour = [offer(1, :lb, 0.60), offer(5, :lb, 2.00), offer(51, :lb, 20.45)]
  expect bought(flour, 301, :lb) == "50 × 5 lb + 1 × 51 lb = 120.45"
  expect bought(flour, 4_816, :oz) == "50 × 5 lb + 1 × 51 lb = 120.45"
}

// With nine sizes, the quick search finds only the two cases for $200.
test "a cost of $200 is still made the very cheapest, with a line for each size" {
  var shelf = List.filled_by(7, i => offer(Hundredths.units(200 + 100 * i), :lb, 999.99))
  shelf.extend([offer(1, :lb, 10.00), offer(24, :lb, 100.00)])
  expect bought(shelf, 27, :lb) == "3 × 1 lb + 1 × 24 lb = 130.00"
}

// Each size alone costs over $200.
test "sizes are still mixed on a shelf that's over its limit" {
  var shelf = List.filled_by(11, i => offer(Hundredths.units(200 + 100 * i), :lb, 999.99))
  shelf.extend([offer(1, :lb, 10.00), offer(24, :lb, 110.00)])
  expect bought(shelf, 33, :lb) == "9 × 1 lb + 1 × 24 lb = 200.00"
  expect bought(shelf, 49, :lb) == "2 × 24 lb + 1 × 1 lb = 230.00"
}

type Ounces = Int where 1 <= it <= 40
type Cents = Int where 1 <= it <= 500

// The shelf has each pack's ounces and cents.
fn expect_the_least_cost(shelf: [(Int, Int)], needed: Int) {
  var least: List<Int> = [0]
  for ounces in 1..=needed {
    least.push(shelf.map(((size, cents)) => cents + least[max(0, ounces - size)]).min() else never)
  }

  offers = shelf.map(((size, cents)) => offer(Hundredths.units(size * 100), :oz, Usd.units(cents)))
  expect cheapest_basket(offers, amount(Hundredths.units(needed * 100), :oz))?.cost
    == Usd.units(least[needed])
}

test "the cost agrees with a table that's filled in an ounce at a time" (
  shelf: [(Ounces, Cents); 3],
  needed: Ounces,
) {
  expect_the_least_cost(shelf.map(((size, cents)) => (Int(size), Int(cents))), needed)
}

// As in a store, a larger pack costs more, and is usually a better value.
fn random_shelf(edit rng: random.Rng, size_count: Size) -> List<(Int, Int)> {
  List.filled_by(size_count, i => {
    size = 1 + 3 * i + rng.below(3)
    (size, 50 * size + rng.below(100))
  })
}

test "on a shelf of up to twelve sizes, no mix at all is cheaper" (seed: u32) {
  var rng = random.new(seed)
  size_count = 1 + rng.below(12)
  expect_the_least_cost(random_shelf(edit rng, size_count), 1 + rng.below(100))
}

test "on a shelf that's over its limit, no mix at all is cheaper" (seed: u32) {
  var rng = random.new(seed)
  size_count = 13 + rng.below(30)
  expect_the_least_cost(random_shelf(edit rng, size_count), 1 + rng.below(100))
}

// Each tray costs $1 a pound, up to the highest price, but the 50 lb one is $45.
test "a shelf of 200,000 sizes is searched quickly" {
  set_time_limit(8s)
  var trays = List.filled_by(200_000, i => {
    offer(Hundredths.units(100 + i), :lb, Usd.units(min(100 + i, 99_999)))
  })

  trays[4_900].price = 45.00
  expect cheapest_basket(trays, amount(160, :lb))?.cost == 145.00
  expect cheapest_basket(trays, amount(9_999, :lb))?.cost == 4_999.95
}
