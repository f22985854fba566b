// Finds the very cheapest packs for an amount, by working out the most that 1¢ buys, then 2¢, and
// so on. That takes time in proportion to the cost, however many mixes there are.
import ../share/money { Usd }
import ./packs { Basket, is_honest, is_unbeatable }
import ./shelves { Offer }

// Returns none if no packs cover the amount for less than `budget`.
pub fn cheapest_below(budget: Usd, offers: [Offer], needed: Size) -> Basket? {
  claim is_unbeatable(result?.cost else budget, offers, needed)
  claim if result is some(basket) { basket.cost < budget and is_honest(basket, offers, needed) }

  // A shelf can have thousands of sizes, so a pack is only used if it holds more than its price
  // buys in other packs.
  largest = largest_by_price(offers)
  var most = List<Int>(), useful = List<Offer>()
  while most.size < budget.units {
    invariant is_table(most, useful) and every size in most { size < needed }
    invariant every offer in useful { offers.has(offer) }
    invariant every offer in offers { is_matched(offer, most) }

    proof shortfall_is_real(most, useful, offers, needed)
    var next = most_for_a_cent_more(most, useful)
    if largest.get(most.size) is some(offer) and offer.pack.size() > next {
      next = offer.pack.size()
      useful.push(offer)
    }

    most.push(next)
    if next >= needed { return packs_of_last(most, useful) }
  }

  proof shortfall_is_real(most, useful, offers, needed)
  none
}

// The largest pack at each price, by its cents.
fn largest_by_price(offers: [Offer]) -> Map<Int, Offer> {
  claim every cents, offer in result { offer.price.units == cents and offers.has(offer) }
  claim every offer in offers {
    result.get(offer.price.units) is some(found) and found.pack.size() >= offer.pack.size()
  }

  var largest = Map<Int, Offer>()
  for offer in offers {
    size_so_far = largest.get(offer.price.units)?.pack.size() else 0
    if offer.pack.size() > size_so_far { largest[offer.price.units] = offer }
  }

  largest
}

fn most_for_a_cent_more(most: [Int], offers: [Offer]) -> Int {
  claim is_most_for(most.size, result, most, offers)

  var best = 0
  for offer in offers {
    change = most.size - offer.price.units
    if change >= 0 { best = max(best, most[change] + offer.pack.size()) }
  }

  best
}

// Goes back from the table's last entry, a pack at a time.
fn packs_of_last(most: [Int], offers: [Offer]) -> Basket {
  proved require not most.is_empty() and is_table(most, offers)
  claim is_honest(result, offers, most[most.size - 1]) and result.cost.units < most.size

  var basket = Basket {}, cents = most.size - 1
  while most[cents] > 0 {
    invariant 0 <= cents < most.size and basket.cost.units + cents == most.size - 1
    invariant is_honest(basket, offers, most[most.size - 1] - most[cents])

    offer = offers.first_where(it => {
      it.price.units <= cents and most[cents - it.price.units] + it.pack.size() == most[cents]
    }) else panic("each entry is an earlier one, and one more pack")

    basket = basket.plus(offer, 1)
    cents -= offer.price.units
  }

  basket
}

// ## The proof

spec fn is_table(most: [Int], offers: [Offer]) -> Bool {
  every cents in 0..most.size { is_most_for(cents, most[cents], most, offers) }
}

// `size` is the best that comes of buying one pack, and the most that the change buys.
spec fn is_most_for(cents: Int, size: Int, most: [Int], offers: [Offer]) -> Bool {
  size >= 0
    and (every offer in offers { starting_with(offer, cents, most) <= size })
    and (size == 0 or any offer in offers { starting_with(offer, cents, most) == size })
}

spec fn starting_with(offer: Offer, cents: Int, most: [Int]) -> Int {
  change = cents - offer.price.units
  if 0 <= change < most.size { offer.pack.size() + most[change] } else { 0 }
}

// The table gets at least as much for this pack's price, if it goes that far.
spec fn is_matched(offer: Offer, most: [Int]) -> Bool {
  offer.price.units >= most.size or offer.pack.size() <= most[offer.price.units]
}

proof fn shortfall_is_real(most: [Int], useful: [Offer], offers: [Offer], needed: Int) {
  require is_table(most, useful) and every size in most { size < needed }
  require every offer in offers { is_matched(offer, most) }
  claim every cart: List<Offer> {
    if cart.all(it => offers.has(it)) and cart.sum(it => it.pack.size()) >= needed {
      most.size <= cart.sum(it => it.price.units)
    }
  } by {
    no_cart_has_more(cart, most, useful)
  }
}

proof fn no_cart_has_more(cart: [Offer], most: [Int], useful: [Offer]) {
  require is_table(most, useful)

  spec cents = cart.sum(it => it.price.units)
  claim cents >= 0
    and if cart.all(it => is_matched(it, most)) and cents < most.size {
      cart.sum(it => it.pack.size()) <= most[cents]
    }

  if cart.size > 0 {
    no_cart_has_more(cart[1..], most, useful)
    splitting_buys_no_more(cart[0].price.units, cents - cart[0].price.units, most, useful)
  }
}

proof fn splitting_buys_no_more(one: Int, other: Int, most: [Int], useful: [Offer]) {
  require is_table(most, useful) and one >= 0 and other >= 0
  claim if one + other < most.size { most[one] + most[other] <= most[one + other] }
  decreases one + other

  if one + other >= most.size { return }
  (part, rest) = if most[one] > 0 { (one, other) } else { (other, one) }
  if most[part] == 0 { return }
  offer = useful.first_where(it => starting_with(it, part, most) == most[part]) else return
  splitting_buys_no_more(part - offer.price.units, rest, most, useful)
}
