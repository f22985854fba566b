// The cheapest way to cover an amount with whole packs from one shelf.
import ../share/amounts { Amount }
import ../share/money { Usd }
import ./budgets
import ./shelves { Offer }

// Up to this cost for one item, the very cheapest packs are found.
const exact_up_to: Usd = 200

pub data Purchase { offer: Offer, count: Size }
pub data Basket { purchases: List<Purchase> = [], cost: Usd = 0 }

// Returns none if there's nothing on the shelf.
pub fn cheapest_basket(offers: [Offer], needed: Amount) -> Basket? {
  claim is_cheapest(result, offers, needed)

  if offers.is_empty() { return none }
  good = good_basket(offers, needed.size())

  // On a shelf that's over its limit, so few mixes were tried that `good` may be far too dear.
  if good.cost > exact_up_to and mix_limit(offers.size) > 0 { return good }
  budgets.cheapest_below(min(good.cost, exact_up_to + 0.01), offers, needed.size()) else good
}

// This is quick for any amount, since it tries only some mixes.
fn good_basket(offers: [Offer], needed: Size) -> Basket {
  require not offers.is_empty()
  claim is_honest(result, offers, needed)
  claim beats_each_size(result.cost, offers, needed)
  claim beats_promised_mixes(result.cost, offers, needed)

  // The best value goes last, where the search takes as many packs as it needs.
  var by_value = offers.list()
  proof values_are_ordered(offers)
  by_value.sort_with(goes_before)
  limit = mix_limit(offers.size)
  proof promised_mixes_are_tried(offers, by_value, limit)
  if limit == 0 { search_many_sizes(by_value, needed) } else { search(by_value, needed, limit) }
}

// This doesn't compare unit prices, since those are rounded.
fn goes_before(one: Offer, other: Offer) -> Bool {
  claim result == is_poorer_value(one, other)

  (size, other_size) = (one.pack.size(), other.pack.size())
  (i128(other.price.units) * size, size) < (i128(one.price.units) * other_size, other_size)
}

// How many packs of each size are tried in a mix. It keeps a search to about 3,000 mixes, however
// large the amount is.
table mix_limit(size_count: Size) -> Size {
  0..=2  => 500
  3      => 40
  4      => 12
  5      => 6
  6      => 4
  7..=8  => 2
  9..=12 => 1
  else   => 0
}

// This is for a shelf that's over its limit, which can have any number of sizes. It tries each
// size alone, and one pack of it with the last size. In a tie, the later size wins.
fn search_many_sizes(offers: [Offer], needed: Size) -> Basket {
  require not offers.is_empty()
  claim is_honest(result, offers, needed)
  claim beats_each_size(result.cost, offers, needed)
  claim beats_each_mix(result.cost, offers, needed, 0)

  proof only_the_last_is_bought(offers)
  last = offers[offers.size - 1]
  baskets = offers.map(offer => search([offer, last], needed, 1))
  baskets.reversed().min_by(basket => basket.cost) else panic("there's an offer")
}

// Tries each number of the first pack, and covers what's left with the others.
fn search(offers: [Offer], needed: Size, limit: Size) -> Basket {
  proved require 1 <= offers.size <= 12
  claim terminates
  claim is_honest(result, offers, needed)
  claim beats_each_size(result.cost, offers, needed)
  claim beats_each_mix(result.cost, offers, needed, limit)

  (first, size) = (offers[0], offers[0].pack.size())
  enough = needed.ceil_div(size)
  var best = Basket {}.plus(first, enough)
  proof first_alone_is_best(offers, needed, limit, enough, best.cost)
  if offers.size == 1 or needed == 0 { return best }

  // In a tie, the basket with fewer packs of the poorer value wins.
  for count in reverse 0..min(enough, limit + 1) {
    invariant is_honest(best, offers, needed)
    invariant beats_size(best.cost, first, needed)
    invariant if count == 0 { beats_each_size(best.cost, offers[1..], needed) }
    invariant beats_mixes_from(count, best.cost, offers, needed, limit)

    // allow(deep-input): it goes one deeper for each size, and is given at most twelve.
    rest = search(offers[1..], needed - count * size, limit)
    proof one_more_count_is_tried(offers, needed, limit, count, rest.cost, best.cost)
    mix = rest.plus(first, count)
    if mix.cost <= best.cost { best = mix }
  }

  best
}

pub fn Basket.plus(take self, offer: Offer, count: Size) -> Basket {
  if @purchases.find_where(bought => bought.offer == offer) is some(at) {
    @purchases[at].count += count
  } else if count > 0 {
    @purchases.push(Purchase { offer, count })
  }

  @cost += offer.price * count
  self
}

// ## What the claims mean

pub spec fn is_cheapest(found: Basket?, offers: [Offer], needed: Amount) -> Bool {
  (found is none) == offers.is_empty()
    and if found is some(basket) {
      is_honest(basket, offers, needed.size())
        and beats_each_size(basket.cost, offers, needed.size())
        and beats_promised_mixes(basket.cost, offers, needed.size())
        and if basket.cost <= 200 { is_unbeatable(basket.cost, offers, needed.size()) }
    }
}

// The basket has enough, all in packs that are on offer, and costs what those add up to.
pub spec fn is_honest(basket: Basket, offers: [Offer], needed: Int) -> Bool {
  basket.purchases.sum(bought => bought.count * bought.offer.pack.size()) >= needed
    and basket.purchases.sum(bought => bought.count * bought.offer.price.units) == basket.cost.units
    and every bought in basket.purchases { bought.count > 0 and offers.has(bought.offer) }
}

// Whichever packs are taken off the shelf, they don't cover the amount for less.
pub spec fn is_unbeatable(cost: Usd, offers: [Offer], needed: Int) -> Bool {
  every cart: List<Offer> {
    if cart.all(it => offers.has(it)) and cart.sum(it => it.pack.size()) >= needed {
      cost.units <= cart.sum(it => it.price.units)
    }
  }
}

// No number of this pack covers the amount for less.
spec fn beats_size(cost: Usd, offer: Offer, needed: Int) -> Bool {
  every count: Size {
    if count * offer.pack.size() >= needed { cost.units <= count * offer.price.units }
  }
}

spec fn beats_each_size(cost: Usd, offers: [Offer], needed: Int) -> Bool {
  every offer in offers { beats_size(cost, offer, needed) }
}

// NOTES.md promises that a mix may have this many packs of each size. It's kept apart from
// `mix_limit`, so that a search which tries fewer isn't proved.
spec fn promised_limit(size_count: Int) -> Int {
  match size_count {
    2 => 500
    3 => 40
    4 => 12
    5 => 6
    6 => 4
    7 | 8 => 2
    9..=12 => 1
    else => 0
  }
}

// How many packs of each offer someone might buy.
type Mix = Map<Offer, Size>

// No mix that NOTES.md promises covers the amount for less.
spec fn beats_promised_mixes(cost: Usd, offers: [Offer], needed: Int) -> Bool {
  every mix: Mix {
    if is_promised(mix, offers) and size_of(mix, offers) >= needed {
      cost.units <= cents_of(mix, offers)
    }
  }
}

// The mix has any number of the best-value size, and no more of the others than is promised.
spec fn is_promised(mix: Mix, offers: [Offer]) -> Bool {
  every offer in offers {
    is_best_value(offer, offers) or packs_in(mix, offer) <= promised_limit(offers.size)
  }
}

spec fn is_best_value(offer: Offer, offers: [Offer]) -> Bool {
  offers.count_of(offer) == 1
    and every other in offers { other == offer or is_poorer_value(other, offer) }
}

// It costs more for the same amount, or else it costs the same and is smaller.
spec fn is_poorer_value(one: Offer, other: Offer) -> Bool {
  extra = one.price.units * other.pack.size() - other.price.units * one.pack.size()
  extra > 0 or (extra == 0 and one.pack.size() < other.pack.size())
}

spec fn packs_in(mix: Mix, offer: Offer) -> Size { mix.get(offer) else 0 }

spec fn size_of(mix: Mix, offers: [Offer]) -> Int {
  offers.sum(offer => packs_in(mix, offer) * offer.pack.size())
}

spec fn cents_of(mix: Mix, offers: [Offer]) -> Int {
  offers.sum(offer => packs_in(mix, offer) * offer.price.units)
}

// ## The proof of the search

// No mix with up to `limit` packs of each size but the last covers the amount for less.
spec fn beats_each_mix(cost: Usd, offers: [Offer], needed: Int, limit: Int) -> Bool {
  every mix: Mix {
    if is_within(mix, offers, limit) and size_of(mix, offers) >= needed {
      cost.units <= cents_of(mix, offers)
    }
  }
}

spec fn is_within(mix: Mix, offers: [Offer], limit: Int) -> Bool {
  every at in 0..offers.size - 1 { packs_in(mix, offers[at]) <= limit }
}

proof fn values_are_ordered(offers: [Offer]) {
  claim is_strict_weak_order(offers, goes_before)

  prove every a in offers {
    every b in offers {
      every c in offers {
        if is_poorer_value(a, c) { is_poorer_value(a, b) or is_poorer_value(b, c) }
      }
    }
  } by {
    ratios_are_ordered(
      a.price.units,
      a.pack.size(),
      b.price.units,
      b.pack.size(),
      c.price.units,
      c.pack.size(),
    )
  }
}

proof fn ratios_are_ordered(a: Int, per_a: Int, b: Int, per_b: Int, c: Int, per_c: Int) {
  require per_a > 0 and per_b > 0 and per_c > 0
  claim if a * per_b <= b * per_a and b * per_c <= c * per_b { a * per_c <= c * per_a }
  claim if a * per_b < b * per_a and b * per_c <= c * per_b { a * per_c < c * per_a }
  claim if a * per_b <= b * per_a and b * per_c < c * per_b { a * per_c < c * per_a }
}

proof fn promised_mixes_are_tried(offers: [Offer], by_value: [Offer], limit: Size) {
  require is_permutation(by_value, offers) and by_value.sorted(goes_before)
  require limit >= promised_limit(offers.size)
  claim every mix: Mix {
    if is_promised(mix, offers) { is_within(mix, by_value, limit) }
  }
}

proof fn only_the_last_is_bought(offers: [Offer]) {
  require offers.size > 0

  spec last = offers[offers.size - 1]
  claim every mix: Mix {
    if is_within(mix, offers, 0) {
      size_of(mix, offers) == packs_in(mix, last) * last.pack.size()
        and cents_of(mix, offers) == packs_in(mix, last) * last.price.units
    }
  }

  if offers.size > 1 { only_the_last_is_bought(offers[1..]) }
}

// This is `beats_each_mix`, for the mixes that have at least `fewest` of the first pack.
spec fn beats_mixes_from(fewest: Int, cost: Usd, offers: [Offer], needed: Int, limit: Int) -> Bool {
  offers.size > 0 and every mix: Mix {
    if packs_in(mix, offers[0]) >= fewest
        and is_within(mix, offers, limit)
        and size_of(mix, offers) >= needed {
      cost.units <= cents_of(mix, offers)
    }
  }
}

proof fn first_alone_is_best(offers: [Offer], needed: Size, limit: Size, enough: Size, cost: Usd) {
  require offers.size > 0 and (enough - 1) * offers[0].pack.size() < needed
  require cost.units == enough * offers[0].price.units
  claim beats_size(cost, offers[0], needed)
  claim beats_mixes_from(min(enough, limit + 1), cost, offers, needed, limit)

  prove every mix: Mix {
    if packs_in(mix, offers[0]) >= enough { cost.units <= cents_of(mix, offers) }
  }
}

proof fn one_more_count_is_tried(
  offers: [Offer],
  needed: Size,
  limit: Size,
  count: Size,
  rest: Usd,
  best: Usd,
) {
  require offers.size > 0 and beats_mixes_from(count + 1, best, offers, needed, limit)
  require beats_each_mix(rest, offers[1..], needed - count * offers[0].pack.size(), limit)
  claim every cost: Usd {
    if cost <= best and cost.units <= rest.units + count * offers[0].price.units {
      beats_mixes_from(count, cost, offers, needed, limit)
    }
  }
}
