// Phrases that several screens use.
import locale
import ../../share/money { dollars }
import ../../src/packs { Purchase }

const most_names = 3

// As in "Rice, Oats, and 4 more".
pub fn some_names(names: [Text]) -> Text {
  if names.size <= most_names { return locale.list(names) }
  shown = names[..most_names - 1]
  locale.list(shown + ["{names.size - shown.size} more"])
}

// As in "2 × 1 lb at $1.00".
pub fn packs_label(bought: Purchase) -> Text {
  "{bought.count} × {bought.offer.pack.label()} at {dollars(bought.offer.price)}"
}
