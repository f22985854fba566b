// Reading the page's screens back, and typing in them.
import test_tabs { BrowserTab, css }

// ## My list

// Each bar's name, badge and total.
pub fn chart(tab: BrowserTab) -> List<Text> {
  List.filled_by(tab.count(css(".chart li")), i => {
    tab.texts(css(".chart li:nth-child({i + 1}) p > *")).join(" | ")
  })
}

// The banner's heading and sentences. My trip has it too, until a trip is started.
pub fn banner(tab: BrowserTab) -> List<Text> { tab.texts(css(".verdict h2, .verdict p")) }

pub fn type_amount(tab: BrowserTab, name: Str, typed: Str) {
  tab.type("Amount of {name}", typed)
  tab.press("enter")
}

// ## My trip

// Each heading, and then each of its items with any news of its price, and its cost.
pub fn places(tab: BrowserTab) -> Text {
  tab.texts(css(".receipts h2, .receipts b, .receipts .badge, .receipts .cost")).join(" | ")
}

pub fn summary(tab: BrowserTab) -> Text { tab.texts(css(".summary p > *")).join(" | ") }

pub fn type_paid(tab: BrowserTab, name: Str, typed: Str) {
  tab.click("What I paid for {name}")
  tab.type("Paid in all ($)", typed)
  tab.click("Save")
}

pub const plan_has_changed = "This plan has changed. Look it over and start again."
pub const rice_is_bought = "Uncheck Rice on your trip first."
pub const cannot_undo = "Your trip has changed since, so that can't be undone."

// ## Past trips

pub fn record(tab: BrowserTab) -> Text {
  tab.texts(css("summary > span > *, .past-trip tbody tr > *, .past-trip > .stack > p")).join(" | ")
}

pub const buy_again_button = "Buy again: Mar 1, 2027"

// ## Prices

// Each tag's price, pack and unit price.
pub fn tags(tab: BrowserTab) -> List<Text> {
  tab.texts(css(".tag .price, .tag .pack, .tag .unit-price"))
}
